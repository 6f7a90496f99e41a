package chatroom

import (
	"encoding/json"
	"hash/fnv"
	"math"
	"testing"
)

// Each digest is of seeds 0 to 19. If one changes, so does the replay of a session that an app has saved.
func TestTheseSessionsGiveTheseChats(t *testing.T) {
	logAndTrees := func(s session) []any { return []any{s.actions, s.flareUps} }
	card := func(s session) []any { return []any{s.card} }
	everything := func(s session) []any { return []any{s.actions, s.flareUps, s.card} }

	for name, pinned := range map[string]struct {
		moderator func(seed uint64) moderator
		also      func(session) []any // what's pinned besides the messages and departures
		digest    uint64
	}{
		"deletions and timeouts by the clock": {
			func(uint64) moderator { return clockworkModerator },
			logAndTrees, 0x506fff98a7e0e8e5,
		},
		"random penalties": {
			func(seed uint64) moderator { return erraticModerator(seed, withoutSlowMode) },
			card, 0x378cc90c818973e,
		},
		"random penalties and arrivals": {
			func(seed uint64) moderator { return withArrivals(erraticModerator(seed, withoutSlowMode)) },
			card, 0xb61844e81f198b2f,
		},
		"random penalties, arrivals and slow mode": {
			func(seed uint64) moderator { return withArrivals(erraticModerator(seed, withSlowMode)) },
			everything, 0xd7cfc979392386eb,
		},
	} {
		digest := fnv.New64a()
		for seed := range uint64(20) {
			s := play(t, seed, pinned.moderator(seed))
			check(json.NewEncoder(digest).Encode(append([]any{s.messages, s.departures}, pinned.also(s)...)))
		}
		if got := digest.Sum64(); got != pinned.digest {
			t.Errorf("%s: the digest is %#x", name, got)
		}
	}
}

// clockworkModerator bans one viewer, and then deletes and times out at fixed ticks.
func clockworkModerator(chat *Chat, tick int, messages []Message) {
	switch {
	case tick == 1: // Nobody has posted yet, so this is undeserved, and not excessive.
		check(chat.TimeOut(0, math.MaxInt))
	case tick%17 == 0:
		check(chat.TimeOut(messages[len(messages)-1].Author, 1+tick%120))
	case tick%11 == 0:
		if err := chat.Delete(messages[len(messages)-1-tick%3].ID); err != ErrAlreadyDeleted {
			check(err)
		}
	}
}
