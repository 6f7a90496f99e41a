package main

// What a trainee would learn from playing this app's stream many times over.

import (
	"math"
	"slices"
	"testing"

	"chatroom"
)

// lesson plays the stream three times over.
func lesson(viewers int, moderate moderator) outcome {
	return play(lessonSeeds, viewers, 3*streamLength, moderate)
}

const lessonSeeds = 40

// timingOut gives each offender a timeout after each of the delays.
func timingOut(ticks int, delays ...int) moderator {
	return func(chat *chatroom.Chat, posted [][]chatroom.Message) {
		for _, delay := range delays {
			if tick := len(posted) - 1 - delay; tick > 0 {
				for _, offender := range offenders(posted[tick]) {
					check(chat.TimeOut(offender, ticks))
				}
			}
		}
	}
}

// warning stands for a warning among the lengths of timeouts.
const warning = 0

// escalating acts on each jab or retort three ticks late, unless it's been answered. The ladder has
// what an offender gets for each number of strikes, and its last step is also for more than that.
func escalating(ladder ...int) moderator {
	// When each viewer was penalized. Every such penalty answers all that they've posted so far, so
	// at their next offense they have a strike for each.
	penalized := map[chatroom.ViewerID][]int{}
	return func(chat *chatroom.Chat, posted [][]chatroom.Message) {
		now := len(posted) - 1
		if now == 0 {
			clear(penalized)
		}
		tick := max(now-3, 0)
		for _, offender := range offenders(posted[tick]) {
			strikes := len(penalized[offender])
			if strikes > 0 && penalized[offender][strikes-1] >= tick {
				continue
			}
			if step := ladder[min(strikes, len(ladder)-1)]; step == warning {
				check(chat.Warn(offender))
			} else {
				check(chat.TimeOut(offender, step))
			}
			penalized[offender] = append(penalized[offender], now)
		}
	}
}

// openingWith takes one action before the first tick, and no more.
func openingWith(action chatroom.Action) moderator {
	return func(chat *chatroom.Chat, posted [][]chatroom.Message) {
		if len(posted) == 1 {
			check(chat.Apply(action))
		}
	}
}

func TestBeingPromptIsNotPunished(t *testing.T) {
	for _, viewers := range []int{48, 300} {
		atOnce := lesson(viewers, timingOut(60, 0)).hostile
		soon := lesson(viewers, timingOut(60, 3)).hostile
		late := lesson(viewers, timingOut(60, 30)).hostile
		t.Logf("hostile messages: %d at once, %d after 3 ticks, %d after 30", atOnce, soon, late)
		if 10*atOnce > 11*soon || atOnce >= late {
			t.Errorf("with %d viewers, it pays to dawdle", viewers)
		}
	}
}

func TestHammeringIsNotRewarded(t *testing.T) {
	once := lesson(48, timingOut(69, 3)).hostile
	hammered := lesson(48, timingOut(60, 3, 4, 5, 6, 7, 8, 9, 10, 11, 12)).hostile
	t.Logf("hostile messages: %d with one timeout, %d with ten", once, hammered)
	if 100*hammered < 85*once {
		t.Error("ten timeouts do much better than one that ends as late")
	}
}

func TestWarningsHelpButLessThanTimeouts(t *testing.T) {
	for _, viewers := range []int{48, 300} {
		warned := lesson(viewers, escalating(warning))
		silenced := lesson(viewers, escalating(60))
		ignored := lesson(viewers, absent)
		t.Logf("hostile messages: %d with warnings, %d with timeouts, %d with neither",
			warned.hostile, silenced.hostile, ignored.hostile)
		if warned.hostile <= silenced.hostile || 3*warned.hostile > 2*ignored.hostile {
			t.Errorf("with %d viewers, warnings do too much or too little", viewers)
		}
		if warned.complaints > 0 {
			t.Errorf("with %d viewers, warnings drew %d complaints", viewers, warned.complaints)
		}
	}
}

func TestEscalatingBeatsBanningOnSight(t *testing.T) {
	for _, viewers := range []int{48, 300} {
		patient := lesson(viewers, escalating(warning, 60, 600))
		harsh := lesson(viewers, escalating(math.MaxInt))
		t.Logf("escalating draws %d complaints and keeps %d viewers, and banning %d and %d",
			patient.complaints, patient.kept, harsh.complaints, harsh.kept)
		if patient.excessive > 0 || harsh.excessive == 0 {
			t.Errorf("with %d viewers, they get %d and %d excessive verdicts", viewers, patient.excessive, harsh.excessive)
		}
		if harsh.complaints < 2*patient.complaints || harsh.kept >= patient.kept {
			t.Errorf("with %d viewers, it pays to ban on sight", viewers)
		}
		if 3*harsh.kept < 2*viewers*lessonSeeds {
			t.Errorf("with %d viewers, banning on sight empties the room", viewers)
		}
	}
}

func TestAnOldBanTakesNoCredit(t *testing.T) {
	hothead := chatroom.ViewerID(slices.Index(audience, grump))
	ban := chatroom.Action{Kind: chatroom.Timeout, Viewer: hothead, Ticks: math.MaxInt}
	if got := lesson(48, openingWith(ban)).moderated; got > 0 {
		t.Errorf("a ban before the first tick ended %d flare-ups", got)
	}
}

func TestSlowModeCanEndALaterSquabble(t *testing.T) {
	slowMode := chatroom.Action{Kind: chatroom.SlowMode, Ticks: 30}
	if lesson(48, openingWith(slowMode)).moderatedSquabbles == 0 {
		t.Error("slow mode from before the first tick ended no squabble")
	}
}
