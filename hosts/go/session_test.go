package chatroom

import (
	"math/rand/v2"
	"reflect"
	"slices"
	"testing"
)

const sessionTicks = 600

// A session is all that an app learns from a chat.
type session struct {
	messages   []Message
	departures []Departure
	actions    []Action
	flareUps   []FlareUp
	card       ReportCard
}

// A moderator acts after each tick, and is given all the messages so far.
type moderator func(chat *Chat, tick int, messages []Message)

// play runs a stormy stream. The peeks follow each of its own calls.
func play(t *testing.T, seed uint64, moderate moderator, peeks ...peek) (s session) {
	chat := rowdyChat(t, seed, peeks...)
	for tick := 1; tick <= sessionTicks; tick++ {
		if tick%50 == 0 {
			must(chat.Announce(Event{Kind: EventKind(tick / 50 % 4), Strength: 1, Catchphrase: "soup"}))
			look(chat, peeks...)
		}
		update := must(chat.Tick())
		look(chat, peeks...)
		s.messages = append(s.messages, update.Messages...)
		s.departures = append(s.departures, update.Departures...)
		moderate(chat, tick, s.messages)
	}
	s.actions, s.flareUps, s.card = must(chat.Actions()), must(chat.FlareUps()), must(chat.ReportCard())
	return s
}

func erratic(t *testing.T, seed uint64) session {
	return play(t, seed, erraticModerator(seed, withSlowMode))
}

const withSlowMode, withoutSlowMode = true, false

// erraticModerator acts at random on recent messages.
func erraticModerator(seed uint64, usesSlowMode bool) moderator {
	random := rand.New(rand.NewPCG(seed, 0))
	return func(chat *Chat, _ int, messages []Message) {
		if len(messages) < 5 {
			return
		}
		message := messages[len(messages)-1-random.IntN(5)]
		switch roll := random.IntN(60); {
		case roll == 0:
			if usesSlowMode {
				check(chat.SetSlowMode(random.IntN(15)))
			}
		case roll < 4:
			check(chat.TimeOut(message.Author, 1+random.IntN(30)))
		case roll < 10:
			if err := chat.Delete(message.ID); err != ErrAlreadyDeleted {
				check(err)
			}
		case roll < 13:
			check(chat.Warn(message.Author))
		case roll == 13:
			check(chat.TimeOut(message.Author, 200))
		}
	}
}

func TestTheModeratorIsObeyed(t *testing.T) {
	for seed := range uint64(20) {
		s := erratic(t, seed)
		lastPosts := map[ViewerID]int{}
		for _, m := range s.messages {
			gap := 1
			for _, a := range s.actions {
				switch {
				case a.Tick >= m.Tick:
				case a.Kind == SlowMode:
					gap = max(a.Ticks, 1)
				case a.Kind == Timeout && a.Viewer == m.Author && m.Tick <= a.Tick+a.Ticks:
					t.Fatalf("seed %d: %+v is during %+v", seed, m, a)
				case a.Kind == Deletion && m.Cause.Kind == Reply && m.Cause.Message == a.Message && m.Cause.SeenAt > a.Tick:
					t.Fatalf("seed %d: %+v saw past %+v", seed, m, a)
				}
			}
			if last, hasPosted := lastPosts[m.Author]; hasPosted && m.Tick-last < gap {
				t.Fatalf("seed %d: %+v is too soon after tick %d", seed, m, last)
			}
			lastPosts[m.Author] = m.Tick
		}
	}
}

func TestTheLogReplaysASession(t *testing.T) {
	askForCard := func(chat *Chat) { must(chat.ReportCard()) }
	for seed := range uint64(5) {
		original, kinds := erratic(t, seed), map[ActionKind]bool{}
		replay := play(t, seed, func(chat *Chat, tick int, _ []Message) {
			must(chat.FlareUps()) // Looking mustn't change anything.
			for _, action := range original.actions {
				if action.Tick == tick {
					check(chat.Apply(action))
					askForCard(chat)
					kinds[action.Kind] = true
				}
			}
		}, askForCard)
		if len(kinds) != 4 {
			t.Fatalf("seed %d: the only kinds of action are %v", seed, kinds)
		}
		if !reflect.DeepEqual(replay, original) {
			t.Fatalf("seed %d: the replay differs", seed)
		}
	}
}

// arrive adds a viewer now and then, by both kinds of join.
func arrive(chat *Chat, tick int) {
	who := Temperament{1, 1, 1, 0.5, 0.9, 0.1, 1}
	if tick%10 == 0 {
		must(chat.CatchUp("latecomer", who))
	}
	if tick%35 == 0 {
		must(chat.Join("newcomer", who))
	}
}

// withArrivals lets viewers arrive just before the moderator acts.
func withArrivals(moderate moderator) moderator {
	return func(chat *Chat, tick int, messages []Message) {
		arrive(chat, tick)
		moderate(chat, tick, messages)
	}
}

func TestASessionWithBothKindsOfJoinReplays(t *testing.T) {
	for seed := range uint64(10) {
		original := play(t, seed, withArrivals(erraticModerator(seed, withSlowMode)))
		replay := play(t, seed, func(chat *Chat, tick int, _ []Message) {
			for _, action := range original.actions {
				if action.Tick == tick {
					check(chat.Apply(action))
				}
			}
			arrive(chat, tick) // The log doesn't say that they came before the actions.
		})
		if !reflect.DeepEqual(replay, original) {
			t.Fatalf("seed %d: the replay differs", seed)
		}
	}
}

func TestTreesMatchTheTranscript(t *testing.T) {
	endings := map[EndingKind]bool{}
	for seed := range uint64(60) { // Only about one session in eight has a flare-up that's calmed.
		s := erratic(t, seed)
		replies := map[MessageID]int{}
		for _, m := range s.messages {
			if m.Cause.Kind == Reply {
				replies[m.Cause.Message]++
			}
		}
		var walk func(post *Post)
		walk = func(post *Post) {
			if post.Message != s.messages[post.ID] || len(post.Replies) != replies[post.ID] || post.Readers < len(post.Replies) {
				t.Fatalf("seed %d: the tree has %+v", seed, post)
			}
			if post.DeletedBy != None && s.actions[post.DeletedBy].Message != post.ID {
				t.Fatalf("seed %d: %+v wasn't deleted by that", seed, post)
			}
			for _, reply := range post.Replies {
				if reply.Cause.Kind != Reply || reply.Cause.Message != post.ID {
					t.Fatalf("seed %d: %+v is under %+v", seed, reply, post)
				}
				walk(reply)
			}
		}
		for _, flareUp := range s.flareUps {
			endings[flareUp.Ending.Kind] = true
			if flareUp.Ending.Kind == Calmed && s.messages[flareUp.Ending.Message].Tone != Calming {
				t.Fatalf("seed %d: %+v isn't calming", seed, flareUp.Ending)
			}
			if flareUp.Ending.Kind == WalkedOut && !slices.ContainsFunc(s.departures, func(d Departure) bool {
				return d.Viewer == flareUp.Ending.Viewer
			}) {
				t.Fatalf("seed %d: %+v never left", seed, flareUp.Ending)
			}
			for _, post := range flareUp.Posts {
				if post.Cause != flareUp.Spark {
					t.Fatalf("seed %d: %+v isn't from the spark %+v", seed, post, flareUp.Spark)
				}
				walk(post)
			}
		}
	}
	if len(endings) != 5 {
		t.Fatalf("the only endings are %v", endings)
	}
}

func TestTheCardMatchesTheTranscript(t *testing.T) {
	verdicts, outcomes := map[string]bool{}, map[Outcome]bool{}
	for seed := range uint64(20) {
		s := erratic(t, seed)
		var hostile []Message
		complaints := map[ActionID]int{}
		for _, m := range s.messages {
			if m.Tone == Jab || m.Tone == Retort {
				hostile = append(hostile, m)
			} else if m.Cause.Kind == AfterAction {
				complaints[m.Cause.Action]++
			}
		}
		ruled := slices.DeleteFunc(s.actions, func(a Action) bool { return a.Tick == sessionTicks })
		if len(s.card.Marks) != len(ruled) || len(s.card.Offenses) != len(hostile) {
			t.Fatalf("seed %d: the card has %d marks and %d offenses", seed, len(s.card.Marks), len(s.card.Offenses))
		}
		for id, mark := range s.card.Marks {
			verdicts[mark.Verdict.String()] = true
			if mark.Action != ruled[id] || mark.Complaints != complaints[ActionID(id)] {
				t.Fatalf("seed %d: mark %d is %+v", seed, id, mark)
			}
		}
		for i, offense := range s.card.Offenses {
			outcomes[offense.Outcome] = true
			if offense.Message != hostile[i] {
				t.Fatalf("seed %d: offense %d is %+v", seed, i, offense)
			}
			if offense.Outcome != Handled {
				continue
			}
			mark, id := s.card.Marks[offense.Action], offense.Message.ID
			isDealtWith := slices.Contains(mark.Answers, id) || mark.Action.Kind == Deletion && mark.Action.Message == id
			if !isDealtWith || offense.Delay != mark.Action.Tick-offense.Message.Tick {
				t.Fatalf("seed %d: %+v wasn't handled by %+v", seed, offense, mark)
			}
		}
	}
	if len(verdicts) != 6 || len(outcomes) != 3 {
		t.Fatalf("the only verdicts are %v, and the only outcomes %v", verdicts, outcomes)
	}
}
