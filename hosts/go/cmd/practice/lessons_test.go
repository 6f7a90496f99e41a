package main

// What a trainee would learn from playing this app's stream many times over.

import (
	"math"
	"slices"
	"testing"

	"chatroom"
)

const (
	seeds        = 40
	lessonLength = 3 * streamLength
)

// A moderator acts before each tick. The messages so far are by tick, from an empty tick 0.
type moderator func(chat *chatroom.Chat, posted [][]chatroom.Message)

// An outcome is a mean over the seeds.
type outcome struct {
	hostile            float64 // jabs and retorts
	excessive          float64 // actions with that verdict
	kept               float64 // viewers who stayed to the end
	complaints         float64
	moderated          float64 // flare-ups that the moderator is said to have ended
	moderatedSquabbles float64
}

func play(viewers int, moderate moderator) (mean outcome) {
	for seed := range uint64(seeds) {
		chat := must(chatroom.New(seed+1, title, templates()))
		for n := range viewers {
			must(chat.Join(viewer(n)))
		}
		posted, present := [][]chatroom.Message{nil}, viewers
		for now := range lessonLength {
			moderate(chat, posted)
			if event, isDue := events[now%streamLength]; isDue {
				must(chat.Announce(event))
			}
			update := must(chat.Tick())
			messages := update.Messages
			present = update.Present
			posted = append(posted, messages)
			mean.hostile += float64(len(offenders(messages))) / seeds
			for _, message := range messages {
				if message.Tone == chatroom.Complaint {
					mean.complaints += 1.0 / seeds
				}
			}
		}
		mean.kept += float64(present) / seeds
		for _, flareUp := range must(chat.FlareUps()) {
			if flareUp.Ending.Kind == chatroom.Moderated {
				mean.moderated += 1.0 / seeds
				if flareUp.Kind == chatroom.Squabble {
					mean.moderatedSquabbles += 1.0 / seeds
				}
			}
		}
		for _, mark := range must(chat.ReportCard()).Marks {
			if mark.Verdict == chatroom.Excessive {
				mean.excessive += 1.0 / seeds
			}
		}
		chat.Close()
	}
	return mean
}

// offenders returns the author of each jab and retort.
func offenders(messages []chatroom.Message) (authors []chatroom.ViewerID) {
	for _, message := range messages {
		if message.Tone == chatroom.Jab || message.Tone == chatroom.Retort {
			authors = append(authors, message.Author)
		}
	}
	return authors
}

// timingOut gives each offender a timeout after each of the delays.
func timingOut(ticks int, delays ...int) moderator {
	return func(chat *chatroom.Chat, posted [][]chatroom.Message) {
		for _, delay := range delays {
			if tick := len(posted) - 1 - delay; tick > 0 {
				for _, offender := range offenders(posted[tick]) {
					check(chat.TimeOut(offender, ticks))
				}
			}
		}
	}
}

// warning stands for a warning among the lengths of timeouts.
const warning = 0

// escalating acts on each jab or retort three ticks late, unless it's been answered. The ladder has
// what an offender gets for each number of strikes, and its last step is also for more than that.
func escalating(ladder ...int) moderator {
	// When each viewer was penalized. Every such penalty answers all that they've posted so far, so
	// at their next offense they have a strike for each.
	penalized := map[chatroom.ViewerID][]int{}
	return func(chat *chatroom.Chat, posted [][]chatroom.Message) {
		now := len(posted) - 1
		if now == 0 {
			clear(penalized)
		}
		tick := max(now-3, 0)
		for _, offender := range offenders(posted[tick]) {
			strikes := len(penalized[offender])
			if strikes > 0 && penalized[offender][strikes-1] >= tick {
				continue
			}
			if step := ladder[min(strikes, len(ladder)-1)]; step == warning {
				check(chat.Warn(offender))
			} else {
				check(chat.TimeOut(offender, step))
			}
			penalized[offender] = append(penalized[offender], now)
		}
	}
}

func absent(*chatroom.Chat, [][]chatroom.Message) {}

// openingWith takes one action before the first tick, and no more.
func openingWith(action chatroom.Action) moderator {
	return func(chat *chatroom.Chat, posted [][]chatroom.Message) {
		if len(posted) == 1 {
			check(chat.Apply(action))
		}
	}
}

func TestBeingPromptIsNotPunished(t *testing.T) {
	for _, viewers := range []int{48, 300} {
		atOnce := play(viewers, timingOut(60, 0)).hostile
		soon := play(viewers, timingOut(60, 3)).hostile
		late := play(viewers, timingOut(60, 30)).hostile
		t.Logf("hostile messages: %.1f at once, %.1f after 3 ticks, %.1f after 30", atOnce, soon, late)
		if atOnce > 1.1*soon || atOnce >= late {
			t.Errorf("with %d viewers, it pays to dawdle", viewers)
		}
	}
}

func TestHammeringIsNotRewarded(t *testing.T) {
	once := play(48, timingOut(69, 3)).hostile
	hammered := play(48, timingOut(60, 3, 4, 5, 6, 7, 8, 9, 10, 11, 12)).hostile
	t.Logf("hostile messages: %.1f with one timeout, %.1f with ten", once, hammered)
	if hammered < 0.85*once {
		t.Error("ten timeouts do much better than one that ends as late")
	}
}

func TestWarningsHelpButLessThanTimeouts(t *testing.T) {
	for _, viewers := range []int{48, 300} {
		warned := play(viewers, escalating(warning))
		silenced := play(viewers, escalating(60))
		ignored := play(viewers, absent)
		t.Logf("hostile messages: %.1f with warnings, %.1f with timeouts, %.1f with neither",
			warned.hostile, silenced.hostile, ignored.hostile)
		if warned.hostile <= silenced.hostile || 3*warned.hostile > 2*ignored.hostile {
			t.Errorf("with %d viewers, warnings do too much or too little", viewers)
		}
		if warned.complaints > 0 {
			t.Errorf("with %d viewers, warnings drew %.2f complaints", viewers, warned.complaints)
		}
	}
}

func TestEscalatingBeatsBanningOnSight(t *testing.T) {
	for _, viewers := range []int{48, 300} {
		patient := play(viewers, escalating(warning, 60, 600))
		harsh := play(viewers, escalating(math.MaxInt))
		t.Logf("escalating draws %.1f complaints and keeps %.1f viewers, and banning %.1f and %.1f",
			patient.complaints, patient.kept, harsh.complaints, harsh.kept)
		if patient.excessive > 0 || harsh.excessive == 0 {
			t.Errorf("with %d viewers, they get %.2f and %.2f excessive verdicts", viewers, patient.excessive, harsh.excessive)
		}
		if harsh.complaints < 2*patient.complaints || harsh.kept >= patient.kept {
			t.Errorf("with %d viewers, it pays to ban on sight", viewers)
		}
		if 3*harsh.kept < 2*float64(viewers) {
			t.Errorf("with %d viewers, banning on sight empties the room", viewers)
		}
	}
}

func TestAnOldBanTakesNoCredit(t *testing.T) {
	hothead := chatroom.ViewerID(slices.Index(audience, grump))
	ban := chatroom.Action{Kind: chatroom.Timeout, Viewer: hothead, Ticks: math.MaxInt}
	if got := play(48, openingWith(ban)).moderated; got > 0 {
		t.Errorf("a ban before the first tick ended %.1f flare-ups", got)
	}
}

func TestSlowModeCanEndALaterSquabble(t *testing.T) {
	slowMode := chatroom.Action{Kind: chatroom.SlowMode, Ticks: 30}
	if play(48, openingWith(slowMode)).moderatedSquabbles == 0 {
		t.Error("slow mode from before the first tick ended no squabble")
	}
}

func must[T any](value T, err error) T {
	check(err)
	return value
}

func check(err error) {
	if err != nil {
		panic(err)
	}
}
