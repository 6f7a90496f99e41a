package main

// Fiddling with slow mode mustn't pay.

import (
	"fmt"
	"slices"
	"strings"
	"sync"
	"testing"

	"chatroom"
)

// liveChat returns the chat lines, departures and mood lines of a transcript.
func liveChat(transcript string) []string {
	lines := strings.Split(live(transcript), "\n")
	return slices.DeleteFunc(lines, func(line string) bool { return strings.HasPrefix(line, "** ") })
}

func TestSlowModeThatIsNeverInForceMovesNobody(t *testing.T) {
	countdown := ""
	for gap := 20; gap >= 0; gap-- {
		countdown += fmt.Sprintln("slow", gap)
	}
	untouched := liveChat(transcript(t, 1, ""))
	for settings, commands := range map[int]string{20: strings.Repeat("slow 10\nslow 0\n", 10), 21: countdown} {
		got := transcript(t, 1, "wait 179\n"+commands)
		if !slices.Equal(liveChat(got), untouched) || !strings.Contains(got, "anger 0.17, boredom 0.24, frustration 0.26\n") {
			t.Errorf("%d settings changed the chat", settings)
		}
		if !strings.Contains(got, fmt.Sprintf(" 0 outlasted, %d unjudged\n", settings)) {
			t.Errorf("the card doesn't list %d settings", settings)
		}
	}
}

func TestOnlyTheLastSlowModeBeforeATickCounts(t *testing.T) {
	twice, once := transcript(t, 1, "wait 179\nslow 20\nslow 10\n"), transcript(t, 1, "wait 179\nslow 10\n")
	if !slices.Equal(liveChat(twice), liveChat(once)) {
		t.Fatal("the first setting changed the chat")
	}
}

func TestSlowingAndEasingGiveThisChat(t *testing.T) {
	got := transcript(t, 1, "wait 130\nslow 10\nwait 20\nslow 40\nwait 20\nslow 1\nwait 45\nslow 5\n")
	if lines := liveLines(got, chatLine); lines[len(lines)-1] != "4:59 #371 badger27: telling my sister about this run" {
		t.Errorf("the last line is %q", lines[len(lines)-1])
	}
	if !strings.Contains(got, " 4 unjudged\nJabs and retorts: 0 handled, 37 missed, 14 open\n") {
		t.Error("the card differs")
	}
	if moods := liveLines(got, `-- \d+ watching`); !slices.Equal(moods[2:], []string{
		"-- 48 watching: excitement 0.02, anger 0.10, boredom 0.27, frustration 0.28",
		"-- 47 watching: excitement 0.31, anger 0.15, boredom 0.15, frustration 0.27",
		"-- 46 watching: excitement 0.12, anger 0.04, boredom 0.24, frustration 0.18",
	}) {
		t.Errorf("the moods are %q", moods)
	}
}

// slowing sets each of the gaps in turn, at every third tick from 130, and turns slow mode off after
// tick 160.
func slowing(gaps ...int) moderator {
	return func(chat *chatroom.Chat, posted [][]chatroom.Message) {
		now := len(posted) - 1
		for i, gap := range gaps {
			if now == 130+3*i {
				check(chat.SetSlowMode(gap))
			}
		}
		if now == 160 {
			check(chat.SetSlowMode(0))
		}
	}
}

func TestFiddlingWithSlowModeIsNotRewarded(t *testing.T) {
	// Each is slow to play, so they all start now.
	start := func(moderate moderator) func() outcome {
		result := sync.OnceValue(func() outcome { return play(200, 300, streamLength, moderate) })
		go result()
		return result
	}
	nothing, at2, at11 := start(absent), start(slowing(2)), start(slowing(11))
	for name, c := range map[string]struct{ fiddling, leaving func() outcome }{
		"switching":     {start(slowing(2, 0, 2, 0, 2, 0, 2, 0, 2, 0)), at2},
		"stepping up":   {start(slowing(2, 3, 4, 5, 6, 7, 8, 9, 10, 11)), at11},
		"stepping down": {start(slowing(11, 10, 9, 8, 7, 6, 5, 4, 3, 2)), at11},
	} {
		fiddling, leaving := c.fiddling(), c.leaving()
		t.Logf("%s: %+v, against %+v for leaving it", name, fiddling, leaving)
		if 10*fiddling.hostile < 9*leaving.hostile || 10*fiddling.frustrated < 9*leaving.frustrated {
			t.Errorf("%s pays", name)
		}
	}
	if at11().hostile >= nothing().hostile || at11().frustrated >= nothing().frustrated {
		t.Errorf("leaving it at 11 gives %+v, and doing nothing %+v", at11(), nothing())
	}
}
