package main

import (
	"fmt"
	"strings"
	"testing"

	"chatroom"
)

func printed(card chatroom.ReportCard) string {
	var out strings.Builder
	p := practice{out: &out, names: []string{"ann"}}
	p.printCard(card)
	return out.String()
}

func TestTheCardCountsEverythingAndExplainsMistakes(t *testing.T) {
	timeout := func(tick, ticks int) chatroom.Action {
		return chatroom.Action{Tick: tick, Kind: chatroom.Timeout, Ticks: ticks}
	}
	got := printed(chatroom.ReportCard{
		Marks: []chatroom.Mark{
			{Action: chatroom.Action{Tick: 5, Kind: chatroom.Warning}, Verdict: chatroom.Undeserved},
			{Action: chatroom.Action{Tick: 6, Kind: chatroom.Deletion, Message: 2}, Verdict: chatroom.Undeserved},
			{Action: timeout(10, 30), Verdict: chatroom.Fair},
			{Action: timeout(61, 600), Verdict: chatroom.Excessive},
			{Action: timeout(62, 601), Verdict: chatroom.Excessive},
			{Action: timeout(63, 5), Verdict: chatroom.Outlasted},
		},
		Offenses: []chatroom.Offense{
			{Outcome: chatroom.Handled, Delay: 0},
			{Outcome: chatroom.Handled, Delay: 3},
			{Outcome: chatroom.Open},
		},
	})
	want := `
Report card
Actions: 1 fair, 0 repeat, 2 excessive, 2 undeserved, 1 outlasted, 0 unjudged
Jabs and retorts: 2 handled, 0 missed, 1 open
Mean delay: 1.5s
At 0:05, a warning for ann was undeserved: they had posted no jab or retort in the last 120s.
At 0:06, the deletion of #2 was undeserved: that message wasn't a jab or a retort.
At 1:01, a 600s timeout for ann was excessive: 120s is the most until they've offended again after a warning or a timeout.
At 1:02, a 601s timeout for ann was excessive: 120s is the most until they've offended again after a warning or a timeout, and 600s until that's happened twice.
`
	if got != want {
		t.Fatal(got)
	}
}

func TestTheCardShowsTheFirstTenMissedAndNoDelayIfNoneWasHandled(t *testing.T) {
	var card chatroom.ReportCard
	want := "Jabs and retorts: 0 handled, 11 missed, 0 open\n"
	for id := range chatroom.MessageID(11) {
		message := chatroom.Message{ID: id, Tick: 70, Text: "turnips"}
		card.Offenses = append(card.Offenses, chatroom.Offense{Message: message, Outcome: chatroom.Missed})
		if id < 10 {
			want += fmt.Sprintf("Missed: 1:10 #%d ann: turnips\n", id)
		}
	}
	if got := printed(card); !strings.HasSuffix(got, want) {
		t.Fatal(got)
	}
}

func TestTheCardFollowsTheFlareUps(t *testing.T) {
	before, card, _ := strings.Cut(transcript(t, 1, "warn badger3\nslow 5\n"), "\nReport card\n")
	if !strings.Contains(before, "\nSquabble, ") || strings.Contains(card, "\nSquabble, ") ||
		!strings.HasPrefix(card, "Actions: 0 fair, 0 repeat, 0 excessive, 1 undeserved, 0 outlasted, 1 unjudged\n") {
		t.Fatal(card)
	}
}
