package main

import (
	"strings"
	"testing"
)

func transcript(t *testing.T, seed uint64, commands string) string {
	var out strings.Builder
	if err := run(seed, 48, streamLength, strings.NewReader(commands), &out); err != nil {
		t.Fatal(err)
	}
	return out.String()
}

func TestCommandsAreObeyed(t *testing.T) {
	got := transcript(t, 1, "wait 20\ndelete #0\ntimeout badger3 999\nslow 5\n\nslow 0\n")
	_, after, _ := strings.Cut(got, "** the deletion of #0\n** a 999s timeout for badger3\n** 5s slow mode\n")
	live, _, hasDebrief := strings.Cut(after, "\n\n")
	if !hasDebrief || !strings.Contains(live, "** the end of slow mode") || strings.Contains(live, " badger3: ") {
		t.Fatal(got)
	}
}

func TestMistakesAreExplainedAndHarmless(t *testing.T) {
	complaints := "!! there's no such message\n!! there's no such viewer\n!! " + help + "\n"
	got := transcript(t, 1, "delete 5\ntimeout nobody 5\ndance\n")
	if want := strings.Replace(transcript(t, 1, ""), "\n", "\n"+complaints, 1); got != want {
		t.Fatal(got)
	}
}

func TestWarnTakesAName(t *testing.T) {
	got := transcript(t, 1, "warn badger3\nwarn nobody\nwarn\nwarn badger3 5\n")
	want := "** a warning for badger3\n!! there's no such viewer\n!! " + help + "\n!! " + help + "\n"
	if !strings.HasPrefix(got, help+"\n"+want) {
		t.Fatal(got)
	}
}

func TestJoinAddsTheNextOfTheCast(t *testing.T) {
	got := transcript(t, 1, "wait 20\nwarn otter48\njoin\nwarn otter48\njoin 2\njoin\n")
	want := "!! there's no such viewer\n-- otter48 joined\n** a warning for otter48\n!! " + help + "\n-- heron49 joined\n"
	if !strings.Contains(got, want) {
		t.Fatal(got)
	}
}

func TestWhoeverJoinsCatchesUp(t *testing.T) {
	// Only otter0 is there at first, and is silent once the others come.
	commands := "wait 22\ntimeout otter0 999\n" + strings.Repeat("join\n", 29)
	for seed := range uint64(100) {
		var out strings.Builder
		if err := run(seed, 1, 30, strings.NewReader(commands), &out); err != nil {
			t.Fatal(err)
		}
		if strings.Contains(out.String(), "@otter0 ") {
			return
		}
	}
	t.Fatal("nobody ever replied to otter0")
}
