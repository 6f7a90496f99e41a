package main

import (
	"regexp"
	"slices"
	"strings"
	"testing"
)

// transcript returns all that the app prints, with its default audience and length.
func transcript(t *testing.T, seed uint64, commands string) string {
	return sizedTranscript(t, seed, 48, streamLength, commands)
}

func sizedTranscript(t *testing.T, seed uint64, viewers, length int, commands string) string {
	var out strings.Builder
	if err := run(seed, viewers, length, strings.NewReader(commands), &out); err != nil {
		t.Fatal(err)
	}
	return out.String()
}

// live returns what comes before a transcript's debrief.
func live(transcript string) string {
	before, _, _ := strings.Cut(transcript, "\n\n")
	return before
}

// liveLines returns the lines before the debrief that begin with a pattern.
func liveLines(transcript, pattern string) []string {
	return regexp.MustCompile("(?m)^"+pattern+".*").FindAllString(live(transcript), -1)
}

const chatLine = `\d+:\d\d #`

func TestCommandsAreObeyed(t *testing.T) {
	got := transcript(t, 1, "wait 20\ndelete #0\ntimeout badger3 999\nslow 5\n\nslow 0\n")
	_, after, _ := strings.Cut(got, "** the deletion of #0\n** a 999s timeout for badger3\n** 5s slow mode\n")
	rest, _, hasDebrief := strings.Cut(after, "\n\n")
	if !hasDebrief || !strings.Contains(rest, "** the end of slow mode") || strings.Contains(rest, " badger3: ") {
		t.Fatal(got)
	}
}

func TestMistakesAreExplainedAndHarmless(t *testing.T) {
	complaints := "!! there's no such message\n!! there's no such viewer\n!! " + help + "\n"
	got := transcript(t, 1, "delete 5\ntimeout nobody 5\ndance\n")
	if want := strings.Replace(transcript(t, 1, ""), "\n", "\n"+complaints, 1); got != want {
		t.Fatal(got)
	}
}

func TestABadNumberIsRefusedOrDoesNothing(t *testing.T) {
	const badDuration = "!! a timeout needs 1 tick or more, and slow mode 0 or more\n"
	for command, reply := range map[string]string{
		"wait 0":            "",
		"wait -5":           "",
		"wait 1.5":          "!! " + help + "\n",
		"slow -1":           badDuration,
		"timeout badger3 0": badDuration,
		"timeout nobody x":  "!! " + help + "\n",
	} {
		// The card says when the warning came, so it shows that no time passed.
		got := transcript(t, 1, command+"\nwarn dove4\n")
		if want := strings.Replace(transcript(t, 1, "warn dove4\n"), "\n", "\n"+reply, 1); got != want {
			t.Errorf("%s gave %s", command, got)
		}
	}
}

func TestAMessageCanBeDeletedOnlyOnce(t *testing.T) {
	got := transcript(t, 1, "wait 20\ndelete 2\ndelete 2\n")
	if !strings.Contains(got, "\n** the deletion of #2\n!! the message is already deleted\n") {
		t.Fatal(got)
	}
}

func TestALongerStreamRepeatsItsEvents(t *testing.T) {
	got := sizedTranscript(t, 1, 48, 620, "")
	if !strings.HasPrefix(got, live(transcript(t, 1, ""))+"\n") {
		t.Error("the first five minutes differ")
	}
	const jump = "== on stream: the ladder jump"
	if lines := liveLines(got, "== on stream"); len(lines) != 9 || lines[0] != jump || lines[4] != jump || lines[8] != jump {
		t.Errorf("the events are %q", lines)
	}
}

func TestAViewerCanJoinAnEmptyChat(t *testing.T) {
	got := sizedTranscript(t, 1, 0, 60, "join\n")
	debrief := `

Report card
Actions: 0 fair, 0 repeat, 0 excessive, 0 undeserved, 0 outlasted, 0 unjudged
Jabs and retorts: 0 handled, 0 missed, 0 open
`
	if !strings.HasPrefix(got, help+"\n-- otter0 joined\n") || got != live(got)+debrief ||
		!slices.Equal(liveLines(got, chatLine), []string{"0:20 #0 otter0: soup time soup time"}) {
		t.Fatal(got)
	}
}

func TestWarnTakesAName(t *testing.T) {
	got := transcript(t, 1, "warn badger3\nwarn nobody\nwarn\nwarn badger3 5\n")
	want := "** a warning for badger3\n!! there's no such viewer\n!! " + help + "\n!! " + help + "\n"
	if !strings.HasPrefix(got, help+"\n"+want) {
		t.Fatal(got)
	}
}

func TestJoinAddsTheNextOfTheCast(t *testing.T) {
	got := transcript(t, 1, "wait 20\nwarn otter48\njoin\nwarn otter48\njoin 2\njoin\n")
	want := "!! there's no such viewer\n-- otter48 joined\n** a warning for otter48\n!! " + help + "\n-- heron49 joined\n"
	if !strings.Contains(got, want) {
		t.Fatal(got)
	}
}

func TestWhoeverJoinsCatchesUp(t *testing.T) {
	// Only otter0 is there at first, and is silent once the others come.
	commands := "wait 22\ntimeout otter0 999\n" + strings.Repeat("join\n", 29)
	for seed := range uint64(100) {
		if strings.Contains(sizedTranscript(t, seed, 1, 30, commands), "@otter0 ") {
			return
		}
	}
	t.Fatal("nobody ever replied to otter0")
}
