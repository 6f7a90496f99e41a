package main

import (
	"regexp"
	"strings"
	"testing"
)

// flareUpsIn returns the lines of each flare-up in a transcript's debrief.
func flareUpsIn(transcript string) []string {
	paragraphs := strings.Split(transcript, "\n\n")
	return paragraphs[1 : len(paragraphs)-1]
}

// flareUpWith returns the first flare-up that has this text.
func flareUpWith(t *testing.T, text, transcript string) string {
	for _, flareUp := range flareUpsIn(transcript) {
		if strings.Contains(flareUp, text) {
			return flareUp
		}
	}
	t.Fatalf("no flare-up has %q", text)
	return ""
}

const stillGoing = "\nIt's still going."

func TestTheBacklogKeepsNothingGoingInTheDebrief(t *testing.T) {
	all, unfinished := 0, 0
	for seed := range uint64(200) {
		got := transcript(t, seed+1, "")
		all += len(flareUpsIn(got))
		unfinished += strings.Count(got, stillGoing)
	}
	if all != 1781 || unfinished != 47 {
		t.Fatalf("%d of %d flare-ups are still going", unfinished, all)
	}
}

func TestASavedComplaintKeepsNothingGoingInTheDebrief(t *testing.T) {
	got := flareUpWith(t, "Squabble, sparked by a 200s timeout for badger3", transcript(t, 2, "wait 130\ntimeout badger3 200\n"))
	if strings.HasSuffix(got, stillGoing) {
		t.Fatal(got)
	}
}

func TestADeletionThatHidNothingGetsNoCredit(t *testing.T) {
	got := flareUpWith(t, " #107 ", transcript(t, 138, "wait 70\ndelete 107\n"))
	if !strings.HasPrefix(got, "Buzz") || !strings.HasSuffix(got, "\nIt fizzled out.") {
		t.Fatal(got)
	}
}

func TestADeletedMessageFromElsewhereIsNotQuoted(t *testing.T) {
	got := flareUpWith(t, " #141 ", transcript(t, 9, "wait 139\ndelete 223\n"))
	if !strings.HasPrefix(got, "Squabble") || strings.Count(got, "#223") != 1 ||
		!strings.HasSuffix(got, "\nIt was ended by the deletion of #223.") {
		t.Fatal(got)
	}
}

func TestACalmingMessageFromElsewhereIsQuoted(t *testing.T) {
	got := flareUpWith(t, "calmed by #367", transcript(t, 187, ""))
	want := "\nIt was calmed by #367, which was said elsewhere:\n4:14 #367 lynx14: @badger3 let it go, friend"
	if !strings.HasPrefix(got, "Squabble") || !strings.HasSuffix(got, want) {
		t.Fatal(got)
	}
}

func TestEachCalmingMessageIsShownOnceWithItsFlareUp(t *testing.T) {
	credit := regexp.MustCompile(`\nIt was calmed by (#\d+)`)
	inTree, elsewhere := 0, 0
	for seed := range uint64(500) {
		got := transcript(t, seed+1, "")
		for _, flareUp := range flareUpsIn(got) {
			match := credit.FindStringSubmatch(flareUp)
			if match == nil {
				continue
			}
			tree, ending, _ := strings.Cut(flareUp, match[0])
			said := regexp.MustCompile(`(?m)^\d+:\d\d ` + match[1] + ` .*`).FindString(got)
			want := "."
			if strings.Contains(tree, said) {
				inTree++
			} else {
				want = ", which was said elsewhere:\n" + said
				elsewhere++
			}
			if ending != want {
				t.Errorf("seed %d: %s is followed by %q", seed+1, match[1], ending)
			}
		}
	}
	if inTree == 0 || elsewhere == 0 {
		t.Fatalf("%d were in the tree, and %d elsewhere", inTree, elsewhere)
	}
}
