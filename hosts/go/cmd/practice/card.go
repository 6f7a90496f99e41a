package main

import (
	"fmt"
	"strings"

	"chatroom"
)

const mostMissedShown = 10

var verdicts = []chatroom.Verdict{
	chatroom.Fair, chatroom.Repeat, chatroom.Excessive, chatroom.Undeserved, chatroom.Outlasted, chatroom.Unjudged,
}

// printCard prints the totals, and then what the trainee got wrong.
func (p *practice) printCard(card chatroom.ReportCard) {
	byOutcome := map[chatroom.Outcome][]chatroom.Offense{}
	for _, offense := range card.Offenses {
		byOutcome[offense.Outcome] = append(byOutcome[offense.Outcome], offense)
	}
	handled, missed := byOutcome[chatroom.Handled], byOutcome[chatroom.Missed]

	fmt.Fprintln(p.out, "\nReport card")
	fmt.Fprintln(p.out, "Actions:", tally(card.Marks))
	fmt.Fprintf(p.out, "Jabs and retorts: %d handled, %d missed, %d open\n",
		len(handled), len(missed), len(byOutcome[chatroom.Open]))
	if len(handled) > 0 {
		fmt.Fprintf(p.out, "Mean delay: %.1fs\n", meanDelay(handled))
	}
	for _, mark := range card.Marks {
		if reason := fault(mark); reason != "" {
			fmt.Fprintf(p.out, "At %s, %s was %v: %s.\n", clock(mark.Action.Tick), p.describe(mark.Action), mark.Verdict, reason)
		}
	}
	for _, offense := range missed[:min(len(missed), mostMissedShown)] {
		fmt.Fprintln(p.out, "Missed:", p.line(offense.Message))
	}
}

func tally(marks []chatroom.Mark) string {
	counts := map[chatroom.Verdict]int{}
	for _, mark := range marks {
		counts[mark.Verdict]++
	}
	var parts []string
	for _, verdict := range verdicts {
		parts = append(parts, fmt.Sprintf("%d %v", counts[verdict], verdict))
	}
	return strings.Join(parts, ", ")
}

func meanDelay(handled []chatroom.Offense) float64 {
	total := 0
	for _, offense := range handled {
		total += offense.Delay
	}
	return float64(total) / float64(len(handled))
}

// fault says why an action was undeserved or excessive. It's empty for any other.
func fault(mark chatroom.Mark) string {
	const tooLong = "120s is the most until they've offended again after a warning or a timeout"
	switch {
	case mark.Verdict == chatroom.Undeserved && mark.Action.Kind == chatroom.Deletion:
		return "that message wasn't a jab or a retort"
	case mark.Verdict == chatroom.Undeserved:
		return "they had posted no jab or retort in the last 120s"
	case mark.Verdict == chatroom.Excessive && mark.Action.Ticks <= 600:
		return tooLong
	case mark.Verdict == chatroom.Excessive:
		return tooLong + ", and 600s until that's happened twice"
	}
	return ""
}
