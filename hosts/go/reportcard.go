package chatroom

// #include "library.h"
import "C"

// A Verdict is what the audience made of an action, which is the first of these that fits.
//
// A viewer earns a strike with their first jab or retort after each warning or timeout that answered
// one of theirs. A timeout of over 120 ticks takes one strike, and one of over 600 takes two.
type Verdict uint8

const (
	Unjudged   Verdict = C.chatroom_Verdict_unjudged   // slow mode
	Outlasted  Verdict = C.chatroom_Verdict_outlasted  // a timeout that added nothing to the silence
	Undeserved Verdict = C.chatroom_Verdict_undeserved // it wasn't for a jab or a retort
	Excessive  Verdict = C.chatroom_Verdict_excessive  // a timeout that's too long for its target's strikes
	Repeat     Verdict = C.chatroom_Verdict_repeat     // a warning or a timeout that answered nothing
	Fair       Verdict = C.chatroom_Verdict_fair
)

var verdictNames = map[Verdict]string{
	Unjudged: "unjudged", Outlasted: "outlasted", Undeserved: "undeserved", Excessive: "excessive",
	Repeat: "repeat", Fair: "fair",
}

func (v Verdict) String() string { return verdictNames[v] }

// A Mark is how one action went.
type Mark struct {
	Action  Action
	Verdict Verdict

	// A warning or a timeout answers its target's jabs and retorts of the last 120 ticks, unless it's
	// outlasted. Each is answered only once.
	Answers []MessageID

	// How many complaints it has directly provoked so far.
	Complaints int
}

type Outcome uint8

const (
	Open    Outcome = C.chatroom_Outcome_open    // there's still time
	Handled Outcome = C.chatroom_Outcome_handled // it was deleted or answered, with a delay under 120
	Missed  Outcome = C.chatroom_Outcome_missed
)

// An Offense is a jab or a retort, and what was done about it. Only its outcome's fields are set.
type Offense struct {
	Message Message
	Outcome Outcome
	Action  ActionID // Handled: the first action that handled it
	Delay   int      // Handled: the action's tick minus the message's
}

// A ReportCard is how the moderator has done. A verdict never changes, and nor does an outcome other
// than Open.
type ReportCard struct {
	Marks    []Mark    // by ActionID
	Offenses []Offense // in the order that they were posted
}

// ReportCard returns the card at any time. It leaves out the actions since the last tick.
func (c *Chat) ReportCard() (card ReportCard, err error) {
	var result C.chatroom_ReportCard
	err = c.call(func() error {
		return stopped(C.chatroom_try_Chat_report_card(c.heap, c.state, &result))
	}, func() error {
		card.Marks = each(result.marks.data, result.marks.size, toMark)
		card.Offenses = each(result.offenses.data, result.offenses.size, toOffense)
		return stopped(C.chatroom_try_drop_ReportCard(c.heap, &result))
	})
	return card, err
}

func toMark(m *C.chatroom_Mark) Mark {
	return Mark{
		Action:     toAction(&m.action),
		Verdict:    Verdict(m.verdict),
		Answers:    each(m.answers.data, m.answers.size, func(id *C.int64_t) MessageID { return MessageID(*id) }),
		Complaints: int(m.complaints),
	}
}

func toOffense(o *C.chatroom_Offense) Offense {
	offense := Offense{Message: toMessage(&o.message), Outcome: Outcome(o.outcome.kind)}
	if offense.Outcome == Handled {
		handling := as[C.chatroom_Handling](&o.outcome.anon0)
		offense.Action, offense.Delay = ActionID(handling.action), int(handling.delay)
	}
	return offense
}
