package chatroom

// #include "library.h"
import "C"

// Each kind of id counts up from 0.
type (
	ViewerID  int
	MessageID int
	EventID   int
	ActionID  int
)

// None stands in for an id that isn't there.
const None = -1

// A Tone is what a message is doing.
type Tone uint8

const (
	Chatter     Tone = C.chatroom_Tone_chatter
	Cheer       Tone = C.chatroom_Tone_cheer
	Catchphrase Tone = C.chatroom_Tone_catchphrase
	Question    Tone = C.chatroom_Tone_question
	Answer      Tone = C.chatroom_Tone_answer
	Thanks      Tone = C.chatroom_Tone_thanks
	Jab         Tone = C.chatroom_Tone_jab       // picks a fight
	Retort      Tone = C.chatroom_Tone_retort    // carries one on
	Calming     Tone = C.chatroom_Tone_calming   // tries to end one
	Complaint   Tone = C.chatroom_Tone_complaint // objects to the moderator
)

var toneNames = map[Tone]string{
	Chatter: "chatter", Cheer: "cheer", Catchphrase: "catchphrase", Question: "question",
	Answer: "answer", Thanks: "thanks", Jab: "jab", Retort: "retort", Calming: "calming",
	Complaint: "complaint",
}

func (t Tone) String() string { return toneNames[t] }

// A Template is one way to word a tone. Its text may have {topic}, and {name} for the viewer being
// replied to. A Catchphrase's text must have {phrase}.
//
// Every tone needs a template. Apart from Answer, Thanks, Retort and Calming, which are always
// replies, each needs one without {name}.
type Template struct {
	Tone Tone
	Text string
}

// A Temperament is what a viewer is like. Each trait is from 0 to 1.
type Temperament struct {
	Chattiness   float64 // posts unprompted, and follows the chat closely
	Excitability float64 // cheers
	Curiosity    float64 // asks questions
	Helpfulness  float64 // answers questions and calms squabbles
	Temper       float64 // starts squabbles, joins them, and complains
	Patience     float64 // sits through boredom and frustration
	Mimicry      float64 // picks up catchphrases
}

type EventKind uint8

const (
	Highlight   EventKind = C.chatroom_EventKind_highlight   // draws cheers
	Blunder     EventKind = C.chatroom_EventKind_blunder     // draws talk and jabs
	Mystery     EventKind = C.chatroom_EventKind_mystery     // draws questions
	Controversy EventKind = C.chatroom_EventKind_controversy // makes tempers rise
)

// An Event is something that happens on the stream.
type Event struct {
	Kind     EventKind
	Topic    string  // what viewers call it, in place of {topic}
	Strength float64 // from 0 to 1

	// Something that the streamer said, which viewers may take up. It can be empty.
	Catchphrase string
}

type CauseKind uint8

const (
	Whim        CauseKind = C.chatroom_Cause_whim
	AfterEvent  CauseKind = C.chatroom_Cause_event
	AfterAction CauseKind = C.chatroom_Cause_action
	Reply       CauseKind = C.chatroom_Cause_reply
)

// A Cause is what provoked a message. Only its kind's fields are set.
type Cause struct {
	Kind    CauseKind
	Event   EventID   // AfterEvent
	Action  ActionID  // AfterAction
	Message MessageID // Reply
	SeenAt  int       // Reply: the tick at which the reply's author saw Message
}

type Message struct {
	ID        MessageID
	Tick      int
	Author    ViewerID
	Addressee ViewerID // the author of what it replies to, or None
	Tone      Tone
	Cause     Cause
	Topic     EventID // None for the stream as a whole. For a Catchphrase, where it came from
	Text      string
}

type LeavingReason uint8

const (
	Bored      LeavingReason = C.chatroom_LeavingReason_bored
	Frustrated LeavingReason = C.chatroom_LeavingReason_frustrated
)

// A Departure is a viewer's leaving, which is for good.
type Departure struct {
	Viewer ViewerID
	Reason LeavingReason
}

// An Update is what happened in one tick. The first tick is 1.
type Update struct {
	Tick       int
	Messages   []Message
	Departures []Departure

	// How many viewers are left, and their average feelings, from 0 to 1.
	Present                                 int
	Excitement, Anger, Boredom, Frustration float64
}

type ActionKind uint8

const (
	SlowMode ActionKind = C.chatroom_Measure_slow_mode
	Timeout  ActionKind = C.chatroom_Measure_timeout
	Deletion ActionKind = C.chatroom_Measure_deletion
	Warning  ActionKind = C.chatroom_Measure_warning
)

// An Action is something that the moderator did. Only its kind's fields are set.
type Action struct {
	Tick    int // it came after this tick, and before the next
	Kind    ActionKind
	Ticks   int       // SlowMode: the gap. Timeout: its length
	Viewer  ViewerID  // Timeout, Warning
	Message MessageID // Deletion
}
