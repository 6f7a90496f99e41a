package chatroom

// #include "library.h"
import "C"

import (
	"fmt"
	"unicode/utf8"
	"unsafe"
)

// texts holds the C copies of one call's strings. The library would stop at a string that isn't
// UTF-8, and lose the chat, so err has to be checked before the call.
type texts struct {
	blocks []unsafe.Pointer
	err    error
}

func (t *texts) str(s string) C.chatroom_Str {
	if !utf8.ValidString(s) {
		t.err = fmt.Errorf("%w: %q", ErrBadText, s)
	}
	data := C.CString(s)
	t.blocks = append(t.blocks, unsafe.Pointer(data))
	return C.chatroom_Str{data: data, size: C.size_t(len(s))}
}

func (t *texts) text(s string) C.chatroom_Text {
	str := t.str(s)
	return C.chatroom_Text{data: str.data, size: str.size}
}

func (t *texts) free() {
	for _, block := range t.blocks {
		C.free(block)
	}
}

// as reads the member of type T from a C union, which cgo shows as bytes.
func as[T, Union any](union *Union) *T { return (*T)(unsafe.Pointer(union)) }

func each[From, To any](data *From, size C.size_t, convert func(*From) To) []To {
	var converted []To
	items := unsafe.Slice(data, size)
	for i := range items {
		converted = append(converted, convert(&items[i]))
	}
	return converted
}

func orNone[ID ~int](id C.chatroom_IntOrNone) ID {
	if !id.is_some {
		return None
	}
	return ID(id.value)
}

func toCause(c *C.chatroom_Cause) Cause {
	cause := Cause{Kind: CauseKind(c.kind)}
	switch cause.Kind {
	case AfterEvent:
		cause.Event = EventID(*as[C.int64_t](&c.anon0))
	case AfterAction:
		cause.Action = ActionID(*as[C.int64_t](&c.anon0))
	case Reply:
		sighting := as[C.chatroom_Sighting](&c.anon0)
		cause.Message, cause.SeenAt = MessageID(sighting.message), int(sighting.tick)
	}
	return cause
}

func toMessage(m *C.chatroom_Message) Message {
	return Message{
		ID:        MessageID(m.id),
		Tick:      int(m.tick),
		Author:    ViewerID(m.author),
		Addressee: orNone[ViewerID](m.addressee),
		Tone:      Tone(m.tone),
		Cause:     toCause(&m.cause),
		Topic:     orNone[EventID](m.topic),
		Text:      string(unsafe.Slice((*byte)(unsafe.Pointer(m.text.data)), m.text.size)),
	}
}

func toDeparture(d *C.chatroom_Departure) Departure {
	return Departure{ViewerID(d.viewer), LeavingReason(d.reason)}
}

func toUpdate(u *C.chatroom_Update) Update {
	return Update{
		Tick:        int(u.tick),
		Messages:    each(u.messages.data, u.messages.size, toMessage),
		Departures:  each(u.departures.data, u.departures.size, toDeparture),
		Present:     int(u.present),
		Excitement:  float64(u.excitement),
		Anger:       float64(u.anger),
		Boredom:     float64(u.boredom),
		Frustration: float64(u.frustration),
	}
}

func toAction(a *C.chatroom_Action) Action {
	action := Action{Tick: int(a.tick), Kind: ActionKind(a.measure.kind)}
	switch action.Kind {
	case SlowMode:
		action.Ticks = int(*as[C.int64_t](&a.measure.anon0))
	case Timeout:
		timeout := as[C.chatroom_Timeout](&a.measure.anon0)
		action.Viewer, action.Ticks = ViewerID(timeout.viewer), int(timeout.ticks)
	case Deletion:
		action.Message = MessageID(*as[C.int64_t](&a.measure.anon0))
	case Warning:
		action.Viewer = ViewerID(*as[C.int64_t](&a.measure.anon0))
	}
	return action
}

var problems = map[C.chatroom_Problem]error{
	C.chatroom_Problem_bad_temperament: ErrBadTemperament,
	C.chatroom_Problem_bad_strength:    ErrBadEvent,
	C.chatroom_Problem_bad_duration:    ErrBadDuration,
	C.chatroom_Problem_unknown_viewer:  ErrUnknownViewer,
	C.chatroom_Problem_unknown_message: ErrUnknownMessage,
	C.chatroom_Problem_already_deleted: ErrAlreadyDeleted,
	C.chatroom_Problem_stream_ended:    ErrEnded,
}

// refused returns the error for the problem in a result's union, if the call failed.
func refused[Union any](hasFailed bool, union *Union) error {
	if !hasFailed {
		return nil
	}
	return problems[*as[C.chatroom_Problem](union)]
}

func toTemplateError(p *C.chatroom_TemplateProblem, templates []Template) error {
	if p.kind == C.chatroom_TemplateProblem_no_template {
		tone := Tone(*as[C.chatroom_Tone](&p.anon0))
		return fmt.Errorf("%w: %v has none, or none without {name}", ErrBadTemplates, tone)
	}
	text := templates[*as[C.int64_t](&p.anon0)].Text
	if p.kind == C.chatroom_TemplateProblem_lacks_phrase {
		return fmt.Errorf("%w: the catchphrase %q lacks {phrase}", ErrBadTemplates, text)
	}
	return fmt.Errorf("%w: %q has a placeholder that its tone doesn't", ErrBadTemplates, text)
}
