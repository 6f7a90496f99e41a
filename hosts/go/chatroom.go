// Package chatroom simulates a livestream's audience, for a trainee moderator to practice on.
package chatroom

// #cgo LDFLAGS: ${SRCDIR}/lib/libchatroom.a -lm
// #include "library.h"
import "C"

import (
	"embed"
	"errors"
	"fmt"
	"runtime"
	"sync"
	"unsafe"
)

// Go doesn't follow #include or LDFLAGS into lib/. This is what makes its build cache notice a
// rebuilt library, and `go mod vendor` copy the folder.
//
//go:embed lib
var _ embed.FS

// A call that's refused with one of these changes nothing.
var (
	ErrBadTemplates   = errors.New("the templates can't be used")
	ErrBadText        = errors.New("text isn't UTF-8")
	ErrBadTemperament = errors.New("each trait has to be from 0 to 1")
	ErrBadEvent       = errors.New("an event needs a known kind, and a strength from 0 to 1")
	ErrBadDuration    = errors.New("a timeout needs 1 tick or more, and slow mode 0 or more")
	ErrUnknownViewer  = errors.New("there's no such viewer")
	ErrUnknownMessage = errors.New("there's no such message")
	ErrAlreadyDeleted = errors.New("the message is already deleted")
	ErrBadAction      = errors.New("there's no such kind of action")
	ErrEnded          = errors.New("the stream has ended")
	ErrClosed         = errors.New("the chat is closed")
)

// ErrStopped means that the library ran out of memory or hit a bug. The chat is then closed.
var ErrStopped = errors.New("the library stopped")

// A Chat is one practice session. Any goroutine may call it. Close it to free its memory.
type Chat struct {
	mutex sync.Mutex

	// These are in C's memory, since the library keeps pointers to them. They're nil once closed.
	heap  *C.chatroom_Heap
	state *C.chatroom_Chat
}

// New opens an empty chat. Its title is the {topic} when nothing has happened on the stream.
func New(seed uint64, title string, templates []Template) (*Chat, error) {
	var t texts
	defer t.free()
	cTitle := t.str(title)
	converted := make([]C.chatroom_Template, len(templates))
	for i, template := range templates {
		if _, isKnown := toneNames[template.Tone]; !isKnown {
			return nil, fmt.Errorf("%w: %q has an unknown tone", ErrBadTemplates, template.Text)
		}
		converted[i].tone = C.chatroom_Tone(template.Tone)
		converted[i].text = t.text(template.Text)
	}
	if t.err != nil {
		return nil, t.err
	}

	c := &Chat{
		heap:  (*C.chatroom_Heap)(C.calloc(1, C.sizeof_chatroom_Heap)),
		state: (*C.chatroom_Chat)(C.calloc(1, C.sizeof_chatroom_Chat)),
	}
	slice := C.chatroom_TemplateSlice{data: unsafe.SliceData(converted), size: C.size_t(len(converted))}
	var result C.chatroom_ChatOrTemplateProblem
	if err := c.call(func() error {
		return stopped(C.chatroom_try_Chat_new(c.heap, C.uint64_t(seed), cTitle, slice, &result))
	}); err != nil {
		return nil, err
	}
	if result.kind != C.chatroom_ChatOrTemplateProblem_ok {
		c.Close()
		return nil, toTemplateError(as[C.chatroom_TemplateProblem](&result.anon0), templates)
	}
	*c.state = *as[C.chatroom_Chat](&result.anon0)
	return c, nil
}

// Join adds a viewer, at any time.
func (c *Chat) Join(name string, who Temperament) (ViewerID, error) {
	return c.admit(name, who, false)
}

// CatchUp adds a viewer as Join does. In the next tick, they read those of the latest 20 messages
// that were posted in the 30 ticks before they joined.
func (c *Chat) CatchUp(name string, who Temperament) (ViewerID, error) {
	return c.admit(name, who, true)
}

func (c *Chat) admit(name string, who Temperament, catchesUp bool) (ViewerID, error) {
	var t texts
	defer t.free()
	cName := t.str(name)
	if t.err != nil {
		return None, t.err
	}
	temperament := C.chatroom_Temperament{
		chattiness:   C.double(who.Chattiness),
		excitability: C.double(who.Excitability),
		curiosity:    C.double(who.Curiosity),
		helpfulness:  C.double(who.Helpfulness),
		temper:       C.double(who.Temper),
		patience:     C.double(who.Patience),
		mimicry:      C.double(who.Mimicry),
	}
	return add[ViewerID](c, func(result *C.chatroom_IntOrProblem) status {
		if catchesUp {
			return C.chatroom_try_Chat_catch_up(c.heap, c.state, cName, &temperament, result)
		}
		return C.chatroom_try_Chat_join(c.heap, c.state, cName, &temperament, result)
	})
}

// Announce has something happen on the stream, which viewers take in at the next tick.
func (c *Chat) Announce(event Event) (EventID, error) {
	switch event.Kind {
	case Highlight, Blunder, Mystery, Controversy:
	default:
		return None, ErrBadEvent
	}
	var t texts
	defer t.free()
	converted := C.chatroom_Event{
		kind:     C.chatroom_EventKind(event.Kind),
		topic:    t.text(event.Topic),
		strength: C.double(event.Strength),
	}
	converted.catchphrase.is_some = event.Catchphrase != ""
	converted.catchphrase.value = t.text(event.Catchphrase)
	if t.err != nil {
		return None, t.err
	}
	return add[EventID](c, func(result *C.chatroom_IntOrProblem) status {
		return C.chatroom_try_Chat_announce(c.heap, c.state, &converted, result)
	})
}

// Tick runs the chat for one tick, which is about a second.
func (c *Chat) Tick() (update Update, err error) {
	var result C.chatroom_UpdateOrProblem
	err = c.call(func() error {
		return stopped(C.chatroom_try_Chat_tick(c.heap, c.state, &result))
	}, func() error {
		return refused(result.kind == C.chatroom_UpdateOrProblem_failed, &result.anon0)
	}, func() error {
		returned := as[C.chatroom_Update](&result.anon0)
		update = toUpdate(returned)
		return stopped(C.chatroom_try_drop_Update(c.heap, returned))
	})
	return update, err
}

// SetSlowMode keeps each viewer's posts at least gap ticks apart. 0 turns that off.
func (c *Chat) SetSlowMode(gap int) error {
	return c.change(func(result *C.chatroom_NothingOrProblem) status {
		return C.chatroom_try_Chat_set_slow_mode(c.heap, c.state, C.int64_t(gap), result)
	})
}

// Warn warns a viewer, which silences nobody and hides nothing.
func (c *Chat) Warn(viewer ViewerID) error {
	return c.change(func(result *C.chatroom_NothingOrProblem) status {
		return C.chatroom_try_Chat_warn(c.heap, c.state, C.int64_t(viewer), result)
	})
}

// TimeOut silences a viewer for the next so many ticks.
func (c *Chat) TimeOut(viewer ViewerID, ticks int) error {
	return c.change(func(result *C.chatroom_NothingOrProblem) status {
		return C.chatroom_try_Chat_time_out(c.heap, c.state, C.int64_t(viewer), C.int64_t(ticks), result)
	})
}

// Delete hides a message from everyone who hasn't seen it yet.
func (c *Chat) Delete(message MessageID) error {
	return c.change(func(result *C.chatroom_NothingOrProblem) status {
		return C.chatroom_try_Chat_delete(c.heap, c.state, C.int64_t(message), result)
	})
}

// Apply takes an action now, whatever its Tick. To replay a session, give a new chat the same seed,
// templates, viewers and events, and apply each of the old one's Actions after its Tick. Add each
// viewer by the same call as before, Join or CatchUp.
func (c *Chat) Apply(action Action) error {
	switch action.Kind {
	case SlowMode:
		return c.SetSlowMode(action.Ticks)
	case Timeout:
		return c.TimeOut(action.Viewer, action.Ticks)
	case Deletion:
		return c.Delete(action.Message)
	case Warning:
		return c.Warn(action.Viewer)
	}
	return ErrBadAction
}

// End ends the stream. From then on ticks, joins, events, actions and End itself are refused with
// ErrEnded, but FlareUps, Actions and ReportCard still work. It isn't logged, and doesn't change the
// report card.
func (c *Chat) End() error {
	return c.change(func(result *C.chatroom_NothingOrProblem) status {
		return C.chatroom_try_Chat_end(c.heap, c.state, result)
	})
}

// Actions returns all that the moderator has done, by ActionID.
func (c *Chat) Actions() (actions []Action, err error) {
	var result C.chatroom_ActionList
	err = c.call(func() error {
		return stopped(C.chatroom_try_Chat_actions(c.heap, c.state, &result))
	}, func() error {
		actions = each(result.data, result.size, toAction)
		return stopped(C.chatroom_try_drop_ActionList(c.heap, &result))
	})
	return actions, err
}

// Close frees the chat. What it has returned stays valid, and closing it again does nothing.
func (c *Chat) Close() {
	c.mutex.Lock()
	defer c.mutex.Unlock()
	c.free()
}

func (c *Chat) free() {
	if c.heap == nil {
		return
	}
	C.chatroom_free_heap(c.heap)
	C.free(unsafe.Pointer(c.heap))
	C.free(unsafe.Pointer(c.state))
	c.heap, c.state = nil, nil
}

// change makes a call that returns nothing, and may be refused.
func (c *Chat) change(act func(*C.chatroom_NothingOrProblem) status) error {
	var result C.chatroom_NothingOrProblem
	return c.call(func() error {
		return stopped(act(&result))
	}, func() error {
		return refused(result.kind == C.chatroom_NothingOrProblem_failed, &result.anon0)
	})
}

// add makes a call that returns a new id, and may be refused.
func add[ID ~int](c *Chat, act func(*C.chatroom_IntOrProblem) status) (ID, error) {
	var result C.chatroom_IntOrProblem
	if err := c.call(func() error {
		return stopped(act(&result))
	}, func() error {
		return refused(result.kind == C.chatroom_IntOrProblem_failed, &result.anon0)
	}); err != nil {
		return None, err
	}
	return ID(*as[C.int64_t](&result.anon0)), nil
}

// call takes the steps in turn until one fails, with the chat to itself.
func (c *Chat) call(steps ...func() error) error {
	c.mutex.Lock()
	defer c.mutex.Unlock()
	if c.heap == nil {
		return ErrClosed
	}

	// The reason for a stop is kept by thread.
	runtime.LockOSThread()
	defer runtime.UnlockOSThread()
	for _, step := range steps {
		if err := step(); err != nil {
			if errors.Is(err, ErrStopped) {
				c.free()
			}
			return err
		}
	}
	return nil
}

type status = C.chatroom_TryStatus

// stopped returns ErrStopped, with the reason, if a call to the library didn't return.
func stopped(s status) error {
	if s == C.chatroom_RETURNED {
		return nil
	}
	return fmt.Errorf("%w: %s", ErrStopped, C.GoString(C.chatroom_stopped()))
}
