package chatroom

import (
	"errors"
	"fmt"
	"math"
	"reflect"
	"slices"
	"strings"
	"sync"
	"sync/atomic"
	"testing"
)

func must[T any](value T, err error) T {
	check(err)
	return value
}

func check(err error) {
	if err != nil {
		panic(err)
	}
}

// Each template begins with its tone's name, apart from the catchphrase's.
func plainTemplates() []Template {
	templates := []Template{{Catchphrase, "{phrase}"}}
	for tone := Chatter; tone <= Complaint; tone++ {
		if tone != Catchphrase {
			templates = append(templates, Template{tone, tone.String() + " on {topic} 🎉"})
		}
	}
	return templates
}

// A peek is a call that shouldn't change the chat.
type peek func(*Chat)

func look(chat *Chat, peeks ...peek) {
	for _, peekAt := range peeks {
		peekAt(chat)
	}
}

func rowdyChat(t *testing.T, seed uint64, peeks ...peek) *Chat {
	chat := must(New(seed, "the stream", plainTemplates()))
	t.Cleanup(chat.Close)
	look(chat, peeks...)
	for i := range 30 {
		must(chat.Join(fmt.Sprint("viewer", i), Temperament{1, 1, 1, 0.5, 0.9, 0.5, 1}))
		look(chat, peeks...)
	}
	must(chat.Announce(Event{Kind: Controversy, Topic: "the café", Strength: 1}))
	look(chat, peeks...)
	return chat
}

func run(chat *Chat, ticks int) (messages []Message) {
	for range ticks {
		messages = append(messages, must(chat.Tick()).Messages...)
	}
	return messages
}

func TestMessagesArriveWhole(t *testing.T) {
	messages := run(rowdyChat(t, 1), 100)
	causes := map[CauseKind]bool{}
	for i, m := range messages {
		causes[m.Cause.Kind] = true
		topic := map[EventID]string{None: "the stream", 0: "the café"}[m.Topic]
		if int(m.ID) != i || m.Text != fmt.Sprintf("%v on %s 🎉", m.Tone, topic) {
			t.Fatalf("message %d is %+v", i, m)
		}
		if m.Cause.Kind == Reply {
			parent := messages[m.Cause.Message]
			if m.Addressee != parent.Author || m.Cause.SeenAt <= parent.Tick || m.Cause.SeenAt >= m.Tick {
				t.Fatalf("%+v isn't a reply to %+v", m, parent)
			}
		} else if m.Addressee != None {
			t.Fatalf("%+v has an addressee", m)
		}
	}
	if !causes[Whim] || !causes[AfterEvent] || !causes[Reply] {
		t.Fatalf("the only causes are %v", causes)
	}
}

// alike opens a chat whose viewers all have this temperament, and never leave.
func alike(t *testing.T, who Temperament) *Chat {
	chat := must(New(1, "the stream", plainTemplates()))
	t.Cleanup(chat.Close)
	who.Patience = 1
	for range 30 {
		must(chat.Join("viewer", who))
	}
	return chat
}

func TestEachTraitHasItsOwnEffect(t *testing.T) {
	for who, want := range map[Temperament][]Tone{
		{Chattiness: 1}:                {Chatter},
		{Excitability: 1}:              {Cheer},
		{Mimicry: 1}:                   {Catchphrase},
		{Curiosity: 1}:                 {Question},
		{Helpfulness: 1}:               nil,
		{Curiosity: 1, Helpfulness: 1}: {Question, Answer, Thanks},
		{Temper: 1}:                    {Jab, Retort},
	} {
		chat := alike(t, who)
		must(chat.Announce(Event{Kind: Highlight, Strength: 1, Catchphrase: "soup time"}))
		var tones []Tone
		for _, m := range run(chat, 300) {
			tones = append(tones, m.Tone)
		}
		slices.Sort(tones)
		if got := slices.Compact(tones); !slices.Equal(got, want) {
			t.Errorf("%+v gave %v, not %v", who, got, want)
		}
	}
}

func TestEachFeelingArrivesInItsOwnField(t *testing.T) {
	announce := func(kind EventKind) func(*Chat) {
		return func(chat *Chat) { must(chat.Announce(Event{Kind: kind, Strength: 1})) }
	}
	for want, c := range map[string]struct {
		who  Temperament
		stir func(*Chat)
	}{
		"excitement":  {Temperament{Excitability: 1}, announce(Highlight)},
		"anger":       {Temperament{Temper: 1}, announce(Controversy)},
		"boredom":     {Temperament{}, func(chat *Chat) { run(chat, 50) }},
		"frustration": {Temperament{Chattiness: 1}, func(chat *Chat) { check(chat.SetSlowMode(10)) }},
	} {
		chat := alike(t, c.who)
		c.stir(chat)
		u := must(chat.Tick())
		for name, level := range map[string]float64{
			"excitement": u.Excitement, "anger": u.Anger, "boredom": u.Boredom, "frustration": u.Frustration,
		} {
			if (level > 0.1) != (name == want) {
				t.Errorf("stirring up %s gave %+v", want, u)
			}
		}
	}
}

func TestSlowModeGetsTheCreditForEndingASquabble(t *testing.T) {
	chat := alike(t, Temperament{Temper: 1})
	must(chat.Announce(Event{Kind: Mystery}))
	event := must(chat.Announce(Event{Kind: Controversy, Strength: 1}))
	run(chat, 15)
	for _, gap := range []int{0, 0, 1000} {
		check(chat.SetSlowMode(gap))
	}
	run(chat, 120)
	got := must(chat.FlareUps())[0]
	if got.Kind != Squabble || got.Spark != (Cause{Kind: AfterEvent, Event: event}) ||
		got.Ending != (Ending{Kind: Moderated, Action: 2}) {
		t.Fatalf("the flare-up is %+v", got)
	}
}

func TestAComplaintNamesItsAction(t *testing.T) {
	chat := alike(t, Temperament{Temper: 1})
	for viewer := range ViewerID(30) {
		check(chat.TimeOut(viewer, 5))
	}
	complaints := slices.DeleteFunc(run(chat, 10), func(m Message) bool { return m.Cause.Kind != AfterAction })
	if len(complaints) < 10 {
		t.Fatalf("the only complaints are %+v", complaints)
	}
	for _, m := range complaints {
		if m.Cause != (Cause{Kind: AfterAction, Action: ActionID(m.Author)}) {
			t.Fatalf("%+v isn't about its author's timeout", m)
		}
	}
}

func TestACatchphraseCatchesOn(t *testing.T) {
	chat := rowdyChat(t, 1)
	must(chat.Announce(Event{Kind: Highlight, Strength: 1, Catchphrase: "soup time"}))
	if !slices.ContainsFunc(run(chat, 60), func(m Message) bool { return m.Text == "soup time" }) {
		t.Fatal("nobody said it")
	}
}

func TestOnlyThoseWhoCatchUpReplyToTheBacklog(t *testing.T) {
	chat := rowdyChat(t, 1)
	firstNew := MessageID(len(run(chat, 20)))
	calls := map[ViewerID]string{}
	for range 20 {
		calls[must(chat.Join("viewer", Temperament{Temper: 1}))] = "Join"
		calls[must(chat.CatchUp("viewer", Temperament{Temper: 1}))] = "CatchUp"
	}
	replies := map[string]int{}
	for _, m := range run(chat, 20) {
		if m.Cause.Kind == Reply && m.Cause.Message < firstNew {
			replies[calls[m.Author]]++
		}
	}
	if replies["CatchUp"] == 0 || replies["Join"] > 0 {
		t.Fatalf("the replies are %v", replies)
	}
}

func TestABoredViewerLeaves(t *testing.T) {
	chat := must(New(1, "paint drying", plainTemplates()))
	defer chat.Close()
	must(chat.Join("patient", Temperament{Patience: 1}))
	restless := must(chat.Join("restless", Temperament{}))
	for range 1000 {
		if update := must(chat.Tick()); update.Departures != nil {
			if update.Departures[0] != (Departure{restless, Bored}) || update.Present != 1 || update.Boredom < 0.3 {
				t.Fatalf("the update is %+v", update)
			}
			return
		}
	}
	t.Fatal("nobody left")
}

func TestActionsAreLogged(t *testing.T) {
	chat := rowdyChat(t, 1)
	check(chat.SetSlowMode(5))
	run(chat, 20)
	check(chat.TimeOut(7, math.MaxInt))
	check(chat.Delete(2))
	check(chat.Warn(7))
	want := []Action{
		{Tick: 0, Kind: SlowMode, Ticks: 5},
		{Tick: 20, Kind: Timeout, Viewer: 7, Ticks: math.MaxInt},
		{Tick: 20, Kind: Deletion, Message: 2},
		{Tick: 20, Kind: Warning, Viewer: 7},
	}
	if got := must(chat.Actions()); !slices.Equal(got, want) {
		t.Fatalf("the log is %+v", got)
	}
}

func errorOf[T any](_ T, err error) error { return err }

func TestRefusedCallsChangeNothing(t *testing.T) {
	chat, twin := rowdyChat(t, 1), rowdyChat(t, 1)
	for _, c := range []*Chat{chat, twin} {
		run(c, 20)
		check(c.Delete(0))
	}
	for i, refusal := range []struct{ got, want error }{
		{errorOf(chat.Join("\xff", Temperament{})), ErrBadText},
		{errorOf(chat.Join("ann", Temperament{Mimicry: math.NaN()})), ErrBadTemperament},
		{errorOf(chat.CatchUp("\xff", Temperament{})), ErrBadText},
		{errorOf(chat.CatchUp("ann", Temperament{Temper: 2})), ErrBadTemperament},
		{errorOf(chat.Announce(Event{Topic: "\xff"})), ErrBadText},
		{errorOf(chat.Announce(Event{Kind: 99})), ErrBadEvent},
		{errorOf(chat.Announce(Event{Strength: 2})), ErrBadEvent},
		{chat.SetSlowMode(-1), ErrBadDuration},
		{chat.TimeOut(0, 0), ErrBadDuration},
		{chat.TimeOut(None, 5), ErrUnknownViewer},
		{chat.Warn(30), ErrUnknownViewer},
		{chat.Delete(math.MaxInt), ErrUnknownMessage},
		{chat.Delete(0), ErrAlreadyDeleted},
		{chat.Apply(Action{Kind: 99}), ErrBadAction},
	} {
		if !errors.Is(refusal.got, refusal.want) {
			t.Errorf("call %d gave %v, not %v", i, refusal.got, refusal.want)
		}
	}
	if !slices.Equal(run(chat, 50), run(twin, 50)) {
		t.Fatal("the chats differ")
	}
}

func TestBadTemplatesAreNamed(t *testing.T) {
	for want, templates := range map[string][]Template{
		"chatter has none":            nil,
		"complaint has none":          plainTemplates()[:9],
		`"{nmae}" has a placeholder`:  append(plainTemplates(), Template{Jab, "{nmae}"}),
		`"hello" lacks {phrase}`:      append(plainTemplates(), Template{Catchphrase, "hello"}),
		`"hello" has an unknown tone`: append(plainTemplates(), Template{99, "hello"}),
	} {
		_, err := New(1, "", templates)
		if !errors.Is(err, ErrBadTemplates) || !strings.Contains(err.Error(), want) {
			t.Errorf("got %v, not %s", err, want)
		}
	}
}

func TestGoroutinesShareAChat(t *testing.T) {
	chat := rowdyChat(t, 1)
	var group sync.WaitGroup
	for viewer := range ViewerID(8) {
		group.Add(1)
		go func() {
			defer group.Done()
			for range 50 {
				must(chat.Tick())
				check(chat.TimeOut(viewer, 1))
				check(chat.Warn(viewer))
				must(chat.ReportCard())
			}
		}()
	}
	group.Wait()
	if must(chat.Tick()).Tick != 401 || len(must(chat.Actions())) != 800 {
		t.Fatal("a call was lost")
	}
}

// tryEachChange makes a valid call of each kind that would change a chat.
func tryEachChange(chat *Chat) []error {
	return []error{
		errorOf(chat.Tick()),
		errorOf(chat.Join("ann", Temperament{})),
		errorOf(chat.CatchUp("ann", Temperament{})),
		errorOf(chat.Announce(Event{Strength: 1})),
		chat.SetSlowMode(5),
		chat.Warn(0),
		chat.TimeOut(0, 5),
		chat.Delete(0),
		chat.Apply(Action{Kind: Warning}),
		chat.End(),
	}
}

func TestAnEndedChatCanOnlyBeRead(t *testing.T) {
	chat := rowdyChat(t, 1)
	check(chat.Warn(0))
	run(chat, 20)
	check(chat.Warn(1))
	actions, card := must(chat.Actions()), must(chat.ReportCard())
	check(chat.End())
	for i, err := range tryEachChange(chat) {
		if err != ErrEnded {
			t.Errorf("call %d gave %v", i, err)
		}
	}
	if !slices.Equal(must(chat.Actions()), actions) || !reflect.DeepEqual(must(chat.ReportCard()), card) {
		t.Error("the log or the card changed")
	}
	if len(must(chat.FlareUps())) == 0 {
		t.Error("there are no flare-ups")
	}
}

func TestOneGoroutineEndsAChatThatOthersAreUsing(t *testing.T) {
	chat := rowdyChat(t, 1)
	var group sync.WaitGroup
	var warnings, ends atomic.Int64
	for viewer := range ViewerID(8) {
		group.Add(1)
		go func() {
			defer group.Done()
			for range 50 {
				if errorOf(chat.Tick()) == nil && chat.Warn(viewer) == nil {
					warnings.Add(1)
				}
			}
			if chat.End() == nil {
				ends.Add(1)
			}
		}()
	}
	group.Wait()
	if logged := len(must(chat.Actions())); ends.Load() != 1 || int64(logged) != warnings.Load() {
		t.Fatalf("it ended %d times, and logged %d of %d warnings", ends.Load(), logged, warnings.Load())
	}
}

func TestAClosedChatRefusesCalls(t *testing.T) {
	chat := rowdyChat(t, 1)
	chat.Close()
	if _, err := chat.Tick(); err != ErrClosed {
		t.Fatal(err)
	}
}

func TestClosingAnEndedChatKeepsWhatItReturned(t *testing.T) {
	endedChat := func() (*Chat, []any) {
		chat := rowdyChat(t, 1)
		check(chat.Warn(0))
		messages := run(chat, 60)
		check(chat.End())
		return chat, []any{messages, must(chat.FlareUps()), must(chat.Actions()), must(chat.ReportCard())}
	}
	_, want := endedChat()
	chat, got := endedChat()
	chat.Close()
	chat.Close()
	run(rowdyChat(t, 2), 60) // This may reuse the memory that was freed.
	if !reflect.DeepEqual(got, want) {
		t.Error("what it returned has changed")
	}
	reads := []error{errorOf(chat.FlareUps()), errorOf(chat.Actions()), errorOf(chat.ReportCard())}
	for i, err := range append(tryEachChange(chat), reads...) {
		if err != ErrClosed {
			t.Errorf("call %d gave %v", i, err)
		}
	}
}
