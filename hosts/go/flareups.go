package chatroom

// #include "library.h"
import "C"

import "unsafe"

type FlareUpKind uint8

const (
	Squabble FlareUpKind = C.chatroom_FlareUpKind_squabble // at least a quarter of it is heated
	Buzz     FlareUpKind = C.chatroom_FlareUpKind_buzz     // mostly cheers, questions or catchphrases
)

// A FlareUp is all that followed from one spark.
type FlareUp struct {
	Kind   FlareUpKind
	Spark  Cause   // how it began, which is never a Reply
	Posts  []*Post // what the spark itself provoked. The rest are in their Replies
	Ending Ending
}

// A Post is a message in a flare-up's tree.
type Post struct {
	Message
	Readers   int      // how many viewers saw it, apart from its author
	DeletedBy ActionID // or None
	Replies   []*Post
}

type EndingKind uint8

const (
	StillGoing EndingKind = C.chatroom_Ending_still_going
	Fizzled    EndingKind = C.chatroom_Ending_fizzled // nobody had anything to add
	Calmed     EndingKind = C.chatroom_Ending_calmed
	Moderated  EndingKind = C.chatroom_Ending_moderated
	WalkedOut  EndingKind = C.chatroom_Ending_walked_out
)

// An Ending is the last thing that kept a flare-up from going on. Only its kind's field is set.
// It's never a warning or a timeout from before the flare-up's first message.
//
// The message that Calmed a flare-up may have been said elsewhere: in another flare-up, or in none.
// A deletion that ended one may also be of a message from elsewhere, if seeing that deleted made
// someone drop a retort to its author. To show either, keep the messages that Tick returns.
//
// It's StillGoing while someone is typing in the flare-up or has yet to read it, or may yet complain
// of the excessive timeout that sparked it, and until it's known whether a deletion hid any of it.
// Before End, it's also StillGoing while a newcomer could catch up on any of it, which is up to 30
// ticks, or a complaint in it is saved for the end of a timeout. After End, catching up counts only
// for a viewer who has done so since the last tick.
type Ending struct {
	Kind    EndingKind
	Message MessageID // Calmed: it talked someone out of a reply
	Action  ActionID  // Moderated: it stopped a reply, or hid a message from someone
	Viewer  ViewerID  // WalkedOut: they left instead of replying
}

// FlareUps returns the flare-ups so far, in the order that they began.
func (c *Chat) FlareUps() (flareUps []FlareUp, err error) {
	var result C.chatroom_FlareUpList
	err = c.call(func() error {
		return stopped(C.chatroom_try_Chat_flare_ups(c.heap, c.state, &result))
	}, func() error {
		flareUps = each(result.data, result.size, toFlareUp)
		return stopped(C.chatroom_try_drop_FlareUpList(c.heap, &result))
	})
	return flareUps, err
}

func toFlareUp(f *C.chatroom_FlareUp) FlareUp {
	flareUp := FlareUp{Kind: FlareUpKind(f.kind), Spark: toCause(&f.spark), Ending: toEnding(&f.ending)}
	var posts []*Post
	for _, p := range unsafe.Slice(f.posts.data, f.posts.size) {
		post := &Post{
			Message:   toMessage(&p.message),
			Readers:   int(p.fate.readers),
			DeletedBy: orNone[ActionID](p.fate.deletion),
		}
		siblings := &flareUp.Posts
		if p.parent.is_some {
			siblings = &posts[p.parent.value].Replies
		}
		*siblings = append(*siblings, post)
		posts = append(posts, post)
	}
	return flareUp
}

func toEnding(e *C.chatroom_Ending) Ending {
	ending := Ending{Kind: EndingKind(e.kind)}
	switch ending.Kind {
	case Calmed:
		ending.Message = MessageID(*as[C.int64_t](&e.anon0))
	case Moderated:
		ending.Action = ActionID(*as[C.int64_t](&e.anon0))
	case WalkedOut:
		ending.Viewer = ViewerID(*as[C.int64_t](&e.anon0))
	}
	return ending
}
