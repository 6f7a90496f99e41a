# A Chat Room for Practice
This library simulates a livestream's audience, so that a trainee moderator can practice before their
first real broadcast. It's written in Stet and called from Go, and it comes with a small practice app.

Your app supplies phrase templates, viewers and stream events, and runs the chat one *tick* at a time,
which is about a second. The viewers cheer, ask, answer and pick up catchphrases, and leave when they're
bored or frustrated. Some pick a fight with a *jab*, and others carry it on with a *retort*.

The moderator can set slow mode, or give a *penalty*, which is a deletion, a warning or a timeout. A fair
penalty calms those who saw the offense, and an unfair one draws complaints. Afterward you get a tree for
each *flare-up*, which is a squabble or a burst of excitement, with how it began and how it ended. A
*report card* gives a verdict on each action, and says which jabs and retorts were handled or missed.
[NOTES.md](NOTES.md) has the exact rules.

## Run a practice session
You need Stet, Go 1.23 or later, and a C compiler. In this folder, build the library and start the app:

    stet release chatroom.stet --lib c -o hosts/go/lib
    go run -C hosts/go ./cmd/practice

The app plays a five-minute stream for 48 viewers, and time passes only when you let it. When the stream
ends, the app prints the flare-ups and your report card. The flags `-seed`, `-viewers` and `-seconds`
change the session.

| Type | To |
|-|-|
| Enter, or `wait 10` | Let three seconds pass, or ten |
| `delete 2` | Delete message #2 |
| `warn badger11` | Warn that viewer |
| `timeout badger11 60` | Silence that viewer for 60 seconds |
| `slow 10` | Keep each viewer's posts 10 seconds apart, until you type `slow 0` |
| `join` | Add a viewer, who first catches up on the recent messages |
| Ctrl-D | Play the rest unmoderated |

For example, this waits for the first jab, deletes it and warns its author:

```sh
printf 'wait 7\ndelete 2\nwarn badger11\n' | go run -C hosts/go ./cmd/practice -seconds 10
```

It prints:

```text
commands: wait SECONDS (or just Enter), delete NUMBER, warn NAME, timeout NAME SECONDS, slow SECONDS, join
0:04 #0 lynx38: telling my sister about this run
0:05 #1 otter40: so good
0:07 #2 badger11: this run is a snooze
** the deletion of #2
** a warning for badger11
0:10 #3 heron17: I love this run
0:10 #4 lynx22: this run is going in my diary
0:10 #5 heron41: back, had to feed the fish

Report card
Actions: 2 fair, 0 repeat, 0 excessive, 0 undeserved, 0 outlasted, 0 unjudged
Jabs and retorts: 1 handled, 0 missed, 0 open
Mean delay: 0.0s
```

## Call it from Go
Once the library is built, hosts/go is the Go module `chatroom`. These commands, run in this folder, start
a module that uses it. For a module somewhere else, change the path at the end.

```sh
mkdir -p tmp/first-chat && cd tmp/first-chat
go mod init first-chat
go mod edit -require chatroom@v0.0.0 -replace chatroom=../../hosts/go
```

Save this there as main.go. It stirs up six hot-tempered viewers, and times out whoever retorts.

```go
package main

import (
	"fmt"

	"chatroom"
)

func main() {
	// Every tone needs a template.
	chat := must(chatroom.New(1, "the speedrun", []chatroom.Template{
		{Tone: chatroom.Chatter, Text: "enjoying {topic}"},
		{Tone: chatroom.Cheer, Text: "{topic}!!!"},
		{Tone: chatroom.Catchphrase, Text: "{phrase}"},
		{Tone: chatroom.Question, Text: "what's up with {topic}?"},
		{Tone: chatroom.Answer, Text: "@{name} see the pinned note"},
		{Tone: chatroom.Thanks, Text: "thanks @{name}"},
		{Tone: chatroom.Jab, Text: "{topic} is a snooze"},
		{Tone: chatroom.Retort, Text: "@{name} says the turnip"},
		{Tone: chatroom.Calming, Text: "@{name} it's only a game"},
		{Tone: chatroom.Complaint, Text: "mods, really?"},
	}))
	defer chat.Close()

	names := []string{"ann", "bo", "cy", "di", "ed", "flo"}
	for _, name := range names {
		must(chat.Join(name, chatroom.Temperament{Chattiness: 0.5, Temper: 0.9, Patience: 0.5}))
	}
	must(chat.Announce(chatroom.Event{Kind: chatroom.Controversy, Topic: "easy mode", Strength: 1}))

	for range 12 {
		for _, message := range must(chat.Tick()).Messages {
			fmt.Printf("%2d %s: %s\n", message.Tick, names[message.Author], message.Text)
			if message.Tone == chatroom.Retort {
				check(chat.TimeOut(message.Author, 60))
			}
		}
	}

	check(chat.End())
	fmt.Println("Flare-ups:", len(must(chat.FlareUps())))
	for _, mark := range must(chat.ReportCard()).Marks {
		fmt.Printf("The timeout for %s was %v.\n", names[mark.Action.Viewer], mark.Verdict)
	}
}

func must[T any](value T, err error) T {
	check(err)
	return value
}

func check(err error) {
	if err != nil {
		panic(err)
	}
}
```

Then `go run .` prints:

```text
 3 bo: easy mode is a snooze
 3 cy: easy mode is a snooze
 3 di: easy mode is a snooze
 5 ann: easy mode is a snooze
 8 cy: @bo says the turnip
10 di: easy mode is a snooze
Flare-ups: 1
The timeout for cy was fair.
```

These are all the calls, and `go doc -all` in hosts/go describes each type. If you use `go mod vendor`,
run it again whenever you rebuild the library.

| Call | What it does |
|-|-|
| `New(seed, title, templates)` | Opens an empty chat, which `Close` frees |
| `Join(name, temperament)` | Adds a viewer, at any time |
| `CatchUp(name, temperament)` | Adds a viewer who reads the *backlog* in the next tick. That's those of the latest 20 messages that are from the last 30 ticks, and aren't deleted |
| `Announce(event)` | Has something happen on the stream, perhaps with a catchphrase |
| `Tick()` | Runs one tick, and returns its messages, its departures and the mood |
| `SetSlowMode(gap)`, `Warn(viewer)`, `TimeOut(viewer, ticks)`, `Delete(message)` | Moderate the chat, from the next tick on |
| `Actions()`, `Apply(action)` | Return the log of every action, and take one from it in a replay. Joins aren't logged, so add each viewer by the same call as before |
| `End()` | Ends the stream, which isn't logged and doesn't change the report card. From then on you can ask for the log, the flare-ups and the card, but a tick, a join, an event, an action or a second `End` returns `ErrEnded` |
| `FlareUps()` | Returns the trees, at any time. One that could yet change is marked as still going |
| `ReportCard()` | Returns the card, at any time. It leaves out the actions since the last tick |

Indexes and arithmetic are checked at run time. If a check fails, the call returns `ErrStopped` and that
chat is closed, but your process carries on.

## Limits
The audience is meant to be believable up to 300 viewers. A larger one runs, and keeps the rules, but
more of its messages scroll past unseen, so they draw fewer replies and more viewers leave bored.

Two more limits could teach a trainee the wrong lesson:
- Deleting jabs before anyone sees them draws more jabs than deleting them a little later, though
  fewer viewers leave.
- Banning hotheads before they speak quiets the chat, and only the report card objects.

A tick took about 7 ms for 10,000 viewers, and 70 ms for 100,000. An hour with 10,000 took 85 MB.
Every viewer judges every action, so timing out all 10,000 at once makes the next tick take 4 s.

## What's proved, and what's only tested
[SPEC.md](SPEC.md) makes three promises.

| Promise | How it's checked |
|-|-|
| A viewer never posts during a timeout, or sooner than slow mode allows. | This is proved. |
| A deleted message provokes only viewers who had already seen it. | It's proved that nobody else reads it, replies to it or is moved by hearing of its deletion. That there's no other route is only tested. |
| Replaying with the same seed and moderator actions gives exactly the same chat. | This is only tested, though the compiler checks that the library uses no clock, files or outside randomness. |

### Proved
These also hold for every seed, audience and order of calls to the Stet library.

- **Posting.** Only a timeout or a slow mode that applies just then holds a message back, so a warning
  never does. A tick reports everyone who leaves in it, and they never post again.
- **Reading.** A viewer reads only what they were shown, never twice or out of order, and nothing that
  was already 30 ticks old when they joined. Only reading can start a reply or, apart from the stream,
  teach a catchphrase. Reading tells a newcomer of no warning or timeout from before they came, unless it
  was since the last tick.
- **Verdicts.** A warning or a timeout *answers* the jabs and retorts that it's for, and no message is
  answered twice. What it answers, whether a penalty is deserved, and whether a timeout is too long for
  the offender's record all follow NOTES.md. Viewers are told the verdict that the report card shows, and
  it never changes.
- **Who minds a penalty.** Hearing of one changes nothing in anyone but its target and those who were
  shown the deleted message or, for a warning or a timeout, something by its target. Nobody else complains
  of it, though they may join in on a complaint that they read. Once a warning or a timeout has moved a
  bystander's feelings, it never does again.
- **Needless actions.** Hearing of a timeout that adds nothing to the silence changes nothing in anyone,
  and nor does hearing of a slow mode that's replaced before the next tick.
- **Warnings and timeouts.** Hearing of one that's deserved and not too long changes nothing in a bystander
  who remembers no message that it answers. If it answers none, the only feeling that it can change in its
  target is frustration, and a warning changes nothing. Hearing of a deserved warning starts no complaint,
  and a timeout that's too long makes no bystander drop a reply.
- **Trees.** A flare-up that's returned has all that followed from whatever sparked it, and nothing else.
  Each reply is under the message that its author was reading when they began it.
- **Endings.** Given what stopped replies in a flare-up, its ending is picked as NOTES.md says. It's never a
  warning or a timeout that's older than the first message. The credit for hiding a message goes to the
  deletion of that message.
- **The report card.** It lists the actions that it's handed in order, each with how many messages it
  directly provoked. It lists every jab and retort as handled, missed or still open, as NOTES.md says, and
  one that's handled or missed stays so.
- **Calls.** Until the stream ends, every tick and every valid event and action is accepted. Actions are
  logged, and joins aren't. Ending the stream changes nothing that the card is drawn from, and nothing
  changes after that. A call that's refused changes nothing.

### Only tested
- **Side routes and replays.** A deleted message reaches nobody in some other way, though it still takes up
  a line of the chat window and a template, and counts toward verdicts. A replay gives the same chat and card.
- **Posting and reading.** Viewers do post, and are shown the right messages. One who catches up reads just
  the backlog, an ordinary join shows none of it, and no old event or action reaches either.
- **Reactions.** Viewers hear of each action once, in the next tick. The right ones mind a penalty, in the
  right way and at the right time, and an offender's record is counted from the start of the session.
- **Slow mode.** It's welcome or resented when it should be, it calms a viewer once until it has been off
  for 120 ticks, and easing it relieves only the frustration that it caused. A setting that's replaced has
  no bearing on how viewers take the next.
- **Flare-ups.** The right ones are returned, as the right kind. What stopped each reply, and whether a
  deletion hid anything, is noted rightly and matched to its flare-up. One is still going just when it
  should be, and one that's over never changes.
- **The report card.** It's handed every action from before the last tick, and the messages that an action
  provoked are all complaints.
- **The audience's behavior.** Fair moderating quells squabbles, and unfair moderating draws complaints. The
  odds were tuned by reading transcripts, and weren't fitted to real chats.
- **The lessons.** With the practice app's cast and stream, a prompt timeout isn't punished, and neither
  repeating a timeout nor fiddling with slow mode is rewarded. Warnings help, but less than timeouts, and
  escalating beats banning on sight.
- **Everything else.** That's the other rules in NOTES.md, the templates, and all of the Go code.

## Where things are
`stet prove` checks the proofs, and `stet test --scripts` runs the Stet and Go tests.

| Path | What it has |
|-|-|
| chatroom.stet | The library's calls, and the steps of a tick |
| sim/room.stet | The record, and the rules on who may post and who sees what |
| sim/ruling.stet, sim/report_card.stet | The verdicts, and the report card |
| sim/viewer.stet, sim/viewer_rulings.stet, sim/slow_mode.stet, sim/odds.stet | How viewers feel, and what they say |
| sim/flare_ups.stet, sim/still_going.stet, sim/ending.stet | The trees, why one is still going, and how one ended |
| tests/ | Tests of whole sessions, as an app sees them. A .tests file beside a module looks inside that module |
| tests/inside/ | Tests that look inside a chat. They script it with scene.tests, and compare it with models.tests |
| proofs/ | Proofs that took a long search, which `stet prove` saves |
| hosts/go/ | The Go package, its tests and the practice app |
| test/ | Scripts that build and test the Go code, run the examples above, and vendor the package |
