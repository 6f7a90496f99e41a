# A Chat Room for Practice
A library that simulates a livestream's audience, for a trainee moderator to practice on. It's
written in Stet and called from Go. Your app supplies phrase templates, viewers and stream events.
The viewers cheer, ask, answer, squabble, pick up catchphrases, respond to the moderator, and leave
when they're bored or frustrated. You get each tick's messages, and afterward a tree for each
flare-up, with how it began and how it ended. A report card says what the moderator got right, and
what they got wrong or missed. NOTES.md has the rules that it judges by.

The audience is meant to be believable up to 300 viewers. A larger one runs, and keeps the rules, but
more of its messages scroll past unseen, so they draw fewer replies and more viewers leave bored.

It has two more limits, which could teach a trainee the wrong lesson:
- Deleting jabs before anyone sees them draws more jabs than deleting them a little later, though
  fewer viewers leave.
- Banning hotheads before they speak quiets the chat, and only the report card objects.

## Try it
You need Stet, Go 1.23 or later, and a C compiler for cgo.

    stet release chatroom.stet --lib c -o hosts/go/lib
    cd hosts/go
    go run ./cmd/practice

Press Enter to let three seconds pass, or type `wait 10`, `delete 2`, `warn badger11`,
`timeout badger11 60` or `slow 10`. `join` adds the next member of the cast, who catches up on what
you've left standing. Ctrl-D plays the rest unmoderated. When the stream ends, it prints the flare-ups
and your report card. `-seed`, `-viewers` and `-seconds` change the session.

## Call it from Go
After that build, hosts/go is the Go module `chatroom`. Add it to your own module with:

    go mod edit -require chatroom@v0.0.0 -replace chatroom=PATH/TO/hosts/go

You can then run `go mod vendor`, and again whenever you rebuild the library.

[example_test.go](hosts/go/example_test.go) is a whole session to start from, and `go doc -all` in
that folder describes each type.

| Call | What it does |
|-|-|
| `New(seed, title, templates)` | Opens an empty chat. `Close` frees it |
| `Join(name, temperament)` | Adds a viewer, at any time |
| `CatchUp(name, temperament)` | Adds one who first reads those of the latest 20 messages that are from the last 30 ticks |
| `Announce(event)` | Has something happen on the stream, perhaps with a catchphrase |
| `Tick()` | Runs about a second, and returns its messages, its departures and the mood |
| `SetSlowMode(gap)`, `Warn(viewer)`, `TimeOut(viewer, ticks)`, `Delete(message)` | Moderate, from the next tick on |
| `Actions()`, `Apply(action)` | Return the moderator's log, and take an action from it in a replay. Joins aren't logged, so add each viewer by the same call as before |
| `End()` | Ends the stream. From then on only the log, the flare-ups and the card can be asked for, and the rest returns `ErrEnded` |
| `FlareUps()` | Returns the trees, at any time. Until the stream is ended, one is still going for as long as anyone could catch up on it |
| `ReportCard()` | Returns a verdict on each action before the last tick, and what became of each jab and retort |

A tick took about 7 ms for 10,000 viewers, and 70 ms for 100,000. An hour with 10,000 took 85 MB.
Every viewer judges every action, so timing out all 10,000 at once makes the next tick take 4 s.

## What's proved
These hold for every seed, audience and order of calls to the Stet library. NOTES.md explains terms
such as *strike* and *handled*.

Posting
- A viewer never posts during a timeout, or sooner than slow mode allows.
- The room holds a viewer back only for a timeout or a slow mode that applies to them just then, so a
  warning never blocks a post, though it may talk someone out of a heated one. That they go on to post
  is only tested.
- News of a slow mode that's replaced before the next tick changes nothing in anyone. That it has no
  bearing on how they take the one that replaced it is only tested.
- A tick reports everyone who leaves in it, and a viewer who has left never posts again.

Catching up
- No viewer reads a message twice or out of order, or one that was already 30 ticks old when they
  joined. The rest is only tested: that one who catches up reads the backlog in the next tick, that
  it's 20 messages at most, and that an ordinary join shows none of it.
- Reading a message tells a latecomer of no warning or timeout from before they came, unless it was
  since the last tick. That no old event or action reaches them in another way is only tested.
- Neither kind of join adds to the moderator's log.

Deletions, warnings and timeouts

Viewers hear *news* of an action in the tick after it. That they do, and just once, is only tested.
- Nobody is shown a message after it's deleted, and a viewer reads only what they were shown. Reading
  is the only way to start a reply or, apart from the stream itself, to learn a catchphrase.
- News of a deletion changes nothing in a viewer who neither wrote the message nor was shown it. A
  warning or a timeout changes nothing in anyone but its target and those who were shown a message of
  theirs. Nobody else complains of any of these, though they may join in on a complaint that they
  read. Which of those viewers mind, and how much, is only tested.
- News of a timeout that adds nothing to its target's silence changes nothing in anyone.
- A deletion is judged to be deserved just if the message was a jab or a retort, and a warning or any
  other timeout just if its target posted one in the last 120 ticks.
- A deserved timeout that adds to the silence is judged excessive just if it's for over 120 ticks and
  its target has no strike, or over 600 and they have one. That strikes are counted from the start of the
  session is only tested.
- A warning, or a timeout that adds to the silence, *answers* just those of its target's jabs and
  retorts in the last 120 ticks that no earlier one answered. No message is ever answered twice.
- News of a deserved warning or timeout that isn't excessive changes nothing in a bystander who
  remembers no message that it answers. If it answers none, a warning changes nothing in its target
  either, and the only feeling that a timeout changes in them is frustration.
- News of a deserved warning starts no complaint.
- An excessive timeout makes no bystander drop a reply.
- Once a warning or a timeout has moved a bystander's feelings, it never does again, whether they hear
  of it or read a message that it answers. That it does move them, which way and when, is only tested.
  So is the rest of how its target takes it.

Flare-ups
- A flare-up that's returned has every message that followed from its spark and no other. Each is
  under the one that it replies to, with the readers and the deletion that the room recorded. That the
  right flare-ups are returned, and as the right kind, is only tested.
- A reply is recorded as a reply to the very message that its author was reading when they began it.
- Given what stopped replies in a flare-up, its ending is the last of those since its last word, and
  in a squabble only heated messages count. A warning or a timeout from before its first message
  doesn't count. Noting what stopped each reply, and matching that to a flare-up, is only tested.
- No flare-up is said to be ended by a warning or a timeout that's older than its first message.
- When a deletion is noted as having hidden a message, the action that's named is that deletion.
  Whether it hid the message from anyone is only tested.

The report card

These are proved of the code that draws up the card. That it's handed every action from before the last
tick is only tested.
- It lists the actions in order, each with what it answered and how many messages it directly provoked.
  That those are all complaints is only tested.
- An action's verdict is the one that viewers are told, whether they hear the news or later read a
  message that it answers, and it never changes.
- It lists every jab and retort in order, as handled, missed or open by the rule in NOTES.md, with the
  right action and delay. One that's handled or missed stays so.

Calls
- Until the stream is ended, every valid slow mode, warning, timeout and deletion is accepted and
  logged, and every tick and every valid event is accepted. A viewer or an event that's accepted gets
  the next id.
- Ending the stream isn't logged, and changes nothing that the report card is drawn from. After that,
  ticks, joins, events, actions and a second ending are all refused, and nothing changes.
- A call that the library refuses changes nothing.

The compiler also checks that the library uses no clock, files or outside randomness.

## What's only tested
- That a replay gives exactly the same chat and card.
- That a deleted message reaches nobody by some side route. The proofs cover reading it and hearing of
  its deletion. It still takes up a line of the window and a template, and counts toward verdicts.
- That viewers post at all, and which messages the window shows them.
- When slow mode is welcome, that it calms a viewer only once until it has been off for 120 ticks, and
  that easing it relieves only the frustration that it caused.
- When a flare-up is still going, both before the stream ends and after, and that one that's over
  never changes.
- How the audience behaves, such as that fair moderating quells squabbles and unfair moderating draws
  complaints. Its odds were tuned by reading transcripts, and not fitted to real chats.
- That timing out promptly isn't punished, that neither repeating a timeout nor fiddling with slow mode
  is rewarded, that warnings help but less than timeouts, and that escalating beats banning on sight.
  The Go tests measure those on the practice app's cast and stream.
- The other rules in NOTES.md, the templates, and all of the Go code.

Indexes and arithmetic are checked at run time. If a check fails, the call returns `ErrStopped` and
that chat is closed, but your process carries on.

## Where things are
| Path | What it has |
|-|-|
| chatroom.stet | The exports, and the steps of a tick |
| sim/room.stet | The record, and the rules on who may post and who sees what |
| sim/ruling.stet | Verdicts, strikes, and what a warning or a timeout answers |
| sim/viewer.stet, sim/viewer_rulings.stet, sim/odds.stet | How viewers feel, and what they say |
| sim/flare_ups.stet, sim/ending.stet | The trees |
| sim/report_card.stet | The report card |
| tests/ | Tests of whole sessions, as an app sees them. A .tests file beside a module looks inside it |
| proofs/ | Proofs that took a long search, which `stet prove` saves |
| hosts/go/ | The Go package, its tests and the practice app. test/hosts.sh builds and tests them, and test/vendoring.sh vendors them |
