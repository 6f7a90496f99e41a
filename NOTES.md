# Notes
These are the rules that the library keeps. README.md introduces the terms, and says what each call does.

## Rules that must always hold
1. A viewer never posts during a timeout.
2. A viewer never posts sooner than slow mode allows.
3. A deleted message provokes only viewers who had already seen it.
4. Replaying with the same seed and moderator actions produces exactly the same chat. The templates,
   the viewers and how each joined, the stream events and the version of this library have to be the
   same too.
5. A viewer who has left never posts again.
6. A flare-up's tree tells the truth: it has all that followed from its spark, each message is under
   the one that provoked it, and a flare-up that's reported as over never grows. Nor does its ending
   change.
7. A call that's refused changes nothing.
8. No warning or timeout calms a viewer twice, or moves a bystander's feelings twice. One jab or retort
   calms a viewer through one warning or timeout at most.
9. No warning or timeout moves a bystander who has read nothing by its target.
10. No flare-up is said to be ended by a warning or a timeout that's older than its first message.
11. A warning never blocks a post.
12. The report card's verdict on an action is the one that the audience acted on. A verdict, and a
    message's being handled or missed, never change once given.
13. A viewer who catches up reads no message twice, and none from before the last 30 ticks before
    they joined.
14. A slow mode that's replaced before the next tick moves nobody.

## Other rules
### Time and moderating
- A timeout of n ticks silences the next n, though its target still reads the chat. Of a viewer's
  timeouts, whichever ends later holds, or of equals the first. One that's *outlasted* when the next
  tick begins answers nothing, and moves nobody.
- Slow mode of n allows a post n ticks after a viewer's last one, even if that was before it was turned
  on. A viewer posts at most once in a tick, so a gap of 1 counts as off.
- A message that's still held back 8 ticks after it was ready is dropped. The wait frustrates its author.
- A warning or a timeout for a viewer who's silenced or has left is accepted and logged. Deleting a
  message twice is refused.
- The order of a join, an event and an action between the same two ticks makes no difference. A
  newcomer reacts to all the events and actions since the last tick, and to no older one. To open in
  slow mode without its being resented, set it and run a tick before anyone joins.

### Reading
- A viewer looks at the chat every 1 to 7 ticks. They see the latest 20 messages and any reply to
  them, and nothing from before they joined unless they catch up. Deleted messages and their own count
  toward the 20.
- A message is first seen in the tick after it's posted, so one that's deleted at once is seen by nobody.
  It still keeps its line of the window, so it can push an older one out of sight. It also uses up a
  template, can make a warning or a timeout deserved, and can earn a strike.
- A viewer who catches up is numbered and refused as in an ordinary join. They read the backlog after
  they take in that tick's news. If an action that they didn't hear of answered a message, they read it
  as if nothing had.

### Judging the moderator
- A deletion is *deserved* if the message was a jab or a retort, and a warning or a timeout if its
  target posted one in the last 120 ticks. A complaint deserves none of these penalties.
- A warning or a timeout *answers* each jab and retort that its target posted in the last 120 ticks,
  deleted or not, unless an earlier one of either kind answered it. Neither hides a message.
- A viewer earns a *strike* with their first jab or retort after each warning or timeout that answered
  something of theirs. Strikes never lapse.
- A deserved timeout that isn't outlasted is *excessive* if it's for over 120 ticks and its target has
  no strike, or over 600 and they have one. After two, any length will do. Only its own length counts,
  and not that of a timeout that it lengthens.
- An action gets the first verdict that fits: *unjudged* (every setting of slow mode), *outlasted*,
  *undeserved*, *excessive*, *repeat* (a warning or a timeout that answers nothing) or *fair*.

### How viewers take a penalty
- A viewer remembers the latest 48 messages that they saw, however old, and judges a penalty by those.
  Only those who are named below mind it.
- A fair penalty calms and restrains its target, and calms those who saw the offense. For a warning or
  a timeout, that's a message that it answers. If they remember one, it calms them in the next tick.
  Otherwise it's when they first read one, even if the timeout has since ended or been lengthened.
- A witness of a fair penalty may drop a heated reply to its target. Whoever reads a message that one
  has already answered is as likely to drop a heated reply to that message, even if it has calmed them
  before, and then that warning or timeout is what stopped the reply.
- A fair warning calms and restrains its target less than any timeout, and they may drop a heated
  message that they're typing. It doesn't frustrate them, and they never complain of it.
- An undeserved penalty frustrates its target and those who saw them behave, and any of them may
  complain. A warning frustrates its target less than a timeout does.
- A repeat warning moves nobody. A repeat timeout silences, and its target takes it as any other, except
  that it neither calms nor restrains them. Nobody else takes any notice of it. That's so even if the
  earlier timeout has ended.
- An excessive timeout silences and answers, but calms nobody. Its target takes it as undeserved. A
  bystander is frustrated, and may complain. That's in the next tick if they remember any message by its
  target, even if it answers nothing, or else when they first read one that it answers. It makes no
  bystander drop a reply, so one who's typing a reply doesn't start over to complain.
- A viewer may complain of their own timeout when it ends, unless it was for over 300 ticks.

### How viewers take slow mode
- Viewers notice only the setting that's in force when a tick begins, compared with the previous
  tick's. They take it in after that tick's other news.
- Slower slow mode is welcome to a viewer who saw two jabs or retorts in the last 30 ticks, if its gap
  is at most 30. Others resent it, each time.
- Slower slow mode lowers a viewer's excitement, and their anger if they welcome it. It does each once
  at most, until it has been off for 120 ticks running.
- Easing or ending it relieves a tenth of the frustration that it has caused that viewer, by their
  resenting it or being held back by it. That leaves out what has faded or been relieved in any way.

### The report card
- It lists the actions in order, each with its verdict, the messages that it answered and the complaints
  that it has directly provoked so far. A complaint counts once it's posted, even if it's then deleted.
  One that replies to another doesn't.
- It lists every jab and retort in order. One is *handled* by the first listed action that deleted or
  answered it with a delay under 120, which is the action's tick minus the message's. Otherwise it's
  *missed* once 120 more ticks have run, and until then *open*.
- Asking for it changes nothing.

### Viewers
- Beyond 30 viewers, the chat speeds up with about the square root of the audience.
- Fighting tires viewers, so a squabble that's left alone burns out, at a cost in viewers. But they
  recover, so an audience in which everyone has a hot temper keeps starting new ones.
- A viewer knows only the newest catchphrase that they've met, and tires of it.
- A question frustrates its author if they read no answer within 20 ticks. Asking another starts that
  wait over.
- A viewer whose patience is 1 never leaves.
- For 45 ticks after an event, unprompted messages are about it. A reply keeps its parent's topic.
  But a catchphrase's topic is always the event that it came from.
- An event of strength 0 gets an id, and changes nothing in the chat, not even the topic.

### Templates
- An unknown word of ASCII letters in braces is refused as a typo. Other braces are kept as they are,
  as in {o_o}, and so in {user_name} too.
- A reply uses a template with {name} if its tone has one. Templates that can stand in for each other
  are all used before any repeats. Chatter is never a reply, so its templates with {name} go unused.

### Flare-ups
- A flare-up is all that followed from one spark, if that includes two heated messages or comes to
  eight messages of any kind. Jabs, retorts and complaints are *heated*. It's a *squabble* if at least a
  quarter of it is heated, and otherwise a *buzz*, such as a wave of cheering.
- All that one event or action provoked is one flare-up. Complaints about a penalty are sparked by
  that penalty, and aren't part of the squabble that it was for.
- A deletion *hides* a message only from someone who was there when it was posted, and whose next look
  would have shown it. So it makes no difference whether it comes just before a viewer catches up or
  just after.
- A flare-up is *still going* while any of these holds:
  - Someone is typing in it. A complaint that's saved for the end of a timeout counts too, but once the
    stream has ended, only if that timeout's last tick has run.
  - Any of it is in the backlog. Once the stream has ended, that counts only if a viewer caught up since
    the last tick, as they have yet to read it.
  - Someone has yet to read any of it.
  - It isn't yet known whether a deletion hid any of it, which is for good if the stream ends first.
  - An excessive timeout sparked it, and someone has yet to read a message that the timeout answers.
- Otherwise its ending is the last thing that stopped a reply, or hid a message, since its last word.
  If nothing did, it fizzled. In a squabble only heated messages count for this. A reply that an older
  warning or timeout stopped doesn't count (rule 10), but slow mode can end a flare-up that began after
  it was set.
- What stopped a reply in the same tick as the last word counts. Within a tick, viewers go in order
  of id, and the moderator's deletions come after them all. A deletion counts from when it was made.
- A timeout that lengthens an older one is what stops its target's replies from then on. So it can
  be an ending, even if it answers nothing. But a viewer who leaves while a timeout is still holding
  back their reply has walked out on it, however old the timeout is.
- The message that calmed a flare-up may be outside it, and the practice app's debrief then quotes it.
  A deletion that ended one may also be of a message outside it, when seeing that deleted makes someone
  drop a retort to its author. That message isn't quoted.
