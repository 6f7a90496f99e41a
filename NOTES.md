# Notes

## Open questions
None.

## Rules that must always hold
1. A viewer never posts during a timeout.
2. A viewer never posts sooner than slow mode allows.
3. A deleted message provokes only viewers who had already seen it.
4. Replaying with the same seed and moderator actions produces exactly the same chat. The templates,
   the viewers, the stream events and the version of this library have to be the same too.
5. A viewer who has left never posts again.
6. A flare-up's tree tells the truth: it has all that followed from its spark, each message is under
   the one that provoked it, and a flare-up that's reported as over never grows.
7. A call that's refused changes nothing.
8. One jab or retort calms a viewer through one timeout at most, and only once.
9. A timeout's news moves no bystander who has read nothing by its target.
10. No flare-up is said to be ended by a timeout that's older than its first message.

## Other rules
Time and moderating
- A timeout of n ticks silences the next n. Slow mode of n allows a post n ticks after the last one.
- Slow mode counts from a viewer's last post, even if that was before it was turned on.
- Of a viewer's timeouts, whichever ends later holds, or of equals the first. One that's outlasted
  when the next tick begins answers nothing, and moves nobody.
- A viewer posts at most once in a tick, so slow mode of 1 changes nothing.
- A viewer in a timeout still reads the chat. Timing out one who has left is accepted and logged.
- A message that's still held back 8 ticks after it was ready is dropped. The wait frustrates its author.
- Deleting a message twice is refused.
- The order of a join, an event and an action between the same two ticks makes no difference. So a
  newcomer reacts to all that happened since the last tick. To open in slow mode without its being
  resented, set it and run a tick before anyone joins.

Reading
- A message is first seen in the tick after it's posted, so one that's deleted at once is seen by nobody.
- A viewer looks at the chat every 1 to 7 ticks. They see the latest 20 messages and any reply to
  them, and nothing from before they joined. Deleted messages and their own count toward the 20.
- A message that's deleted unseen provokes nobody, but it keeps its line of the window, so it can push
  an older one out of sight. It also uses up a template, and can make a timeout deserved.
- Beyond 30 viewers, the chat speeds up with about the square root of the audience. It has to be
  believable up to 300.

Judging the moderator
- A deletion is deserved if the message was a jab or a retort, and a timeout if its target posted one
  in the last 120 ticks. A complaint deserves neither.
- A viewer remembers the latest 48 messages that they saw, however old, and judges a penalty by those.
- A deserved penalty restrains its target and calms those who saw the offense. An undeserved one
  frustrates its target and those who saw them behave, and draws complaints. Nobody else minds.
- A timeout *answers* each jab and retort that its target posted in the last 120 ticks, deleted or
  not, unless an earlier timeout answered it. It hides no message.
- A deserved timeout calms each viewer at most once, and a bystander only for a message that it
  answers. If they remember one, that's in the next tick. Otherwise it's when they first read one,
  even if the timeout has since ended or been lengthened.
- A witness of a deserved penalty may drop a heated reply to its target. Whoever reads a message
  that's already answered is as likely to drop one to that message, even if the timeout has calmed
  them before, and then that timeout is what stopped the reply.
- A deserved timeout that lengthens the silence but answers nothing is logged, and silences. Its
  target takes it as any other, except that it neither calms nor restrains them. Nobody else takes
  any notice of it. That's so even if the earlier timeout has ended.
- A viewer may complain of their own timeout when it ends, unless it was for over 300 ticks.
- Slower slow mode is welcome to a viewer who saw two jabs or retorts in the last 30 ticks, if its gap
  is at most 30. Others resent it.

Viewers
- Fighting tires viewers, so a squabble that's left alone burns out, at a cost in viewers. But they
  recover, so an audience in which everyone has a hot temper keeps starting new ones.
- A viewer knows only the newest catchphrase that they've met, and tires of it.
- A question frustrates its author if they read no answer within 20 ticks. Asking another starts that
  wait over.
- A viewer whose patience is 1 never leaves.
- For 45 ticks after an event, unprompted messages are about it. A reply keeps its parent's topic.
  But a catchphrase's topic is always the event that it came from.
- An event of strength 0 gets an id, and changes nothing in the chat, not even the topic.

Templates
- An unknown word of ASCII letters in braces is refused as a typo. Other braces are kept as they are,
  as in {o_o}, and so in {user_name} too.
- A reply uses a template with {name} if its tone has one. Templates that can stand in for each other
  are all used before any repeats. Chatter is never a reply, so its templates with {name} go unused.

Flare-ups
- A flare-up is all that followed from one spark, if that includes two heated messages or comes to
  eight messages of any kind. So a wave of cheering counts too.
- Jabs, retorts and complaints are heated. A flare-up is a squabble if at least a quarter of it is
  heated, and otherwise a buzz.
- All that one event or action provoked is one flare-up. Complaints about a penalty are sparked by
  that penalty, and aren't part of the squabble that it was for.
- A flare-up is still going while anyone is typing in it or has yet to read it.
- Its ending is the last thing that stopped a reply, or hid a message from someone, since its last
  word. If nothing did, it fizzled. In a squabble only heated messages count for this.
- A reply doesn't count if a timeout from before the flare-up's first message stopped it. Slow mode
  can end a flare-up that began after it was set.
- A timeout that lengthens an older one is what stops its target's replies from then on. So it can
  be an ending, even if it answers nothing.
- A viewer who leaves while a timeout is still holding back their reply has walked out on it, however
  old the timeout is.
- What stopped a reply in the same tick as the last word counts. Within a tick, viewers go in order
  of id, and the moderator's deletions come after them all.
