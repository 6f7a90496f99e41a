# Reviews

## 2027-01-07, at f7ed0b9
One bug, in slow mode. None was found in catching up.

### Bug: slow mode that's never in force still calms the audience, and does so again for each repeat
**Input.** In the practice app with its defaults, type `wait 179` and then one of these, with no wait
between the commands. Then read the line `-- 48 watching`, which the next tick prints.

| Commands | Anger | Frustration |
|-|-|-|
| None | 0.17 | 0.26 |
| `slow 10` | 0.13 | 0.26 |
| `slow 10` and `slow 0`, ten times over | 0.02 | 0.10 |
| `slow 20`, `slow 19`, and so on down to `slow 0` | 0.13 | 0.04 |

**The right answer.** The last two rows should leave the audience no calmer than the first. Slow mode
is off both before them and after, and no tick ran with it on. SPEC.md wants a believable response to
the moderator, and the owner has already called it a wrong lesson that repeating a timeout was
rewarded. NOTES.md doesn't say what a slow mode that's replaced before the next tick does, or that a
faster one is a relief.

**What it did.** Nearly all the anger or frustration went in one tick, and the report card calls each
action unjudged. It changes how a session turns out. These are the viewers who left frustrated, as a
mean over seeds 0 to 199, with the app's cast and stream:

| Moderator | Left |
|-|-|
| Does nothing | 3.6 |
| After every tenth tick, times out its first poster for 30 ticks, whatever they said | 9.3 |
| Does the same, and counts slow mode down from 20 to 0 after every thirtieth tick | 1.8 |

### For the owner to decide
These follow NOTES.md, but a trainee could be misled by them.
1. **More flare-ups have no ending in the debrief.** This is the first open question. With no commands
   and seeds 1 to 200, the app says "It's still going" of 124 of 1,781 flare-ups, where it said so of
   47 before catching up was added. An app has no way to say that the stream is over.
2. **A squabble that's been silent for minutes can be "still going".** With `-seed 2`, type `wait 130`
   and `timeout badger3 200`. The squabble that this sparks has its last word at 2:15, and is still
   going at 5:00. A complaint that a viewer is saving for the end of their timeout counts as typing.
3. **Latecomers hit back at a jab that's already been dealt with.** This is the second open question.
   In each of 500 sessions, the first jab got a 60-tick timeout at once, and ten grumps caught up. They
   made 23 retorts to it if they came before the next tick, and 53 if they came a tick later.

### What was tried
- 2,000 random sessions of 400 ticks from Go, which began with 1 to 300 viewers and had both kinds of
  join, every action, extreme traits and the longest timeouts and slow modes. They were checked for
  posts in a timeout or against slow mode, replies to what was deleted or outside the backlog, reactions
  to old news, and any growth or new ending in a flare-up that was over. Each was replayed with its
  joins, events and actions in another order, and its report card was worked out afresh from NOTES.md.
- 2,000 more with no catching up, which gave the same updates and card as the build from before it.
- Bad text, NaN, extreme ids, eight goroutines on one chat, 5,000 chats open at once, and 30,000 opened
  and closed, which leaked no memory.
- An hour with 10,000 viewers, moderated, with each leaver replaced by a latecomer (12 s), and 100,000
  catching up at once (0.15 s with their first tick).
- The README's build in a clean checkout, and the practice app with odd flags, bad commands, CR LF and
  its own output as input.

## 2027-01-07, at 4527d16
A second review of the same code, where the first didn't look. The slow mode bug is wider than it was
reported to be, and there's one new bug, which is small and rare.

### Bug, a wider case of the one above: flicking slow mode on and off pays, even with ticks between
**Input.** In the practice app with its defaults, type `wait 170` and then one of these. Read the line
`-- 48 watching` at 3:00.

| Commands | Anger | Frustration |
|-|-|-|
| None | 0.17 | 0.26 |
| `slow 2`, `wait 9`, `slow 0` | 0.13 | 0.24 |
| `slow 2`, `wait 1`, `slow 0`, `wait 1`, five times over | 0.05 | 0.16 |

**The right answer.** Flicking should do no better than leaving it on, as it slows the chat for less
time. The owner has already ruled that hammering a timeout mustn't be rewarded.

**What it did.** Each flick calmed the audience again, though every setting was in force for a tick.
With 300 viewers and seeds 1 to 200, a mean of 14.3 left frustrated with no moderating, and 10.1 with
`slow 2` from tick 130 to 160. Only 5.5 did if it was switched on or off every third tick of that time.

### Bug: a deletion that hid nothing is said to have ended a flare-up
**Input.** In the practice app with `-seed 138`, type `wait 70` and `delete 107`, and then Ctrl-D.

**The right answer.** The buzz that ends with #107 "fizzled out", as it does with no commands. By
NOTES.md, an ending has to stop a reply or hide a message from someone. The two viewers who hadn't read
#107 next look in tick 72, when the window holds #108 to #127. Deleted or not, it has 45 readers, and
the buzz has the same messages.

**What it did.** It printed "It was ended by the deletion of #107." This was the only such case in some
10,000 deletions of a flare-up's last word that were given the credit.

### For the owner to decide
The figures in the first two are means over seeds 1 to 200, with the app's cast and stream for
900 ticks.
1. **Deleting at once draws more jabs and retorts than dawdling does.** The table counts them, when
   each is acted on. With 300 viewers, deleting one as well as timing out its author at once makes it
   115 in place of 70. This follows from the rule that a message that's deleted unseen calms nobody,
   and fewer viewers do leave frustrated (0.0, against 1.2 for deleting three ticks late). But it's the
   measure by which the owner found that prompt timeouts were punished.

   | Viewers | Action | At once | 3 ticks late | 10 ticks late |
   |-|-|-|-|-|
   | 48 | Delete | 46 | 40 | 48 |
   | 48 | Delete, and time out for 60 | 40 | 31 | 35 |
   | 300 | Delete | 121 | 77 | 92 |
   | 300 | Delete, and time out for 60 | 115 | 61 | 71 |
   | 300 | Time out for 60 | 70 | 73 | 90 |

2. **Banning the grumps before they speak works as well as fair moderating.** Banning the six badgers
   before the first tick leaves 34 jabs and retorts, and no complaint. Prompt 60-tick timeouts leave 34,
   and 6 complaints. It follows rule 9, and only the report card objects.
3. **An app that vendors its modules can't build.** After the README's `go mod edit`, `go build` works.
   After `go mod vendor`, it fails with "lib/chatroom.h: No such file or directory".
4. **A flare-up can be "calmed by" a message that isn't in its tree.** That was so for 6 of the 77 that
   were calmed in 500 unmoderated default sessions. With `-seed 187` it's #367, which is in no tree.

### What was tried
- Deletions, warnings and timeouts, alone and with a deletion, at six delays. Slow modes from 2 to
  1,000,000, deleting everything, and audiences of 1 to 300 left alone for an hour.
- Endings, against the same session without the deletion, and each "calmed" and "walked out" in 1,000
  sessions against the transcript, as well as each reply's topic and when its parent was seen.
- 20,000 random templates of braces, placeholders, NULs and emoji, with such text in names, topics and
  catchphrases too. The refusals, 700,000 messages and the dealing of templates matched a separate
  model, with freed memory overwritten.
- From Go: running out of memory in a tick, which gave `ErrStopped` and left another chat working;
  closing a chat while it ticks; profiling; recovering from a nil pointer; and each bit of the seed.
- With 300 viewers, eight moderated hours (1.3 s), and one hour that asked for the flare-ups and the
  card after every tick (4.7 s).
