# Reviews

## 2027-01-07, at f7ed0b9
One bug, in slow mode. None was found in catching up.

### Bug: slow mode that's never in force still calms the audience, and does so again for each repeat
**Input.** In the practice app with its defaults, type `wait 179` and then one of these, with no wait
between the commands. Then read the line `-- 48 watching`, which the next tick prints.

| Commands | Anger | Frustration |
|-|-|-|
| None | 0.17 | 0.26 |
| `slow 10` | 0.13 | 0.26 |
| `slow 10` and `slow 0`, ten times over | 0.02 | 0.10 |
| `slow 20`, `slow 19`, and so on down to `slow 0` | 0.13 | 0.04 |

**The right answer.** The last two rows should leave the audience no calmer than the first. Slow mode
is off both before them and after, and no tick ran with it on. SPEC.md wants a believable response to
the moderator, and the owner has already called it a wrong lesson that repeating a timeout was
rewarded. NOTES.md doesn't say what a slow mode that's replaced before the next tick does, or that a
faster one is a relief.

**What it did.** Nearly all the anger or frustration went in one tick, and the report card calls each
action unjudged. It changes how a session turns out. These are the viewers who left frustrated, as a
mean over seeds 0 to 199, with the app's cast and stream:

| Moderator | Left |
|-|-|
| Does nothing | 3.6 |
| After every tenth tick, times out its first poster for 30 ticks, whatever they said | 9.3 |
| Does the same, and counts slow mode down from 20 to 0 after every thirtieth tick | 1.8 |

### For the owner to decide
These follow NOTES.md, but a trainee could be misled by them.
1. **More flare-ups have no ending in the debrief.** This is the first open question. With no commands
   and seeds 1 to 200, the app says "It's still going" of 124 of 1,781 flare-ups, where it said so of
   47 before catching up was added. An app has no way to say that the stream is over.
2. **A squabble that's been silent for minutes can be "still going".** With `-seed 2`, type `wait 130`
   and `timeout badger3 200`. The squabble that this sparks has its last word at 2:15, and is still
   going at 5:00. A complaint that a viewer is saving for the end of their timeout counts as typing.
3. **Latecomers hit back at a jab that's already been dealt with.** This is the second open question.
   In each of 500 sessions, the first jab got a 60-tick timeout at once, and ten grumps caught up. They
   made 23 retorts to it if they came before the next tick, and 53 if they came a tick later.

### What was tried
- 2,000 random sessions of 400 ticks from Go, which began with 1 to 300 viewers and had both kinds of
  join, every action, extreme traits and the longest timeouts and slow modes. They were checked for
  posts in a timeout or against slow mode, replies to what was deleted or outside the backlog, reactions
  to old news, and any growth or new ending in a flare-up that was over. Each was replayed with its
  joins, events and actions in another order, and its report card was worked out afresh from NOTES.md.
- 2,000 more with no catching up, which gave the same updates and card as the build from before it.
- Bad text, NaN, extreme ids, eight goroutines on one chat, 5,000 chats open at once, and 30,000 opened
  and closed, which leaked no memory.
- An hour with 10,000 viewers, moderated, with each leaver replaced by a latecomer (12 s), and 100,000
  catching up at once (0.15 s with their first tick).
- The README's build in a clean checkout, and the practice app with odd flags, bad commands, CR LF and
  its own output as input.
