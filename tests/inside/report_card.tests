// The verdict on each action, and what became of each jab.

import random
import /sim/report_card { Outcome }
import /sim/ruling { Verdict }
import /tests/session { Session }
import ./models { handled, plain_card }
import ./scene { Scene, ann, ban }

// Runs a tick, so that every action has been ruled on.
fn Scene.verdicts(edit self) -> List<Verdict> {
  @run_through(@chat.room.now + 1)
  @chat.report_card().marks.map(mark => mark.verdict)
}

fn Scene.outcomes(self) -> List<Outcome> {
  @chat.report_card().offenses.map(offense => offense.outcome)
}

test "one strike allows a timeout of 600 ticks, and two allow a ban" {
  (ticks, verdict) = each((600, Verdict.fair), (601, Verdict.excessive))
  var scene = Scene.after_jab(1)
  scene.run_through(12)
  scene.chat.warn(ann)
  scene.post_in(40, :jab)
  scene.run_through(41)
  scene.chat.time_out(ann, ticks)
  scene.post_in(700, :jab)
  scene.chat.time_out(ann, ban)
  expect scene.verdicts() == [:fair, verdict, :fair]
  expect scene.outcomes() == [handled(0, 2), handled(1, 1), handled(2, 0)]
}

test "with no strike, a timeout of over 120 ticks is excessive" {
  (ticks, verdict) = each((120, Verdict.fair), (121, Verdict.excessive))
  var scene = Scene.after_jab(1)
  scene.run_through(11)
  scene.chat.time_out(ann, ticks)
  expect scene.verdicts() == [verdict] and scene.chat.answered_by.get(0) == 0
  expect scene.outcomes() == [handled(0, 1)]
}

test "a warning is no strike until its target offends again" {
  (ticks, verdict) = each((120, Verdict.repeat), (121, Verdict.excessive))
  var scene = Scene.after_jab(1)
  scene.chat.warn(ann)
  scene.run_through(11)
  scene.chat.time_out(ann, ticks)
  expect scene.verdicts() == [:fair, verdict]
}

test "a strike takes a penalty that answered something, and each of those earns just one" {
  var scene = Scene.after_jab(1)
  scene.chat.delete(0)
  scene.run_through(200)
  scene.chat.warn(ann)
  scene.post_in(210, :jab)
  for _ in 0..2 { scene.chat.warn(ann) }
  for tick in 220..223 { scene.post_in(tick, :jab) }
  scene.chat.time_out(ann, 601)
  expect scene.verdicts() == [:fair, :undeserved, :fair, :repeat, :excessive]
}

test "the card lists actions after the next tick, and the first to deal with a jab has handled it" {
  var scene = Scene.after_jab(1)
  scene.chat.time_out(ann, 30)
  scene.chat.warn(ann)
  scene.chat.time_out(ann, 60)
  scene.chat.delete(0)
  expect scene.chat.report_card().marks.is_empty() and scene.outcomes() == [:open]
  expect scene.verdicts() == [:outlasted, :fair, :repeat, :fair]
  expect scene.outcomes() == [handled(1, 0)]
}

test "a jab is open for 119 ticks, in which a warning can handle it" {
  var scene = Scene.after_jab(1)
  scene.run_through(129)
  expect scene.outcomes() == [:open]
  scene.chat.warn(ann)
  expect scene.verdicts() == [:fair] and scene.outcomes() == [handled(0, 119)]
}

test "a jab is missed after 120 ticks, and stays so" {
  var scene = Scene.after_jab(1)
  scene.run_through(130)
  expect scene.outcomes() == [:missed]
  scene.chat.warn(ann)
  scene.chat.delete(0)
  expect scene.verdicts() == [:undeserved, :fair] and scene.outcomes() == [:missed]
}

test "the card follows from the log and the messages, and what it has settled stays so" (
  seed: u64,
) {
  var session = Session.mixed(seed, 15), rng = random.new(seed), last = session.chat.report_card()
  for _ in 0..300 {
    session.storm()
    session.meddle(edit rng)

    // These may be late, or for a viewer who has strikes.
    if rng.chance(0.1) and rng.choice(session.messages) is some(message) {
      if rng.chance(0.5) {
        session.chat.time_out(message.author, [120, 121, 600, 601][rng.below(4)])
      } else {
        session.chat.delete(message.id) catch :already_deleted {}
      }
    }

    card = session.chat.report_card()
    for id, mark in last.marks { expect card.marks[id].verdict == mark.verdict }
    for at, offense in last.offenses {
      expect offense.outcome is :open or card.offenses[at] == offense
    }

    if session.now % 100 == 0 { expect card == plain_card(session.chat.room) }
    last = card
  }
}
