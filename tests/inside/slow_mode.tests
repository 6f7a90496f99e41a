// When slow mode calms a viewer, and when easing it is a relief.

import random
import /chatroom { Chat }
import /sim/fixtures { lurker, talker }
import /sim/room { ViewerId }
import /sim/temperament { Mood, Temperament }
import /tests/session { Session }
import ./scene { Scene, ann, bob, cy, di }

// Ann is easily stirred. Everyone has read a message within 7 ticks of its being posted.
const cast = [Temperament { ..lurker, temper: 0.5, excitability: 1.0 }, lurker, lurker, lurker]

// Sets slow mode and runs a tick. Returns each viewer's mood, and what it would have been without
// that setting.
fn Chat.try_slow_mode(edit self, gap: Int) -> List<(Mood, Mood)> {
  var unset = copy self
  @set_slow_mode(gap)
  _ = @tick()
  _ = unset.tick()
  @viewers.map(viewer => (viewer.mood, unset.viewers[viewer.id].mood))
}

test "slow mode calms Ann again only once it has been off for 120 ticks" {
  (ticks_off, calms_again) = each((119, false), (120, true))
  var scene = Scene.new(each(0..5), cast)
  for author in [cy, di] { scene.post_in(13, :jab, author) }
  scene.run_through(20)
  (calmed, uncalmed) = scene.chat.try_slow_mode(10)[ann]
  expect calmed.anger < uncalmed.anger and calmed.excitement < uncalmed.excitement

  scene.run_through(30)
  scene.chat.set_slow_mode(each(0, 1))
  for author in [cy, di] { scene.post_in(23 + ticks_off, :jab, author) }
  scene.run_through(30 + ticks_off)
  (mood, otherwise) = scene.chat.try_slow_mode(10)[ann]
  if calms_again {
    expect mood.anger < otherwise.anger and mood.excitement < otherwise.excitement
  } else {
    expect mood.anger == otherwise.anger and mood.excitement == otherwise.excitement
  }
}

test "ending a slow mode that never bothered Bob doesn't make up for an undeserved timeout" {
  var scene = Scene.new(each(0..5), cast)
  scene.chat.time_out(bob, 1000)
  for author in [cy, di] { scene.post_in(13, :jab, author) }
  scene.run_through(20)
  scene.chat.set_slow_mode(10)
  scene.run_through(30)
  (mood, otherwise) = scene.chat.try_slow_mode(0)[bob]
  expect mood.frustration.level == otherwise.frustration.level > 0.3
}

test "ending slow mode relieves a viewer whom it held back, but not one whom a timeout did" {
  is_timed_out = each(false, true)
  var session = Session.new(1)
  session.chat.set_slow_mode(1000)
  _ = session.run(1)
  session.join(1, talker)  // She comes too late to resent it.
  if is_timed_out { session.chat.time_out(ann, 1000) }
  while session.chat.viewers[ann].setbacks.is_empty() { _ = session.run(1) }
  (mood, otherwise) = session.chat.try_slow_mode(0)[ann]
  expect otherwise.frustration.level > 0.1
    and (mood.frustration.level < otherwise.frustration.level) != is_timed_out
}

test "however it's set, slow mode calms each viewer just once until it's been off for 120 ticks" (
  seed: u64,
) {
  var session = Session.mixed(seed, 15), rng = random.new(seed), gap = 0, ticks_off = 0
  var calmed = Set<ViewerId>(), subdued = Set<ViewerId>()
  for _ in 0..12 {
    if ticks_off >= 120 {
      calmed = Set()
      subdued = Set()
    }

    before = copy session.chat
    next = [0, 0, 1, 2, 3, 10, 31][rng.below(7)]
    for id, (mood, otherwise) in session.chat.try_slow_mode(next) {
      if mood.anger < otherwise.anger {
        expect not calmed.has(id)
        calmed.add(id)
      }

      if next > max(gap, 1) and before.room.is_present(id) and not subdued.has(id) {
        expect mood.excitement < otherwise.excitement or before.viewers[id].mood.excitement < 1e-9
        subdued.add(id)
      } else {
        expect mood.excitement == otherwise.excitement
      }
    }

    gap = next
    ticks = [1, 1, 3, 3, 20, 60, 119, 120][rng.below(if gap > 1 { 6 } else { 8 })]
    for _ in 1..ticks { session.storm() }
    ticks_off = if gap > 1 { 0 } else { ticks_off + ticks }
  }
}
