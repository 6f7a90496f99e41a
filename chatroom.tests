// Checks endings and penalties against what went on inside the chat, which an app can't see.

import ./sim/fixtures { lurker, talker }
import ./sim/tone { Tone }
import ./tests/inside/models { plain_backlog }
import ./tests/inside/scene { Scene, ann, ban, bob, cy, di, next_reading }
import ./tests/session { Session }

// Lets a scene put words in a viewer's mouth. Other tests can read a chat's fields, but only this
// file can write them.
pub fn edit_room(edit chat: Chat, change: fn(edit Room)) { change(edit chat.room) }

test "for 45 ticks after an event, it's what unprompted messages are about" {
  var session = Session.new(1)
  for event in 0..2 {
    _ = session.run(10)
    session.announce(:mystery)
    for tick in 1..=50 {
      _ = session.run(1)
      expect session.chat.current_topic() == if tick <= 45 { some(event) } else { none }
    }
  }
}

test "an update has the average feelings of those who are left, each from 0 to 1" (seed: u64) {
  var session = Session.mixed(seed, 15), rng = random.new(seed)
  for _ in 0..200 {
    session.storm()
    session.meddle(edit rng)
  }

  update = session.chat.tick()
  gone = session.departures.map(((_, departure)) => departure) + update.departures
  moods = session.chat.viewers
    .filter(viewer => not gone.any(departure => departure.viewer == viewer.id))
    .map(viewer => viewer.mood)
  expect update.present == moods.size
  expect is_mean(update.excitement, moods.map(mood => mood.excitement))
  expect is_mean(update.anger, moods.map(mood => mood.anger))
  expect is_mean(update.boredom, moods.map(mood => mood.boredom))
  expect is_mean(update.frustration, moods.map(mood => mood.frustration))
}

fn is_mean(mean: F64, feelings: [F64]) -> Bool {
  feelings.all(feeling => 0.0 <= feeling <= 1.0)
    and (mean * F64(feelings.size) - feelings.sum()).abs() < 1e-9
}

test "Bob catches up on the last 30 ticks, in the very next tick" {
  var scene = Scene.new(each(0..10), [lurker])
  scene.post_in(10, :chatter)
  scene.run_through(39)
  _ = scene.chat.catch_up("Bob", lurker)
  scene.run_through(100)
  expect scene.sightings == [Sighting { message: 0, tick: 40 }]
}

test "Bob never reads what's older, or with an ordinary join, anything from before he came" {
  var late = Scene.new(each(0..10), [lurker])
  late.post_in(10, :chatter)
  var ordinary = copy late
  _ = ordinary.chat.join("Bob", lurker)
  ordinary.run_through(100)

  late.run_through(40)
  _ = late.chat.catch_up("Bob", lurker)
  late.run_through(100)
  expect late.sightings.is_empty() and ordinary.sightings.is_empty()
}

test "Bob catches up on the latest 20 messages, in order and only once" {
  var scene = Scene.new(each(0..10), [lurker])
  for tick in 11..=35 { scene.post_in(tick, :chatter) }
  _ = scene.chat.catch_up("Bob", lurker)
  expect next_reading(scene.chat, bob).map(message => message.tick)
    == List.filled_by(20, at => 16 + at)
  scene.run_through(100)
  expect scene.sightings == List.filled_by(20, at => Sighting { message: 5 + at, tick: 36 })
}

test "Bob may answer a question that he catches up on, but never after an ordinary join" {
  helper = Temperament { ..lurker, helpfulness: 1.0 }
  var answers = 0
  for seed in 0..200 {
    var scene = Scene.new(seed, [lurker])
    scene.post_in(10, :question)
    scene.run_through(12)
    var ordinary = copy scene
    _ = ordinary.chat.join("Bob", helper)
    ordinary.run_through(40)
    expect ordinary.chat.room.messages.size == 1

    _ = scene.chat.catch_up("Bob", helper)
    scene.run_through(40)
    answer = scene.chat.room.messages.get(1) else continue
    expect answer.author == bob and answer.tone is :answer
    expect answer.cause == :reply(Sighting { message: 0, tick: 13 })
    answers += 1
  }

  expect 0 < answers < 200
}

test "deleting chatter frustrates Bob, who caught up on it, and doesn't move Cy, who didn't" {
  var scene = Scene.new(each(0..10), [lurker])
  scene.post_in(10, :chatter)
  scene.run_through(12)
  _ = scene.chat.catch_up("Bob", lurker)
  _ = scene.chat.join("Cy", lurker)
  scene.run_through(13)
  var spared = copy scene
  scene.chat.delete(0)
  scene.run_through(14)
  spared.run_through(14)
  (viewers, otherwise) = (scene.chat.viewers, spared.chat.viewers)
  expect viewers[bob].mood.frustration > otherwise[bob].mood.frustration
  expect viewers[cy].mood == otherwise[cy].mood and viewers[cy].urge is none
}

test "latecomers pick up a catchphrase from the backlog, but not from an event that they missed" {
  tone = each(Tone.catchphrase, :chatter)
  var scene = Scene.new(1, [lurker])
  event =
    scene.chat.announce(Event { kind: :highlight, topic: "", strength: 1.0, catchphrase: "soup" })
  scene.post_in(1, tone, topic: event)
  for _ in 0..20 {
    _ = scene.chat.catch_up("parrot", Temperament { ..lurker, mimicry: 1.0 })
  }

  scene.run_through(100)
  expect scene.chat.room.messages.any(message => message.text == "soup") == (tone is :catchphrase)
}

// Has Bob catch up after a tick, and returns his mood once he has read the backlog.
fn Scene.mood_of_latecomer(self, after: Tick) -> Mood {
  var scene = copy self
  scene.run_through(after)
  _ = scene.chat.catch_up("Bob", lurker)
  scene.run_through(after + 1)
  scene.chat.viewers[bob].mood
}

test "what answered a jab moves Bob as he catches up, only if it came since the last tick" {
  var unanswered = Scene.new(1, [lurker])
  unanswered.post_in(10, :jab)
  unanswered.run_through(12)
  var answered = copy unanswered
  match each(none, some(60), some(ban)) {
    none => answered.chat.warn(ann)
    some(ticks) => answered.chat.time_out(ann, ticks)
  }

  expect answered.mood_of_latecomer(12) != unanswered.mood_of_latecomer(12)
  expect answered.mood_of_latecomer(13) == unanswered.mood_of_latecomer(13)
  expect answered.mood_of_latecomer(13).frustration > 0.0  // The jab itself still moves him.
}

test "a timeout for a jab that Bob has caught up on calms him" {
  var scene = Scene.new(1, [lurker])
  scene.post_in(10, :jab)
  _ = scene.chat.catch_up("Bob", lurker)
  scene.run_through(11)
  scene.chat.time_out(ann, 60)
  scene.run_through(12)
  expect scene.calmed_at == [12]
}

test "a latecomer reads just the backlog at first, and after that only what's new" (seed: u64) {
  var session = Session.mixed(seed, 15), rng = random.new(seed)
  for _ in 0..rng.below(150) {
    session.storm()
    session.meddle(edit rng)
  }

  latecomer = session.viewers
  session.catch_up(1, talker)
  expect next_reading(session.chat, latecomer) == plain_backlog(session.chat.room)

  var first_new = session.messages.size
  for _ in 0..20 {
    session.storm()
    session.meddle(edit rng)
    for message in next_reading(session.chat, latecomer) {
      expect message.id >= first_new
      first_new = message.id + 1
    }
  }
}

// Ann is easily stirred. Everyone has read a message within 7 ticks of its being posted.
const cast = [Temperament { ..lurker, temper: 0.5, excitability: 1.0 }, lurker, lurker, lurker]

// Sets slow mode and runs a tick. Returns each viewer's mood, and what it would have been without
// that setting.
fn Chat.try_slow_mode(edit self, gap: Int) -> List<(Mood, Mood)> {
  var unset = copy self
  @set_slow_mode(gap)
  _ = @tick()
  _ = unset.tick()
  @viewers.map(viewer => (viewer.mood, unset.viewers[viewer.id].mood))
}

test "slow mode calms Ann again only once it has been off for 120 ticks" {
  (ticks_off, calms_again) = each((119, false), (120, true))
  var scene = Scene.new(each(0..5), cast)
  for author in [cy, di] { scene.post_in(13, :jab, author) }
  scene.run_through(20)
  (calmed, uncalmed) = scene.chat.try_slow_mode(10)[ann]
  expect calmed.anger < uncalmed.anger and calmed.excitement < uncalmed.excitement

  scene.run_through(30)
  scene.chat.set_slow_mode(each(0, 1))
  for author in [cy, di] { scene.post_in(23 + ticks_off, :jab, author) }
  scene.run_through(30 + ticks_off)
  (mood, otherwise) = scene.chat.try_slow_mode(10)[ann]
  if calms_again {
    expect mood.anger < otherwise.anger and mood.excitement < otherwise.excitement
  } else {
    expect mood.anger == otherwise.anger and mood.excitement == otherwise.excitement
  }
}

test "ending a slow mode that never bothered Bob doesn't make up for an undeserved timeout" {
  var scene = Scene.new(each(0..5), cast)
  scene.chat.time_out(bob, 1000)
  for author in [cy, di] { scene.post_in(13, :jab, author) }
  scene.run_through(20)
  scene.chat.set_slow_mode(10)
  scene.run_through(30)
  (mood, otherwise) = scene.chat.try_slow_mode(0)[bob]
  expect mood.frustration == otherwise.frustration > 0.3
}

test "ending slow mode relieves a viewer whom it held back, but not one whom a timeout did" {
  is_timed_out = each(false, true)
  var session = Session.new(1)
  session.chat.set_slow_mode(1000)
  _ = session.run(1)
  session.join(1, talker)  // She comes too late to resent it.
  if is_timed_out { session.chat.time_out(ann, 1000) }
  while session.chat.viewers[ann].setbacks.is_empty() { _ = session.run(1) }
  (mood, otherwise) = session.chat.try_slow_mode(0)[ann]
  expect otherwise.frustration > 0.1 and (mood.frustration < otherwise.frustration) != is_timed_out
}

test "however it's set, slow mode calms each viewer just once until it's been off for 120 ticks" (
  seed: u64,
) {
  var session = Session.mixed(seed, 15), rng = random.new(seed), gap = 0, ticks_off = 0
  var calmed = Set<ViewerId>(), subdued = Set<ViewerId>()
  for _ in 0..12 {
    if ticks_off >= 120 {
      calmed = Set()
      subdued = Set()
    }

    before = copy session.chat
    next = [0, 0, 1, 2, 3, 10, 31][rng.below(7)]
    for id, (mood, otherwise) in session.chat.try_slow_mode(next) {
      if mood.anger < otherwise.anger {
        expect not calmed.has(id)
        calmed.add(id)
      }

      if next > max(gap, 1) and before.room.is_present(id) and not subdued.has(id) {
        expect mood.excitement < otherwise.excitement or before.viewers[id].mood.excitement < 1e-9
        subdued.add(id)
      } else {
        expect mood.excitement == otherwise.excitement
      }
    }

    gap = next
    ticks = [1, 1, 3, 3, 20, 60, 119, 120][rng.below(if gap > 1 { 6 } else { 8 })]
    for _ in 1..ticks { session.storm() }
    ticks_off = if gap > 1 { 0 } else { ticks_off + ticks }
  }
}
