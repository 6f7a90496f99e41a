// What a viewer who catches up reads, and how it moves them.

import random
import /sim/event { Event }
import /sim/fixtures { lurker, talker }
import /sim/room { Sighting, Tick }
import /sim/temperament { Mood, Temperament }
import /sim/tone { Tone }
import /tests/session { Session }
import ./models { plain_backlog }
import ./scene { Scene, ann, ban, bob, cy, next_reading }

// Has Bob catch up after a tick, and returns his mood once he has read the backlog.
fn Scene.mood_of_latecomer(self, after: Tick) -> Mood {
  var scene = copy self
  scene.run_through(after)
  _ = scene.chat.catch_up("Bob", lurker)
  scene.run_through(after + 1)
  scene.chat.viewers[bob].mood
}

test "Bob catches up on the last 30 ticks, in the very next tick" {
  var scene = Scene.new(each(0..10), [lurker])
  scene.post_in(10, :chatter)
  scene.run_through(39)
  _ = scene.chat.catch_up("Bob", lurker)
  scene.run_through(100)
  expect scene.sightings == [Sighting { message: 0, tick: 40 }]
}

test "Bob never reads what's older, or with an ordinary join, anything from before he came" {
  var late = Scene.new(each(0..10), [lurker])
  late.post_in(10, :chatter)
  var ordinary = copy late
  _ = ordinary.chat.join("Bob", lurker)
  ordinary.run_through(100)

  late.run_through(40)
  _ = late.chat.catch_up("Bob", lurker)
  late.run_through(100)
  expect late.sightings.is_empty() and ordinary.sightings.is_empty()
}

test "Bob catches up on the latest 20 messages, in order and only once" {
  var scene = Scene.new(each(0..10), [lurker])
  for tick in 11..=35 { scene.post_in(tick, :chatter) }
  _ = scene.chat.catch_up("Bob", lurker)
  expect next_reading(scene.chat, bob).map(message => message.tick)
    == List.filled_by(20, at => 16 + at)
  scene.run_through(100)
  expect scene.sightings == List.filled_by(20, at => Sighting { message: 5 + at, tick: 36 })
}

test "Bob may answer a question that he catches up on, but never after an ordinary join" {
  helper = Temperament { ..lurker, helpfulness: 1.0 }
  var answers = 0
  for seed in 0..200 {
    var scene = Scene.new(seed, [lurker])
    scene.post_in(10, :question)
    scene.run_through(12)
    var ordinary = copy scene
    _ = ordinary.chat.join("Bob", helper)
    ordinary.run_through(40)
    expect ordinary.chat.room.messages.size == 1

    _ = scene.chat.catch_up("Bob", helper)
    scene.run_through(40)
    answer = scene.chat.room.messages.get(1) else continue
    expect answer.author == bob and answer.tone is :answer
    expect answer.cause == :reply(Sighting { message: 0, tick: 13 })
    answers += 1
  }

  expect 0 < answers < 200
}

test "deleting chatter frustrates Bob, who caught up on it, and doesn't move Cy, who didn't" {
  var scene = Scene.new(each(0..10), [lurker])
  scene.post_in(10, :chatter)
  scene.run_through(12)
  _ = scene.chat.catch_up("Bob", lurker)
  _ = scene.chat.join("Cy", lurker)
  scene.run_through(13)
  var spared = copy scene
  scene.chat.delete(0)
  scene.run_through(14)
  spared.run_through(14)
  (viewers, otherwise) = (scene.chat.viewers, spared.chat.viewers)
  expect viewers[bob].mood.frustration.level > otherwise[bob].mood.frustration.level
  expect viewers[cy].mood == otherwise[cy].mood and viewers[cy].urge is none
}

test "latecomers pick up a catchphrase from the backlog, but not from an event that they missed" {
  tone = each(Tone.catchphrase, :chatter)
  var scene = Scene.new(1, [lurker])
  event =
    scene.chat.announce(Event { kind: :highlight, topic: "", strength: 1.0, catchphrase: "soup" })
  scene.post_in(1, tone, topic: event)
  for _ in 0..20 {
    _ = scene.chat.catch_up("parrot", Temperament { ..lurker, mimicry: 1.0 })
  }

  scene.run_through(100)
  expect scene.chat.room.messages.any(message => message.text == "soup") == (tone is :catchphrase)
}

test "what answered a jab moves Bob as he catches up, only if it came since the last tick" {
  var unanswered = Scene.new(1, [lurker])
  unanswered.post_in(10, :jab)
  unanswered.run_through(12)
  var answered = copy unanswered
  match each(none, some(60), some(ban)) {
    none => answered.chat.warn(ann)
    some(ticks) => answered.chat.time_out(ann, ticks)
  }

  expect answered.mood_of_latecomer(12) != unanswered.mood_of_latecomer(12)
  expect answered.mood_of_latecomer(13) == unanswered.mood_of_latecomer(13)
  expect answered.mood_of_latecomer(13).frustration.level > 0.0  // The jab itself still moves him.
}

test "a timeout for a jab that Bob has caught up on calms him" {
  var scene = Scene.new(1, [lurker])
  scene.post_in(10, :jab)
  _ = scene.chat.catch_up("Bob", lurker)
  scene.run_through(11)
  scene.chat.time_out(ann, 60)
  scene.run_through(12)
  expect scene.calmed_at == [12]
}

test "a latecomer reads just the backlog at first, and after that only what's new" (seed: u64) {
  var session = Session.mixed(seed, 15), rng = random.new(seed)
  for _ in 0..rng.below(150) {
    session.storm()
    session.meddle(edit rng)
  }

  latecomer = session.viewers
  session.catch_up(1, talker)
  expect next_reading(session.chat, latecomer) == plain_backlog(session.chat.room)

  var first_new = session.messages.size
  for _ in 0..20 {
    session.storm()
    session.meddle(edit rng)
    for message in next_reading(session.chat, latecomer) {
      expect message.id >= first_new
      first_new = message.id + 1
    }
  }
}
