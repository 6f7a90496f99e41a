// Whom a warning or a timeout calms or offends, and when.

import random
import /chatroom { Chat, Problem }
import /sim/fixtures { lurker, talker }
import /sim/room { ActionId, Message, Tick, ViewerId }
import /tests/session { Session }
import ./models { is_excessive, plain_answer }
import ./scene { Scene, ann, ban, next_reading, times_calmed }

// What NOTES.md says of a viewer who's never hostile.
type Bystander { id: ViewerId, seen: List<Message> = [], calmed_by: Set<ActionId> = Set() }

// Returns how many penalties should calm them in the next tick.
fn Bystander.foresee(edit self, chat: Chat) -> Int {
  actions = chat.actions()
  so_far = @calmed_by.size
  for message in @seen.last_items(48) {
    if message.tone is not :jab | :retort { continue }

    for penalty in [chat.room.fates[message.id].deletion, plain_answer(actions, message)] {
      if penalty is some(id)
          and actions[id].tick == chat.room.now
          and not is_excessive(chat.room, id) {
        @calmed_by.add(id)
      }
    }
  }

  for message in next_reading(chat, @id) {
    if plain_answer(actions, message) is some(id) and not is_excessive(chat.room, id) {
      @calmed_by.add(id)
    }

    @seen.push(message)
  }

  @calmed_by.size - so_far
}

// Plays a script through tick 100. When Bob looks at the chat depends on the seed, so this searches
// for one with which he reads the jabs in these ticks.
fn scene_where(read_at: [Tick], script: fn(edit Scene) fails Problem) -> Scene {
  for seed in 0..1000 {
    var scene = Scene.after_jab(seed)
    script(edit scene)
    scene.run_through(100)
    if scene.read_at == read_at { return scene }
  }

  panic("no seed has Bob read the jabs just then")
}

test "a prompt timeout calms Bob when he reads the jab, even if it has ended or been lengthened" {
  ticks = each(60, 1)
  played = scene_where([14], scene => {
    scene.chat.time_out(ann, ticks)
    scene.run_through(11)
    scene.chat.time_out(ann, ticks)
  })

  expect played.calmed_at == [14] and played.chat.answered_by.get(0) == 0
}

test "timeouts for a jab that's deleted unseen calm no bystander" {
  var scene = Scene.after_jab(each(0..20))
  scene.chat.time_out(ann, 60)
  scene.chat.delete(0)
  scene.run_through(11)
  scene.chat.time_out(ann, 60)
  scene.run_through(100)
  expect scene.calmed_at.is_empty()
}

test "of two timeouts between the same ticks, the one that holds answers the jab" {
  (first, second, answer) = each((30, 60, 1), (60, 30, 0), (60, 60, 0))
  played = scene_where([14], scene => {
    scene.run_through(15)
    scene.chat.time_out(ann, first)
    scene.chat.time_out(ann, second)
  })

  expect played.calmed_at == [16] and played.chat.answered_by.get(0) == answer
}

test "a timeout for a second jab calms Bob when he reads that, though he remembers the first" {
  played = scene_where([14, 43], scene => {
    scene.run_through(15)
    scene.chat.time_out(ann, 5)
    scene.post_in(40, :jab)
    scene.chat.time_out(ann, 60)
  })

  expect played.calmed_at == [16, 43]
}

test "a prompt warning calms Bob when he reads the jab, and a timeout for that jab adds nothing" {
  played = scene_where([14], scene => {
    scene.chat.warn(ann)
    scene.run_through(20)
    scene.chat.time_out(ann, 60)
  })

  expect played.calmed_at == [14] and played.chat.answered_by.get(0) == 0
}

test "Bob resents a ban for a first jab, as soon as he knows of both and only then" {
  (banned_at, resented_at) = each((10, 14), (15, 16))
  played = scene_where([14], scene => {
    scene.run_through(banned_at)
    scene.chat.time_out(ann, ban)
  })

  expect played.resented_at == [resented_at] and played.calmed_at.is_empty()
}

test "no bystander resents a ban for a first message that's deleted unseen" {
  var scene = Scene.after_jab(each(0..20))
  scene.chat.time_out(ann, ban)
  scene.chat.delete(0)
  scene.run_through(100)
  expect scene.resented_at.is_empty() and scene.chat.room.messages.size == 1
}

test "a timeout for what's all been answered chastens nobody, and only its target notices" (
  seed: u64,
) {
  var session = Session.mixed(seed, 15), rng = random.new(seed)
  for _ in 0..200 {
    session.storm()

    // A timeout that's given from here on may yet be outlasted, so it has answered nothing so far.
    actions = session.chat.actions()
    session.meddle(edit rng)
    offenses = session.messages.filter(
      message => message.tone is :jab | :retort and session.now - message.tick < 120
    )
    target = rng.choice(offenses)?.author else continue
    if offenses.any(
      offense => offense.author == target and plain_answer(actions, offense) is none
    ) {
      continue
    }

    var plain = copy session.chat, hammered = copy session.chat
    hammered.time_out(target, rng.between(1, 60))
    _ = plain.tick()
    _ = hammered.tick()
    for id, viewer in hammered.viewers {
      spared = plain.viewers[id]
      if id == target {
        // If they're spared, they may post another jab, which tires them.
        expect viewer.mood.anger == spared.mood.anger
          and viewer.mood.restraint <= spared.mood.restraint
      } else {
        expect viewer.mood == spared.mood and viewer.urge == spared.urge
      }
    }
  }
}

test "a penalty calms a bystander once, as soon as they know of a message that it answers" (
  seed: u64,
) {
  var session = Session.mixed(seed, 15), rng = random.new(seed)
  session.join(2, lurker)
  session.join(2, talker)
  var bystanders = List.filled_by(4, at => Bystander { id: 15 + at })
  for _ in 0..200 {
    before = copy session.chat
    session.storm()
    for edit bystander in bystanders {
      expect times_calmed(before, session.chat, bystander.id) == bystander.foresee(before)
    }

    session.meddle(edit rng)

    // These may be for messages that have been forgotten, or are too old.
    if rng.chance(0.2) {
      session.chat.time_out(rng.below(session.viewers), rng.between(1, 5))
    }
  }
}
