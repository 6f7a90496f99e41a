// Checks each ending against what really stopped a reply or hid a message.

import random
import /chatroom { Chat, edit_room }
import /sim/ending { Ending, Setback }
import /sim/event { Event }
import /sim/fixtures { lurker }
import /sim/room { Cause, MessageId, Room, ViewerId }
import /tests/session { Session }
import ./models { plain_answer, plain_ending }
import ./scene { Scene, ann }

// What has stopped a reply or hidden a message, as seen from outside at each tick.
type Diary {
  // Each reply that was stopped, in the order that they were seen to appear.
  setbacks: List<Setback> = [],
  by_viewer: Map<Int, Int> = Map(),
  last_looks: Map<Int, Int> = Map(),
  // The deleted messages that someone would otherwise have been shown.
  hidden: Set<MessageId> = Set(),
}

// Notes the replies that were stopped in the last tick.
fn Diary.note_stopped_replies(edit self, chat: Chat) {
  for id, viewer in chat.viewers {
    @setbacks.extend(viewer.setbacks[@by_viewer.get(id) else 0..])
    @by_viewer[id] = viewer.setbacks.size
  }
}

// Notes what NOTES.md says that deletions will hide from those who look in the next tick.
fn Diary.foresee(edit self, chat: Chat) {
  room = chat.room
  for id, viewer in chat.viewers {
    var looker = copy viewer
    if not room.is_present(id) or not looker.looks_at_chat(room.now + 1) { continue }

    since = @last_looks.get(id) else room.joined_at(id) + 1
    @last_looks[id] = room.now + 1
    for message in reverse room.messages {
      if message.tick < since { break }

      is_in_view = message.id >= room.messages.size - 20 or message.addressee == id
      if is_in_view and message.author != id and room.is_deleted(message.id) {
        @hidden.add(message.id)
      }
    }
  }
}

// Returns every setback in order of time. A deletion comes after the tick that it's dated with.
fn Diary.entries(self, room: Room) -> List<Setback> {
  var entries = copy @setbacks
  for id, action in room.actions {
    if action.measure is :deletion(message) and @hidden.has(message) {
      entries.push(Setback {
        tick: action.tick,
        link: :message(message),
        is_heated: room.messages[message].tone is :jab | :retort | :complaint,
        ending: :moderated(id),
      })
    }
  }

  entries.sorted_by(setback => setback.tick)
}

fn Diary.expect_endings(self, chat: Chat) {
  setbacks = @entries(chat.room)
  for found in chat.flare_ups() {
    if found.ending is not :still_going {
      expect found.ending == plain_ending(found, setbacks, chat.room.actions)
    }
  }
}

// Says that what's named as the ending is what stopped this viewer.
fn names_the_culprit(session: Session, viewer: ViewerId, setback: Setback) -> Bool {
  room = session.chat.room
  :cause(cause) = setback.link else return false
  match setback.ending {
    :still_going | :fizzled => false
    :calmed(id) => {
      message = room.messages[id]
      message.tone is :calming and message.addressee == viewer and setback.is_heated
    }
    :walked_out(id) => id == viewer
      and session.departures.any(((tick, gone)) => gone.viewer == id and tick == setback.tick)
    :moderated(id) => {
      action = room.actions[id]
      target = match action.measure {
        :slow_mode(gap) => return gap > 1
          and room.actions.find_last_where(other => other.measure is :slow_mode(_)) == id
        :timeout(timeout) => {
          if timeout.viewer == viewer { return setback.tick <= action.tick + timeout.ticks }
          timeout.viewer
        }
        :warning(warned) => {
          if warned == viewer {
            return setback.is_heated
              and setback.tick == action.tick + 1
              and room.messages.any(message => plain_answer(room.actions, message) == id)
          }

          warned
        }
        :deletion(deleted) => room.messages[deleted].author
      }

      // They've just read a message that this action had answered, and let it go.
      if cause is :reply(sighting) and sighting.tick == setback.tick {
        return plain_answer(room.actions, room.messages[sighting.message]) == id
      }

      // They saw their opponent penalized just now, and let it go.
      setback.tick == action.tick + 1 and room.addressee(cause) == target
    }
  }
}

test "a flare-up's ending is the last thing that stopped it" (seed: u64) {
  var session = Session.mixed(seed, 15), rng = random.new(seed), diary = Diary {}
  for _ in 0..300 {
    session.storm()
    diary.note_stopped_replies(session.chat)
    session.meddle(edit rng)
    diary.foresee(session.chat)
  }

  session.storm()
  diary.note_stopped_replies(session.chat)
  diary.expect_endings(session.chat)
}

test "deleting a buzz's last word at once ends it, unless that scrolls away before Bob looks" {
  (later_messages, ending) = each((19, Ending.moderated(0)), (20, Ending.fizzled))
  var scene = Scene.new(each(0..10), [lurker, lurker])
  event = scene.chat.announce(Event { kind: :highlight, topic: "", strength: 0.0 })
  for tick in 1..=8 { scene.post_in(10 * tick, :cheer, cause: :event(event)) }

  scene.chat.delete(7)
  for _ in 0..later_messages { scene.post_in(80, :chatter) }
  scene.run_through(120)
  expect scene.chat.flare_ups()[0].ending == ending
}

// In a storm, someone nearly always looks before a message scrolls away.
test "in a flood with few readers, a deletion ends a buzz just if it hid some of it" (seed: u64) {
  var scene = Scene.new(Int(seed % 1_000_000), [lurker]), rng = random.new(seed), diary = Diary {}
  var over = List<(Cause, Ending)>()
  for tick in 1..=100 {
    if scene.chat.room.present_count() < 3 or rng.chance(0.03) {
      _ = if rng.chance(0.5) {
        scene.chat.join("new", lurker)
      } else {
        scene.chat.catch_up("late", lurker)
      }
    }

    diary.foresee(scene.chat)
    scene.run_through(tick)
    diary.note_stopped_replies(scene.chat)
    diary.expect_endings(scene.chat)

    // No ending is given before it's known.
    endings = scene.chat.flare_ups().map(found => (found.spark, found.ending))
    expect over.all(known => endings.has(known))
    over = endings.filter(((_, ending)) => ending is not :still_going)

    if rng.chance(0.5) {
      event = scene.chat.announce(Event { kind: :highlight, topic: "", strength: 0.0 })
      for _ in 0..rng.between(8, 14) { scene.post_in(tick, :cheer, cause: :event(event)) }
    }

    if rng.chance(0.5)
        and rng.choice(scene.chat.room.messages.last_items(25))?.id is some(message) {
      scene.chat.delete(message) catch :already_deleted {}
    }

    leaver = rng.below(scene.chat.viewers.size)
    if rng.chance(0.2) and leaver != ann and scene.chat.room.is_present(leaver) {
      if scene.chat.viewers[leaver].urge is none {
        edit_room(edit scene.chat, room => room.leave(leaver))
      }
    }
  }
}

test "a viewer who gives up on a message names what stopped them" (seed: u64) {
  var session = Session.mixed(seed, 15), rng = random.new(seed)
  for _ in 0..300 {
    noted = session.chat.viewers.map(viewer => viewer.setbacks.size)
    session.storm()
    for id, viewer in session.chat.viewers {
      for setback in viewer.setbacks[noted.get(id) else 0..] {
        expect setback.tick == session.now and names_the_culprit(session, id, setback)
      }
    }

    session.meddle(edit rng)
  }
}
