// A simulated livestream audience, for a trainee moderator to practice on.
//
// Every export `uses nothing`: no clock, no outside randomness and no files. That's what makes a
// replay exact.

import random
import ./sim/odds { Crowd }
import ./sim/phrasebook { Blanks, Phrasebook, Template, TemplateProblem }
import ./sim/room { Action, Intent, Message, MessageId, Room, Tick, Timeout, ViewerId }
import ./sim/temperament { Temperament }
import ./sim/viewer { Viewer }

// Why a call was refused.
pub type Problem =
  | bad_temperament
  | bad_duration
  | unknown_viewer
  | unknown_message
  | already_deleted

// What happened in one tick.
pub data Update { tick: Tick, messages: List<Message> }

pub type Chat {
  seed: u64,
  title: Text,
  phrasebook: Phrasebook,
  room: Room = Room.new(),
  // By id, including those who have left.
  viewers: List<Viewer> = [],
}

// Opens an empty chat. Its title is what viewers talk about when nothing has happened.
export fn Chat.new(seed: u64, title: Str, templates: [Template]) -> Chat fails TemplateProblem
    uses nothing {
  Chat { seed, title, phrasebook: Phrasebook.new(templates, random.stream(seed, 0)) }
}

// Adds a viewer, at any time. Ids count up from 0.
export fn Chat.join(edit self, name: Str, temperament: Temperament) -> ViewerId fails Problem
    uses nothing {
  if not temperament.is_valid() { fail :bad_temperament }

  id = @room.admit()
  @viewers.push(Viewer.new(name, temperament, random.stream(@seed, id + 1)))
  id
}

// From the next tick on, each viewer's posts are at least `gap` ticks apart. 0 turns that off.
export fn Chat.set_slow_mode(edit self, gap: Int) fails Problem uses nothing {
  if gap < 0 { fail :bad_duration }
  @room.set_slow_mode(gap)
}

// Silences a viewer for the next `ticks` ticks.
export fn Chat.time_out(edit self, viewer: Int, ticks: Int) fails Problem uses nothing {
  if not 0 <= viewer < @viewers.size { fail :unknown_viewer }
  if ticks < 1 { fail :bad_duration }
  @room.time_out(viewer, ticks)
}

// Hides a message from everyone who hasn't seen it yet.
export fn Chat.delete(edit self, message: Int) fails Problem uses nothing {
  if not 0 <= message < @room.messages.size { fail :unknown_message }
  if @room.is_deleted(message) { fail :already_deleted }
  @room.delete(message)
}

// Returns all that the moderator has done, by id.
export fn Chat.actions(self) -> List<Action> uses nothing { @room.actions }

// Runs the chat for one tick, which is about a second.
export fn Chat.tick(edit self) -> Update uses nothing {
  first = @room.messages.size
  @room.advance()
  crowd = Crowd.of(@viewers.size)
  for id in 0..@viewers.size {
    if not @room.is_present(id) { continue }

    @viewers[id].idle(@room.now, crowd)
    @let_speak(id)
  }

  Update { tick: @room.now, messages: copy @room.messages[first..] }
}

fn Chat.let_speak(edit self, id: ViewerId) {
  require @room.is_present(id)

  intent = @viewers[id].ready_intent(@room.now) else return
  if @room.obstacle(id) is not none { return @viewers[id].hold_back(@room.now) }

  text = @phrasebook.word(intent.tone, Blanks { name: none, topic: @title, phrase: "" })
  @room.post(id, intent, text)
  @viewers[id].have_posted()
}
