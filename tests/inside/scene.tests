// The one way to script a scene: choose a cast, say who posts what in which tick, and let it run.

import /chatroom { Chat, edit_room }
import /sim/fixtures { lurker }
import /sim/odds { Crowd }
import /sim/room { Cause, EventId, Intent, Message, Sighting, Tick, ViewerId }
import /sim/temperament { Temperament }
import /sim/tone { Tone }
import /tests/session { Session }

// The first four to join. Bob is the one who's watched, so he has to have no temper.
pub const ann = 0
pub const bob = 1
pub const cy = 2
pub const di = 3

pub const ban = Int.max_value()

pub data Scene {
  chat: Chat,
  // Each time that anyone was shown a message.
  sightings: List<Sighting> = [],
  // The tick in which Bob read each jab, and each time that he was calmed or resentful.
  read_at: List<Tick> = [],
  calmed_at: List<Tick> = [],
  resented_at: List<Tick> = [],
}

// A lurker posts only when the script says so.
pub fn Scene.new(seed: Int, cast: [Temperament]) -> Scene {
  var session = Session.new(u64(seed))
  for temperament in cast { session.join(1, temperament) }
  Scene { chat: session.chat }
}

// Returns a scene of two lurkers just after tick 10, in which Ann jabbed.
pub fn Scene.after_jab(seed: Int) -> Scene {
  var scene = Scene.new(seed, [lurker, lurker])
  scene.post_in(10, :jab)
  scene
}

pub fn Scene.run_through(edit self, tick: Tick) {
  while @chat.room.now < tick {
    before = copy @chat
    now = @chat.tick().tick
    for message, fate in before.room.fates {
      for _ in fate.readers..@chat.room.fates[message].readers {
        @sightings.push(Sighting { message, tick: now })
      }
    }

    if before.room.is_present(bob) { @watch_bob(before) }
  }
}

// Runs through a tick, and has a viewer post at the end of it.
pub fn Scene.post_in(
  edit self,
  tick: Tick,
  tone: Tone,
  author: ViewerId = ann,
  cause: Cause = :whim,
  topic: EventId? = none,
) {
  @run_through(tick)
  edit_room(edit @chat, room => room.post(author, Intent { tone, cause, topic }, "turnips"))
}

fn Scene.watch_bob(edit self, before: Chat) {
  now = @chat.room.now
  reading = next_reading(before, bob)
  if reading.any(message => message.tone is :jab) { @read_at.push(now) }
  for _ in 0..times_calmed(before, @chat, bob) { @calmed_at.push(now) }

  // All else that frustrates him is each heated message that he reads.
  heated = reading.count(message => message.tone.is_heated)
  otherwise = 1.0 - (1.0 - before.viewers[bob].mood.frustration.level) * (1.0 - 0.03).powi(heated)
  if @chat.viewers[bob].mood.frustration.level > otherwise { @resented_at.push(now) }
}

// Returns what a viewer will read in the next tick.
pub fn next_reading(chat: Chat, id: ViewerId) -> List<Message> {
  var room = copy chat.room, viewer = copy chat.viewers[id]
  room.advance()
  if not viewer.looks_at_chat(room.now) { return [] }
  room.glance(id).map(sighting => room.messages[sighting.message])
}

// Counts the penalties that calmed a viewer with no temper in one tick, by how their restraint
// grew. All else that moves it is the passing of the tick, and each heated message that they read.
pub fn times_calmed(before: Chat, after: Chat, id: ViewerId) -> Int {
  heated = next_reading(before, id).count(message => message.tone.is_heated)
  newcomers = after.viewers.size - before.viewers.size
  tiring = (1.0 - 0.008 * Crowd.of(before.room.present_count() + newcomers).voice).powi(heated)
  uncalmed_nerve = (1.0 - before.viewers[id].mood.restraint) * tiring
  nerve = 1.0 - after.viewers[id].mood.restraint / (1.0 - 0.008)
  times = (nerve / uncalmed_nerve).ln() / 0.9.ln()
  expect (times - times.round()).abs() < 1e-6
  times.round().to_int() else panic("it's close to a whole number")
}
