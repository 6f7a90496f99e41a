// A chat together with all that it has returned, as an app would keep it.

import random
import /chatroom { Chat, Departure }
import /sim/event { Event, EventKind }
import /sim/fixtures { anyone, plain_templates }
import /sim/room { Message }
import /sim/temperament { Temperament }
import /sim/tone { Tone }

pub data Session {
  chat: Chat,
  now: Size = 0,
  viewers: Size = 0,
  messages: List<Message> = [],
  departures: List<(Int, Departure)> = [],
}

pub fn Session.new(seed: u64) -> Session {
  Session { chat: Chat.new(seed, "the stream", plain_templates()) }
}

// Returns a session with an audience of all sorts.
pub fn Session.mixed(seed: u64, viewers: Int) -> Session {
  var session = Session.new(seed), rng = random.new(seed)
  for _ in 0..viewers { session.join(1, anyone(edit rng)) }
  session
}

pub fn Session.join(edit self, count: Int, temperament: Temperament) {
  for _ in 0..count { @viewers = @chat.join("viewer{@viewers}", temperament) + 1 }
}

pub fn Session.announce(edit self, kind: EventKind, catchphrase: Text? = none) {
  _ = @chat.announce(Event { kind, topic: "the {kind.name}", strength: 1.0, catchphrase })
}

// Returns the messages of these ticks.
pub fn Session.run(edit self, ticks: Int) -> List<Message> {
  first = @messages.size
  for _ in 0..ticks {
    update = @chat.tick()
    @now = update.tick
    @messages.extend(update.messages)
    for departure in update.departures { @departures.push((@now, departure)) }
  }

  copy @messages[first..]
}

pub fn Session.count(self, tone: Tone) -> Int { @messages.count(message => message.tone == tone) }
