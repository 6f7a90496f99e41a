// A chat together with all that it has returned, as an app would keep it.

import random
import /chatroom { Chat, Departure }
import /sim/event { Event, EventKind }
import /sim/fixtures { anyone, plain_templates, talker }
import /sim/room { Message }
import /sim/temperament { Temperament }
import /sim/tone { Tone }

pub data Session {
  chat: Chat,
  now: Size = 0,
  viewers: Size = 0,
  messages: List<Message> = [],
  departures: List<(Int, Departure)> = [],
}

pub fn Session.new(seed: u64) -> Session {
  Session { chat: Chat.new(seed, "the stream", plain_templates()) }
}

// Returns a session with an audience of all sorts.
pub fn Session.mixed(seed: u64, viewers: Int) -> Session {
  var session = Session.new(seed), rng = random.new(seed)
  for _ in 0..viewers { session.join(1, anyone(edit rng)) }
  session
}

pub fn Session.join(edit self, count: Int, temperament: Temperament) {
  for _ in 0..count { @viewers = @chat.join("viewer{@viewers}", temperament) + 1 }
}

pub fn Session.catch_up(edit self, count: Int, temperament: Temperament) {
  for _ in 0..count {
    @viewers = @chat.catch_up("viewer{@viewers}", temperament) + 1
  }
}

pub fn Session.announce(edit self, kind: EventKind, catchphrase: Text? = none) {
  _ = @chat.announce(Event { kind, topic: "the {kind.name}", strength: 1.0, catchphrase })
}

// Returns the messages of these ticks.
pub fn Session.run(edit self, ticks: Int) -> List<Message> {
  first = @messages.size
  for _ in 0..ticks {
    update = @chat.tick()
    @now = update.tick
    @messages.extend(update.messages)
    for departure in update.departures { @departures.push((@now, departure)) }
  }

  copy @messages[first..]
}

// Runs one tick of a stormy stream, in which hotheads with little patience keep arriving.
pub fn Session.storm(edit self) {
  if @now % 40 == 0 {
    @join(6, Temperament { ..talker, temper: 0.8, helpfulness: 0.7, patience: 0.1 })
    @announce(if @now % 80 == 0 { :controversy } else { :highlight })
  }

  _ = @run(1)
}

// Has the moderator take a few actions at random, or none, mostly about the latest messages.
pub fn Session.meddle(edit self, edit rng: random.Rng) {
  while not @messages.is_empty() and rng.chance(0.3) {
    message = @messages[@messages.size - 1 - rng.below(min(@messages.size, 6))]
    match rng.below(15) {
      0 => @chat.set_slow_mode(12 * rng.below(3))
      1..=3 => @chat.time_out(message.author, rng.between(1, 30))
      4..=5 => @chat.warn(message.author)
      6 => @chat.time_out(message.author, rng.between(100, 800))
      else => @chat.delete(message.id) catch :already_deleted {}
    }
  }
}

pub fn Session.count(self, tone: Tone) -> Int { @messages.count(message => message.tone == tone) }

// Returns who said what and when, which has no ids of actions or events.
pub fn Session.transcript(self) -> List<(Size, Size, Text)> {
  @messages.map(message => (message.tick, message.author, message.text))
}
