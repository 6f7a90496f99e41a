// How an audience behaves when it's left alone.

import /chatroom { Chat }
import /sim/event { Event, EventKind }
import /sim/fixtures { lurker, plain_templates, talker }
import /sim/phrasebook { Template }
import /sim/temperament { Temperament }
import /sim/tone { Tone }
import ./session { Session }

test "an empty chat ticks along in silence" {
  var session = Session.new(1)
  expect session.run(5).is_empty() and session.now == 5
}

test "talkers chat about the stream, and lurkers don't" {
  var session = Session.new(1)
  session.join(5, talker)
  session.join(5, lurker)
  messages = session.run(200)
  expect messages.size >= 5
  expect messages.all(message => message.author < 5 and message.text == "chatter on the stream")
}

test "a hundred times the audience is about ten times the chat" {
  var small = Session.mixed(1, 30), large = Session.mixed(1, 3000)
  few = small.run(100).size
  expect 5 * few < large.run(100).size < 20 * few
}

// Counts the messages of a tone in the minute after an event, over several audiences.
fn count_after(kind: EventKind?, tone: Tone) -> Int {
  var total = 0
  for seed in 0..20 {
    var session = Session.mixed(u64(seed), 40)
    if kind is some(happened) { session.announce(happened) }
    _ = session.run(60)
    total += session.count(tone)
  }

  total
}

test "each kind of event stirs up its own kind of talk" {
  (kind, tone) = each(
    (EventKind.highlight, Tone.cheer),
    (EventKind.mystery, Tone.question),
    (EventKind.mystery, Tone.answer),
    (EventKind.blunder, Tone.jab),
    (EventKind.controversy, Tone.retort),
  )
  expect count_after(kind, tone) > 2 * count_after(none, tone)
}

test "excitement, questions and squabbles each provoke the others" {
  var session = Session.mixed(1, 100)
  for _ in 0..40 {
    for kind in EventKind.all {
      session.announce(kind)
      _ = session.run(20)
    }
  }

  var links = Set<(Tone, Tone)>()
  for message in session.messages {
    :reply(sighting) = message.cause else continue
    links.add((session.messages[sighting.message].tone, message.tone))
  }

  expect links.has((:cheer, :cheer))
    and links.has((:cheer, :question))
    and links.has((:cheer, :jab))
  expect links.has((:question, :answer)) and links.has((:question, :jab))
  expect links.has((:jab, :retort)) and links.has((:retort, :retort))
  expect links.has((:retort, :question)) and links.has((:retort, :calming))
}

test "a reply names who it's for, and keeps to their topic" {
  var session = Session.new(1)
  session.join(20, Temperament { ..lurker, curiosity: 1.0, helpfulness: 1.0 })
  session.announce(:mystery)
  answer = session.run(30).first_where(message => message.tone is :answer) else panic("no answer")
  :reply(sighting) = answer.cause else panic("an answer is a reply")
  question = session.messages[sighting.message]
  expect question.text == "question on the mystery"
  expect answer.text == "answer to viewer{question.author}" and answer.topic == 0
}

test "excitement rises with a highlight, and then fades" {
  var session = Session.mixed(1, 40)
  expect session.chat.tick().excitement == 0.0
  session.announce(:highlight)
  expect session.chat.tick().excitement > 0.3
  _ = session.run(150)
  expect session.chat.tick().excitement < 0.1
}

test "an unmoderated controversy is a real squabble, and it burns out in an audience of any size" {
  var session = Session.mixed(1, each(50, 400))
  session.announce(:controversy)
  _ = session.run(400)
  found = session.chat.flare_ups().first_where(found => found.spark == :event(0))
    else panic("the event sparked nothing")
  expect found.posts.count(post => post.message.tone.is_hostile) >= 20
  expect found.ending is not :still_going
}

test "a reply keeps its parent's topic, unless it's a catchphrase" (seed: u64) {
  var session = Session.mixed(seed, 30)
  session.announce(:blunder, "oops all ladders")
  for _ in 0..150 { session.storm() }
  for message in session.messages {
    if message.tone is :catchphrase {
      expect message.topic == 0
    } else if message.cause is :reply(sighting) {
      expect message.topic == session.messages[sighting.message].topic
    } else if message.cause is :event(event) {
      expect message.topic == event
    }
  }
}

test "talkers turn to an event, and later go back to the stream" {
  var session = Session.new(1)
  session.join(30, talker)
  session.announce(:highlight)
  expect session.run(45).all(message => message.text == "chatter on the highlight")
  _ = session.run(4)  // They may still be typing.
  expect session.run(45).all(message => message.text == "chatter on the stream")
}

test "nobody notices an event of no strength" {
  var session = Session.mixed(1, 50)
  _ = session.chat.announce(Event {
    kind: each(EventKind.all),
    topic: "",
    strength: 0.0,
    catchphrase: "psst",
  })

  update = session.chat.tick()
  expect update.excitement == 0.0 and update.anger == 0.0
  expect session.run(60).all(message => message.cause is not :event(_) and message.text != "psst")
}

test "an event of no strength doesn't change the subject" {
  var session = Session.new(1)
  session.join(30, talker)
  session.announce(:highlight)
  _ = session.chat.announce(Event { kind: :blunder, topic: "a typo", strength: 0.0 })
  expect Set.of(session.run(45).map(message => message.text)).keys() == ["chatter on the highlight"]
}

test "the seed also picks the order in which templates are used" {
  numbered = List.filled_by(20, n => Template { tone: :chatter, text: "{n}" })
  var orders = Set<List<Text>>()
  for seed in 0..3 {
    var session = Session { chat: Chat.new(u64(seed), "", plain_templates() + numbered) }
    session.join(30, talker)
    orders.add(session.run(100)[..10].map(message => message.text))
  }

  expect orders.size == 3
}
