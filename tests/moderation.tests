// How an audience responds to good and bad moderating.

import /sim/fixtures { hothead, lurker, talker }
import /sim/room { Message }
import /sim/temperament { Temperament }
import ./session { Session }

type Style = absent | fair | tyrant | slowing

data Outcome { hostile: Int = 0, complaints: Int = 0, walkouts: Int = 0 }

// The moderator takes three ticks to act on a message.
fn moderate(edit session: Session, style: Style, message: Message) {
  if style is :fair and message.tone.is_hostile or style is :tyrant and message.tone is :question {
    session.chat.delete(message.id)
    session.chat.time_out(message.author, 30)
  }
}

// Adds up what happens in several stormy streams.
fn outcome_of(style: Style) -> Outcome {
  var outcome = Outcome {}
  for seed in 0..10 {
    var session = Session.mixed(u64(seed), 50)
    for tick in 0..400 {
      if tick % 80 == 0 { session.announce(:controversy) }
      if tick == 15 and style is :slowing { session.chat.set_slow_mode(20) }
      _ = session.run(1)
      due = session.messages.filter(message => message.tick == session.now - 3)
      for message in due { moderate(edit session, style, message) }
    }

    outcome.hostile += session.count(:jab) + session.count(:retort)
    outcome.complaints += session.count(:complaint)
    outcome.walkouts += session.departures.count(((_, gone)) => gone.reason is :frustrated)
  }

  outcome
}

test "fair penalties quell squabbles and keep viewers" {
  (absent, fair) = (outcome_of(:absent), outcome_of(:fair))
  expect 2 * fair.hostile < absent.hostile
  expect fair.walkouts < absent.walkouts
  expect absent.complaints == 0
}

test "unfair penalties draw complaints and drive viewers away" {
  (fair, tyrant) = (outcome_of(:fair), outcome_of(:tyrant))
  expect tyrant.complaints > 3 * fair.complaints
  expect tyrant.walkouts > 3 * fair.walkouts
}

test "slow mode takes the edge off squabbles" {
  expect 4 * outcome_of(:slowing).hostile < 3 * outcome_of(:absent).hostile
}

test "needless slow mode is resented, but a gap of 1 isn't, and nor is restating the gap" {
  var session = Session.new(1)
  session.join(30, talker)
  _ = session.run(30)
  session.chat.set_slow_mode(1)
  expect session.chat.tick().frustration == 0.0

  session.chat.set_slow_mode(10)
  frustration = session.chat.tick().frustration
  expect frustration > 0.1
  session.chat.set_slow_mode(10)
  expect session.chat.tick().frustration < frustration + 0.01
}

test "a wronged viewer complains when their timeout ends" {
  var session = Session.new(1)
  session.join(10, hothead)
  for viewer in 0..10 { session.chat.time_out(viewer, 50) }
  expect session.run(50).is_empty()

  complaints = session.run(5).filter(message => message.cause is :action(_))
  expect complaints.size >= 5
  expect complaints.all(
    message => message.tone is :complaint and message.cause == :action(message.author)
  )
}

test "a short timeout within a longer one doesn't hush the complaint about that" {
  var session = Session.new(1)
  session.join(10, hothead)
  for ticks in [50, 1] {
    for viewer in 0..10 { session.chat.time_out(viewer, ticks) }
    expect session.run(25).is_empty()
  }

  expect session.run(5).count(message => message.cause == :action(message.author)) >= 5
}

test "giving the same timeout twenty times calms the chat no more than giving it once" {
  var once = Session.mixed(1, 40)
  once.announce(:controversy)
  jab = once.run(25).first_where(message => message.tone is :jab) else panic("no jab")
  var repeated = copy once
  once.chat.time_out(jab.author, 1)
  for _ in 0..20 { repeated.chat.time_out(jab.author, 1) }
  expect repeated.chat.tick().anger == once.chat.tick().anger
}

test "a viewer in a timeout still reads the chat" {
  var session = Session.new(1)
  session.join(10, hothead)
  session.join(1, lurker)
  session.chat.time_out(10, 1000)
  session.announce(:controversy)
  _ = session.run(60)
  expect session.chat.flare_ups()[0].posts[0].fate.readers == 10
}

test "only its author and those who saw a harmless message mind its deletion" {
  var session = Session.new(1)
  session.join(30, talker)
  _ = session.run(30)
  session.join(200, lurker)
  for message in session.messages.filter(message => message.tick < 20) {
    session.chat.delete(message.id)
  }

  complaints = session.run(10).filter(message => message.cause is :action(_))
  expect not complaints.is_empty() and complaints.all(message => message.author < 30)
}

test "a viewer who's warned after every tick still posts" {
  var session = Session.new(1)
  session.join(1, talker)
  for _ in 0..20 {
    session.chat.warn(0)
    _ = session.run(1)
  }

  expect not session.messages.is_empty()
}

test "a viewer who's silenced or has left can be warned" {
  var session = Session.new(1)
  session.join(1, lurker)
  session.join(1, Temperament { ..lurker, patience: 0.0 })
  session.chat.time_out(0, Int.max_value())
  while session.departures.is_empty() { _ = session.run(1) }
  viewer = each(0, 1)
  session.chat.warn(viewer)
  expect session.chat.actions()[1].measure == :warning(viewer) and session.run(30).is_empty()
}

test "warning an offender twice changes no more than warning them once" (seed: u64) {
  var once = Session.mixed(seed, 15), twice = copy once
  for _ in 0..120 {
    once.storm()
    twice.storm()
    for message in once.messages.filter(message => message.tick == once.now) {
      if message.tone is not :jab | :retort { continue }

      once.chat.warn(message.author)
      for _ in 0..2 { twice.chat.warn(message.author) }
    }
  }

  expect twice.transcript() == once.transcript() and twice.departures == once.departures
}
