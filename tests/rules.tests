// Tries the rules in NOTES.md on generated sessions, judging only by what an app would see.

import random
import /sim/ending { Ending }
import /sim/event { Event, EventKind }
import /sim/fixtures { lurker }
import /sim/flare_ups { FlareUp }
import /sim/room { Action, Message }
import /sim/temperament { Temperament }
import ./session { Session }

type Few = Int where 0 <= it <= 40

type Step =
  | wait(Few)
  | slow_mode(Few)
  | warn(Few)
  | time_out(Few, Few)
  | ban(Few)
  | delete(Few)
  | join
  | catch_up
  | event(EventKind)
  | catchphrase

const loudmouth = Temperament {
  chattiness: 1.0,
  excitability: 1.0,
  curiosity: 1.0,
  helpfulness: 0.5,
  temper: 1.0,
  patience: 0.2,
  mimicry: 1.0,
}

// A penalty picks a recent message, since that's where the action is.
fn take_step(edit session: Session, step: Step) {
  match step {
    :wait(ticks) => _ = session.run(ticks)
    :slow_mode(gap) => session.chat.set_slow_mode(gap)
    :warn(back) => session.chat.warn(recent(session, back).author)
    :time_out(back, ticks) => session.chat.time_out(recent(session, back).author, ticks + 1)
    :ban(back) => session.chat.time_out(recent(session, back).author, 1_000_000)
    :delete(back) => session.chat.delete(recent(session, back).id) catch :already_deleted {}
    :join => session.join(1, loudmouth)
    :catch_up => session.catch_up(3, loudmouth)
    :event(kind) => session.announce(kind)
    :catchphrase => session.announce(:highlight, "soup time")
  }
}

fn recent(session: Session, back: Int) -> Message {
  session.messages[session.messages.size - 1 - back % 5]
}

fn play(seed: u64, steps: [Step]) -> Session {
  var session = Session.mixed(seed, 10)
  session.join(15, loudmouth)
  session.announce(:controversy)
  while session.messages.size < 5 { _ = session.run(1) }
  for step in steps { take_step(edit session, step) }
  _ = session.run(30)
  session
}

fn slow_mode_at(actions: [Action], tick: Int) -> Int {
  var gap = 0
  for action in actions {
    if action.tick < tick and action.measure is :slow_mode(set) { gap = set }
  }

  gap
}

test "nobody posts during a timeout, or sooner than slow mode allows" (
  seed: u64,
  steps: List<Step>,
) {
  session = play(seed, steps)
  actions = session.chat.actions()
  var last_posts = Map<Int, Int>()
  for message in session.messages {
    for action in actions {
      if action.measure is :timeout(timeout) and timeout.viewer == message.author {
        expect not action.tick < message.tick <= action.tick + timeout.ticks
      }
    }

    if last_posts.get(message.author) is some(last) {
      expect message.tick - last >= max(1, slow_mode_at(actions, message.tick))
    }

    last_posts[message.author] = message.tick
  }
}

test "a reply's author saw what it replies to before that was deleted" (
  seed: u64,
  steps: List<Step>,
) {
  session = play(seed, steps)
  actions = session.chat.actions()
  for message in session.messages {
    :reply(sighting) = message.cause else continue
    parent = session.messages[sighting.message]
    expect parent.tick < sighting.tick < message.tick
    expect message.addressee == parent.author and message.author != parent.author
    for action in actions {
      if action.measure == :deletion(parent.id) { expect sighting.tick <= action.tick }
    }
  }
}

test "if every message is deleted at once, nobody replies to any" (seed: u64) {
  var session = Session.new(seed)
  session.join(20, loudmouth)
  session.announce(:controversy)
  for _ in 0..40 {
    for message in session.run(1) {
      expect message.cause is not :reply(_)
      session.chat.delete(message.id)
    }
  }
}

// This trusts nothing that the library says about who saw what.
test "a viewer whose messages are all deleted at once might as well be silent" (seed: u64) {
  censored = heard_beside(seed, Temperament { ..loudmouth, patience: 1.0 })
  expect censored == heard_beside(seed, lurker)
}

// Deletes each of one viewer's messages at once, and returns who else said what, and when.
fn heard_beside(seed: u64, temperament: Temperament) -> List<(Int, Int, Text)> {
  var session = Session.mixed(seed, 12), heard = List<(Int, Int, Text)>()
  session.join(1, temperament)
  session.announce(:controversy, "soup time")
  for _ in 0..150 {
    for message in session.run(1) {
      if message.author == 12 {
        session.chat.delete(message.id)
      } else {
        heard.push((message.tick, message.author, message.text))
      }
    }
  }

  heard
}

test "a viewer who has left never posts or leaves again" (seed: u64, steps: List<Step>) {
  var session = play(seed, steps)
  session.chat.set_slow_mode(100)  // This drives many away.
  _ = session.run(200)
  session.chat.set_slow_mode(0)
  session.announce(:highlight)
  _ = session.run(20)

  for (tick, departure) in session.departures {
    expect session.departures.count(((_, other)) => other.viewer == departure.viewer) == 1
    expect session.messages.all(
      message => message.author != departure.viewer or message.tick <= tick
    )
  }
}

// Follows a message's replies back to the one that replies to nothing.
fn origin(messages: [Message], message: Message) -> Message {
  if message.cause is :reply(sighting) {
    origin(messages, messages[sighting.message])
  } else {
    message
  }
}

// Returns each flare-up's messages, as NOTES.md defines them.
fn plain_flare_ups(messages: [Message]) -> List<List<Message>> {
  origins = messages.map(message => origin(messages, message))
  var found = List<List<Message>>()
  for first in messages {
    family = messages.filter(message => {
      if first.cause is :whim {
        origins[message.id].id == first.id
      } else {
        origins[message.id].cause == first.cause
      }
    })

    is_big =
      family.size >= 8 or family.count(message => message.tone is :jab | :retort | :complaint) >= 2
    if is_big and family[0] == first { found.push(family) }
  }

  found
}

test "a flare-up has all that followed from its spark, under what provoked it" (
  seed: u64,
  steps: List<Step>,
) {
  session = play(seed, steps.first_items(12))
  flare_ups = session.chat.flare_ups()
  actions = session.chat.actions()
  expect flare_ups.map(found => found.posts.map(post => post.message))
    == plain_flare_ups(session.messages)

  for found in flare_ups {
    heated = found.posts.count(post => post.message.tone is :jab | :retort | :complaint)
    expect (found.kind is :squabble) == (4 * heated >= found.posts.size)
    for post in found.posts {
      expect post.fate.deletion
        == actions.find_where(action => action.measure == :deletion(post.message.id))
      if post.message.cause is :reply(sighting) {
        expect post.parent is some(parent) and found.posts[parent].message.id == sighting.message
      } else {
        expect post.parent is none and post.message.cause == found.spark
      }
    }
  }
}

test "a flare-up that's over never grows, or ends another way" (seed: u64, steps: List<Step>) {
  var session = play(seed, [])
  for step in steps.first_items(12) {
    over = session.chat.flare_ups().filter(found => found.ending is not :still_going)
    take_step(edit session, step)
    later = session.chat.flare_ups().map(found => outline(found))
    expect over.all(found => later.has(outline(found)))
  }
}

test "a flare-up that's over stays so at every tick, whatever the moderator does" (seed: u64) {
  has_latecomers = each(false, true)
  var session = Session.mixed(seed, 15), rng = random.new(seed), over = List<(List<Int>, Ending)>()
  for _ in 0..150 {
    session.storm()
    if has_latecomers and rng.chance(0.2) { session.catch_up(1, loudmouth) }
    session.meddle(edit rng)
    later = session.chat.flare_ups()
      .filter(found => found.ending is not :still_going)
      .map(found => outline(found))
    expect over.all(found => later.has(found))
    over = later
  }
}

// Leaves out the posts' fates, since a message can be deleted at any time.
fn outline(found: FlareUp) -> (List<Int>, Ending) {
  (found.posts.map(post => Int(post.message.id)), found.ending)
}

test "a replay gives the same chat, and another seed doesn't" (seed: u64, steps: List<Step>) {
  first = play(seed, steps)
  again = play(seed, steps)
  expect again.messages == first.messages and again.departures == first.departures
  expect again.chat.flare_ups() == first.chat.flare_ups()
  expect play(seed +% 1, steps).messages != first.messages
}

test "between two ticks, it doesn't matter whether an event or an action came first" (seed: u64) {
  var one = play(seed, []), other = copy one
  one.announce(:blunder)
  one.chat.time_out(recent(one, 0).author, 5)
  other.chat.time_out(recent(other, 0).author, 5)
  other.announce(:blunder)
  expect one.run(40) == other.run(40)
}

// The log has only an action's tick, so a replay can't know which came first.
test "between two ticks, it doesn't matter when a viewer joins" (seed: u64, step: Step) {
  if step is :wait(_) { return }

  // The order of two kinds of join does matter, as it decides who gets which id.
  arrival = each(Step.join, :catch_up)
  if step is :join | :catch_up and step != arrival { return }

  var one = play(seed, []), other = copy one
  for _ in 0..5 { take_step(edit one, arrival) }
  take_step(edit one, step)
  take_step(edit other, step)
  for _ in 0..5 { take_step(edit other, arrival) }
  expect one.run(40) == other.run(40) and one.chat.flare_ups() == other.chat.flare_ups()
}

test "an action that changes nobody's right to post changes nothing in the chat" (seed: u64) {
  var plain = Session.mixed(seed, 15), fussy = copy plain, rng = random.new(seed)
  for _ in 0..120 {
    var same_rng = copy rng
    plain.storm()
    plain.meddle(edit same_rng)
    fussy.storm()
    fussy.meddle(edit rng)
    restate(edit fussy, plain.chat.actions(), edit rng)
  }

  expect fussy.transcript() == plain.transcript() and fussy.departures == plain.departures
}

// Sets slow mode to what it is, and gives each viewer in a timeout another that ends no later.
fn restate(edit session: Session, actions: [Action], edit rng: random.Rng) {
  session.chat.set_slow_mode(slow_mode_at(actions, session.now + 1))
  for action in actions {
    :timeout(timeout) = action.measure else continue
    left = action.tick + timeout.ticks - session.now
    if left > 0 { session.chat.time_out(timeout.viewer, rng.between(1, left)) }
  }
}

test "a slow mode that's replaced before the next tick moves nobody" (seed: u64) {
  var plain = Session.mixed(seed, 15), fussy = copy plain
  var rng = random.stream(seed, 1), whim = random.stream(seed, 2)
  for _ in 0..120 {
    plain.storm()
    fussy.storm()

    // The extra settings come before the other actions, after them, or both.
    var same_rng = copy rng
    plain.meddle(edit same_rng)
    while whim.chance(0.3) { fussy.chat.set_slow_mode(whim.below(40)) }
    fussy.meddle(edit rng)
    while whim.chance(0.3) { fussy.chat.set_slow_mode(whim.below(40)) }
    fussy.chat.set_slow_mode(slow_mode_at(plain.chat.actions(), plain.now + 1))
  }

  expect fussy.transcript() == plain.transcript() and fussy.departures == plain.departures
  (one, other) = (fussy.chat.tick(), plain.chat.tick())
  expect (one.excitement, one.anger, one.frustration)
    == (other.excitement, other.anger, other.frustration)
}

test "events of no strength change nothing in the chat" (seed: u64, kind: EventKind) {
  var plain = Session.mixed(seed, 15), padded = copy plain, rng = random.new(seed)
  for tick in 0..150 {
    if tick % 70 == 10 {
      plain.announce(kind, "soup time")
      padded.announce(kind, "soup time")
    }

    if rng.chance(0.1) {
      _ = padded.chat.announce(Event { kind, topic: "a typo", strength: 0.0, catchphrase: "psst" })
    }

    _ = plain.run(1)
    _ = padded.run(1)
  }

  expect padded.transcript() == plain.transcript() and padded.departures == plain.departures
}

test "a viewer is accepted just if each of their traits is from 0 to 1" {
  (level, is_valid) =
    each((0.0, true), (1.0, true), (-0.1, false), (1.1, false), (0.0 / 0.0, false))
  temperament = each(
    Temperament { ..lurker, chattiness: level },
    Temperament { ..lurker, excitability: level },
    Temperament { ..lurker, curiosity: level },
    Temperament { ..lurker, helpfulness: level },
    Temperament { ..lurker, temper: level },
    Temperament { ..lurker, patience: level },
    Temperament { ..lurker, mimicry: level },
  )
  var session = Session.mixed(1, 2)
  if is_valid {
    expect session.chat.join("new", temperament) == 2
    expect session.chat.catch_up("late", temperament) == 3
  } else {
    expect session.chat.join("new", temperament) fails :bad_temperament
    expect session.chat.catch_up("late", temperament) fails :bad_temperament
  }
}

test "once the stream has ended, every call that would change it is refused" (
  seed: u64,
  steps: List<Step>,
  last: Step,
) {
  var session = play(seed, steps.first_items(6))
  take_step(edit session, last)  // The card doesn't list this yet.
  edit chat = session.chat
  (actions, card) = (chat.actions(), chat.report_card())
  chat.end()
  flare_ups = chat.flare_ups()

  expect chat.tick() fails :stream_ended
  expect chat.join("new", lurker) fails :stream_ended
  expect chat.catch_up("late", lurker) fails :stream_ended
  expect chat.announce(Event { kind: :blunder, topic: "", strength: 1.0 }) fails :stream_ended
  expect chat.set_slow_mode(5) fails :stream_ended
  expect chat.warn(0) fails :stream_ended
  expect chat.time_out(0, 5) fails :stream_ended
  expect chat.delete(0) fails :stream_ended
  expect chat.end() fails :stream_ended

  expect chat.actions() == actions and chat.report_card() == card and chat.flare_ups() == flare_ups
}

test "a call that's refused changes nothing" {
  var session = play(1, [])
  session.chat.delete(0)
  var untouched = copy session
  edit chat = session.chat

  bad = each(-0.1, 1.1, 0.0 / 0.0)
  expect chat.join("odd", Temperament { ..lurker, temper: bad }) fails :bad_temperament
  expect chat.announce(Event { kind: :blunder, topic: "", strength: bad }) fails :bad_strength
  expect chat.set_slow_mode(-1) fails :bad_duration
  expect chat.time_out(0, 0) fails :bad_duration
  expect chat.time_out(-1, 5) fails :unknown_viewer
  expect chat.time_out(25, 5) fails :unknown_viewer
  expect chat.warn(-1) fails :unknown_viewer
  expect chat.warn(25) fails :unknown_viewer
  expect chat.delete(-1) fails :unknown_message
  expect chat.delete(untouched.messages.size) fails :unknown_message
  expect chat.delete(0) fails :already_deleted

  expect chat.actions() == untouched.chat.actions()
  expect session.run(50) == untouched.run(50)
}
