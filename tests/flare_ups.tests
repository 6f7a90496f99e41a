import /sim/ending { Ending }
import /sim/fixtures { hothead, lurker, talker }
import /sim/temperament { Temperament }
import ./session { Session }

test "small talk is no flare-up" {
  var session = Session.new(1)
  session.join(30, talker)
  _ = session.run(100)
  expect session.chat.flare_ups().is_empty()
}

test "a highlight sparks a buzz" {
  var session = Session.new(1)
  session.join(30, Temperament { ..lurker, excitability: 0.6 })
  session.announce(:highlight)
  _ = session.run(30)
  found = session.chat.flare_ups()[0]
  expect found.kind is :buzz and found.spark == :event(0)
}

test "an unfair timeout sparks a squabble" {
  var session = Session.new(1)
  session.join(30, Temperament { ..talker, temper: 0.5 })
  for message in session.run(20) { session.chat.time_out(message.author, 5) }
  _ = session.run(30)
  expect session.chat.flare_ups()
    .any(found => found.kind is :squabble and found.spark is :action(_))
}

// Returns a session whose first event has just now grown into a squabble.
fn brawl(seed: Int) -> Session {
  var session = Session.new(u64(seed))
  session.join(30, hothead)
  session.announce(:controversy)
  while session.count(:retort) < 5 { _ = session.run(1) }
  session
}

fn ending_of_brawl(session: Session) -> Ending {
  found = session.chat.flare_ups().first_where(found => found.spark == :event(0))
  found?.ending else panic("the event sparked nothing")
}

test "timing everyone out ends a squabble, and a timeout gets the credit" {
  var session = brawl(each(0..5))
  expect ending_of_brawl(session) is :still_going
  for viewer in 0..30 { session.chat.time_out(viewer, 1000) }
  _ = session.run(30)
  expect ending_of_brawl(session) is :moderated(_)
}

test "deleting every message ends a squabble, and a deletion gets the credit" {
  var session = brawl(each(0..5))
  for message in copy session.messages { session.chat.delete(message.id) }
  for _ in 0..30 {
    for message in session.run(1) { session.chat.delete(message.id) }
  }

  expect ending_of_brawl(session) is :moderated(_)
}

test "slow mode can end a squabble, and gets the credit" {
  var session = brawl(each(0..5))
  session.chat.set_slow_mode(1000)
  _ = session.run(120)
  expect ending_of_brawl(session) == :moderated(0)
}

test "left alone, flare-ups fizzle, are calmed or lose a viewer, and no later action gets credit" {
  var session = Session.mixed(1, 20)
  for _ in 0..150 {
    session.join(2, Temperament { ..talker, temper: 0.6, helpfulness: 1.0, patience: 0.0 })
    session.announce(:controversy)
    _ = session.run(40)
  }

  over = session.chat.flare_ups().filter(found => found.ending is not :still_going)
  expect over.any(found => found.ending is :fizzled)
  expect over.any(found => found.ending is :calmed(_))
  expect over.any(found => found.ending is :walked_out(_))
  for found in over {
    if found.ending is :calmed(id) { expect session.messages[id].tone is :calming }
    if found.ending is :walked_out(id) {
      expect session.departures.any(((_, gone)) => gone.viewer == id)
    }

    for post in found.posts { session.chat.delete(post.message.id) }
  }

  expect session.chat.flare_ups().all(found => found.ending is not :moderated(_))
}

// Returns a session in which the event has drawn two jabs in the latest tick, and nothing else is
// to come of it. Lurkers are there to read them. Not every seed gives that, so it searches.
fn two_jabs(round: Int) -> Session {
  for seed in 1000 * round..1000 * (round + 1) {
    var session = Session.new(u64(seed))
    session.join(2, hothead)
    session.join(3, lurker)
    session.announce(:controversy)
    while session.messages.is_empty() and session.now < 5 { _ = session.run(1) }
    if session.messages.count(message => message.cause == :event(0)) == 2 { return session }
  }

  panic("no seed gives two jabs at once")
}

test "of two deletions between the same ticks, the later one gets the credit" {
  var session = two_jabs(each(0..20))
  session.chat.set_slow_mode(0)  // So that neither deletion is the first action.
  first = each(0, 1)
  session.chat.delete(first)
  expect ending_of_brawl(session) is :still_going
  session.chat.delete(1 - first)
  expect ending_of_brawl(session) is :still_going  // Nobody has looked yet.
  _ = session.run(7)
  expect ending_of_brawl(session) == :moderated(2)
}

test "deleting a message that everyone else has read gets no credit" {
  var session = two_jabs(each(0..20))
  for viewer in 0..2 { session.chat.time_out(viewer, 1000) }
  for _ in 0..8 {
    for post in session.chat.flare_ups()[0].posts {
      if post.fate.readers < 4 { continue }

      var late = copy session
      late.chat.delete(post.message.id)
      _ = late.run(20)
      expect ending_of_brawl(late) != :moderated(2)
    }

    _ = session.run(1)
  }
}
