import random
import /sim/fixtures { anyone, hothead, lurker, talker }
import /sim/flare_ups { FlareUp }
import /sim/temperament { Temperament }
import ./session { Session }

test "catching up before the first tick gives the same chat as an ordinary join" (seed: u64) {
  var ordinary = Session.new(seed), caught_up = Session.new(seed), rng = random.new(seed)
  for _ in 0..15 {
    temperament = anyone(edit rng)
    ordinary.join(1, temperament)
    caught_up.catch_up(1, temperament)
  }

  for _ in 0..100 {
    ordinary.storm()
    caught_up.storm()
  }

  expect caught_up.messages == ordinary.messages and caught_up.departures == ordinary.departures
}

test "catching up with a temper of 2 is refused, and changes nothing" {
  var session = Session.mixed(1, 15)
  _ = session.run(20)
  var untouched = copy session
  expect session.chat.catch_up("odd", Temperament { ..lurker, temper: 2.0 }) fails :bad_temperament
  expect session.chat.catch_up("next", talker) == 15
  expect untouched.chat.catch_up("next", talker) == 15
  expect session.run(100) == untouched.run(100)
}

test "catching up is in neither the log nor the report card" {
  var session = Session.mixed(1, 15)
  _ = session.run(20)
  session.catch_up(1, lurker)
  _ = session.run(1)
  expect session.chat.actions().is_empty() and session.chat.report_card().marks.is_empty()
}

// Returns a small audience just as an event may start a squabble.
fn tiff(seed: Int) -> Session {
  var session = Session.new(u64(seed))
  session.join(4, hothead)
  session.announce(:controversy)
  session
}

fn squabble_in(session: Session) -> FlareUp? {
  session.chat.flare_ups().first_where(found => found.spark == :event(0))
}

test "latecomers can revive a squabble that has died down, but not one that's reported as over" {
  var revived = 0, over = 0
  for seed in 0..10 {
    var session = tiff(seed), undisturbed = copy session
    _ = undisturbed.run(200)
    whole = squabble_in(undisturbed) else continue
    for _ in 0..100 {
      _ = session.run(1)
      found = squabble_in(session) else continue
      var crowded = copy session
      crowded.catch_up(10, hothead)
      _ = crowded.run(6)
      later = squabble_in(crowded) else panic("the squabble is gone")
      if found.ending is not :still_going {
        expect later == found
        over += 1
      } else if found.posts.size == whole.posts.size and later.posts.size > whole.posts.size {
        revived += 1
      }
    }
  }

  expect revived > 0 and over > 0
}

test "it doesn't matter whether a deletion comes just before a viewer catches up or just after" {
  var session = tiff(each(0..10))
  for _ in 0..100 {
    _ = session.run(1)
    var one = copy session, other = copy session
    one.catch_up(1, hothead)
    for message in session.messages {
      one.chat.delete(message.id)
      other.chat.delete(message.id)
    }

    other.catch_up(1, hothead)
    expect one.run(6) == other.run(6) and one.chat.flare_ups() == other.chat.flare_ups()
  }
}

test "no latecomer reacts to an event or an action that an ordinary newcomer would miss" (
  seed: u64,
) {
  var session = Session.mixed(seed, 15), rng = random.new(seed), joined_at = Map<Int, Int>()
  for _ in 0..150 {
    session.storm()
    session.meddle(edit rng)
    if rng.chance(0.2) {
      joined_at[session.viewers] = session.now
      session.catch_up(1, hothead)
    }
  }

  actions = session.chat.actions()
  for message in session.messages {
    joined = joined_at.get(message.author) else continue
    if message.cause is :action(id) { expect actions[id].tick >= joined }

    // A storm has an event every 40 ticks.
    if message.cause is :event(id) { expect 40 * id >= joined }
  }
}
