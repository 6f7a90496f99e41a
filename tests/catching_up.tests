import random
import /sim/fixtures { anyone, lurker, talker }
import /sim/temperament { Temperament }
import ./session { Session }

test "catching up before the first tick gives the same chat as an ordinary join" (seed: u64) {
  var ordinary = Session.new(seed), caught_up = Session.new(seed), rng = random.new(seed)
  for _ in 0..15 {
    temperament = anyone(edit rng)
    ordinary.join(1, temperament)
    caught_up.catch_up(1, temperament)
  }

  for _ in 0..100 {
    ordinary.storm()
    caught_up.storm()
  }

  expect caught_up.messages == ordinary.messages and caught_up.departures == ordinary.departures
}

test "catching up with a temper of 2 is refused, and changes nothing" {
  var session = Session.mixed(1, 15)
  _ = session.run(20)
  var untouched = copy session
  expect session.chat.catch_up("odd", Temperament { ..lurker, temper: 2.0 }) fails :bad_temperament
  expect session.chat.catch_up("next", talker) == 15
  expect untouched.chat.catch_up("next", talker) == 15
  expect session.run(100) == untouched.run(100)
}

test "catching up is in neither the log nor the report card" {
  var session = Session.mixed(1, 15)
  _ = session.run(20)
  session.catch_up(1, lurker)
  _ = session.run(1)
  expect session.chat.actions().is_empty() and session.chat.report_card().marks.is_empty()
}
