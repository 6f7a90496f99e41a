import /sim/fixtures { lurker, talker }
import /sim/temperament { Temperament }
import ./session { Session }

const restless = Temperament { ..lurker, patience: 0.2 }

test "viewers drift away from a dull stream, and stay for a lively one" {
  var dull = Session.new(1), lively = Session.new(1)
  dull.join(20, restless)
  lively.join(20, restless)
  for _ in 0..20 {
    lively.announce(:highlight)
    _ = lively.run(30)
    _ = dull.run(30)
  }

  expect lively.departures.is_empty()
  expect dull.departures.size >= 15 and dull.departures.all(((_, gone)) => gone.reason is :bored)
  expect dull.chat.tick().present == 20 - dull.departures.size
}

test "a friendly chat slows the drift from a dull stream" {
  var silent = Session.new(1)
  silent.join(20, restless)
  var friendly = copy silent
  friendly.join(30, talker)
  _ = silent.run(600)
  _ = friendly.run(600)
  expect 2 * friendly.departures.size < silent.departures.size
}

test "a brawl drives the gentle away" {
  var session = Session.new(1)
  session.join(20, restless)
  session.join(15, Temperament { ..talker, temper: 1.0 })
  for _ in 0..10 {
    session.announce(:controversy)
    _ = session.run(30)
  }

  expect session.departures.size >= 10
  expect session.departures.all(((_, gone)) => gone.reason is :frustrated)
}

test "a question that's ignored is frustrating, and one that's answered is less so" {
  var ignored = Session.new(1), helped = Session.new(1)
  ignored.join(15, Temperament { ..lurker, curiosity: 1.0 })
  helped.join(15, Temperament { ..lurker, curiosity: 1.0, helpfulness: 1.0 })
  for _ in 0..5 {
    ignored.announce(:mystery)
    helped.announce(:mystery)
    _ = ignored.run(30)
    _ = helped.run(30)
  }

  expect ignored.chat.tick().frustration > 1.5 * helped.chat.tick().frustration
}

test "a chat that everyone has left is calm and empty" {
  var session = Session.new(1)
  session.join(3, restless)
  _ = session.run(2000)
  update = session.chat.tick()
  expect update.present == 0 and update.boredom == 0.0
}
