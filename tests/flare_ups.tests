import /sim/fixtures { lurker, talker }
import /sim/temperament { Temperament }
import ./session { Session }

const hothead = Temperament { ..lurker, temper: 1.0 }

test "small talk is no flare-up" {
  var session = Session.new(1)
  session.join(30, talker)
  _ = session.run(100)
  expect session.chat.flare_ups().is_empty()
}

test "a highlight sparks a buzz" {
  var session = Session.new(1)
  session.join(30, Temperament { ..lurker, excitability: 0.6 })
  session.announce(:highlight)
  _ = session.run(30)
  found = session.chat.flare_ups()[0]
  expect found.kind is :buzz and found.spark == :event(0)
}

test "an unfair timeout sparks a squabble" {
  var session = Session.new(1)
  session.join(30, Temperament { ..talker, temper: 0.5 })
  for message in session.run(20) { session.chat.time_out(message.author, 5) }
  _ = session.run(30)
  expect session.chat.flare_ups()
    .any(found => found.kind is :squabble and found.spark is :action(_))
}
