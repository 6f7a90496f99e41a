import /sim/fixtures { lurker }
import /sim/temperament { Temperament }
import ./session { Session }

const mimic = Temperament { ..lurker, mimicry: 1.0 }

// Returns a session in which viewers 0 to 19 heard a catchphrase on the stream, and the rest missed
// it.
fn with_latecomers(seed: u64) -> Session {
  var session = Session.new(seed)
  session.join(20, mimic)
  session.announce(:highlight, "soup time")
  _ = session.run(1)
  session.join(20, mimic)
  session
}

test "a catchphrase spreads to those who missed it, and then wears out" {
  var session = with_latecomers(u64(each(0..5)))
  early = session.run(120)
  expect early.all(message => message.text == "soup time")
  expect Set.of(early.map(message => message.author).filter(author => author >= 20)).size >= 10

  _ = session.run(300)
  expect session.run(120).size < early.size / 10
}

test "a catchphrase that's always deleted at once doesn't spread" {
  var session = with_latecomers(u64(each(0..5)))
  for _ in 0..120 {
    for message in session.run(1) {
      expect message.author < 20
      session.chat.delete(message.id)
    }
  }

  expect session.count(:catchphrase) > 0
}

test "a new catchphrase takes over from an old one" {
  var session = with_latecomers(1)
  _ = session.run(30)
  session.announce(:blunder, "oops all ladders")
  _ = session.run(30)
  later = session.run(30)
  expect not later.is_empty() and later.all(message => message.text == "oops all ladders")
}

test "nobody has a catchphrase until the stream gives them one" {
  var session = Session.new(1)
  session.join(20, mimic)
  session.announce(:highlight)
  expect session.run(100).is_empty()
}
