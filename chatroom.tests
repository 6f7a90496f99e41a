// Checks what a tick works out for itself: the topic, and the average feelings. The other tests
// that look inside a chat are in tests/inside/.

import ./tests/session { Session }

// Lets a scene put words in a viewer's mouth. Other tests can read a chat's fields, but only this
// file can write them.
pub fn edit_room(edit chat: Chat, change: fn(edit Room)) { change(edit chat.room) }

test "for 45 ticks after an event, it's what unprompted messages are about" {
  var session = Session.new(1)
  for event in 0..2 {
    _ = session.run(10)
    session.announce(:mystery)
    for tick in 1..=50 {
      _ = session.run(1)
      expect session.chat.current_topic() == if tick <= 45 { some(event) } else { none }
    }
  }
}

test "an update has the average feelings of those who are left, each from 0 to 1" (seed: u64) {
  var session = Session.mixed(seed, 15), rng = random.new(seed)
  for _ in 0..200 {
    session.storm()
    session.meddle(edit rng)
  }

  update = session.chat.tick()
  gone = session.departures.map(((_, departure)) => departure) + update.departures
  moods = session.chat.viewers
    .filter(viewer => not gone.any(departure => departure.viewer == viewer.id))
    .map(viewer => viewer.mood)
  expect update.present == moods.size
  expect is_mean(update.excitement, moods.map(mood => mood.excitement))
  expect is_mean(update.anger, moods.map(mood => mood.anger))
  expect is_mean(update.boredom, moods.map(mood => mood.boredom))
  expect is_mean(update.frustration, moods.map(mood => mood.frustration.level))
}

fn is_mean(mean: F64, feelings: [F64]) -> Bool {
  feelings.all(feeling => 0.0 <= feeling <= 1.0)
    and (mean * F64(feelings.size) - feelings.sum()).abs() < 1e-9
}
