fn room_of(viewers: Int) -> Room {
  var room = Room.new()
  for _ in 0..viewers { _ = room.admit() }
  room.advance()
  room
}

fn Room.say(edit self, viewer: ViewerId, cause: Cause = :whim) {
  @post(viewer, Intent { tone: :chatter, cause, topic: none }, "hi")
}

fn Room.seen_by(edit self, viewer: ViewerId) -> List<MessageId> {
  @glance(viewer).map(sighting => sighting.message)
}

// Has a viewer post whenever they may for so many ticks, and returns the ticks at which they did.
fn Room.spam(edit self, viewer: ViewerId, ticks: Int) -> List<Tick> {
  var posted = List<Tick>()
  for _ in 0..ticks {
    @advance()
    if @obstacle(viewer) is none {
      @say(viewer)
      posted.push(@now)
    }
  }

  posted
}

test "a timeout silences one viewer for exactly its length" {
  var room = room_of(2)
  room.time_out(0, 3)
  expect room.obstacle(0) == 0 and room.obstacle(1) is none
  expect room.spam(0, 5) == [5, 6]
}

test "of two timeouts, the one that ends later holds" {
  var room = room_of(1)
  (first, second) = each((4, 1), (1, 4))
  room.time_out(0, first)
  room.time_out(0, second)
  expect room.obstacle(0) == if first > second { 0 } else { 1 }
  expect room.spam(0, 5) == [6]
}

test "a timeout can be for ever" {
  var room = room_of(1)
  room.time_out(0, Int.max_value())
  expect room.spam(0, 100).is_empty()
}

test "slow mode spaces out posts until it's turned off" {
  var room = room_of(1)
  room.set_slow_mode(3)
  expect room.spam(0, 7) == [2, 5, 8]
  room.set_slow_mode(0)
  expect room.spam(0, 2) == [9, 10]
}

test "slow mode counts from a post that was made before it began" {
  var room = room_of(2)
  room.say(0)
  room.set_slow_mode(4)
  expect room.obstacle(1) is none
  expect room.spam(0, 4) == [5]
}

test "a viewer who leaves is no longer present" {
  var room = room_of(2)
  room.leave(0)
  expect not room.is_present(0) and room.is_present(1) and not room.is_present(2)
}

test "a message is shown once, from the next tick on, and not to its author" {
  var room = room_of(2)
  room.say(0)
  expect room.seen_by(1).is_empty()
  room.advance()
  expect room.seen_by(0).is_empty()
  expect room.glance(1) == [Sighting { message: 0, tick: 2 }]
  expect room.seen_by(1).is_empty()
  expect room.fates[0].readers == 1
}

test "a deleted message is shown to nobody else, but who saw it may still reply" {
  var room = room_of(3)
  room.say(0)
  room.advance()
  sighting = room.glance(1)[0]
  room.delete(0)
  room.advance()
  expect room.seen_by(2).is_empty()
  room.say(1, :reply(sighting))
  expect room.messages[1].addressee == 0
  expect room.fates[0] == Fate { readers: 1, deletion: 0, was_hidden: true }
}

test "a newcomer sees nothing from before they came" {
  var room = room_of(1)
  room.say(0)
  newcomer = room.admit()
  expect room.seen_by(newcomer).is_empty()
  room.advance()
  room.say(0)
  room.advance()
  expect room.seen_by(newcomer) == [1]
}

test "in a flood, a viewer sees the latest windowful and the replies to them" {
  var room = room_of(2)
  room.say(0)
  room.advance()
  sighting = room.glance(1)[0]
  room.say(1, :reply(sighting))
  _ = room.spam(1, 50)
  room.advance()
  expect room.seen_by(0) == [1] + List.filled_by(20, at => 32 + at)
}

type Someone = Int where 0 <= it <= 2
type Burst = Int where 1 <= it <= 20
type Move = say(Someone, Burst) | reply(Someone) | glance(Someone) | leave(Someone) | delete | admit
type Moves = List<Move> where it.size <= 16

fn Room.make(edit self, move: Move) {
  @advance()
  match move {
    :say(viewer, count) => if @is_present(viewer) { _ = @spam(viewer, count) }
    :reply(viewer) => if @is_present(viewer) and @glance(viewer).last() is some(sighting) {
      @say(viewer, :reply(sighting))
    }
    :glance(viewer) => _ = @glance(viewer)
    :leave(viewer) => if @is_present(viewer) { @leave(viewer) }
    :delete => if @fates.find_last_where(fate => fate.deletion is none) is some(id) { @delete(id) }
    :admit => _ = @admit()
  }
}

test "a message awaits a glance just if the next glances show it, or miss it" (moves: Moves) {
  var room = room_of(3)
  for move in moves {
    room.make(move)
    var next = copy room, shown = Set<MessageId>()
    next.advance()
    for viewer in 0..next.viewer_count() {
      if next.is_present(viewer) { shown.extend(next.seen_by(viewer)) }
    }

    for id, fate in room.fates {
      expect shown.has(id) == (room.awaits_glance(id) and fate.deletion is none)
      expect next.fates[id].was_hidden
        == (fate.was_hidden or room.awaits_glance(id) and fate.deletion is not none)
    }
  }
}
