fn room_of(viewers: Int) -> Room {
  var room = Room.new()
  for _ in 0..viewers { _ = room.admit() }
  room.advance()
  room
}

// Has a viewer post whenever they may for so many ticks, and returns the ticks at which they did.
fn Room.spam(edit self, viewer: ViewerId, ticks: Int) -> List<Tick> {
  var posted = List<Tick>()
  for _ in 0..ticks {
    @advance()
    if @obstacle(viewer) is none {
      @post(viewer, :chatter, "hi")
      posted.push(@now)
    }
  }

  posted
}

test "a timeout silences one viewer for exactly its length" {
  var room = room_of(2)
  room.time_out(0, 3)
  expect room.obstacle(0) == 0 and room.obstacle(1) is none
  expect room.spam(0, 5) == [5, 6]
}

test "of two timeouts, the one that ends later holds" {
  var room = room_of(1)
  (first, second) = each((4, 1), (1, 4))
  room.time_out(0, first)
  room.time_out(0, second)
  expect room.obstacle(0) == if first > second { 0 } else { 1 }
  expect room.spam(0, 5) == [6]
}

test "a timeout can be for ever" {
  var room = room_of(1)
  room.time_out(0, Int.max_value())
  expect room.spam(0, 100).is_empty()
}

test "slow mode spaces out posts until it's turned off" {
  var room = room_of(1)
  room.set_slow_mode(3)
  expect room.spam(0, 7) == [2, 5, 8]
  room.set_slow_mode(0)
  expect room.spam(0, 2) == [9, 10]
}

test "slow mode counts from a post that was made before it began" {
  var room = room_of(2)
  room.post(0, :chatter, "hi")
  room.set_slow_mode(4)
  expect room.obstacle(1) is none
  expect room.spam(0, 4) == [5]
}

test "a viewer who leaves is no longer present" {
  var room = room_of(2)
  room.leave(0)
  expect not room.is_present(0) and room.is_present(1) and not room.is_present(2)
}
