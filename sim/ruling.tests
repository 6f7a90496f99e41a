import ./room { Intent }
import ./tone { Tone }

// Returns a room in which viewer 0 has just chatted, and viewer 1 has just posted message 1.
fn room_after(tone: Tone) -> Room {
  var room = Room.new()
  room.advance()
  for said in [Tone.chatter, tone] {
    room.post(room.admit(), Intent { tone: said, cause: :whim, topic: none }, "")
  }

  room
}

fn Room.wait(edit self, ticks: Int) {
  for _ in 0..ticks { @advance() }
}

// Rules on the latest action and then advances, as a chat's tick does, but as if nobody had a
// strike.
fn Room.rule(edit self, answered_by: Map<MessageId, ActionId> = Map()) -> Ruling {
  ruling = of(self, @actions.size - 1, [], answered_by)
  @advance()
  ruling
}

fn Room.deserves_timeout(edit self, viewer: ViewerId) -> Bool {
  @time_out(viewer, 30)
  :penalty(penalty) = @rule() else panic("a timeout is a penalty")
  expect penalty.target == viewer and penalty.sanction == :timeout(30)
  penalty.verdict is not :undeserved
}

test "only a jab or a retort deserves deletion, however old it is" {
  tone = each(Tone.all)
  var room = room_after(tone)
  room.wait(each(0, 1000))
  room.delete(1)
  :penalty(penalty) = room.rule() else panic("a deletion is a penalty")
  expect penalty.target == 1 and penalty.sanction == :deletion(1)
  expect penalty.verdict == if tone is :jab | :retort { :fair } else { :undeserved }
}

test "only a jab or a retort deserves a timeout, and only for its author" {
  tone = each(Tone.all)
  var room = room_after(tone)
  if each(false, true) { room.delete(1) }
  expect room.deserves_timeout(1) == (tone is :jab | :retort)
  expect not room.deserves_timeout(0)
}

test "a timeout is deserved for a jab in the last 120 ticks" {
  var room = room_after(:jab)
  (ticks_since, is_deserved) = each((0, true), (119, true), (120, false))
  room.wait(ticks_since)
  expect room.deserves_timeout(1) == is_deserved
}

test "a timeout answers each of its target's jabs in the last 120 ticks" {
  var room = room_after(:jab)
  room.advance()
  room.post(1, Intent { tone: :jab, cause: :whim, topic: none }, "")
  (ticks_since, answers) = each((118, [1, 2]), (119, [2]), (120, []))
  room.wait(ticks_since)
  room.time_out(1, 30)
  expect room.rule() is :penalty(penalty) and penalty.answers == answers
}

test "a timeout for a jab that's been answered is deserved, but answers nothing" {
  var room = room_after(:jab)
  for ticks in [30, 60] {
    room.time_out(1, ticks)
    room.advance()
  }

  :penalty(penalty) = room.rule(Map.of_pairs([(1, 0)])) else panic("a timeout is a penalty")
  expect penalty.verdict is :repeat and penalty.answers.is_empty()
}

test "a warning is deserved just when a timeout would be, and answers the same messages" {
  var warned = room_after(each(Tone.all))
  warned.wait(each(0, 119, 120))
  var silenced = copy warned
  target = each(0, 1)
  warned.warn(target)
  silenced.time_out(target, 30)
  :penalty(timeout) = silenced.rule() else panic("a timeout is a penalty")
  expect warned.rule() == :penalty(Penalty { ..timeout, sanction: :warning })
}

test "slow mode is judged against the one in the tick before" {
  (gaps, expected) = each(
    (List.filled(1, 1), Ruling.no_change),
    ([2], :slowed(2)),
    ([10, 10], :no_change),
    ([10, 11], :slowed(11)),
    ([10, 9], :sped_up(9)),
    ([10, 1], :sped_up(1)),
    ([1, 0], :no_change),
    ([20, 5, 10], :slowed(10)),
  )
  var room = room_after(:jab)
  for gap in gaps {
    room.advance()
    room.time_out(0, 50)
    if each(false, true) { room.set_slow_mode(15) }  // This is never in force.
    room.set_slow_mode(gap)
  }

  expect room.rule() == expected
}

test "slow mode is unjudged, and a timeout that adds nothing is outlasted, deserved or not" {
  var room = room_after(each(Tone.jab, :chatter))
  room.set_slow_mode(each(0, 10))
  expect room.rule().verdict() is :unjudged
  for ticks in [60, 30] { room.time_out(1, ticks) }
  expect room.rule().verdict() is :outlasted
}
