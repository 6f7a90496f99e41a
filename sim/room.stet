// The chat room's record and its rules: who may post, and when. It knows nothing of moods, so no
// change to how viewers behave can get around a moderator.

import ./tone { Tone }

// The first tick is 1. What happens between two ticks is dated with the earlier one.
pub type Tick = Size

// Each id is a position in a list that only grows.
pub type ViewerId = Size
pub type MessageId = Size
pub type ActionId = Size

pub data Message { id: MessageId, tick: Tick, author: ViewerId, tone: Tone, text: Text }

pub data Timeout { viewer: ViewerId, ticks: Int }
pub type Measure = slow_mode(Int) | timeout(Timeout)

// Something that the moderator did, after the tick `tick` and before the next.
pub data Action { tick: Tick, measure: Measure }

// The end of a timeout is wider than a Tick, since a ban is a timeout for the largest Int.
data Mute { through: i128, action: ActionId }
data SlowMode { gap: Int, action: ActionId }
data Seat { last_post: Tick? = none, mute: Mute? = none, left_at: Tick? = none }

pub type Room {
  pub readonly now: Tick = 0,
  pub readonly messages: List<Message> = [],
  pub readonly actions: List<Action> = [],
  seats: List<Seat> = [],
  slow_mode: SlowMode? = none,
}
  // A viewer never posts during a timeout.
  claim every action in @actions {
    if action.measure is :timeout(timeout) {
      every message in @messages {
        if message.author == timeout.viewer {
          not action.tick < message.tick <= action.tick + timeout.ticks
        }
      }
    }
  }
  // A viewer who has left never posts again.
  claim every message in @messages {
    message.author < @seats.size
      and if @seats[message.author].left_at is some(left) { message.tick <= left }
  }
  // The seats sum up the record, so that a post needn't search it.
  claim every id, message in @messages {
    message.id == id
      and message.author < @seats.size
      and @seats[message.author].last_post is some(last)
      and message.tick <= last
      and message.tick <= @now
  }
  claim every action in @actions {
    if action.measure is :timeout(timeout) {
      timeout.viewer < @seats.size
        and @seats[timeout.viewer].mute is some(mute)
        and action.tick + timeout.ticks <= mute.through
    }
  }

pub fn Room.new() -> Room { Room {} }

pub fn Room.advance(edit self) { @now += 1 }

// Counts those who have left too.
pub fn Room.viewer_count(self) -> Size { @seats.size }

pub fn Room.is_present(self, viewer: ViewerId) -> Bool {
  viewer < @seats.size and @seats[viewer].left_at is none
}

pub fn Room.admit(edit self) -> ViewerId {
  @seats.push(Seat {})
  @seats.size - 1
}

pub fn Room.leave(edit self, viewer: ViewerId) {
  require @is_present(viewer)

  @seats[viewer].left_at = @now
}

// The fewest ticks from one of a viewer's posts to their next. It's 0 without slow mode.
pub fn Room.gap(self) -> Int { @slow_mode?.gap else 0 }

// Returns the moderator's action that stops this viewer from posting now, if one does.
pub fn Room.obstacle(self, viewer: ViewerId) -> ActionId? {
  seat = @seats[viewer]
  if seat.mute is some(mute) and @now <= mute.through { return mute.action }

  slow_mode = try @slow_mode
  if @now - (try seat.last_post) < slow_mode.gap { slow_mode.action } else { none }
}

pub fn Room.post(edit self, author: ViewerId, tone: Tone, take text: Text) {
  proved require @is_present(author) and @obstacle(author) is none

  // A viewer never posts sooner than slow mode allows.
  claim every earlier in old @messages {
    if earlier.author == author { @now - earlier.tick >= @gap() }
  }

  @messages.push(Message { id: @messages.size, tick: @now, author, tone, text })
  @seats[author].last_post = @now
}

pub fn Room.set_slow_mode(edit self, gap: Int) {
  @slow_mode = SlowMode { gap, action: @actions.size }
  @actions.push(Action { tick: @now, measure: :slow_mode(gap) })
}

// Silences a viewer for the next `ticks` ticks, unless they're already silenced for longer.
pub fn Room.time_out(edit self, viewer: ViewerId, ticks: Int) {
  require viewer < @viewer_count()

  through = i128(@now) + ticks
  if not (@seats[viewer].mute is some(mute) and mute.through >= through) {
    @seats[viewer].mute = Mute { through, action: @actions.size }
  }

  @actions.push(Action { tick: @now, measure: :timeout(Timeout { viewer, ticks }) })
}
