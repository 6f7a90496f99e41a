// The chat room's record and its rules: who may post, and who sees what. It knows nothing of moods,
// so no change to how viewers behave can get around a moderator.

import ./tone { Tone }

// The first tick is 1. What happens between two ticks is dated with the earlier one.
pub type Tick = Size

// Each id is a position in a list that only grows.
pub type ViewerId = Size
pub type MessageId = Size
pub type ActionId = Size
pub type EventId = Size

// A viewer saw this message at this tick.
pub data Sighting { message: MessageId, tick: Tick }

// What provoked a message: nothing, the stream, the moderator, or a message that its author saw.
pub type Cause = whim | event(EventId) | action(ActionId) | reply(Sighting)

// What a viewer means to say. Its topic is a stream event, or none for the stream as a whole. A
// catchphrase's topic is the event that it came from.
pub data Intent { tone: Tone, cause: Cause, topic: EventId? }

pub data Message {
  id: MessageId,
  tick: Tick,
  author: ViewerId,
  // The author of the message that this replies to.
  addressee: ViewerId?,
  tone: Tone,
  cause: Cause,
  topic: EventId?,
  text: Text,
}

// What has become of a message since it was posted.
pub data Fate {
  readers: Size = 0,
  deletion: ActionId? = none,
  // Someone who was there when it was posted would have been shown it, but for its deletion.
  was_hidden: Bool = false,
}

pub data Timeout { viewer: ViewerId, ticks: Int }
pub type Measure = slow_mode(Int) | timeout(Timeout) | deletion(MessageId) | warning(ViewerId)

// Something that the moderator did, after the tick `tick` and before the next.
pub data Action { tick: Tick, measure: Measure }

// The end of a timeout is wider than a Tick, since a ban is a timeout for the largest Int.
data Mute { through: i128, action: ActionId }
data SlowMode { gap: Int, action: ActionId }

pub type Arrival = ordinary | catching_up

data Seat {
  joined_at: Tick,
  first_unread: MessageId,
  last_post: Tick? = none,
  mute: Mute? = none,
  left_at: Tick? = none,
}

// How many messages fit in a viewer's window. Older ones scroll past unseen.
const window_size = 20

// A viewer who catches up sees messages from this many of the latest ticks.
const backlog_lifetime = 30

pub type Room {
  pub readonly now: Tick = 0,
  pub readonly messages: List<Message> = [],
  pub readonly fates: List<Fate> = [],
  pub readonly actions: List<Action> = [],
  seats: List<Seat> = [],
  slow_mode: SlowMode? = none,
  // All that `glance` has ever shown, and to whom.
  shown: ProofOnly<List<(ViewerId, Sighting)>> = proof_only([]),
}
  // A viewer never posts during a timeout.
  claim every action in @actions {
    if action.measure is :timeout(timeout) {
      every message in @messages {
        if message.author == timeout.viewer {
          not action.tick < message.tick <= action.tick + timeout.ticks
        }
      }
    }
  }
  // A deleted message provokes only viewers who had already seen it: a reply's author was shown
  // what they reply to, and nobody is shown a message after it's deleted.
  claim every message in @messages {
    if message.cause is :reply(sighting) { @shown.has((message.author, sighting)) }
  }
  claim every action in @actions {
    if action.measure is :deletion(deleted) {
      every (_, sighting) in @shown {
        if sighting.message == deleted { sighting.tick <= action.tick }
      }
    }
  }
  // Nor does anyone complain of a penalty who never saw the message or the target.
  claim every message in @messages {
    if message.cause is :action(action) { @concerns(message.author, action) }
  }
  claim every (_, sighting) in @shown { sighting.tick <= @now }
  claim every method except [glance] { @shown == old @shown }
  // Nobody is shown a message from before the 30 ticks before they joined, and what they've been
  // shown is never unread again.
  claim every (viewer, sighting) in @shown {
    viewer < @seats.size
      and sighting.message < @seats[viewer].first_unread <= @messages.size
      and @messages[sighting.message].tick > @seats[viewer].joined_at - 30
  }
  claim every seat in @seats {
    seat.joined_at <= @now
      and seat.first_unread <= @messages.size
      and every id, message in @messages {
        if id >= seat.first_unread { message.tick > seat.joined_at - 30 }
      }
  }
  // A viewer who has left never posts again.
  claim every message in @messages {
    message.author < @seats.size
      and if @seats[message.author].left_at is some(left) { message.tick <= left }
  }
  // The messages are in order of time, so they can be searched by tick.
  claim every later, message in @messages {
    every earlier, other in @messages {
      if earlier < later { other.tick <= message.tick }
    }
  }
  // The seats and fates sum up the record, so that a post or a glance needn't search it.
  claim every id, message in @messages {
    message.id == id
      and message.author < @seats.size
      and @seats[message.author].last_post is some(last)
      and message.tick <= last
      and message.tick <= @now
  }
  claim every id, action in @actions {
    if action.measure is :timeout(timeout) {
      timeout.viewer < @seats.size
        and @seats[timeout.viewer].mute is some(mute)
        and action.tick + timeout.ticks <= mute.through
        and if id < mute.action { action.tick + timeout.ticks < mute.through }
    }
  }
  claim every viewer, seat in @seats {
    if seat.mute is some(mute) {
      @actions.get(mute.action) is some(action)
        and action.measure is :timeout(timeout)
        and timeout.viewer == viewer
        and mute.through == action.tick + timeout.ticks
    }
  }
  claim every viewer, seat in @seats {
    if seat.last_post is some(last) {
      any message in @messages { message.author == viewer and message.tick == last }
    }
  }
  claim if @slow_mode is some(slow_mode) {
    @actions.get(slow_mode.action) is some(action) and action.measure == :slow_mode(slow_mode.gap)
  }
  claim every id, action in @actions {
    if action.measure is :slow_mode(_) { @slow_mode is some(slow_mode) and id <= slow_mode.action }
  }
  claim @fates.size == @messages.size
  claim every id, fate in @fates {
    if fate.deletion is some(action) { @actions.get(action)?.measure == :deletion(id) }
  }
  claim every action in @actions {
    if action.measure is :deletion(deleted) {
      deleted < @fates.size and @fates[deleted].deletion is not none
    }
  }

pub fn Room.new() -> Room { Room {} }

pub fn Room.advance(edit self) { @now += 1 }

// Counts those who have left too.
pub fn Room.viewer_count(self) -> Size { @seats.size }

pub fn Room.present_count(self) -> Size { @seats.count(seat => seat.left_at is none) }

pub fn Room.is_present(self, viewer: ViewerId) -> Bool {
  viewer < @seats.size and @seats[viewer].left_at is none
}

pub fn Room.joined_at(self, viewer: ViewerId) -> Tick { @seats[viewer].joined_at }

// A newcomer doesn't see what was posted before they came, unless they catch up on it.
pub fn Room.admit(edit self, arrival: Arrival = :ordinary) -> ViewerId {
  claim every id, message in @messages {
    (id >= @seats[result].first_unread) == (arrival is :catching_up and message.tick > @now - 30)
  }

  first_unread = match arrival {
    :ordinary => @messages.size
    :catching_up => @messages.partition_point(message => message.tick <= @now - backlog_lifetime)
  }

  @seats.push(Seat { joined_at: @now, first_unread })
  @seats.size - 1
}

pub fn Room.leave(edit self, viewer: ViewerId) {
  require @is_present(viewer)

  @seats[viewer].left_at = @now
}

// The fewest ticks from one of a viewer's posts to their next. It's 0 without slow mode.
pub fn Room.gap(self) -> Int { @slow_mode?.gap else 0 }

// Says that each message from `first` on came at least the present gap after all of its author's
// earlier ones.
pub spec fn Room.keeps_gap_from(self, first: Int) -> Bool {
  every later, message in @messages {
    every earlier, other in @messages {
      if later >= first and earlier < later and other.author == message.author {
        message.tick - other.tick >= @gap()
      }
    }
  }
}

// Returns the moderator's action that stops this viewer from posting now, if one does.
pub fn Room.obstacle(self, viewer: ViewerId) -> ActionId? {
  // Nobody is held back without cause, and the action that's named is the one that does it.
  claim if result is some(id) {
    @actions.get(id) is some(action) and match action.measure {
      :timeout(timeout) => timeout.viewer == viewer and @now <= action.tick + timeout.ticks
      :slow_mode(gap) => @actions[id + 1..].all(later => later.measure is not :slow_mode(_))
        and any message in @messages { message.author == viewer and @now - message.tick < gap }
      :deletion(_) | :warning(_) => false
    }
  }

  seat = @seats[viewer]
  if seat.mute is some(mute) and @now <= mute.through { return mute.action }

  slow_mode = try @slow_mode
  if @now - (try seat.last_post) < slow_mode.gap { slow_mode.action } else { none }
}

// Says that this is a timeout which adds nothing: its target has another that ends later, or an
// earlier one that ends as late.
pub spec fn Room.is_outlasted(self, id: Int) -> Bool {
  @actions.get(id) is some(action)
    and action.measure is :timeout(timeout)
    and any other_id, other in @actions {
      other.measure is :timeout(rival)
        and rival.viewer == timeout.viewer
        and if other_id < id {
          other.tick + rival.ticks >= action.tick + timeout.ticks
        } else {
          other.tick + rival.ticks > action.tick + timeout.ticks
        }
    }
}

// Says that this is a setting of slow mode, and that there's a later one.
pub spec fn Room.is_replaced(self, id: Int) -> Bool {
  @actions.get(id)?.measure is some(:slow_mode(_))
    and any other_id, other in @actions { other_id > id and other.measure is :slow_mode(_) }
}

// Returns the action that last set slow mode.
pub fn Room.slow_mode_setting(self) -> ActionId? { @slow_mode?.action }

// Returns the one of a viewer's timeouts that decides when they may post again.
pub fn Room.timeout_of(self, viewer: ViewerId) -> ActionId? { @seats[viewer].mute?.action }

pub spec fn Room.has_shown(self, viewer: ViewerId, message: MessageId) -> Bool {
  any (reader, sighting) in @shown { reader == viewer and sighting.message == message }
}

spec fn Room.has_shown_any_by(self, viewer: ViewerId, author: ViewerId) -> Bool {
  any (reader, sighting) in @shown {
    reader == viewer and @messages.get(sighting.message)?.author == author
  }
}

// Says that an action is any of the viewer's business. A deletion is if they wrote the message or
// were shown it, and a warning or a timeout is if they're its target or were shown a message by its
// target.
pub spec fn Room.concerns(self, viewer: ViewerId, action: ActionId) -> Bool {
  action < @actions.size and match @actions[action].measure {
    :slow_mode(_) => true
    :deletion(deleted) => @messages.get(deleted)?.author == viewer or @has_shown(viewer, deleted)
    :timeout(Timeout { viewer: target, .. }) | :warning(target) =>
      target == viewer or @has_shown_any_by(viewer, target)
  }
}

// Says whether it's true that this could have provoked the viewer.
pub spec fn Room.can_provoke(self, viewer: ViewerId, cause: Cause) -> Bool {
  match cause {
    :whim | :event(_) => true
    :action(action) => @concerns(viewer, action)
    :reply(sighting) => @shown.has((viewer, sighting))
  }
}

pub fn Room.addressee(self, cause: Cause) -> ViewerId? {
  if cause is :reply(sighting) { @messages[sighting.message].author } else { none }
}

pub fn Room.post(edit self, author: ViewerId, intent: Intent, take text: Text) {
  proved require @is_present(author) and @obstacle(author) is none
  proved require @can_provoke(author, intent.cause)

  // A viewer never posts sooner than slow mode allows.
  claim every earlier in old @messages {
    if earlier.author == author { @now - earlier.tick >= @gap() }
  }

  // The record gets just what its author meant, and what provoked them.
  claim @messages.size == old @messages.size + 1
    and @messages.last() is some(new)
    and Intent { tone: new.tone, cause: new.cause, topic: new.topic } == intent

  Intent { tone, cause, topic } = intent
  addressee = @addressee(cause)
  id = @messages.size
  @messages.push(Message { id, tick: @now, author, addressee, tone, cause, topic, text })
  @fates.push(Fate {})
  @seats[author].last_post = @now
}

// Shows a viewer what others have posted since their last glance: the latest windowful, and any
// reply to them. It leaves this tick's messages for later, so the moderator always gets to a
// message first.
pub fn Room.glance(edit self, viewer: ViewerId) -> List<Sighting> {
  claim every sighting in result { @can_provoke(viewer, :reply(sighting)) }
  claim every sighting in result {
    sighting.tick == @now and not (old self).is_deleted(sighting.message)
  }

  // Nobody is shown a message twice, or out of order.
  claim every sighting in result {
    every (reader, earlier) in old @shown {
      if reader == viewer { earlier.message < sighting.message }
    }
  }

  claim every later, sighting in result {
    every earlier, other in result {
      if earlier < later { other.message < sighting.message }
    }
  }

  claim @shown == old @shown + result.map(sighting => (viewer, sighting))

  end = @messages.partition_point(message => message.tick < @now)
  start = @seats[viewer].first_unread
  var sightings = List<Sighting>()
  for id in start..end {
    message = @messages[id]
    is_noticed = id >= end - window_size or message.addressee == viewer
    if not is_noticed or message.author == viewer { continue }

    if not @is_deleted(id) {
      sightings.push(Sighting { message: id, tick: @now })
    } else if @was_there_for(viewer, message) {
      @fates[id].was_hidden = true
    }
  }

  for sighting in sightings { @fates[sighting.message].readers += 1 }
  @seats[viewer].first_unread = max(start, end)
  @shown = proof_only(@shown + sightings.map(sighting => (viewer, sighting)))
  sightings
}

// Says whether anyone who was here when this message was posted would come to it if they glanced at
// the next tick. They'd be shown it, or else its deletion would hide it from them.
pub fn Room.awaits_glance(self, id: MessageId) -> Bool {
  message = @messages[id]
  if id < @messages.size - window_size {
    return message.addressee is some(viewer) and @has_yet_to_read(viewer, message)
  }

  for viewer in 0..@seats.size {
    if @has_yet_to_read(viewer, message) { return true }
  }

  false
}

fn Room.has_yet_to_read(self, viewer: ViewerId, message: Message) -> Bool {
  @is_present(viewer)
    and viewer != message.author
    and @seats[viewer].first_unread <= message.id
    and @was_there_for(viewer, message)
}

// This leaves out those who catch up. Counting them would make a deletion's credit depend on
// whether it came just before they joined or just after.
fn Room.was_there_for(self, viewer: ViewerId, message: Message) -> Bool {
  @joined_at(viewer) < message.tick
}

// Says whether a viewer who caught up now would be shown this message.
pub fn Room.is_in_backlog(self, id: MessageId) -> Bool {
  id >= @messages.size - window_size
    and @messages[id].tick > @now - backlog_lifetime
    and not @is_deleted(id)
}

// Says whether a viewer has caught up since the last tick, and so has the backlog to read.
pub fn Room.has_latecomer(self) -> Bool {
  @seats.any(seat => seat.joined_at == @now and seat.first_unread < @messages.size)
}

pub fn Room.is_deleted(self, message: MessageId) -> Bool {
  claim result == any action in @actions { action.measure == :deletion(message) }

  @fates[message].deletion is not none
}

pub fn Room.delete(edit self, message: MessageId) {
  require message < @messages.size and not @is_deleted(message)

  @fates[message].deletion = @actions.size
  @actions.push(Action { tick: @now, measure: :deletion(message) })
}

pub fn Room.set_slow_mode(edit self, gap: Int) {
  @slow_mode = SlowMode { gap, action: @actions.size }
  @actions.push(Action { tick: @now, measure: :slow_mode(gap) })
}

pub fn Room.warn(edit self, viewer: ViewerId) {
  require viewer < @viewer_count()

  @actions.push(Action { tick: @now, measure: :warning(viewer) })
}

// Silences a viewer for the next `ticks` ticks, unless they're already silenced for longer.
pub fn Room.time_out(edit self, viewer: ViewerId, ticks: Int) {
  require viewer < @viewer_count()

  through = i128(@now) + ticks
  if not (@seats[viewer].mute is some(mute) and mute.through >= through) {
    @seats[viewer].mute = Mute { through, action: @actions.size }
  }

  @actions.push(Action { tick: @now, measure: :timeout(Timeout { viewer, ticks }) })
}
