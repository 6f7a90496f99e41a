// A moderator's action, as the audience would understand it.

import ./room { Action, ActionId, Message, MessageId, Room, Tick, Timeout, ViewerId }
import ./slow_mode

// An action gets the first of these that fits.
pub type Verdict =
  // It's slow mode.
  | unjudged
  // It's a timeout that adds nothing to its target's silence.
  | outlasted
  // Its target wasn't hostile.
  | undeserved
  // It's a timeout that's too long for its target's strikes.
  | excessive
  // It's a warning or a timeout that answers nothing.
  | repeat
  | fair

// A timeout has its length.
pub type Sanction = deletion(MessageId) | warning | timeout(Int)

// An action against one viewer.
pub data Penalty {
  target: ViewerId,
  sanction: Sanction,
  verdict: Verdict,
  // The jabs and retorts that it answers. A deletion answers none.
  answers: List<MessageId> = [],
}

// The warning or timeout that answered a message.
pub data Answer { action: ActionId, verdict: Verdict }

// A change of slow mode has its new gap.
pub type Ruling = penalty(Penalty) | outlasted | slowed(Int) | sped_up(Int) | no_change

pub fn Ruling.verdict(self) -> Verdict {
  match self {
    :penalty(penalty) => penalty.verdict
    :outlasted => :outlasted
    :slowed(_) | :sped_up(_) | :no_change => :unjudged
  }
}

pub fn Ruling.answers(self) -> [MessageId] {
  if self is :penalty(penalty) { penalty.answers } else { [] }
}

// A warning or a timeout is deserved for a hostile message in this many of the latest ticks.
pub const offense_lifetime = 120

// Says that a penalty stands for just this action. Slow mode is no penalty, and nor is a timeout
// that another outlasts. A slow mode that's been replaced is no change at all.
pub spec fn is_about(ruling: Ruling, room: Room, id: Int) -> Bool {
  0 <= id < room.actions.size and match room.actions[id].measure {
    :deletion(deleted) => ruling is :penalty(penalty)
      and penalty.sanction == :deletion(deleted)
      and penalty.target == room.messages[deleted].author
    :timeout(_) if room.is_outlasted(id) => ruling is :outlasted
    :timeout(timeout) => ruling is :penalty(penalty)
      and penalty.sanction == :timeout(timeout.ticks)
      and penalty.target == timeout.viewer
    :warning(target) =>
      ruling is :penalty(penalty) and penalty.sanction is :warning and penalty.target == target
    :slow_mode(_) if room.is_replaced(id) => ruling is :no_change
    :slow_mode(_) => ruling is :slowed(_) | :sped_up(_) | :no_change
  }
}

// What NOTES.md says is deserved. It spells out the tones and the ticks, so that changing the
// code's can't change both.
pub spec fn deserves(message: Message, action: Action) -> Bool {
  message.tone is :jab | :retort and match action.measure {
    :deletion(deleted) => message.id == deleted
    :timeout(Timeout { viewer: target, .. }) | :warning(target) =>
      message.author == target and action.tick - 120 < message.tick <= action.tick
    :slow_mode(_) => false
  }
}

// Says that an action answered something of a viewer's, and that they've offended since.
spec fn led_to_strike(room: Room, rulings: [Ruling], id: Int, viewer: ViewerId) -> Bool {
  rulings.get(id) is some(:penalty(penalty))
    and penalty.target == viewer
    and penalty.answers.size > 0
    and room.actions.get(id) is some(action)
    and any message in room.messages {
      message.author == viewer and message.tone is :jab | :retort and message.tick > action.tick
    }
}

// Counts the strikes that the actions before `end` have led to.
spec fn strike_count(room: Room, rulings: [Ruling], end: Int, viewer: ViewerId) -> Int {
  range_list(0, end).count(id => led_to_strike(room, rulings, id, viewer))
}

// Rules on an action, which nobody has posted since. `earlier` has the rulings so far, by action,
// and `answered_by` has each message that one of them answered.
pub fn of(
  room: Room,
  id: ActionId,
  earlier: [Ruling],
  answered_by: Map<MessageId, ActionId>,
) -> Ruling {
  proved require earlier.size <= id < room.actions.size
  proved require every message in room.messages { message.tick <= room.actions[id].tick }

  claim is_about(result, room, id)
  claim if result is :penalty(penalty) {
    (penalty.verdict is not :undeserved)
      == any message in room.messages { deserves(message, room.actions[id]) }
  }

  // A deserved penalty gets the first verdict that fits.
  claim if result is :penalty(penalty) and penalty.verdict is not :undeserved {
    strikes = strike_count(room, earlier, earlier.size, penalty.target)
    penalty.verdict == match penalty.sanction {
      :timeout(ticks) if ticks > 120 and strikes == 0 or ticks > 600 and strikes == 1 => :excessive
      :timeout(_) | :warning if penalty.answers.is_empty() => :repeat
      else => :fair
    }
  }

  // A warning or a timeout answers each message that deserves it, unless an earlier one did.
  claim if result is :penalty(penalty) {
    every at: MessageId {
      penalty.answers.has(at)
        == (penalty.sanction is not :deletion(_)
          and room.messages.get(at) is some(message)
          and deserves(message, room.actions[id])
          and not answered_by.has(at))
    }
  }

  action = room.actions[id]
  match action.measure {
    :deletion(deleted) => {
      message = room.messages[deleted]
      verdict: Verdict = if message.tone.is_hostile { :fair } else { :undeserved }
      :penalty(Penalty { target: message.author, sanction: :deletion(deleted), verdict })
    }
    :timeout(timeout) if room.timeout_of(timeout.viewer) != id => :outlasted
    :timeout(Timeout { viewer, ticks }) =>
      :penalty(penalize(room, viewer, :timeout(ticks), action.tick, earlier, answered_by))
    :warning(viewer) =>
      :penalty(penalize(room, viewer, :warning, action.tick, earlier, answered_by))
    :slow_mode(_) if room.slow_mode_setting() != id => :no_change
    :slow_mode(gap) => pace_change(gap_during(room, action.tick), gap)
  }
}

// Judges a warning or a timeout that was given after this tick.
fn penalize(
  room: Room,
  target: ViewerId,
  sanction: Sanction,
  tick: Tick,
  earlier: [Ruling],
  answered_by: Map<MessageId, ActionId>,
) -> Penalty {
  first_recent = room.messages.partition_point(message => message.tick <= tick - offense_lifetime)
  offenses = room.messages[first_recent..].filter_map(message => {
    if message.author == target and message.tone.is_hostile { some(message.id) } else { none }
  })

  latest = offenses.last() else return Penalty { target, sanction, verdict: :undeserved }
  answers = offenses.filter(offense => not answered_by.has(offense))
  is_excessive = sanction is :timeout(ticks)
    and is_too_long(ticks, strikes_as_of(room.messages[latest], room, earlier))
  verdict: Verdict = if is_excessive {
    :excessive
  } else if answers.is_empty() {
    :repeat
  } else {
    :fair
  }

  Penalty { target, sanction, verdict, answers }
}

fn is_too_long(ticks: Int, strikes: Int) -> Bool {
  match strikes {
    0 => ticks > 120
    1 => ticks > 600
    else => false
  }
}

// Counts a viewer's strikes, given their latest jab or retort.
fn strikes_as_of(offense: Message, room: Room, rulings: [Ruling]) -> Int {
  proved require room.messages.has(offense) and offense.tone.is_hostile
  proved require every other in room.messages {
    if other.author == offense.author and other.tone.is_hostile { other.tick <= offense.tick }
  }

  claim result == strike_count(room, rulings, rulings.size, offense.author)

  var strikes = 0
  for id, ruling in rulings {
    if ruling is :penalty(penalty)
        and penalty.target == offense.author
        and not penalty.answers.is_empty()
        and room.actions[id].tick < offense.tick {
      strikes += 1
    }
  }

  strikes
}

// Returns the gap that was in force in a tick.
fn gap_during(room: Room, tick: Tick) -> Int {
  for action in reverse room.actions {
    if action.tick < tick and action.measure is :slow_mode(gap) { return gap }
  }

  0
}

fn pace_change(before: Int, after: Int) -> Ruling {
  if after == before or slow_mode.is_off(before) and slow_mode.is_off(after) {
    :no_change
  } else if after > before {
    :slowed(after)
  } else {
    :sped_up(after)
  }
}
