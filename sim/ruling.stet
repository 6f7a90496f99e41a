// A moderator's action, as the audience would understand it.

import ./room { Action, ActionId, Message, MessageId, Room, Timeout, ViewerId }

// An action against one viewer. It's deserved if they were hostile.
pub data Penalty {
  target: ViewerId,
  // The message that was deleted, or none for a timeout.
  message: MessageId?,
  // The length of the timeout, or 0 for a deletion.
  ticks: Int,
  is_deserved: Bool,
  // The jabs and retorts that a timeout answers. A deletion answers none.
  answers: List<MessageId> = [],
}

pub type Ruling = penalty(Penalty) | slowed(Int) | sped_up | no_change

// A timeout is deserved for a hostile message in this many of the latest ticks.
const offense_lifetime = 120

// Says that a penalty stands for just this deletion or timeout. Slow mode is no penalty, and nor is
// a timeout that another outlasts.
pub spec fn is_about(ruling: Ruling, room: Room, id: Int) -> Bool {
  0 <= id < room.actions.size and match room.actions[id].measure {
    :deletion(deleted) => ruling is :penalty(penalty)
      and penalty.message == deleted
      and penalty.target == room.messages[deleted].author
    :timeout(_) if room.is_outlasted(id) => ruling is :no_change
    :timeout(timeout) => ruling is :penalty(penalty)
      and penalty.message is none
      and penalty.target == timeout.viewer
      and penalty.ticks == timeout.ticks
    :slow_mode(_) => ruling is not :penalty(_)
  }
}

// What NOTES.md says is deserved. It spells out the tones and the ticks, so that changing the
// code's can't change both.
pub spec fn deserves(message: Message, action: Action) -> Bool {
  message.tone is :jab | :retort and match action.measure {
    :deletion(deleted) => message.id == deleted
    :timeout(timeout) =>
      message.author == timeout.viewer and action.tick - 120 < message.tick <= action.tick
    :slow_mode(_) => false
  }
}

// Rules on an action, which nobody has posted since. `answered_by` has each message that an earlier
// timeout answered.
pub fn of(room: Room, id: ActionId, answered_by: Map<MessageId, ActionId>) -> Ruling {
  proved require id < room.actions.size
  proved require every message in room.messages { message.tick <= room.actions[id].tick }

  claim is_about(result, room, id)
  claim if result is :penalty(penalty) {
    penalty.is_deserved == any message in room.messages { deserves(message, room.actions[id]) }
  }

  // A timeout answers each message that deserves it, unless an earlier one did.
  claim if result is :penalty(penalty) {
    every at: MessageId {
      penalty.answers.has(at)
        == (penalty.message is none
          and room.messages.get(at) is some(message)
          and deserves(message, room.actions[id])
          and not answered_by.has(at))
    }
  }

  action = room.actions[id]
  match action.measure {
    :deletion(deleted) => {
      message = room.messages[deleted]
      is_deserved = message.tone.is_hostile
      :penalty(Penalty { target: message.author, message: deleted, ticks: 0, is_deserved })
    }
    :timeout(timeout) if room.timeout_of(timeout.viewer) != id => :no_change
    :timeout(timeout) => {
      Timeout { viewer: target, ticks } = timeout
      first_recent =
        room.messages.partition_point(message => message.tick <= action.tick - offense_lifetime)
      offenses = room.messages[first_recent..].filter_map(message => {
        if message.author == target and message.tone.is_hostile { some(message.id) } else { none }
      })

      answers = offenses.filter(offense => not answered_by.has(offense))
      :penalty(Penalty {
        target,
        message: none,
        ticks,
        is_deserved: not offenses.is_empty(),
        answers,
      })
    }
    :slow_mode(gap) => pace_change(gap_before(room, id), gap)
  }
}

fn gap_before(room: Room, id: ActionId) -> Int {
  for action in reverse room.actions[..id] {
    if action.measure is :slow_mode(gap) { return gap }
  }

  0
}

// Nobody posts twice in a tick, so a gap of 1 is no slower than none.
fn pace_change(before: Int, after: Int) -> Ruling {
  if max(before, 1) == max(after, 1) {
    :no_change
  } else if after > before {
    :slowed(after)
  } else {
    :sped_up
  }
}
