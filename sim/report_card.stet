// Looks back over what the moderator did, and what they let pass. It judges no action itself: each
// verdict is from the ruling that the audience heard.

import ./room { Action, ActionId, Message, MessageId, Room }
import ./ruling { Ruling, Verdict, offense_lifetime }

// How one action went. `complaints` counts those that it has directly provoked.
pub data Mark { action: Action, verdict: Verdict, answers: List<MessageId>, complaints: Size }

// The delay is the action's tick minus the message's.
pub data Handling { action: ActionId, delay: Int }

pub type Outcome = open | handled(Handling) | missed

// A jab or a retort, and what was done about it.
pub data Offense { message: Message, outcome: Outcome }

// The marks are by action, and the offenses are in the order that they were posted.
pub data ReportCard { marks: List<Mark>, offenses: List<Offense> }

// Says that an action has a ruling, and deleted or answered the message with a delay under 120.
spec fn handles(room: Room, rulings: [Ruling], id: Int, message: Message) -> Bool {
  rulings.get(id) is some(ruling)
    and room.actions.get(id) is some(action)
    and action.tick - message.tick < 120
    and (action.measure == :deletion(message.id)
      or ruling is :penalty(penalty) and penalty.answers.has(message.id))
}

spec fn is_first_handling(
  room: Room,
  rulings: [Ruling],
  message: Message,
  handling: Handling,
) -> Bool {
  handles(room, rulings, handling.action, message)
    and handling.delay == room.actions[handling.action].tick - message.tick
    and every id in 0..handling.action { not handles(room, rulings, id, message) }
}

// What NOTES.md says of a jab or a retort. Just one outcome fits.
pub spec fn has_outcome(room: Room, rulings: [Ruling], message: Message, outcome: Outcome) -> Bool {
  if outcome is :handled(handling) {
    is_first_handling(room, rulings, message, handling)
  } else {
    (outcome is :missed) == (room.now >= message.tick + 120)
      and every id in 0..rulings.size { not handles(room, rulings, id, message) }
  }
}

// Covers just the actions that have a ruling.
pub fn of(room: Room, rulings: [Ruling]) -> ReportCard {
  ReportCard { marks: marks_of(room, rulings), offenses: offenses_of(room, rulings) }
}

fn marks_of(room: Room, rulings: [Ruling]) -> List<Mark> {
  claim result.size == rulings.size
  claim every id, mark in result {
    room.actions.get(id) == mark.action
      and mark.complaints == room.messages.count(message => message.cause == :action(id))
      and match rulings[id] {
        :penalty(penalty) => mark.verdict == penalty.verdict and mark.answers == penalty.answers
        :outlasted => mark.verdict is :outlasted and mark.answers.is_empty()
        else => mark.verdict is :unjudged and mark.answers.is_empty()
      }
  }

  var complaints = List.filled(rulings.size, 0)
  for message in room.messages {
    if message.cause is :action(id) { complaints[id] += 1 }
  }

  List.filled_by(rulings.size, id => Mark {
    action: room.actions[id],
    verdict: rulings[id].verdict(),
    answers: rulings[id].answers(),
    complaints: complaints[id],
  })
}

fn offenses_of(room: Room, rulings: [Ruling]) -> List<Offense> {
  claim result.map(offense => offense.message)
    == room.messages.filter(message => message.tone is :jab | :retort)
  claim every offense in result { has_outcome(room, rulings, offense.message, offense.outcome) }

  handlings = handlings_of(room, rulings)
  room.messages.filter(message => message.tone.is_hostile).map(message => {
    outcome: Outcome = match handlings.get(message.id) {
      some(handling) => :handled(handling)
      none if room.now - message.tick >= offense_lifetime => :missed
      none => :open
    }

    Offense { message, outcome }
  })
}

fn handlings_of(room: Room, rulings: [Ruling]) -> Map<MessageId, Handling> {
  claim has_handlings_before(rulings.size, result, room, rulings)

  var handlings = Map<MessageId, Handling>()
  for id, ruling in rulings {
    action = room.actions[id]
    var dealt_with = copy ruling.answers()
    if action.measure is :deletion(deleted) { dealt_with.push(deleted) }
    for at, message in dealt_with {
      invariant has_handlings_before(id, handlings, room, rulings)
      invariant every done in dealt_with[..at] {
        if room.messages.get(done) is some(posted) and handles(room, rulings, id, posted) {
          handlings.has(done)
        }
      }

      delay = action.tick - room.messages[message].tick
      if delay < offense_lifetime and not handlings.has(message) {
        handlings[message] = Handling { action: id, delay }
      }
    }
  }

  handlings
}

// Says that each of the handlings is right, and that none by an action before `end` is missing.
spec fn has_handlings_before(
  end: Int,
  handlings: Map<MessageId, Handling>,
  room: Room,
  rulings: [Ruling],
) -> Bool {
  every at, message in room.messages {
    match handlings.get(at) {
      some(handling) => is_first_handling(room, rulings, message, handling)
      none => every id in 0..end { not handles(room, rulings, id, message) }
    }
  }
}
