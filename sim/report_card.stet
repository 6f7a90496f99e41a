// Looks back over what the moderator did, and what they let pass. It judges no action itself: each
// verdict is from the ruling that the audience heard.

import ./room { Action, ActionId, Message, MessageId, Room }
import ./ruling { Ruling, Verdict, offense_lifetime }

// How one action went. `complaints` counts those that it has directly provoked.
pub data Mark { action: Action, verdict: Verdict, answers: List<MessageId>, complaints: Size }

// The delay is the action's tick minus the message's.
pub data Handling { action: ActionId, delay: Int }

pub type Outcome = open | handled(Handling) | missed

// A jab or a retort, and what was done about it.
pub data Offense { message: Message, outcome: Outcome }

// The marks are by action, and the offenses are in the order that they were posted.
pub data ReportCard { marks: List<Mark>, offenses: List<Offense> }

// Covers just the actions that have a ruling.
pub fn of(room: Room, rulings: [Ruling]) -> ReportCard {
  ReportCard { marks: marks_of(room, rulings), offenses: offenses_of(room, rulings) }
}

fn marks_of(room: Room, rulings: [Ruling]) -> List<Mark> {
  var complaints = List.filled(rulings.size, 0)
  for message in room.messages {
    if message.cause is :action(id) { complaints[id] += 1 }
  }

  List.filled_by(rulings.size, id => Mark {
    action: room.actions[id],
    verdict: rulings[id].verdict(),
    answers: rulings[id].answers(),
    complaints: complaints[id],
  })
}

fn offenses_of(room: Room, rulings: [Ruling]) -> List<Offense> {
  var handlings = Map<MessageId, Handling>()
  for id, ruling in rulings {
    action = room.actions[id]
    dealt_with: List<MessageId> = if action.measure is :deletion(deleted) {
      [deleted]
    } else {
      ruling.answers()
    }

    for message in dealt_with {
      delay = action.tick - room.messages[message].tick
      if delay < offense_lifetime and not handlings.has(message) {
        handlings[message] = Handling { action: id, delay }
      }
    }
  }

  room.messages.filter(message => message.tone.is_hostile).map(message => {
    outcome: Outcome = match handlings.get(message.id) {
      some(handling) => :handled(handling)
      none if room.now - message.tick >= offense_lifetime => :missed
      none => :open
    }

    Offense { message, outcome }
  })
}
