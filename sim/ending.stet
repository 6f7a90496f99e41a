// How a flare-up ended. That isn't guessed from the transcript: whatever stops a reply is noted at
// the time, and the last such thing that counts in a flare-up is what ended it.

import ./room { Action, ActionId, Cause, MessageId, Room, Tick, ViewerId }

pub type Ending =
  // It may yet grow, or end another way. still_going.stet has the reasons.
  | still_going
  // Nobody had anything to add.
  | fizzled
  // This message talked someone out of a reply. It needn't be in the flare-up.
  | calmed(MessageId)
  // This action blocked a reply, made someone drop one, or hid a message from someone. If it's a
  // deletion, its message needn't be in the flare-up.
  | moderated(ActionId)
  // This viewer left instead of replying.
  | walked_out(ViewerId)

// Picks out a thread: the one that has this message, or that a message with this cause would join.
pub type Link = message(MessageId) | cause(Cause)

// Something that kept a thread from going on. It's linked by the message that was hidden, or by the
// cause that the stopped reply would have had.
pub data Setback { tick: Tick, link: Link, is_heated: Bool, ending: Ending }

// Returns a setback for each deletion that hid its message from someone, in order.
pub fn deletions_that_hid(room: Room) -> List<Setback> {
  // The credit for hiding a message goes to the deletion of that message.
  claim every setback in result {
    setback.ending is :moderated(action)
      and setback.link is :message(hidden)
      and room.actions.get(action) == Action { tick: setback.tick, measure: :deletion(hidden) }
      and room.fates.get(hidden)?.was_hidden == true
      and setback.is_heated
        == (room.messages.get(hidden)?.tone is some(:jab | :retort | :complaint))
  }

  var setbacks = List<Setback>()
  for id, action in room.actions {
    if action.measure is :deletion(message) and room.fates[message].was_hidden {
      setbacks.push(Setback {
        tick: action.tick,
        link: :message(message),
        is_heated: room.messages[message].tone.is_heated,
        ending: :moderated(id),
      })
    }
  }

  setbacks
}
