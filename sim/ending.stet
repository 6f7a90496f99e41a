// How a flare-up ended. That isn't guessed from the transcript: whatever stops a reply is noted at
// the time, and the last such thing that counts in a flare-up is what ended it.

import ./room { ActionId, Cause, MessageId, Tick, ViewerId }

pub type Ending =
  // Someone is typing in it, could still catch up on it, or has yet to read it or what its
  // excessive timeout answered. Or it isn't yet known whether a deletion hid any of it.
  | still_going
  // Nobody had anything to add.
  | fizzled
  // This message talked someone out of a reply. It needn't be in the flare-up.
  | calmed(MessageId)
  // This action blocked a reply, made someone drop one, or hid a message from someone.
  | moderated(ActionId)
  // This viewer left instead of replying.
  | walked_out(ViewerId)

// Something that kept a thread from going on. `cause` is what the reply would have had.
pub data Setback { tick: Tick, cause: Cause, is_heated: Bool, ending: Ending }
