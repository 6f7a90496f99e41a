// All the reasons why a flare-up is still going. If none holds, it can never grow or end another
// way.

import ./ending { Link }
import ./room { Cause, MessageId, Room, ViewerId }
import ./ruling { Ruling }
import ./viewer { Viewer }

// Returns a link to each thread that's still going. A thread may have several.
pub fn links(room: Room, viewers: [Viewer], rulings: [Ruling], has_ended: Bool) -> List<Link> {
  // Ending the stream rules out two things: that a timeout runs out, and that anyone else catches
  // up.
  timeouts_run_out = not has_ended
  backlog_may_be_read = not has_ended or room.has_latecomer()

  var found = List<Link>()

  // 1. Someone is typing in it, or will be when their timeout runs out.
  for viewer in viewers {
    cause = (viewer.urge else continue).intent.cause
    if timeouts_run_out or not is_serving(viewer.id, cause, room) { found.push(:cause(cause)) }
  }

  for id in 0..room.messages.size {
    // 2. Someone may catch up on it.
    // 3. Someone has yet to read it.
    // 4. It isn't yet known whether a deletion hid any of it.
    if backlog_may_be_read and room.is_in_backlog(id)
        or is_unread(id, room)
        or may_yet_be_hidden(id, room) {
      found.push(:message(id))
    }
  }

  // 5. An excessive timeout sparked it, and whoever reads what that answered may yet complain.
  for action, ruling in rulings {
    if ruling.verdict() is :excessive and ruling.answers().any(id => is_unread(id, room)) {
      found.push(:cause(:action(action)))
    }
  }

  found
}

// Says whether the cause of a viewer's message is their own timeout, and that has ticks left to
// run.
fn is_serving(viewer: ViewerId, cause: Cause, room: Room) -> Bool {
  :action(id) = cause else return false
  action = room.actions[id]
  action.measure is :timeout(timeout)
    and timeout.viewer == viewer
    and room.now - action.tick < timeout.ticks
}

fn is_unread(id: MessageId, room: Room) -> Bool {
  not room.is_deleted(id) and room.awaits_glance(id)
}

fn may_yet_be_hidden(id: MessageId, room: Room) -> Bool {
  room.is_deleted(id) and not room.fates[id].was_hidden and room.awaits_glance(id)
}
