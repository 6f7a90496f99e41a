// Checks flare-ups' endings against what went on inside the chat, which an app can't see.

import ./sim/ending { Ending }
import ./tests/session { Session }

// Every setback, in the order that they were seen to appear.
type Diary { setbacks: List<Setback> = [], by_viewer: Map<Int, Int> = Map(), deletions: Size = 0 }

fn Diary.catch_up(edit self, chat: Chat) {
  for id, viewer in chat.viewers {
    @setbacks.extend(viewer.setbacks[@by_viewer.get(id) else 0..])
    @by_viewer[id] = viewer.setbacks.size
  }

  @setbacks.extend(chat.timely_deletions[@deletions..])
  @deletions = chat.timely_deletions.size
}

// Returns the ending that NOTES.md gives a flare-up that's over.
fn plain_ending(found: FlareUp, diary: Diary) -> Ending {
  var ending = Ending.fizzled
  for setback in diary.setbacks {
    is_in_it = match setback.cause {
      :whim => false
      :event(_) | :action(_) => setback.cause == found.spark
      :reply(sighting) => found.posts.any(post => post.message.id == sighting.message)
    }

    went_on = found.posts.any(post => {
      counts = found.kind is :buzz or post.message.tone is :jab | :retort | :complaint
      counts and post.message.tick > setback.tick
    })

    if is_in_it and not went_on and (found.kind is :buzz or setback.is_heated) {
      ending = setback.ending
    }
  }

  ending
}

test "a flare-up's ending is the last thing that stopped it" (seed: u64) {
  var session = Session.mixed(seed, 15), rng = random.new(seed), diary = Diary {}
  for _ in 0..300 {
    session.storm()
    diary.catch_up(session.chat)
    session.meddle(edit rng)
    diary.catch_up(session.chat)
  }

  for found in session.chat.flare_ups() {
    if found.ending is not :still_going { expect found.ending == plain_ending(found, diary) }
  }
}
