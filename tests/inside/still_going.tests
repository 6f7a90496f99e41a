// When a flare-up is still going, both before the stream ends and after.

import random
import /chatroom { Chat }
import /sim/ending { Ending }
import /sim/fixtures { hothead, lurker, talker }
import /sim/flare_ups { FlareUp, Post }
import /sim/room { Cause, MessageId, Room, Sighting }
import /sim/viewer { Viewer }
import /tests/session { Session }
import ./models { is_in, outlasts, plain_backlog }
import ./scene { Scene, ann, ban, bob, cy }

// sim/room.tests checks `awaits_glance` against the glances that follow.
fn has_readers_to_come(room: Room, id: MessageId) -> Bool {
  room.awaits_glance(id) and room.fates[id].deletion is none
}

fn is_in_doubt(room: Room, post: Post) -> Bool {
  room.awaits_glance(post.message.id)
    and post.fate.deletion is not none
    and not post.fate.was_hidden
}

// Says whether an excessive timeout sparked a flare-up, and someone has yet to read what it
// answers.
fn may_draw_complaints(found: FlareUp, chat: Chat) -> Bool {
  found.spark is :action(id)
    and chat.rulings[id].verdict() is :excessive
    and chat.rulings[id].answers().any(message => has_readers_to_come(chat.room, message))
}

// Returns each message that anyone would be shown if they looked in the next tick.
fn unread_in(room: Room) -> Set<MessageId> {
  var next = copy room, unread = Set<MessageId>()
  next.advance()
  for id in 0..next.viewer_count() {
    if next.is_present(id) {
      unread.extend(next.glance(id).map(sighting => sighting.message))
    }
  }

  unread
}

// Returns the cause of what a viewer is typing, unless that's a timeout that they're sitting out.
fn typing_now(room: Room, viewer: Viewer) -> Cause? {
  cause = (try viewer.urge).intent.cause
  if cause is :action(id) and outlasts(room.actions[id], viewer.id, room.now) { return none }
  cause
}

fn expect_still_going_by_the_rules(seed: u64) {
  var session = Session.mixed(seed, 15), rng = random.new(seed)
  for _ in 0..120 {
    session.storm()
    session.meddle(edit rng)
    chat = session.chat
    backlog = plain_backlog(chat.room)
    for found in chat.flare_ups() {
      is_typed_in =
        chat.viewers.any(viewer => viewer.urge is some(urge) and is_in(found, urge.intent.cause))
      is_unread = found.posts.any(post => has_readers_to_come(chat.room, post.message.id))
      is_in_backlog = found.posts.any(post => backlog.has(post.message))
      may_be_hidden = found.posts.any(post => is_in_doubt(chat.room, post))
      expect (found.ending is :still_going)
        == (is_typed_in
          or is_unread
          or is_in_backlog
          or may_be_hidden
          or may_draw_complaints(found, chat))
    }
  }
}

test "a flare-up is still going just while someone is typing in it or may yet read it" (seed: u64) {
  expect_still_going_by_the_rules(seed)
}

test "a flare-up that's all deleted is still going while its excessive timeout may draw more" {
  expect_still_going_by_the_rules(808253564968499347)  // That's so after tick 94.
}

test "when the stream ends, a flare-up is still going just if someone was busy with it" (
  seed: u64,
) {
  var session = Session.mixed(seed, 15), rng = random.new(seed)
  for _ in 0..120 {
    session.storm()
    session.meddle(edit rng)
    if rng.chance(0.05) { session.catch_up(1, talker) }

    var chat = copy session.chat
    before = chat.flare_ups()
    chat.end()
    after = chat.flare_ups()
    expect after.map(found => found.posts) == before.map(found => found.posts)

    unread = unread_in(chat.room)
    typing = chat.viewers.filter_map(viewer => typing_now(chat.room, viewer))
    for at, found in after {
      is_busy = may_draw_complaints(found, chat)
        or typing.any(cause => is_in(found, cause))
        or found.posts.any(post => unread.has(post.message.id))
        or found.posts.any(post => is_in_doubt(chat.room, post))
      expect (found.ending is :still_going) == is_busy
      expect before[at].ending is :still_going or found.ending == before[at].ending
    }
  }
}

test "ending the stream ends a squabble that's only in the backlog, unless someone has caught up" {
  (has_latecomer, ending) = each((false, Ending.fizzled), (true, Ending.still_going))
  var scene = Scene.new(1, [lurker, lurker, lurker])
  scene.post_in(10, :jab)
  while scene.read_at.is_empty() { scene.run_through(scene.chat.room.now + 1) }
  read_at = scene.read_at[0]
  scene.post_in(read_at, :retort, bob, :reply(Sighting { message: 0, tick: read_at }))
  scene.run_through(31)

  edit chat = scene.chat
  if has_latecomer { _ = chat.catch_up("Di", lurker) }
  if each(false, true) { _ = chat.join("Ed", lurker) }  // He'll never read the backlog.
  [found] = chat.flare_ups() else panic("there's one squabble")
  expect found.ending is :still_going and found.posts.all(post => post.fate.readers == 2)
  chat.end()
  expect chat.flare_ups() == [FlareUp { ..found, ending }]
}

test "a squabble in which someone was typing a retort when the stream ended is still going" {
  var session = Session.new(1), cases = 0
  session.join(4, hothead)
  for tick in 0..400 {
    if tick % 40 == 0 { session.announce(:controversy) }
    _ = session.run(1)
    var chat = copy session.chat
    chat.end()
    for found in chat.flare_ups() {
      is_typed_in = chat.viewers.any(viewer => {
        viewer.urge is some(urge)
          and urge.intent.tone is :retort
          and is_in(found, urge.intent.cause)
      })

      if is_typed_in and found.posts.all(post => post.fate.readers == 3) {
        expect found.ending is :still_going
        cases += 1
      }
    }
  }

  expect cases > 0
}

test "when the stream ends, a saved complaint counts as typing only if its timeout has run out" {
  (last_tick, is_going) = each((49, false), (50, true))
  var scene = Scene.new(1, [hothead, lurker, lurker])
  scene.chat.time_out(ann, 50)
  for author in [bob, cy] { scene.post_in(5, :complaint, author, :action(0)) }
  scene.run_through(last_tick)

  edit chat = scene.chat
  expect chat.viewers[ann].urge?.intent.cause == :action(0)
  expect chat.flare_ups()[0].ending is :still_going
  chat.end()
  expect (chat.flare_ups()[0].ending is :still_going) == is_going
}

test "the complaints about a ban never grow once they're over, though each is deleted at once" {
  var late_complaints = 0
  for seed in 0..200 {
    var scene = Scene.new(seed, [lurker, lurker])
    scene.run_through(9)
    for _ in 0..28 { _ = scene.chat.join("newcomer", hothead) }
    scene.post_in(10, :jab)
    edit chat = scene.chat
    chat.time_out(ann, ban)
    var size = 0, is_over = false, has_lulled = false
    for _ in 0..20 {
      for message in chat.tick().messages { chat.delete(message.id) }

      found = chat.flare_ups().first_where(other => other.spark == :action(0)) else continue
      if found.posts.size > replace(edit size, found.posts.size) {
        expect not is_over
        if has_lulled { late_complaints += 1 }
      }

      if found.ending is not :still_going { is_over = true }
      if chat.viewers.all(viewer => viewer.urge?.intent.cause != found.spark) { has_lulled = true }
    }

    expect is_over or size == 0
  }

  // These came after a time when nobody was typing, and there was no complaint to read.
  expect late_complaints > 0
}
