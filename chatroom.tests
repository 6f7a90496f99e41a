// Checks endings and penalties against what went on inside the chat, which an app can't see.

import ./sim/ending { Ending }
import ./sim/fixtures { hothead, lurker, talker }
import ./sim/room { Cause }
import ./sim/ruling { Verdict }
import ./sim/tone { Tone }
import ./tests/inside/models {
  handled, is_excessive, is_in, outlasts, plain_answer, plain_backlog, plain_card, plain_ending,
}
import ./tests/inside/scene { Scene, ann, ban, bob, cy, di, next_reading, times_calmed }
import ./tests/session { Session }

// Lets a scene put words in a viewer's mouth. Other tests can read a chat's fields, but only this
// file can write them.
pub fn edit_room(edit chat: Chat, change: fn(edit Room)) { change(edit chat.room) }

// What has stopped a reply or hidden a message, as seen from outside at each tick.
type Diary {
  // Each reply that was stopped, in the order that they were seen to appear.
  setbacks: List<Setback> = [],
  by_viewer: Map<Int, Int> = Map(),
  last_looks: Map<Int, Int> = Map(),
  // The deleted messages that someone would otherwise have been shown.
  hidden: Set<MessageId> = Set(),
}

// Notes the replies that were stopped in the last tick.
fn Diary.note_stopped_replies(edit self, chat: Chat) {
  for id, viewer in chat.viewers {
    @setbacks.extend(viewer.setbacks[@by_viewer.get(id) else 0..])
    @by_viewer[id] = viewer.setbacks.size
  }
}

// Notes what NOTES.md says that deletions will hide from those who look in the next tick.
fn Diary.foresee(edit self, chat: Chat) {
  room = chat.room
  for id, viewer in chat.viewers {
    var looker = copy viewer
    if not room.is_present(id) or not looker.looks_at_chat(room.now + 1) { continue }

    since = @last_looks.get(id) else room.joined_at(id) + 1
    @last_looks[id] = room.now + 1
    for message in reverse room.messages {
      if message.tick < since { break }

      is_in_view = message.id >= room.messages.size - 20 or message.addressee == id
      if is_in_view and message.author != id and room.is_deleted(message.id) {
        @hidden.add(message.id)
      }
    }
  }
}

// Returns every setback in order of time. A deletion comes after the tick that it's dated with.
fn Diary.entries(self, room: Room) -> List<Setback> {
  var entries = copy @setbacks
  for id, action in room.actions {
    if action.measure is :deletion(message) and @hidden.has(message) {
      entries.push(Setback {
        tick: action.tick,
        cause: :reply(Sighting { message, tick: action.tick }),
        is_heated: room.messages[message].tone is :jab | :retort | :complaint,
        ending: :moderated(id),
      })
    }
  }

  entries.sorted_by(setback => setback.tick)
}

test "a flare-up's ending is the last thing that stopped it" (seed: u64) {
  var session = Session.mixed(seed, 15), rng = random.new(seed), diary = Diary {}
  for _ in 0..300 {
    session.storm()
    diary.note_stopped_replies(session.chat)
    session.meddle(edit rng)
    diary.foresee(session.chat)
  }

  session.storm()
  diary.note_stopped_replies(session.chat)
  diary.expect_endings(session.chat)
}

fn Diary.expect_endings(self, chat: Chat) {
  setbacks = @entries(chat.room)
  for found in chat.flare_ups() {
    if found.ending is not :still_going {
      expect found.ending == plain_ending(found, setbacks, chat.room.actions)
    }
  }
}

test "deleting a buzz's last word at once ends it, unless that scrolls away before Bob looks" {
  (later_messages, ending) = each((19, Ending.moderated(0)), (20, Ending.fizzled))
  var scene = Scene.new(each(0..10), [lurker, lurker])
  event = scene.chat.announce(Event { kind: :highlight, topic: "", strength: 0.0 })
  for tick in 1..=8 { scene.post_in(10 * tick, :cheer, cause: :event(event)) }

  scene.chat.delete(7)
  for _ in 0..later_messages { scene.post_in(80, :chatter) }
  scene.run_through(120)
  expect scene.chat.flare_ups()[0].ending == ending
}

// In a storm, someone nearly always looks before a message scrolls away.
test "in a flood with few readers, a deletion ends a buzz just if it hid some of it" (seed: u64) {
  var scene = Scene.new(Int(seed % 1_000_000), [lurker]), rng = random.new(seed), diary = Diary {}
  var over = List<(Cause, Ending)>()
  for tick in 1..=100 {
    if scene.chat.room.present_count() < 3 or rng.chance(0.03) {
      _ = if rng.chance(0.5) {
        scene.chat.join("new", lurker)
      } else {
        scene.chat.catch_up("late", lurker)
      }
    }

    diary.foresee(scene.chat)
    scene.run_through(tick)
    diary.note_stopped_replies(scene.chat)
    diary.expect_endings(scene.chat)

    // No ending is given before it's known.
    endings = scene.chat.flare_ups().map(found => (found.spark, found.ending))
    expect over.all(known => endings.has(known))
    over = endings.filter(((_, ending)) => ending is not :still_going)

    if rng.chance(0.5) {
      event = scene.chat.announce(Event { kind: :highlight, topic: "", strength: 0.0 })
      for _ in 0..rng.between(8, 14) { scene.post_in(tick, :cheer, cause: :event(event)) }
    }

    if rng.chance(0.5)
        and rng.choice(scene.chat.room.messages.last_items(25))?.id is some(message) {
      scene.chat.delete(message) catch :already_deleted {}
    }

    leaver = rng.below(scene.chat.viewers.size)
    if rng.chance(0.2) and leaver != ann and scene.chat.room.is_present(leaver) {
      if scene.chat.viewers[leaver].urge is none {
        edit_room(edit scene.chat, room => room.leave(leaver))
      }
    }
  }
}

// Says that what's named as the ending is what stopped this viewer.
fn names_the_culprit(session: Session, viewer: ViewerId, setback: Setback) -> Bool {
  room = session.chat.room
  match setback.ending {
    :still_going | :fizzled => false
    :calmed(id) => {
      message = room.messages[id]
      message.tone is :calming and message.addressee == viewer and setback.is_heated
    }
    :walked_out(id) => id == viewer
      and session.departures.any(((tick, gone)) => gone.viewer == id and tick == setback.tick)
    :moderated(id) => {
      action = room.actions[id]
      target = match action.measure {
        :slow_mode(gap) => return gap > 1
          and room.actions.find_last_where(other => other.measure is :slow_mode(_)) == id
        :timeout(timeout) => {
          if timeout.viewer == viewer { return setback.tick <= action.tick + timeout.ticks }
          timeout.viewer
        }
        :warning(warned) => {
          if warned == viewer {
            return setback.is_heated
              and setback.tick == action.tick + 1
              and room.messages.any(message => plain_answer(room.actions, message) == id)
          }

          warned
        }
        :deletion(deleted) => room.messages[deleted].author
      }

      // They've just read a message that this action had answered, and let it go.
      if setback.cause is :reply(sighting) and sighting.tick == setback.tick {
        return plain_answer(room.actions, room.messages[sighting.message]) == id
      }

      // They saw their opponent penalized just now, and let it go.
      setback.tick == action.tick + 1 and room.addressee(setback.cause) == target
    }
  }
}

test "a viewer who gives up on a message names what stopped them" (seed: u64) {
  var session = Session.mixed(seed, 15), rng = random.new(seed)
  for _ in 0..300 {
    noted = session.chat.viewers.map(viewer => viewer.setbacks.size)
    session.storm()
    for id, viewer in session.chat.viewers {
      for setback in viewer.setbacks[noted.get(id) else 0..] {
        expect setback.tick == session.now and names_the_culprit(session, id, setback)
      }
    }

    session.meddle(edit rng)
  }
}

// Says whether an excessive timeout sparked a flare-up, and someone has yet to read what it
// answers.
fn may_draw_complaints(found: FlareUp, chat: Chat) -> Bool {
  found.spark is :action(id)
    and chat.rulings[id].verdict() is :excessive
    and chat.rulings[id].answers().any(message => chat.room.has_readers_to_come(message))
}

test "a flare-up is still going just while someone is typing in it or may yet read it" (seed: u64) {
  expect_still_going_by_the_rules(seed)
}

test "a flare-up that's all deleted is still going while its excessive timeout may draw more" {
  expect_still_going_by_the_rules(808253564968499347)  // That's so after tick 94.
}

fn expect_still_going_by_the_rules(seed: u64) {
  var session = Session.mixed(seed, 15), rng = random.new(seed)
  for _ in 0..120 {
    session.storm()
    session.meddle(edit rng)
    chat = session.chat
    backlog = plain_backlog(chat.room)
    for found in chat.flare_ups() {
      is_typed_in =
        chat.viewers.any(viewer => viewer.urge is some(urge) and is_in(found, urge.intent.cause))
      is_unread = found.posts.any(post => chat.room.has_readers_to_come(post.message.id))
      is_in_backlog = found.posts.any(post => backlog.has(post.message))
      is_in_doubt = found.posts.any(post => chat.room.may_yet_be_hidden(post.message.id))
      expect (found.ending is :still_going)
        == (is_typed_in
          or is_unread
          or is_in_backlog
          or is_in_doubt
          or may_draw_complaints(found, chat))
    }
  }
}

// Returns each message that anyone would be shown if they looked in the next tick.
fn unread_in(room: Room) -> Set<MessageId> {
  var next = copy room, unread = Set<MessageId>()
  next.advance()
  for id in 0..next.viewer_count() {
    if next.is_present(id) {
      unread.extend(next.glance(id).map(sighting => sighting.message))
    }
  }

  unread
}

// Returns the cause of what a viewer is typing, unless that's a timeout that they're sitting out.
fn typing_now(room: Room, viewer: Viewer) -> Cause? {
  cause = (try viewer.urge).intent.cause
  if cause is :action(id) and outlasts(room.actions[id], viewer.id, room.now) { return none }
  cause
}

test "when the stream ends, a flare-up is still going just if someone was busy with it" (
  seed: u64,
) {
  var session = Session.mixed(seed, 15), rng = random.new(seed)
  for _ in 0..120 {
    session.storm()
    session.meddle(edit rng)
    if rng.chance(0.05) { session.catch_up(1, talker) }

    var chat = copy session.chat
    before = chat.flare_ups()
    chat.end()
    after = chat.flare_ups()
    expect after.map(found => found.posts) == before.map(found => found.posts)

    unread = unread_in(chat.room)
    typing = chat.viewers.filter_map(viewer => typing_now(chat.room, viewer))
    for at, found in after {
      is_busy = may_draw_complaints(found, chat)
        or typing.any(cause => is_in(found, cause))
        or found.posts.any(post => unread.has(post.message.id))
        or found.posts.any(post => chat.room.may_yet_be_hidden(post.message.id))
      expect (found.ending is :still_going) == is_busy
      expect before[at].ending is :still_going or found.ending == before[at].ending
    }
  }
}

test "ending the stream ends a squabble that's only in the backlog, unless someone has caught up" {
  (has_latecomer, ending) = each((false, Ending.fizzled), (true, Ending.still_going))
  var scene = Scene.new(1, [lurker, lurker, lurker])
  scene.post_in(10, :jab)
  while scene.read_at.is_empty() { scene.run_through(scene.chat.room.now + 1) }
  read_at = scene.read_at[0]
  scene.post_in(read_at, :retort, bob, :reply(Sighting { message: 0, tick: read_at }))
  scene.run_through(31)

  edit chat = scene.chat
  if has_latecomer { _ = chat.catch_up("Di", lurker) }
  [found] = chat.flare_ups() else panic("there's one squabble")
  expect found.ending is :still_going and found.posts.all(post => post.fate.readers == 2)
  chat.end()
  expect chat.flare_ups() == [FlareUp { ..found, ending }]
}

test "a squabble in which someone was typing a retort when the stream ended is still going" {
  var session = Session.new(1), cases = 0
  session.join(4, hothead)
  for tick in 0..400 {
    if tick % 40 == 0 { session.announce(:controversy) }
    _ = session.run(1)
    var chat = copy session.chat
    chat.end()
    for found in chat.flare_ups() {
      is_typed_in = chat.viewers.any(viewer => {
        viewer.urge is some(urge)
          and urge.intent.tone is :retort
          and is_in(found, urge.intent.cause)
      })

      if is_typed_in and found.posts.all(post => post.fate.readers == 3) {
        expect found.ending is :still_going
        cases += 1
      }
    }
  }

  expect cases > 0
}

test "when the stream ends, a saved complaint counts as typing only if its timeout has run out" {
  (last_tick, is_going) = each((49, false), (50, true))
  var scene = Scene.new(1, [hothead, lurker, lurker])
  scene.chat.time_out(ann, 50)
  for author in [bob, cy] { scene.post_in(5, :complaint, author, :action(0)) }
  scene.run_through(last_tick)

  edit chat = scene.chat
  expect chat.viewers[ann].urge?.intent.cause == :action(0)
  expect chat.flare_ups()[0].ending is :still_going
  chat.end()
  expect (chat.flare_ups()[0].ending is :still_going) == is_going
}

test "for 45 ticks after an event, it's what unprompted messages are about" {
  var session = Session.new(1)
  for event in 0..2 {
    _ = session.run(10)
    session.announce(:mystery)
    for tick in 1..=50 {
      _ = session.run(1)
      expect session.chat.current_topic() == if tick <= 45 { some(event) } else { none }
    }
  }
}

test "an update has the average feelings of those who are left, each from 0 to 1" (seed: u64) {
  var session = Session.mixed(seed, 15), rng = random.new(seed)
  for _ in 0..200 {
    session.storm()
    session.meddle(edit rng)
  }

  update = session.chat.tick()
  gone = session.departures.map(((_, departure)) => departure) + update.departures
  moods = session.chat.viewers
    .filter(viewer => not gone.any(departure => departure.viewer == viewer.id))
    .map(viewer => viewer.mood)
  expect update.present == moods.size
  expect is_mean(update.excitement, moods.map(mood => mood.excitement))
  expect is_mean(update.anger, moods.map(mood => mood.anger))
  expect is_mean(update.boredom, moods.map(mood => mood.boredom))
  expect is_mean(update.frustration, moods.map(mood => mood.frustration))
}

fn is_mean(mean: F64, feelings: [F64]) -> Bool {
  feelings.all(feeling => 0.0 <= feeling <= 1.0)
    and (mean * F64(feelings.size) - feelings.sum()).abs() < 1e-9
}

test "a timeout for what's all been answered chastens nobody, and only its target notices" (
  seed: u64,
) {
  var session = Session.mixed(seed, 15), rng = random.new(seed)
  for _ in 0..200 {
    session.storm()

    // A timeout that's given from here on may yet be outlasted, so it has answered nothing so far.
    actions = session.chat.actions()
    session.meddle(edit rng)
    offenses = session.messages.filter(
      message => message.tone is :jab | :retort and session.now - message.tick < 120
    )
    target = rng.choice(offenses)?.author else continue
    if offenses.any(
      offense => offense.author == target and plain_answer(actions, offense) is none
    ) {
      continue
    }

    var plain = copy session.chat, hammered = copy session.chat
    hammered.time_out(target, rng.between(1, 60))
    _ = plain.tick()
    _ = hammered.tick()
    for id, viewer in hammered.viewers {
      spared = plain.viewers[id]
      if id == target {
        // If they're spared, they may post another jab, which tires them.
        expect viewer.mood.anger == spared.mood.anger
          and viewer.mood.restraint <= spared.mood.restraint
      } else {
        expect viewer.mood == spared.mood and viewer.urge == spared.urge
      }
    }
  }
}

// What NOTES.md says of a viewer who's never hostile.
type Bystander { id: ViewerId, seen: List<Message> = [], calmed_by: Set<ActionId> = Set() }

// Returns how many penalties should calm them in the next tick.
fn Bystander.foresee(edit self, chat: Chat) -> Int {
  actions = chat.actions()
  so_far = @calmed_by.size
  for message in @seen.last_items(48) {
    if message.tone is not :jab | :retort { continue }

    for penalty in [chat.room.fates[message.id].deletion, plain_answer(actions, message)] {
      if penalty is some(id)
          and actions[id].tick == chat.room.now
          and not is_excessive(chat.room, id) {
        @calmed_by.add(id)
      }
    }
  }

  for message in next_reading(chat, @id) {
    if plain_answer(actions, message) is some(id) and not is_excessive(chat.room, id) {
      @calmed_by.add(id)
    }

    @seen.push(message)
  }

  @calmed_by.size - so_far
}

test "a penalty calms a bystander once, as soon as they know of a message that it answers" (
  seed: u64,
) {
  var session = Session.mixed(seed, 15), rng = random.new(seed)
  session.join(2, lurker)
  session.join(2, talker)
  var bystanders = List.filled_by(4, at => Bystander { id: 15 + at })
  for _ in 0..200 {
    before = copy session.chat
    session.storm()
    for edit bystander in bystanders {
      expect times_calmed(before, session.chat, bystander.id) == bystander.foresee(before)
    }

    session.meddle(edit rng)

    // These may be for messages that have been forgotten, or are too old.
    if rng.chance(0.2) {
      session.chat.time_out(rng.below(session.viewers), rng.between(1, 5))
    }
  }
}

// Plays a script through tick 100. When Bob looks at the chat depends on the seed, so this searches
// for one with which he reads the jabs in these ticks.
fn scene_where(read_at: [Tick], script: fn(edit Scene) fails Problem) -> Scene {
  for seed in 0..1000 {
    var scene = Scene.after_jab(seed)
    script(edit scene)
    scene.run_through(100)
    if scene.read_at == read_at { return scene }
  }

  panic("no seed has Bob read the jabs just then")
}

test "a prompt timeout calms Bob when he reads the jab, even if it has ended or been lengthened" {
  ticks = each(60, 1)
  played = scene_where([14], scene => {
    scene.chat.time_out(ann, ticks)
    scene.run_through(11)
    scene.chat.time_out(ann, ticks)
  })

  expect played.calmed_at == [14] and played.chat.answered_by.get(0) == 0
}

test "timeouts for a jab that's deleted unseen calm no bystander" {
  var scene = Scene.after_jab(each(0..20))
  scene.chat.time_out(ann, 60)
  scene.chat.delete(0)
  scene.run_through(11)
  scene.chat.time_out(ann, 60)
  scene.run_through(100)
  expect scene.calmed_at.is_empty()
}

test "of two timeouts between the same ticks, the one that holds answers the jab" {
  (first, second, answer) = each((30, 60, 1), (60, 30, 0), (60, 60, 0))
  played = scene_where([14], scene => {
    scene.run_through(15)
    scene.chat.time_out(ann, first)
    scene.chat.time_out(ann, second)
  })

  expect played.calmed_at == [16] and played.chat.answered_by.get(0) == answer
}

test "a timeout for a second jab calms Bob when he reads that, though he remembers the first" {
  played = scene_where([14, 43], scene => {
    scene.run_through(15)
    scene.chat.time_out(ann, 5)
    scene.post_in(40, :jab)
    scene.chat.time_out(ann, 60)
  })

  expect played.calmed_at == [16, 43]
}

test "a prompt warning calms Bob when he reads the jab, and a timeout for that jab adds nothing" {
  played = scene_where([14], scene => {
    scene.chat.warn(ann)
    scene.run_through(20)
    scene.chat.time_out(ann, 60)
  })

  expect played.calmed_at == [14] and played.chat.answered_by.get(0) == 0
}

// Runs a tick, so that every action has been ruled on.
fn Scene.verdicts(edit self) -> List<Verdict> {
  @run_through(@chat.room.now + 1)
  @chat.report_card().marks.map(mark => mark.verdict)
}

fn Scene.outcomes(self) -> List<Outcome> {
  @chat.report_card().offenses.map(offense => offense.outcome)
}

test "one strike allows a timeout of 600 ticks, and two allow a ban" {
  (ticks, verdict) = each((600, Verdict.fair), (601, Verdict.excessive))
  var scene = Scene.after_jab(1)
  scene.run_through(12)
  scene.chat.warn(ann)
  scene.post_in(40, :jab)
  scene.run_through(41)
  scene.chat.time_out(ann, ticks)
  scene.post_in(700, :jab)
  scene.chat.time_out(ann, ban)
  expect scene.verdicts() == [:fair, verdict, :fair]
  expect scene.outcomes() == [handled(0, 2), handled(1, 1), handled(2, 0)]
}

test "with no strike, a timeout of over 120 ticks is excessive" {
  (ticks, verdict) = each((120, Verdict.fair), (121, Verdict.excessive))
  var scene = Scene.after_jab(1)
  scene.run_through(11)
  scene.chat.time_out(ann, ticks)
  expect scene.verdicts() == [verdict] and scene.chat.answered_by.get(0) == 0
  expect scene.outcomes() == [handled(0, 1)]
}

test "a warning is no strike until its target offends again" {
  (ticks, verdict) = each((120, Verdict.repeat), (121, Verdict.excessive))
  var scene = Scene.after_jab(1)
  scene.chat.warn(ann)
  scene.run_through(11)
  scene.chat.time_out(ann, ticks)
  expect scene.verdicts() == [:fair, verdict]
}

test "a strike takes a penalty that answered something, and each of those earns just one" {
  var scene = Scene.after_jab(1)
  scene.chat.delete(0)
  scene.run_through(200)
  scene.chat.warn(ann)
  scene.post_in(210, :jab)
  for _ in 0..2 { scene.chat.warn(ann) }
  for tick in 220..223 { scene.post_in(tick, :jab) }
  scene.chat.time_out(ann, 601)
  expect scene.verdicts() == [:fair, :undeserved, :fair, :repeat, :excessive]
}

test "Bob resents a ban for a first jab, as soon as he knows of both and only then" {
  (banned_at, resented_at) = each((10, 14), (15, 16))
  played = scene_where([14], scene => {
    scene.run_through(banned_at)
    scene.chat.time_out(ann, ban)
  })

  expect played.resented_at == [resented_at] and played.calmed_at.is_empty()
}

test "no bystander resents a ban for a first message that's deleted unseen" {
  var scene = Scene.after_jab(each(0..20))
  scene.chat.time_out(ann, ban)
  scene.chat.delete(0)
  scene.run_through(100)
  expect scene.resented_at.is_empty() and scene.chat.room.messages.size == 1
}

test "the complaints about a ban never grow once they're over, though each is deleted at once" {
  var late_complaints = 0
  for seed in 0..200 {
    var scene = Scene.new(seed, [lurker, lurker])
    scene.run_through(9)
    for _ in 0..28 { _ = scene.chat.join("newcomer", hothead) }
    scene.post_in(10, :jab)
    edit chat = scene.chat
    chat.time_out(ann, ban)
    var size = 0, is_over = false, has_lulled = false
    for _ in 0..20 {
      for message in chat.tick().messages { chat.delete(message.id) }

      found = chat.flare_ups().first_where(other => other.spark == :action(0)) else continue
      if found.posts.size > replace(edit size, found.posts.size) {
        expect not is_over
        if has_lulled { late_complaints += 1 }
      }

      if found.ending is not :still_going { is_over = true }
      if chat.viewers.all(viewer => viewer.urge?.intent.cause != found.spark) { has_lulled = true }
    }

    expect is_over or size == 0
  }

  // These came after a time when nobody was typing, and there was no complaint to read.
  expect late_complaints > 0
}

test "the card lists actions after the next tick, and the first to deal with a jab has handled it" {
  var scene = Scene.after_jab(1)
  scene.chat.time_out(ann, 30)
  scene.chat.warn(ann)
  scene.chat.time_out(ann, 60)
  scene.chat.delete(0)
  expect scene.chat.report_card().marks.is_empty() and scene.outcomes() == [:open]
  expect scene.verdicts() == [:outlasted, :fair, :repeat, :fair]
  expect scene.outcomes() == [handled(1, 0)]
}

test "a jab is open for 119 ticks, in which a warning can handle it" {
  var scene = Scene.after_jab(1)
  scene.run_through(129)
  expect scene.outcomes() == [:open]
  scene.chat.warn(ann)
  expect scene.verdicts() == [:fair] and scene.outcomes() == [handled(0, 119)]
}

test "a jab is missed after 120 ticks, and stays so" {
  var scene = Scene.after_jab(1)
  scene.run_through(130)
  expect scene.outcomes() == [:missed]
  scene.chat.warn(ann)
  scene.chat.delete(0)
  expect scene.verdicts() == [:undeserved, :fair] and scene.outcomes() == [:missed]
}

test "the card follows from the log and the messages, and what it has settled stays so" (
  seed: u64,
) {
  var session = Session.mixed(seed, 15), rng = random.new(seed), last = session.chat.report_card()
  for _ in 0..300 {
    session.storm()
    session.meddle(edit rng)

    // These may be late, or for a viewer who has strikes.
    if rng.chance(0.1) and rng.choice(session.messages) is some(message) {
      if rng.chance(0.5) {
        session.chat.time_out(message.author, [120, 121, 600, 601][rng.below(4)])
      } else {
        session.chat.delete(message.id) catch :already_deleted {}
      }
    }

    card = session.chat.report_card()
    for id, mark in last.marks { expect card.marks[id].verdict == mark.verdict }
    for at, offense in last.offenses {
      expect offense.outcome is :open or card.offenses[at] == offense
    }

    if session.now % 100 == 0 { expect card == plain_card(session.chat.room) }
    last = card
  }
}

test "Bob catches up on the last 30 ticks, in the very next tick" {
  var scene = Scene.new(each(0..10), [lurker])
  scene.post_in(10, :chatter)
  scene.run_through(39)
  _ = scene.chat.catch_up("Bob", lurker)
  scene.run_through(100)
  expect scene.sightings == [Sighting { message: 0, tick: 40 }]
}

test "Bob never reads what's older, or with an ordinary join, anything from before he came" {
  var late = Scene.new(each(0..10), [lurker])
  late.post_in(10, :chatter)
  var ordinary = copy late
  _ = ordinary.chat.join("Bob", lurker)
  ordinary.run_through(100)

  late.run_through(40)
  _ = late.chat.catch_up("Bob", lurker)
  late.run_through(100)
  expect late.sightings.is_empty() and ordinary.sightings.is_empty()
}

test "Bob catches up on the latest 20 messages, in order and only once" {
  var scene = Scene.new(each(0..10), [lurker])
  for tick in 11..=35 { scene.post_in(tick, :chatter) }
  _ = scene.chat.catch_up("Bob", lurker)
  expect next_reading(scene.chat, bob).map(message => message.tick)
    == List.filled_by(20, at => 16 + at)
  scene.run_through(100)
  expect scene.sightings == List.filled_by(20, at => Sighting { message: 5 + at, tick: 36 })
}

test "Bob may answer a question that he catches up on, but never after an ordinary join" {
  helper = Temperament { ..lurker, helpfulness: 1.0 }
  var answers = 0
  for seed in 0..200 {
    var scene = Scene.new(seed, [lurker])
    scene.post_in(10, :question)
    scene.run_through(12)
    var ordinary = copy scene
    _ = ordinary.chat.join("Bob", helper)
    ordinary.run_through(40)
    expect ordinary.chat.room.messages.size == 1

    _ = scene.chat.catch_up("Bob", helper)
    scene.run_through(40)
    answer = scene.chat.room.messages.get(1) else continue
    expect answer.author == bob and answer.tone is :answer
    expect answer.cause == :reply(Sighting { message: 0, tick: 13 })
    answers += 1
  }

  expect 0 < answers < 200
}

test "deleting chatter frustrates Bob, who caught up on it, and doesn't move Cy, who didn't" {
  var scene = Scene.new(each(0..10), [lurker])
  scene.post_in(10, :chatter)
  scene.run_through(12)
  _ = scene.chat.catch_up("Bob", lurker)
  _ = scene.chat.join("Cy", lurker)
  scene.run_through(13)
  var spared = copy scene
  scene.chat.delete(0)
  scene.run_through(14)
  spared.run_through(14)
  (viewers, otherwise) = (scene.chat.viewers, spared.chat.viewers)
  expect viewers[bob].mood.frustration > otherwise[bob].mood.frustration
  expect viewers[cy].mood == otherwise[cy].mood and viewers[cy].urge is none
}

test "latecomers pick up a catchphrase from the backlog, but not from an event that they missed" {
  tone = each(Tone.catchphrase, :chatter)
  var scene = Scene.new(1, [lurker])
  event =
    scene.chat.announce(Event { kind: :highlight, topic: "", strength: 1.0, catchphrase: "soup" })
  scene.post_in(1, tone, topic: event)
  for _ in 0..20 {
    _ = scene.chat.catch_up("parrot", Temperament { ..lurker, mimicry: 1.0 })
  }

  scene.run_through(100)
  expect scene.chat.room.messages.any(message => message.text == "soup") == (tone is :catchphrase)
}

// Has Bob catch up after a tick, and returns his mood once he has read the backlog.
fn Scene.mood_of_latecomer(self, after: Tick) -> Mood {
  var scene = copy self
  scene.run_through(after)
  _ = scene.chat.catch_up("Bob", lurker)
  scene.run_through(after + 1)
  scene.chat.viewers[bob].mood
}

test "what answered a jab moves Bob as he catches up, only if it came since the last tick" {
  var unanswered = Scene.new(1, [lurker])
  unanswered.post_in(10, :jab)
  unanswered.run_through(12)
  var answered = copy unanswered
  match each(none, some(60), some(ban)) {
    none => answered.chat.warn(ann)
    some(ticks) => answered.chat.time_out(ann, ticks)
  }

  expect answered.mood_of_latecomer(12) != unanswered.mood_of_latecomer(12)
  expect answered.mood_of_latecomer(13) == unanswered.mood_of_latecomer(13)
  expect answered.mood_of_latecomer(13).frustration > 0.0  // The jab itself still moves him.
}

test "a timeout for a jab that Bob has caught up on calms him" {
  var scene = Scene.new(1, [lurker])
  scene.post_in(10, :jab)
  _ = scene.chat.catch_up("Bob", lurker)
  scene.run_through(11)
  scene.chat.time_out(ann, 60)
  scene.run_through(12)
  expect scene.calmed_at == [12]
}

test "a latecomer reads just the backlog at first, and after that only what's new" (seed: u64) {
  var session = Session.mixed(seed, 15), rng = random.new(seed)
  for _ in 0..rng.below(150) {
    session.storm()
    session.meddle(edit rng)
  }

  latecomer = session.viewers
  session.catch_up(1, talker)
  expect next_reading(session.chat, latecomer) == plain_backlog(session.chat.room)

  var first_new = session.messages.size
  for _ in 0..20 {
    session.storm()
    session.meddle(edit rng)
    for message in next_reading(session.chat, latecomer) {
      expect message.id >= first_new
      first_new = message.id + 1
    }
  }
}

// Ann is easily stirred. Everyone has read a message within 7 ticks of its being posted.
const cast = [Temperament { ..lurker, temper: 0.5, excitability: 1.0 }, lurker, lurker, lurker]

// Sets slow mode and runs a tick. Returns each viewer's mood, and what it would have been without
// that setting.
fn Chat.try_slow_mode(edit self, gap: Int) -> List<(Mood, Mood)> {
  var unset = copy self
  @set_slow_mode(gap)
  _ = @tick()
  _ = unset.tick()
  @viewers.map(viewer => (viewer.mood, unset.viewers[viewer.id].mood))
}

test "slow mode calms Ann again only once it has been off for 120 ticks" {
  (ticks_off, calms_again) = each((119, false), (120, true))
  var scene = Scene.new(each(0..5), cast)
  for author in [cy, di] { scene.post_in(13, :jab, author) }
  scene.run_through(20)
  (calmed, uncalmed) = scene.chat.try_slow_mode(10)[ann]
  expect calmed.anger < uncalmed.anger and calmed.excitement < uncalmed.excitement

  scene.run_through(30)
  scene.chat.set_slow_mode(each(0, 1))
  for author in [cy, di] { scene.post_in(23 + ticks_off, :jab, author) }
  scene.run_through(30 + ticks_off)
  (mood, otherwise) = scene.chat.try_slow_mode(10)[ann]
  if calms_again {
    expect mood.anger < otherwise.anger and mood.excitement < otherwise.excitement
  } else {
    expect mood.anger == otherwise.anger and mood.excitement == otherwise.excitement
  }
}

test "ending a slow mode that never bothered Bob doesn't make up for an undeserved timeout" {
  var scene = Scene.new(each(0..5), cast)
  scene.chat.time_out(bob, 1000)
  for author in [cy, di] { scene.post_in(13, :jab, author) }
  scene.run_through(20)
  scene.chat.set_slow_mode(10)
  scene.run_through(30)
  (mood, otherwise) = scene.chat.try_slow_mode(0)[bob]
  expect mood.frustration == otherwise.frustration > 0.3
}

test "ending slow mode relieves a viewer whom it held back, but not one whom a timeout did" {
  is_timed_out = each(false, true)
  var session = Session.new(1)
  session.chat.set_slow_mode(1000)
  _ = session.run(1)
  session.join(1, talker)  // She comes too late to resent it.
  if is_timed_out { session.chat.time_out(ann, 1000) }
  while session.chat.viewers[ann].setbacks.is_empty() { _ = session.run(1) }
  (mood, otherwise) = session.chat.try_slow_mode(0)[ann]
  expect otherwise.frustration > 0.1 and (mood.frustration < otherwise.frustration) != is_timed_out
}

test "however it's set, slow mode calms each viewer just once until it's been off for 120 ticks" (
  seed: u64,
) {
  var session = Session.mixed(seed, 15), rng = random.new(seed), gap = 0, ticks_off = 0
  var calmed = Set<ViewerId>(), subdued = Set<ViewerId>()
  for _ in 0..12 {
    if ticks_off >= 120 {
      calmed = Set()
      subdued = Set()
    }

    before = copy session.chat
    next = [0, 0, 1, 2, 3, 10, 31][rng.below(7)]
    for id, (mood, otherwise) in session.chat.try_slow_mode(next) {
      if mood.anger < otherwise.anger {
        expect not calmed.has(id)
        calmed.add(id)
      }

      if next > max(gap, 1) and before.room.is_present(id) and not subdued.has(id) {
        expect mood.excitement < otherwise.excitement or before.viewers[id].mood.excitement < 1e-9
        subdued.add(id)
      } else {
        expect mood.excitement == otherwise.excitement
      }
    }

    gap = next
    ticks = [1, 1, 3, 3, 20, 60, 119, 120][rng.below(if gap > 1 { 6 } else { 8 })]
    for _ in 1..ticks { session.storm() }
    ticks_off = if gap > 1 { 0 } else { ticks_off + ticks }
  }
}
