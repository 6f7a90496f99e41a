// A simulated livestream audience, for a trainee moderator to practice on.
//
// This file has the library's calls, and the steps of a tick. An app opens a `Chat`, adds viewers
// and stream events, and runs it tick by tick, with the moderator's actions in between. It can ask
// for the flare-ups and the report card at any time. In a tick, each new action is ruled on, and
// then each viewer in turn takes in the news, reads, may post, and may leave.
//
// Every export `uses nothing`: no clock, no outside randomness and no files. That's what makes a
// replay exact.

import random
import ./sim/ending
import ./sim/event { Event }
import ./sim/flare_ups { FlareUp, is_tree, is_whole }
import ./sim/odds { Crowd }
import ./sim/phrasebook { Blanks, Phrasebook, Template, TemplateProblem }
import ./sim/report_card { Outcome, ReportCard, has_outcome }
import ./sim/room {
  Action, ActionId, Arrival, EventId, Intent, Measure, Message, MessageId, Room, Tick, Timeout,
  ViewerId,
}
import ./sim/ruling { Answer, Ruling, deserves, is_about }
import ./sim/still_going
import ./sim/temperament { Mood, Temperament, is_fraction }
import ./sim/viewer { LeavingReason, Viewer }

// Why a call was refused.
pub type Problem =
  | bad_temperament
  | bad_strength
  | bad_duration
  | unknown_viewer
  | unknown_message
  | already_deleted
  | stream_ended

pub data Departure { viewer: ViewerId, reason: LeavingReason }

// What happened in one tick.
pub data Update {
  tick: Tick,
  messages: List<Message>,
  departures: List<Departure>,
  // How many viewers are left, and their average feelings, from 0 to 1.
  present: Size,
  excitement: F64,
  anger: F64,
  boredom: F64,
  frustration: F64,
}

// For this many ticks after an event, it's what unprompted messages are about.
const topic_lifetime = 45

data Topic { event: EventId, since: Tick }

pub type Chat {
  seed: u64,
  title: Text,
  phrasebook: Phrasebook,
  room: Room = Room.new(),
  // By id, including those who have left.
  viewers: List<Viewer> = [],
  events: List<Event> = [],
  // The latest event that was noticed.
  topic: Topic? = none,
  // Viewers take in events and then actions at the next tick, so a replay needn't know how the two
  // were interleaved.
  first_new_event: EventId = 0,
  // By action. Those since the last tick have none yet, as a timeout may still be outlasted.
  rulings: List<Ruling> = [],
  // The warning or timeout that answered each jab or retort, if one has.
  answered_by: Map<MessageId, ActionId> = Map(),
  has_ended: Bool = false,
}
  // --- The record ---
  // The room's claims are about its record, so nothing may be dropped from that or rewritten.
  claim every pub method except [tick] {
    @room.now == old @room.now and @room.messages == old @room.messages
  }
  claim every pub method {
    @room.actions.size >= old @room.actions.size
      and @room.actions[..old @room.actions.size] == old @room.actions
  }
  claim every pub method except [set_slow_mode] { @room.gap() == (old @room).gap() }
  // Nothing happens once the stream has ended.
  claim every pub method {
    if old @has_ended { identical(self, old self) }
  }
  claim every pub method except [end] { @has_ended == old @has_ended }

  // --- The audience ---
  // Each viewer has a seat, and keeps the tick at which they joined.
  claim @viewers.size == @room.viewer_count()
  claim every pub method {
    every id in 0..old @viewers.size { @room.joined_at(id) == (old @room).joined_at(id) }
  }
  // Nobody comes back.
  claim every pub method {
    every id in 0..old @viewers.size {
      if @room.is_present(id) { (old @room).is_present(id) }
    }
  }

  // --- Reading ---
  // A message can change a viewer's mood, or teach them a catchphrase, only if they read it. They
  // read only what they were shown.
  claim every id, viewer in @viewers {
    viewer.id == id and every seen in viewer.has_read {
      @room.has_shown(id, seen.message) and @room.messages.get(seen.message)?.author == seen.author
    }
  }
  // Nobody reads a message twice, or out of order.
  claim every viewer in @viewers {
    every later, seen in viewer.has_read {
      every earlier, other in viewer.has_read {
        if earlier < later { other.message < seen.message }
      }
    }
  }
  // Nor one from before the 30 ticks before they joined.
  claim every id, viewer in @viewers {
    every seen in viewer.has_read {
      @room.messages.get(seen.message) is some(message) and message.tick > @room.joined_at(id) - 30
    }
  }
  // Nobody so much as starts a reply to a message that they weren't shown.
  claim every id, viewer in @viewers {
    if viewer.replying_to() is some(sighting) { @room.can_provoke(id, :reply(sighting)) }
  }
  // Nor a complaint about a penalty for something that they weren't shown.
  claim every id, viewer in @viewers {
    if viewer.objecting_to() is some(action) { @room.concerns(id, action) }
  }

  // --- Rulings ---
  // Each action is ruled on at the very next tick.
  claim @rulings.size <= @room.actions.size
  claim every id, action in @room.actions {
    if id >= @rulings.size { action.tick == @room.now }
  }
  // Nothing else rules on one, or answers a message.
  claim every pub method except [tick] { @answered_by == old @answered_by }
  claim every pub method except [tick] { @rulings == old @rulings }
  // A message is answered only by a warning or a timeout that it deserved, and never by a second
  // one.
  claim every message, action in @answered_by {
    message < @room.messages.size
      and action < @room.actions.size
      and @room.actions[action].measure is :warning(_) | :timeout(_)
      and deserves(@room.messages[message], @room.actions[action])
  }
  claim every pub method {
    every message, action in old @answered_by { @answered_by.get(message) == action }
  }
  // A ruling is final.
  claim every pub method {
    @rulings.size >= old @rulings.size and @rulings[..old @rulings.size] == old @rulings
  }
  // So is a message's being handled or missed.
  claim every pub method {
    every message in old @room.messages {
      every outcome: Outcome {
        if outcome is not :open and has_outcome(old @room, old @rulings, message, outcome) {
          has_outcome(@room, @rulings, message, outcome)
        }
      }
    }
  }

// A ruling reaches a viewer by no other route, so let_judge's claim covers them all.
claim never uses Viewer.take_ruling except [Chat.let_judge]

// Says that `measure` is all that was added to the log, and that it's dated now.
spec fn has_logged(before: Room, after: Room, measure: Measure) -> Bool {
  after.actions == before.actions + [Action { tick: before.now, measure }]
}

// Opens an empty chat. Its title is what viewers talk about when nothing has happened.
export fn Chat.new(seed: u64, title: Str, templates: [Template]) -> Chat fails TemplateProblem
    uses nothing {
  claim if succeeds { not result.has_ended }

  Chat { seed, title, phrasebook: Phrasebook.new(templates, random.stream(seed, 0)) }
}

// Adds a viewer, at any time. Ids count up from 0.
export fn Chat.join(edit self, name: Str, temperament: Temperament) -> ViewerId fails Problem
    uses nothing {
  claim succeeds == (not @has_ended and temperament.is_valid())
  claim if succeeds { result == old @viewers.size and @room.is_present(result) }
  claim if succeeds {
    @room.joined_at(result) == @room.now and @room.actions == old @room.actions
  }

  claim if fails { identical(self, old self) }

  @admit(name, temperament, :ordinary)
}

// Adds a viewer as `join` does. In the next tick, they read those of the latest 20 messages that
// were posted in the 30 ticks before they joined.
export fn Chat.catch_up(edit self, name: Str, temperament: Temperament) -> ViewerId fails Problem
    uses nothing {
  claim succeeds == (not @has_ended and temperament.is_valid())
  claim if succeeds { result == old @viewers.size and @room.is_present(result) }
  claim if succeeds {
    @room.joined_at(result) == @room.now and @room.actions == old @room.actions
  }

  claim if fails { identical(self, old self) }

  @admit(name, temperament, :catching_up)
}

fn Chat.admit(edit self, name: Str, temperament: Temperament, arrival: Arrival) -> ViewerId {
  if @has_ended { fail Problem.stream_ended }
  if not temperament.is_valid() { fail Problem.bad_temperament }

  id = @room.admit(arrival)
  @viewers.push(Viewer.new(id, name, temperament, random.stream(@seed, id + 1)))
  id
}

// Has something happen on the stream, which viewers take in at the next tick. Ids count up from 0.
export fn Chat.announce(edit self, event: Event) -> EventId fails Problem uses nothing {
  claim succeeds == (not @has_ended and 0.0 <= event.strength <= 1.0)
  claim if succeeds { result == old @events.size }
  claim if fails { identical(self, old self) }

  if @has_ended { fail :stream_ended }
  if not is_fraction(event.strength) { fail :bad_strength }

  id = @events.size
  @events.push(event)
  if event.is_noticed() { @topic = Topic { event: id, since: @room.now } }
  id
}

// From the next tick on, each viewer's posts are at least `gap` ticks apart. 0 turns that off.
export fn Chat.set_slow_mode(edit self, gap: Int) fails Problem uses nothing {
  claim fails == (@has_ended or gap < 0)
  claim if fails { identical(self, old self) }
  claim if succeeds {
    @room.gap() == gap and has_logged(old @room, @room, :slow_mode(gap))
  }

  if @has_ended { fail :stream_ended }
  if gap < 0 { fail :bad_duration }
  @room.set_slow_mode(gap)
}

// Warns a viewer, which silences nobody and hides nothing.
export fn Chat.warn(edit self, viewer: Int) fails Problem uses nothing {
  claim succeeds == (not @has_ended and 0 <= viewer < @viewers.size)
  claim if fails { identical(self, old self) }
  claim if succeeds { has_logged(old @room, @room, :warning(viewer)) }

  if @has_ended { fail :stream_ended }
  if not 0 <= viewer < @viewers.size { fail :unknown_viewer }
  @room.warn(viewer)
}

// Silences a viewer for the next `ticks` ticks.
export fn Chat.time_out(edit self, viewer: Int, ticks: Int) fails Problem uses nothing {
  claim succeeds == (not @has_ended and 0 <= viewer < @viewers.size and ticks >= 1)
  claim if fails { identical(self, old self) }
  claim if succeeds {
    has_logged(old @room, @room, :timeout(Timeout { viewer, ticks }))
  }

  if @has_ended { fail :stream_ended }
  if not 0 <= viewer < @viewers.size { fail :unknown_viewer }
  if ticks < 1 { fail :bad_duration }
  @room.time_out(viewer, ticks)
}

// Hides a message from everyone who hasn't seen it yet.
export fn Chat.delete(edit self, message: Int) fails Problem uses nothing {
  claim succeeds
    == (not @has_ended
      and 0 <= message < @room.messages.size
      and not (old @room).is_deleted(message))
  claim if fails { identical(self, old self) }
  claim if succeeds { has_logged(old @room, @room, :deletion(message)) }

  if @has_ended { fail :stream_ended }
  if not 0 <= message < @room.messages.size { fail :unknown_message }
  if @room.is_deleted(message) { fail :already_deleted }
  @room.delete(message)
}

// Ends the stream. From then on the chat can only be read.
export fn Chat.end(edit self) fails Problem uses nothing {
  claim fails == old @has_ended

  // It isn't logged, and changes nothing that the report card is drawn from.
  claim identical(self, Chat { ..old self, has_ended: true })

  if @has_ended { fail :stream_ended }
  @has_ended = true
}

// Returns all that the moderator has done, by id.
export fn Chat.actions(self) -> List<Action> uses nothing { @room.actions }

// Returns how the moderator has done, apart from the actions since the last tick.
export fn Chat.report_card(self) -> ReportCard uses nothing { report_card.of(@room, @rulings) }

// Returns the flare-ups so far, in the order that they began.
export fn Chat.flare_ups(self) -> List<FlareUp> uses nothing {
  // A flare-up has all that followed from its spark, each message under the one that provoked it.
  claim every found in result {
    is_tree(found.posts)
      and is_whole(found.posts, @room)
      and found.spark == found.posts[0].message.cause
  }

  // No flare-up is said to be ended by a warning or a timeout that's older than its first message.
  claim every found in result {
    if found.ending is :moderated(id)
        and @room.actions.get(id) is some(action)
        and action.measure is :warning(_) | :timeout(_) {
      action.tick >= found.posts[0].message.tick
    }
  }

  // Viewers take their turns by id, and a deletion comes after the tick that it's dated with.
  setbacks = @viewers.flat_map(viewer => viewer.setbacks) + ending.deletions_that_hid(@room)
  going = still_going.links(@room, @viewers, @rulings, @has_ended)
  flare_ups.find(@room, setbacks, going)
}

// Runs the chat for one tick, which is about a second.
export fn Chat.tick(edit self) -> Update fails Problem uses nothing {
  claim fails == @has_ended

  // The caller gets just what went into the record.
  claim if succeeds { result.tick == @room.now == old @room.now + 1 }
  claim if succeeds { @room.messages == old @room.messages + result.messages }
  claim if succeeds {
    every message in result.messages { message.tick == result.tick }
  }

  // Each action so far gets its verdict.
  claim if succeeds { @rulings.size == @room.actions.size }

  // A viewer never posts sooner than slow mode allows.
  claim @room.keeps_gap_from(old @room.messages.size)

  // A viewer who has left never posts again.
  claim if succeeds {
    every departure in result.departures { not @room.is_present(departure.viewer) }
  }

  claim if succeeds {
    every message in result.messages { (old @room).is_present(message.author) }
  }

  // Nobody leaves without the caller being told.
  claim every id in 0..@viewers.size {
    if (old @room).is_present(id) and not @room.is_present(id) {
      succeeds and any departure in result.departures { departure.viewer == id }
    }
  }

  if @has_ended { fail :stream_ended }

  first = @room.messages.size
  first_new_action = @rulings.size
  while @rulings.size < @room.actions.size { @rule_on_next() }

  @room.advance()
  crowd = Crowd.of(@room.present_count())

  var departures = List<Departure>()
  for id in 0..@viewers.size {
    invariant every viewer: ViewerId {
      if @room.is_present(viewer) { (old @room).is_present(viewer) }
    }

    if not @room.is_present(id) { continue }

    @take_turn(id, first_new_action, crowd)
    if @viewers[id].decide_to_leave(@room.now) is some(reason) {
      @room.leave(id)
      departures.push(Departure { viewer: id, reason })
    }
  }

  @first_new_event = @events.size
  Update {
    tick: @room.now,
    messages: copy @room.messages[first..],
    departures,
    present: @room.present_count(),
    excitement: @average(mood => mood.excitement),
    anger: @average(mood => mood.anger),
    boredom: @average(mood => mood.boredom),
    frustration: @average(mood => mood.frustration.level),
  }
}

// Says that the rulings from `first` on are about their actions as things now stand. An older one
// may be for a timeout that has since been outlasted, or a slow mode that's been replaced.
spec fn Chat.has_news_from(self, first: ActionId) -> Bool {
  every action in first..@rulings.size { is_about(@rulings[action], @room, action) }
}

fn Chat.rule_on_next(edit self) {
  proved require @rulings.size < @room.actions.size

  spec next = old @rulings.size

  claim @rulings.size == next + 1 and @rulings[..next] == old @rulings
  claim is_about(@rulings[next], @room, next)

  // Those who hear the news and those who read a message later agree on what an action answers.
  claim every message: MessageId {
    if @rulings[next].answers().has(message) {
      @answered_by.get(message) == next and not (old @answered_by).has(message)
    } else {
      @answered_by.get(message) == (old @answered_by).get(message)
    }
  }

  action = @rulings.size
  news = ruling.of(@room, action, @rulings, @answered_by)
  for message in news.answers() { @answered_by[message] = action }
  @rulings.push(news)
}

fn Chat.take_turn(edit self, id: ViewerId, first_new_action: ActionId, crowd: Crowd) {
  require @room.is_present(id)
  proved require @rulings.size == @room.actions.size
  proved require @has_news_from(first_new_action)

  // It adds at most one message, which is this viewer's and which slow mode allows.
  spec count = old @room.messages.size

  claim count <= @room.messages.size <= count + 1 and @room.messages[..count] == old @room.messages
  claim if @room.messages.get(count) is some(new) { new.author == id and new.tick == @room.now }
  claim @room.keeps_gap_from(count)
  claim every viewer: ViewerId { @room.is_present(viewer) == (old @room).is_present(viewer) }

  @let_watch(id, first_new_action, crowd)
  @let_read(id, crowd)
  @viewers[id].idle(@current_topic(), @room.now, crowd)
  @let_speak(id)
}

fn Chat.let_watch(edit self, id: ViewerId, first_new_action: ActionId, crowd: Crowd) {
  proved require @rulings.size == @room.actions.size
  proved require @has_news_from(first_new_action)

  for event in @first_new_event..@events.size {
    @viewers[id].watch(event, @events[event], @room.now, crowd)
  }

  // Slow mode comes last, so that it doesn't matter where among the other actions it was set.
  setting = @room.slow_mode_setting()
  for action in first_new_action..@rulings.size {
    if setting != action { @let_judge(id, action, crowd) }
  }

  if setting is some(action) and action >= first_new_action { @let_judge(id, action, crowd) }
}

fn Chat.let_judge(edit self, id: ViewerId, action: ActionId, crowd: Crowd) {
  proved require action < @rulings.size and is_about(@rulings[action], @room, action)

  // A penalty has no effect at all on a viewer who never saw the message or the target.
  claim if not (old @room).concerns(id, action) { identical(self, old self) }

  // A timeout that adds nothing to its target's silence has no effect on anyone.
  claim if (old @room).is_outlasted(action) { identical(self, old self) }

  // Nor does a slow mode that's been replaced.
  claim if (old @room).is_replaced(action) { identical(self, old self) }

  // What the viewer hears is the ruling that the report card shows.
  claim before Viewer.take_ruling(action: about, ruling: news) { (old @rulings).get(about) == news }

  @viewers[id].take_ruling(action, @rulings[action], @room.now, crowd)
}

fn Chat.let_read(edit self, id: ViewerId, crowd: Crowd) {
  // A reader is told of the very action that answered a message, with the report card's verdict,
  // unless it was old news when they joined.
  claim before Viewer.read(message: seen, answer: told) {
    answer = (old @answered_by).get(seen.id)
    is_old_news =
      answer is some(action) and (old @room).actions[action].tick < (old @room).joined_at(id)
    told?.action == (if is_old_news { none } else { answer })
      and if told is some(given) { (old @rulings).get(given.action)?.verdict() == given.verdict }
  }

  if not @viewers[id].looks_at_chat(@room.now) { return }

  sightings = @room.glance(id)
  for at, sighting in sightings {
    invariant every seen in @viewers[id].has_read {
      every later in at..sightings.size { seen.message < sightings[later].message }
    }

    message = @room.messages[sighting.message]
    @viewers[id].read(message, sighting, @answer_to(message.id, id), crowd)
  }
}

fn Chat.answer_to(self, message: MessageId, reader: ViewerId) -> Answer? {
  action = try @answered_by.get(message)

  // Catching up tells a viewer of no action that an ordinary newcomer would have missed.
  if @room.actions[action].tick < @room.joined_at(reader) { return none }

  Answer { action, verdict: @rulings[action].verdict() }
}

fn Chat.let_speak(edit self, id: ViewerId) {
  require @room.is_present(id)

  // A message that's been typed is posted, with its true cause, unless the moderator stops it.
  claim if (old @viewers)[id].urge is some(urge)
      and urge.ready_at <= @room.now
      and (old @room).obstacle(id) is none {
    @room.messages.get(old @room.messages.size) is some(new)
      and Intent { tone: new.tone, cause: new.cause, topic: new.topic } == urge.intent
  }

  intent = @viewers[id].ready_intent(@room.now) else return
  if @room.obstacle(id) is some(action) {
    is_slow_mode = @room.actions[action].measure is :slow_mode(_)
    return @viewers[id].hold_back(action, is_slow_mode, @room.now)
  }

  text = @word(intent)
  @room.post(id, intent, text)
  @viewers[id].have_posted(intent.tone, @room.now)
}

fn Chat.word(edit self, intent: Intent) -> Text {
  blanks = Blanks {
    name: if @room.addressee(intent.cause) is some(id) { @viewers[id].name } else { none },
    topic: if intent.topic is some(event) { @events[event].topic } else { @title },
    phrase: if intent.topic is some(event) and @events[event].catchphrase is some(phrase) {
      phrase
    } else {
      none
    },
  }

  @phrasebook.word(intent.tone, blanks)
}

fn Chat.current_topic(self) -> EventId? {
  topic = try @topic
  if @room.now - topic.since <= topic_lifetime { topic.event } else { none }
}

// Averages a feeling over the viewers who are present. In an empty chat it's 0.
fn Chat.average(self, feeling: fn(Mood) -> F64) -> F64 {
  var total = 0.0
  for id, viewer in @viewers {
    if @room.is_present(id) { total += feeling(viewer.mood) }
  }

  total / F64(max(@room.present_count(), 1))
}
