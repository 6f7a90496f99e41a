// Slow, plain readings of NOTES.md. They share no logic with the library, so that one slip can't
// change both.

import /sim/ending { Ending, Setback }
import /sim/flare_ups { FlareUp }
import /sim/report_card { Handling, Mark, Offense, Outcome, ReportCard }
import /sim/room { Action, ActionId, Cause, Message, MessageId, Room, Tick, ViewerId }
import /sim/ruling { Verdict }

// Says whether a message with this cause would be part of the flare-up.
pub fn is_in(found: FlareUp, cause: Cause) -> Bool {
  match cause {
    :whim => false
    :event(_) | :action(_) => cause == found.spark
    :reply(sighting) => found.posts.any(post => post.message.id == sighting.message)
  }
}

// Returns the ending that NOTES.md gives a flare-up that's over.
pub fn plain_ending(found: FlareUp, setbacks: [Setback], actions: [Action]) -> Ending {
  var ending = Ending.fizzled
  for setback in setbacks {
    if setback.ending is :moderated(id) and actions[id].measure is :warning(_) | :timeout(_) {
      if found.posts.all(post => post.message.tick > actions[id].tick) { continue }
    }

    went_on = found.posts.any(post => {
      counts = found.kind is :buzz or post.message.tone is :jab | :retort | :complaint
      counts and post.message.tick > setback.tick
    })

    is_linked = match setback.link {
      :message(id) => found.posts.any(post => post.message.id == id)
      :cause(cause) => is_in(found, cause)
    }

    if is_linked and not went_on and (found.kind is :buzz or setback.is_heated) {
      ending = setback.ending
    }
  }

  ending
}

// Returns the backlog as NOTES.md defines it, from just the log and the messages.
pub fn plain_backlog(room: Room) -> List<Message> {
  room.messages.last_items(20).filter(message => {
    room.now - message.tick < 30
      and not room.actions.any(action => action.measure == :deletion(message.id))
  })
}

// Returns the warning or timeout that NOTES.md says answers a message.
pub fn plain_answer(actions: [Action], message: Message) -> ActionId? {
  if message.tone is not :jab | :retort { return none }

  for id, action in actions {
    if is_for(action, message) and not was_outlasted(actions, id) { return id }
  }

  none
}

// Says whether an action is a warning or a timeout for a message's author, within 120 ticks of it.
fn is_for(action: Action, message: Message) -> Bool {
  0 <= action.tick - message.tick < 120
    and (action.measure == :warning(message.author)
      or end_of_timeout(action, message.author) is not none)
}

// Says whether an action is a timeout that was outlasted when the next tick began.
fn was_outlasted(actions: [Action], id: ActionId) -> Bool {
  action = actions[id]
  :timeout(timeout) = action.measure else return false
  end = action.tick + timeout.ticks
  actions[..id].any(earlier => outlasts(earlier, timeout.viewer, end - 1))
    or actions[id..].any(
      later => later.tick == action.tick and outlasts(later, timeout.viewer, end)
    )
}

fn end_of_timeout(action: Action, target: ViewerId) -> Int? {
  :timeout(timeout) = action.measure else return none
  if timeout.viewer == target { action.tick + timeout.ticks } else { none }
}

pub fn outlasts(action: Action, target: ViewerId, tick: Int) -> Bool {
  end_of_timeout(action, target) is some(end) and end > tick
}

// Says whether NOTES.md finds an action too long, given that it's deserved and not outlasted.
pub fn is_excessive(room: Room, id: ActionId) -> Bool {
  action = room.actions[id]
  :timeout(timeout) = action.measure else return false
  offenses = room.messages.filter(message => {
    message.author == timeout.viewer
      and message.tone is :jab | :retort
      and message.tick <= action.tick
  })

  var strikes = Set<MessageId>()
  for answer in offenses.filter_map(offense => plain_answer(room.actions, offense)) {
    if offenses.first_where(offense => offense.tick > room.actions[answer].tick) is some(next) {
      strikes.add(next.id)
    }
  }

  timeout.ticks > 120 and strikes.size == 0 or timeout.ticks > 600 and strikes.size == 1
}

// Returns the card that NOTES.md describes, from just the log and the messages.
pub fn plain_card(room: Room) -> ReportCard {
  hostile = room.messages.filter(message => message.tone is :jab | :retort)
  answered = hostile.map(message => (message.id, plain_answer(room.actions, message)))
  marks = List.filled_by(room.actions.count(action => action.tick < room.now), id => {
    answers = answered.filter(((_, answer)) => answer == id).map(((message, _)) => message)
    Mark {
      action: room.actions[id],
      verdict: plain_verdict(room, id, hostile, answers),
      answers,
      complaints: room.messages.count(
        message => message.tone is :complaint and message.cause == :action(id)
      ),
    }
  })

  offenses =
    hostile.map(message => Offense { message, outcome: plain_outcome(message, marks, room.now) })
  ReportCard { marks, offenses }
}

fn plain_verdict(room: Room, id: ActionId, hostile: [Message], answers: [MessageId]) -> Verdict {
  action = room.actions[id]
  if action.measure is :slow_mode(_) { return :unjudged }
  if action.measure is :deletion(deleted) {
    return if hostile.any(message => message.id == deleted) { :fair } else { :undeserved }
  }

  if was_outlasted(room.actions, id) { return :outlasted }
  if not hostile.any(message => is_for(action, message)) { return :undeserved }
  if is_excessive(room, id) { return :excessive }
  if answers.is_empty() { :repeat } else { :fair }
}

fn plain_outcome(message: Message, marks: [Mark], now: Tick) -> Outcome {
  for id, mark in marks {
    delay = mark.action.tick - message.tick
    if delay < 120
        and (mark.action.measure == :deletion(message.id) or mark.answers.has(message.id)) {
      return handled(id, delay)
    }
  }

  if now >= message.tick + 120 { :missed } else { :open }
}

pub fn handled(action: ActionId, delay: Int) -> Outcome { :handled(Handling { action, delay }) }
