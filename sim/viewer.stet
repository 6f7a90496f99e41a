// One viewer's mind. It has no access to the room, so it knows only what it's shown.

part viewer_rulings

import bitset { BitSet }
import random
import ./ending { Ending, Setback }
import ./event { Event }
import ./odds { Crowd }
import ./room { ActionId, Cause, EventId, Intent, Message, MessageId, Sighting, Tick, ViewerId }
import ./ruling { Answer, Penalty, Ruling, Sanction, Verdict }
import ./slow_mode { Attitude }
import ./temperament { Mood, Temperament, lower, raise }
import ./tone { Tone }

// Something that a viewer is typing, or is waiting to be allowed to send.
pub data Urge { intent: Intent, ready_at: Tick, stale_at: Tick }

pub type LeavingReason = bored | frustrated

// The newest catchphrase that a viewer knows. Each time they meet it they take to it more, and tire
// of it a little, so it spreads and then wears out.
data Fad { event: EventId, zeal: F64 = 0.0, weariness: F64 = 0.0 }

pub data Recollection { message: MessageId, author: ViewerId, is_hostile: Bool }

fn Recollection.of(message: Message) -> Recollection {
  Recollection { message: message.id, author: message.author, is_hostile: message.tone.is_hostile }
}

// Each viewer has their own random numbers, so a moderator's action doesn't reshuffle the luck of
// those whom it never touches.
pub type Viewer {
  pub readonly id: ViewerId,
  pub readonly name: Text,
  temperament: Temperament,
  rng: random.Rng,
  pub readonly mood: Mood = Mood {},
  pub readonly urge: Urge? = none,
  // Each message that they meant to send and gave up on.
  pub readonly setbacks: List<Setback> = [],
  next_glance: Tick = 0,
  fad: Fad? = none,
  // The latest messages that they saw, oldest first.
  memory: Deque<Recollection> = Deque(),
  // The latest hostile message that was aimed at them.
  sting: Sighting? = none,
  // When they asked a question that nobody has answered yet.
  asked_at: Tick? = none,
  // The penalties against others that have moved them, by action.
  moved_by: BitSet = BitSet.new(),
  slow_mode: Attitude = Attitude.new(),
  // Every message that `read` was ever given.
  pub readonly has_read: ProofOnly<List<Recollection>> = proof_only([]),
}
  claim every seen in @memory { @has_read.has(seen) }
  claim every pub method except [read] { @has_read == old @has_read }
  // Or else a penalty could move them again.
  claim every pub method {
    every action: ActionId {
      if (old @moved_by).has(action) { @moved_by.has(action) }
    }
  }
  // A catchphrase is learned only from the stream, or from reading it.
  claim every pub method except [watch, read] { @fad?.event == (old @fad)?.event }
  // Only reading a message can start a reply to it.
  claim every pub method except [read] {
    @replying_to() is none or @replying_to() == (old self).replying_to()
  }
  // Only hearing of an action, or reading what it answered, can start a complaint about it.
  claim every pub method except [take_ruling, read] {
    @objecting_to() is none or @objecting_to() == (old self).objecting_to()
  }

const memory_size = 48

// How long a finished message is worth sending for.
const freshness = 8

// How long a viewer waits for an answer before they feel ignored.
const answer_wait = 20

pub fn Viewer.new(
  id: ViewerId,
  take name: Text,
  temperament: Temperament,
  take rng: random.Rng,
) -> Viewer {
  Viewer { id, name, temperament, rng }
}

// Lets a tick go by, in which feelings fade and something may come to mind.
pub fn Viewer.idle(edit self, topic: EventId?, now: Tick, crowd: Crowd) {
  lower(edit @mood.excitement, 0.06)
  lower(edit @mood.anger, 0.025)
  @mood.frustration.lower(0.01)
  lower(edit @mood.restraint, 0.008)
  raise(edit @mood.boredom, 0.007)
  if edit @fad is some(fad) { raise(edit fad.weariness, 0.004) }

  if @asked_at is some(asked_at) and now - asked_at >= answer_wait {
    @mood.frustration.raise(0.15)
    @asked_at = none
  }

  if @pick(tone => odds.whim(tone) * crowd.voice) is some(tone) {
    @consider(tone, :whim, topic, now)
  }
}

// Returns why the viewer leaves in this tick, if they do.
pub fn Viewer.decide_to_leave(edit self, now: Tick) -> LeavingReason? {
  // Or else their flare-up would be still going for ever.
  claim if result is not none { @urge is none }

  // Being picked on can be the last straw, and then the squabble has lost its next reply.
  if @sting is some(sting)
      and sting.tick == now
      and @rng.chance(0.6 * @mood.frustration.level * (1.0 - @temperament.patience)) {
    @give_up(:walked_out(@id), now)
    @setbacks.push(Setback {
      tick: now,
      link: :cause(:reply(sting)),
      is_heated: true,
      ending: :walked_out(@id),
    })

    return :frustrated
  }

  tolerance = 0.3 + 0.7 * @temperament.patience
  if not @rng.chance(0.03 * (max(@mood.boredom, @mood.frustration.level) - tolerance)) {
    return none
  }

  @give_up(:walked_out(@id), now)
  if @mood.boredom > @mood.frustration.level { :bored } else { :frustrated }
}

pub fn Viewer.watch(edit self, id: EventId, event: Event, now: Tick, crowd: Crowd) {
  if not event.is_noticed() { return }

  raise(edit @mood.excitement, event.kind.thrill * event.strength * @temperament.excitability)
  raise(edit @mood.anger, event.kind.friction * event.strength * @temperament.temper)
  lower(edit @mood.boredom, 0.6 * event.strength)

  // Only some catch a phrase from the stream. The rest get it from them.
  if event.catchphrase is not none and @rng.chance(0.4 * event.strength) {
    @meet_phrase(id, 1.0, crowd)
  }

  reach = event.strength * crowd.voice
  if @pick(tone => odds.after_event(event.kind, tone) * reach) is some(tone) {
    @consider(tone, :event(id), id, now)
  }
}

// Says whether the viewer looks at the chat in this tick. The chatty and the riled look more often.
pub fn Viewer.looks_at_chat(edit self, now: Tick) -> Bool {
  if now < @next_glance { return false }

  attention = max(@temperament.chattiness, @mood.anger)
  @next_glance = now + @rng.between(1, if attention > 0.6 { 3 } else { 7 })
  true
}

pub fn Viewer.read(edit self, message: Message, sighting: Sighting, answer: Answer?, crowd: Crowd) {
  // Or else a reply would be put down to a message that didn't provoke it.
  proved require sighting.message == message.id

  claim if @replying_to() is some(seen) { seen == sighting or (old self).replying_to() == seen }
  claim if @objecting_to() is some(about) {
    answer?.action == about or (old self).objecting_to() == about
  }

  claim @has_read == old @has_read + [Recollection.of(message)]

  if @memory.size == memory_size { _ = @memory.pop_front() }
  @memory.push_back(Recollection.of(message))
  @has_read = proof_only(@has_read + [Recollection.of(message)])

  if message.tone.is_hostile { @slow_mode.see_trouble(sighting.tick) }

  is_for_me = message.addressee == @id
  if is_for_me { @feel_as_addressee(message, sighting.tick) }
  @feel_as_bystander(message.tone, crowd.voice)
  if message.tone is :catchphrase and message.topic is some(event) {
    @meet_phrase(event, 0.5, crowd)
  }

  reply = @pick(tone => {
    if is_for_me { return odds.as_addressee(message.tone, tone) }
    odds.as_bystander(message.tone, tone) * crowd.share
  })

  if reply is some(tone) {
    @consider(tone, :reply(sighting), message.topic, sighting.tick)
  }

  if answer is some(given) { @witness_late(given, sighting, crowd) }
}

fn Viewer.feel_as_addressee(edit self, message: Message, now: Tick) {
  tone = message.tone
  lower(edit @mood.boredom, 0.2)
  if tone.is_hostile {
    @sting = Sighting { message: message.id, tick: now }
    raise(edit @mood.anger, 0.1 + 0.3 * @temperament.temper)
    @mood.frustration.raise(0.15 * (1.0 - @temperament.temper))
  }

  if tone is :answer { @asked_at = none }
  if tone is :calming {
    lower(edit @mood.anger, 0.4)
    if @is_typing_in_anger() and @rng.chance(0.8 - 0.5 * @temperament.temper) {
      @give_up(:calmed(message.id), now)
    }
  }
}

fn Viewer.feel_as_bystander(edit self, tone: Tone, weight: F64) {
  lower(edit @mood.boredom, 0.027 * weight)
  match tone {
    :cheer | :catchphrase => raise(edit @mood.excitement, 0.07 * weight * @temperament.excitability)
    :jab | :retort | :complaint => {
      raise(edit @mood.anger, 0.06 * weight * @temperament.temper)
      @mood.frustration.raise(0.03 * weight * (1.0 - @temperament.temper))

      // This builds slowly and lasts, so even a brawl that nobody moderates burns out.
      raise(edit @mood.restraint, 0.008 * weight)
      raise(edit @mood.excitement, 0.02 * weight * @temperament.excitability)
    }
    :calming | :thanks => lower(edit @mood.anger, 0.08 * weight)
    :chatter | :question | :answer => {}
  }
}

fn Viewer.meet_phrase(edit self, event: EventId, appeal: F64, crowd: Crowd) {
  if not (@fad is some(known) and known.event >= event) { @fad = Fad { event } }
  if edit @fad is some(fad) and fad.event == event {
    raise(edit fad.zeal, appeal)
    raise(edit fad.weariness, 0.04 * crowd.voice)
  }
}

fn Viewer.inclination(self, tone: Tone) -> F64 {
  usual = odds.inclination(tone, @temperament, @mood)
  if tone is not :catchphrase { return usual }

  fad = @fad else return 0.0
  usual * fad.zeal * (1.0 - fad.weariness)
}

pub fn Viewer.replying_to(self) -> Sighting? {
  :reply(sighting) = (try @urge).intent.cause else return none
  sighting
}

pub spec fn Viewer.objecting_to(self) -> ActionId? {
  if @urge is some(urge) and urge.intent.cause is :action(action) { action } else { none }
}

fn Viewer.is_typing_in_anger(self) -> Bool { @urge is some(urge) and urge.intent.tone.is_heated }

// Returns what the viewer has finished typing.
pub fn Viewer.ready_intent(self, now: Tick) -> Intent? {
  urge = try @urge
  if urge.ready_at <= now { urge.intent } else { none }
}

pub fn Viewer.have_posted(edit self, tone: Tone, now: Tick) {
  @urge = none
  lower(edit @mood.boredom, 0.05)
  if tone is :question { @asked_at = now }
  if tone.is_hostile { raise(edit @mood.restraint, 0.06) }
}

// Tells the viewer that this action of the moderator's stops them from sending their message.
pub fn Viewer.hold_back(edit self, action: ActionId, is_slow_mode: Bool, now: Tick) {
  if is_slow_mode {
    @mood.frustration.raise_for_slow_mode(0.02)
  } else {
    @mood.frustration.raise(0.02)
  }

  if @urge is some(urge) and urge.stale_at <= now { @give_up(:moderated(action), now) }
}

fn Viewer.give_up(edit self, ending: Ending, now: Tick) {
  intent = (@urge else return).intent
  @setbacks.push(Setback {
    tick: now,
    link: :cause(intent.cause),
    is_heated: intent.tone.is_heated,
    ending,
  })

  @urge = none
}

// Picks at most one tone, by its chance times the viewer's inclination.
fn Viewer.pick(edit self, chance: fn(Tone) -> F64) -> Tone? {
  var luck = @rng.float()
  for tone in Tone.all {
    luck -= chance(tone) * @inclination(tone)
    if luck < 0.0 { return tone }
  }

  none
}

// Starts typing. A viewer who's typing already only starts over to say something heated instead.
fn Viewer.consider(edit self, tone: Tone, cause: Cause, topic: EventId?, now: Tick) {
  if @urge is not none and (@is_typing_in_anger() or not tone.is_heated) { return }

  intent = Intent { tone, cause, topic: if tone is :catchphrase { @fad?.event } else { topic } }
  ready_at = now + @rng.between(1, 4)
  @urge = Urge { intent, ready_at, stale_at: ready_at + freshness }
}
