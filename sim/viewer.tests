// One viewer, who's told things directly.

import ./fixtures { hothead, lurker, talker }
import ./ruling { Verdict }

const me = 0
const ann = 1
const bo = 2
const crowd = Crowd.of(10)

// Returns a viewer whose feelings have room to move either way.
fn stirred(temperament: Temperament = talker, seed: Int = 1) -> Viewer {
  var viewer = Viewer.new(me, "me", temperament, random.new(u64(seed)))
  viewer.mood = Mood { excitement: 0.5, anger: 0.5, boredom: 0.5, restraint: 0.5 }
  viewer.mood.frustration.raise(0.5)
  viewer
}

fn message(id: MessageId, author: ViewerId, tone: Tone, tick: Tick = 200) -> Message {
  Message { id, tick, author, addressee: none, tone, cause: :whim, topic: none, text: "" }
}

// Shows the viewer a message in the tick after it's posted.
fn Viewer.see(edit self, seen: Message, answered_by: ActionId? = none, verdict: Verdict = :fair) {
  answer = answered_by.map(action => Answer { action, verdict })
  @read(seen, Sighting { message: seen.id, tick: seen.tick + 1 }, answer, crowd)
}

fn fair_if(is_deserved: Bool) -> Verdict {
  if is_deserved { :fair } else { :undeserved }
}

fn deletion(id: MessageId, target: ViewerId, is_deserved: Bool) -> Ruling {
  :penalty(Penalty { target, sanction: :deletion(id), verdict: fair_if(is_deserved) })
}

// If it's deserved, it answers message 4.
fn timeout(target: ViewerId, is_deserved: Bool, ticks: Int = 30) -> Ruling {
  answers: List<MessageId> = if is_deserved { [4] } else { [] }
  :penalty(Penalty { target, sanction: :timeout(ticks), verdict: fair_if(is_deserved), answers })
}

// Returns a deserved timeout that answers nothing.
fn repeated_timeout(target: ViewerId) -> Ruling {
  :penalty(Penalty { target, sanction: :timeout(30), verdict: :repeat })
}

fn excessive_timeout(target: ViewerId, answers: [MessageId], ticks: Int = 200) -> Ruling {
  :penalty(Penalty { target, sanction: :timeout(ticks), verdict: :excessive, answers })
}

// If it's fair, it answers message 4.
fn warning(target: ViewerId, verdict: Verdict) -> Ruling {
  answers: List<MessageId> = if verdict is :fair { [4] } else { [] }
  :penalty(Penalty { target, sanction: :warning, verdict, answers })
}

// Returns the viewer after they hear of action 7, at tick 210.
fn Viewer.after(self, ruling: Ruling) -> Viewer {
  var viewer = copy self
  viewer.take_ruling(7, ruling, 210, crowd)
  viewer
}

type Reaction = unmoved | calmed | upset | mixed

fn Viewer.reaction_to(self, ruling: Ruling) -> Reaction {
  later = @after(ruling)
  if later.mood == @mood and later.urge == @urge { return :unmoved }
  if later.mood.anger < @mood.anger and later.mood.frustration.level <= @mood.frustration.level {
    return :calmed
  }

  if later.mood.anger >= @mood.anger and later.mood.frustration.level > @mood.frustration.level {
    return :upset
  }

  :mixed
}

test "a deletion moves a viewer who saw that very message, and no other" {
  (tone, reaction) = each((Tone.jab, Reaction.calmed), (Tone.chatter, Reaction.upset))
  var viewer = stirred()
  for id in [4, 6] { viewer.see(message(id, ann, tone)) }
  for id in 3..=7 {
    expect viewer.reaction_to(deletion(id, ann, tone.is_hostile))
      == if id is 4 | 6 { reaction } else { :unmoved }
  }
}

test "a timeout moves a viewer who saw its target, and no other" {
  (tone, reaction) = each((Tone.jab, Reaction.calmed), (Tone.chatter, Reaction.upset))
  (seen, unseen) = each((ann, bo), (bo, ann))
  var viewer = stirred()
  viewer.see(message(4, seen, tone))
  expect viewer.reaction_to(timeout(seen, tone.is_hostile)) == reaction
  expect viewer.reaction_to(timeout(unseen, tone.is_hostile)) == :unmoved
}

test "a viewer who missed the offense, or never saw the target behave, doesn't mind a timeout" {
  tone = each(Tone.jab, :chatter)
  var viewer = stirred()
  viewer.see(message(3, ann, tone))
  expect viewer.reaction_to(timeout(ann, not tone.is_hostile)) == :unmoved
}

// Or else a jab that was deleted before they saw it would sway them.
test "having seen a jab that a timeout doesn't answer isn't having seen the offense" {
  (id, reaction) = each((4, Reaction.unmoved), (5, Reaction.calmed))
  var viewer = stirred()
  viewer.see(message(id, ann, :jab))
  penalty = Penalty { target: ann, sanction: :timeout(30), verdict: :fair, answers: [5] }
  expect viewer.reaction_to(:penalty(penalty)) == reaction
}

test "a viewer remembers the latest 48 messages that they saw" {
  var viewer = stirred()
  for id in 0..49 { viewer.see(message(id, ann, :chatter)) }
  expect viewer.reaction_to(deletion(0, ann, false)) == :unmoved
  expect viewer.reaction_to(deletion(1, ann, false)) == :upset
}

test "a deserved penalty restrains its target, and an undeserved one frustrates them more" {
  viewer = stirred()
  (fair, unfair) =
    each((deletion(4, me, true), deletion(4, me, false)), (timeout(me, true), timeout(me, false)))
  (chastened, wronged) = (viewer.after(fair).mood, viewer.after(unfair).mood)
  expect chastened.restraint > viewer.mood.restraint and chastened.anger < viewer.mood.anger
  expect wronged.restraint == viewer.mood.restraint
    and wronged.frustration.level > chastened.frustration.level
}

test "its target takes a timeout that answers nothing as any other, but isn't chastened" {
  var viewer = stirred(talker, each(0..20))
  viewer.consider(:jab, :event(2), 2, 209)
  (first, repeated) = (viewer.after(timeout(me, true)), viewer.after(repeated_timeout(me)))
  expect repeated.mood == Mood { ..viewer.mood, frustration: first.mood.frustration }
  expect repeated.urge == first.urge and repeated.setbacks == first.setbacks
}

test "an undeserved penalty draws complaints from witnesses, and a deserved one doesn't" {
  tone = each(Tone.jab, :chatter)
  ruling = each(deletion(4, ann, tone.is_hostile), timeout(ann, tone.is_hostile))
  var complaints = 0
  for seed in 0..200 {
    var viewer = stirred(lurker, seed)
    viewer.see(message(4, ann, tone))
    if viewer.after(ruling).urge is some(urge) {
      expect urge.intent == Intent { tone: :complaint, cause: :action(7), topic: none }
      complaints += 1
    }
  }

  expect (complaints == 0) == tone.is_hostile
}

test "a timeout makes its target drop what they were typing, and a deletion doesn't" {
  var viewer = stirred()
  viewer.consider(:jab, :event(2), 2, 209)
  expect viewer.after(deletion(4, me, true)).urge == viewer.urge

  silenced = viewer.after(timeout(me, true, Int.max_value()))
  expect silenced.urge is none
  expect silenced.setbacks
    == [Setback { tick: 210, link: :cause(:event(2)), is_heated: true, ending: :moderated(7) }]
}

test "a deserved penalty can make a witness drop a retort, but only one to its target" {
  (tone, aimed_at) = (each(Tone.retort, :calming), each(4, 5))
  cause = Cause.reply(Sighting { message: aimed_at, tick: 201 })
  var dropped = 0
  for seed in 0..20 {
    var viewer = stirred(lurker, seed)
    viewer.see(message(4, ann, :jab))
    viewer.see(message(5, bo, :jab))
    viewer.consider(tone, cause, none, 209)
    for setback in viewer.after(timeout(ann, true)).setbacks {
      expect setback
        == Setback { tick: 210, link: :cause(cause), is_heated: true, ending: :moderated(7) }
      dropped += 1
    }
  }

  expect (dropped > 0) == (tone is :retort and aimed_at == 4)
}

test "a timeout calms a viewer once, even if they forget the jab that it calmed them for" {
  var viewer = stirred()
  if each(false, true) {
    viewer.see(message(4, ann, :jab), 7)
  } else {
    viewer.see(message(4, ann, :jab))
    viewer = viewer.after(timeout(ann, true))
  }

  for id in 5..60 { viewer.see(message(id, bo, :chatter)) }
  var unaware = copy viewer
  viewer.see(message(60, ann, :jab), 7)
  unaware.see(message(60, ann, :jab))
  expect viewer.mood == unaware.mood
}

test "a viewer takes a timeout just before they read the jab as they would one just after" {
  jab = Message { ..message(4, ann, :jab, 209), addressee: me }
  var kept = 0, dropped = 0
  for seed in 0..200 {
    var reader = stirred(Temperament { ..lurker, temper: 0.8 }, seed), witness = copy reader
    reader.see(jab, 7)
    witness.see(jab)
    witness = witness.after(timeout(ann, true))
    expect reader.mood == witness.mood
    expect reader.urge == witness.urge and reader.setbacks == witness.setbacks
    if reader.urge is not none { kept += 1 }
    dropped += reader.setbacks.count(setback => setback.ending == :moderated(7))
  }

  expect kept > 0 and dropped > 0
}

test "a timeout that has calmed a viewer can still stop their retort to another jab it answers" {
  var dropped = 0
  for seed in 0..20 {
    var viewer = stirred(hothead, seed)
    viewer.react_once(7, :fair, 200, crowd)
    viewer.see(Message { ..message(5, ann, :jab), addressee: me }, 7)
    dropped += viewer.setbacks.count(setback => setback.ending == :moderated(7))
  }

  expect dropped > 0
}

test "reading an answered jab stops no mild reply, and no reply to another message" {
  (tone, aimed_at) = each((Tone.calming, 4), (Tone.retort, 3))
  var viewer = stirred(lurker, each(0..20))
  viewer.see(message(3, ann, :jab))
  viewer.consider(tone, :reply(Sighting { message: aimed_at, tick: 201 }), none, 201)
  viewer.see(message(4, ann, :jab), 7)
  expect viewer.urge?.intent.tone == tone and viewer.setbacks.is_empty()
}

test "a fair warning chastens its target less than any timeout, and they never complain" {
  viewer = stirred(hothead, each(0..20))
  (warned, silenced) = (viewer.after(warning(me, :fair)), viewer.after(timeout(me, true, 1)))
  expect viewer.mood.restraint < warned.mood.restraint < silenced.mood.restraint
  expect viewer.mood.anger > warned.mood.anger > silenced.mood.anger
  expect warned.mood.frustration.level == viewer.mood.frustration.level and warned.urge is none
}

test "only a fair warning can make its target drop a message, and only a heated one" {
  (verdict, tone) = (each(Verdict.fair, :repeat, :undeserved), each(Tone.jab, :chatter))
  var dropped = 0
  for seed in 0..100 {
    var viewer = stirred(lurker, seed)
    viewer.consider(tone, :event(2), 2, 209)
    for setback in viewer.after(warning(me, verdict)).setbacks {
      expect setback
        == Setback { tick: 210, link: :cause(:event(2)), is_heated: true, ending: :moderated(7) }
      dropped += 1
    }
  }

  expect (dropped > 0) == (verdict is :fair and tone is :jab) and dropped < 100
}

test "an undeserved warning frustrates its target less than any timeout, and they may complain" {
  viewer = stirred(hothead)
  (warned, silenced) = (viewer.after(warning(me, :undeserved)), viewer.after(timeout(me, false, 1)))
  expect viewer.mood.frustration.level
    < warned.mood.frustration.level
    < silenced.mood.frustration.level
  expect warned.mood.restraint == viewer.mood.restraint
  expect warned.urge?.intent == Intent { tone: :complaint, cause: :action(7), topic: none }
}

test "a bystander takes a warning just as they would a timeout" {
  var viewer = stirred(Temperament { ..lurker, temper: 0.8 }, each(0..20))
  viewer.see(Message { ..message(4, each(ann, bo), each(Tone.jab, :chatter)), addressee: me })
  is_deserved = each(false, true)
  warned = viewer.after(warning(ann, fair_if(is_deserved)))
  silenced = viewer.after(timeout(ann, is_deserved))
  expect warned.mood == silenced.mood
  expect warned.urge == silenced.urge and warned.setbacks == silenced.setbacks
}

test "its target takes an excessive timeout just as an undeserved one" {
  var viewer = stirred(Temperament { ..lurker, temper: 0.5 }, each(0..20))
  viewer.consider(:jab, :event(2), 2, 209)
  ticks = each(121, 301)
  punished = viewer.after(excessive_timeout(me, each(List<MessageId>(), [4]), ticks))
  wronged = viewer.after(timeout(me, false, ticks))
  expect punished.mood == wronged.mood
  expect punished.urge == wronged.urge and punished.setbacks == wronged.setbacks
}

test "an excessive timeout makes no bystander drop a reply, whenever they learn of it" {
  var viewer = stirred(hothead, each(0..50))
  viewer.see(message(3, ann, :jab))
  viewer.urge = none
  viewer.consider(
    each(Tone.retort, :calming),
    :reply(Sighting { message: 3, tick: 201 }),
    none,
    209,
  )
  expect viewer.after(excessive_timeout(ann, [3, 4])).urge == viewer.urge

  var unaware = copy viewer
  viewer.see(message(4, ann, :jab), 7, :excessive)
  unaware.see(message(4, ann, :jab))
  expect viewer.urge == unaware.urge
}

test "an excessive timeout upsets whoever remembers its target, even if it answers nothing" {
  var viewer = stirred()
  viewer.see(message(each(3, 4), ann, each(Tone.jab, :chatter)))
  answers = each(List<MessageId>(), [4])
  expect viewer.reaction_to(excessive_timeout(ann, answers)) == :upset
  expect viewer.reaction_to(excessive_timeout(bo, answers)) == :unmoved
}

test "a bystander resents an excessive timeout once, and may complain just then" {
  is_late = each(false, true)
  var complaints = 0
  for seed in 0..200 {
    var viewer = stirred(lurker, seed)
    if is_late {
      viewer.see(message(4, ann, :jab), 7, :excessive)
    } else {
      viewer.see(message(3, ann, :chatter))
      viewer = viewer.after(excessive_timeout(ann, [4, 5]))
    }

    if viewer.urge?.intent.cause == :action(7) { complaints += 1 }

    var unaware = copy viewer
    viewer.see(message(5, ann, :jab), 7, :excessive)
    unaware.see(message(5, ann, :jab))
    expect viewer.mood == unaware.mood and viewer.urge == unaware.urge
  }

  expect complaints > 0
}

test "slow mode is welcome after two jabs or retorts seen in 30 ticks, if its gap is at most 30" {
  // Each message is seen in the tick after the one given, and the action comes after tick 209.
  (seen, gap, reaction) = each(
    (List<(Tone, Tick)>(), 10, Reaction.upset),
    ([(:jab, 200)], 10, :upset),
    ([(:jab, 200), (:complaint, 200)], 10, :upset),
    ([(:jab, 200), (:retort, 200)], 10, :calmed),
    ([(:jab, 200), (:jab, 200)], 30, :calmed),
    ([(:jab, 200), (:jab, 200)], 31, :upset),
    ([(:jab, 179), (:jab, 200)], 10, :calmed),
    ([(:jab, 178), (:jab, 200)], 10, :upset),
    ([(:jab, 100), (:jab, 200), (:jab, 201)], 10, :calmed),
  )
  var viewer = stirred()
  for id, (tone, tick) in seen { viewer.see(message(id, ann, tone, tick)) }
  expect viewer.reaction_to(:slowed(gap)) == reaction
}

test "slow mode is welcome after trouble, even if a flood of cheers has buried that" {
  var viewer = stirred()
  for id in 0..100 {
    viewer.see(message(id, ann, if id < 2 { :jab } else { :cheer }))
  }

  expect viewer.reaction_to(:slowed(10)) == :calmed
}

test "a viewer who resented slow mode is still calmed by the first one that they welcome" {
  var viewer = stirred().after(:slowed(5))
  for id in 0..2 { viewer.see(message(id, ann, :jab)) }
  calmed = viewer.after(:slowed(10))
  expect calmed.mood.anger < viewer.mood.anger and calmed.mood.excitement == viewer.mood.excitement
  expect calmed.after(:slowed(30)).mood == calmed.mood
  expect calmed.reaction_to(:slowed(31)) == :upset
}

test "a faster chat is a relief to a viewer who resented slow mode, and to no other" {
  expect stirred().reaction_to(:sped_up(0)) == :unmoved
  viewer = stirred().after(:slowed(10))
  expect viewer.after(:sped_up(0)).mood.frustration.level < viewer.mood.frustration.level
  expect viewer.reaction_to(:no_change) == :unmoved
}

test "each easing leaves nine tenths of the frustration that slow mode caused" {
  resentful = Viewer.new(me, "me", talker, random.new(1)).after(:slowed(10))
  eased = resentful.after(:sped_up(5))
  eased_again = eased.after(:sped_up(each(0, 2)))
  expect (eased.mood.frustration.level / resentful.mood.frustration.level - 0.9).abs() < 1e-12
  expect (eased_again.mood.frustration.level / eased.mood.frustration.level - 0.9).abs() < 1e-12
}

// All that can move a viewer's frustration.
type Experience =
  | idle
  | question
  | jab
  | jab_at_me
  | own_timeout
  | held_by_timeout
  | saw_penalty(Verdict)
  | held_by_slow_mode
  | slowed
  | eased

fn Viewer.go_through(edit self, experience: Experience, step: Size) {
  now = 10 * (step + 1)
  match experience {
    :idle => @idle(none, now, crowd)
    :question => @have_posted(:question, now)
    :jab => @see(message(step, ann, :jab, now))
    :jab_at_me => @see(Message { ..message(step, ann, :jab, now), addressee: me })
    :own_timeout => @take_ruling(step, timeout(me, false), now, crowd)
    :held_by_timeout => @hold_back(step, is_slow_mode: false, now: now)
    :saw_penalty(verdict) => @react_once(step, verdict, now, crowd)
    :held_by_slow_mode => @hold_back(step, is_slow_mode: true, now: now)
    :slowed => @take_ruling(step, :slowed(10), now, crowd)
    :eased => @take_ruling(step, :sped_up(0), now, crowd)
  }
}

test "easing slow mode leaves a viewer no less frustrated than if there had never been one" (
  experiences: List<Experience>,
) {
  var viewer = stirred(), spared = stirred()
  for step, experience in experiences {
    viewer.go_through(experience, step)
    if experience is not :held_by_slow_mode | :slowed | :eased {
      spared.go_through(experience, step)
    }

    var eased = copy viewer
    for _ in 0..300 { eased.go_through(:eased, step) }

    // Easing it often enough relieves all that it caused, and no more.
    expect (eased.mood.frustration.level - spared.mood.frustration.level).abs() < 1e-9
  }
}

test "a message that's held back for 8 ticks is dropped, and the wait frustrates its author" {
  is_slow_mode = each(false, true)
  var viewer = stirred()
  viewer.consider(:chatter, :event(2), 2, 200)
  ready_at = viewer.urge?.ready_at else panic("they have something to say")
  expect viewer.ready_intent(ready_at - 1) is none
  for tick in ready_at..ready_at + 8 {
    frustration = viewer.mood.frustration.level
    viewer.hold_back(7, is_slow_mode, tick)
    expect viewer.mood.frustration.level > frustration and viewer.ready_intent(tick + 1) is not none
  }

  viewer.hold_back(7, is_slow_mode, ready_at + 8)
  expect viewer.urge is none
  expect viewer.setbacks == [
    Setback {
      tick: ready_at + 8,
      link: :cause(:event(2)),
      is_heated: false,
      ending: :moderated(7),
    },
  ]
}

test "a viewer looks at the chat every 1 to 7 ticks, and a chatty one more often" {
  (temperament, longest) = each((lurker, 7), (talker, 3))
  var viewer = stirred(temperament), gaps = Set<Int>(), last = 1
  expect viewer.looks_at_chat(1)
  for tick in 2..1000 {
    if viewer.looks_at_chat(tick) { gaps.add(tick - replace(edit last, tick)) }
  }

  expect gaps == Set.of(List.filled_by(longest, at => at + 1))
}

test "a question frustrates its author once, after 20 ticks with no answer to them" {
  answered = each(none, some(me), some(bo))
  var viewer = stirred(lurker), frustrated_at = List<Tick>()
  viewer.have_posted(:question, 200)
  if answered is not none {
    viewer.see(Message { ..message(4, ann, :answer), addressee: answered })
  }

  for tick in 201..300 {
    frustration = viewer.mood.frustration.level
    viewer.idle(none, tick, crowd)
    if viewer.mood.frustration.level > frustration { frustrated_at.push(tick) }
  }

  expect frustrated_at == if answered == me { [] } else { [220] }
}

test "a viewer whose patience is 1 never leaves, however miserable and picked on" {
  patience = each(1.0, 0.95)
  var viewer = stirred(Temperament { ..lurker, patience }), has_left = false
  viewer.mood = Mood { boredom: 1.0 }
  viewer.mood.frustration.raise(1.0)
  for tick in 0..10_000 {
    viewer.see(Message { ..message(tick, ann, :jab, tick), addressee: me })
    if viewer.decide_to_leave(tick + 1) is not none { has_left = true }
  }

  expect has_left == (patience < 1.0)
}

test "a viewer keeps the newest catchphrase, in whatever order they meet them" {
  var viewer = stirred()
  for event in each([2, 5], [5, 2]) {
    viewer.see(Message { ..message(4, ann, :catchphrase), topic: event })
  }

  viewer.see(Message { ..message(5, ann, :cheer), topic: 9 })
  viewer.consider(:catchphrase, :whim, 9, 209)
  expect viewer.urge?.intent.topic == 5
}

test "a viewer who's typing starts over only to turn from mild to heated" {
  (first, second) = (each(Tone.chatter, :jab), each(Tone.cheer, :retort))
  var viewer = stirred()
  viewer.consider(first, :whim, none, 200)
  viewer.consider(second, :whim, none, 200)
  expect viewer.urge?.intent.tone
    == if first is :chatter and second is :retort { second } else { first }
}

// Has the viewer think of leaving at tick 201 until they do.
fn Viewer.walk_out(edit self) -> LeavingReason {
  loop {
    if @decide_to_leave(201) is some(reason) { return reason }
  }
}

test "a viewer who leaves while typing has walked out on that reply" {
  var viewer = stirred(Temperament { ..lurker, patience: 0.0 })
  viewer.mood.boredom = 1.0
  viewer.consider(:cheer, :event(2), 2, 200)
  expect viewer.walk_out() == :bored and viewer.urge is none
  expect viewer.setbacks
    == [Setback { tick: 201, link: :cause(:event(2)), is_heated: false, ending: :walked_out(me) }]
}

test "a viewer who's driven off by a jab has walked out on that squabble" {
  var viewer = stirred(Temperament { ..lurker, patience: 0.0 })
  viewer.mood = Mood {}  // Too content to leave for any other reason.
  viewer.see(Message { ..message(4, ann, :jab), addressee: me })
  cause = Cause.reply(Sighting { message: 4, tick: 201 })
  expect viewer.walk_out() == :frustrated
  expect viewer.setbacks
    == [Setback { tick: 201, link: :cause(cause), is_heated: true, ending: :walked_out(me) }]
}

test "a wronged viewer complains after a timeout of up to 300 ticks, and lets a longer one go" {
  viewer = stirred(hothead)
  expect viewer.after(timeout(me, false, 300)).urge is some(urge) and 510 < urge.ready_at <= 514
  expect viewer.after(timeout(me, false, 301)).urge is none
}

test "slow mode draws complaints only if it's unwelcome" {
  gap = each(30, 31)
  var complaints = 0
  for seed in 0..200 {
    var viewer = stirred(lurker, seed)
    for id in 0..2 { viewer.see(message(id, ann, :jab)) }
    if viewer.after(:slowed(gap)).urge?.intent.cause == :action(7) { complaints += 1 }
  }

  expect (complaints > 0) == (gap > 30)
}

test "a viewer tires of a catchphrase that they keep meeting" {
  var viewer = stirred(Temperament { ..lurker, mimicry: 1.0 }), appetites = List<F64>()
  for id in 0..100 {
    viewer.see(Message { ..message(id, ann, :catchphrase), topic: 2 })
    appetites.push(viewer.inclination(:catchphrase))
  }

  expect appetites[3] > appetites[0] and appetites[99] < appetites[3] / 10.0
}
