// How a viewer takes what the moderator does. A fair action calms those who saw the offense and
// chastens the offender. An unfair one frustrates those who saw that there was none, and an
// excessive one frustrates all who know its target. Slow mode is in slow_mode.stet.

part of viewer

// A viewer with a timeout longer than this has let it go by the time they can complain.
const grudge_lifetime = 300

// Says that the viewer is the target, or has read the deleted message, or for a warning or a
// timeout, has read something by its target.
pub spec fn Viewer.is_party_to(self, penalty: Penalty) -> Bool {
  penalty.target == @id or any seen in @has_read {
    if penalty.sanction is :deletion(deleted) {
      seen.message == deleted
    } else {
      seen.author == penalty.target
    }
  }
}

// Says that the viewer's mood has changed only if this is the first time that the action moves
// them.
spec fn Viewer.is_moved_once_at_most(self, before: Viewer, action: ActionId) -> Bool {
  identical(@mood, before.mood) or @moved_by.has(action) and not before.moved_by.has(action)
}

// Says that the viewer has given up on nothing, and is still typing any reply that they were.
spec fn Viewer.has_kept_reply(self, before: Viewer) -> Bool {
  @setbacks == before.setbacks and (before.replying_to() is none or @urge == before.urge)
}

pub fn Viewer.take_ruling(edit self, action: ActionId, ruling: Ruling, now: Tick, crowd: Crowd) {
  claim if ruling is :penalty(penalty) and not (old self).is_party_to(penalty) {
    identical(self, old self)
  }

  claim if @objecting_to() is some(about) { about == action or (old self).objecting_to() == about }

  // A warning or a timeout that's deserved and in proportion moves a bystander only for a message
  // that it answers, and calms or restrains its target only if there is one.
  claim if ruling is :penalty(penalty)
      and penalty.sanction is not :deletion(_)
      and penalty.verdict is :fair | :repeat {
    if penalty.target == @id {
      penalty.verdict is :fair
        or identical(@mood, Mood { ..old @mood, frustration: @mood.frustration })
    } else if any seen in old @memory { penalty.answers.has(seen.message) } {
      @is_moved_once_at_most(old self, action)
    } else {
      identical(self, old self)
    }
  }

  // No penalty moves a bystander's feelings twice.
  claim if ruling is :penalty(penalty) and penalty.target != @id {
    @is_moved_once_at_most(old self, action)
  }

  claim if ruling is :penalty(penalty) and penalty.target != @id and penalty.verdict is :excessive {
    @has_kept_reply(old self)
  }

  // Nobody complains of a deserved warning, and one that answers nothing moves nobody.
  claim if ruling is :penalty(Penalty { sanction: :warning, verdict: :fair, .. }) {
    @objecting_to() is none or @objecting_to() == (old self).objecting_to()
  }

  claim if ruling is :penalty(Penalty { sanction: :warning, verdict: :repeat, answers: [], .. }) {
    identical(self, old self)
  }

  match ruling {
    :penalty(penalty) if penalty.target == @id => @suffer(action, penalty, now)
    :penalty(penalty) => if @is_witness(penalty) { @witness(action, penalty, now, crowd) }
    :slowed(gap) => if @slow_mode.slow_down(edit @mood, @temperament, gap, now) is :resented {
      @maybe_complain(action, 0.1 * crowd.share, now)
    }
    :sped_up(gap) => @slow_mode.speed_up(edit @mood, gap, now)
    :outlasted | :no_change => {}
  }
}

fn severity_of(sanction: Sanction) -> F64 {
  match sanction {
    :deletion(_) => 0.35
    :warning => 0.25
    :timeout(ticks) => 0.6 + 0.4 * min(F64(ticks) / 600.0, 1.0)
  }
}

fn Viewer.suffer(edit self, action: ActionId, penalty: Penalty, now: Tick) {
  severity = severity_of(penalty.sanction)
  if penalty.sanction is :timeout(_) { @give_up(:moderated(action), now) }

  if penalty.verdict is :fair {
    raise(edit @mood.restraint, severity)
    lower(edit @mood.anger, 0.6 * severity)
    if penalty.sanction is :warning and @is_typing_in_anger() { @maybe_back_down(action, now) }
  }

  feels_wronged = penalty.verdict is :undeserved | :excessive
  if penalty.sanction is :warning and not feels_wronged { return }

  if feels_wronged {
    raise(edit @mood.anger, 0.5 * severity * @temperament.temper)
  }

  @mood.frustration.raise(severity * if feels_wronged { 0.7 } else { 0.25 })

  silence = if penalty.sanction is :timeout(ticks) { ticks } else { 0 }
  if silence <= grudge_lifetime {
    @maybe_complain(action, if feels_wronged { 0.8 } else { 0.2 }, now + silence)
  }
}

// A viewer has no opinion of a penalty unless they remember a message that bears on it. So a
// deleted message can't reach, by way of its deletion, anyone who never saw it.
fn Viewer.is_witness(self, penalty: Penalty) -> Bool {
  @memory.any(seen => {
    if penalty.sanction is :deletion(message) { return seen.message == message }
    seen.author == penalty.target and match penalty.verdict {
      :undeserved => not seen.is_hostile
      :excessive => true
      else => penalty.answers.has(seen.message)
    }
  })
}

fn Viewer.witness(edit self, action: ActionId, penalty: Penalty, now: Tick, crowd: Crowd) {
  @react_once(action, penalty.verdict, now, crowd)
  if penalty.verdict is :fair and @is_hitting_back_at(penalty.target) {
    @maybe_back_down(action, now)
  }
}

// The viewer has just read a message that had already been answered.
fn Viewer.witness_late(edit self, answer: Answer, sighting: Sighting, crowd: Crowd) {
  claim @is_moved_once_at_most(old self, answer.action)
  claim if answer.verdict is :excessive { @has_kept_reply(old self) }

  @react_once(answer.action, answer.verdict, sighting.tick, crowd)
  if answer.verdict is :fair and @replying_to() == sighting and @is_typing_in_anger() {
    @maybe_back_down(answer.action, sighting.tick)
  }
}

// A penalty may answer several messages, but moves a bystander only once.
fn Viewer.react_once(edit self, action: ActionId, verdict: Verdict, now: Tick, crowd: Crowd) {
  if @moved_by.has(action) { return }

  @moved_by.add(action)
  match verdict {
    :fair => {
      lower(edit @mood.anger, 0.25)
      @mood.frustration.lower(0.2)
      raise(edit @mood.restraint, 0.1)
    }
    :undeserved => {
      @resent(0.1)
      @maybe_complain(action, 0.15 * crowd.share, now)
    }
    :excessive => {
      // A larger audience has more offenders, so if each ban counted in full, they'd empty it.
      @resent(0.06 * crowd.voice)

      // A complaint would take the place of a mild reply, which an excessive timeout mustn't stop.
      if @replying_to() is none { @maybe_complain(action, 0.06 * crowd.share, now) }
    }
    :unjudged | :outlasted | :repeat => {}
  }
}

fn Viewer.resent(edit self, strength: F64) {
  @mood.frustration.raise(strength)
  raise(edit @mood.anger, strength * @temperament.temper)
}

fn Viewer.maybe_back_down(edit self, action: ActionId, now: Tick) {
  if @rng.chance(0.9 - 0.4 * @temperament.temper) { @give_up(:moderated(action), now) }
}

fn Viewer.is_hitting_back_at(self, other: ViewerId) -> Bool {
  sighting = @replying_to() else return false
  @is_typing_in_anger()
    and @memory.any(seen => seen.message == sighting.message and seen.author == other)
}

fn Viewer.maybe_complain(edit self, action: ActionId, chance: F64, from: Tick) {
  if @rng.chance(chance * @inclination(:complaint)) {
    @consider(:complaint, :action(action), none, from)
  }
}
