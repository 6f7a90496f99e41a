// One viewer's mind. It has no access to the room, so it knows only what it's shown.

import random
import ./odds { Crowd }
import ./room { Intent, Tick }
import ./temperament { Mood, Temperament, lower }
import ./tone { Tone }

// Something that a viewer is typing, or is waiting to be allowed to send.
pub data Urge { intent: Intent, ready_at: Tick, stale_at: Tick }

// Each viewer has their own random numbers, so a moderator's action doesn't reshuffle the luck of
// those whom it never touches.
pub type Viewer {
  pub readonly name: Text,
  temperament: Temperament,
  rng: random.Rng,
  pub readonly mood: Mood = Mood {},
  pub readonly urge: Urge? = none,
}

// How long a finished message is worth sending for.
const freshness = 8

pub fn Viewer.new(take name: Text, temperament: Temperament, take rng: random.Rng) -> Viewer {
  Viewer { name, temperament, rng }
}

// Lets a tick go by, in which feelings fade and something may come to mind.
pub fn Viewer.idle(edit self, now: Tick, crowd: Crowd) {
  lower(edit @mood.excitement, 0.06)
  lower(edit @mood.anger, 0.03)

  if @pick(tone => odds.whim(tone) * crowd.voice) is some(tone) {
    @consider(Intent { tone, cause: :whim, topic: none }, now)
  }
}

// Returns what the viewer has finished typing.
pub fn Viewer.ready_intent(self, now: Tick) -> Intent? {
  urge = try @urge
  if urge.ready_at <= now { urge.intent } else { none }
}

pub fn Viewer.have_posted(edit self) { @urge = none }

// Tells the viewer that they may not send their message yet.
pub fn Viewer.hold_back(edit self, now: Tick) {
  if @urge is some(urge) and urge.stale_at <= now { @urge = none }
}

// Picks at most one tone, by its chance times the viewer's inclination.
fn Viewer.pick(edit self, chance: fn(Tone) -> F64) -> Tone? {
  var luck = @rng.float()
  for tone in Tone.all {
    luck -= chance(tone) * odds.inclination(tone, @temperament, @mood)
    if luck < 0.0 { return tone }
  }

  none
}

// Starts typing, unless the viewer is already.
fn Viewer.consider(edit self, intent: Intent, now: Tick) {
  if @urge is not none { return }

  ready_at = now + @rng.between(1, 4)
  @urge = Urge { intent, ready_at, stale_at: ready_at + freshness }
}
