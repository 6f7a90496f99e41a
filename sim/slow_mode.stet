// How a viewer takes slow mode. Whom it holds back is up to the room.

import ./room { Tick }
import ./temperament { Mood, Temperament, lower }

// Slow mode is welcome to a viewer who saw two jabs or retorts within this many ticks.
const trouble_lifetime = 30

// A longer gap than this is resented, whatever the trouble.
const longest_welcome_gap = 30

// A spell of slow mode lasts until it has been off for this many ticks running.
const spell_break = 120

// Nobody posts twice in a tick, so a gap of 1 is no slower than none.
pub fn is_off(gap: Int) -> Bool { gap <= 1 }

pub type Reception = welcomed | resented

// What a viewer remembers that bears on slow mode. The frustration that it has caused them is part
// of their mood.
pub type Attitude {
  // When they saw the last jab or retort, and the one before. A busy chat would push those out of
  // their memory of messages while slow mode is still welcome.
  last_trouble: Tick? = none,
  earlier_trouble: Tick? = none,
  spell: Spell = Spell {},
}

// What the latest spell of slow mode has done for a viewer. It does each of these once at most.
data Spell {
  has_lowered_anger: Bool = false,
  has_lowered_excitement: Bool = false,
  // The first tick without slow mode, if it's off.
  off_since: Tick? = none,
}

pub fn Attitude.new() -> Attitude { Attitude {} }

pub fn Attitude.see_trouble(edit self, now: Tick) {
  @earlier_trouble = replace(edit @last_trouble, now)
}

fn Attitude.welcomes(self, gap: Int, now: Tick) -> Bool {
  saw_trouble_twice = @earlier_trouble is some(tick) and now - tick <= trouble_lifetime
  saw_trouble_twice and gap <= longest_welcome_gap
}

// Takes in the news that the gap has grown.
pub fn Attitude.slow_down(
  edit self,
  edit mood: Mood,
  who: Temperament,
  gap: Int,
  now: Tick,
) -> Reception {
  if @spell.off_since.take() is some(since) and now - since >= spell_break { @spell = Spell {} }
  if not replace(edit @spell.has_lowered_excitement, true) { lower(edit mood.excitement, 0.3) }

  if not @welcomes(gap, now) {
    mood.frustration.raise_for_slow_mode(0.15 * who.chattiness)
    return :resented
  }

  if not replace(edit @spell.has_lowered_anger, true) { lower(edit mood.anger, 0.25) }
  :welcomed
}

// Takes in the news that the gap has shrunk.
pub fn Attitude.speed_up(edit self, edit mood: Mood, gap: Int, now: Tick) {
  if is_off(gap) { @spell.off_since = now }
  mood.frustration.lower_for_slow_mode(0.1)
}
