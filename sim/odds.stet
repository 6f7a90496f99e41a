// How likely a viewer is to say each kind of thing. The numbers are tuned for a tick of a second.

import ./event { EventKind }
import ./temperament { Mood, Temperament }
import ./tone { Tone }

// The chance, at each tick, of an unprompted message from a viewer whose inclination is 1.
pub table whim(tone: Tone) -> F64 {
  :chatter     => 0.016
  :cheer       => 0.004
  :catchphrase => 0.03
  :question    => 0.003
  :jab         => 0.001
  else         => 0.0
}

// The chance of a reaction to a stream event at full strength.
pub table after_event(kind: EventKind, tone: Tone) -> F64 {
  _            | :catchphrase => 0.3
  :highlight   | :cheer       => 0.5
  :highlight   | :question    => 0.05
  :blunder     | :chatter     => 0.15
  :blunder     | :question    => 0.1
  :blunder     | :jab         => 0.25
  :mystery     | :chatter     => 0.1
  :mystery     | :question    => 0.4
  :controversy | :chatter     => 0.1
  :controversy | :question    => 0.1
  :controversy | :jab         => 0.3
  _            | _            => 0.0
}

// The chance that a bystander replies to a message. Summed over a calm audience, these come to less
// than one reply for each message, so threads die out. In a stirred one, they grow.
pub table as_bystander(seen: Tone, reply: Tone) -> F64 {
  :chatter        | :jab         => 0.004
  :cheer          | :cheer       => 0.035
  :cheer          | :question    => 0.005
  :cheer          | :jab         => 0.004
  :cheer          | :catchphrase => 0.01
  :catchphrase    | :catchphrase => 0.1
  :catchphrase    | :question    => 0.004
  :catchphrase    | :jab         => 0.006
  :question       | :answer      => 0.07
  :question       | :question    => 0.008
  :question       | :jab         => 0.015
  :answer         | :jab         => 0.008
  :jab or :retort | :retort      => 0.045
  :jab or :retort | :calming     => 0.02
  :jab or :retort | :question    => 0.004
  :complaint      | :complaint   => 0.025
  :complaint      | :retort      => 0.01
  :complaint      | :calming     => 0.015
  _               | _            => 0.0
}

// The chance that a viewer replies to a message that replies to them.
pub table as_addressee(seen: Tone, reply: Tone) -> F64 {
  :jab or :retort | :retort => 1.0
  :answer         | :thanks => 0.6
  :calming        | :retort => 0.1
  _               | _       => 0.0
}

// How much this viewer, in this mood, leans toward a tone. It multiplies each chance here.
pub fn inclination(tone: Tone, who: Temperament, mood: Mood) -> F64 {
  nerve = who.temper * (1.0 - mood.restraint)
  match tone {
    :chatter => who.chattiness * (1.0 + mood.excitement)
    :cheer => who.excitability * (0.3 + 2.0 * mood.excitement)
    :catchphrase => who.mimicry * (0.5 + mood.excitement)
    :question => who.curiosity * (1.0 + mood.excitement)
    :answer | :calming => who.helpfulness * (1.0 - mood.anger)
    :thanks => 1.0 - who.temper
    :jab => nerve * (0.5 * who.temper + 2.0 * mood.anger + 0.3 * mood.excitement)
    :retort => nerve * (0.4 + 1.2 * mood.anger)
    :complaint => (0.3 + who.temper) * (0.5 + 1.5 * mood.frustration.level)
  }
}

// In a large audience most people lurk, and leave a reply to someone else. So the chat speeds up
// with the square root of the audience, and a message draws about as many replies in any, until the
// chat outruns the viewers' windows.
pub data Crowd {
  // Scales the chance of speaking up, and how far a message or an excessive timeout moves a
  // bystander.
  voice: F64,
  // Scales the chance of a bystander's reply.
  share: F64,
}

// Up to this many viewers, nobody holds back.
const small_audience = 30

pub fn Crowd.of(viewers: Size) -> Crowd {
  share = F64(small_audience) / F64(max(viewers, small_audience))
  Crowd { voice: share.sqrt(), share }
}
