// What a viewer is like, and how they feel just now.

// Each trait is from 0 to 1.
pub data Temperament {
  // How often they post unprompted, and how closely they follow the chat.
  chattiness: F64,
  // How readily they cheer.
  excitability: F64,
  // How readily they ask questions.
  curiosity: F64,
  // How readily they answer questions and calm squabbles.
  helpfulness: F64,
  // How readily they start squabbles, join them, and complain.
  temper: F64,
  // How much boredom and frustration they'll sit through. At 1, they never leave.
  patience: F64,
  // How readily they pick up a catchphrase.
  mimicry: F64,
}

pub fn is_fraction(number: F64) -> Bool { 0.0 <= number <= 1.0 }

pub fn Temperament.is_valid(self) -> Bool {
  traits = [@chattiness, @excitability, @curiosity, @helpfulness, @temper, @patience, @mimicry]
  traits.all(is_fraction)
}

// Each feeling is from 0 to 1. Frustration changes by its own methods, and the rest by `raise` and
// `lower`.
pub data Mood {
  excitement: F64 = 0.0,
  anger: F64 = 0.0,
  boredom: F64 = 0.0,
  frustration: Frustration = Frustration.new(),
  // What holds back hostile messages: being wary of the moderator, or tired of fighting.
  restraint: F64 = 0.0,
}

// Moves a feeling this fraction of the way to 1.
pub fn raise(edit feeling: F64, fraction: F64) { feeling += (1.0 - feeling) * fraction }

// Moves a feeling this fraction of the way to 0.
pub fn lower(edit feeling: F64, fraction: F64) { feeling -= feeling * fraction }

// Easing slow mode relieves only the frustration that it caused, so that part is kept track of.
pub type Frustration {
  pub readonly level: F64 = 0.0,
  // How much lower the level would be if it weren't for slow mode.
  from_slow_mode: F64 = 0.0,
}

pub fn Frustration.new() -> Frustration { Frustration {} }

// Raises it for any reason but slow mode. That would have raised a lower level by more, so slow
// mode's part shrinks.
pub fn Frustration.raise(edit self, fraction: F64) {
  raise(edit @level, fraction)
  lower(edit @from_slow_mode, fraction)
}

// Lowers it, whatever caused it.
pub fn Frustration.lower(edit self, fraction: F64) {
  lower(edit @level, fraction)
  lower(edit @from_slow_mode, fraction)
}

pub fn Frustration.raise_for_slow_mode(edit self, fraction: F64) {
  before = @level
  raise(edit @level, fraction)
  @from_slow_mode += @level - before
}

// Takes away this fraction of slow mode's part, and none of the rest.
pub fn Frustration.lower_for_slow_mode(edit self, fraction: F64) {
  relief = fraction * @from_slow_mode
  @level -= relief
  @from_slow_mode -= relief
}
