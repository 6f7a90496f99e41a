// What several modules' tests start from.

import random
import ./phrasebook { Template }
import ./temperament { Temperament }
import ./tone { Tone }

// One template for each tone.
pub fn plain_templates() -> List<Template> {
  Tone.all.map(tone => Template { tone, text: plain_text(tone) })
}

fn plain_text(tone: Tone) -> Text {
  if tone is :catchphrase { return `{phrase}` }
  if tone.is_always_reply { tone.name + ` to {name}` } else { tone.name + ` on {topic}` }
}

// A viewer who has none of any trait but patience.
pub const lurker = Temperament {
  chattiness: 0.0,
  excitability: 0.0,
  curiosity: 0.0,
  helpfulness: 0.0,
  temper: 0.0,
  patience: 1.0,
  mimicry: 0.0,
}

pub const talker = Temperament { ..lurker, chattiness: 1.0 }
pub const hothead = Temperament { ..lurker, temper: 1.0 }

// Returns a viewer whose traits are all drawn evenly.
pub fn anyone(edit rng: random.Rng) -> Temperament {
  Temperament {
    chattiness: rng.float(),
    excitability: rng.float(),
    curiosity: rng.float(),
    helpfulness: rng.float(),
    temper: rng.float(),
    patience: rng.float(),
    mimicry: rng.float(),
  }
}
