// What several modules' tests start from.

import ./phrasebook { Template }
import ./tone { Tone }

// One template for each tone.
pub fn plain_templates() -> List<Template> {
  Tone.all.map(tone => Template { tone, text: plain_text(tone) })
}

fn plain_text(tone: Tone) -> Text {
  if tone is :catchphrase { return `{phrase}` }
  if tone.is_always_reply { tone.name + ` to {name}` } else { tone.name + ` on {topic}` }
}
