// Puts what a viewer means to say into the words of the app's templates.

import random
import ./tone { Tone }

// One way to word a tone. Its text may have {name}, for the viewer being replied to, and {topic}.
// A catchphrase's text has {phrase}.
pub data Template { tone: Tone, text: Text }

// Two of the cases hold the position of the template that's at fault.
pub type TemplateProblem = no_template(Tone) | bad_placeholder(Size) | lacks_phrase(Size)

// What the placeholders stand for in one message. Only a reply has a name, and only some
// topics have a phrase.
pub data Blanks { name: Str?, topic: Str, phrase: Str? }

type Piece = words(Text) | name | topic | phrase

// Templates that can stand in for each other. They're dealt like cards, so that the chat doesn't
// repeat itself until it has to.
type Deck { cards: List<List<Piece>> = [], left: Size = 0 }
type Wordings { named: Deck = Deck {}, unnamed: Deck = Deck {} }

// `wordings` is in the order of the tones.
pub type Phrasebook { wordings: List<Wordings>, rng: random.Rng }

pub fn Phrasebook.new(templates: [Template], take rng: random.Rng) -> Phrasebook {
  var wordings = List.filled(Tone.all.size, Wordings {})
  for at, template in templates {
    pieces = parse(template.text) else fail TemplateProblem.bad_placeholder(at)
    is_catchphrase = template.tone is :catchphrase
    if pieces.has(:phrase) and not is_catchphrase { fail TemplateProblem.bad_placeholder(at) }
    if is_catchphrase and not pieces.has(:phrase) { fail TemplateProblem.lacks_phrase(at) }

    edit own = wordings[Int(template.tone)]
    edit deck = if pieces.has(:name) { own.named } else { own.unnamed }
    deck.cards.push(pieces)
  }

  for tone in Tone.all {
    own = wordings[Int(tone)]
    if own.unnamed.cards.is_empty() and (own.named.cards.is_empty() or not tone.is_always_reply) {
      fail TemplateProblem.no_template(tone)
    }
  }

  Phrasebook { wordings, rng }
}

// A reply names its addressee if any of its tone's templates can.
pub fn Phrasebook.word(edit self, tone: Tone, blanks: Blanks) -> Text {
  require blanks.name is not none or not tone.is_always_reply

  edit own = @wordings[Int(tone)]
  is_named = blanks.name is not none and not own.named.cards.is_empty()
  edit deck = if is_named { own.named } else { own.unnamed }
  if deck.left == 0 {
    @rng.shuffle(edit deck.cards)
    deck.left = deck.cards.size
  }

  deck.left -= 1
  fill(deck.cards[deck.left], blanks)
}

fn fill(pieces: [Piece], blanks: Blanks) -> Text {
  var text = ""
  for piece in pieces {
    match piece {
      :words(words) => text.add(words)
      :name => text.add(blanks.name else panic("only a reply is dealt a template with a name"))
      :topic => text.add(blanks.topic)
      :phrase =>
        text.add(blanks.phrase else panic("a catchphrase comes from an event that has one"))
    }
  }

  text
}

// Returns none if the text has an unknown word in braces, since that's a typo that the chat would
// show. Any other brace, as in a smiley, stands for itself.
fn parse(text: Str) -> List<Piece>? {
  var pieces = List<Piece>()
  for at, part in text.split('{').list() {
    (word, rest) = part.cut('}')
    if at == 0 {
      pieces.push(:words(part))
    } else if rest is some(words) and not word.is_empty() and word.bytes.all(b => b.is_letter()) {
      pieces.push(try placeholder(word))
      pieces.push(:words(words))
    } else {
      pieces.push(:words("\{{part}"))
    }
  }

  pieces
}

table placeholder(word: Str) -> Piece? {
  "name"   => :name
  "topic"  => :topic
  "phrase" => :phrase
  else     => none
}
