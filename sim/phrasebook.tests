import ./fixtures { plain_templates }

// Returns a phrasebook in which these are the only templates for their tone.
fn book_with(tone: Tone, texts: [Str]) -> Phrasebook {
  others = plain_templates().filter(template => template.tone != tone)
  Phrasebook.new(texts.map(text => Template { tone, text }) + others, random.new(1))
}

fn blanks(name: Str?) -> Blanks { Blanks { name, topic: "the boss", phrase: "soup time" } }

test "placeholders are filled in" {
  var book = book_with(:catchphrase, [`{phrase}, {phrase}! ({topic})`])
  expect book.word(:catchphrase, blanks(none)) == "soup time, soup time! (the boss)"
  expect book.word(:answer, blanks("ann")) == "answer to ann"
}

test "a name that looks like a placeholder is left as it is" {
  var book = book_with(:answer, [`@{name}`])
  expect book.word(:answer, blanks(`{topic}`)) == `@{topic}`
}

test "other braces stand for themselves" {
  text = each(`:-{`, `}{`, `{}`, `{ o_o }`, `{{`, `é{é}`, "")
  var book = book_with(:chatter, [text])
  expect book.word(:chatter, blanks(none)) == text
}

test "only a reply names someone" {
  var book = book_with(:jab, [`hush, {name}`, "boring"])
  for _ in 0..3 {
    expect book.word(:jab, blanks("ann")) == "hush, ann"
    expect book.word(:jab, blanks(none)) == "boring"
  }
}

test "each template is used before any is repeated" {
  var book = book_with(:cheer, ["a", "b", "c"])
  for _ in 0..5 {
    var said = List<Text>()
    for _ in 0..3 { said.push(book.word(:cheer, blanks(none))) }
    expect said.sorted() == ["a", "b", "c"]
  }
}

test "templates that would leave a viewer without words are refused" {
  expect book_with(:thanks, []) fails :no_template(:thanks)
  expect book_with(:jab, [`hush, {name}`]) fails :no_template(:jab)
  expect book_with(:cheer, ["ok", `{nmae}`]) fails :bad_placeholder(1)
  expect book_with(:cheer, [`{phrase}`]) fails :bad_placeholder(0)
  expect book_with(:catchphrase, ["hi"]) fails :lacks_phrase(0)
}

test "a phrasebook that's accepted can word anything" (extra: List<Template>, tone: Tone) {
  var book = Phrasebook.new(plain_templates() + extra, random.new(1)) catch _ { return }
  for _ in 0..=extra.size {
    _ = book.word(tone, blanks("ann"))
    if not tone.is_always_reply { _ = book.word(tone, blanks(none)) }
  }
}
