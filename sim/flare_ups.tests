import ./room { Measure, Sighting, Timeout }
import ./tone { Tone }

// Returns a thread whose messages have these tones, at ticks 10, 20, 30 and so on.
fn thread_with(tones: [Tone]) -> List<Post> {
  List.filled_by(tones.size, id => {
    message = Message {
      id,
      tick: 10 * (id + 1),
      author: 0,
      addressee: none,
      tone: tones[id],
      cause: :event(0),
      topic: 0,
      text: "",
    }

    Post { message, fate: Fate {}, parent: none }
  })
}

// Returns a setback to a heated reply.
fn heated(tick: Size, ending: Ending) -> Setback {
  cause = Cause.reply(Sighting { message: 0, tick: 11 })
  Setback { tick, link: :cause(cause), is_heated: true, ending }
}

fn mild(tick: Size, ending: Ending) -> Setback {
  Setback { ..heated(tick, ending), is_heated: false }
}

// A log with an action 3, which is no timeout.
const deletions = List.filled_by(4, id => Action { tick: 10, measure: :deletion(id) })

test "a squabble takes two heated messages and a quarter of all, and a buzz takes eight" {
  (hot, others, kind) = each(
    (1, 0, none),
    (1, 6, none),
    (0, 7, none),
    (0, 8, some(FlareUpKind.buzz)),
    (1, 7, some(FlareUpKind.buzz)),
    (2, 0, some(FlareUpKind.squabble)),
    (2, 6, some(FlareUpKind.squabble)),
    (2, 7, some(FlareUpKind.buzz)),
  )
  tones = List.filled(hot, each(Tone.jab, :retort, :complaint)) + List.filled(others, Tone.calming)
  expect kind_of(thread_with(tones)) == kind
}

test "the last setback is the ending, in whatever order they're listed" {
  (kind, posts) = (each(FlareUpKind.all), thread_with([:jab, :retort]))
  setbacks = [heated(22, :calmed(5)), heated(25, :moderated(3)), heated(21, :walked_out(7))]
  expect ending_of(kind, posts, setbacks, deletions) == :moderated(3)
  expect ending_of(kind, posts, setbacks.reversed(), deletions) == :moderated(3)
}

test "of two setbacks in one tick, the one that's listed later is the ending" {
  setbacks = [heated(22, :calmed(5)), heated(22, :moderated(3))]
  expect ending_of(each(FlareUpKind.all), thread_with([:jab, :retort]), setbacks, deletions)
    == :moderated(3)
}

test "a setback before the last word ends nothing, but one in the same tick does" {
  (kind, posts) = (each(FlareUpKind.all), thread_with([:jab, :retort]))
  expect ending_of(kind, posts, [], deletions) == :fizzled
  expect ending_of(kind, posts, [heated(19, :moderated(3))], deletions) == :fizzled
  expect ending_of(kind, posts, [heated(20, :moderated(3))], deletions) == :moderated(3)
}

test "stopping a mild reply can end a buzz, but not a squabble" {
  posts = thread_with([:jab, :retort])
  setbacks = [heated(21, :calmed(5)), mild(22, :moderated(3))]
  expect ending_of(:buzz, posts, setbacks, deletions) == :moderated(3)
  expect ending_of(:squabble, posts, setbacks, deletions) == :calmed(5)
  expect ending_of(:squabble, posts, setbacks[1..], deletions) == :fizzled
}

test "a mild message can be the last word of a buzz, but not of a squabble" {
  posts = thread_with([:jab, :retort, :calming])
  expect ending_of(:buzz, posts, [heated(25, :moderated(3))], deletions) == :fizzled
  expect ending_of(:squabble, posts, [heated(25, :moderated(3))], deletions) == :moderated(3)
}

test "a warning or a timeout from before the first message ends nothing, but slow mode does" {
  penalty = each(Measure.timeout(Timeout { viewer: 1, ticks: 60 }), :warning(1))
  (tick, measure, counts) =
    each((9, penalty, false), (10, penalty, true), (9, Measure.slow_mode(30), true))
  (kind, posts) = (each(FlareUpKind.all), thread_with([:jab, :retort]))
  actions = [Action { tick, measure }]
  setbacks = [heated(21, :calmed(5)), heated(22, :moderated(0))]
  expect ending_of(kind, posts, setbacks, actions)
    == if counts { :moderated(0) } else { :calmed(5) }
  expect ending_of(kind, posts, setbacks[1..], actions)
    == if counts { :moderated(0) } else { :fizzled }
}
