// Looks back over the chat for the times when it flared up.

import ./ending { Ending, Setback }
import ./room { Cause, Fate, Message, Room }

// At least a quarter of a squabble is heated. A buzz is mostly cheers, questions or catchphrases.
pub type FlareUpKind = squabble | buzz

// A message in a flare-up's tree. `parent` is the position of the post that provoked it, which is
// always an earlier one, or none if the spark did.
pub data Post { message: Message, fate: Fate, parent: Size? }

// All that followed from one spark, which is a stream event, a moderator's action or a whim.
pub data FlareUp { kind: FlareUpKind, spark: Cause, posts: List<Post>, ending: Ending }

const min_heated_in_squabble = 2
const min_posts_in_buzz = 8

// Where a message is among the threads.
data Place { thread: Size, post: Size }

// Every message of a chat, grouped by the spark that it goes back to.
type Threads {
  posts: List<List<Post>> = [],
  // By message.
  places: List<Place> = [],
  by_spark: Map<Cause, Size> = Map(),
}

// Returns the flare-ups in the order that they began. The setbacks of any one tick have to be in
// the order that they happened. `pending` has the cause of each message that a viewer has yet to
// send.
pub fn find(room: Room, setbacks: [Setback], pending: [Cause]) -> List<FlareUp> {
  var threads = Threads {}
  for id, message in room.messages {
    invariant every posts in threads.posts { is_in_order(posts) }
    invariant every posts in threads.posts {
      every post in posts { id > 0 and post.message.tick <= room.messages[id - 1].tick }
    }

    threads.add(message, room.fates[id])
  }

  var live = Set.of(pending.filter_map(cause => threads.thread_of(cause)))
  for id, place in threads.places {
    if room.has_readers_to_come(id) { live.add(place.thread) }
  }

  var setbacks_by_thread = List.filled(threads.posts.size, List<Setback>())
  for setback in setbacks {
    if threads.thread_of(setback.cause) is some(thread) { setbacks_by_thread[thread].push(setback) }
  }

  var flare_ups = List<FlareUp>()
  for thread, posts in threads.posts {
    kind = kind_of(posts) else continue
    ending: Ending = if live.has(thread) {
      :still_going
    } else {
      ending_of(kind, posts, setbacks_by_thread[thread])
    }

    flare_ups.push(FlareUp { kind, spark: posts[0].message.cause, posts, ending })
  }

  flare_ups
}

fn kind_of(posts: [Post]) -> FlareUpKind? {
  heated = posts.count(post => post.message.tone.is_heated)
  if heated >= min_heated_in_squabble and 4 * heated >= posts.size { return :squabble }
  if posts.size >= min_posts_in_buzz { :buzz } else { none }
}

// Says that a setback counts, and that no message that counts came in a later tick.
spec fn could_end(kind: FlareUpKind, posts: [Post], setback: Setback) -> Bool {
  (kind is :buzz or setback.is_heated) and every post in posts {
    if kind is :buzz or post.message.tone is :jab | :retort | :complaint {
      post.message.tick <= setback.tick
    }
  }
}

spec fn is_in_order(posts: [Post]) -> Bool {
  every later, post in posts {
    every earlier, other in posts {
      if earlier < later { other.message.tick <= post.message.tick }
    }
  }
}

// A setback before the last word didn't end anything. In a squabble, only heated words count.
fn ending_of(kind: FlareUpKind, posts: [Post], setbacks: [Setback]) -> Ending {
  proved require is_in_order(posts)

  claim if every setback in setbacks { not could_end(kind, posts, setback) } { result is :fizzled }
  claim every at, last in setbacks {
    if could_end(kind, posts, last) and every other_at, other in setbacks {
      if could_end(kind, posts, other) {
        other.tick < last.tick or other.tick == last.tick and other_at <= at
      }
    } {
      result == last.ending
    }
  }

  last_word = posts.last_where(post => kind is :buzz or post.message.tone.is_heated)
    else panic("a buzz has posts, and a squabble has heated ones")
  decisive = setbacks.filter(setback => {
    setback.tick >= last_word.message.tick and (kind is :buzz or setback.is_heated)
  })

  // Of equals, max_by takes the first.
  decisive.reversed().max_by(setback => setback.tick)?.ending else :fizzled
}

// Returns the thread that a message with this cause would join, or none if it would start one.
fn Threads.thread_of(self, cause: Cause) -> Size? {
  match cause {
    :whim => none
    :event(_) | :action(_) => try @by_spark.get(cause)
    :reply(sighting) => @places[sighting.message].thread
  }
}

fn Threads.add(edit self, message: Message, fate: Fate) {
  thread = @thread_of(message.cause) else @start(message.cause)
  parent: Size? = if message.cause is :reply(sighting) {
    @places[sighting.message].post
  } else {
    none
  }

  @places.push(Place { thread, post: @posts[thread].size })
  @posts[thread].push(Post { message, fate, parent })
}

fn Threads.start(edit self, spark: Cause) -> Size {
  if spark is not :whim { @by_spark[spark] = @posts.size }
  @posts.push([])
  @posts.size - 1
}
