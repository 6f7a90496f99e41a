// Looks back over the chat for the times when it flared up.

import ./ending { Ending, Link, Setback }
import ./room { Action, Cause, Fate, Message, Room }

// At least a quarter of a squabble is heated. A buzz is mostly cheers, questions or catchphrases.
pub type FlareUpKind = squabble | buzz

// A message in a flare-up's tree. `parent` is the position of the post that provoked it, which is
// always an earlier one, or none if the spark did.
pub data Post { message: Message, fate: Fate, parent: Size? }

// All that followed from one spark, which is a stream event, a moderator's action or a whim.
pub data FlareUp { kind: FlareUpKind, spark: Cause, posts: List<Post>, ending: Ending }

const min_heated_in_squabble = 2
const min_posts_in_buzz = 8

// Where a message is among the threads.
data Place { thread: Size, post: Size }

// Every message of a chat, grouped by the spark that it goes back to.
type Threads {
  posts: List<List<Post>> = [],
  // By message.
  places: List<Place> = [],
  by_spark: Map<Cause, Size> = Map(),
}
  claim every posts in @posts { is_tree(posts) }
  // `places` and `by_spark` are exact indexes of the posts.
  claim every id, place in @places {
    place.thread < @posts.size
      and place.post < @posts[place.thread].size
      and @posts[place.thread][place.post].message.id == id
  }
  claim every thread, posts in @posts {
    every at, post in posts {
      @places.get(post.message.id) is some(place) and place.thread == thread and place.post == at
    }
  }
  claim every spark, thread in @by_spark {
    thread < @posts.size and @posts[thread][0].message.cause == spark
  }
  claim every thread, posts in @posts {
    if posts[0].message.cause is not :whim { @by_spark.get(posts[0].message.cause) == thread }
  }

// Says that each reply is under the message that it replies to, and that the other posts were
// provoked by the same spark as the first. No two whims are the same spark.
pub spec fn is_tree(posts: [Post]) -> Bool {
  posts.size > 0 and every at, post in posts {
    if post.message.cause is :reply(sighting) {
      post.parent is some(parent) and parent < at and posts[parent].message.id == sighting.message
    } else {
      post.parent is none
        and post.message.cause == posts[0].message.cause
        and (at == 0 or post.message.cause is not :whim)
    }
  }
}

// Says that the posts and their fates are from the record, and include each reply to one of them
// and all else that their spark provoked.
pub spec fn is_whole(posts: [Post], room: Room) -> Bool {
  (every post in posts { room.messages.get(post.message.id) == post.message })
    and (every post in posts { room.fates.get(post.message.id) == post.fate })
    and every message in room.messages {
      if follows_from(posts, message) {
        any post in posts { post.message.id == message.id }
      }
    }
}

spec fn follows_from(posts: [Post], message: Message) -> Bool {
  match message.cause {
    :whim => false
    :event(_) | :action(_) => any post in posts { post.message.cause == message.cause }
    :reply(sighting) => any post in posts { post.message.id == sighting.message }
  }
}

// Returns the flare-ups in the order that they began. The setbacks of any one tick have to be in
// the order that they happened. `going` has a link to each thread that's still going.
pub fn find(room: Room, setbacks: [Setback], going: [Link]) -> List<FlareUp> {
  claim every found in result {
    is_tree(found.posts) and found.spark == found.posts[0].message.cause
  }

  claim every found in result { is_whole(found.posts, room) }
  claim every found in result {
    not is_older_penalty(found.ending, found.posts, room.actions)
  }

  var threads = Threads {}
  for id, message in room.messages {
    invariant threads.places.size == id
    invariant every at, place in threads.places {
      threads.posts[place.thread][place.post].message == room.messages[at]
        and threads.posts[place.thread][place.post].fate == room.fates[at]
    }

    invariant every posts in threads.posts { is_in_order(posts) }

    threads.add(message, room.fates[id])
  }

  live = Set.of(going.filter_map(link => threads.follow(link)))
  var setbacks_by_thread = List.filled(threads.posts.size, List<Setback>())
  for setback in setbacks {
    if threads.follow(setback.link) is some(thread) { setbacks_by_thread[thread].push(setback) }
  }

  var flare_ups = List<FlareUp>()
  for thread, posts in threads.posts {
    kind = kind_of(posts) else continue
    ending: Ending = if live.has(thread) {
      :still_going
    } else {
      ending_of(kind, posts, setbacks_by_thread[thread], room.actions)
    }

    flare_ups.push(FlareUp { kind, spark: posts[0].message.cause, posts, ending })
  }

  flare_ups
}

fn kind_of(posts: [Post]) -> FlareUpKind? {
  heated = posts.count(post => post.message.tone.is_heated)
  if heated >= min_heated_in_squabble and 4 * heated >= posts.size { return :squabble }
  if posts.size >= min_posts_in_buzz { :buzz } else { none }
}

// Says that an ending is a warning or a timeout that was given before the first of the posts.
spec fn is_older_penalty(ending: Ending, posts: [Post], actions: [Action]) -> Bool {
  ending is :moderated(id)
    and actions.get(id) is some(action)
    and action.measure is :warning(_) | :timeout(_)
    and posts.first() is some(first)
    and action.tick < first.message.tick
}

// Says that a setback counts, and that no message that counts came in a later tick.
spec fn could_end(kind: FlareUpKind, posts: [Post], setback: Setback, actions: [Action]) -> Bool {
  (kind is :buzz or setback.is_heated)
    and not is_older_penalty(setback.ending, posts, actions)
    and every post in posts {
      if kind is :buzz or post.message.tone is :jab | :retort | :complaint {
        post.message.tick <= setback.tick
      }
    }
}

spec fn is_in_order(posts: [Post]) -> Bool {
  every later, post in posts {
    every earlier, other in posts {
      if earlier < later { other.message.tick <= post.message.tick }
    }
  }
}

// A setback before the last word didn't end anything, and nor did a warning or a timeout from
// before the first. In a squabble, only heated words count.
fn ending_of(kind: FlareUpKind, posts: [Post], setbacks: [Setback], actions: [Action]) -> Ending {
  proved require is_in_order(posts)

  claim if every setback in setbacks { not could_end(kind, posts, setback, actions) } {
    result is :fizzled
  }

  claim every at, last in setbacks {
    if could_end(kind, posts, last, actions) and every other_at, other in setbacks {
      if could_end(kind, posts, other, actions) {
        other.tick < last.tick or other.tick == last.tick and other_at <= at
      }
    } {
      result == last.ending
    }
  }

  last_word = posts.last_where(post => kind is :buzz or post.message.tone.is_heated)
    else panic("a buzz has posts, and a squabble has heated ones")
  decisive = setbacks.filter(setback => {
    is_too_old = setback.ending is :moderated(id)
      and actions[id].measure is :warning(_) | :timeout(_)
      and actions[id].tick < posts[0].message.tick
    setback.tick >= last_word.message.tick
      and (kind is :buzz or setback.is_heated)
      and not is_too_old
  })

  // Of equals, max_by takes the first.
  decisive.reversed().max_by(setback => setback.tick)?.ending else :fizzled
}

// Returns the thread that a message with this cause would join, or none if it would start one.
fn Threads.thread_of(self, cause: Cause) -> Size? {
  match cause {
    :whim => none
    :event(_) | :action(_) => try @by_spark.get(cause)
    :reply(sighting) => @places[sighting.message].thread
  }
}

fn Threads.follow(self, link: Link) -> Size? {
  match link {
    :message(id) => @places[id].thread
    :cause(cause) => @thread_of(cause)
  }
}

fn Threads.add(edit self, message: Message, fate: Fate) {
  proved require message.id == @places.size

  parent: Size? = if message.cause is :reply(sighting) {
    @places[sighting.message].post
  } else {
    none
  }

  post = Post { message, fate, parent }
  if @thread_of(message.cause) is some(thread) {
    @places.push(Place { thread, post: @posts[thread].size })
    @posts[thread].push(post)
  } else {
    if message.cause is not :whim { @by_spark[message.cause] = @posts.size }
    @places.push(Place { thread: @posts.size, post: 0 })
    @posts.push([post])
  }
}
