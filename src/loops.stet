// Finds messages that include each other in a circle.

// The keys that each message includes directly.
pub type Includes = Map<Text, List<Text>>

// A loop for each include that's part of one, by the two keys that it begins with.
pub type Loops = Map<(Text, Text), List<Text>>

pub spec fn leads(includes: Includes, key: Str, next: Str) -> Bool {
  includes.get(key) is some(included) and included.has(next)
}

// Whether each message in `keys` includes the one after it.
spec fn is_chain(includes: Includes, keys: [Text]) -> Bool {
  every i in 1..keys.size { leads(includes, keys[i - 1], keys[i]) }
}

// Whether `keys` goes from `key` to `next`, and then all the way back to `key`.
pub spec fn is_loop(includes: Includes, keys: [Text], key: Str, next: Str) -> Bool {
  keys.size >= 2
    and keys[0] == key
    and keys[1] == next
    and keys[keys.size - 1] == key
    and is_chain(includes, keys)
}

pub fn all_loops(includes: Includes) -> Loops {
  claim every key: Text, next: Text { is_settled(includes, result, key, next) }

  var loops = Loops()
  for key, included in includes {
    invariant are_real(includes, loops)
    invariant every done: Text, next: Text {
      _rest.has(done) or is_settled(includes, loops, done, next)
    }

    spec before = loops
    for at, next in included {
      invariant are_real(includes, loops) and every pair, _ in before { loops.has(pair) }
      invariant every i in 0..at { is_settled(includes, loops, key, included[i]) }

      if loop_through(includes, key, next) is some(keys) { loops[(key, next)] = keys }
    }
  }

  loops
}

spec fn are_real(includes: Includes, loops: Loops) -> Bool {
  every pair, keys in loops { is_loop(includes, keys, pair.0, pair.1) }
}

// Whether `loops` has a real loop through this include, or else there is none.
spec fn is_settled(includes: Includes, loops: Loops, key: Text, next: Text) -> Bool {
  match loops.get((key, next)) {
    some(keys) => is_loop(includes, keys, key, next)
    none => every keys: List<Text> { not is_loop(includes, keys, key, next) }
  }
}

// Returns a shortest loop that begins with `key` including `next`, as in [key, next, …, key].
pub fn loop_through(includes: Includes, key: Str, next: Str) -> List<Text>? {
  require includes.get(key) is some(included) and included.has(next)

  // A loop that's reported is real, and has every step.
  claim if result is some(keys) { is_loop(includes, keys, key, next) }

  // No loop goes unreported.
  claim if result is none {
    every keys: List<Text> { not is_loop(includes, keys, key, next) }
  }

  claim terminates

  included_by = search(includes, key, next)
  if not included_by.has(key) {
    prove every keys: List<Text> { not is_loop(includes, keys, key, next) } by {
      if is_loop(includes, keys, key, next) {
        stays_inside(includes, included_by, keys, keys.size - 1)
      }
    }

    return none
  }

  var backward: List<Text> = [key], current = copy key
  while current != next {
    decreases included_by.position(current) else 0
    invariant backward.size > 0 and backward[0] == key and backward[backward.size - 1] == current
    invariant every i in 1..backward.size { leads(includes, backward[i], backward[i - 1]) }

    current = included_by.get(current) else panic("the search reached it from somewhere")
    backward.push(current)
  }

  backward.push(key)
  backward.reversed()
}

// Whether everything that a reached message includes was reached too.
spec fn is_closed(includes: Includes, reached: Map<Text, Text>) -> Bool {
  every key: Text, next: Text {
    if reached.has(key) and leads(includes, key, next) { reached.has(next) }
  }
}

// Whether each reached message, apart from the first, is included by one that was reached earlier.
spec fn is_trail(includes: Includes, included_by: Map<Text, Text>, start: Str) -> Bool {
  every key, parent in included_by {
    key == start
      or (leads(includes, parent, key)
        and included_by.position(parent) is some(earlier)
        and included_by.position(key) is some(later)
        and earlier < later)
  }
}

// Returns each message that `start` leads to, with the one that it was first reached from.
fn search(includes: Includes, parent: Str, start: Str) -> Map<Text, Text> {
  claim result.has(start) and is_closed(includes, result) and is_trail(includes, result, start)
  claim terminates

  spec all = includes.values().flat_map(included => included)
  var included_by = Map<Text, Text>(), queue: List<Text> = [start], done = 0
  included_by[start] = parent
  while done < queue.size {
    decreases all.count(each => not included_by.has(each)) + queue.size - done
    invariant done <= queue.size and is_queued(included_by, queue)
    invariant every i in 0..done { is_followed(includes, included_by, queue[i]) }

    key = copy queue[done]
    included = includes.get(key) else []
    spec left = all.count(each => not included_by.has(each)) + queue.size
    for at, next in included {
      invariant done < queue.size and queue[done] == key and is_queued(included_by, queue)
      invariant included_by.has(start) and is_trail(includes, included_by, start)
      invariant every i in 0..done { is_followed(includes, included_by, queue[i]) }
      invariant every i in 0..at { included_by.has(included[i]) }
      invariant all.count(each => not included_by.has(each)) + queue.size <= left

      if included_by.has(next) { continue }
      included_by[next] = key
      queue.push(next)
    }

    done += 1
  }

  included_by
}

spec fn is_queued(reached: Map<Text, Text>, queue: [Text]) -> Bool {
  (every key in queue { reached.has(key) }) and every key, _ in reached { queue.has(key) }
}

spec fn is_followed(includes: Includes, reached: Map<Text, Text>, key: Str) -> Bool {
  every next: Text {
    if leads(includes, key, next) { reached.has(next) }
  }
}

// A chain that enters a closed set of messages never leaves it.
proof fn stays_inside(includes: Includes, reached: Map<Text, Text>, keys: [Text], at: Int) {
  require is_closed(includes, reached), is_chain(includes, keys)
  require 1 <= at < keys.size, reached.has(keys[1])
  claim reached.has(keys[at])

  if at > 1 { stays_inside(includes, reached, keys, at - 1) }
}
