// Puts a reader's fallbacks in the order that they're tried.
import ./catalog { LanguageId, source }

// For each language, the fallbacks that it names itself.
pub type Named = [List<LanguageId>]

pub spec fn names(named: Named, id: Int, fallback: Int) -> Bool {
  0 <= id < named.size and any each in named[id] { each == fallback }
}

// Whether following at most this many fallbacks leads from `start` to `id`.
pub spec fn is_within(named: Named, start: Int, id: Int, steps: Int) -> Bool {
  decreases steps

  if steps <= 0 { return id == start }
  id == start or any via in 0..named.size {
    is_within(named, start, via, steps - 1) and names(named, via, id)
  }
}

pub spec fn leads_to(named: Named, start: Int, id: Int) -> Bool {
  any steps: Size { is_within(named, start, id, steps) }
}

// Whether `first` is no more steps away from `start` than `second` is.
pub spec fn is_as_near(named: Named, start: Int, first: Int, second: Int) -> Bool {
  every steps: Size {
    if is_within(named, start, second, steps) { is_within(named, start, first, steps) }
  }
}

// Whether `order` has just the languages that the reader or the source leads to.
pub spec fn is_complete(named: Named, reader: Int, order: [LanguageId]) -> Bool {
  every id: LanguageId {
    order.has(id) == (id != reader and (leads_to(named, reader, id) or leads_to(named, source, id)))
  }
}

// Whether the reader's fallbacks come before the source's, and each of those nearest first.
pub spec fn is_nearest_first(named: Named, reader: Int, order: [LanguageId]) -> Bool {
  every later in 0..order.size, earlier in 0..later {
    is_as_near(named, reader, order[earlier], order[later])
      and (leads_to(named, reader, order[earlier])
        or is_as_near(named, source, order[earlier], order[later]))
  }
}

// Whether the fallbacks that the reader names come first, in the order that they're named.
pub spec fn is_as_named(named: Named, reader: Int, order: [LanguageId]) -> Bool {
  0 <= reader < named.size
    and every at, id in named[reader], later in 0..order.size, earlier in 0..later {
      if order[later] == id { named[reader][..at].has(order[earlier]) }
    }
}

// Follows fallbacks of fallbacks, and then the source's. Two languages may name each other.
pub fn in_order(named: Named, reader: LanguageId) -> List<LanguageId> {
  require reader < named.size, named.all(ids => ids.all(id => id < named.size))
  claim is_complete(named, reader, result) and is_nearest_first(named, reader, result)
  claim is_as_named(named, reader, result)

  own = reached_from(named, reader)
  sources = reached_from(named, source)
  var order = copy own[1..]
  for at, id in sources {
    invariant every each: LanguageId {
      order.has(each) == (each != reader and (own.has(each) or sources[..at].has(each)))
    }

    invariant is_nearest_first(named, reader, order) and is_as_named(named, reader, order)

    if not own.has(id) { order.push(id) }
  }

  order
}

// Returns `start` and all that it leads to, in the order of a breadth-first search.
fn reached_from(named: Named, start: LanguageId) -> List<LanguageId> {
  require start < named.size, named.all(ids => ids.all(id => id < named.size))
  claim result.size > 0 and result[0] == start and not result[1..].has(start)
  claim is_as_named(named, start, result[1..])
  claim every id: LanguageId { result.has(id) == leads_to(named, start, id) }
  claim every later in 0..result.size, earlier in 0..later {
    is_as_near(named, start, result[earlier], result[later])
  }

  var found: List<LanguageId> = [start], done = 0
  while done < found.size {
    invariant done <= found.size and is_search(named, start, found, done, done)

    fallbacks = named[found[done]]
    for at, id in fallbacks {
      invariant is_search(named, start, found, done, done + 1)
      invariant every i in 0..at { found.has(fallbacks[i]) }
      invariant is_as_named(named, start, found[1..])
      invariant done > 0 or every i in 1..found.size { fallbacks[..at].has(found[i]) }

      if not found.has(id) { found.push(id) }
    }

    done += 1
  }

  prove every steps: Size, id: LanguageId {
    if is_within(named, start, id, steps) { is_reached(named, start, found, id, steps) }
  } by {
    search_is_in_order(named, start, found, id, steps)
  }

  prove every at in 0..found.size { is_within(named, start, found[at], at) } by {
    is_reachable(named, start, found, at, at)
  }

  found
}

// Whether one of the first `count` languages in `found` names this one.
spec fn is_named(named: Named, found: [LanguageId], count: Int, id: Int) -> Bool {
  any at in 0..found.size { at < count and names(named, found[at], id) }
}

// The first `done` languages have been followed, and the first `begun` account for all the rest.
spec fn is_search(named: Named, start: Int, found: [LanguageId], done: Int, begun: Int) -> Bool {
  found.size > 0
    and found[0] == start
    and (every at in 0..found.size { found[at] < named.size })
    and (every at in 1..found.size {
      found[at] != start and is_named(named, found, min(at, begun), found[at])
    })
    and (every at in 0..found.size, id: LanguageId {
      if at < done and names(named, found[at], id) { found.has(id) }
    })
    and every later in 1..found.size, earlier in 1..later, via in 0..found.size {
      if names(named, found[via], found[later]) { is_named(named, found, via + 1, found[earlier]) }
    }
}

// Whether `id` was found, and all that was found before it is within this many steps.
spec fn is_reached(
  named: Named,
  start: Int,
  found: [LanguageId],
  id: LanguageId,
  steps: Int,
) -> Bool {
  found.has(id) and every later in 0..found.size, earlier in 0..=later {
    if found[later] == id { is_within(named, start, found[earlier], steps) }
  }
}

proof fn search_is_in_order(
  named: Named,
  start: Int,
  found: [LanguageId],
  id: LanguageId,
  steps: Int,
) {
  require is_search(named, start, found, found.size, found.size), steps >= 0
  require is_within(named, start, id, steps)
  claim is_reached(named, start, found, id, steps)
  decreases steps

  if steps > 0 and id != start {
    prove every via: LanguageId {
      if is_within(named, start, via, steps - 1) { is_reached(named, start, found, via, steps - 1) }
    } by {
      search_is_in_order(named, start, found, via, steps - 1)
    }
  }
}

proof fn is_reachable(named: Named, start: Int, found: [LanguageId], at: Int, steps: Int) {
  require is_search(named, start, found, found.size, found.size), 0 <= at < found.size, at <= steps
  claim is_within(named, start, found[at], steps)
  decreases at

  prove every via in 0..at { is_within(named, start, found[via], steps - 1) } by {
    is_reachable(named, start, found, via, steps - 1)
  }
}
