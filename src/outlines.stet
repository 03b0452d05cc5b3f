// Searches all the texts that one reader can get from a message, without writing them out. Sixty
// optional paragraphs make far too many for that.
part proofs/outlines

import ./fingerprints { Fingerprint }
import ./queries { Progress, Query, has_bit, section_size }

// The words of every branch, with marks around and between the branches. It's flat, and not a tree,
// because each key that's typed has to read all of them.
pub type Outline {
  pub readonly bytes: List<u8> = [],
  choices: List<Choice> = [],
  branch_count: Size = 0,
}

// UTF-8 has none of these bytes, so nothing that's typed can match them.
const unknown: u8 = 0xfc
const choice_start: u8 = 0xfd
const next_branch: u8 = 0xfe
const choice_end: u8 = 0xff

fn is_mark(byte: u8) -> Bool { byte >= choice_start }

// `picks` has the branch for each of the name's values. An outline's branches are all numbered in
// the order that they start.
data Choice { name: Size, picks: List<Size> }

pub fn Outline.new() -> Outline { Outline {} }

pub fn Outline.add_words(edit self, words: Str) {
  simple = queries.simplified(words)
  @bytes.extend(if @bytes.ends_with(" ") { simple.trim_start() } else { simple[..] })
}

// Adds a value that nothing typed can match, or reach across.
pub fn Outline.add_unknown(edit self) { @bytes.push(unknown) }

// Calls `add_branch` for each branch that some value picks. Choices that look at the same name have
// to list its values in the same order.
pub fn Outline.add_choice(
  edit self,
  name: Size,
  picks: [Size],
  add_branch: fn(edit Outline, Size),
) {
  var numbers = Map<Size, Size>()
  for pick in picks {
    if numbers.has(pick) { continue }
    @bytes.push(if numbers.is_empty() { choice_start } else { next_branch })
    numbers[pick] = @branch_count
    @branch_count += 1
    add_branch(edit self, pick)
  }

  @bytes.push(choice_end)
  @choices.push(Choice {
    name,
    picks: picks.map(pick => numbers.get(pick) else panic("it was added")),
  })
}

pub fn Outline.varies(self) -> Bool { not @choices.is_empty() }

// Whether a fingerprint lets through every query that `has` could accept.
pub spec fn Outline.is_covered_by(self, fingerprint: Fingerprint) -> Bool {
  every query: Query {
    if @has_pairs(query.text.bytes, query.text.size) { fingerprint.has_all(query.fingerprint) }
  }
}

// Covers every text that the outline has, since it lets whatever comes before any mark meet
// whatever comes after any mark.
pub fn Outline.fingerprint(self) -> Fingerprint {
  claim @is_covered_by(result)

  var before = Set<u8>(), after = Set<u8>()
  for at in 1..@bytes.size {
    invariant every i in 1..at {
      if is_mark(@bytes[i]) { before.has(@bytes[i - 1]) }
    }

    invariant every i in 1..at {
      if is_mark(@bytes[i - 1]) { after.has(@bytes[i]) }
    }

    if is_mark(@bytes[at]) { before.add(@bytes[at - 1]) }
    if is_mark(@bytes[at - 1]) { after.add(@bytes[at]) }
  }

  var fingerprint = Fingerprint.of(@bytes)
  for first in before {
    invariant every at in 0..@bytes.size { fingerprint.has_byte_at(@bytes, at) }
    invariant every a in before, b in after { _rest.has(a) or fingerprint.has_pair(a, b) }

    for second in after {
      invariant every b in after { _rest.has(b) or fingerprint.has_pair(first, b) }

      fingerprint.add_pair(first, second)
    }
  }

  prove every query: Query {
    text = query.text.bytes
    if @has_pairs(text, text.size) {
      every at in 0..text.size { fingerprint.has_byte_at(text, at) }
    }
  }

  fingerprint
}

// The matches that may go into each branch, for each of a query's sections in turn.
type Gates = List<Progress>

// A name that several choices look at, so that they have to agree on its value.
data Name { id: Size, value_count: Size }

// Whether some values give a text that has the query in it.
pub fn Outline.has(self, query: Query) -> Bool {
  claim if result { @has_pairs(query.text.bytes, query.text.size) }

  var gates = List.filled(query.sections.size * @branch_count, Progress.max_value())
  @may_have(query, edit gates) and @can_agree(query, gates, @repeated_names())
}

fn Outline.repeated_names(self) -> List<Name> {
  var seen = Set<Size>(), repeated = Set<Name>()
  for choice in @choices {
    if not seen.add(choice.name) {
      repeated.add(Name { id: choice.name, value_count: choice.picks.size })
    }
  }

  repeated.keys()
}

// Whether the names can be given values that keep a match, when the gates are known to allow one.
// Each gets the first value that will do. If one has none, this starts again with that name, since
// backing up a name at a time would try every combination of the paragraphs in between.
fn Outline.can_agree(self, query: Query, gates: Gates, names: [Name]) -> Bool {
  var settled = copy gates
  for at, name in names {
    if @first_value(query, settled, name, _ => true) is some(left) {
      settled = left
      continue
    }

    if at == 0 { return false }
    others = names.filter(other => other != name)

    // If this shuts anything, try again before splitting on the name. Otherwise each paragraph that
    // nearly matches would double the work.
    var narrowed = @narrowed(query, gates, name, others)
    if narrowed != gates {
      return @may_have(query, edit narrowed) and @can_agree(query, narrowed, names)
    }

    return @first_value(query, gates, name, left => @can_agree(query, left, others)) is not none
  }

  true
}

// Returns the gates for the first value that may keep a match, and that `accepts` too.
fn Outline.first_value(
  self,
  query: Query,
  gates: Gates,
  name: Name,
  accepts: fn(Gates) -> Bool,
) -> Gates? {
  for value in 0..name.value_count {
    var left = @given(gates, name, value)
    if @may_have(query, edit left) and accepts(left) { return left }
  }

  none
}

// Shuts out the matches that no value of `name` allows, alone or with any one of `others`.
fn Outline.narrowed(self, query: Query, gates: Gates, name: Name, others: [Name]) -> Gates {
  var needed = List.filled(gates.size, Progress(0))
  for value in 0..name.value_count {
    var left = @given(gates, name, value)
    if not @may_have(query, edit left, reads_all: true) { continue }
    for other in others { left = @narrowed(query, left, other, []) }
    for at, gate in left { needed[at] |= gate }
  }

  needed
}

// Shuts the branches that this value doesn't pick.
fn Outline.given(self, gates: Gates, name: Name, value: Size) -> Gates {
  var left = copy gates
  for choice in @choices {
    if choice.name != name.id { continue }
    for branch in choice.picks {
      if branch == choice.picks[value] { continue }
      for at in branch..gates.size by @branch_count { left[at] = 0 }
    }
  }

  left
}

// A match may take any open branch here, whatever it took before. So this never misses one, and is
// exact once the repeated names all have values. It narrows each gate that it gets to, so that only
// the matches that came there are left.
fn Outline.may_have(self, query: Query, edit gates: Gates, reads_all: Bool = false) -> Bool {
  claim if result { @has_pairs(query.text.bytes, query.text.size) }

  var ends = List<Size>()
  for at in 0..query.sections.size {
    invariant @are_ends(query.text.bytes, min(at * section_size, query.text.size), ends)

    ends = @ends_of(
      query,
      at,
      ends,
      edit gates[at * @branch_count..(at + 1) * @branch_count],
      stops_at_first: at == query.sections.size - 1 and not reads_all,
    )
  }

  query.sections.is_empty() or not ends.is_empty()
}

// A choice that's being read, with the progress before it and after its branches so far.
data OpenChoice { before: Progress, after: Progress }

// Returns where one of the query's sections can end, if the one before it can end at
// `earlier_ends`.
fn Outline.ends_of(
  self,
  query: Query,
  index: Size,
  earlier_ends: [Size],
  edit gates: [Progress],
  stops_at_first: Bool,
) -> List<Size> {
  spec text = query.text.bytes
  spec offset = index * section_size
  spec count = min(offset + section_size, text.size)
  proved require @are_ends(text, offset, earlier_ends)
  claim @are_ends(text, count, result)

  section = query.sections[index]
  var ends = List<Size>(), open = List<OpenChoice>(), progress = section.start
  var branch = 0, next_earlier = 0
  for at, byte in @bytes {
    invariant @are_under_way(text, offset, progress, at) and @are_ends(text, count, ends)
    invariant every choice in open {
      @are_waiting(text, offset, choice.before) and @are_waiting(text, offset, choice.after)
    }

    if not is_mark(byte) {
      proof section.moves_on(text, offset, progress, byte)
      progress = section.after(progress, byte)
      prove @are_under_way(text, offset, progress, at + 1)
      if section.is_complete(progress) {
        ends.push(at)
        if stops_at_first { break }
      }

      if earlier_ends.get(next_earlier) == at {
        progress |= 1  // None of this section is matched yet, but it may begin here.
        next_earlier += 1
      }
    } else if byte == choice_end {
      closed = open.pop() else panic("a choice ends after it starts")
      progress |= closed.after
    } else {
      if byte == choice_start {
        open.push(OpenChoice { before: progress, after: 0 })
      } else {
        open[open.size - 1].after |= progress
      }

      gates[branch] &= open[open.size - 1].before
      progress = gates[branch]
      branch += 1
    }
  }

  ends
}
