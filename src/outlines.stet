// Searches all the texts that one reader can get from a message, without writing them out. Sixty
// optional paragraphs make far too many for that.
import ./fingerprints { Fingerprint }
import ./queries { Progress, Query, Section }

// The words of every branch, with marks around and between the branches. It's flat, and not a tree,
// because each key that's typed has to read all of them.
pub type Outline {
  pub readonly bytes: List<u8> = [],
  choices: List<Choice> = [],  // One for each `choice_start`.
}

// UTF-8 has none of these bytes, so nothing that's typed can match them.
const unknown: u8 = 0xfc
const choice_start: u8 = 0xfd
const next_branch: u8 = 0xfe
const choice_end: u8 = 0xff

fn is_mark(byte: u8) -> Bool { byte >= choice_start }

// `picks` has the branch for each of the name's values.
data Choice { name: Size, picks: List<Size> }

// The names that have been given a value, and its position in their choices' `picks`.
type Given = Map<Size, Size>

pub fn Outline.new() -> Outline { Outline {} }

pub fn Outline.add_words(edit self, words: Str) {
  simple = queries.simplified(words)
  @bytes.extend(if @bytes.ends_with(" ") { simple.trim_start() } else { simple[..] })
}

// Adds a value that nothing typed can match, or reach across.
pub fn Outline.add_unknown(edit self) { @bytes.push(unknown) }

// Calls `add_branch` for each branch that some value picks. Choices that look at the same name have
// to list its values in the same order.
pub fn Outline.add_choice(
  edit self,
  name: Size,
  picks: [Size],
  add_branch: fn(edit Outline, Size),
) {
  used = Set.of(picks).keys()
  positions: List<Size> = picks.map(pick => used.find(pick) else panic("it has every pick"))
  @choices.push(Choice { name, picks: positions })
  for at, branch in used {
    @bytes.push(if at == 0 { choice_start } else { next_branch })
    add_branch(edit self, branch)
  }

  @bytes.push(choice_end)
}

pub fn Outline.varies(self) -> Bool { not @choices.is_empty() }

// Covers every text that the outline has, since it lets whatever comes before any mark meet
// whatever comes after any mark.
pub fn Outline.fingerprint(self) -> Fingerprint {
  var before = Set<u8>(), after = Set<u8>()
  for at in 1..@bytes.size {
    if is_mark(@bytes[at]) { before.add(@bytes[at - 1]) }
    if is_mark(@bytes[at - 1]) { after.add(@bytes[at]) }
  }

  var fingerprint = Fingerprint.of(@bytes)
  for first in before {
    for second in after { fingerprint.add_pair(first, second) }
  }

  fingerprint
}

// Whether some values give a text that has the query in it.
pub fn Outline.has(self, query: Query) -> Bool { @has_given(query, Given()) }

// Gives each repeated name the first value that leaves a match possible. If a name has none, this
// starts again with that name. Backing up a name at a time would instead try every combination of
// the paragraphs between two choices that disagree.
fn Outline.has_given(self, query: Query, given: Given) -> Bool {
  if not @may_have(query, given) { return false }

  var settled = copy given
  for name, count in @repeated_names() {
    if given.has(name) { continue }
    if try_values(name, count, edit settled, trial => @may_have(query, trial)) { continue }
    if settled.size == given.size + 1 { return false }  // This name was the first already.

    var restarted = copy given
    return try_values(name, count, edit restarted, trial => @has_given(query, trial))
  }

  true
}

// Gives a name each of its values, until one passes.
fn try_values(name: Size, count: Size, edit given: Given, passes: fn(Given) -> Bool) -> Bool {
  for value in 0..count {
    given[name] = value
    if passes(given) { return true }
  }

  false
}

// Returns the names that several choices have to agree on, and how many values each has.
fn Outline.repeated_names(self) -> Map<Size, Size> {
  var seen = Set<Size>(), repeated = Map<Size, Size>()
  for choice in @choices {
    if not seen.add(choice.name) { repeated[choice.name] = choice.picks.size }
  }

  repeated
}

// A choice whose name isn't given takes any branch here, whatever the others took. So this never
// misses a match, and is exact once all the repeated names are given.
fn Outline.may_have(self, query: Query, given: Given) -> Bool {
  var ends = List<Size>()
  for at, section in query.sections {
    ends = @ends_of(section, ends, given, stops_at_first: at == query.sections.size - 1)
    if ends.is_empty() { return false }
  }

  true
}

// A choice that's being read, with the progress before it and after its branches so far.
data OpenChoice { picked: Size?, branch: Size = 0, before: Progress, after: Progress = 0 }

// Returns the progress at the start of the current branch. Nothing can match in one that isn't
// taken.
fn OpenChoice.entering(self) -> Progress {
  if @picked is none or @picked == @branch { @before } else { 0 }
}

// Returns where a section can end, if the one before it can end at `earlier_ends`.
fn Outline.ends_of(
  self,
  section: Section,
  earlier_ends: [Size],
  given: Given,
  stops_at_first: Bool,
) -> List<Size> {
  var ends = List<Size>(), open = List<OpenChoice>(), progress = section.start
  var next_choice = 0, next_earlier = 0
  for at, byte in @bytes {
    if not is_mark(byte) {
      progress = section.after(progress, byte)
      if section.is_complete(progress) {
        ends.push(at)
        if stops_at_first { break }
      }

      if earlier_ends.get(next_earlier) == at {
        progress |= 1  // None of this section is matched yet, but it may begin here.
        next_earlier += 1
      }
    } else if byte == choice_start {
      choice = @choices[next_choice]
      next_choice += 1
      picked = given.get(choice.name).map(value => choice.picks[value])
      opened = OpenChoice { picked, before: progress }
      progress = opened.entering()
      open.push(opened)
    } else if byte == next_branch {
      edit inner = open[open.size - 1]
      inner.after |= progress
      inner.branch += 1
      progress = inner.entering()
    } else {
      closed = open.pop() else panic("a choice ends after it starts")
      progress |= closed.after
    }
  }

  ends
}
