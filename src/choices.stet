// Which branch a value picks, and which values are worth trying.
import ./plurals { Form, Rules }
import ./syntax { Choice, Label }
import ./values { Value }

// A choice, with the rules of the language that it's written in.
pub data Fork { choice: Choice, rules: Rules }

fn Fork.form(self, value: Value) -> Form {
  number = value.distance_from(@choice.offset) else return :other
  match @choice.kind {
    :plural => @rules.cardinal(number)
    :selectordinal => @rules.ordinal(number)
    :select => :other
  }
}

// Whether a label is for just this value.
fn names(label: Label, value: Value) -> Bool {
  match label {
    :exact(number) => value.count() == number
    :word(word) => value.text() == word
    :form(_) | :other => false
  }
}

// Returns the position of the branch that a value picks.
pub fn Fork.pick(self, value: Value) -> Size {
  labels = @choice.labels
  labels.find_where(label => names(label, value))
    else labels.find(:form(@form(value)))
    else labels.find(:other)
    else panic("every choice has a branch called other")
}

// Returns the values that pick each branch.
pub fn Fork.grouped(self, values: [Value]) -> Map<Size, List<Value>> {
  claim every value in values {
    any _, group in result { group.has(value) }
  }

  claim every at, group in result, value in group { @pick(value) returns _ and @pick(value) == at }

  var groups = Map<Size, List<Value>>()
  for done, value in values {
    invariant every i in 0..done {
      @pick(values[i]) returns _
        and groups.get(@pick(values[i])) is some(group)
        and group.has(values[i])
    }

    invariant every at, group in groups, each in group {
      @pick(each) returns _ and @pick(each) == at
    }

    groups.get_or_insert(@pick(value), []).push(value)
  }

  groups
}

// Returns the values that a choice is written for, with the most natural first.
fn Fork.probes(self) -> List<Value> {
  var values = @choice.labels.filter_map(named_value)
  if @choice.kind is :select { return values + [:unlisted] }

  // The rules repeat every hundred, apart from a few that are about 0, 800 and the millions. Each
  // form has to be picked twice if it can be, however many of its numbers have their own branch.
  (offset, named) = (Int(@choice.offset), values.size)
  for number in 1..=200 { values.push(:number(offset + number)) }
  for label in @choice.labels {
    :exact(number) = label else continue

    // A probe is never below the offset, or too large for a count.
    if number < offset or Size.of(number + 200) is none { continue }
    values.extend([:number(number + 100), :number(number + 200)])
  }

  for number in [0, 800] { values.push(:number(offset + number)) }
  for millions in 1..=2 + named { values.push(:number(offset + millions * 1_000_000)) }
  for number in [1, 2, 0] { values.push(:half_past(offset + number)) }
  if @choice.kind is :selectordinal and @rules.ranks_fractions() {
    for number in 3..=200 { values.push(:half_past(offset + number)) }
  }

  Set.of(values).keys()
}

// Returns counts that are less than the offset. They make poor samples, since # is then negative,
// but may pick a branch that no probe does. Their forms are those of the probes as far above it.
fn Fork.values_below_offset(self) -> List<Value> {
  if @choice.offset == 0 { return [] }
  twice = 2 * Int(@choice.offset)
  @probes().filter_map(value => match value {
    :number(number) if @choice.offset < number <= twice => Value.number(twice - number)
    :half_past(number) if number < twice => Value.half_past(twice - number - 1)
    else => none
  })
}

fn named_value(label: Label) -> Value? {
  match label {
    :exact(number) if number < 0 => none  // Counts are never negative.
    :exact(number) => :number(number)
    :word(word) => :word(word)
    :form(_) | :other => none
  }
}

// Returns which way a value goes at each of these forks, which look at the same name.
pub fn outcome_of(forks: [Fork], value: Value) -> List<(Size, Form)> {
  forks.map(fork => (fork.pick(value), fork.form(value)))
}

// Returns one value for each way that these forks, which look at the same name, can go together.
// If they're all selects, those are their labels and `unlisted`, so a year such as 2027 is a word.
// Otherwise the name is a count, which is never `unlisted`, and such a label is a number.
pub fn distinct_values(forks: [Fork]) -> List<Value> {
  is_count = forks.any(fork => fork.choice.kind is not :select)
  var by_outcome = Map<List<(Size, Form)>, Value>()
  tried = forks.flat_map(fork => fork.probes()) + forks.flat_map(fork => fork.values_below_offset())
  for value in Set.of(tried) {
    if is_count and value is :unlisted { continue }
    outcome = outcome_of(forks, value)
    if by_outcome.has(outcome) { continue }
    by_outcome[outcome] = if is_count { value.as_number() } else { value }
  }

  by_outcome.values()
}

// Whether `value` is spelled as `given` is, or is the word that no select names while none of
// `values` is spelled so.
pub spec fn stands_for(value: Value, given: Value, values: [Value]) -> Bool {
  value.text() == given.text()
    or (value is :unlisted and every other in values { other.text() != given.text() })
}

// Returns the value that samples have for `given`, in the same terms as the name's distinct values.
pub fn sampled_as(given: Value, distinct: [Value]) -> Value {
  claim stands_for(result, given, distinct)

  is_count = not distinct.has(:unlisted)
  if is_count { return given.as_number() }
  distinct.first_where(value => value.text() == given.text()) else :unlisted
}

// Says of each branch whether it tells the reader the value without printing it. "One day" does in
// English, but not in Ukrainian, where the same branch is used for 21.
pub fn Fork.telling_branches(self) -> List<Bool> {
  var counts = List.filled(@choice.labels.size, 0)
  for value in @probes() {
    if value is :number(_) | :word(_) { counts[@pick(value)] += 1 }
  }

  counts.map(count => count == 1)
}

// Returns the labels that no value picks.
pub fn Fork.unused_labels(self) -> List<Label> {
  tried = @probes() + @values_below_offset()
  used = Set.of(tried.map(value => @choice.labels[@pick(value)]))
  @choice.labels.filter(label => not used.has(label))
}

// Returns the forms that the language needs for everyday numbers, and that are left to `other`.
// Each comes with a number that needs it.
pub fn Fork.lacking_forms(self) -> Map<Form, Value> {
  var lacking = Map<Form, Value>()
  for value in @probes() {
    form = @form(value)
    is_everyday = value is :number(number) and number < 1_000_000
    if is_everyday and form is not :other and @choice.labels[@pick(value)] is :other {
      if not lacking.has(form) { lacking[form] = value }
    }
  }

  lacking
}
