// Chooses a few samples that between them reach every branch of a message, in every language.
// Trying every combination of values would bury the designer in rows, so this works on conditions.
import ./catalog { Catalog }
import ./choices { Fork, stands_for }
import ./conditions { Condition }
import ./reading { Reading, each_piece }
import ./values { Value }

// The values that a message's choices look at, by name.
pub type Sample = Map<Text, Value>

// Whether `sample` has all of `part`'s values.
pub spec fn extends(sample: Sample, part: Sample) -> Bool {
  every name, value in part { sample.get(name) == value }
}

// The values that are worth trying for one message.
pub type Space {
  pub readonly values: Map<Text, List<Value>>,  // Enough to reach every combination of branches.
  pub readonly team_sample: Sample,             // Those that stand for the team's own values.

  // These are slow to work out, and includes may repeat a fork.
  pub readonly telling_branches: Map<Fork, List<Bool>>,
}
  claim every name, value in @team_sample { @values.get(name) is some(own) and own.has(value) }
  claim every fork, kept in @telling_branches {
    fork.telling_branches() returns _ and fork.telling_branches() == kept
  }

// Whether a sample gives each name one of these values.
pub spec fn is_among(sample: Sample, values: Map<Text, List<Value>>) -> Bool {
  every name, own in values { sample.get(name) is some(value) and own.has(value) }
}

// Whether a sample has the team's values for these names, and nothing else.
pub spec fn is_teams(sample: Sample, catalog: Catalog, values: Map<Text, List<Value>>) -> Bool {
  every name: Text {
    if values.get(name) is some(own) and catalog.team_values.get(name) is some(given) {
      sample.get(name) is some(value) and stands_for(value, given, own)
    } else {
      not sample.has(name)
    }
  }
}

pub fn Space.new(catalog: Catalog, readings: [Reading]) -> Space {
  claim is_teams(result.team_sample, catalog, result.values)

  forks = Set.of(readings.flat_map(reading => forks_of(catalog, reading))).keys()
  var values = Map<Text, List<Value>>()
  for name, group in forks.group_by(fork => copy fork.choice.name) {
    values[name] = choices.distinct_values(group)
  }

  team_sample = add_team_values(edit values, catalog)
  telling_branches = Map.of(forks, fork => (fork, fork.telling_branches()))
  Space { values, team_sample, telling_branches }
}

// Returns what stands for each. They go last, so that problems keep their example values.
fn add_team_values(edit values: Map<Text, List<Value>>, catalog: Catalog) -> Sample {
  claim is_teams(result, catalog, values)
  claim every name, value in result { values.get(name) is some(own) and own.has(value) }

  var team_sample = Sample()
  for name, own in values {
    invariant every each: Text {
      if not _rest.has(each)
          and values.get(each) is some(theirs)
          and catalog.team_values.get(each) is some(given) {
        team_sample.get(each) is some(value) and stands_for(value, given, theirs)
      } else {
        not team_sample.has(each)
      }
    }

    if catalog.team_values.get(name) is some(given) {
      team_sample[name] = choices.sampled_as(given, own)
    }
  }

  for name, value in team_sample {
    invariant is_teams(team_sample, catalog, values)
    invariant every done, added in team_sample {
      _rest.has(done) or (values.get(done) is some(own) and own.has(added))
    }

    edit own = values.get(name) else panic("the sample only has its names")
    _ = own.push_unique(value)
  }

  team_sample
}

// Returns the sample value that goes the same way as one of a fork's own probes, at every choice.
pub fn Space.equivalent(self, name: Str, probe: Value) -> Value {
  forks = @telling_branches.keys().filter(fork => fork.choice.name == name)
  outcome = choices.outcome_of(forks, probe)
  @values_of(name).first_where(value => choices.outcome_of(forks, value) == outcome)
    else panic("the space has a value for every probe's outcome")
}

// Returns each different choice that a reading has.
pub fn forks_of(catalog: Catalog, reading: Reading) -> List<Fork> {
  var forks = Set<Fork>()
  each_piece(reading.pieces, piece => {
    if piece.content is :choice(choice, _) { forks.add(catalog.fork(piece.language, choice)) }
  })

  forks.keys()
}

pub fn Space.values_of(self, name: Str) -> [Value] {
  from self

  @values.get(name) else panic("the space was made from the same readings")
}

// Returns samples such that each condition holds for at least one of them.
pub fn Space.cover(self, conditions: [Condition]) -> List<Sample> {
  claim every sample in result { is_among(sample, @values) }
  claim every condition in conditions {
    any sample in result { condition.admits(sample) }
  }

  var merged = List<Condition>()
  for done, condition in conditions {
    invariant every i in 0..done {
      any narrower in merged { narrower.implies(conditions[i]) }
    }

    match merged.find_where(earlier => earlier.overlaps(condition)) {
      some(at) => merged[at].narrow(condition)
      none => merged.push(condition)
    }
  }

  samples = merged.map(condition => @sample_for(condition))
  samples.sorted_by(sample => sample.map((name, value) => @rank(name, value)))
}

fn Space.sample_for(self, condition: Condition) -> Sample {
  claim is_among(result, @values) and condition.admits(result)

  var complete = Condition { allowed: @values }
  complete.narrow(condition)
  complete.example()
}

fn Space.rank(self, name: Str, value: Value) -> Size {
  @values_of(name).find(value) else panic("samples only have the space's values")
}

// Returns each sample with all of the team's values, and then each with as many of them as its
// conditions allow, without repeats.
pub fn Space.rows_from(self, samples: [Sample], conditions: [Condition]) -> List<Sample> {
  proved require every sample in samples { is_among(sample, @values) }
  claim every row in result { is_among(row, @values) }
  claim samples.is_empty() or any row in result { extends(row, @team_sample) }
  claim every sample in samples, condition in conditions {
    if condition.admits(sample) {
      any row in result { condition.admits(row) }
    }
  }

  if @team_sample.is_empty() { return samples }

  var rows = List<Sample>()
  for sample in samples { _ = rows.push_unique(@with_team_values(sample)) }
  for done, sample in samples {
    invariant every i in 0..done, condition in conditions {
      if condition.admits(samples[i]) {
        any row in rows { condition.admits(row) }
      }
    }

    met = conditions.filter(condition => condition.holds_for(sample))
    _ = rows.push_unique(@with_team_values(sample, keeping: met))
  }

  rows
}

// Puts in each of the team's values that none of these conditions rules out.
pub fn Space.with_team_values(self, sample: Sample, keeping: [Condition] = []) -> Sample {
  claim if keeping.is_empty() { extends(result, @team_sample) }
  claim every name: Text {
    result.get(name) == sample.get(name)
      or (@team_sample.has(name) and result.get(name) == @team_sample.get(name))
  }

  claim if is_among(sample, @values) { is_among(result, @values) }
  claim every condition in keeping {
    if condition.admits(sample) { condition.admits(result) }
  }

  var changed = copy sample
  for name, value in @team_sample {
    if keeping.all(condition => condition.allows(name, value)) { changed[name] = value }
  }

  changed
}
