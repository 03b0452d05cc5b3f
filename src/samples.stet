// Chooses a few samples that between them reach every branch of a message, in every language.
// Trying every combination of values would bury the designer in rows, so this works on conditions.
import ./catalog { Catalog }
import ./choices { Fork }
import ./conditions { Condition }
import ./reading { Reading, each_piece }
import ./team_values { is_teams }
import ./values { Value }

// The values that a message's choices look at, by name.
pub type Sample = Map<Text, Value>

// Whether `sample` has all of `part`'s values.
pub spec fn extends(sample: Sample, part: Sample) -> Bool {
  every name, value in part { sample.get(name) == value }
}

// The values that are worth trying for one message.
pub type Space {
  pub readonly values: Map<Text, List<Value>>,  // Enough to reach every combination of branches.
  pub readonly team_sample: Sample,             // Those that stand for the team's own values.

  // These are slow to work out, and includes may repeat a fork.
  pub readonly telling_branches: Map<Fork, List<Bool>>,
}
  claim every name, value in @team_sample { @values.get(name) is some(own) and own.has(value) }
  claim every fork, kept in @telling_branches {
    fork.telling_branches() returns _ and fork.telling_branches() == kept
  }

// Whether a sample gives each name one of these values.
pub spec fn is_among(sample: Sample, values: Map<Text, List<Value>>) -> Bool {
  every name, own in values { sample.get(name) is some(value) and own.has(value) }
}

pub fn Space.new(catalog: Catalog, readings: [Reading]) -> Space {
  claim is_teams(result.team_sample, catalog, result.values)

  forks = Set.of(readings.flat_map(reading => forks_of(catalog, reading))).keys()
  var values = Map<Text, List<Value>>()
  for name, group in forks.group_by(fork => copy fork.choice.name) {
    values[name] = choices.distinct_values(group)
  }

  team_sample = team_values.add_to(edit values, catalog)
  telling_branches = Map.of(forks, fork => (fork, fork.telling_branches()))
  Space { values, team_sample, telling_branches }
}

// Returns the sample value that goes the same way as one of a fork's own probes, at every choice.
pub fn Space.equivalent(self, name: Str, probe: Value) -> Value {
  forks = @telling_branches.keys().filter(fork => fork.choice.name == name)
  outcome = choices.outcome_of(forks, probe)
  @values_of(name).first_where(value => choices.outcome_of(forks, value) == outcome)
    else panic("the space has a value for every probe's outcome")
}

// Returns each different choice that a reading has.
pub fn forks_of(catalog: Catalog, reading: Reading) -> List<Fork> {
  var forks = Set<Fork>()
  each_piece(reading.pieces, piece => {
    if piece.content is :choice(choice, _) { forks.add(catalog.fork(piece.language, choice)) }
  })

  forks.keys()
}

pub fn Space.values_of(self, name: Str) -> [Value] {
  from self

  @values.get(name) else panic("the space was made from the same readings")
}

// Returns samples such that each condition holds for at least one of them.
pub fn Space.cover(self, conditions: [Condition]) -> List<Sample> {
  claim every sample in result { is_among(sample, @values) }
  claim every condition in conditions {
    any sample in result { condition.admits(sample) }
  }

  var merged = List<Condition>()
  for done, condition in conditions {
    invariant every i in 0..done {
      any narrower in merged { narrower.implies(conditions[i]) }
    }

    match merged.find_where(earlier => earlier.overlaps(condition)) {
      some(at) => merged[at].narrow(condition)
      none => merged.push(condition)
    }
  }

  samples = merged.map(condition => @sample_for(condition))
  samples.sorted_by(sample => sample.map((name, value) => @rank(name, value)))
}

fn Space.sample_for(self, condition: Condition) -> Sample {
  claim is_among(result, @values) and condition.admits(result)

  var complete = Condition { allowed: @values }
  complete.narrow(condition)
  complete.example()
}

fn Space.rank(self, name: Str, value: Value) -> Size {
  @values_of(name).find(value) else panic("samples only have the space's values")
}
