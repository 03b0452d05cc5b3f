// Brings the team's own values into a message's samples, where choices look at them. Printing them
// is up to filling.stet.
import ./catalog { Catalog }
import ./choices { stands_for }
import ./conditions { Condition }
import ./samples { Sample, Space, extends, is_among }
import ./values { Value }

// Whether a sample has the team's values for these names, and nothing else.
pub spec fn is_teams(sample: Sample, catalog: Catalog, values: Map<Text, List<Value>>) -> Bool {
  every name: Text {
    if values.get(name) is some(own) and catalog.team_values.get(name) is some(given) {
      sample.get(name) is some(value) and stands_for(value, given, own)
    } else {
      not sample.has(name)
    }
  }
}

// Adds what stands for each of the team's values, and returns those. They go last, so that problems
// keep their example values.
pub fn add_to(edit values: Map<Text, List<Value>>, catalog: Catalog) -> Sample {
  claim is_teams(result, catalog, values)
  claim every name, value in result { values.get(name) is some(own) and own.has(value) }

  var team_sample = Sample()
  for name, own in values {
    invariant every each: Text {
      if not _rest.has(each)
          and values.get(each) is some(theirs)
          and catalog.team_values.get(each) is some(given) {
        team_sample.get(each) is some(value) and stands_for(value, given, theirs)
      } else {
        not team_sample.has(each)
      }
    }

    if catalog.team_values.get(name) is some(given) {
      team_sample[name] = choices.sampled_as(given, own)
    }
  }

  for name, value in team_sample {
    invariant is_teams(team_sample, catalog, values)
    invariant every done, added in team_sample {
      _rest.has(done) or (values.get(done) is some(own) and own.has(added))
    }

    edit own = values.get(name) else panic("the sample only has its names")
    _ = own.push_unique(value)
  }

  team_sample
}

// Puts in each of the team's values that none of these conditions rules out.
pub fn put_into(space: Space, sample: Sample, keeping: [Condition] = []) -> Sample {
  claim if keeping.is_empty() { extends(result, space.team_sample) }
  claim every name: Text {
    result.get(name) == sample.get(name)
      or (space.team_sample.has(name) and result.get(name) == space.team_sample.get(name))
  }

  claim if is_among(sample, space.values) { is_among(result, space.values) }
  claim every condition in keeping {
    if condition.admits(sample) { condition.admits(result) }
  }

  var changed = copy sample
  for name, value in space.team_sample {
    if keeping.all(condition => condition.allows(name, value)) { changed[name] = value }
  }

  changed
}

// Returns each sample with all of the team's values, and then each with as many of them as its
// conditions allow, without repeats.
pub fn rows_from(space: Space, samples: [Sample], conditions: [Condition]) -> List<Sample> {
  proved require every sample in samples { is_among(sample, space.values) }
  claim every row in result { is_among(row, space.values) }
  claim samples.is_empty() or any row in result { extends(row, space.team_sample) }
  claim every sample in samples, condition in conditions {
    if condition.admits(sample) {
      any row in result { condition.admits(row) }
    }
  }

  if space.team_sample.is_empty() { return samples }

  var rows = List<Sample>()
  for sample in samples { _ = rows.push_unique(put_into(space, sample)) }
  for done, sample in samples {
    invariant every i in 0..done, condition in conditions {
      if condition.admits(samples[i]) {
        any row in rows { condition.admits(row) }
      }
    }

    met = conditions.filter(condition => condition.holds_for(sample))
    _ = rows.push_unique(put_into(space, sample, keeping: met))
  }

  rows
}
