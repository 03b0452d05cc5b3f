// Searches for values that reach one branch and miss some others, such as a branch that prints a
// name in the original, and all those that print it in a translation.
import ./conditions { Condition }
import ./samples { Sample, Space, extends, is_among }

// Returns values for which `wanted` holds and none of `avoided` does, if there are any.
pub fn find(space: Space, wanted: Condition, avoided: [Condition]) -> Sample? {
  claim if result is some(found) {
    every sample: Sample {
      if extends(sample, found) {
        wanted.admits(sample) and every other in avoided { not other.admits(sample) }
      }
    }
  }

  claim if result is none {
    every sample: Sample {
      if is_among(sample, space.values) and wanted.admits(sample) {
        any other in avoided { other.admits(sample) }
      }
    }
  }

  if way_out(space, wanted, avoided) is :found(sample) { sample } else { none }
}

// If there's no way out of some conditions, this has the names whose values are to blame.
type WayOut = found(Sample) | blocked(names: Set<Text>)

fn way_out(space: Space, wanted: Condition, avoided: [Condition]) -> WayOut {
  claim if result is :found(found) {
    every sample: Sample {
      if extends(sample, found) {
        wanted.admits(sample) and every other in avoided { not other.admits(sample) }
      }
    }
  }

  claim if result is :blocked(names) {
    every sample: Sample {
      if is_among(sample, space.values) and wanted.admits_on(names, sample) {
        any other in avoided { other.admits(sample) }
      }
    }
  }

  in_the_way = avoided.filter(other => wanted.overlaps(other))
  nearest = in_the_way.min_by(
    other => other.allowed.count((name, _) => not wanted.allowed.has(name))
  ) else return :found(wanted.example())
  if in_the_way.first_where(other => escape(space, wanted, other) is none) is some(other) {
    return :blocked(Set.of(other.allowed.keys()))
  }

  // Split on a name that can get out of the way of the one that's nearest to holding, and try both
  // halves.
  name = escape(space, wanted, nearest) else panic("each of them can be escaped")
  taken = nearest.allowed.get(name) else panic("the name is one of its own")
  halves = [space.values_of(name).filter(value => not taken.has(value)), copy taken]
  var blamed = Set.of([name])
  for at, values in halves {
    invariant blamed.has(name)
    invariant every i in 0..at, sample: Sample {
      is_in_half = sample.get(name) is some(value) and halves[i].has(value)
      if is_in_half and is_among(sample, space.values) and wanted.admits_on(blamed, sample) {
        any other in avoided { other.admits(sample) }
      }
    }

    half = wanted.limited(name, values) else continue
    match way_out(space, half, in_the_way) {
      :found(sample) => return :found(sample)

      // If the name isn't to blame, the other half is blocked too. Trying it anyway would double
      // the work for each optional paragraph.
      :blocked(names) if not names.has(name) => return :blocked(names)
      :blocked(names) => blamed.add_all(names)
    }
  }

  :blocked(blamed)
}

// Returns a name for which `wanted` allows a value that `other` doesn't.
fn escape(space: Space, wanted: Condition, other: Condition) -> Text? {
  claim if result is some(name) { other.allowed.has(name) }
  claim if result is none {
    every sample: Sample, names: Set<Text> {
      has_its_names = every name, _ in other.allowed { names.has(name) }
      if has_its_names and is_among(sample, space.values) and wanted.admits_on(names, sample) {
        other.admits(sample)
      }
    }
  }

  for name, taken in other.allowed {
    values = wanted.allowed.get(name) else space.values_of(name)
    if values.any(value => not taken.has(value)) { return name }
  }

  none
}
