// One message in every language: what each reader gets, what's wrong with it, and samples to show.
part proofs/comparison

import ./catalog { Catalog, LanguageId }
import ./clues { is_added, is_lost }
import ./conditions { Condition }
import ./flags { flags_branches, flags_drop, flags_invention, flags_loops, is_unreadable }
import ./guesses { Guesses }
import ./problems { Problem }
import ./reading { Reader, Reading, has_name, is_loop }
import ./routes { are_routes_of }
import ./samples { Sample, Space, extends, is_among }
import ./team_values { is_teams }
import ./values { Value }
import ./versions { Version, are_gaps_of, are_placeholder_flags }

pub data Comparison {
  key: Text,
  versions: List<Version>,  // One for each language.
  original: LanguageId?,    // The version whose placeholders the others should have.
  samples: List<Sample>,
  typical: Sample,                 // The one for the list's wording.
  values: Map<Text, List<Value>>,  // Enough to reach every combination of branches.
  team_sample: Sample,             // Those that stand for the team's own values.
  names: List<Text>,               // The placeholders of all the versions.
  guesses: Guesses,
}

// A catalog that's ready to be read in each of its languages.
pub type Audience { pub readonly catalog: Catalog, readers: List<Reader> }
  claim @readers.size == @catalog.languages.size
  claim every id, reader in @readers { reader.is_for(@catalog, id) }

pub fn Audience.new(take catalog: Catalog) -> Audience {
  readers = List.filled_by(catalog.languages.size, id => Reader(catalog, id))
  Audience { catalog, readers }
}

pub fn Audience.compare(self, key: Str) -> Comparison {
  claim result.key == key and result.versions.size == @catalog.languages.size
  claim every id, version in result.versions {
    identical(version.reading, @readers[id].read(@catalog, key))
  }

  claim every id, version in result.versions { flags_loops(version.problems, @catalog, id, key) }
  claim every version in result.versions { are_gaps_of(version.problems, version.reading) }
  claim result.is_checked(@catalog) and result.has_team_values(@catalog)

  readings = @readers.map(reader => reader.read(@catalog, key))

  // A reading only has its reader's loops, and those are real.
  prove every id, reading in readings, gap in reading.gaps {
    if gap is :circular(keys) {
      keys.size >= 2 and is_loop(@catalog, id, keys, keys[0], keys[1])
    }
  }

  Comparison(@catalog, key, readings)
}

fn Comparison.new(catalog: Catalog, key: Str, readings: [Reading]) -> Comparison {
  claim result.key == key and result.versions.size == readings.size
  claim every id, version in result.versions {
    identical(version.reading, readings[id]) and are_gaps_of(version.problems, readings[id])
  }

  claim result.is_checked(catalog) and result.has_team_values(catalog)

  space = Space(catalog, readings)
  var all = readings.map(reading => Version(catalog, space, reading))

  // The original is the source's version, unless that's missing or broken.
  original = all.find_where(version => versions.is_readable(version.reading, key))
  versions.find_problems(edit all, original, key, catalog, space)

  conditions = worth_showing(all)
  covering = space.cover(conditions)

  // The first samples tend to be special cases, such as none or one.
  typical = team_values.put_into(space, covering[covering.size / 2])
  spec used = space
  compared = Comparison {
    key,
    original,
    samples: team_values.rows_from(space, covering, conditions),
    typical,
    values: space.values,
    team_sample: space.team_sample,
    names: Set.of(all.flat_map(version => version.names)).keys(),
    guesses: Guesses(readings),
    versions: all,
  }

  proof routes_settle_flags(compared, catalog, used)
  compared
}

// Every problem's example, and every branch.
fn worth_showing(versions: [Version]) -> List<Condition> {
  claim every version in versions, problem in version.problems {
    if problem is :dropped(_, when) | :invented(_, when) {
      any condition in result {
        every sample: Sample {
          if condition.admits(sample) { extends(sample, when) }
        }
      }
    }
  }

  examples = versions.flat_map(version => version.problems.filter_map(problem => problem.example()))
  examples.map(example => Condition.only(example))
    + versions.flat_map(version => version.routes.map(route => route.condition))
}

// Whether each version that can be read is checked against the first that can.
spec fn Comparison.is_checked(self, catalog: Catalog) -> Bool {
  @original == @versions.find_where(version => not is_unreadable(version.reading, @key))
    and every version in @versions {
      is_unreadable(version.reading, @key)
        or (@original is some(at)
          and @flags_placeholders(catalog, @versions[at].reading, version)
          and flags_branches(version.problems, @versions[at].reading, version.reading))
    }
}

// A name is flagged as dropped when just the original has it or any sample loses it, and in that
// case a row shows the loss. The same goes for a name that's invented, the other way around.
spec fn Comparison.flags_placeholders(
  self,
  catalog: Catalog,
  original: Reading,
  version: Version,
) -> Bool {
  every name: Text {
    (is_wanted, is_given) =
      (has_name(original.pieces, name), has_name(version.reading.pieces, name))
    shows_loss = any row in @samples { is_lost(catalog, original, version.reading, row, name) }
    shows_extra = any row in @samples { is_added(catalog, original, version.reading, row, name) }
    flags_invention(version.problems, name) == ((is_given and not is_wanted) or shows_extra)
      and flags_drop(version.problems, name) == ((is_wanted and not is_given) or shows_loss)
      and (every sample: Sample {
        if is_among(sample, @values)
            and is_added(catalog, original, version.reading, sample, name) {
          flags_invention(version.problems, name)
        }
      })
      and every sample: Sample {
        if is_among(sample, @values) and is_lost(catalog, original, version.reading, sample, name) {
          flags_drop(version.problems, name)
        }
      }
  }
}

// Whether the list's sample and some row have all of the team's values that pick branches.
spec fn Comparison.has_team_values(self, catalog: Catalog) -> Bool {
  is_teams(@team_sample, catalog, @values)
    and extends(@typical, @team_sample)
    and any row in @samples { extends(row, @team_sample) }
}
