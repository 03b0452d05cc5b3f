// One message in every language: what each reader gets, what's wrong with it, and samples to show.
part proofs/comparison

import unicode
import ./catalog { Catalog, LanguageId }
import ./choices { Fork }
import ./clues { Clue, is_added, is_lost }
import ./guesses { Guesses }
import ./plurals { Form }
import ./problems { Problem }
import ./reading { Gap, Reader, Reading, each_piece, has_label, has_name, is_listed, is_loop }
import ./samples { Condition, Route, Sample, Space, extends, have_clue, is_among, are_routes_of }
import ./syntax { Label }
import ./values { Value }

pub data Comparison {
  key: Text,
  versions: List<Version>,  // One for each language.
  original: LanguageId?,    // The version whose placeholders the others should have.
  samples: List<Sample>,
  typical: Sample,                 // The one for the list's wording.
  values: Map<Text, List<Value>>,  // Enough to reach every combination of branches.
  team_sample: Sample,             // Those that stand for the team's own values.
  names: List<Text>,               // The placeholders of all the versions.
  guesses: Guesses,
}

pub data Version {
  reading: Reading,
  names: List<Text>,
  routes: List<Route>,
  problems: List<Problem> = [],
}

// A catalog that's ready to be read in each of its languages.
pub type Audience { pub readonly catalog: Catalog, readers: List<Reader> }
  claim @readers.size == @catalog.languages.size
  claim every id, reader in @readers { reader.is_for(@catalog, id) }

pub fn Audience.new(take catalog: Catalog) -> Audience {
  readers = List.filled_by(catalog.languages.size, id => Reader(catalog, id))
  Audience { catalog, readers }
}

pub fn Audience.compare(self, key: Str) -> Comparison {
  claim result.key == key and result.versions.size == @catalog.languages.size
  claim every id, version in result.versions {
    identical(version.reading, @readers[id].read(@catalog, key))
  }

  // Each loop that a reader has through this message is flagged in full, and no loop is made up.
  claim every id, version in result.versions, next: Text, keys: List<Text> {
    if is_loop(@catalog, id, keys, key, next) {
      any problem in version.problems {
        problem is :gap(:circular(shown)) and is_loop(@catalog, id, shown, key, next)
      }
    }
  }

  claim every id, version in result.versions, problem in version.problems {
    if problem is :gap(:circular(keys)) {
      keys.size >= 2 and is_loop(@catalog, id, keys, keys[0], keys[1])
    }
  }

  claim every version in result.versions, gap in version.reading.gaps {
    version.problems.has(:gap(gap))
  }

  // Each version that can be read is checked against the first that can.
  claim result.original
    == result.versions.find_where(version => not is_unreadable(version.reading, key))
  claim every version in result.versions {
    is_unreadable(version.reading, key)
      or (result.original is some(at)
        and result.flags_placeholders(@catalog, result.versions[at].reading, version)
        and flags_branches(version.problems, result.versions[at].reading, version.reading))
  }

  // The list's sample and some row have all of the team's values that pick branches.
  claim samples.is_teams(result.team_sample, @catalog, result.values)
  claim extends(result.typical, result.team_sample)
  claim any row in result.samples { extends(row, result.team_sample) }

  readings = @readers.map(reader => reader.read(@catalog, key))
  prove every id, reading in readings, gap in reading.gaps {
    if gap is :circular(keys) {
      keys.size >= 2 and is_loop(@catalog, id, keys, keys[0], keys[1])
    }
  }

  space = Space(@catalog, readings)
  var versions = readings.map(reading => Version {
    reading,
    names: reading.names(),
    routes: space.routes(@catalog, reading),
  })

  // The original is the source's version, unless that's missing or broken.
  original = versions.find_where(version => is_readable(version.reading, key))
  spec unchecked = versions
  for id in 0..versions.size {
    invariant versions.size == unchecked.size
    invariant every i, version in versions {
      identical(version, Version { ..unchecked[i], problems: version.problems })
    }

    invariant every i in 0..id { are_gaps_of(versions[i].problems, versions[i].reading) }
    invariant every i in 0..id {
      is_unreadable(unchecked[i].reading, key)
        or (original is some(at)
          and are_placeholder_flags(versions[i].problems, space, unchecked[at], unchecked[i])
          and flags_branches(versions[i].problems, unchecked[at].reading, unchecked[i].reading))
    }

    var found = List<Problem>()
    if original is some(at) and is_readable(versions[id].reading, key) {
      found = placeholder_problems(space, versions[at], versions[id])
        + branch_problems(versions[at].reading, versions[id].reading)
    }

    versions[id].problems = found + own_problems(@catalog, space, versions[id].reading)
  }

  conditions = worth_showing(versions)
  covering = space.cover(conditions)

  // The first samples tend to be special cases, such as none or one.
  typical = space.with_team_values(covering[covering.size / 2])
  spec used = space
  compared = Comparison {
    key,
    original,
    samples: space.rows_from(covering, conditions),
    typical,
    values: space.values,
    team_sample: space.team_sample,
    names: Set.of(versions.flat_map(version => version.names)).keys(),
    guesses: Guesses(readings),
    versions,
  }

  prove every version in compared.versions {
    version.is_made_for(@catalog, used) and compared.has_rows_for(version.problems)
  }

  prove every version in compared.versions {
    if not is_unreadable(version.reading, key) and original is some(at) {
      compared.flags_placeholders(@catalog, compared.versions[at].reading, version)
    }
  } by {
    if original is some(first) {
      flags_are_right(compared, @catalog, used, compared.versions[first], version)
    }
  }

  compared
}

// A name is flagged as dropped when just the original has it or any sample loses it, and in that
// case a row shows the loss. The same goes for a name that's invented, the other way around.
spec fn Comparison.flags_placeholders(
  self,
  catalog: Catalog,
  original: Reading,
  version: Version,
) -> Bool {
  every name: Text {
    (is_wanted, is_given) =
      (has_name(original.pieces, name), has_name(version.reading.pieces, name))
    shows_loss = any row in @samples { is_lost(catalog, original, version.reading, row, name) }
    shows_extra = any row in @samples { is_added(catalog, original, version.reading, row, name) }
    flags_invention(version.problems, name) == ((is_given and not is_wanted) or shows_extra)
      and flags_drop(version.problems, name) == ((is_wanted and not is_given) or shows_loss)
      and (every sample: Sample {
        if is_among(sample, @values)
            and is_added(catalog, original, version.reading, sample, name) {
          flags_invention(version.problems, name)
        }
      })
      and every sample: Sample {
        if is_among(sample, @values) and is_lost(catalog, original, version.reading, sample, name) {
          flags_drop(version.problems, name)
        }
      }
  }
}

spec fn flags_drop(problems: [Problem], name: Str) -> Bool {
  any problem in problems { problem is :dropped(lost, _) and lost == name }
}

spec fn flags_invention(problems: [Problem], name: Str) -> Bool {
  any problem in problems { problem is :invented(added, _) and added == name }
}

// A label is flagged exactly when the original has it, and the translation selects on that name
// without it. Every select has the label `other`.
spec fn flags_branches(problems: [Problem], original: Reading, translation: Reading) -> Bool {
  every name: Text, label: Label {
    flags_label(problems, name, label)
      == (has_label(original.pieces, name, label)
        and has_label(translation.pieces, name, :other)
        and not has_label(translation.pieces, name, label))
  }
}

spec fn flags_label(problems: [Problem], name: Str, label: Label) -> Bool {
  any problem in problems {
    problem is :lacking_branches(selected, lacked, _) and selected == name and lacked.has(label)
  }
}

spec fn is_unreadable(reading: Reading, key: Str) -> Bool {
  any gap in reading.gaps {
    gap is :too_large or (gap is :missing(other) | :broken(other, _, _) and other == key)
  }
}

// Every problem's example, and every branch.
fn worth_showing(versions: [Version]) -> List<Condition> {
  claim every version in versions, problem in version.problems {
    if problem is :dropped(_, when) | :invented(_, when) {
      any condition in result {
        every sample: Sample {
          if condition.admits(sample) { extends(sample, when) }
        }
      }
    }
  }

  examples = versions.flat_map(version => version.problems.filter_map(problem => problem.example()))
  examples.map(example => Condition.only(example))
    + versions.flat_map(version => version.routes.map(route => route.condition))
}

// Whether there's a message to compare, even if something that it includes has a gap.
fn is_readable(reading: Reading, key: Str) -> Bool {
  reading.gaps.all(gap => match gap {
    :missing(other) | :broken(other, _, _) => other != key
    :circular(_) => true
    :too_large => false
  })
}

fn placeholder_problems(space: Space, original: Version, translation: Version) -> List<Problem> {
  claim are_placeholder_flags(result, space, original, translation)
  claim every problem in result { problem is :dropped(_, _) | :invented(_, _) }

  dropped = original.names.filter_map(name => {
    Problem.dropped(name, try when_dropped(space, original, translation, name))
  })

  invented = translation.names.filter_map(name => {
    Problem.invented(name, try when_invented(space, original, translation, name))
  })

  dropped + invented
}

// Returns values for which the original prints `name`, and the translation doesn't get it across.
fn when_dropped(space: Space, original: Version, translation: Version, name: Text) -> Sample? {
  claim match result {
    some(when) => drops_when(original, translation, name, when)
    none => keeps(space, original, translation, name)
  }

  if not translation.names.has(name) { return Sample() }

  conveying = translation.routes.filter(route => route.conveys(name)).map(route => route.condition)
  original.when_printed(space, name, conveying)
}

// Returns values for which the translation prints `name`, and the original has no use for it.
fn when_invented(space: Space, original: Version, translation: Version, name: Text) -> Sample? {
  claim match result {
    some(when) => invents_when(original, translation, name, when)
    none => never_adds(space, original, translation, name)
  }

  if not original.names.has(name) { return Sample() }

  using = original.routes.filter(route => route.uses(name)).map(route => route.condition)
  translation.when_printed(space, name, using)
}

// Returns values for which this version prints `name`, and none of `avoided` holds.
fn Version.when_printed(self, space: Space, name: Text, avoided: [Condition]) -> Sample? {
  claim every sample: Sample {
    is_example = have_clue(@routes, Clue { sample, name, way: :printed })
      and every other in avoided { not other.admits(sample) }
    match result {
      some(when) => if extends(sample, when) { is_example }
      none => if is_among(sample, space.values) { not is_example }
    }
  }

  for route in @routes {
    if not route.printed.has(name) { continue }
    if space.find_outside(route.condition, avoided) is some(sample) { return sample }
  }

  none
}

// A reader whose value has lost its branch gets `other`, which may say the opposite.
fn branch_problems(original: Reading, translation: Reading) -> List<Problem> {
  claim flags_branches(result, original, translation)
  claim every problem in result { problem is :lacking_branches(_, _, _) }

  (theirs, own) = (original.labels(), translation.labels())
  var found = List<Problem>()
  for name, given in own {
    invariant every problem in found { problem is :lacking_branches(_, _, _) }
    invariant every each: Text, label: Label {
      flags_label(found, each, label)
        == (own.has(each)
          and not _rest.has(each)
          and is_listed(theirs, each, label)
          and not is_listed(own, each, label))
    }

    wanted = theirs.get(name) else continue
    lacked = wanted.difference(given).keys()
    if lacked.is_empty() { continue }
    found.push(:lacking_branches(name, lacked, given.difference(wanted).keys()))
  }

  found
}

// The problems that a reading has whatever the original says.
fn own_problems(catalog: Catalog, space: Space, reading: Reading) -> List<Problem> {
  claim are_gaps_of(result, reading)
  claim every problem in result {
    problem is not :dropped(_, _) | :invented(_, _) | :lacking_branches(_, _, _)
  }

  var found = reading.gaps.map(gap => Problem.gap(gap))
  languages = languages_of(reading)
  if languages.size > 1 { found.push(:mixed(languages, reading.borrowed)) }

  found.append(plural_problems(space, samples.forks_of(catalog, reading)))
  if reading.origin is some(origin) and origin != reading.reader { found.push(:fallback(origin)) }
  found
}

// Returns the languages that supply words, and not just punctuation or values. The reader's counts
// if the message is their own, since they then expect all of it in their language.
fn languages_of(reading: Reading) -> List<LanguageId> {
  var languages = Set<LanguageId>()
  if reading.origin == reading.reader { languages.add(reading.reader) }
  each_piece(reading.pieces, piece => {
    if piece.content is :text(text) and text.chars.any(unicode.is_letter) {
      languages.add(piece.language)
    }
  })

  languages.keys()
}

// Plurals that would have the same line share one problem.
fn plural_problems(space: Space, forks: [Fork]) -> List<Problem> {
  claim every problem in result {
    problem is :lacking_form(_, _, _) | :unused_branch(_, _) | :unknown_rules
  }

  var found = List<Problem>(), lacks = Map<(Text, Form), Int>()
  for fork in forks {
    if fork.choice.kind is :select { continue }
    if not fork.rules.is_known() {
      _ = found.push_unique(:unknown_rules)
      continue
    }

    name = fork.choice.name
    for form, value in fork.lacking_forms() {
      // Each is counted even if it shares a line, since other languages have a say in that.
      edit nth = lacks.get_or_insert((name, form), 0)
      nth += 1
      when = Map.of_pairs([(name, space.equivalent(name, value))])
      if not found.any(
        it => it is :lacking_form(lacked, shown, _) and lacked == form and shown == when
      ) {
        found.push(:lacking_form(form, when, nth))
      }
    }

    for label in fork.unused_labels() { _ = found.push_unique(:unused_branch(name, label)) }
  }

  found
}
