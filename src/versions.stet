// One reader's version of a message, and the checks that find its problems.
part proofs/versions

import unicode
import ./catalog { Catalog, LanguageId }
import ./choices { Fork }
import ./clues { Clue }
import ./conditions { Condition }
import ./counterexamples
import ./flags { flags_branches, flags_drop, flags_invention, flags_label, is_unreadable }
import ./plurals { Form }
import ./problems { Problem }
import ./reading { Gap, Reading, each_piece, is_listed }
import ./routes { Route, have_clue }
import ./samples { Sample, Space, extends, is_among }
import ./syntax { Label }

pub data Version {
  reading: Reading,
  names: List<Text>,
  routes: List<Route>,
  problems: List<Problem> = [],
}

// It has no problems yet, since finding them takes the original too.
pub fn Version.new(catalog: Catalog, space: Space, reading: Reading) -> Version {
  Version { reading, names: reading.names(), routes: routes.through(space, catalog, reading) }
}

// Whether there's a message to compare, even if something that it includes has a gap.
pub fn is_readable(reading: Reading, key: Str) -> Bool {
  reading.gaps.all(gap => match gap {
    :missing(other) | :broken(other, _, _) => other != key
    :circular(_) => true
    :too_large => false
  })
}

// Gives each version of the message `key` its problems. Those that can be read are checked against
// the one at `original`.
pub fn find_problems(
  edit all: List<Version>,
  original: LanguageId?,
  key: Str,
  catalog: Catalog,
  space: Space,
) {
  spec before = old all
  claim all.size == before.size
  claim every id, version in all {
    identical(version, Version { ..before[id], problems: version.problems })
      and is_checked(version.problems, before, id, original, key, space)
  }

  for id in 0..all.size {
    invariant all.size == before.size
    invariant every i, version in all {
      identical(version, Version { ..before[i], problems: version.problems })
    }

    invariant every i in 0..id { is_checked(all[i].problems, before, i, original, key, space) }

    var found = List<Problem>()
    if original is some(at) and is_readable(all[id].reading, key) {
      found = placeholder_problems(space, all[at], all[id])
        + branch_problems(all[at].reading, all[id].reading)
    }

    all[id].problems = found + own_problems(catalog, space, all[id].reading)
  }
}

fn placeholder_problems(space: Space, original: Version, translation: Version) -> List<Problem> {
  claim are_placeholder_flags(result, space, original, translation)
  claim every problem in result { problem is :dropped(_, _) | :invented(_, _) }

  dropped = original.names.filter_map(name => {
    Problem.dropped(name, try when_dropped(space, original, translation, name))
  })

  invented = translation.names.filter_map(name => {
    Problem.invented(name, try when_invented(space, original, translation, name))
  })

  dropped + invented
}

// Returns values for which the original prints `name`, and the translation doesn't get it across.
fn when_dropped(space: Space, original: Version, translation: Version, name: Text) -> Sample? {
  claim match result {
    some(when) => drops_when(original, translation, name, when)
    none => keeps(space, original, translation, name)
  }

  if not translation.names.has(name) { return Sample() }

  conveying = translation.routes.filter(route => route.conveys(name)).map(route => route.condition)
  original.when_printed(space, name, conveying)
}

// Returns values for which the translation prints `name`, and the original has no use for it.
fn when_invented(space: Space, original: Version, translation: Version, name: Text) -> Sample? {
  claim match result {
    some(when) => invents_when(original, translation, name, when)
    none => never_adds(space, original, translation, name)
  }

  if not original.names.has(name) { return Sample() }

  using = original.routes.filter(route => route.uses(name)).map(route => route.condition)
  translation.when_printed(space, name, using)
}

// Returns values for which this version prints `name`, and none of `avoided` holds.
fn Version.when_printed(self, space: Space, name: Text, avoided: [Condition]) -> Sample? {
  claim every sample: Sample {
    is_example = have_clue(@routes, Clue { sample, name, way: :printed })
      and every other in avoided { not other.admits(sample) }
    match result {
      some(when) => if extends(sample, when) { is_example }
      none => if is_among(sample, space.values) { not is_example }
    }
  }

  for route in @routes {
    if not route.printed.has(name) { continue }
    if counterexamples.find(space, route.condition, avoided) is some(sample) { return sample }
  }

  none
}

// A reader whose value has lost its branch gets `other`, which may say the opposite.
fn branch_problems(original: Reading, translation: Reading) -> List<Problem> {
  claim flags_branches(result, original, translation)
  claim every problem in result { problem is :lacking_branches(_, _, _) }

  (theirs, own) = (original.labels(), translation.labels())
  var found = List<Problem>()
  for name, given in own {
    invariant every problem in found { problem is :lacking_branches(_, _, _) }
    invariant every each: Text, label: Label {
      flags_label(found, each, label)
        == (own.has(each)
          and not _rest.has(each)
          and is_listed(theirs, each, label)
          and not is_listed(own, each, label))
    }

    wanted = theirs.get(name) else continue
    lacked = wanted.difference(given).keys()
    if lacked.is_empty() { continue }
    found.push(:lacking_branches(name, lacked, given.difference(wanted).keys()))
  }

  found
}

// The problems that a reading has whatever the original says.
fn own_problems(catalog: Catalog, space: Space, reading: Reading) -> List<Problem> {
  claim are_gaps_of(result, reading)
  claim every problem in result {
    problem is not :dropped(_, _) | :invented(_, _) | :lacking_branches(_, _, _)
  }

  var found = reading.gaps.map(gap => Problem.gap(gap))
  languages = languages_of(reading)
  if languages.size > 1 { found.push(:mixed(languages, reading.borrowed)) }

  found.append(plural_problems(space, samples.forks_of(catalog, reading)))
  if reading.origin is some(origin) and origin != reading.reader { found.push(:fallback(origin)) }
  found
}

// Returns the languages that supply words, and not just punctuation or values. The reader's counts
// if the message is their own, since they then expect all of it in their language.
fn languages_of(reading: Reading) -> List<LanguageId> {
  var languages = Set<LanguageId>()
  if reading.origin == reading.reader { languages.add(reading.reader) }
  each_piece(reading.pieces, piece => {
    if piece.content is :text(text) and text.chars.any(unicode.is_letter) {
      languages.add(piece.language)
    }
  })

  languages.keys()
}

// Plurals that would have the same line share one problem.
//
// `nth` counts the plurals on a name that lack a form, in the order of `forks`. It's part of the
// problem's subject, which teams have saved in accepted.txt. So counting in another way, or passing
// the forks in another order, would undo their acceptances or move them to other plurals.
fn plural_problems(space: Space, forks: [Fork]) -> List<Problem> {
  claim every problem in result {
    problem is :lacking_form(_, _, _) | :unused_branch(_, _) | :unknown_rules
  }

  var found = List<Problem>(), lacks = Map<(Text, Form), Int>()
  for fork in forks {
    if fork.choice.kind is :select { continue }
    if not fork.rules.is_known() {
      _ = found.push_unique(:unknown_rules)
      continue
    }

    name = fork.choice.name
    for form, value in fork.lacking_forms() {
      // Each is counted even if it shares a line, since other languages have a say in that.
      edit nth = lacks.get_or_insert((name, form), 0)
      nth += 1
      when = Map.of_pairs([(name, space.equivalent(name, value))])
      if not found.any(
        it => it is :lacking_form(lacked, shown, _) and lacked == form and shown == when
      ) {
        found.push(:lacking_form(form, when, nth))
      }
    }

    for label in fork.unused_labels() { _ = found.push_unique(:unused_branch(name, label)) }
  }

  found
}
