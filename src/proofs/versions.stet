// Says which placeholders a version is flagged for, going by its routes.
part of versions

// Whether the original's routes print `name` for this sample, and the translation's don't convey
// it.
spec fn loses(original: Version, translation: Version, sample: Sample, name: Text) -> Bool {
  have_clue(original.routes, Clue { sample, name, way: :printed })
    and not have_clue(translation.routes, Clue { sample, name, way: :printed })
    and not have_clue(translation.routes, Clue { sample, name, way: :told })
}

// Whether the translation lacks the name, or loses it for every sample that has these values.
spec fn drops_when(original: Version, translation: Version, name: Text, when: Sample) -> Bool {
  not translation.names.has(name) or every sample: Sample {
    if extends(sample, when) { loses(original, translation, sample, name) }
  }
}

spec fn keeps(space: Space, original: Version, translation: Version, name: Text) -> Bool {
  translation.names.has(name) and every sample: Sample {
    if is_among(sample, space.values) { not loses(original, translation, sample, name) }
  }
}

// Whether the translation's routes print `name` for this sample, and the original's don't use it.
spec fn adds(original: Version, translation: Version, sample: Sample, name: Text) -> Bool {
  have_clue(translation.routes, Clue { sample, name, way: :printed })
    and not have_clue(original.routes, Clue { sample, name, way: :printed })
    and not have_clue(original.routes, Clue { sample, name, way: :deciding })
}

spec fn invents_when(original: Version, translation: Version, name: Text, when: Sample) -> Bool {
  not original.names.has(name) or every sample: Sample {
    if extends(sample, when) { adds(original, translation, sample, name) }
  }
}

spec fn never_adds(space: Space, original: Version, translation: Version, name: Text) -> Bool {
  original.names.has(name) and every sample: Sample {
    if is_among(sample, space.values) { not adds(original, translation, sample, name) }
  }
}

pub spec fn are_placeholder_flags(
  problems: [Problem],
  space: Space,
  original: Version,
  translation: Version,
) -> Bool {
  (every name in translation.names {
    flags_invention(problems, name) or never_adds(space, original, translation, name)
  })
    and (every problem in problems {
      if problem is :invented(name, when) {
        translation.names.has(name) and invents_when(original, translation, name, when)
      }
    })
    and (every name in original.names {
      flags_drop(problems, name) or keeps(space, original, translation, name)
    })
    and every problem in problems {
      if problem is :dropped(name, when) {
        original.names.has(name) and drops_when(original, translation, name, when)
      }
    }
}

pub spec fn are_gaps_of(problems: [Problem], reading: Reading) -> Bool {
  every gap: Gap { problems.has(:gap(gap)) == reading.gaps.has(gap) }
}

// Whether these are the problems of the version at `id`, as far as the claims go.
pub spec fn is_checked(
  problems: [Problem],
  all: [Version],
  id: Int,
  original: LanguageId?,
  key: Str,
  space: Space,
) -> Bool {
  version = all.get(id) else return false
  are_gaps_of(problems, version.reading)
    and if original is some(at) and not is_unreadable(version.reading, key) {
      all.get(at) is some(first)
        and are_placeholder_flags(problems, space, first, version)
        and flags_branches(problems, first.reading, version.reading)
    }
}
