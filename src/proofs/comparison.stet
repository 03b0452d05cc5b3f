// The steps from what a version's routes say to what its reader gets.
part of comparison

// Whether the original's routes print `name` for this sample, and the translation's don't convey
// it.
spec fn loses(original: Version, translation: Version, sample: Sample, name: Text) -> Bool {
  have_clue(original.routes, Clue { sample, name, way: :printed })
    and not have_clue(translation.routes, Clue { sample, name, way: :printed })
    and not have_clue(translation.routes, Clue { sample, name, way: :told })
}

// Whether the translation lacks the name, or loses it for every sample that has these values.
spec fn drops_when(original: Version, translation: Version, name: Text, when: Sample) -> Bool {
  not translation.names.has(name) or every sample: Sample {
    if extends(sample, when) { loses(original, translation, sample, name) }
  }
}

spec fn keeps(space: Space, original: Version, translation: Version, name: Text) -> Bool {
  translation.names.has(name) and every sample: Sample {
    if is_among(sample, space.values) { not loses(original, translation, sample, name) }
  }
}

// Whether the translation's routes print `name` for this sample, and the original's don't use it.
spec fn adds(original: Version, translation: Version, sample: Sample, name: Text) -> Bool {
  have_clue(translation.routes, Clue { sample, name, way: :printed })
    and not have_clue(original.routes, Clue { sample, name, way: :printed })
    and not have_clue(original.routes, Clue { sample, name, way: :deciding })
}

spec fn invents_when(original: Version, translation: Version, name: Text, when: Sample) -> Bool {
  not original.names.has(name) or every sample: Sample {
    if extends(sample, when) { adds(original, translation, sample, name) }
  }
}

spec fn never_adds(space: Space, original: Version, translation: Version, name: Text) -> Bool {
  original.names.has(name) and every sample: Sample {
    if is_among(sample, space.values) { not adds(original, translation, sample, name) }
  }
}

spec fn are_placeholder_flags(
  problems: [Problem],
  space: Space,
  original: Version,
  translation: Version,
) -> Bool {
  (every name in translation.names {
    flags_invention(problems, name) or never_adds(space, original, translation, name)
  })
    and (every problem in problems {
      if problem is :invented(name, when) {
        translation.names.has(name) and invents_when(original, translation, name, when)
      }
    })
    and (every name in original.names {
      flags_drop(problems, name) or keeps(space, original, translation, name)
    })
    and every problem in problems {
      if problem is :dropped(name, when) {
        original.names.has(name) and drops_when(original, translation, name, when)
      }
    }
}

spec fn are_gaps_of(problems: [Problem], reading: Reading) -> Bool {
  every gap: Gap { problems.has(:gap(gap)) == reading.gaps.has(gap) }
}

spec fn Version.is_made_for(self, catalog: Catalog, space: Space) -> Bool {
  are_routes_of(@routes, catalog, @reading, space.values)
    and every name: Text { @names.has(name) == has_name(@reading.pieces, name) }
}

// Whether each dropped or invented placeholder has a row with the values that it names.
spec fn Comparison.has_rows_for(self, problems: [Problem]) -> Bool {
  every problem in problems {
    if problem is :dropped(_, when) | :invented(_, when) {
      any row in @samples { extends(row, when) }
    }
  }
}

proof fn flags_are_right(
  compared: Comparison,
  catalog: Catalog,
  space: Space,
  original: Version,
  version: Version,
) {
  require original.is_made_for(catalog, space), version.is_made_for(catalog, space)
  require are_placeholder_flags(version.problems, space, original, version)
  require identical(compared.values, space.values), compared.has_rows_for(version.problems)
  require every row in compared.samples { is_among(row, space.values) }
  claim compared.flags_placeholders(catalog, original.reading, version)
}
