// The steps from what a version's routes say to what its reader gets.
part of comparison

spec fn is_made_for(version: Version, catalog: Catalog, space: Space) -> Bool {
  are_routes_of(version.routes, catalog, version.reading, space.values) and every name: Text {
    version.names.has(name) == has_name(version.reading.pieces, name)
  }
}

// Whether each dropped or invented placeholder has a row with the values that it names.
spec fn Comparison.has_rows_for(self, problems: [Problem]) -> Bool {
  every problem in problems {
    if problem is :dropped(_, when) | :invented(_, when) {
      any row in @samples { extends(row, when) }
    }
  }
}

proof fn flags_are_right(
  compared: Comparison,
  catalog: Catalog,
  space: Space,
  original: Version,
  version: Version,
) {
  require is_made_for(original, catalog, space), is_made_for(version, catalog, space)
  require are_placeholder_flags(version.problems, space, original, version)
  require identical(compared.values, space.values), compared.has_rows_for(version.problems)
  require every row in compared.samples { is_among(row, space.values) }
  claim compared.flags_placeholders(catalog, original.reading, version)
}

// Applies that to each version that can be read.
proof fn routes_settle_flags(compared: Comparison, catalog: Catalog, space: Space) {
  require identical(compared.values, space.values)
  require every row in compared.samples { is_among(row, space.values) }
  require every version in compared.versions {
    is_made_for(version, catalog, space) and compared.has_rows_for(version.problems)
  }

  require every version in compared.versions {
    if not is_unreadable(version.reading, compared.key) and compared.original is some(at) {
      at < compared.versions.size
        and are_placeholder_flags(version.problems, space, compared.versions[at], version)
    }
  }

  claim every version in compared.versions {
    if not is_unreadable(version.reading, compared.key) and compared.original is some(at) {
      compared.flags_placeholders(catalog, compared.versions[at].reading, version)
    }
  } by {
    if compared.original is some(first) {
      flags_are_right(compared, catalog, space, compared.versions[first], version)
    }
  }
}
