import ./catalog { Catalog, Translation }
import ./comparison { Audience }
import ./findings { Judge }
import ./problems { Kind }
import ./values { Value }

// Builds a catalog from lines such as "nb greeting=Hei". The first line is in the source language,
// and every other language falls back to that.
pub fn catalog_of(lines: [Str], team_values: [(Str, Value)] = []) -> Catalog {
  var translations = Map<Text, Translation>()
  for line in lines {
    (tag, entry) = line.cut(' ')
    edit translation = translations.get_or_insert(tag, Translation { tag, texts: Map() })
    if entry?.cut('=') is some((key, some(text))) { translation.texts[key] = text }
  }

  Catalog(translations.values(), Map.of(team_values, ((name, value)) => (copy name, copy value)))
}

// Returns the kinds that a reader is marked with, while nothing is accepted.
pub fn kinds_for(audience: Audience, key: Str, reader: Int) -> List<Kind> {
  judge = Judge { catalog: audience.catalog, compared: audience.compare(key), accepted: [] }
  findings.open_kinds(judge.findings()[reader])
}
