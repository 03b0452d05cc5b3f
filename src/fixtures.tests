import ./catalog { Catalog, Translation }

// Builds a catalog from lines such as "nb greeting=Hei". The first line is in the source language,
// and every other language falls back to that.
pub fn catalog_of(lines: [Str]) -> Catalog {
  var translations = Map<Text, Translation>()
  for line in lines {
    (tag, entry) = line.cut(' ')
    edit translation = translations.get_or_insert(tag, Translation { tag, texts: Map() })
    if entry?.cut('=') is some((key, some(text))) { translation.texts[key] = text }
  }

  Catalog(translations.values())
}
