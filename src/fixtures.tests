// Helpers that the tests share. Those that draw a screen are in screens.tests.
import ./acceptances { Acceptance, Acceptances }
import ./catalog { Catalog, Translation }
import ./comparison { Audience }
import ./filling { Span }
import ./findings { Judge }
import ./grid { Grid }
import ./problems { Kind }
import ./report
import ./samples { Sample }
import ./values { Value }

// Builds a catalog from lines such as "nb greeting=Hei". The first line is in the source language,
// and every other language falls back to that.
pub fn catalog_of(lines: [Str], team_values: [(Str, Value)] = []) -> Catalog {
  var translations = Map<Text, Translation>()
  for line in lines {
    (tag, entry) = line.cut(' ')
    edit translation = translations.get_or_insert(tag, Translation { tag, texts: Map() })
    if entry?.cut('=') is some((key, some(text))) { translation.texts[key] = text }
  }

  Catalog(translations.values(), Map.of(team_values, ((name, value)) => (copy name, copy value)))
}

// Returns the kinds that a reader is marked with, while nothing is accepted.
pub fn kinds_for(audience: Audience, key: Str, reader: Int) -> List<Kind> {
  judge = Judge { catalog: audience.catalog, compared: audience.compare(key), accepted: [] }
  findings.open_kinds(judge.findings()[reader])
}

pub fn plain_text(spans: [Span]) -> Text { spans.map(span => span.text[..]).join("") }

// Returns a reader's text of message "a" for the list's sample, and then for each row's.
pub fn texts_of(catalog: Catalog, reader: Int) -> List<(Sample, Text)> {
  compared = Audience(catalog).compare("a")
  grid = Grid { catalog, compared }
  samples = [compared.typical] + compared.samples
  samples.map(sample => (copy sample, plain_text(grid.cell(reader, sample))))
}

// Returns the rows of message "a" in the last language, each after its values.
pub fn rows_of(lines: [Str], team_values: [(Str, Value)] = []) -> List<Text> {
  catalog = catalog_of(lines, team_values)
  rows = texts_of(catalog, catalog.languages.size - 1)[1..]
  rows.map(((sample, text)) => "{problems.describe_sample(sample)}: {text}")
}

// Returns what's wrong with message "a" in the last language.
pub fn problems_of(lines: [Str], team_values: [(Str, Value)] = []) -> List<Text> {
  audience = Audience(catalog_of(lines, team_values))
  last = audience.catalog.languages.size - 1
  audience.compare("a").versions[last].problems.map(problem => problem.describe(audience.catalog))
}

// Returns the report, and whether it's serious.
pub fn report_on(catalog: Catalog, accepted: [Acceptance] = []) -> (Text, Bool) {
  var printed = List<u8>()
  is_serious =
    report.write(Audience(catalog), Acceptances(accepted), none, line => printed.extend(line))
  (printed.utf8_lossy(), is_serious)
}
