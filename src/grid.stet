// A comparison as the screens show it, with a column for each language and a row for each sample.
import ./catalog { Catalog, LanguageId }
import ./comparison { Comparison }
import ./filling { Filler, Span }
import ./problems
import ./routes { Route }
import ./samples { Sample }
import ./values { Value }

pub data Grid { catalog: read Catalog, compared: read Comparison }

pub fn Grid.filler(self) -> Filler {
  Filler { catalog: @catalog, team_sample: @compared.team_sample, guesses: @compared.guesses }
}

// Returns the words that a reader gets for a sample.
pub fn Grid.cell(self, reader: LanguageId, sample: Sample) -> List<Span> {
  @filler().fill(@compared.versions[reader].reading, sample)
}

// Returns the values above a row. If the team's is a word that no select names, it's there too.
pub fn Grid.row_title(self, sample: Sample) -> Text {
  spelled = sample.map((name, value) => match @filler().team_value(name, value) {
    some(given) if value is :unlisted => (copy name, "{given} ({value})")
    else => (copy name, value.text())
  })

  problems.describe_sample(Map.of_pairs(spelled))
}

// Whether some row shows this value for a name. A word that no select names is a guess, which is
// only shown where it's printed, unless the team gave it.
pub fn Grid.shows(self, name: Str, value: Value) -> Bool {
  if @filler().team_value(name, value) is not none { return true }
  @compared.samples.any(sample => {
    sample.get(name) == value and (value is not :unlisted or @is_printed(name, sample))
  })
}

// Whether any language prints a name for this sample.
fn Grid.is_printed(self, name: Str, sample: Sample) -> Bool {
  @compared.versions.any(version => {
    version.routes.any(route => route.printed.has(name) and route.condition.holds_for(sample))
  })
}

// Returns the placeholders that the original prints for this sample, and this reader doesn't get.
pub fn Grid.dropped_in(self, reader: LanguageId, sample: Sample) -> List<Text> {
  original = @compared.original else return []
  taken = @routes_taken(reader, sample)
  printed = Set.of(@routes_taken(original, sample).flat_map(route => route.printed))
  printed.keys().filter(name => not taken.any(route => route.conveys(name)))
}

fn Grid.routes_taken(self, reader: LanguageId, sample: Sample) -> List<Route> {
  @compared.versions[reader].routes.filter(route => route.condition.holds_for(sample))
}
