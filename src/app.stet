// The state of the interface. This module knows nothing about the screen.
import ./catalog { Catalog, LanguageId }
import ./comparison { Audience, Comparison }
import ./overview { Entry }

// The state is copied for every key, so whatever is large is Frozen.
pub type App {
  pub readonly audience: Frozen<Audience>,
  pub readonly entries: Frozen<List<Entry>>,
  pub selected: Size = 0,
  pub readonly opened: Frozen<Comparison>? = none,
  pub first_language: LanguageId = 0,  // The leftmost column, if the languages don't all fit.
  pub shows_tags: Bool = false,
}

pub fn App.new(take catalog: Catalog) -> App {
  audience = Audience(catalog)
  App { entries: Frozen.of(overview.entries(audience)), audience: Frozen.of(audience) }
}

pub fn App.catalog(self) -> read Catalog { @audience.catalog }

// Selects and opens the message in this row of the list, if there is such a row.
pub fn App.open(edit self, row: Int) {
  entry = @entries.get(row) else return
  @opened = Frozen.of(@audience.compare(entry.key))
  @selected = row
}

pub fn App.close(edit self) { @opened = none }
