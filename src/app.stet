// The state of the interface. This module knows nothing about the screen.
import ./catalog { Catalog }
import ./comparison { Audience }
import ./overview { Entry }

// The state is copied for every key, so whatever is large is Frozen.
pub type App {
  pub readonly audience: Frozen<Audience>,
  pub readonly entries: Frozen<List<Entry>>,
  pub selected: Size = 0,
}

pub fn App.new(take catalog: Catalog) -> App {
  audience = Audience(catalog)
  App { entries: Frozen.of(overview.entries(audience)), audience: Frozen.of(audience) }
}

pub fn App.catalog(self) -> read Catalog { @audience.catalog }
