// The state of the interface. This module knows nothing about the screen.
import ./acceptances { Acceptances, Change }
import ./catalog { Catalog, LanguageId }
import ./comparison { Audience, Comparison }
import ./filters { Filter }
import ./findings { Finding, Judge }
import ./menus { Menu, Topic }
import ./overview { Entry }

// The message that's open, with its position among the entries and each language's problems.
pub data Opened { at: Size, compared: Comparison, findings: List<List<Finding>> }

// The selected problem, and why choosing it changed nothing, if it didn't.
pub data AcceptMenu { selected: Size = 0, refusal: Text? = none }

// The state is copied for every key, so whatever is large is Frozen.
pub type App {
  audience: Frozen<Audience>,
  acceptances: Frozen<Acceptances>,
  pub readonly entries: Frozen<List<Entry>>,
  pub readonly filter: Filter,
  pub readonly rows: List<Size>,  // The positions of the entries that are listed.
  pub selected: Size = 0,
  pub is_searching: Bool = false,
  pub menu: Menu? = none,
  pub readonly opened: Frozen<Opened>? = none,
  pub accept_menu: AcceptMenu? = none,
  pub first_language: LanguageId = 0,  // The leftmost column, if the languages don't all fit.
  pub shows_origins: Bool = false,
  pub shows_help: Bool = false,
}
  // The list is never left over from an earlier filter.
  claim @rows == @filter.apply(@entries.value)
  claim overview.are_entries(@entries.value, @audience.value, @acceptances.value)

pub fn App.new(take catalog: Catalog, take acceptances: Acceptances = Acceptances()) -> App {
  audience = Frozen.of(Audience(catalog))
  entries = Frozen.of(overview.entries(audience.value, acceptances))
  filter = Filter {}
  App {
    audience,
    acceptances: Frozen.of(acceptances),
    rows: filter.apply(entries.value),
    entries,
    filter,
  }
}

pub fn App.catalog(self) -> read Catalog { @audience.catalog }

pub fn App.entry(self, row: Int) -> read Entry? { @entries.value[try @rows.get(row)] }

// The selected message stays selected if it's still listed.
pub fn App.narrow(edit self, take filter: Filter) {
  rows = filter.apply(@entries.value)
  @selected = if @rows.get(@selected) is some(at) and rows.find(at) is some(row) { row } else { 0 }
  @rows = rows
  @filter = filter
}

pub fn App.search(edit self, wording: Str) { @narrow(Filter { ..@filter, wording }) }

pub fn App.open_menu(edit self, topic: Topic) {
  @menu = Menu(topic, @filter, @catalog(), @entries.value)
}

// Selects and opens the message in this row of the list, if there is such a row.
pub fn App.open(edit self, row: Int) {
  at = @rows.get(row) else return
  @opened = Frozen.of(@judged(at, @audience.compare(@entries.value[at].key)))
  @selected = row
}

fn App.judged(self, at: Size, take compared: Comparison) -> Opened {
  accepted = @acceptances.of(compared.key)
  found = Judge { catalog: @catalog(), compared, accepted }.findings()
  Opened { at, compared, findings: found }
}

// These go by the open message's place, since it may have left the list.
pub fn App.open_next(edit self) {
  current = @opened?.at else return
  if @rows.find_where(at => at > current) is some(row) { @open(row) }
}

pub fn App.open_previous(edit self) {
  current = @opened?.at else return
  if @rows.find_last_where(at => at < current) is some(row) { @open(row) }
}

pub fn App.close(edit self) { @opened = none }

// Takes on the acceptances that are now saved. The open message stays open, and if it leaves the
// list, the one after it is selected, or else the last.
pub fn App.adopt(edit self, take saved: Acceptances) {
  entries = overview.updated(@entries.value, @audience.value, @acceptances.value, saved)
  @rows = @filter.apply(entries)
  @entries = Frozen.of(entries)
  @acceptances = Frozen.of(saved)

  Opened { at, compared, .. } = @opened?.value else return
  @selected = @rows.find_where(listed => listed >= at) else max(@rows.size - 1, 0)
  @opened = Frozen.of(@judged(at, compared))
}

// Returns what to save to accept one of the open message's problems or take that back, or none if
// it can't be accepted.
pub fn App.toggled(self, finding: Finding) -> Change? {
  opened = try @opened
  accepted = @acceptances.of(opened.compared.key)
  Judge { catalog: @catalog(), compared: opened.compared, accepted }.toggled(finding)
}
