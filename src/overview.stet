// What the list keeps about each message. It's worked out when the files are loaded, and again
// when the message's acceptances change.
import ./acceptances { Acceptance, Acceptances }
import ./catalog { Catalog, LanguageId }
import ./comparison { Audience, Comparison }
import ./filling { Span }
import ./findings { Judge }
import ./grid { Grid }
import ./problems { Kind }
import ./wordings { Wording }

// Every entry is copied when a problem is accepted, so the large parts are Frozen.
pub data Entry {
  key: Text,
  screen: Text,  // What's before the key's first dot, or empty if it has no dot.
  wording: Frozen<Wording>,  // All that a search looks at.
  kinds: List<List<Kind>>,  // Each language's kinds of open problem, the worst first.
  has_accepted: List<Bool>,  // Whether each language has a problem that's accepted.
  previews: Frozen<List<List<Span>>>,  // Each language's words for one sample.
}

// Returns the kinds of problem in one language, or with none, in any.
pub fn Entry.kinds_in(self, language: LanguageId?) -> List<Kind> {
  claim every kind: Kind {
    result.has(kind)
      == any id, own in @kinds { own.has(kind) and (language is none or language == id) }
  }

  if language is some(id) { return @kinds[id] }
  Kind.all.filter(kind => @kinds.any(own => own.has(kind)))
}

// Whether this has the message's screen, and just the kinds of open problem that each reader has.
spec fn Entry.sums_up(
  self,
  catalog: Catalog,
  compared: Comparison,
  accepted: [Acceptance],
) -> Bool {
  judge = Judge { catalog, compared, accepted }
  is_screen = if @key.has('.') {
    @key.starts_with(@screen + ".") and not @screen.has('.')
  } else {
    @screen.is_empty()
  }

  is_screen
    and @key == compared.key
    and @kinds.size == compared.versions.size
    and @has_accepted.size == compared.versions.size
    and every id in 0..compared.versions.size { judge.are_marks(id, @kinds[id], @has_accepted[id]) }
}

// Whether each message that any language has gets one entry, which is up to date, and sums up its
// own comparison.
pub spec fn are_entries(all: [Entry], audience: Audience, acceptances: Acceptances) -> Bool {
  keys = audience.catalog.keys()
  all.size == keys.size and every at, key in keys {
    all[at].key == key
      and entry_for_key(audience, key, acceptances.of(key)) returns _
      and identical(all[at], entry_for_key(audience, key, acceptances.of(key)))
      and all[at].sums_up(audience.catalog, audience.compare(key), acceptances.of(key))
  }
}

pub fn entries(audience: Audience, acceptances: Acceptances = Acceptances()) -> List<Entry> {
  claim are_entries(result, audience, acceptances)

  audience.catalog.keys().map(key => entry_for_key(audience, key, acceptances.of(key)))
}

// Makes the entries again for just the messages whose acceptances differ.
pub fn updated(
  all: [Entry],
  audience: Audience,
  before: Acceptances,
  after: Acceptances,
) -> List<Entry> {
  proved require are_entries(all, audience, before)
  claim are_entries(result, audience, after)

  all.map(entry => {
    accepted = after.of(entry.key)
    if accepted == before.of(entry.key) {
      copy entry
    } else {
      entry_for_key(audience, entry.key, accepted)
    }
  })
}

fn entry_for_key(audience: Audience, key: Str, accepted: [Acceptance]) -> Entry {
  claim result.key == key and result.sums_up(audience.catalog, audience.compare(key), accepted)

  Entry(audience.catalog, audience.compare(key), accepted)
}

fn Entry.new(catalog: Catalog, compared: Comparison, accepted: [Acceptance]) -> Entry {
  claim result.sums_up(catalog, compared, accepted)

  judge = Judge { catalog, compared, accepted }
  found = judge.findings()
  kinds = found.map(own => findings.open_kinds(own))
  has_accepted = found.map(own => findings.has_accepted(own))
  prove every id, own in found { judge.are_marks(id, kinds[id], has_accepted[id]) } by {
    findings.marks_are_right(judge, id, own, kinds[id], has_accepted[id])
  }

  grid = Grid { catalog, compared }
  Entry {
    key: compared.key,
    screen: if compared.key.cut('.') is (screen, some(_)) { screen } else { "" },
    wording: Frozen.of(Wording(grid)),
    kinds,
    has_accepted,
    previews: Frozen.of(
      List.filled_by(compared.versions.size, id => grid.cell(id, compared.typical))
    ),
  }
}
