// What the list keeps about each message. It's worked out when the files are loaded, and again
// when the message's acceptances change.
import ./acceptances { Acceptance, Acceptances }
import ./catalog { Catalog, LanguageId }
import ./comparison { Audience, Comparison }
import ./filling { Span }
import ./findings { Judge }
import ./problems { Kind }
import ./wordings { Wording }

// Every entry is copied when a problem is accepted, so the large parts are Frozen.
pub data Entry {
  key: Text,
  screen: Text,  // What's before the key's first dot, or empty if it has no dot.
  wording: Frozen<Wording>,  // All that a search looks at.
  kinds: List<List<Kind>>,  // Each language's kinds of open problem, the worst first.
  has_accepted: List<Bool>,  // Whether each language has a problem that's accepted.
  previews: Frozen<List<List<Span>>>,  // Each language's words for one sample.
}

// Returns the kinds of problem in one language, or with none, in any.
pub fn Entry.kinds_in(self, language: LanguageId?) -> List<Kind> {
  claim every kind: Kind {
    result.has(kind)
      == any id, own in @kinds { own.has(kind) and (language is none or language == id) }
  }

  if language is some(id) { return @kinds[id] }
  Kind.all.filter(kind => @kinds.any(own => own.has(kind)))
}

// Whether this has the message's screen, and just the kinds of open problem that each reader has.
spec fn Entry.sums_up(
  self,
  catalog: Catalog,
  compared: Comparison,
  accepted: [Acceptance],
) -> Bool {
  judge = Judge { catalog, compared, accepted }
  is_screen = if @key.has('.') {
    @key.starts_with(@screen + ".") and not @screen.has('.')
  } else {
    @screen.is_empty()
  }

  is_screen
    and @key == compared.key
    and @kinds.size == compared.versions.size
    and @has_accepted.size == compared.versions.size
    and every id, version in compared.versions {
      @has_accepted[id] == (any problem in version.problems { judge.accepts(id, problem) })
        and every kind: Kind {
          @kinds[id].has(kind) == any problem in version.problems {
            problem.kind() == kind and not judge.accepts(id, problem)
          }
        }
    }
}

pub fn entries(audience: Audience, acceptances: Acceptances = Acceptances()) -> List<Entry> {
  // Each message that any language has gets one entry, which is made from its own comparison.
  claim result.map(entry => copy entry.key) == audience.catalog.keys()
  claim every entry in result {
    entry.sums_up(audience.catalog, audience.compare(entry.key), acceptances.of(entry.key))
  }

  audience.catalog.keys()
    .map(key => entry_of(audience.catalog, audience.compare(key), acceptances.of(key)))
}

// Makes the entries again for just the messages whose acceptances differ.
pub fn update(edit all: List<Entry>, audience: Audience, before: Acceptances, after: Acceptances) {
  for edit entry in all {
    accepted = after.of(entry.key)
    if accepted == before.of(entry.key) { continue }
    entry = entry_of(audience.catalog, audience.compare(entry.key), accepted)
  }
}

fn entry_of(catalog: Catalog, compared: Comparison, accepted: [Acceptance]) -> Entry {
  claim result.sums_up(catalog, compared, accepted)

  found = Judge { catalog, compared, accepted }.findings()

  // The first samples tend to be special cases, such as none or one.
  typical = compared.samples[compared.samples.size / 2]
  Entry {
    key: compared.key,
    screen: if compared.key.cut('.') is (screen, some(_)) { screen } else { "" },
    wording: Frozen.of(Wording(catalog, compared)),
    kinds: found.map(own => findings.open_kinds(own)),
    has_accepted: found.map(own => own.any(finding => finding.standing is :accepted)),
    previews: Frozen.of(
      List.filled_by(compared.versions.size, id => compared.fill(catalog, id, typical))
    ),
  }
}
