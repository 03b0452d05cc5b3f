// What the list keeps about each message. It's worked out once, when the files are loaded.
import ./catalog { Catalog, LanguageId }
import ./comparison { Audience, Comparison }
import ./filling { Span }
import ./problems { Kind }
import ./wordings { Wording }

pub data Entry {
  key: Text,
  screen: Text,                // What's before the key's first dot, or empty if it has no dot.
  wording: Wording,            // All that a search looks at.
  kinds: List<List<Kind>>,     // Each language's kinds of problem, the worst first.
  previews: List<List<Span>>,  // Each language's words for one sample.
}

// Returns the kinds of problem in one language, or with none, in any.
pub fn Entry.kinds_in(self, language: LanguageId?) -> List<Kind> {
  claim every kind: Kind {
    result.has(kind)
      == any id, own in @kinds { own.has(kind) and (language is none or language == id) }
  }

  if language is some(id) { return @kinds[id] }
  Kind.all.filter(kind => @kinds.any(own => own.has(kind)))
}

// Whether this has the message's screen, and just the kinds of problem that each reader has.
spec fn Entry.sums_up(self, compared: Comparison) -> Bool {
  is_screen = if @key.has('.') {
    @key.starts_with(@screen + ".") and not @screen.has('.')
  } else {
    @screen.is_empty()
  }

  is_screen
    and @key == compared.key
    and @kinds.size == compared.versions.size
    and every id, version in compared.versions, kind: Kind {
      @kinds[id].has(kind) == version.problems.any(problem => problem.kind() == kind)
    }
}

pub fn entries(audience: Audience) -> List<Entry> {
  // Each message that any language has gets one entry, which is made from its own comparison.
  claim result.map(entry => copy entry.key) == audience.catalog.keys()
  claim every entry in result { entry.sums_up(audience.compare(entry.key)) }

  audience.catalog.keys().map(key => entry_of(audience.catalog, audience.compare(key)))
}

fn entry_of(catalog: Catalog, compared: Comparison) -> Entry {
  claim result.sums_up(compared)

  // The first samples tend to be special cases, such as none or one.
  typical = compared.samples[compared.samples.size / 2]
  Entry {
    key: compared.key,
    screen: if compared.key.cut('.') is (screen, some(_)) { screen } else { "" },
    wording: Wording(catalog, compared),
    kinds: compared.versions.map(version => version.kinds()),
    previews: List.filled_by(compared.versions.size, id => compared.fill(catalog, id, typical)),
  }
}
