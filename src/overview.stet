// What the list keeps about each message. It's worked out once, when the files are loaded.
import ./catalog { Catalog, LanguageId }
import ./comparison { Audience, Comparison }
import ./filling { Span }
import ./problems { Kind }
import ./wordings { Wording }

pub data Entry {
  key: Text,
  screen: Text,                // What's before the key's first dot, or empty if it has no dot.
  wording: Wording,            // All that a search looks at.
  kinds: List<List<Kind>>,     // Each language's kinds of problem, the worst first.
  previews: List<List<Span>>,  // Each language's words for one sample.
}

// Returns the kinds of problem in one language, or with none, in any.
pub fn Entry.kinds_in(self, language: LanguageId?) -> List<Kind> {
  if language is some(id) { return @kinds[id] }
  Kind.all.filter(kind => @kinds.any(own => own.has(kind)))
}

pub fn entries(audience: Audience) -> List<Entry> {
  audience.catalog.keys().map(key => entry_of(audience.catalog, audience.compare(key)))
}

fn entry_of(catalog: Catalog, compared: Comparison) -> Entry {
  // The first samples tend to be special cases, such as none or one.
  typical = compared.samples[compared.samples.size / 2]
  Entry {
    key: compared.key,
    screen: if compared.key.cut('.') is (screen, some(_)) { screen } else { "" },
    wording: Wording(catalog, compared),
    kinds: compared.versions.map(version => version.kinds()),
    previews: List.filled_by(compared.versions.size, id => compared.fill(catalog, id, typical)),
  }
}
