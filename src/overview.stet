// What the list keeps about each message. It's worked out once, when the files are loaded.
import ./catalog { Catalog }
import ./comparison { Audience, Comparison }
import ./filling { Span }
import ./problems { Kind }

pub data Entry {
  key: Text,
  kinds: List<List<Kind>>,     // Each language's kinds of problem, the worst first.
  previews: List<List<Span>>,  // Each language's words for one sample.
}

pub fn entries(audience: Audience) -> List<Entry> {
  audience.catalog.keys().map(key => entry_of(audience.catalog, audience.compare(key)))
}

fn entry_of(catalog: Catalog, compared: Comparison) -> Entry {
  // The first samples tend to be special cases, such as none or one.
  typical = compared.samples[compared.samples.size / 2]
  Entry {
    key: compared.key,
    kinds: compared.versions.map(version => version.kinds()),
    previews: List.filled_by(compared.versions.size, id => compared.fill(catalog, id, typical)),
  }
}
