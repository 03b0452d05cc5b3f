// Sums up the texts that a reader's problems are judged on, to tell later whether they've changed.
// Teams have these digests saved, so any change to how they're made would reopen their problems.
import codec
import sha256 { Sha256 }
import ./catalog { Catalog, Found, LanguageId }
import ./comparison { Comparison }
import ./syntax

// The number of hex digits in a digest.
pub const size = 32

// Covers the reader's version and the original.
pub fn of(catalog: Catalog, compared: Comparison, reader: LanguageId) -> Text {
  var hash = Sha256.new()
  add_version(edit hash, catalog, reader, compared.key)
  if compared.original is some(original) { add_version(edit hash, catalog, original, compared.key) }
  codec.hex(hash.digest()[..size / 2])
}

// Adds a message and all that it leads to, each just once, and so even past a loop or a size limit.
// The keys after the first can be told from the texts.
fn add_version(edit hash: Sha256, catalog: Catalog, reader: LanguageId, key: Str) {
  var seen = Set.of([copy key]), waiting: List<Text> = [key]
  while waiting.pop() is some(next) {
    Found { language, message } = catalog.find(reader, next) else {
      hash.add("missing\n")
      continue
    }

    text = catalog.written(reader, next) else panic("it was found")
    hash.add("{catalog.tag(language)} {text.size} {text}\n")
    :parsed(parts) = message else continue
    for included in syntax.includes(parts) {
      if seen.add(included) { waiting.push(included) }
    }
  }
}
