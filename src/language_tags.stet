// The tags that name languages, such as "nb" and "sr-Latn-RS", and how each writes numbers. In this
// program's names, a tag is always one of these.

pub fn is_tag(tag: Str) -> Bool {
  code = code_of(tag)
  2 <= code.size <= 3
    and code.bytes.all(byte => byte.is_letter())
    and tag.bytes.all(byte => byte.is_letter() or byte is '0'..='9' | '-' | '_')
}

// Returns a tag without its region or script, such as "en" for "en-GB".
pub fn code_of(tag: Str) -> Text { tag.cut('-').0.cut('_').0.lower_ascii() }

// Returns a tag in its plainest spelling, and then each more general one. For "sr_Latn_RS", those
// are "sr-latn-rs", "sr-latn" and "sr".
pub fn lineage(tag: Str) -> List<Text> {
  plain = tag.lower_ascii().replace("_", "-")
  parts = plain.split('-').list()
  List.filled_by(parts.size, dropped => parts[..parts.size - dropped].join("-"))
}

// The marks that go between thousands, and before a fraction. Each pair is named after one of the
// languages that use it.
pub table Separators | thousands: Str | decimal: Str {
  norwegian          | "\u{a0}"       | ","
  english            | ","            | "."
  german             | "."            | ","
}

// An unknown language has Norwegian's.
pub fn separators(tag: Str) -> Separators {
  lineage(tag).filter_map(name => own_separators(name)).first() else :norwegian
}

table own_separators(name: Str) -> Separators? {
  "en" or "so" or "sw" or "am" or "ti" or "ar" or "fa" or "ckb" => :english
  "ur" or "hi" or "pa" or "ta" or "th" or "zh" or "ja" or "ko" => :english
  "prs" or "he" or "om" or "bn" or "ne" or "my" or "fil" or "tl" => :english
  "da" or "de" or "nl" or "is" or "es" or "it" or "pt" or "ro" or "el" => :german
  "hr" or "bs" or "sr" or "tr" or "ku" or "ps" or "vi" or "id" => :german
  "sl" or "mk" or "kmr" => :german
  "pt-pt"               => :norwegian
  else                  => none
}
