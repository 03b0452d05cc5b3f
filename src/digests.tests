import ./comparison { Audience }
import ./fixtures { catalog_of }

// A later line replaces an earlier one for the same message.
fn english_digest(lines: [Str]) -> Text {
  audience = Audience(catalog_of(lines))
  of(audience.catalog, audience.compare("a"), audience.catalog.id_of("en") else panic("it has en"))
}

const base: List<Text> = [
  `nb a=Hei {@b}`,
  `nb b={s, select, x {{@c}} other {}}`,
  "nb c=du",
  "nb d=lånt",
  `en a=Hi {@d}{@e}{@f}`,
  `en f={@g}`,
  `en g={@f}`,
]

fn digest_after(line: Str) -> Text { english_digest(base.map(it => it[..]) + [line]) }

// This is the start of what sha256sum gives for "en 7 Hi {@b}\nmissing\nnb 3 Hei\n".
test "a digest is the one that earlier runs have saved" {
  expect english_digest(["nb a=Hei", `en a=Hi {@b}`]) == "19c45c081aec592c92aa1039c350e0c3"
}

test "a digest changes with either version's text, what it includes, or where that comes from" {
  line = each(
    `nb a=Hei {@ b}`,
    `en a=Hi  {@d}{@e}{@f}`,
    "nb c=dere",
    "nb d=låna",
    "en d=lånt",
    "en e=",
    `en g={@f}!`,
  )
  expect digest_after(line) != digest_after("en")
}

test "a digest doesn't change with other languages, or messages that neither version includes" {
  expect digest_after(each("pl a=Cześć", "pl d=x", "nb z=Ny", "en b=Own", "en c=you", "nb g=x"))
    == digest_after("en")
}

test "the original counts by the language that it comes from, wherever that is in the list" {
  expect english_digest(["nb", "da", "de a=Hallo", "en a=Hi"])
    == english_digest(["nb", "de a=Hallo", "en a=Hi"])
  expect english_digest(["nb", "da a=Hallo", "en a=Hi"])
    != english_digest(["nb", "de a=Hallo", "en a=Hi"])
}
