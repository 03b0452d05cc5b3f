import ./comparison { Audience }
import ./fixtures { catalog_of }

fn keys_for(filter: Filter) -> Text {
  entries = overview.entries(Audience(catalog_of([
    `nb hjem.hei=Hei, {navn}`,
    "nb hjem.send=Send\n" + `{@ting}`,
    `nb hjemme.dager={n, plural, one {Én dag} other {# dager}}`,
    "nb ting=søknaden",
    "en hjem.hei=Hello",
    `en hjem.send=Post {@ting}`,
    `en hjemme.dager={n, plural, one {A day} other {# days}}`,
  ])))
  filter.apply(entries).map(at => entries[at].key[..]).join(" ")
}

test "with no filter, everything is listed" {
  expect keys_for(Filter {}) == "hjem.hei hjem.send hjemme.dager ting"
}

test "a screen is all of a key's first part" {
  expect keys_for(Filter { screen: "hjem" }) == "hjem.hei hjem.send"
  expect keys_for(Filter { screen: "" }) == "ting"
}

test "wording is found in any language and branch, across includes, in any case" {
  expect keys_for(Filter { wording: each("a day", "EN DAG", " dager ") }) == "hjemme.dager"
  expect keys_for(Filter { wording: "send SØKNADEN" }) == "hjem.send"
}

test "keys and placeholders are found, but a message's syntax isn't" {
  expect keys_for(Filter { wording: each("m.hei", `{navn}`) }) == "hjem.hei"
  expect keys_for(Filter { wording: each("plural", "other") }) == ""
}

test "problems may be of any kind or of one, in any language or in one" {
  expect keys_for(Filter { problem: :any_problem }) == "hjem.hei hjem.send ting"
  expect keys_for(Filter { problem: :only(:mixed), language: each(none, some(1)) }) == "hjem.send"
  expect keys_for(Filter { problem: :any_problem, language: 0 }) == ""
}

test "every part has to match" {
  expect keys_for(Filter { screen: "hjem", wording: "søknaden", problem: :any_problem })
    == "hjem.send"
}

// Returns the keys that a search lists, in a catalog of these lines.
fn search(lines: [Str], wording: Str) -> Text {
  entries = overview.entries(Audience(catalog_of(lines)))
  Filter { wording }.apply(entries).map(at => entries[at].key[..]).join(" ")
}

test "two choices on the same number are found only as they go together" {
  lines = [
    `nb a={n, plural, one {Én dag} other {# dager}} {n, plural, one {er igjen} other {gjenstår}}`,
  ]
  expect search(lines, each("en dag er igjen", "2 dager gjenstår")) == "a"
  expect search(lines, each("dager er igjen", "dag gjenstår")) == ""
}

test "branches combine across includes and fallbacks" {
  lines = [
    `nb a={@hvem} har {@barn}`,
    `nb hvem={k, select, m {Han} other {Hun}}`,
    `nb barn={n, plural, one {ett barn} other {flere barn}}`,
    `en hvem={k, select, m {He} other {They}}`,
  ]
  typed = each("han har flere barn", "hun har ett barn", "he har flere barn", "they har ett barn")
  expect search(lines, typed) == "a"
}

test "sixty choices in a row combine freely, and still have two rows of samples" {
  choices = List.filled_by(60, i => "\{s{i}, select, x \{ja{i}} other \{nei{i}}}")
  line = "nb a={choices.join(" ")}"
  expect Audience(catalog_of([line])).compare("a").samples.size == 2
  expect search([line], "ja7 nei8 ja9") == "a"
  expect search([line], "ja7 ja9") == ""
}
