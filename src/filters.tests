import ./comparison { Audience }
import ./fixtures { catalog_of }

fn keys_for(filter: Filter) -> Text {
  entries = overview.entries(Audience(catalog_of([
    `nb hjem.hei=Hei, {navn}`,
    "nb hjem.send=Send\n" + `{@ting}`,
    `nb hjemme.dager={n, plural, one {Én dag} other {# dager}}`,
    "nb ting=søknaden",
    "en hjem.hei=Hello",
    `en hjem.send=Post {@ting}`,
    `en hjemme.dager={n, plural, one {A day} other {# days}}`,
  ])))
  filter.apply(entries).map(at => entries[at].key[..]).join(" ")
}

test "with no filter, everything is listed" {
  expect keys_for(Filter {}) == "hjem.hei hjem.send hjemme.dager ting"
}

test "a screen is all of a key's first part" {
  expect keys_for(Filter { screen: "hjem" }) == "hjem.hei hjem.send"
  expect keys_for(Filter { screen: "" }) == "ting"
}

test "wording is found in any language and branch, across includes, in any case" {
  expect keys_for(Filter { wording: each("a day", "EN DAG", " dager ") }) == "hjemme.dager"
  expect keys_for(Filter { wording: "send SØKNADEN" }) == "hjem.send"
}

test "keys and placeholders are found, but a message's syntax isn't" {
  expect keys_for(Filter { wording: each("m.hei", `{navn}`) }) == "hjem.hei"
  expect keys_for(Filter { wording: each("plural", "other") }) == ""
}

test "problems may be of any kind or of one, in any language or in one" {
  expect keys_for(Filter { problem: :any_problem }) == "hjem.hei hjem.send ting"
  expect keys_for(Filter { problem: :only(:mixed), language: each(none, some(1)) }) == "hjem.send"
  expect keys_for(Filter { problem: :any_problem, language: 0 }) == ""
}

test "every part has to match" {
  expect keys_for(Filter { screen: "hjem", wording: "søknaden", problem: :any_problem })
    == "hjem.send"
}
