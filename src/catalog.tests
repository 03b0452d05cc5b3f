import ./fixtures { catalog_of }

fn with_fallbacks(lists: [List<LanguageId>]) -> List<List<LanguageId>> {
  translations = lists.map(fallbacks => Translation { tag: "xx", texts: Map(), fallbacks })
  Catalog(translations).languages.map(language => language.fallbacks)
}

test "only an absent message falls back" {
  catalog = catalog_of(["nb a=Hei", "nb b=Ha det", "en a=Hello"])
  expect catalog.find(1, "a") == Found { language: 1, message: :parsed([:text("Hello")]) }
  expect catalog.find(1, "b") == Found { language: 0, message: :parsed([:text("Ha det")]) }
  expect catalog.find(1, "c") is none
}

test "empty, blank and broken texts don't fall back" {
  text = each("", " ", "\{")
  expect catalog_of(["nb a=Hei", "en a={text}"]).find(1, "a")
    == Found { language: 1, message: syntax.parse(text) }
}

test "the source doesn't borrow from a language that it doesn't name" {
  catalog = catalog_of(["nb b=Hei", "en a=Hello", "en b=Hi"])
  expect catalog.find(source, "a") is none and catalog.keys() == ["a", "b"]
}

test "named fallbacks come first, then theirs, and then the source" {
  expect with_fallbacks([[], [2, 3], [4], [], []])[1] == [2, 3, 4, 0]
}

test "languages that name each other are each tried once" {
  expect with_fallbacks([[1], [0, 1], []]) == [[1], [0], [0, 1]]
}
