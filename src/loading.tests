import system { FakeDisk }

with Fs, Disk, FileInfo, FileControl = FakeDisk.new()

fn loaded(files: [(Str, Str)]) -> Catalog {
  for (name, contents) in files { Fs.files["texts/{name}"] = copy contents.bytes }
  load("texts")
}

fn refusal(files: [(Str, Str)]) -> Text {
  _ = loaded(files) catch LoadError(e) { return e.message }
  "none"
}

// Each language, followed by its fallbacks.
fn orders(catalog: Catalog) -> List<Text> {
  catalog.languages.map(it => it.tag + it.fallbacks.map(id => " {catalog.tag(id)}").join(""))
}

test "keys may be flat or nested, null is absent, and empty text is kept" {
  catalog = loaded([("nb.json", `{"a.b": "x", "a": {"c": {"d": ""}, "e": null}}`)])
  expect catalog.keys() == ["a.b", "a.c.d"] and catalog.find(0, "a.c.d")?.message == :parsed([])
}

test "a byte-order mark is skipped" {
  expect loaded([("nb.json", "\u{feff}" + `{"a": "x"}`)]).keys() == ["a"]
}

test "with no setup, Bokmål is the source, and other files are left alone" {
  catalog =
    loaded([("en.json", `{}`), ("en-GB.json", `{}`), ("nb.json", `{}`), ("package.json", "?")])
  expect orders(catalog) == ["nb", "en nb", "en-GB en nb"]
}

test "languages.json sets the source and the fallbacks" {
  setup = `{"source": "en", "fallbacks": {"nn": ["nb"]}}`
  catalog =
    loaded([("en.json", `{}`), ("nb.json", `{}`), ("nn.json", `{}`), ("languages.json", setup)])
  expect orders(catalog) == ["en", "nb en", "nn nb en"]
}

test "fallbacks keep the order that they're named in, and an empty list isn't filled in" {
  setup = `{"fallbacks": {"uk": ["pl", "en"], "en-GB": []}}`
  files = ["nb.json", "en.json", "en-GB.json", "pl.json", "uk.json"].map(name => (name, `{}`))
  expect orders(loaded(files + [("languages.json", setup)]))
    == ["nb", "en nb", "en-GB nb", "pl nb", "uk pl en nb"]
}

test "a region falls back to its own script first, and case makes no difference" {
  files = ["nb.json", "sr.json", "sr-Latn.json", "sr-Latn-RS.json", "EN.json", "EN-GB.json"]
  found = orders(loaded(files.map(name => (name, `{}`))))
  expect found.has("sr-Latn-RS sr-Latn sr nb") and found.has("EN-GB EN nb")
}

// How one of a family's files is named, if it has one.
type Spelling = absent | usual | lower | upper | underscored

test "a language tries each more general one, from the nearest, and no other" (
  spellings: [Spelling; 4],
) {
  var family = List<Text>()
  for at, tag in ["zh-Hant-HK-x1", "zh-Hant-HK", "zh-Hant", "zh"] {
    match spellings[at] {
      :absent => {}
      :usual => family.push(tag)
      :lower => family.push(tag.lower_ascii())
      :upper => family.push(tag.upper_ascii())
      :underscored => family.push(tag.replace("-", "_"))
    }
  }

  names = (family + ["nb", "zh-Han", "zh-Hans", "zh-Hant-TW"]).map(tag => "{tag}.json")
  found = orders(loaded(names.map(name => (name[..], `{}`))))
  for at in 0..family.size { expect found.has("{family[at..].join(" ")} nb") }
}

test "a mistake in a file is refused, with where it is" {
  (name, contents, message) = each(
    ("en.json", "\{\n\"a\": }", "en.json, line 2: "),
    ("en.json", `{"a": {"b": 5}}`, "en.json: a.b must be a string"),
    ("en.json", `{"a.b": "", "a": {"b": ""}}`, "en.json: a.b is given twice"),
    ("en.json", `{"a": "", "a": ""}`, "en.json: a is given twice"),
    ("en.json", `{"a": {"b": ""}, "a": {"c": ""}}`, "en.json: a is given twice"),
    ("en.json", "[]", "en.json: "),
    ("languages.json", `{"fallback": {}}`, "languages.json"),
    ("languages.json", `{"source": "sv"}`, "languages.json names sv, but there's no sv.json"),
    ("languages.json", `{"fallbacks": {"sv": []}}`, "languages.json names sv"),
    ("languages.json", `{"fallbacks": {"nb": ["sv"]}}`, "languages.json names sv"),
  )
  expect refusal([("nb.json", `{}`), (name, contents)]).first_bytes(message.size) == message
}

test "a folder with no messages is refused" {
  expect refusal([("README.md", "")]) == "the folder has no message files, such as nb.json"
}
