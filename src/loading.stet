// Reads a folder that has a JSON file for each language, and perhaps languages.json.
import io
import json { Json }
import scan
import ./catalog { Catalog, LanguageId, Translation }
import ./language_tags { is_tag, lineage }
import ./values { Value }

const setup_file = "languages.json"

// Unless languages.json names the source, it's the first of these that has a file.
const usual_sources: List<Text> = ["nb", "no", "en"]

const max_team_number = 999_999_999

data Setup is Json {
  source: Text? = none,
  fallbacks: Map<Text, List<Text>> = Map(),
  samples: Map<Text, json.Tree> = Map(),
}

pub data LoadError { message: Text }

pub fn load(folder: Path) -> Catalog {
  var files = Map<Text, Text>()
  for name in io.list_names(folder) {
    if name == setup_file or tag_of(name) is not none {
      files[name] = io.read_text("{folder}/{name}")
    }
  }

  catalog_from(files)
}

// Returns the language of a file with a name such as nb.json or en-GB.json.
fn tag_of(file: Str) -> Str? {
  tag = try file.strip_suffix(".json")
  if is_tag(tag) { tag } else { none }
}

fn catalog_from(files: Map<Text, Text>) -> Catalog {
  var setup = Setup {}, texts = Map<Text, Map<Text, Text>>()
  for name, contents in files {
    {
      match tag_of(name) {
        some(tag) => texts[tag] = texts_of(contents)
        none => setup = json.decode_strict<Setup>(contents)
      }
    } catch e {
      fail json_error(name, contents, e)
    }
  }

  tags = source_first(texts.keys(), setup)
  for tag, _ in setup.fallbacks { _ = id_of(tags, tag) }
  translations = tags.map(tag => Translation {
    tag,
    texts: texts.get(tag) else panic("the tags are its keys"),
    fallbacks: fallbacks_of(tags, tag, setup),
  })

  team_values = setup.samples.map((name, value) => (copy name, team_value(name, value.root())))
  Catalog(translations, Map.of_pairs(team_values))
}

fn team_value(name: Str, value: json.Node) -> Value {
  if value.as_text() is some(text) and not text.is_empty() { return :word(text) }

  number = value.decimal(0, max_team_number, places: 0) catch _ {
    wanted = "a text that isn't empty, or a whole number from 0 to {max_team_number.with_commas()}"
    fail LoadError { message: "{setup_file}: the sample for {name} must be {wanted}" }
  }

  :number(number)
}

// The error's own text is meant for logs, and hides the key.
fn json_error(file: Str, contents: Str, error: json.Error) -> LoadError {
  line = error.offset.map(offset => ", line {scan.position(contents, offset).line}") else ""
  subject = if error.path.is_empty() { "" } else { "{error.path} " }
  LoadError { message: "{file}{line}: {subject}{error.reason}" }
}

fn texts_of(contents: Str) -> Map<Text, Text> {
  // A repeated name is refused by `add_texts`, which can say which one it is.
  document = json.parse_with(contents, json.Options { allow_duplicates: true })
  var texts = Map<Text, Text>()
  add_texts(document.root(), "", edit texts)
  texts
}

// Nested objects give keys with dots in them. A null is a message that's absent.
fn add_texts(object: json.Node, prefix: Str, edit texts: Map<Text, Text>) {
  var names = Set<Text>()
  for member in object.entries() {
    if not names.add(member.name) { fail member.value.error("is given twice") }

    key = "{prefix}{member.name}"
    match member.value.value() {
      :null => {}
      :object(_) => add_texts(member.value, "{key}.", edit texts)
      _ if texts.has(key) => fail member.value.error("is given twice")
      else => texts[key] = member.value.text()
    }
  }
}

fn source_first(tags: [Text], setup: Setup) -> List<Text> {
  if tags.is_empty() {
    fail LoadError { message: "the folder has no message files, such as nb.json" }
  }

  usual = usual_sources.flat_map(code => {
    tags.filter(tag => language_tags.code_of(tag) == code).sorted_by(tag => tag.size)
  })

  source = tags[id_of(tags, setup.source else usual.first() else tags[0])]
  tags.sorted_by(tag => (tag != source, tag[..]))
}

// A regional language such as en-GB falls back to en, unless it names its own fallbacks.
fn fallbacks_of(tags: [Text], tag: Str, setup: Setup) -> List<LanguageId> {
  if setup.fallbacks.get(tag) is some(named) { return named.map(other => id_of(tags, other)) }
  for general in lineage(tag)[1..] {
    if tags.find_where(other => lineage(other)[0] == general) is some(id) { return [id] }
  }

  []
}

fn id_of(tags: [Text], tag: Str) -> LanguageId {
  tags.find(tag)
    else fail LoadError { message: "{setup_file} names {tag}, but there's no {tag}.json" }
}
