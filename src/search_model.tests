// Checks searches of random catalogs against a slow model, which writes out every reader's text
// for every combination of values. There are few words and names, so that they often repeat.
import random
import ./catalog { Catalog }
import ./comparison { Comparison }
import ./filling
import ./filters { Filter }
import ./model { Node, World, audience_of, label_for, tags }
import ./overview

// The value of each name that a choice may look at. No select has a branch for "other".
type Values = Map<Text, Text>

const key_count = 3
const selects: List<Text> = ["s", "t", "u"]
const phrases: List<Text> = ["a", "b ", " É", " ", "A  b", "\ne\u{a0}", "ab", "1", "a b ".repeat(9)]

// These go every way that a plural can in the model's languages.
const numbers: List<Text> = ["0", "1", "2", "3", "5", "21", "1.5"]

fn random_nodes(edit rng: random.Rng, key: Int, depth: Int) -> List<Node> {
  count = rng.below(if depth == 0 { 7 } else { 3 })
  List.filled_by(count, _ => match rng.below(if depth < 2 { 10 } else { 6 }) {
    0 => :value(["n", "n", "s", "navn"][rng.below(4)])
    1 if key + 1 < key_count => :include(key + 1)
    6 => random_choice(edit rng, "n", ["=0", "=2", "one", "few", "many"], key, depth)
    7..=9 => random_choice(edit rng, selects[rng.below(selects.size)], ["x", "y"], key, depth)
    else => :words(phrases[rng.below(phrases.size)])
  })
}

fn random_choice(edit rng: random.Rng, name: Str, labels: [Str], key: Int, depth: Int) -> Node {
  var branches = Map<Text, List<Node>>()
  branches["other"] = random_nodes(edit rng, key, depth + 1)
  for label in labels {
    if rng.below(2) == 0 { branches[label] = random_nodes(edit rng, key, depth + 1) }
  }

  :choice(name, branches)
}

fn random_world(edit rng: random.Rng) -> World {
  var world = List.filled(tags.size, Map<Int, List<Node>>())
  for language in 0..tags.size {
    for key in 0..key_count {
      if language == 0 or rng.below(2) > 0 { world[language][key] = random_nodes(edit rng, key, 0) }
    }
  }

  world
}

fn all_values() -> List<Values> {
  var all = numbers.map(n => Values.of_pairs([("n", n)]))
  for name in selects {
    all = all.flat_map(values => ["x", "y", "other"].map(word => {
      var more = copy values
      more[name] = word
      more
    }))
  }

  all
}

// What the open message shows: the values above its rows, and the stand-ins that are in them.
type Shown { values: Set<(Text, Text)> = Set(), stand_ins: Map<Text, Text> = Map() }

fn shown_by(compared: Comparison, catalog: Catalog) -> Shown {
  var shown = Shown {}
  for sample in compared.samples {
    for name, value in sample { shown.values.add((name, value.text())) }
    for reader in 0..tags.size {
      row = filling.plain_text(compared.fill(catalog, reader, sample))
      for at, name in compared.names {
        person = ["Kari", "Ola", "Amina", "Piotr", "Máret"][at]
        if row.contains(person) { shown.stand_ins[name] = person }
      }
    }
  }

  shown
}

// A value that isn't a sample is printed as "?", which is never typed.
fn Shown.printed(self, name: Str, value: Str?) -> Text {
  is_chosen_by = @values.any(((other, _)) => other == name)
  if is_chosen_by and value is some(text) and text != "other" {
    return if @values.has((copy name, copy text)) { text.replace(".", ",") } else { "?" }
  }

  @stand_ins.get(name) else "?"
}

data Writer { world: read World, shown: read Shown, reader: Int, values: read Values }

fn Writer.message(self, key: Int) -> Text {
  var language = @reader
  while not @world[language].has(key) { language -= 1 }
  @nodes(@world[language].get(key) else panic("it has the key"), language)
}

fn Writer.nodes(self, nodes: [Node], language: Int) -> Text {
  nodes
    .map(node => match node {
      :words(words) => "{words}"
      :value(name) => @shown.printed(name, @values.get(name))
      :include(key) => @message(key)
      :choice(name, branches) => {
        label = label_for(language, branches, @values.get(name) else panic("it has a value"))
        @nodes(branches.get(label) else panic("it has the label"), language)
      }
    })
    .join("")
}

fn plain(text: Str) -> Text {
  letters = text.replace("É", "e").replace("á", "a").lower_ascii()
  letters.replace("\u{a0}", " ").words().list().join(" ")
}

// Returns a stretch of a text, or one that starts in one text and ends in another. The second
// kind is often just a branch away from what a reader gets.
fn random_search(edit rng: random.Rng, texts: [Text]) -> Text {
  (first, second) = (texts[rng.below(texts.size)], texts[rng.below(texts.size)])
  cut = rng.below(first.size + 1)
  joined = match rng.below(4) {
    0 => copy first
    1 => first + second
    2 => first[..cut] + second.last_bytes(first.size - cut)
    else => first[..cut] + second[min(cut, second.size)..]
  }

  start = rng.below(joined.size + 1)
  stretch = joined[start..start + rng.below(joined.size - start + 1)]
  stretch.replace("?", ["1", "21", "1,5", "kari", "y", ""][rng.below(6)])
}

test "a search lists a message exactly when some reader can get the words" (seed: u32) {
  set_time_limit(120s)
  var rng = random.new(seed)
  world = random_world(edit rng)
  audience = audience_of(world)
  compared = audience.compare("0")
  shown = shown_by(compared, audience.catalog)

  var written = Set<Text>()
  for values in all_values() {
    for reader in 0..tags.size {
      written.add(Writer { world, shown, reader, values }.message(0))
    }
  }

  texts = written.map(text => plain(text))
  findable = texts + [compared.key] + compared.names.map(name => "\{{name}}")
  entries = overview.entries(audience)
  for _ in 0..100 {
    wording = random_search(edit rng, texts)
    is_listed = Filter { wording }.apply(entries[..1]) == [0]
    expect is_listed == findable.any(text => text.contains(plain(wording)))
  }
}
