// Checks searches of random catalogs against a slow model, which writes out every reader's text
// for every combination of values. There are few words and names, so that they often repeat.
import random { Rng }
import ./catalog { Catalog }
import ./comparison { Comparison }
import ./filling
import ./filters { Filter }
import ./overview
import ./worlds { Node, Values, World, random_choice, random_include, random_world }

const phrases: List<Text> = ["a", "b ", " É", " ", "A  b", "\ne\u{a0}", "ab", "1", "a b ".repeat(9)]

fn random_nodes(edit rng: Rng, key: Int, depth: Int) -> List<Node> {
  count = rng.below(if depth == 0 { 7 } else { 3 })
  List.filled_by(count, _ => match rng.below(if depth < 2 { 10 } else { 6 }) {
    0 => :value(["n", "n", "m", "s", "navn"][rng.below(5)])
    1 => random_include(edit rng, key)
    6..=9 => random_choice(edit rng, ["n", "m", "s", "t", "u"][rng.below(5)], (edit inner) => {
      random_nodes(edit inner, key, depth + 1)
    })
    else => :words(phrases[rng.below(phrases.size)])
  })
}

// What the open message shows: the values above its rows, and the stand-ins that are in them.
type Shown { values: Set<(Text, Text)> = Set(), stand_ins: Map<Text, Text> = Map() }

fn shown_by(compared: Comparison, catalog: Catalog) -> Shown {
  var shown = Shown {}
  for sample in compared.samples {
    for name, value in sample { shown.values.add((name, value.text())) }
    for reader in 0..compared.versions.size {
      row = filling.plain_text(compared.fill(catalog, reader, sample))
      for at, name in compared.names {
        person = ["Kari", "Ola", "Amina", "Piotr", "Máret", "Yusuf"][at]
        if row.contains(person) { shown.stand_ins[name] = person }
      }
    }
  }

  shown
}

// A value that isn't a sample is printed as "?", which is never typed.
fn Shown.printed(self, name: Str, value: Str?, tag: Str) -> Text {
  is_chosen_by = @values.any(((other, _)) => other == name)
  if is_chosen_by and value is some(text) and text != "other" {
    if not @values.has((copy name, copy text)) { return "?" }
    return if tag == "en" { text } else { text.replace(".", ",") }
  }

  @stand_ins.get(name) else "?"
}

fn Shown.written(self, world: World, reader: Int, values: Values) -> Text {
  world.see(reader, values)
    .map(sight => match sight {
      :words(_, words) => "{words}"
      :value(language, name) => @printed(name, values.get(name), world.languages[language].tag)
      :gap(gap) => gap.marking()
      :choice(_, _, _) => ""
    })
    .join("")
}

fn plain(text: Str) -> Text {
  letters = text.replace("É", "e").replace("á", "a").lower_ascii()
  letters.replace("\u{a0}", " ").words().list().join(" ")
}

// Returns a stretch of a text, or one that starts in one text and ends in another. The second
// kind is often just a branch away from what a reader gets.
fn random_search(edit rng: Rng, texts: [Text]) -> Text {
  first = texts[rng.below(texts.size)].char_list()
  second = texts[rng.below(texts.size)].char_list()
  cut = rng.below(first.size + 1)
  joined = match rng.below(4) {
    0 => copy first
    1 => first + second
    2 => first[..cut] + second.last_items(first.size - cut)
    else => first[..cut] + second[min(cut, second.size)..]
  }

  start = rng.below(joined.size + 1)
  stretch = joined[start..start + rng.below(joined.size - start + 1)]
  stretch
    .map(char => "{char}")
    .join("")
    .replace("?", ["1", "21", "1,5", "kari", "y", ""][rng.below(6)])
}

test "a search lists a message exactly when some reader can get the words" (seed: u32) {
  set_time_limit(120s)
  var rng = random.new(seed)
  world = random_world(edit rng, (edit inner, key) => random_nodes(edit inner, key, 0))
  audience = world.audience()
  compared = audience.compare("0")
  shown = shown_by(compared, audience.catalog)

  var written = Set<Text>()
  for values in world.all_values(shown.values) {
    for reader in 0..world.languages.size { written.add(shown.written(world, reader, values)) }
  }

  texts = written.map(text => plain(text))
  findable = texts + [compared.key] + compared.names.map(name => "\{{name}}")
  entries = overview.entries(audience).filter(entry => entry.key == "0")
  for _ in 0..100 {
    wording = random_search(edit rng, texts)
    is_listed = Filter { wording }.apply(entries) == [0]
    expect is_listed == findable.any(text => text.contains(plain(wording)))
  }
}
