// Checks searches of random catalogs against a slow model, which writes out every reader's text
// for every combination of values. There are few words and names, so that they often repeat.
import random { Rng }
import ./comparison { Comparison }
import ./filters { Filter }
import ./fixtures { plain_text }
import ./grid { Grid }
import ./overview
import ./worlds { Node, Placeholder, Values, World, random_choice, random_include, random_value }

const phrases: List<Text> = ["a", "b ", " É", " ", "A  b", "\ne\u{a0}", "ab", "1", "a b ".repeat(9)]

// Some of these make markup together, or would if nothing came between them.
const markup_bits: List<Text> = ["<b>", "</b>", "<A1>", "<", "</", ">", "b>", "<É>", "<1>"]
  + ["<br>", "<br/>", "<br />", "</br>", "<br", "/>"]

// These only say where a line may break, and a reader doesn't see them.
const invisibles: List<Text> = ["\u{ad}", "\u{200b}", "\u{2060}", "\u{feff}"]

fn with_invisibles(edit rng: Rng, text: Str) -> Text {
  var sprinkled = ""
  for letter in text.char_list().map(char => "{char}") + [""] {
    if rng.below(12) == 0 { sprinkled.add(invisibles[rng.below(invisibles.size)]) }
    sprinkled.add(letter)
  }

  sprinkled
}

fn random_nodes(edit rng: Rng, key: Int, depth: Int) -> List<Node> {
  count = rng.below(if depth == 0 { 7 } else { 3 })
  nodes = List.filled_by(count, _ => match rng.below(if depth < 2 { 13 } else { 8 }) {
    0 => random_value(edit rng, ["n", "n", "m", "s", "navn", "sum", "dato"])
    1 => random_include(edit rng, key)
    2 | 3 => :words(markup_bits[rng.below(markup_bits.size)])
    8..=12 => random_choice(edit rng, ["n", "m", "s", "t", "u"][rng.below(5)], (edit inner) => {
      random_nodes(edit inner, key, depth + 1)
    })
    else => {
      phrase = phrases[rng.below(phrases.size)]
      :words(with_invisibles(edit rng, phrase))
    }
  })

  // Words that follow each other are one stretch of the message's text.
  var joined = List<Node>()
  for node in nodes {
    if node is :words(words) and joined.last() is some(:words(earlier)) {
      joined[joined.size - 1] = :words(earlier + words)
    } else {
      joined.push(node)
    }
  }

  joined
}

fn is_markup(text: Str) -> Bool {
  inside = text.strip_prefix("<")?.strip_suffix(">") else return false
  name = inside.trim_prefix("/").lower_ascii()
  name.get(0) is some('a'..='z') and name.bytes.all(byte => byte is 'a'..='z' | '0'..='9')
}

fn without_markup(text: Str) -> Text {
  if text.is_empty() { return "" }
  for end in 1..=text.size {
    start = text.slice(0, end) else continue
    if start is "<br>" | "<br/>" | "<br />" { return " " + without_markup(text[end..]) }
    if is_markup(start) { return without_markup(text[end..]) }
  }

  first = text.first_chars(1)
  first + without_markup(text[first.size..])
}

const people: List<Text> = ["Kari", "Ola", "Amina", "Piotr", "Máret", "Yusuf", "Olena", "Linh"]

// `position` is the placeholder's among all of the message's, and `formats` has all that any
// version gives it. The first that can share a value with its own decides.
fn guess(placeholder: Placeholder, position: Int, formats: [Text], tag: Str) -> Text {
  first = formats.first_where(it => it.starts_with(placeholder.format.cut(',').0)) else ""
  match (first[..], placeholder.name[..]) {
    ("date", _) | ("", "dato") => "0{position + 1}.03.2027"
    ("time", _) => "{(9 + position).zero_pad(2)}:30"
    ("number, percent", _) => formatted(placeholder, "0.6{position}", tag)
    ("number" | "number, currency", _) | ("", "sum") =>
      formatted(placeholder, "{12 + position}450", tag)
    else => people[position]
  }
}

fn grouped(number: Int, tag: Str) -> Text {
  number.with_commas().replace(",", if tag == "en" { "," } else { "\u{a0}" })
}

fn formatted(placeholder: Placeholder, value: Str, tag: Str) -> Text {
  number = value.to_float() else return value
  if placeholder.format == "number, percent" {
    percent = (number * 100).round().to_int() else panic("the values are small")
    return "{grouped(percent, tag)}\u{a0}%"
  }

  digits = match value.to_int() {
    some(whole) => grouped(whole - placeholder.offset, tag)
    none => "{number - F64(placeholder.offset)}".replace(".", if tag == "en" { "." } else { "," })
  }

  if placeholder.format == "number, currency" { "{digits}\u{a0}kr" } else { digits }
}

// An open message: its placeholders, the values above its rows, and the guesses that are in them.
data Shown {
  world: read World,
  names: List<Text>,
  values: Set<(Text, Text)> = Set(),
  formats: Map<Text, List<Text>> = Map(),
}

fn Shown.new(world: World, compared: Comparison) -> Shown {
  from world

  var shown = Shown { world, names: compared.names }
  for reader in 0..world.languages.size {
    for sight in world.see(reader, none) {
      :value(_, Placeholder { name, format, .. }) = sight else continue
      if format != "" { shown.formats.get_or_insert(name, []).push(format) }
    }
  }

  for values in compared.samples.map(sample => world.values_of(sample)) {
    for name, value in values {
      if value != "other" { shown.values.add((name, value)) }
    }

    for reader in 0..world.languages.size {
      for sight in world.see(reader, values) {
        :value(_, Placeholder { name, .. }) = sight else continue
        shown.values.add((name, values.get(name) else "other"))
      }
    }
  }

  shown
}

// A value that the open message doesn't show is printed as "?", which is never typed.
fn Shown.printed(self, placeholder: Placeholder, value: Str, tag: Str) -> Text {
  if @world.team_values.get(placeholder.name) is some(given) and given.spelling == value {
    is_counted = placeholder.offset > 0 and value.parse_digits(10) is not none
    if given.is_text and not is_counted { return value }
    return formatted(placeholder, value, tag)
  }

  if not @values.has((copy placeholder.name, copy value)) { return "?" }
  if value != "other" { return formatted(placeholder, value, tag) }
  position = @names.find(placeholder.name) else panic("it's among them")
  guess(placeholder, position, @formats.get(placeholder.name) else [], tag)
}

fn Shown.written(self, reader: Int, values: Values, keeps_markup: Bool = true) -> Text {
  parts = @world.see(reader, values).map(sight => match sight {
    :words(_, words) => if keeps_markup { "{words}" } else { without_markup(words) }
    :value(id, placeholder) => {
      given = @world.team_values.get(placeholder.name)?.spelling
      value = values.get(placeholder.name) else given else "other"
      @printed(placeholder, value, @world.languages[id].tag)
    }
    :gap(gap) => gap.marking()
    :choice(_, _, _) => ""
  })

  parts.join("")
}

fn plain(text: Str) -> Text {
  var letters = text.replace("É", "e").replace("á", "a").lower_ascii()
  for invisible in invisibles { letters = letters.replace(invisible, "") }
  letters.replace("\u{a0}", " ").words().list().join(" ")
}

// Returns a stretch of a text, or one that starts in one text and ends in another. The second
// kind is often just a branch away from what a reader gets.
fn random_search(edit rng: Rng, texts: [Text]) -> Text {
  first = texts[rng.below(texts.size)].char_list()
  second = texts[rng.below(texts.size)].char_list()
  cut = rng.below(first.size + 1)
  joined = match rng.below(4) {
    0 => copy first
    1 => first + second
    2 => first[..cut] + second.last_items(first.size - cut)
    else => first[..cut] + second[min(cut, second.size)..]
  }

  start = rng.below(joined.size + 1)
  stretch = joined[start..start + rng.below(joined.size - start + 1)]
  stretch
    .map(char => "{char}")
    .join("")
    .replace("?", ["1", "21", "1,5", "kari", "y", "", "-1", "2 kr"][rng.below(8)])
}

fn random_world(edit rng: Rng) -> World {
  var world = worlds.random_world(edit rng, (edit inner, key) => random_nodes(edit inner, key, 0))
  if each(false, true) { world.add_team_values(edit rng) }
  world
}

test "a row has the text that the model writes, with its numbers and dates" (seed: u32) {
  set_time_limit(120s)
  var rng = random.new(seed)
  world = random_world(edit rng)
  audience = world.audience()
  compared = audience.compare("0")
  shown = Shown(world, compared)
  for sample in compared.samples {
    for reader in 0..world.languages.size {
      row = plain_text(Grid { catalog: audience.catalog, compared }.cell(reader, sample))
      expect row == shown.written(reader, world.values_of(sample))
    }
  }
}

test "the list's wording has the team's values, and its old ones for other names" (seed: u32) {
  set_time_limit(120s)
  var rng = random.new(seed)
  world = random_world(edit rng)
  audience = world.audience()
  before = World { languages: world.languages }
  var values = before.values_of(before.audience().compare("0").typical)
  for name, given in world.team_values { values[name] = given.spelling }

  shown = Shown(world, audience.compare("0"))
  for reader, preview in overview.entries(audience)[0].previews.value {
    expect plain_text(preview) == shown.written(reader, values)
  }
}

test "a search lists a message exactly when some reader can get the words" (seed: u32) {
  set_time_limit(120s)
  var rng = random.new(seed)
  world = random_world(edit rng)
  audience = world.audience()
  compared = audience.compare("0")
  shown = Shown(world, compared)

  var written = Set<Text>()
  for values in world.all_values(shown.values) {
    for reader in 0..world.languages.size {
      for keeps_markup in [true, false] { written.add(shown.written(reader, values, keeps_markup)) }
    }
  }

  texts = written.map(text => plain(text))
  findable = texts + [compared.key] + compared.names.map(name => "\{{name}}")
  entries = overview.entries(audience).filter(entry => entry.key == "0")
  for _ in 0..100 {
    words = random_search(edit rng, texts)
    wording = with_invisibles(edit rng, words)
    is_listed = Filter { wording }.apply(entries) == [0]
    expect is_listed == findable.any(text => text.contains(plain(wording)))
  }
}
