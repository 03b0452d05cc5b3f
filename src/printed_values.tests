// Reads the values back out of a row, as a designer would, and checks that the row agrees with
// itself. This knows nothing of how values are guessed, so it can't share a mistake in that.
import random { Rng }
import ./fixtures { catalog_of, texts_of }
import ./grid { Grid }
import ./values { Value }
import ./worlds { Node, Placeholder, World, random_choice, random_include, random_value }

// Some of these names suggest a kind of value, and one suggests two.
const names: List<Text> = ["x", "s", "n", "navn", "frist", "sum", "antall", "totalDays"]

fn random_nodes(edit rng: Rng, key: Int, depth: Int = 0) -> List<Node> {
  List.filled_by(rng.below(5), _ => match rng.below(if depth == 0 { 6 } else { 5 }) {
    0 => random_include(edit rng, key)
    5 => random_choice(edit rng, ["n", "s"][rng.below(2)], (edit inner) => {
      random_nodes(edit inner, key, 1)
    })
    else => random_value(edit rng, names)
  })
}

type Meaning = number(F64) | date(Text) | time(Text) | text(Text)

fn meaning_of(printed: Str, placeholder: Placeholder, tag: Str) -> Meaning {
  if printed.has(':') { return :time(printed) }
  if printed.count(".") == 2 { return :date(printed) }

  digits = printed.trim_suffix("kr").trim_suffix("%").replace("\u{a0}", "")
  number =
    digits.replace(",", if tag == "en" { "" } else { "." }).to_float() else return :text(printed)
  :number(if printed.ends_with("%") { number / 100 } else { number + F64(placeholder.offset) })
}

// Formats of the same type can share a value. It's empty where there's no format.
fn type_of(placeholder: Placeholder) -> Text {
  if placeholder.format == "#" { "number" } else { placeholder.format.cut(',').0 }
}

// Returns the placeholders that have a format, in every language and branch.
fn formatted_in(world: World) -> List<Placeholder> {
  sights = List.filled_by(world.languages.size, id => world.see(id, none)).flat_map(own => own)
  sights.filter_map(sight => match sight {
    :value(_, placeholder) if placeholder.format != "" => copy placeholder
    else => none
  })
}

test "in a row, a placeholder has one value wherever its formats can share one" (seed: u32) {
  set_time_limit(120s)
  var rng = random.new(seed)
  var world = worlds.random_world(edit rng, (edit inner, key) => random_nodes(edit inner, key))
  if each(false, true) { world.add_team_values(edit rng) }
  audience = world.audience()
  compared = audience.compare("0")
  grid = Grid { catalog: audience.catalog, compared }
  formatted = formatted_in(world)
  for sample in compared.samples + [compared.typical] {
    values = world.values_of(sample)
    var meanings = Map<(Text, Text), Meaning>()
    for reader in 0..world.languages.size {
      spans = grid.cell(reader, sample).filter(span => span.kind is :value)
      sights = world.see(reader, values).filter(sight => sight is :value(_, _))
      for at, sight in sights {
        :value(language, placeholder) = sight else panic("they were filtered")

        // No count is negative, so that's a team's text, which has no offset taken off it.
        meaning = if values.get(placeholder.name)?.starts_with("-") == true {
          Meaning.text(spans[at].text)
        } else {
          meaning_of(spans[at].text, placeholder, world.languages[language].tag)
        }

        expect meanings.get_or_insert((placeholder.name, type_of(placeholder)), meaning) == meaning
      }
    }

    for name in names {
      plain = meanings.get((copy name, "")) else continue
      first = formatted.first_where(placeholder => placeholder.name == name) else continue
      if meanings.get((copy name, type_of(first))) is some(meaning) { expect plain == meaning }
    }
  }
}

// Returns a choice whose branches each say their own label.
fn choice_of(name: Str, kind: Str, labels: [Text]) -> Text {
  "\{{name}, {kind}, {labels.map(label => "{label} \{{label}} ").join("")}other \{other}}"
}

// Takes out Bokmål's and Czech's separators.
fn as_label(printed: Str) -> Text { printed.replace("\u{a0}", "").replace(",", ".") }

test "a guess is no longer printed for other once any language has it as a label" (seed: u32) {
  set_time_limit(120s)
  var rng = random.new(seed), labels = List.filled(2, List<Text>())
  name = names[rng.below(names.size)]
  format = ["", "", ", number", ", number, currency", ", number, percent", ", date"][rng.below(6)]
  language = each(0, 1)
  for _ in 0..35 {
    selects = labels.map(own => choice_of(name, "select", own))
    catalog = catalog_of(["nb a={selects[0]}|\{{name}}", "en a={selects[1]}\{{name}{format}}"])
    printed =
      texts_of(catalog, 0).filter_map(((_, text)) => as_label(try text.strip_prefix("other|")))
    guessed = Set.of(printed.filter(value => not labels[1].has(value))).keys()
    expect guessed.size == 1 and not labels[0].has(guessed[0])
    if guessed[0].has(' ') { return }  // It can't be a label.
    labels[language].push(guessed[0])
  }
}

const spellings: List<Text> = [
  "0", "00", "1", "01", "001", "3", "03", "4", "21", "021", "1.5", "2.5", "1.0", "-1", "1e0",
  "Kari",
]

// Czech has a form just for fractions, which are printed with a comma. A team's text never has one.
fn czech_label(printed: Str, labels: [Text]) -> Text {
  if printed.has(',') { return "many" }
  number = as_label(printed).parse_digits(10) else return "other"
  if labels.has("={number}") { return "={number}" }
  if number == 1 { "one" } else if 2 <= number <= 4 { "few" } else { "other" }
}

test "a printed value picks the branches that are shown with it" (seed: u32) {
  set_time_limit(120s)
  var rng = random.new(seed)
  name = names[rng.below(names.size)]
  words = spellings.filter(_ => rng.below(4) == 0)
  forms: List<Text> = ["={Int(rng.below(6)) - 1}", "one", "few", "many"]
  (has_select, has_plural) = each((true, false), (false, true), (true, true))
  select = if has_select { choice_of(name, "select", words) } else { "" }
  plural = if has_plural { choice_of(name, "plural", forms) } else { "" }
  team_values: List<(Str, Value)> = match rng.below(4) {
    0 => []
    1 => [(name[..], :number(rng.below(5)))]
    else => [(name[..], :word(spellings[rng.below(spellings.size)]))]
  }

  for (_, text) in texts_of(catalog_of(["cs a=\{{name}}|{select}|{plural}"], team_values), 0) {
    [printed, word, form] = text.split('|').list() else panic("it has three parts")
    label = as_label(printed)
    if has_select {
      expect word == if words.has(label) { label } else { "other" }
    }

    if has_plural { expect form == czech_label(printed, forms) }
  }
}
