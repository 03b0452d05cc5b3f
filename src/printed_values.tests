// Reads the values back out of a row, as a designer would, and checks that the row agrees with
// itself. This knows nothing of how values are guessed, so it can't share a mistake in that.
import random { Rng }
import ./worlds { Node, Placeholder, World, random_choice, random_include, random_value }

// Some of these names suggest a kind of value, and one suggests two.
const names: List<Text> = ["x", "s", "n", "navn", "frist", "sum", "antall", "totalDays"]

fn random_nodes(edit rng: Rng, key: Int, depth: Int = 0) -> List<Node> {
  List.filled_by(rng.below(5), _ => match rng.below(if depth == 0 { 6 } else { 5 }) {
    0 => random_include(edit rng, key)
    5 => random_choice(edit rng, ["n", "s"][rng.below(2)], (edit inner) => {
      random_nodes(edit inner, key, 1)
    })
    else => random_value(edit rng, names)
  })
}

type Meaning = number(F64) | date(Text) | time(Text) | text(Text)

fn meaning_of(printed: Str, placeholder: Placeholder, tag: Str) -> Meaning {
  if printed.has(':') { return :time(printed) }
  if printed.count(".") == 2 { return :date(printed) }

  digits = printed.trim_suffix("kr").trim_suffix("%").replace("\u{a0}", "")
  number =
    digits.replace(",", if tag == "en" { "" } else { "." }).to_float() else return :text(printed)
  :number(if printed.ends_with("%") { number / 100 } else { number + F64(placeholder.offset) })
}

// Formats of the same type can share a value. It's empty where there's no format.
fn type_of(placeholder: Placeholder) -> Text {
  if placeholder.format == "#" { "number" } else { placeholder.format.cut(',').0 }
}

// Returns the placeholders that have a format, in every language and branch.
fn formatted_in(world: World) -> List<Placeholder> {
  sights = List.filled_by(world.languages.size, id => world.see(id, none)).flat_map(own => own)
  sights.filter_map(sight => match sight {
    :value(_, placeholder) if placeholder.format != "" => copy placeholder
    else => none
  })
}

test "in a row, a placeholder has one value wherever its formats can share one" (seed: u32) {
  set_time_limit(120s)
  var rng = random.new(seed)
  var world = worlds.random_world(edit rng, (edit inner, key) => random_nodes(edit inner, key))
  if each(false, true) { world.add_team_values(edit rng) }
  audience = world.audience()
  compared = audience.compare("0")
  formatted = formatted_in(world)
  for sample in compared.samples + [compared.typical] {
    var meanings = Map<(Text, Text), Meaning>()
    for reader in 0..world.languages.size {
      spans = compared.fill(audience.catalog, reader, sample).filter(span => span.kind is :value)
      sights = world.see(reader, world.values_of(sample)).filter(sight => sight is :value(_, _))
      for at, sight in sights {
        :value(language, placeholder) = sight else panic("they were filtered")
        meaning = meaning_of(spans[at].text, placeholder, world.languages[language].tag)
        expect meanings.get_or_insert((placeholder.name, type_of(placeholder)), meaning) == meaning
      }
    }

    for name in names {
      plain = meanings.get((copy name, "")) else continue
      first = formatted.first_where(placeholder => placeholder.name == name) else continue
      if meanings.get((copy name, type_of(first))) is some(meaning) { expect plain == meaning }
    }
  }
}
