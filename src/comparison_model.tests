// Checks comparisons of random catalogs against the slow model in worlds.tests, by trying every
// combination of values.
import random { Rng }
import ./comparison { Audience, Comparison }
import ./fixtures { kinds_for }
import ./grid { Grid }
import ./versions { Version }
import ./worlds { Gap, Node, Sight, World, random_choice, random_include, random_value }

const names: List<Text> = ["n", "m", "s", "sum", "navn"]

// No two phrases are the same, so each says which branch it's in.
fn random_nodes(edit rng: Rng, key: Int, depth: Int) -> List<Node> {
  List.filled_by(rng.below(4), _ => match rng.below(if depth < 2 { 7 } else { 5 }) {
    0 | 1 => random_value(edit rng, names)
    2 => random_include(edit rng, key)
    5 | 6 => random_choice(edit rng, ["n", "n", "m", "s"][rng.below(4)], (edit inner) => {
      random_nodes(edit inner, key, depth + 1)
    })
    else => :words("w{rng.below(1_000_000_000)};")
  })
}

fn random_world(seed: u32) -> World {
  var rng = random.new(seed)
  var world = worlds.random_world(edit rng, (edit inner, key) => random_nodes(edit inner, key, 0))
  if each(false, true) { world.add_team_values(edit rng) }
  world
}

fn phrases_in(sights: [Sight]) -> List<Text> {
  sights.filter_map(sight => match sight {
    :words(language, words) => "{language}:{words}"
    :gap(gap) => gap.marking()
    else => none
  })
}

fn names_in(sights: [Sight]) -> Set<Text> {
  Set.of(sights.filter_map(sight => match sight {
    :value(_, placeholder) => placeholder.name
    :choice(_, choice, _) => choice.name
    else => none
  }))
}

fn prints(sights: [Sight], name: Str) -> Bool {
  sights.any(sight => sight is :value(_, printed) and printed.name == name)
}

// Whether the reader gets a branch that just one value of the name picks.
fn tells(world: World, sights: [Sight], name: Str) -> Bool {
  sights.any(sight => {
    :choice(language, choice, label) = sight else return false
    choice.name == name and choice.is_told_by(world.languages[language].tag, label)
  })
}

fn loses(world: World, original: [Sight], translation: [Sight], name: Str) -> Bool {
  prints(original, name) and not prints(translation, name) and not tells(world, translation, name)
}

fn adds(original: [Sight], translation: [Sight], name: Str) -> Bool {
  prints(translation, name) and not names_in(original).has(name)
}

fn is_readable(world: World, reader: Int) -> Bool {
  world.look_up(reader, 0) is some((_, :nodes(_)))
}

fn is_dropped(version: Version, name: Str) -> Bool {
  version.problems.any(problem => problem is :dropped(lost, _) and lost == name)
}

fn is_invented(audience: Audience, version: Version, name: Str) -> Bool {
  version.problems.any(it => it.describe(audience.catalog).starts_with("Invents \{{name}}"))
}

test "samples show what the model does, and reach every phrase that any values reach" (seed: u32) {
  set_time_limit(120s)
  world = random_world(seed)
  audience = world.audience()
  compared = audience.compare("0")
  grid = Grid { catalog: audience.catalog, compared }
  all_values = world.all_values()
  for reader in 0..world.languages.size {
    var reached = Set<Text>()
    for sample in compared.samples {
      phrases = grid.cell(reader, sample).flat_map(span => match span.kind {
        :words => span.text.trim_suffix(";").split(';').map(word => "{span.language}:{word};")
        :gap => [copy span.text]
        :value => []
      })

      expect phrases == phrases_in(world.see(reader, world.values_of(sample)))
      reached.extend(phrases)
    }

    expect reached == Set.of(all_values.flat_map(values => phrases_in(world.see(reader, values))))
  }
}

test "a placeholder is flagged exactly when one side lacks it, for all values or some" (seed: u32) {
  set_time_limit(120s)
  world = random_world(seed)
  audience = world.audience()
  compared = audience.compare("0")
  original = List.filled_by(world.languages.size, id => is_readable(world, id)).find(true)
  expect compared.original == original

  all_values = world.all_values()
  for reader, version in compared.versions {
    base = if is_readable(world, reader) { original else reader } else { reader }
    (wanted, given) = (names_in(world.see(base, none)), names_in(world.see(reader, none)))
    pairs = all_values.map(values => (world.see(base, values), world.see(reader, values)))
    for name in names {
      is_lost = pairs.any(((theirs, own)) => loses(world, theirs, own, name))
      expect is_dropped(version, name) == (is_lost or (wanted.has(name) and not given.has(name)))

      is_added = pairs.any(((theirs, own)) => adds(theirs, own, name))
      expect is_invented(audience, version, name)
        == (is_added or (given.has(name) and not wanted.has(name)))
    }
  }
}

test "the values on an invention's line have a row, and every such row shows it" (seed: u32) {
  set_time_limit(120s)
  world = random_world(seed)
  compared = world.audience().compare("0")
  original = compared.original else return
  for reader, version in compared.versions {
    for problem in version.problems.filter(problem => problem.kind() is :invented) {
      (start, when) = problem.describe(world.audience().catalog).cut('}')
      name = start.trim_prefix(`Invents {`)
      if not names_in(world.see(original, none)).has(name) { continue }

      stated = (when else "").trim_prefix(" when ").split_text(", ").filter(it => it != "")
      rows = compared.samples.filter(row => {
        stated.all(it => row.any((each, value) => it == "{each} = {value}"))
      })

      expect not rows.is_empty()
      for row in rows.map(sample => world.values_of(sample)) {
        expect adds(world.see(original, row), world.see(reader, row), name)
      }
    }
  }
}

test "a row marks just the placeholders that its values lose" (seed: u32) {
  set_time_limit(120s)
  world = random_world(seed)
  audience = world.audience()
  compared = audience.compare("0")
  original = compared.original else return
  grid = Grid { catalog: audience.catalog, compared }
  for sample in compared.samples {
    theirs = world.see(original, world.values_of(sample))
    for reader in 0..world.languages.size {
      own = world.see(reader, world.values_of(sample))
      lost = names.filter(name => loses(world, theirs, own, name))
      expect Set.of(grid.dropped_in(reader, sample)) == Set.of(lost)
    }
  }
}

// Returns the name and the label of each branch of a select.
fn labels_in(sights: [Sight]) -> Set<(Text, Text)> {
  Set.of(sights.filter_map(sight => {
    :choice(_, choice, label) = sight else return none
    if choice.kind == "select" { (copy choice.name, copy label) } else { none }
  }))
}

test "a select is flagged exactly when it lacks one of the original's labels" (seed: u32) {
  set_time_limit(120s)
  world = random_world(seed)
  audience = world.audience()
  compared = audience.compare("0")
  original = compared.original else return
  wanted = labels_in(world.see(original, none))
  for reader, version in compared.versions {
    given = labels_in(world.see(reader, none))
    lacked = wanted.difference(given).filter(it => given.any(own => own.0 == it.0))
    extra = given.difference(wanted).filter(it => lacked.any(other => other.0 == it.0))
    flagged = version.problems.filter(problem => problem.kind().mark == "S")
    expect flagged.size == Set.of(lacked.map(it => copy it.0)).size

    // The lines name just the labels that differ.
    lines = flagged.map(problem => problem.describe(audience.catalog).replace(",", ""))
    named = wanted.union(given).filter(((name, label)) => {
      lines.any(line => line.contains("\{{name}}") and line.words().has(label))
    })

    expect named == lacked.union(extra)
  }
}

fn number_of(key: Str) -> Int { key.to_int() else panic("the keys are numbers") }

test "every gap that a reader has is flagged, and a loop is a shortest full one" (seed: u32) {
  set_time_limit(120s)
  world = random_world(seed)
  for reader, version in world.audience().compare("0").versions {
    var flagged = Set<Gap>()
    for problem in version.problems {
      :gap(gap) = problem else continue
      match gap {
        :missing(key) => { flagged.add(:missing(number_of(key))) }
        :broken(key, _, _) => { flagged.add(:broken(number_of(key))) }
        :circular(steps) => {
          keys = steps.map(key => number_of(key))
          flagged.add(:circle(keys[0], keys[1]))
          expect keys.last() == keys[0]
            and world.distance(reader, keys[1], keys[0]) == keys.size - 2
          for at in 1..keys.size { expect world.includes(reader, keys[at - 1]).has(keys[at]) }
        }
        :too_large => panic("the model's messages are small")
      }
    }

    met = world.see(reader, none).filter_map(sight => if sight is :gap(gap) { gap } else { none })
    expect flagged == Set.of(met)
  }
}

test "a message is flagged exactly when it falls back, or has words of two languages" (seed: u32) {
  set_time_limit(120s)
  world = random_world(seed)
  audience = world.audience()
  for reader in 0..world.languages.size {
    (origin, kinds) = (world.look_up(reader, 0)?.0, kinds_for(audience, "0", reader))
    expect kinds.has(:fallback) == (origin is some(id) and id != reader)

    var languages = Set<Int>()
    if origin == reader { languages.add(reader) }
    for sight in world.see(reader, none) {
      if sight is :words(language, _) { languages.add(language) }
    }

    expect kinds.has(:mixed) == (languages.size > 1)
  }
}

test "a plural's branch is called unused exactly when no number picks it" (seed: u32) {
  set_time_limit(120s)
  world = random_world(seed)
  for reader, version in world.audience().compare("0").versions {
    unused = world.see(reader, none).filter_map(sight => {
      :choice(language, choice, label) = sight else return none
      tag = world.languages[language].tag
      is_picked = worlds.values_for(choice.name).any(value => choice.label_for(tag, value) == label)
      if is_picked { none } else { "{choice.name} {label}" }
    })

    flagged = version.problems.filter_map(problem => {
      if problem is :unused_branch(name, label) { "{name} {label}" } else { none }
    })

    expect Set.of(flagged) == Set.of(unused)
  }
}

test "each phrase that the team's values can reach is in a row that has them all" (seed: u32) {
  set_time_limit(120s)
  world = random_world(seed)
  rows = world.audience().compare("0").samples.map(sample => world.values_of(sample))
  shown = rows.filter(values => world.are_teams(values))
  possible = world.all_values().filter(values => world.are_teams(values))
  expect not shown.is_empty() and rows[..shown.size] == shown
  for reader in 0..world.languages.size {
    expect Set.of(shown.flat_map(values => phrases_in(world.see(reader, values))))
      == Set.of(possible.flat_map(values => phrases_in(world.see(reader, values))))
  }
}

// Returns the values that the rows have for the names that the team didn't give.
fn other_values(world: World, compared: Comparison) -> Set<Text> {
  Set.of(compared.samples.flat_map(sample => sample.filter_map((name, value) => {
    if world.team_values.has(name) { none } else { "{name} = {value}" }
  })))
}

test "the team's values change no problem, and no other name's values" (seed: u32) {
  set_time_limit(120s)
  world = random_world(seed)
  before = World { languages: world.languages }.audience().compare("0")
  after = world.audience().compare("0")
  expect after.versions.map(it => copy it.problems) == before.versions.map(it => copy it.problems)
  expect other_values(world, after) == other_values(world, before)
}
