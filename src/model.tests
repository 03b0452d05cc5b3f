// Checks comparisons of random catalogs against a slow model, which tries every combination of
// values. The model has its own messages, fallbacks and plural rules.
import random
import ./catalog { Catalog, Translation }
import ./comparison { Audience }

// Each language falls back to the one before it.
pub const tags: List<Text> = ["nb", "pl", "uk"]
const key_count = 4

pub type Node = words(Text) | value(Text) | include(Int) | choice(name: Text, Map<Text, List<Node>>)
pub type World = List<Map<Int, List<Node>>>

fn random_nodes(edit rng: random.Rng, key: Int, depth: Int) -> List<Node> {
  List.filled_by(rng.below(4), _ => match rng.below(if depth < 2 { 7 } else { 5 }) {
    0 | 1 => :value(["n", "sum", "navn"][rng.below(3)])
    2 if key + 1 < key_count => :include(key + 1 + rng.below(key_count - key - 1))
    5 => random_choice(edit rng, "n", ["=0", "=2", "one", "few", "many"], key, depth)
    6 => random_choice(edit rng, "s", ["x", "y"], key, depth)
    else => :words("w{rng.below(1_000_000_000)};")
  })
}

fn random_choice(edit rng: random.Rng, name: Str, labels: [Str], key: Int, depth: Int) -> Node {
  var branches = Map<Text, List<Node>>()
  branches["other"] = random_nodes(edit rng, key, depth + 1)
  for label in labels {
    if rng.below(2) == 0 { branches[label] = random_nodes(edit rng, key, depth + 1) }
  }

  :choice(name, branches)
}

fn random_world(seed: u32) -> World {
  var rng = random.new(seed), world = List.filled(tags.size, Map<Int, List<Node>>())
  for language in 0..tags.size {
    for key in 0..key_count {
      if language == 0 or rng.below(3) > 0 { world[language][key] = random_nodes(edit rng, key, 0) }
    }
  }

  world
}

fn source_of(nodes: [Node]) -> Text {
  nodes
    .map(node => match node {
      :words(words) => "{words}"
      :value(name) => "\{{name}}"
      :include(key) => "\{@{key}}"
      :choice(name, branches) => {
        written = branches.map((label, branch) => "{label} \{{source_of(branch)}}").join(" ")
        "\{{name}, {if name == "n" { "plural" } else { "select" }}, {written}}"
      }
    })
    .join("")
}

pub fn audience_of(world: World) -> Audience {
  Audience(Catalog(List.filled_by(world.size, id => Translation {
    tag: tags[id],
    texts: Map.of_pairs(world[id].map((key, nodes) => ("{key}", source_of(nodes)))),
    fallbacks: if id == 0 { [] } else { [id - 1] },
  })))
}

fn form_of(language: Int, number: Str) -> Str {
  n = number.to_int() else return "other"
  is_teen = n / 10 % 10 == 1
  if n == 1 or (language == 2 and n % 10 == 1 and not is_teen) { return "one" }
  if language == 0 { return "other" }
  if 2 <= n % 10 <= 4 and not is_teen { "few" } else { "many" }
}

pub fn label_for(language: Int, branches: Map<Text, List<Node>>, value: Str) -> Text {
  for label in ["{value}", "={value}", "{form_of(language, value)}"] {
    if branches.has(label) { return label }
  }

  "other"
}

const numbers: List<Text> = List.filled_by(33, n => "{n}")

type Seen { words: List<Text> = [], printed: Set<Text> = Set(), told: Set<Text> = Set() }
data Visit { world: read World, reader: Int, n: Str, s: Str }

fn Visit.message(self, key: Int, edit seen: Seen) {
  var language = @reader
  while not @world[language].has(key) { language -= 1 }
  @nodes(@world[language].get(key) else panic("it has the key"), language, edit seen)
}

fn Visit.nodes(self, nodes: [Node], language: Int, edit seen: Seen) {
  for node in nodes {
    match node {
      :words(words) => seen.words.push("{language}:{words}")
      :value(name) => { seen.printed.add(name) }
      :include(key) => @message(key, edit seen)
      :choice(name, branches) => {
        label = label_for(language, branches, if name == "n" { @n } else { @s })
        if name == "n" and numbers.count(n => label_for(language, branches, n) == label) == 1 {
          seen.told.add(name)
        }

        @nodes(branches.get(label) else panic("it has the label"), language, edit seen)
      }
    }
  }
}

fn see(world: World, reader: Int, n: Str, s: Str) -> Seen {
  var seen = Seen {}
  Visit { world, reader, n, s }.message(0, edit seen)
  seen
}

fn see_all(world: World, reader: Int) -> List<Seen> {
  (numbers + ["1.5"]).flat_map(n => ["x", "y", "z"].map(s => see(world, reader, n, s)))
}

fn loses(original: Seen, translation: Seen, name: Str) -> Bool {
  original.printed.has(name)
    and not translation.printed.has(name)
    and not translation.told.has(name)
}

test "samples show what the model does, and reach every phrase that any values reach" (seed: u32) {
  set_time_limit(120s)
  world = random_world(seed)
  audience = audience_of(world)
  compared = audience.compare("0")
  for reader in 0..tags.size {
    var reached = Set<Text>()
    for sample in compared.samples {
      spans = compared.fill(audience.catalog, reader, sample).filter(span => span.kind is :words)
      words = spans.flat_map(span => {
        span.text.trim_suffix(";").split(';').map(word => "{span.language}:{word};")
      })

      (n, s) = (sample.get("n")?.text() else "0", sample.get("s")?.text() else "z")
      expect words == see(world, reader, n, s).words
      reached.extend(words)
    }

    expect reached == Set.of(see_all(world, reader).flat_map(seen => seen.words))
  }
}

test "a placeholder is flagged as dropped exactly when some values lose it" (seed: u32) {
  set_time_limit(120s)
  world = random_world(seed)
  compared = audience_of(world).compare("0")
  originals = see_all(world, 0)
  for reader, version in compared.versions {
    translations = see_all(world, reader)
    for name in ["n", "sum", "navn"] {
      is_lost =
        List.filled_by(originals.size, i => loses(originals[i], translations[i], name)).has(true)
      is_gone = compared.versions[0].names.has(name) and not version.names.has(name)
      is_flagged = version.problems.any(problem => problem is :dropped(lost, _) and lost == name)
      expect is_flagged == (is_lost or is_gone)
    }
  }
}
