// Random catalogs, and a slow model of what their readers get. It has its own messages, fallbacks,
// loops and plural rules, and must stay independent of the code.
import random { Rng }
import ./catalog { Catalog, Translation }
import ./comparison { Audience }
import ./values { Value }

pub type Node = words(Text) | value(Placeholder) | include(Int) | choice(Choice)

// The format is written as it is in a message. A plural's own count has the format "#".
pub data Placeholder { name: Text, format: Text, offset: Int = 0 }
pub data Choice { name: Text, kind: Text, offset: Int, branches: Map<Text, List<Node>> }
pub type Message = nodes(List<Node>) | broken

pub data Language { tag: Text, fallbacks: List<Int>, messages: Map<Int, Message> }
pub data World { languages: List<Language>, team_values: Map<Text, TeamValue> = Map() }
pub data TeamValue { spelling: Text, is_text: Bool }

// The value of each name that a choice may look at. No select has a branch for "other".
pub type Values = Map<Text, Text>

const tags: List<Text> = ["nb", "pl", "uk", "en"]

// Plurals and ordinals look at these names, and selects look at the others.
const counts: List<Text> = ["n", "m"]
const numbers: List<Text> = List.filled_by(40, n => "{n}") + ["0.5", "1.5", "2.5", "3.5"]

// The keys are 0 up to this one, which no language has.
const absent_key = 4

// Fallbacks may branch, go in circles or name their own language.
pub fn random_world(edit rng: Rng, random_nodes: fn(edit Rng, Int) -> List<Node>) -> World {
  var languages = List<Language>()
  for id, tag in tags {
    var messages = Map<Int, Message>()
    for key in 0..absent_key {
      if rng.below(if id == 0 { 12 } else { 3 }) == 0 { continue }
      messages[key] = if rng.below(20) == 0 { :broken } else { :nodes(random_nodes(edit rng, key)) }
    }

    fallbacks = List.filled_by(rng.below(3), _ => Int(rng.below(tags.size)))
    languages.push(Language { tag, fallbacks, messages })
  }

  // The tests open message 0, so someone has to have it.
  if not languages.any(language => language.messages.has(0)) {
    languages[0].messages[0] = :nodes(random_nodes(edit rng, 0))
  }

  World { languages }
}

// Gives about half of the names a value. A text may be a label, or all digits, or neither.
pub fn World.add_team_values(edit self, edit rng: Rng) {
  texts = ["x", "y", "other", "1", "21", "4000", "01", "003", "-1", `Two {@0} #`, "<b>a"]
  for name in "n m s t u navn sum dato".words() {
    if rng.below(2) == 0 { continue }
    number = [rng.below(4), rng.below(40), 1_234_567, 999_999_999][rng.below(4)]
    is_text = rng.below(2) == 0
    spelling = if is_text { "{texts[rng.below(texts.size)]}" } else { "{number}" }
    @team_values[name] = TeamValue { spelling, is_text }
  }
}

// Most includes go to a later key, since one that's part of a loop isn't followed.
pub fn random_include(edit rng: Rng, key: Int) -> Node {
  if rng.below(4) == 0 or key + 1 == absent_key { return :include(rng.below(absent_key + 1)) }
  :include(key + 1 + rng.below(absent_key - key - 1))
}

pub fn random_value(edit rng: Rng, names: [Text]) -> Node {
  formats = ["number", "number, percent", "number, currency", "date", "time"]
  format = if rng.below(2) == 0 { "" } else { formats[rng.below(formats.size)] }
  :value(Placeholder { name: names[rng.below(names.size)], format })
}

pub fn random_choice(edit rng: Rng, name: Str, random_branch: fn(edit Rng) -> List<Node>) -> Node {
  is_count = counts.has(name)
  var branches = Map<Text, List<Node>>()
  branches["other"] = random_branch(edit rng)
  exact = "={rng.below(2)} ={2 + rng.below(2)} =-{1 + rng.below(2)}"
  labels = if is_count { "{exact} one two few many" } else { "x y" }
  for label in labels.words() {
    if rng.below(2) == 0 { branches[label] = random_branch(edit rng) }
  }

  if not is_count {
    return :choice(Choice { name, kind: "select", offset: 0, branches })
  }

  kind = ["plural", "plural", "selectordinal"][rng.below(3)]
  offset = [0, 0, 1, 2][rng.below(4)]
  for _, edit branch in branches {
    if rng.below(3) > 0 { continue }
    branch.insert(rng.below(branch.size + 1), :value(Placeholder { name, format: "#", offset }))
  }

  :choice(Choice { name, kind, offset, branches })
}

fn source_of(nodes: [Node]) -> Text {
  nodes
    .map(node => match node {
      :words(words) => "{words}"
      :value(Placeholder { format: "#", .. }) => "#"
      :value(Placeholder { name, format: "", .. }) => "\{{name}}"
      :value(Placeholder { name, format, .. }) => "\{{name}, {format}}"
      :include(key) => "\{@{key}}"
      :choice(Choice { name, kind, offset, branches }) => {
        written = branches.map((label, branch) => "{label} \{{source_of(branch)}}").join(" ")
        "\{{name}, {kind}, {if offset > 0 { "offset:{offset} " } else { "" }}{written}}"
      }
    })
    .join("")
}

pub fn World.audience(self) -> Audience {
  translations = @languages.map(language => Translation {
    tag: language.tag,
    texts: Map.of_pairs(language.messages.map((key, message) => {
      ("{key}", if message is :nodes(nodes) { source_of(nodes) } else { "\{" })
    })),
    fallbacks: language.fallbacks.map(id => Size(id)),
  })

  team_values = @team_values.map((name, given) => match given.spelling.to_int() {
    some(number) if not given.is_text => (copy name, Value.number(number))
    else => (copy name, Value.word(given.spelling))
  })

  Audience(Catalog(translations, Map.of_pairs(team_values)))
}

// Returns the values above a row. "other" means the team's value, unless a select names that.
pub fn World.values_of(self, row: Map<Text, Value>) -> Values {
  Values.of_pairs(row.map((name, value) => match @team_values.get(name)?.spelling {
    some(given) if value is :unlisted and not @has_label(name, given) => (copy name, copy given)
    else => (copy name, value.text())
  }))
}

fn World.has_label(self, name: Str, label: Str) -> Bool {
  sights = List.filled_by(@languages.size, reader => @see(reader, none)).flat_map(own => own)
  sights.any(it => it is :choice(_, choice, own) and choice.name == name and own == label)
}

// Whether each of these values is the team's, if it gave one.
pub fn World.are_teams(self, values: Values) -> Bool {
  @team_values.all((name, given) => not values.has(name) or values.get(name) == given.spelling)
}

// Returns the message that a reader gets, and its language.
pub fn World.look_up(self, reader: Int, key: Int) -> (Int, Message)? {
  for start in [reader, 0] {
    var round: List<Int> = [start]
    for _ in @languages {
      for id in round {
        if @languages[id].messages.get(key) is some(message) { return (id, message) }
      }

      round = round.flat_map(id => @languages[id].fallbacks)
    }
  }

  none
}

fn includes_in(nodes: [Node]) -> List<Int> {
  nodes.flat_map(node => match node {
    :include(key) => [key]
    :choice(choice) => choice.branches.values().flat_map(includes_in)
    :words(_) | :value(_) => []
  })
}

pub fn World.includes(self, reader: Int, key: Int) -> List<Int> {
  if @look_up(reader, key) is some((_, :nodes(nodes))) { includes_in(nodes) } else { [] }
}

// Returns the fewest includes that lead from one message to another, if any do.
pub fn World.distance(self, reader: Int, start: Int, goal: Int) -> Int? {
  var round = Set.of([start])
  for steps in 0..absent_key {
    if round.has(goal) { return steps }
    round = Set.of(round.keys().flat_map(key => @includes(reader, key)))
  }

  none
}

fn plural_form(tag: Str, n: Int) -> Str {
  is_teen = n / 10 % 10 == 1
  if n == 1 or (tag == "uk" and n % 10 == 1 and not is_teen) { return "one" }
  if tag is "nb" | "en" { return "other" }
  if 2 <= n % 10 <= 4 and not is_teen { "few" } else { "many" }
}

fn ordinal_form(tag: Str, n: Int) -> Str {
  if n / 10 % 10 == 1 { return "other" }
  match (tag, n % 10) {
    ("en", 1) => "one"
    ("en", 2) => "two"
    ("en" | "uk", 3) => "few"
    else => "other"
  }
}

fn Choice.form_of(self, tag: Str, number: Int) -> Str {
  n = (number - @offset).abs()
  if @kind == "plural" { plural_form(tag, n) } else { ordinal_form(tag, n) }
}

pub fn Choice.label_for(self, tag: Str, value: Str) -> Text {
  if @kind == "select" and @branches.has(value) { return value }
  number = value.parse_digits(10) else return "other"
  for label in ["={number}", "{@form_of(tag, number)}"] {
    if @branches.has(label) { return label }
  }

  "other"
}

pub fn values_for(name: Str) -> List<Text> {
  if counts.has(name) { numbers } else { ["x", "y", "other"] }
}

// Whether getting this branch tells a reader the value.
pub fn Choice.is_told_by(self, tag: Str, label: Str) -> Bool {
  if @kind == "select" { return label != "other" }
  usual = numbers.filter(n => n.to_int() is some(whole) and (whole >= @offset or label == "={n}"))
  usual.count(n => @label_for(tag, n) == label) == 1
}

// What a reader comes across, in order.
pub type Sight =
  | words(language: Int, Text)
  | value(language: Int, Placeholder)
  | choice(language: Int, Choice, label: Text)
  | gap(Gap)

pub type Gap = missing(key: Int) | broken(key: Int) | circle(key: Int, next: Int)

// Reads message 0. With no values, it goes through every branch.
pub fn World.see(self, reader: Int, values: Values?) -> List<Sight> {
  Visit { world: self, reader, values }.message(0)
}

// Returns every combination of values. Of those that pick the same branches everywhere, it only
// takes the first, the team's, and any that are `kept`.
pub fn World.all_values(self, kept: Set<(Text, Text)> = Set()) -> List<Values> {
  var choices = List<(Text, Choice)>()
  for reader in 0..@languages.size {
    for sight in @see(reader, none) {
      if sight is :choice(id, choice, "other") { choices.push((@languages[id].tag, choice)) }
    }
  }

  var all: List<Values> = [Values()]
  for name, own in choices.group_by(((_, choice)) => copy choice.name) {
    var ways = Set<List<Text>>()
    var tried = values_for(name).filter(value => {
      is_new = ways.add(own.map(((tag, choice)) => choice.label_for(tag, value)))
      is_new or kept.has((copy name, copy value))
    })

    if @team_values.get(name) is some(given) { _ = tried.push_unique(given.spelling) }
    all = all.flat_map(values => tried.map(value => {
      var more = copy values
      more[name] = value
      more
    }))
  }

  all
}

data Visit { world: read World, reader: Int, values: Values? }

fn Visit.message(self, key: Int) -> List<Sight> {
  match @world.look_up(@reader, key) {
    none => [:gap(:missing(key))]
    some((_, :broken)) => [:gap(:broken(key))]
    some((language, :nodes(nodes))) => @nodes(nodes, key, language)
  }
}

fn Visit.nodes(self, nodes: [Node], key: Int, language: Int) -> List<Sight> {
  nodes.flat_map(node => match node {
    :words(words) => [Sight.words(language, words)]
    :value(placeholder) => [Sight.value(language, placeholder)]
    :include(next) if @world.distance(@reader, next, key) is none => @message(next)
    :include(next) => [Sight.gap(:circle(key, next))]
    :choice(choice) => @labels(choice, language).flat_map(label => {
      branch = choice.branches.get(label) else panic("it has the label")
      [Sight.choice(language, choice, label)] + @nodes(branch, key, language)
    })
  })
}

fn Visit.labels(self, choice: Choice, language: Int) -> List<Text> {
  values = @values else return choice.branches.keys()
  value = values.get(choice.name) else panic("every choice has a value")
  [choice.label_for(@world.languages[language].tag, value)]
}

pub fn Gap.marking(self) -> Text {
  match self {
    :missing(key) => "‹missing {key}›"
    :broken(key) => "‹broken {key}›"
    :circle(_, _) => "‹loop›"
  }
}
