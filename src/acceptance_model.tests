// Accepts problems in random catalogs and then changes their texts, to check which problems are
// open against the slow model in worlds.tests.
import random { Rng }
import ./acceptances { Acceptance, Acceptances }
import ./app { App }
import ./filters { Filter, Wanted }
import ./findings { Finding }
import ./fixtures { report_on }
import ./problems { Kind }
import ./worlds { Message, Node, World, random_choice, random_include, random_value }

fn random_nodes(edit rng: Rng, key: Int, depth: Int = 0) -> List<Node> {
  List.filled_by(rng.below(3), _ => match rng.below(if depth == 0 { 4 } else { 3 }) {
    0 => random_value(edit rng, ["n", "s", "navn"])
    1 => random_include(edit rng, key)
    2 => :words("w{rng.below(1_000_000_000)};")
    else => random_choice(edit rng, ["n", "s"][rng.below(2)], (edit inner) => {
      random_nodes(edit inner, key, 1)
    })
  })
}

fn random_world(edit rng: Rng) -> World {
  worlds.random_world(edit rng, (edit inner, key) => random_nodes(edit inner, key))
}

// Rewrites or removes one language's message, or changes its fallbacks.
fn changed(edit rng: Rng, take world: World) -> World {
  var next = world
  edit language = next.languages[rng.below(4)]
  key = rng.below(4)
  match rng.below(3) {
    0 => language.fallbacks = [rng.below(4)]
    1 if key > 0 => { _ = language.messages.swap_remove(key) }
    else => language.messages[key] = :nodes(random_nodes(edit rng, key))
  }

  next
}

// What a reader gets for message 0 and for each that it leads to, and from which language.
fn texts_for(world: World, reader: Int) -> List<(Int, (Int, Message)?)> {
  keys = [0, 1, 2, 3, 4].filter(
    key => key == 0
      or world.includes(reader, 0).any(next => { world.distance(reader, next, key) is not none })
  )
  keys.map(key => (key, world.look_up(reader, key)))
}

fn original_texts(world: World) -> List<(Int, (Int, Message)?)> {
  original = [0, 1, 2, 3].find_where(id => world.look_up(id, 0) is some((_, :nodes(_))))
  texts_for(world, original else return [])
}

fn findings_in(edit app: App, row: Int) -> List<Finding> {
  app.open(row)
  (app.opened else panic("it has that row")).findings.flat_map(own => own)
}

// Accepts a problem of the open message, or takes that back, if it can.
fn toggle(edit app: App, edit saved: List<Acceptance>, finding: Finding) {
  saved = (app.toggled(finding) else return).applied_to(saved)
  app.adopt(Acceptances(saved))
}

test "an acceptance hides just its problem, for just as long as its texts are the same" (
  seed: u32,
) {
  set_time_limit(120s)
  var rng = random.new(seed)
  world = random_world(edit rng)
  var app = App(world.audience().catalog), saved = List<Acceptance>()
  before = findings_in(edit app, 0)
  chosen =
    copy (rng.choice(before.filter(it => not "LXB".contains(it.problem.kind().mark))) else return)
  toggle(edit app, edit saved, chosen)
  for row in 0..app.rows.size {
    hidden = findings_in(edit app, row).filter(it => it.standing is not :unjudged)
    expect hidden == if row == 0 { [Finding { ..chosen, standing: :accepted }] } else { [] }
  }

  for _ in 0..5 {
    next = changed(edit rng, world)
    is_same = texts_for(next, chosen.language) == texts_for(world, chosen.language)
      and original_texts(next) == original_texts(world)
    var restarted = App(next.audience().catalog, Acceptances(saved))
    hidden = findings_in(edit restarted, 0).filter(it => not it.standing.is_open)
    expect hidden.map(it => (it.language, it.problem.kind()))
      == if is_same { [(chosen.language, chosen.problem.kind())] } else { [] }
  }
}

test "the marks, the narrowing and the report agree, whatever is accepted or taken back" (
  seed: u32,
) {
  set_time_limit(120s)
  var rng = random.new(seed)
  audience = random_world(edit rng).audience()
  var app = App(audience.catalog), saved = List<Acceptance>()
  for _ in 0..12 {
    found = findings_in(edit app, rng.below(app.rows.size))
    if rng.choice(found) is some(finding) { toggle(edit app, edit saved, finding) }
  }

  (printed, _) = report_on(audience.catalog, saved)
  reported = Set.of(printed.lines().map(line => line.split('\t').list()[..3].join(" ")))

  var marked = Set<Text>(), listed = Set<Text>()
  for language in 0..audience.catalog.languages.size {
    tag = audience.catalog.tag(language)
    for entry in app.entries.value {
      for kind in entry.kinds[language] { marked.add("{entry.key} {tag} {kind.mark}") }
    }

    for kind in Kind.all {
      app.narrow(Filter { problem: :only(kind), language })
      for at in app.rows { listed.add("{app.entries.value[at].key} {tag} {kind.mark}") }
    }

    app.narrow(Filter { problem: :accepted, language })
    expect Set.of(app.rows.map(at => copy app.entries.value[at].key))
      == Set.of(saved.filter(it => it.tag == tag).map(it => copy it.key))
  }

  expect marked == reported and listed == reported
}
