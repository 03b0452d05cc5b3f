import ./catalog { Translation }
import ./comparison { Audience }
import ./fixtures { catalog_of, report_on }

// Returns the lines of a message's problems in every language, each after its tag.
fn lines_in(catalog: Catalog, accepted: [Acceptance], key: Str = "a") -> List<Text> {
  compared = Audience(catalog).compare(key)
  found = Judge { catalog, compared, accepted }.findings().flat_map(own => own)
  found.map(finding => "{catalog.tag(finding.language)} {finding.line(catalog)}")
}

// Accepts the problem in message a that has this line, or takes that back.
fn toggle(edit accepted: List<Acceptance>, catalog: Catalog, line: Str) {
  compared = Audience(catalog).compare("a")
  judge = Judge { catalog, compared, accepted }
  at = lines_in(catalog, accepted).find_where(it => it == line) else panic("no line is {line}")
  change = judge.toggled(judge.findings().flat_map(own => own)[at]) else return
  accepted = change.applied_to(accepted)
}

test "the report is serious until each dropped placeholder is accepted" {
  original = `{g, select, kvinne {Hun} other {Hen}} får {sum}.`
  catalog = catalog_of(["nb a={original}", "en a=They get money."])
  var accepted = List<Acceptance>()
  toggle(edit accepted, catalog, `en Drops {g}`)
  expect report_on(catalog, accepted)
    == ("a\ten\tD\tDrops \{sum}\t{original}\tThey get money.\n", true)
  toggle(edit accepted, catalog, `en Drops {sum}`)
  expect report_on(catalog, accepted) == ("", false)
}

// The message b is included in a.
fn days(norwegian: Str, english: Str) -> Catalog {
  catalog_of([
    `nb a=Du får {@b}.`,
    "nb b=\{n, plural, one \{én dag} other \{# {norwegian}}}",
    `en a=You get {@b}.`,
    "en b={english}",
  ])
}

test "an acceptance doesn't spread through an include, and holds only while that's unchanged" {
  (first, changed) =
    (days("dager", "some days"), each(days("dager", "a few days"), days("døgn", "some days")))
  var accepted = List<Acceptance>()
  toggle(edit accepted, first, `en Drops {n}`)
  expect lines_in(first, accepted, "b") == [`en Drops {n}`]
  expect lines_in(changed, accepted) == [`en Drops {n} (changed since accepted)`]
  expect lines_in(first, accepted) == [`en Drops {n} (accepted)`]

  toggle(edit accepted, changed, `en Drops {n} (changed since accepted)`)
  expect lines_in(changed, accepted) == [`en Drops {n} (accepted)`] and accepted.size == 1
  toggle(edit accepted, changed, `en Drops {n} (accepted)`)
  expect lines_in(changed, accepted) == [`en Drops {n}`] and accepted.is_empty()
}

fn greetings(polish: Map<Text, Text>) -> Catalog {
  Catalog([
    Translation { tag: "nb", texts: Map.of_pairs([("a", `Hei, {navn}!`)]) },
    Translation { tag: "en", texts: Map.of_pairs([("a", "Hello!")]) },
    Translation { tag: "pl", texts: polish, fallbacks: [1] },
  ])
}

test "an acceptance doesn't spread through a fallback, and ends when the fallback does" {
  (lacking, own) = (greetings(Map()), greetings(Map.of_pairs([("a", "Hello!")])))
  var accepted = List<Acceptance>()
  toggle(edit accepted, lacking, `en Drops {navn}`)
  expect lines_in(lacking, accepted)
    == [`en Drops {navn} (accepted)`, `pl Drops {navn}`, "pl Untranslated: falls back to en"]

  toggle(edit accepted, lacking, `pl Drops {navn}`)
  expect lines_in(lacking, accepted)[1..]
    == [`pl Drops {navn} (accepted)`, "pl Untranslated: falls back to en"]
  expect report_on(lacking, accepted)
    == ("a\tpl\tF\tUntranslated: falls back to en\tHei, \{navn}!\tHello!\n", false)
  expect lines_in(own, accepted)
    == [`en Drops {navn} (accepted)`, `pl Drops {navn} (changed since accepted)`]
}

test "an acceptance outlasts other messages and languages, and the example values that they give" {
  // The samples start with those of the first language that has a plural.
  (original, before, after) =
    each((`nb a={n, plural, one {én dag} other {# dager}}`, 21, 21), (`nb a={n} dager`, 1, 31))
  lines = [original, `uk a={n, plural, one {один день} few {# дні} many {# днів} other {# дня}}`]
  var accepted = List<Acceptance>()
  toggle(edit accepted, catalog_of(lines), "uk Drops \{n} when n = {before}")
  more = ["nb b=Ny", `en a={n, plural, =31 {a month} one {# day} other {# days}}`, "en b=New"]
  expect lines_in(catalog_of(more[..] + lines + ["uk b=Новий"]), accepted)
    == ["uk Drops \{n} when n = {after} (accepted)"]
}

test "a program with older texts leaves alone what another has accepted for newer ones" {
  (older, newer) = (days("dager", "some days"), days("dager", "a few days"))
  var theirs = List<Acceptance>()
  toggle(edit theirs, newer, `en Drops {n}`)

  judge = Judge { catalog: older, compared: Audience(older).compare("a"), accepted: [] }
  var saved = (judge.toggled(judge.findings()[1][0]) else panic("it's a drop")).applied_to(theirs)
  expect lines_in(each(older, newer), saved) == [`en Drops {n} (accepted)`]
  toggle(edit saved, older, `en Drops {n} (accepted)`)
  expect saved == theirs
}

test "a loop, a missing message and a broken one can't be accepted" {
  catalog = catalog_of([`nb a={@a}{@b}{@c}`, `nb c={`])
  var accepted = List<Acceptance>()
  toggle(edit accepted, catalog, lines_in(catalog, [])[each(0..3)])
  expect accepted.is_empty()
}
