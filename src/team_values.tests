// The team's own values, from languages.json to the screens and the search. The models try random
// ones, and main.tests has the exit code for those that are refused.
import system { FakeDisk }
import ./fixtures { problems_of, rows_of }
import ./loading { LoadError }
import ./screens { app_of, finds, frame_after, wide_lines }

with Fs, Disk, FileInfo, FileControl = FakeDisk.new()

// Returns a languages.json that has these samples.
fn giving(samples: Str) -> Text { `{"samples": ` + samples + "}" }

const benefit: [Str] = [
  `nb a=Du får {ytelse} fra {kontor}.`,
  `en a=You get {ytelse} from {kontor}.`,
]

test "a team's value is a text, even if it's blank or all digits, or a whole number" {
  (written, value) = each(
    (`"Nav Grünerløkka"`, Value.word("Nav Grünerløkka")),
    (`" "`, Value.word(" ")),
    (`"1000000000"`, Value.word("1000000000")),
    ("0", Value.number(0)),
    ("999999999", Value.number(999_999_999)),
    ("18200.0", Value.number(18_200)),
    ("1e3", Value.number(1000)),
  )
  app = app_of(benefit, giving(`{"beløp": ` + written + "}"))
  expect app.catalog().team_values == Map.of_pairs([("beløp", value)])
}

test "the samples are an object that gives each name once" {
  expect app_of(benefit, giving(each("[]", `"a"`, `{"a": 1, "a": 2}`))) fails LoadError { .. }
}

test "the team's values replace the guesses in the list, the open message and the search" {
  app = app_of(
    benefit,
    giving(`{"ytelse": "dagpenger", "kontor": "Nav Grünerløkka", "beløp": 18200}`),
  )
  expect wide_lines([], app).has("a · · Du får dagpenger fra Nav Grünerløkka.")
  expect wide_lines(["\r"], app)
    .has("Du får dagpenger fra Nav Grünerløkka. You get dagpenger from Nav Grünerløkka.")
  expect finds(app, "får dagpenger fra nav") and finds(app, `{ytelse}`)
  expect not finds(app, "får kari")
}

test "a placeholder keeps its guess unless the team gives its exact name" {
  (samples, wording) = each(
    (`{"ytelse": "dagpenger"}`, "Du får dagpenger fra Ola."),
    (`{"Ytelse": "dagpenger"}`, "Du får Kari fra Ola."),
    (`{}`, "Du får Kari fra Ola."),
  )
  expect wide_lines([], app_of(benefit, giving(samples))).has("a · · {wording}")
}

test "a team's number has separators and a currency, and its text has neither" {
  lines = [`nb a=Du får {beløp, number, currency}.`, `en a=You get {beløp, number, currency}.`]
  app = app_of(lines, giving(`{"beløp": 1234567}`))
  expect wide_lines(["\r"], app).has("Du får 1_234_567_kr. You get 1,234,567_kr.")
  expect finds(app, "get 1,234,567 kr")
  expect wide_lines(["\r"], app_of(lines, giving(`{"beløp": "1234567"}`)))
    .has("Du får 1234567. You get 1234567.")
}

test "the team's values come through includes and fallbacks, and their braces mean nothing" {
  given = each("dagpenger", `{@a} #`)
  lines = [`nb a=Om {@b}`, `nb b={ytelse} fra {dato, date}`, `en a=About {@b}`]
  app = app_of(lines, giving(`{"dato": "1. mai", "ytelse": "` + given + `"}`))
  expect wide_lines([], app).has("a · M Om {given} fra 1. mai")
  expect wide_lines(["\r"], app).has("Om {given} fra 1. mai About {given} fra 1. mai")
}

test "markup in a team's text is plain text" {
  app = app_of(benefit, giving(`{"ytelse": "<b>AAP</b>"}`))
  expect finds(app, "får <b>aap</b> fra") and not finds(app, "får aap fra")
}

test "the team's count comes first, and the other branches keep their rows" {
  lines = [`nb a={n, plural, one {én dag} other {# dager}}`]
  expect rows_of(lines, [("n", :number(14))]) == ["n = 14: 14 dager", "n = 1: én dag"]
  expect rows_of(lines, [("n", :number(1))]) == ["n = 1: én dag", "n = 2: 2 dager"]
  expect rows_of(lines, [("n", :word("1"))]) == ["n = 1: én dag", "n = 2: 2 dager"]
  expect rows_of(lines, [("n", :word("1400"))]) == ["n = 1400: 1400 dager", "n = 1: én dag"]
  expect rows_of(lines, [("n", :word("noen"))]) == ["n = noen: noen dager", "n = 1: én dag"]
}

test "the team's count picks its branch in the list, and a search finds just the counts shown" {
  nb = `nb a={rolle, select, mor {Mor} other {Far}} til {n, plural, =0 {ingen} one {ett} other {#}} barn`
  app = app_of([nb, "en"], giving(`{"rolle": "mor", "n": 7}`))
  expect wide_lines([], app).has("a · F Mor til 7 barn")
  expect wide_lines(["\r"], app)[4..6] == ["rolle = mor, n = 7", "Mor til 7 barn Mor til 7 barn"]
  expect finds(app, "mor til 7 barn") and finds(app, "far til 7") and finds(app, "mor til ett barn")
  expect not finds(app, "til 2 barn")
}

test "an offset is taken off the team's count, even if that's given as a text" {
  lines = [`nb a={n, plural, offset:1 one {du og # annen av {n}} other {du og # andre}}`]
  given = each(Value.number(2), Value.word("2"))
  expect rows_of(lines, [("n", given)]) == ["n = 2: du og 1 annen av 2", "n = 3: du og 2 andre"]
}

test "a team's digits pick their number's branch, and keep their leading zeros" {
  (given, row) = each(("01", "01 dag 01 dzień"), ("05", "05 dager 05 dni"))
  lines = [
    `nb a={n, plural, one {# dag} other {# dager}}`,
    `pl a={n, plural, one {# dzień} few {# dni} many {# dni} other {# dnia}}`,
  ]
  app = app_of(lines, giving(`{"n": "` + given + `"}`))
  expect wide_lines(["\r"], app)[4..6] == ["n = {given}", row]
  expect not finds(app, "01 dager") and not finds(app, "05 dnia")
}

test "a text counts as a number up to 2^56, after any number of zeros" {
  lines = [`pl a={n, plural, one {one} few {few} many {many} other {other}}`]
  (digits, form) = each(
    ("1", "one"),
    ("9999999999999993", "few"),
    ("72057594037927936", "many"),
    ("72057594037927937", "other"),
    ("99999999999999999999", "other"),
  )
  given = "0".repeat(each(0, 40)) + digits
  expect rows_of(lines, [("n", :word(given))])[0] == "n = {given}: {form}"
}

test "a team's text that only looks like a fraction picks other" {
  lines = [`cs a={n, plural, one {# den} few {# dny} many {# dne} other {# dní}}`]
  expect rows_of(lines, [("n", :word("1.5"))])
    == ["n = 1.5: 1.5 dní", "n = 1: 1 den", "n = 2: 2 dny", "n = 1.5: 1,5 dne"]
}

test "a select's other prints the team's value, unless that has its own branch" {
  lines = [`nb a={s, select, aap {AAP} 2027 {år {s}} other {{s}}}`]
  expect rows_of(lines, [("s", :word("dagpenger"))])
    == ["s = other: dagpenger", "s = aap: AAP", "s = 2027: år 2027"]
  expect rows_of(lines, [("s", :word("aap"))]) == rows_of(lines)
  expect rows_of(lines, [("s", :number(2027))])
    == ["s = 2027: år 2\u{a0}027", "s = aap: AAP", "s = other: Kari"]
}

test "a team's value that no select names is above its row, and its guess is no longer found" {
  lines = [`nb a=Om {ytelse, select, aap {AAP} other {{ytelse}}}`, "en"]
  app = app_of(lines, giving(`{"ytelse": "dagpenger"}`))
  expect wide_lines(["\r"], app)[4..6]
    == ["ytelse = dagpenger (other)", "Om dagpenger Om dagpenger"]
  expect finds(app, "om dagpenger") and finds(app, "om aap") and not finds(app, "om kari")
}

test "a team's digits don't pick a select's branch that's spelled another way" {
  app = app_of([`nb a={m, select, 1 {januar} other {måned {m}}}`], giving(`{"m": "01"}`))
  expect wide_lines([], app).has("a · måned 01")
  expect wide_lines(["\r"], app)[4..].filter(line => not line.contains("─")).first_items(5)
    == ["m = 01 (other)", "måned 01", "m = 1", "januar", "No problems"]
}

test "the team's values are shown together, and in each branch that their readers can get" {
  lines = [
    `nb a={s, select, mor {{n, plural, one {ett} other {#}} {t, select, x {X} other {Y}}} other {-}}`,
  ]
  expect rows_of(lines, [("s", :word("mor")), ("n", :number(4))])[..2]
    == ["s = mor, n = 4, t = x: 4 X", "s = mor, n = 4, t = other: 4 Y"]
  expect rows_of(lines, [("s", :word("far")), ("n", :number(4))])
    .has("s = mor, n = 4, t = other: 4 Y")
}

test "a problem keeps its example, and that keeps its row, beside the team's" {
  lines = [`nb a={sum} {n, plural, one {} other {}}`, `en a={n, plural, one {{sum}} other {#}}`]
  team_values = [("n", Value.number(14)), ("sum", Value.number(5))]
  expect problems_of(lines, team_values) == [`Drops {sum} when n = 2`]
  expect rows_of(lines, team_values) == ["n = 14: 14", "n = 1: 5", "n = 2: 2"]
}

// Only fractions get `other` in Polish, and only whole numbers do in Lithuanian.
test "a placeholder is flagged if the team's text loses it, though no number does" {
  lines = [
    `pl a={n, plural, one {} few {} many {} other {{sum}}}`,
    `lt a={n, plural, one {} few {} many {{sum}} other {}}`,
  ]
  expect problems_of(lines, [("n", :number(10))]).is_empty()
  expect problems_of(lines, [("n", :word("kilka"))]) == [`Drops {sum} when n = kilka`]
}

test "an acceptance still holds once the team gives a value" {
  lines = [`nb a=Hei, {navn}!`, "en a=Hello!"]
  _ = frame_after(["\r", "a\r"], app_of(lines))
  opened = wide_lines(["\r"], app_of(lines, giving(`{"navn": "Åse"}`)))
  expect opened.has("Hei, Åse! Hello!") and opened.has(`en Drops {navn} (accepted)`)
}
