import ./fixtures { catalog_of, plain_text }
import ./plurals
import ./reading { Reader }

// Fills in message "a" for the last language, with `n` as the value of every choice.
fn spans_of(lines: [Str], n: Value = :unlisted) -> List<Span> {
  catalog = catalog_of(lines)
  reading = Reader(catalog, catalog.languages.size - 1).read(catalog, "a")
  (guesses, team_sample) = (Guesses([reading]), Sample())
  Filler { catalog, team_sample, guesses }.fill(reading, Map.of_pairs([("n", n)]))
}

// The same as text, with _ for a no-break space.
pub fn shown(lines: [Str], n: Value = :unlisted) -> Text {
  plain_text(spans_of(lines, n)).replace("\u{a0}", "_")
}

test "a count is written as its language writes it, less any offset" {
  expect shown([`nb a={n, plural, other {# dager}}`], :half_past(1)) == "1,5 dager"
  expect shown([`en a={n, plural, offset:1 other {# of {n}}}`], :number(1001)) == "1,000 of 1,001"
  expect shown([`en a={n, plural, offset:1 other {#}}`], :number(0)) == "-1"
}

test "a select's digits are an amount where they're formatted as one" {
  expect shown([`nb a={n} {n, number} {n, number, currency}`], :word("2500"))
    == "2500 2_500 2_500_kr"
}

test "a value that picks a branch is a share of one when it's printed as a percentage" {
  lines = [`nb a={n, plural, =1 {Full sats} other {Sats}}: {n, number, percent}`]
  expect shown(lines, :number(1)) == "Full sats: 100_%"
  expect shown(lines, :half_past(0)) == "Sats: 50_%"
}

test "Amharic has a decimal point, and Croatian has a point between thousands" {
  expect shown([`am a={n, plural, other {#}}`], :half_past(1)) == "1.5"
  expect shown([`hr a={sum}`]) == "12.450"
}

// What ICU 72 writes, with Western digits and _ for a space. It has no numbers for sma, smj or sms,
// which are given those of se, or for prs and kmr, which are given those of fa and ku.
const written_by_icu: List<(Text, Text)> = [
  ("12_345,5", "nb nn no sv fi et bg hu sq pt-PT pl uk ru cs sk lt fr se sma smj smn sms lv be"),
  ("12,345.5", "en ckb ur so sw fa am ti ar th zh ja ko ta hi pa fil tl he bn ne my om prs"),
  ("12.345,5", "de nl el tr ku ps da is pt pt-BR es it hr bs sr ro vi id sl mk kmr"),
]

test "every language whose plurals are known has the separators that ICU gives it" {
  var checked = Set<Text>()
  for (expected, tags) in written_by_icu {
    for tag in tags.words() {
      expect shown(["{tag} a=" + `{n, plural, other {#}}`], :half_past(12_345)) == expected
      checked.add(tag)
    }
  }

  letters = "abcdefghijklmnopqrstuvwxyz".char_list().map(char => "{char}")
  pairs = letters.flat_map(first => letters.map(second => first + second))
  codes = pairs + pairs.flat_map(pair => letters.map(third => pair + third))
  expect codes.filter(code => plurals.Rules(code).is_known() and not checked.has(code)).is_empty()
}

test "a fallback follows its own plural rules, and not the reader's" {
  expect shown([`nb a={n, plural, one {# dag} other {# dager}}`, "uk"], :number(21)) == "21 dager"
}

test "spans say where each phrase came from" {
  expect spans_of([`nb b=til {navn}`, `en a=Write {@b}{@c}`]) == [
    Span { text: "Write ", language: 1, kind: :words },
    Span { text: "til ", language: 0, kind: :words },
    Span { text: "Kari", language: 0, kind: :value },
    Span { text: "‹missing c›", language: 1, kind: :gap },
  ]
}

test "an empty text or an empty branch shows nothing" {
  expect spans_of(["nb a=Hei", "en a="]).is_empty()
  expect spans_of([`nb a={n, plural, =0 {} other {#}}`], :number(0)).is_empty()
}
