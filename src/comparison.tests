import random { Rng }
import ./catalog
import ./fixtures { catalog_of, kinds_for, problems_of, rows_of, texts_of }
import ./problems

// Returns each language's marks for message "a".
fn marks_of(lines: [Str]) -> List<Text> {
  audience = Audience(catalog_of(lines))
  List.filled_by(audience.catalog.languages.size, id => {
    kinds_for(audience, "a", id).map(kind => kind.mark).join("")
  })
}

test "a renamed placeholder is both dropped and invented" {
  expect problems_of([`nb a={navn} får {beløp}`, `en a={beløp} for {name}`])
    == [`Drops {navn}`, `Invents {name}`]
}

test "so is one that's renamed in an alphabet whose vowels are marks" {
  expect problems_of([`nb a={navn}`, `hi a={नाम}`]) == [`Drops {navn}`, `Invents {नाम}`]
}

test "order, repeats and formats aren't problems" {
  expect problems_of([`nb a={x} {y}`, `en a={y, number} {x} {x}`]).is_empty()
}

test "a value that only picks a branch is a placeholder too" {
  expect problems_of([`nb a={s, select, other {}}`, `en a={t, select, other {}}`])
    == [`Drops {s}`, `Invents {t}`]
}

test "an amount that's dropped in one branch is flagged, and has a sample" {
  lines = [
    `nb a={sum} for {n, plural, one {én dag} other {# dager}}`,
    `uk a={n, plural, one {{sum} один день} few {# дні} many {{sum} #} other {{sum} #}}`,
  ]
  expect problems_of(lines) == [`Drops {sum} when n = 2`, `Drops {n} when n = 21`]
  expect Audience(catalog_of(lines)).compare("a").samples.map(problems.describe_sample)
    == ["n = 1", "n = 2", "n = 5", "n = 21", "n = 1.5"]
}

test "an amount that's printed in a branch where the original has none is flagged, and has a row" {
  lines = [
    `nb a={svar, select, innvilget {Du får {sum}.} other {Du får avslag.}}`,
    `en a={svar, select, innvilget {You get {sum}.} other {You are refused {sum}.}}`,
  ]
  expect marks_of(lines) == ["", "I"]
  expect problems_of(lines) == [`Invents {sum} when svar = other`]
  expect rows_of(lines).has("svar = other: You are refused 13,450.")
}

test "a stray amount has a row even if it takes two choices to bring it out" {
  lines = [
    `nb a={s, select, x {} other {{sum}}}{t, select, x {{sum}} other {}}`,
    `en a={s, select, x {} other {}}{t, select, x {} other {}}{sum}`,
  ]
  expect problems_of(lines) == [`Invents {sum} when s = x, t = other`]
  expect rows_of(lines).has("s = x, t = other: 13,450")
}

test "a count may be printed wherever the original picks a branch by it, and nowhere else" {
  expect marks_of([
    `nb a={n, plural, =0 {Ingen dager} one {Én dag} other {# dager}}`,
    `en a={n, plural, one {# day} other {# days}}`,
    `vi a={n} ngày`,
  ]) == ["", "", ""]
  expect problems_of([
    `nb a={s, select, x {{n, plural, one {Én dag} other {Flere dager}}} other {Avslag}}`,
    `en a={s, select, x {Days:} other {Refused:}} {n}`,
  ]) == [`Invents {n} when s = other`]
}

test "picking a branch by a value where the original doesn't isn't inventing it" {
  expect problems_of([
    `nb a={s, select, x {{n} dager} other {Avslag}}`,
    `en a={s, select, x {{n} days} other {{n, plural, one {Refused} other {All refused}}}}`,
  ]).is_empty()
}

test "Russian's one day is also said of 21 days" {
  lines = [
    `nb a={n, plural, one {én dag} other {# dager}}`,
    `ru a={n, plural, one {один день} few {# дня} many {# дней} other {# дня}}`,
  ]
  expect problems_of(lines) == [`Drops {n} when n = 21`]
}

test "Latvian's is too, and Filipino's is said of 2, and each of their branches has a row" {
  nb = `nb a={n, plural, one {én dag} other {# dager}}`
  lv = `lv a={n, plural, zero {# dienu} one {viena diena} other {# dienas}}`
  fil = `fil a={n, plural, one {isang araw} other {# na araw}}`
  expect problems_of([nb, fil, lv]) == [`Drops {n} when n = 21`]
  expect problems_of([nb, lv, fil]) == [`Drops {n} when n = 2`]
  expect rows_of([nb, lv])
    == ["n = 1: viena diena", "n = 2: 2 dienas", "n = 10: 10 dienu", "n = 21: viena diena"]
  expect rows_of([nb, fil]) == ["n = 1: isang araw", "n = 2: isang araw", "n = 4: 4 na araw"]
}

test "a count may be spelled out where its branch has just one number" {
  expect problems_of([`nb a={n} dager`, `en a={n, plural, =0 {None} one {A day} other {# days}}`])
    .is_empty()
}

test "placeholders count wherever the reader gets them from" {
  expect problems_of([`nb a={@b}`, `nb b={sum}`, `en a={sum}`]).is_empty()
  expect problems_of([`nb a={@b}`, `nb b={sum}`, `en a={@b}`, "en b=money"]) == [`Drops {sum}`]
}

test "empty text is no problem, unless it loses a placeholder" {
  expect problems_of(["nb a=Hei", "en a="]).is_empty()
  expect problems_of([`nb a=Hei {navn}`, "en a="]) == [`Drops {navn}`]
}

test "a broken message is reported once, and isn't used as the original" {
  expect problems_of([`nb a={navn}`, `en a={navn`])
    == ["Broken: a in en: expected `}` at character 6"]
  expect problems_of([each(`nb a={navn`, "nb"), `nn a={navn}`, "en a=Hi"]) == [`Drops {navn}`]
}

test "a renamed branch is flagged with both of its labels, for whoever gets it" {
  nb = `nb a={svar, select, innvilget {Søknaden er innvilget.} other {Søknaden er avslått.}}`
  en = `en a={svar, select, granted {Approved.} other {Refused.}}`
  expect marks_of([nb, en]) == ["", "S"]
  expect problems_of([nb, en]) == [`Lacks the branch innvilget of {svar}, but has granted`]

  audience = Audience(catalog.Catalog([
    catalog.Translation { tag: "nb", texts: Map.of_pairs([("a", nb[5..])]) },
    catalog.Translation { tag: "en", texts: Map.of_pairs([("a", en[5..])]) },
    catalog.Translation { tag: "pl", texts: Map(), fallbacks: [1] },
  ]))
  expect kinds_for(audience, "a", 2).map(kind => kind.mark) == ["S", "F"]
}

test "a branch that's left out is flagged, unless the whole select is" {
  nb = `nb a={svar, select, innvilget {Innvilget.} delvis {Delvis innvilget.} other {Avslått.}}`
  en = `en a={svar, select, innvilget {Approved.} other {Refused.}}`
  expect marks_of([nb, en, "de a=Bescheid."]) == ["", "S", "D"]
  expect problems_of([nb, en]) == [`Lacks the branch delvis of {svar}`]
  expect rows_of([nb, en]).has("svar = delvis: Refused.")
}

test "an extra branch is no problem" {
  expect marks_of([
    `nb a={kjønn, select, kvinne {Hun søkte.} other {Hen søkte.}}`,
    `pl a={kjønn, select, kvinne {Złożyła wniosek.} mann {Złożył wniosek.} `
      + `other {Złożono wniosek.}}`,
  ]) == ["", ""]
}

test "each placeholder has its own labels, from all the selects on it" {
  nb = `nb a={s, select, x {} y {} z {} other {}}{t, select, v {} other {}}`
  en = `en a={s, select, y {} other {{s, select, v {} w {} other {}}}}{t, select, x {} other {}}`
  expect problems_of([nb, en])
    == [`Lacks the branches x, z of {s}, but has v, w`, `Lacks the branch v of {t}, but has x`]
}

test "a plural's branches aren't a select's" {
  (plural, select) = (`{n, plural, =0 {} one {} other {}}`, `{n, select, 7 {} other {}}`)
  expect marks_of(["nb a={plural}{select}", "en a={plural}", "nn a={select}"]) == ["", "", ""]
}

test "fallbacks and mixed languages" {
  expect problems_of(["nb a=Hei", "en"]) == ["Untranslated: falls back to nb"]
  expect problems_of(["nb b=oss", `en a=Call {@b}`]) == ["Mixes en and nb; b is from nb"]
  expect problems_of([`nb a=Ring {@b}`, "nb b=oss", "en b=us"])
    == ["Mixes nb and en", "Untranslated: falls back to nb"]
  expect problems_of(["nb b=55 55 33 33", `en a=Call {@b}`]).is_empty()
}

test "loops and missing includes" {
  expect problems_of([`nb a={@b}{@x}`, `nb b={@c}`, `nb c={@a}`])
    == ["Loop: a → b → c → a", "Missing: x, and no fallback has it"]
}

test "plural forms" {
  expect problems_of([`se a={n, plural, one {#} few {#} other {#}}`])
    == ["Lacks the plural form two, as when n = 2", `No number picks the branch few of {n}`]
  expect problems_of([`xx a={n, plural, one {#} other {#}}`])
    == ["This program doesn't know the language's plural rules"]
}

test "a plural with direction marks between its parts has its usual rows" {
  expect rows_of(["en a=\{\u{200e}n, plural, one \{# day}\u{200f} other \{# days}}"])
    == ["n = 1: 1 day", "n = 2: 2 days"]
}

test "no number picks a negative branch" {
  lines = [`nb a={n, plural, =-1 {i går} one {# dag} other {# dager}}`]
  expect rows_of(lines) == ["n = 1: 1 dag", "n = 2: 2 dager"]
  expect problems_of(lines) == [`No number picks the branch =-1 of {n}`]
}

test "a lacking form has a row, even if another language's offset reorders the samples" {
  lines = [`nb a={n, plural, offset:2 other {#}}`, `pl a={n, plural, one {#} many {#} other {#}}`]
  compared = Audience(catalog_of(lines)).compare("a")
  [:lacking_form(:few, when, _)] =
    compared.versions[1].problems else panic("it has that one problem")
  expect compared.samples.has(when) and problems.describe_sample(when) == "n = 4"
}

test "a branch that only a count below the offset picks has a row, and its drops are flagged" {
  lines = [`nb a={sum}`, `en a={n, plural, offset:1 =2 {{sum}} one {Nothing} other {{sum}}}`]
  expect problems_of(lines) == [`Drops {sum} when n = 0`, `Invents {n}`]
  expect Audience(catalog_of(lines)).compare("a").samples.map(problems.describe_sample)
    == ["n = 2", "n = 3", "n = 0"]
}

test "a count below the offset has no row if it only goes where others do" {
  compared = Audience(catalog_of([`nb a={n, plural, offset:1 one {Én} other {#}}`])).compare("a")
  expect compared.samples.map(problems.describe_sample) == ["n = 2", "n = 3"]
}

test "a select's value is printed as it's written, whatever it looks like" (
  number: u32,
  ending: u8,
) {
  label = "{number}{["", "", ".5", "-1", "a"][ending % 5]}"
  tag = each("nb", "en", "de")
  expect texts_of(catalog_of(["{tag} a=\{s, select, {label} \{\{s}} other \{}}"]), 0)[1].1 == label
}

test "a letter with many optional paragraphs needs few samples" {
  letter = List.filled_by(60, i => "\{s{i}" + `, select, x {{navn}} y {} other {}}`).join(" ")
  comparison = Audience(catalog_of(["nb a={letter}", "en a={letter}"])).compare("a")
  expect comparison.samples.size == 3 and comparison.versions[1].problems.is_empty()
}

test "a letter's optional paragraphs don't slow down finding that its ending keeps the name" {
  paragraph = `, plural, one {Ett barn. } other {{navn} har # barn. }}} other {}}`
  body = List.filled_by(40, i => "\{p{i}, select, ja \{\{n{i}{paragraph}").join("")
  expect problems_of([
    "nb a={body}" + `{kjønn, select, other {Til}} {navn}`,
    "nn a={body}" + `Til {kjønn, select, k {fru {navn}} other {herr {navn}}}`,
  ]).is_empty()
}

// Returns a choice on each name, one inside another, whose innermost branches print {navn}. One of
// those doesn't if `is_lacking`, and nor do some others if `is_patchy`.
fn random_paragraph(edit rng: Rng, names: [Text], is_lacking: Bool, is_patchy: Bool) -> Text {
  name = names.first() else {
    return if is_lacking or (is_patchy and rng.below(2) == 0) { "-" } else { `{navn}` }
  }

  labels = ["x", "y", "other"][rng.below(2)..]
  way = rng.below(labels.size)
  branches = List.filled_by(labels.size, at => {
    "{labels[at]} \{{random_paragraph(edit rng, names[1..], is_lacking and at == way, is_patchy)}}"
  })

  "\{{name}, select, {branches.join(" ")}}"
}

test "a long letter is checked in good time, whatever shape its paragraphs have" (seed: u32) {
  var rng = random.new(seed)
  drops = rng.below(2) == 0

  // Any paragraph may go without the name, so just one, which is anywhere, decides the answer.
  deciding = rng.below(50)
  paragraphs = List.filled_by(50, at => {
    names = List.filled_by(1 + rng.below(3), depth => "p{at}-{depth}")
    is_other = at != deciding
    text = random_paragraph(edit rng, names, is_other or drops, is_other)
    if rng.below(4) > 0 { text } else { "\{kjønn, select, k \{{text}} other \{{text}}}" }
  })

  found = problems_of([`nb a={navn}`, "nn a={paragraphs.join("")}"])
  expect found.any(problem => problem.starts_with(`Drops {navn}`)) == drops

  reversed = problems_of(["nb a={paragraphs.join("")}", `nn a={navn}`])
  expect reversed.any(problem => problem.starts_with(`Invents {navn}`)) == drops
}

test "and so is one that comes back to its paragraphs in the opposite order" {
  there = `{p#, select, x {{q#, select, x {{navn}} other {}}} other {}}`
  back = `{p#, select, x {} other {{r#, select, x {{navn}} other {{navn}}}}}`
  either = `{t, select, x {{navn}} other {{navn}}}`
  paragraphs = List.filled_by(40, i => there.replace("#", "{i}"))
    + List.filled_by(40, i => back.replace("#", "{39 - i}"))
  ending = "\{s, select, x \{{either}} other \{{either}}}"
  found = problems_of([`nb a={navn}`, "nn a={paragraphs.join("")}{ending}"])
  expect found.all(problem => problem.starts_with("Invents"))
}
