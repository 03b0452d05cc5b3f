import ./comparison { Audience }
import ./fixtures { catalog_of }

fn keys_for(filter: Filter) -> Text {
  entries = overview.entries(Audience(catalog_of([
    `nb hjem.hei=Hei, {navn}`,
    "nb hjem.send=Send\n" + `{@ting}`,
    `nb hjemme.dager={n, plural, one {Én dag} other {# dager}}`,
    "nb ting=søknaden",
    "en hjem.hei=Hello",
    `en hjem.send=Post {@ting}`,
    `en hjemme.dager={n, plural, one {A day} other {# days}}`,
  ])))
  filter.apply(entries).map(at => entries[at].key[..]).join(" ")
}

test "with no filter, everything is listed" {
  expect keys_for(Filter {}) == "hjem.hei hjem.send hjemme.dager ting"
}

test "a screen is all of a key's first part" {
  expect keys_for(Filter { screen: "hjem" }) == "hjem.hei hjem.send"
  expect keys_for(Filter { screen: "" }) == "ting"
}

test "wording is found in any language and branch, across includes, in any case" {
  expect keys_for(Filter { wording: each("a day", "EN DAG", " dager ") }) == "hjemme.dager"
  expect keys_for(Filter { wording: "send SØKNADEN" }) == "hjem.send"
}

test "keys and placeholders are found, but a message's syntax isn't" {
  expect keys_for(Filter { wording: each("m.hei", `{navn}`) }) == "hjem.hei"
  expect keys_for(Filter { wording: each("plural", "other") }) == ""
}

test "problems may be of any kind or of one, in any language or in one" {
  expect keys_for(Filter { problem: :any_problem }) == "hjem.hei hjem.send ting"
  expect keys_for(Filter { problem: :only(:mixed), language: each(none, some(1)) }) == "hjem.send"
  expect keys_for(Filter { problem: :any_problem, language: 0 }) == ""
}

test "each kind of problem lists the messages that have it, and no others" {
  entries = overview.entries(Audience(catalog_of([
    `nb dropped={navn}`,
    "nb invented=Hei",
    `nb branch={s, select, x {} other {}}`,
    "nb fallback=Hei",
    "en dropped=Hi",
    `en invented={navn}`,
    `en branch={s, select, other {}}`,
    `en circular={@circular}`,
    `en missing={@nothing}`,
    `en broken={`,
    `en mixed=Say {@fallback}`,
    `en plural={n, plural, other {#}}`,
  ])))

  kind = each(Kind.all)
  listed = Filter { problem: :only(kind), language: 1 }.apply(entries)
  expect listed.map(at => entries[at].key[..]) == [kind.name]
}

test "every part has to match" {
  expect keys_for(Filter { screen: "hjem", wording: "søknaden", problem: :any_problem })
    == "hjem.send"
}

// Returns the keys that a search lists, in a catalog of these lines.
pub fn search(lines: [Str], wording: Str) -> Text {
  entries = overview.entries(Audience(catalog_of(lines)))
  Filter { wording }.apply(entries).map(at => entries[at].key[..]).join(" ")
}

test "two choices on the same number are found only as they go together" {
  lines = [
    `nb a={n, plural, one {Én dag} other {# dager}} {n, plural, one {er igjen} other {gjenstår}}`,
  ]
  expect search(lines, each("en dag er igjen", "2 dager gjenstår")) == "a"
  expect search(lines, each("dager er igjen", "dag gjenstår")) == ""
}

test "branches combine across includes and fallbacks" {
  lines = [
    `nb a={@hvem} har {@barn}`,
    `nb hvem={k, select, m {Han} other {Hun}}`,
    `nb barn={n, plural, one {ett barn} other {flere barn}}`,
    `en hvem={k, select, m {He} other {They}}`,
  ]
  typed = each("han har flere barn", "hun har ett barn", "he har flere barn", "they har ett barn")
  expect search(lines, typed) == "a"
}

test "sixty choices in a row combine freely, and still have two rows of samples" {
  choices = List.filled_by(60, i => "\{s{i}, select, x \{ja{i}} other \{nei{i}}}")
  line = "nb a={choices.join(" ")}"
  expect Audience(catalog_of([line])).compare("a").samples.size == 2
  expect search([line], "ja7 nei8 ja9") == "a"
  expect search([line], "ja7 ja9") == ""
}

test "words aren't found across two languages, two branches, or a key and its text" {
  lines = [`nb a={s, select, x {mor} other {far}} til`, `en a={s, select, x {of} other {by}} one`]
  expect search(lines, each("til of", "tilof", "mor far", "morfar", "far one", "a mor")) == ""
}

test "a word or a run of spaces may cross a branch's edge" {
  lines = [`nb a=Barn{n, plural, one {et } other {a}} {s, select, x { } other {}} ER her`]
  expect search(lines, each("barnet er her", "barna  er", "net e")) == "a"
  expect search(lines, each("barn er", "barneter", "barn et")) == ""
}

test "a printed number agrees with every choice on it, in any language" {
  lines = [`nb a={n} {n, plural, one {dag} other {dager}}`, `en a=Day {n}`]
  expect search(lines, each("1 dag", "2 dager", "day 1", "day 2")) == "a"
  expect search(lines, each("1 dager", "day 3")) == ""
}

test "a number that no row shows can pick branches, but can't be typed" {
  lines = [`uk a=за {n, plural, one {# день} other {# дні}} {n, select, 1 {зараз} other {потім}}`]
  rows = Audience(catalog_of(lines)).compare("a").samples
  expect rows.map(row => problems.describe_sample(row)) == ["n = 1", "n = 2", "n = 5"]
  expect search(lines, "день потім") == "a"
  expect search(lines, each("21 день", "1 день потім", "за день")) == ""
}

test "each of Latvian's branches is found" {
  lines = [
    `nb a={n, plural, one {én dag} other {# dager}}`,
    `lv a={n, plural, zero {# dienu} one {viena diena} other {# dienas}}`,
  ]
  expect search(lines, each("viena diena", "10 dienu", "2 dienas")) == "a"
  expect search(lines, "1 dienas") == ""
}

test "a year that a select names is found as it's written" {
  lines = [`nb a={år, select, 2027 {Satser for {år}} other {Gamle satser}}`]
  expect search(lines, "satser for 2027") == "a"
}

test "words are found with the markup among them left out, and as they're written" {
  lines = [
    `nb a=Du får <b>{n, plural, one {én dag} other {# dager}}</b> til. `
      + "<lenke>Klag her</lenke> hvis sum < 5 og alder > 60.",
  ]
  expect search(
    lines,
    each("får én dag til. klag her hvis", "<lenke>klag", "sum < 5 og alder > 60"),
  ) == "a"
  expect search(lines, each("får til", "sum 60", "får én dager")) == ""
}

test "markup needs no partner, and leaves no space" {
  markup = each("<b>", "</b>", "<H1>", "<a2b>")
  expect search(["nb a=en{markup}to {markup} tre"], each("ento tre", "en{markup}to", markup[1..]))
    == "a"
  expect search(["nb a=en{markup}to {markup} tre"], each("en to", "ento {markup}")) == ""
}

test "markup that breaks the line counts as a space" {
  lines = ["nb a=Hilsen<br>Nav<br/>Oslo<br />Norge"]
  expect search(lines, each("hilsen nav oslo norge", "nav<br/>oslo")) == "a"
  expect search(lines, each("hilsennav", "navoslo", "oslonorge")) == ""
}

test "a line break that's in capitals, or that closes, leaves no space" {
  lines = ["nb a=Hilsen<BR>Nav</br>Oslo"]
  expect search(lines, "hilsennavoslo") == "a"
  expect search(lines, each("hilsen nav", "nav oslo")) == ""
}

test "anything else in angle brackets is plain text" {
  text = each("<>", "</>", "<1>", "<b/>", "<//b>", "<b >", "< b>", "<a-b>", "<é>", "<bå>", "<b")
  expect search(["nb a=<i>en</i>{text} to"], "en{text} to") == "a"
  expect search(["nb a=<i>en</i>{text} to"], "en to") == ""
}

test "markup has to be written whole" {
  text = each(`<{navn}>`, `<b{s, select, other {>}}`, `<{@b}>`, `<b{@c}>`, "<<i>b>")
  lines = ["nb a=en {text} to", "nb b=b", "nb c="]
  expect search(lines, "> to") == "a" and search(lines, "en to") == ""
}

test "a gap is found by the words that mark it" {
  expect search([`nb a=Se {@klage.rett}`], each("klage.rett", "missing")) == "a"
}

test "a long search is matched in full, wherever its spaces and branches fall" {
  start = "x".repeat(each(50..70)) + "y".repeat(63)
  line = "nb a={start}" + `{s, select, x { en } other {}} {s, select, x { to} other {tre}}`
  expect search([line], "{start}{each(" en to", " tre")}") == "a"
  expect search([line], "{start}{each(" en tre", " to", "y tre")}") == ""
}

test "a letter's start and end have to agree, however many ways there are to skip its middle" {
  listed = List.filled_by(40, i => "\{p{i}, select, x \{punkt{i} } other \{}}").join("")
  paragraphs = List
    .filled_by(40, i => {
      "\{p{i}, select, x \{\{q{i}, select, x \{avsnitt{i} } other \{}}} other \{ }}"
    })
    .join("")
  (greeting, ending) =
    (`{n, plural, one {Du} other {Dere}}`, `{n, plural, one {din} other {deres}}`)
  line = "nb a={listed}{greeting} {paragraphs}{ending}"
  expect search([line], each("du din", "punkt3 punkt39 dere avsnitt3 deres")) == "a"
  expect search([line], each("du deres", "punkt3 du avsnitt4")) == ""
}

test "dozens of paragraphs that each nearly match are ruled out one by one" {
  paragraphs = List
    .filled_by(40, i => {
      "\{p{i}, select, x \{\{n{i}, plural, one \{# dag } other \{# dager }}} other \{}}"
    })
    .join("")
  line = "nb a=Hei {paragraphs.repeat(each(1, 2))}hilsen"
  expect search([line], each("1 dag 2 dager", "2 dager hilsen")) == "a"
  expect search([line], each("1 dager", "1 dager hilsen", "hei 1 dager hilsen")) == ""
}

test "paragraphs that each depend on two names are ruled out one by one too" {
  paragraphs = List
    .filled_by(30, i => {
      "\{p{i}, select, x \{\{q{i}, select, x \{ja } other \{}}} other \{}}"
    })
    .join("")
  line = "nb a={paragraphs}og {paragraphs}slutt"
  expect search([line], "ja og ja slutt") == "a" and search([line], "ja og slutt") == ""
}

test "a count below a plural's offset has its own combination of branches" {
  lines = [
    `nb a={n, plural, offset:1 =2 {Dere} other {Ingen}} {n, plural, offset:1 one {er} other {var}}`,
  ]
  expect search(lines, each("dere er", "ingen var", "ingen er")) == "a"
  expect search(lines, "dere var") == ""
}
