import random { Rng }

fn parts_of(source: Str) -> List<Part> {
  match parse(source) {
    :parsed(parts) => parts
    :broken(reason) => panic("{reason}")
  }
}

test "text, placeholders and includes" {
  expect parts_of("").is_empty()
  expect parts_of(`Hei, { beløp }{@felles.nav}`)
    == [:text("Hei, "), :placeholder(Placeholder { name: "beløp" }), :include("felles.nav")]
}

// It tries the first and last of each run of them in Unicode.
test "a name or a branch may have any letter, mark or digit of any alphabet" {
  codes = unicode.category_ranges(each("L", "M", "Nd")) else panic("it's a category")
  for code in codes {
    word = "a{Char.of(u32(code)) else panic("it's a character")}"
    expect parts_of("\{{word}, select, {word} \{} other \{}}")
      == [:choice(Choice { name: word, kind: :select, labels: [:word(word), :other] }, [[], []])]
  }
}

test "a placeholder may have a format" {
  (source, format) = each(
    (`{x, number}`, Format.number),
    (`{x, number, percent}`, Format.percent),
    (`{x, number, currency}`, Format.money("kr")),
    (`{x, number, ::currency/EUR .00}`, Format.money("EUR")),
    (`{x, date, long}`, Format.date),
    (`{x,time}`, Format.time),
  )
  expect parts_of(source) == [:placeholder(Placeholder { name: "x", format })]
}

test "# is the count of the plural that it's directly inside" {
  choice = Choice { name: "n", kind: :plural, offset: 1, labels: [:exact(0), :form(:one), :other] }
  count = Part.placeholder(Placeholder { name: "n", format: :number, offset: 1 })
  expect parts_of(`#{n, plural, offset:1 =0 {} one {'#'} other {#}}`)
    == [:text("#"), :choice(choice, [[], [:text("#")], [count]])]
  expect parts_of(`{n, plural, other {{s, select, other {#}}}}`)
    is [:choice(_, [[:choice(_, [[:text("#")]])]])]
}

test "apostrophes quote only special characters" {
  expect parts_of(`it's '{a}' and ''`) == [:text(`it's {a} and '`)]
  expect parts_of(`d'{name}`) == [:text(`d{name}`)]
}

test "a mistake says what and where" {
  (source, reason) = each(
    (`Blå {navn`, "expected `}` at character 10"),
    (`{d, date, long. {@b}`, "expected `}` at character 17"),
    (`{d, date, long. It's {@b}`, "nothing closes the apostrophe at character 19"),
    (`a}`, "nothing opened the } at character 2"),
    (`{{navn}}`, "expected a name at character 2"),
    (`{@ }`, "expected the key of a message at character 4"),
    (`{n, flertall, other {}}`, "there's no type called flertall at character 5"),
    (`{n, plural, one {a}}`, "expected a branch called other at character 20"),
    (`{n, plural, en {a} other {}}`, "en isn't a plural form at character 13"),
    (`{n, plural, =--1 {a} other {}}`, "expected a whole number at character 14"),
    (`{n, plural, =- 1 {a} other {}}`, "expected a whole number at character 14"),
    (`{n, plural, offset:-1 other {}}`, "expected a whole number at character 20"),
    (`{n, plural, offset:9999999999 other {}}`, "the offset is too large at character 30"),
    (`{s, select, a {} a {} other {}}`, "the branch a is repeated at character 18"),
  )
  expect parse(source) == :broken(reason)
}

test "endless nesting is a mistake and not a crash" {
  expect parse(`{s, select, other {`.repeat(5000)) == :broken("its choices are nested too deeply")
}

test "includes are found in every branch" {
  expect includes(parts_of(`{@a} {s, select, x {{@b}} other {{@c}}}`)) == ["a", "b", "c"]
}

test "no run of tokens crashes the parser" (picks: List<u8>) {
  tokens = ["\{", "}", "'", "#", "@", ",", " ", "ø", "=1", `{n, plural,`, `other {`, "offset:"]
  _ = parse(picks.map(pick => tokens[pick % tokens.size]).join(""))
}

test "any text reads back once it's quoted" (text: Text) {
  expect parts_of("'\{" + text.replace("'", "''") + "'") == [:text("\{" + text)]
}

test "a style may have anything but a brace, and may quote those" {
  source = each(
    `{d, date, d. MMMM y}`,
    `{b, number, #,##0.00}`,
    `{c, number, ::currency/NOK}`,
    `{d, date, d '{' M}`,
    `{d, date, d '}' M}`,
    `{t, time, h 'o''clock'}`,
  )
  expect parse(source) is :parsed([:placeholder(_)])
}

// In these texts, a ] is a brace that closes something.
const arguments: List<Text> = [
  `{x]`,
  `{@b]`,
  `{x, time]`,
  `{x, number,]`,
  `{x, number, currency]`,
  `{x, number, #,##0.00]`,
  `{x, number, ::currency/NOK .00]`,
  `{x, number, percent]`,
  `{x, date, long]`,
  `{x, date, d '{' M]`,
  `{x, time, h 'o''clock']`,
]

// Returns a correct message that's made of these pieces, and of choices between them.
fn random_message(edit rng: Rng, pieces: [Text], depth: Int = 0) -> Text {
  parts = List.filled_by(rng.below(5), _ => {
    if depth == 2 or rng.below(4) > 0 { return copy pieces[rng.below(pieces.size)] }
    start = ["select, a", "plural, one", "plural, offset:1 =1", "selectordinal, few"][rng.below(4)]
    branches = List.filled_by(2, _ => random_message(edit rng, pieces, depth + 1))
    "\{n, {start} \{{branches[0]}] other \{{branches[1]}]]"
  })

  parts.join("")
}

test "a correct message is broken once it loses any one of its closing braces" (seed: u32) {
  // A message doesn't have both a lone apostrophe and a quoted }, since what's left can then be
  // another correct message, as {x, date, long it's '}' is for ICU.
  quoting: List<Text> = each(["it's "], ["'}' ", `'{x}' `, `{x, date, d '}' M]`])
  var rng = random.new(seed)
  message = random_message(edit rng, arguments + quoting + [". Les: ", ", ", "''", `'{' `, "#"])
  expect parse(message.replace("]", "}")) is :parsed(_)
  for at, byte in message.bytes {
    if byte != ']' { continue }
    left = parse((message[..at] + message[at + 1..]).replace("]", "}"))

    // A key may have apostrophes, so {@b '}' is a closed include, of a message that's missing.
    has_other_key = left is :parsed(parts) and includes(parts).any(key => key.ends_with("'"))
    expect left is :broken(_) or (message[..at].ends_with("@b") and has_other_key)
  }
}

// In these texts, a space means nothing at a _, and only parts two words at a ~.
const spaced_arguments: List<Text> = [
  `{_x_}`,
  `{_@_b_}`,
  `{_x_,_time_}`,
  `{_x_,_number_,_currency_}`,
  `{_x_,_number_,_::currency/NOK_}`,
  `{_x_,_number_,_::currency/NOK~.00_}`,
  `{_s_,_select_,_a_{{_s_}}_other_{}_}`,
  `{_n_,_plural_,_offset:_1~one_{#}_=_2_{}_=_-1_{}_other_{}_}`,
  `{_n_,_selectordinal_,_offset:_1_=_0_{}_other_{#}_}`,
]

test "any mix of spaces and direction marks means as little as one space" (seed: u32) {
  var rng = random.new(seed), source = ""
  argument = each(spaced_arguments)
  for char in argument.chars {
    if char is not '_' | '~' {
      source.push_char(char)
      continue
    }

    for _ in 0..rng.below(3) + (if char == '~' { 1 } else { 0 }) {
      source.add([" ", "\t", "\r\n", "\u{200e}", "\u{200f}"][rng.below(5)])
    }
  }

  expect parts_of(source) == parts_of(argument.replace("_", "").replace("~", " "))
}

test "a direction mark stays in the wording, and can't be inside a name" {
  mark = each("\u{200e}", "\u{200f}")
  choice = Choice { name: "s", kind: :select, labels: [:other] }
  expect parts_of("{mark}\{s, select, other \{{mark}a{mark}}}{mark}")
    == [:text(mark), :choice(choice, [[:text("{mark}a{mark}")]]), :text(mark)]
  expect parse("\{na{mark}vn}") == parse(`{na vn}`)
}
