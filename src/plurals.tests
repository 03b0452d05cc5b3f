fn cardinals(tag: Str, numbers: [Size]) -> Text {
  numbers.map(whole => Rules(tag).cardinal(Number { whole }).name).join(" ")
}

fn ordinals(tag: Str, numbers: [Size]) -> Text {
  numbers.map(whole => Rules(tag).ordinal(Number { whole }).name).join(" ")
}

test "most languages here only set 1 apart" {
  expect cardinals(each("nb", "nn", "en", "so", "da"), [0, 1, 2, 21]) == "other one other other"
}

test "Sami has a form for two" {
  expect cardinals("se", [0, 1, 2, 3, 22]) == "other one two other other"
}

test "Slavic and Baltic languages go by the last digits" {
  numbers: [Size] = [0, 1, 2, 5, 11, 12, 21, 22, 112]
  expect cardinals("pl", numbers) == "many one few many many many many few many"
  expect cardinals("uk", numbers) == "many one few many many many one few many"
  expect cardinals("hr", numbers) == "other one few other other other one few other"
  expect cardinals("cs", numbers) == "other one few other other other other other other"
  expect cardinals("lt", numbers) == "other one few few other other one few other"
}

test "Arabic has all six forms" {
  expect cardinals("ar", [0, 1, 2, 3, 10, 11, 99, 100, 102, 103])
    == "zero one two few few many many other other few"
}

test "the other rules" {
  expect cardinals("fr", [0, 1, 2, 1_000_000]) == "one one other many"
  expect cardinals("es", [0, 1, 2, 1_000_000]) == "other one other many"
  expect cardinals(each("ti", "fa"), [0, 1, 2]) == "one one other"
  expect cardinals("ro", [0, 1, 19, 20, 101]) == "few one few other few"
  expect cardinals("is", [1, 11, 21]) == "one other one"
  expect cardinals("vi", [1, 2]) == "other other"
}

test "one and a half" {
  number = Number { whole: 1, has_half: true }
  forms = ["nb", "pl", "fr", "da", "lt", "ro"].map(tag => Rules(tag).cardinal(number).name)
  expect forms.join(" ") == "other other one one many few"
}

test "positions have rules of their own" {
  expect ordinals("en", [1, 2, 3, 4, 11, 12, 13, 21]) == "one two few other other other other one"
  expect ordinals("sv", [1, 2, 3, 12]) == "one one other other"
  expect ordinals("nb", [1, 2]) == "other other"
}

test "a Macedonian position goes by its whole part" {
  number = Number { whole: 1, has_half: true }
  expect Rules("mk").ordinal(number) is :one and Rules("en").ordinal(number) is :other
}

test "a region matters only where it has its own rule" {
  expect cardinals(each("pl-PL", "pl_PL", "PL"), [2]) == "few"
  expect cardinals("pt-BR", [0]) == "one" and cardinals("pt_PT", [0]) == "other"
  expect cardinals("pt-PT-ao1990", [0]) == "other"
}

test "an unknown language isn't guessed at" {
  expect not Rules("xx").is_known() and cardinals("xx", [1]) == "other"
}

// CLDR's conditions for each form, as ICU 72 has them, with the languages that share them. Any
// other number is `other`. They're cut down to plain numbers with at most one decimal. ICU has none
// for prs or kmr, which follow fa and ku.
const cldr_amounts: List<(Text, Text)> = [
  ("vi th zh ja ko id my", ""),
  ("nb nn no el bg hu sq tr ku kmr ckb ps so ta ne om", "one: n = 1"),
  ("sv fi et en de nl ur sw", "one: i = 1 and v = 0"),
  ("da", "one: n = 1 or f != 0 and i = 0,1"),
  ("is", "one: f = 0 and i % 10 = 1 and i % 100 != 11 or f % 10 = 1 and f % 100 != 11"),
  ("fa prs am hi bn", "one: i = 0 or n = 1"),
  ("mk", "one: v = 0 and i % 10 = 1 and i % 100 != 11 or f % 10 = 1 and f % 100 != 11"),
  ("ti pa", "one: n = 0..1"),
  ("fr pt pt-BR", "one: i = 0,1; many: i != 0 and i % 1000000 = 0 and v = 0"),
  ("es it pt-PT", "one: n = 1; many: i != 0 and i % 1000000 = 0 and v = 0"),
  (
    "pl",
    """
      one: i = 1 and v = 0;
      few: v = 0 and i % 10 = 2..4 and i % 100 != 12..14;
      many: v = 0 and i != 1 and i % 10 = 0..1 or v = 0 and i % 10 = 5..9
        or v = 0 and i % 100 = 12..14
      """,
  ),
  (
    "uk ru",
    """
      one: v = 0 and i % 10 = 1 and i % 100 != 11;
      few: v = 0 and i % 10 = 2..4 and i % 100 != 12..14;
      many: v = 0 and i % 10 = 0 or v = 0 and i % 10 = 5..9 or v = 0 and i % 100 = 11..14
      """,
  ),
  (
    "hr bs sr",
    """
      one: v = 0 and i % 10 = 1 and i % 100 != 11 or f % 10 = 1 and f % 100 != 11;
      few: v = 0 and i % 10 = 2..4 and i % 100 != 12..14 or f % 10 = 2..4 and f % 100 != 12..14
      """,
  ),
  (
    "be",
    """
      one: n % 10 = 1 and n % 100 != 11;
      few: n % 10 = 2..4 and n % 100 != 12..14;
      many: n % 10 = 0 or n % 10 = 5..9 or n % 100 = 11..14
      """,
  ),
  (
    "sl",
    """
      one: v = 0 and i % 100 = 1;
      two: v = 0 and i % 100 = 2;
      few: v = 0 and i % 100 = 3..4 or v != 0
      """,
  ),
  ("cs sk", "one: i = 1 and v = 0; few: i = 2..4 and v = 0; many: v != 0"),
  (
    "lt",
    """
      one: n % 10 = 1 and n % 100 != 11..19;
      few: n % 10 = 2..9 and n % 100 != 11..19;
      many: f != 0
      """,
  ),
  ("lv", "zero: n % 10 = 0 or n % 100 = 11..19; one: n % 10 = 1 and n % 100 != 11 or f % 10 = 1"),
  ("fil tl", "one: v = 0 and i = 1,2,3 or v = 0 and i % 10 != 4,6,9 or v != 0 and f % 10 != 4,6,9"),
  ("he", "one: i = 1 and v = 0 or i = 0 and v != 0; two: i = 2 and v = 0"),
  ("ro", "one: i = 1 and v = 0; few: v != 0 or n = 0 or n != 1 and n % 100 = 1..19"),
  ("se sma smj smn sms", "one: n = 1; two: n = 2"),
  ("ar", "zero: n = 0; one: n = 1; two: n = 2; few: n % 100 = 3..10; many: n % 100 = 11..99"),
]

// The languages that aren't here only have `other` for positions.
const cldr_positions: List<(Text, Text)> = [
  ("fr ro vi fil tl", "one: n = 1"),
  ("ne", "one: n = 1..4"),
  ("hu", "one: n = 1,5"),
  ("sv", "one: n % 10 = 1,2 and n % 100 != 11,12"),
  ("uk", "few: n % 10 = 3 and n % 100 != 13"),
  ("be", "few: n % 10 = 2,3 and n % 100 != 12,13"),
  ("it", "many: n = 11,8,80,800"),
  ("sq", "one: n = 1; many: n % 10 = 4 and n % 100 != 14"),
  ("hi", "one: n = 1; two: n = 2,3; few: n = 4; many: n = 6"),
  ("bn", "one: n = 1,5,7,8,9,10; two: n = 2,3; few: n = 4; many: n = 6"),
  (
    "mk",
    """
      one: i % 10 = 1 and i % 100 != 11;
      two: i % 10 = 2 and i % 100 != 12;
      many: i % 10 = 7,8 and i % 100 != 17,18
      """,
  ),
  (
    "en",
    """
      one: n % 10 = 1 and n % 100 != 11;
      two: n % 10 = 2 and n % 100 != 12;
      few: n % 10 = 3 and n % 100 != 13
      """,
  ),
]

fn int_of(digits: Str) -> Int { digits.to_int() else panic("{digits} isn't a number") }

// Whether a relation such as "i % 100 != 12..14" holds. n is the number, i its whole part, f its
// decimals, and v how many of those it has.
fn holds(relation: Str, number: Number) -> Bool {
  words = relation.words().list()
  operand = match words[0] {
    "n" | "i" => Int(number.whole)
    "f" => if number.has_half { 5 } else { 0 }
    "v" => if number.has_half { 1 } else { 0 }
    else => panic("there's no operand {words[0]}")
  }

  value = if words[1] == "%" { operand % int_of(words[2]) } else { operand }
  is_listed = words[words.size - 1].split(',').any(range => {
    (low, high) = range.cut_text("..")
    int_of(low) <= value <= int_of(high else low)
  })

  is_fraction = words[0] == "n" and number.has_half
  (is_listed and not is_fraction) == words.has("=")
}

fn cldr_form(rules: Str, number: Number) -> Text {
  for rule in rules.split(';') {
    (form, some(condition)) = rule.cut(':') else continue
    for clause in condition.split_text(" or ") {
      if clause.split_text(" and ").all(relation => holds(relation, number)) { return form.trim() }
    }
  }

  "other"
}

fn numbers_to_try() -> List<Number> {
  wholes = [0, 1_000_000, 2_000_000].flat_map(start => List.filled_by(125, n => start + n))
    + List.filled_by(1000, n => 125 + n)
  wholes.flat_map(whole => [Number { whole }, Number { whole, has_half: true }])
}

test "every known language has CLDR's forms, for amounts and for positions" {
  set_time_limit(120s)
  (tags, amounts) = each(cldr_amounts)
  for tag in tags.words() {
    rules = Rules(tag)
    positions = cldr_positions.first_where(it => it.0.words().has(tag))?.1 else ""
    for number in numbers_to_try() {
      expect (tag, number, rules.cardinal(number).name) == (tag, number, cldr_form(amounts, number))
      expect (tag, number, rules.ordinal(number).name)
        == (tag, number, cldr_form(positions, number))
    }
  }
}

test "the known languages are just those whose forms are checked" {
  letters = "abcdefghijklmnopqrstuvwxyz".char_list().map(char => "{char}")
  pairs = letters.flat_map(first => letters.map(second => first + second))
  codes = pairs + pairs.flat_map(pair => letters.map(third => pair + third))
  checked = cldr_amounts.flat_map(it => it.0.words().map(tag => code_of(tag)))
  expect Set.of(codes.filter(code => Rules(code).is_known())) == Set.of(checked)
}
