fn cardinals(tag: Str, numbers: [Size]) -> Text {
  numbers.map(whole => Rules(tag).cardinal(Number { whole }).name).join(" ")
}

fn ordinals(tag: Str, numbers: [Size]) -> Text {
  numbers.map(whole => Rules(tag).ordinal(Number { whole }).name).join(" ")
}

test "most languages here only set 1 apart" {
  expect cardinals(each("nb", "nn", "en", "so", "da"), [0, 1, 2, 21]) == "other one other other"
}

test "Sami has a form for two" {
  expect cardinals("se", [0, 1, 2, 3, 22]) == "other one two other other"
}

test "Slavic and Baltic languages go by the last digits" {
  numbers: [Size] = [0, 1, 2, 5, 11, 12, 21, 22, 112]
  expect cardinals("pl", numbers) == "many one few many many many many few many"
  expect cardinals("uk", numbers) == "many one few many many many one few many"
  expect cardinals("hr", numbers) == "other one few other other other one few other"
  expect cardinals("cs", numbers) == "other one few other other other other other other"
  expect cardinals("lt", numbers) == "other one few few other other one few other"
}

test "Arabic has all six forms" {
  expect cardinals("ar", [0, 1, 2, 3, 10, 11, 99, 100, 102, 103])
    == "zero one two few few many many other other few"
}

test "the other rules" {
  expect cardinals("fr", [0, 1, 2, 1_000_000]) == "one one other many"
  expect cardinals("es", [0, 1, 2, 1_000_000]) == "other one other many"
  expect cardinals(each("ti", "fa"), [0, 1, 2]) == "one one other"
  expect cardinals("ro", [0, 1, 19, 20, 101]) == "few one few other few"
  expect cardinals("is", [1, 11, 21]) == "one other one"
  expect cardinals("vi", [1, 2]) == "other other"
}

test "one and a half" {
  number = Number { whole: 1, has_half: true }
  forms = ["nb", "pl", "fr", "da", "lt", "ro"].map(tag => Rules(tag).cardinal(number).name)
  expect forms.join(" ") == "other other one one many few"
}

test "positions have rules of their own" {
  expect ordinals("en", [1, 2, 3, 4, 11, 12, 13, 21]) == "one two few other other other other one"
  expect ordinals("sv", [1, 2, 3, 12]) == "one one other other"
  expect ordinals("nb", [1, 2]) == "other other"
}

test "a region matters only where it has its own rule" {
  expect cardinals(each("pl-PL", "pl_PL", "PL"), [2]) == "few"
  expect cardinals("pt-BR", [0]) == "one" and cardinals("pt_PT", [0]) == "other"
  expect cardinals("pt-PT-ao1990", [0]) == "other"
}

test "an unknown language isn't guessed at" {
  expect not Rules("xx").is_known() and cardinals("xx", [1]) == "other"
}
