import ./plurals { Number }

// Builds a fork from a kind and its labels, such as "plural, one other".
fn fork(tag: Str, description: Str) -> Fork {
  words = description.words().map(word => {
    if word.has(',') or word.has(':') { "{word}" } else { "{word} \{}" }
  })

  :parsed([:choice(choice, _)]) = syntax.parse("\{n, {words.join(" ")}}") else panic("not a choice")
  Fork { choice, rules: Rules(tag) }
}

test "an exact number comes before a form, and other comes last, in any order" {
  ukrainian = fork("uk", "plural, other one =1")
  expect [1, 21, 5].map(n => ukrainian.pick(:number(n))) == [2, 1, 0]
}

test "an offset applies to forms, and not to exact numbers" {
  guests = fork("en", "plural, offset:1 =1 one other")
  expect [1, 2, 3].map(n => guests.pick(:number(n))) == [0, 1, 2]
  expect Value.half_past(0).distance_from(2) == Number { whole: 1, has_half: true }
  expect Value.half_past(0).hundredths_after(2) == -150
}

test "values tell every language's branches apart" {
  forks = [fork("nb", "plural, =0 one other"), fork("pl", "plural, one few many other")]
  expect distinct_values(forks).map(value => value.text()) == ["0", "1", "2", "5", "1.5"]
  expect distinct_values([fork("nb", "select, mor other"), fork("en", "select, far other")])
    == [:word("mor"), :unlisted, :word("far")]
}

test "a select and a plural can share a number" {
  expect distinct_values([fork("nb", "select, 7 other"), fork("nb", "plural, one other")])
    == [:number(7), :number(1), :number(2)]
}

test "a branch tells the value only if just one value picks it" {
  expect fork("en", "plural, =0 one other").telling_branches() == [true, true, false]
  expect fork(each("uk", "fr"), "plural, one other").telling_branches() == [false, false]
  expect fork("nb", "select, mor other").telling_branches() == [true, false]
}

test "naming a million or two leaves the other millions to many" {
  french = fork("fr", each("plural, many =1000000 other", "plural, many =1000000 =2000000 other"))
  expect not french.telling_branches()[0] and french.unused_labels().is_empty()
}

test "naming a number or two leaves the other hundreds to Slovenian's forms" {
  slovenian = fork("sl", "plural, two {each("=2", "=2 =102 =202", "=72057594037927935")} other")
  expect not slovenian.telling_branches()[0] and slovenian.unused_labels().is_empty()
}

test "a branch that can't be picked is found" {
  expect fork("nb", "plural, =1 one few other").unused_labels() == [:form(:one), :form(:few)]
  expect fork("uk", "plural, =1 one few many other").unused_labels().is_empty()
  expect fork("fr", "plural, one many other").unused_labels().is_empty()
}

test "a form that has no branch is found" {
  expect fork("pl", "plural, one other").lacking_forms().map((form, n) => "{form.name} {n}")
    == ["few 2", "many 5"]
  expect fork("en", "plural, =1 other").lacking_forms().is_empty()
  expect fork("fr", "plural, one other").lacking_forms().is_empty()
}

test "no number goes a way that the distinct values miss" (whole: u32, has_half: Bool, offset: u8) {
  tags =
    "nb da is fa ti fr es pl uk hr cs lt ro se ar vi it en sv sq hi hu lv fil he sl mk be bn ne"
  var forks = List<Fork>()
  for tag in tags.words() {
    forks.push(fork(tag, "plural, offset:{offset} zero one two few many other"))
    forks.push(fork(tag, "selectordinal, offset:{offset} one two few many other"))
  }

  value: Value = if has_half { :half_past(whole) } else { :number(whole) }
  expect distinct_values(forks).any(tried => forks.all(it => it.pick(tried) == it.pick(value)))
}

type Tag = nb | da | fr | pl | uk | ro | ar | it | en | hi | lv | fil | he | sl | mk | bn
data Plural { tag: Tag, is_ordinal: Bool, offset: u8, named: [u8; 2] }

fn Plural.fork(self) -> Fork {
  kind = if @is_ordinal { "selectordinal" } else { "plural" }
  named = Set.of(@named).map(number => "={number}").join(" ")
  fork(@tag.name, "{kind}, offset:{@offset} {named} zero one two few many other")
}

test "nor does one when the offsets differ, and some numbers are named" (plurals: [Plural; 3]) {
  set_time_limit(120s)
  forks = plurals.map(plural => plural.fork())
  ways = Set.of(distinct_values(forks).map(value => forks.map(it => it.pick(value))))
  for whole in 0..600 {
    for value in [Value.number(whole), :half_past(whole), :number(1_000_000 + whole)] {
      expect ways.has(forks.map(it => it.pick(value)))
    }
  }
}

// The named numbers are one of 1 to 4, with any of the next few hundreds added.
test "a branch tells the count, or is unused, as trying every number says" (
  tag: Tag,
  is_ordinal: Bool,
  last_digit: u8,
  hundreds: [Bool; 4],
) {
  set_time_limit(120s)
  named = List.filled_by(4, at => 100 * at + 1 + last_digit % 4).filter(n => hundreds[n / 100])
  kind = if is_ordinal { "selectordinal" } else { "plural" }
  labels = "{named.map(n => "={n}").join(" ")} zero one two few many other"
  plural = fork(tag.name, "{kind}, {labels}")
  wholes =
    (List.filled_by(1000, n => Int(n)) + [1_000_000, 2_000_000]).map(n => plural.pick(:number(n)))
  halves = List.filled_by(10, n => plural.pick(:half_past(n)))
  (telling, unused) = (plural.telling_branches(), plural.unused_labels())
  for at, label in plural.choice.labels {
    expect telling[at] == (wholes.count(picked => picked == at) == 1)
    expect unused.has(label) == not (wholes.has(at) or halves.has(at))
  }
}
