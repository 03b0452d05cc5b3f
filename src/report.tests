import ./fixtures { catalog_of }

// Returns the report's lines with a bar for each tab, and whether it's serious.
fn report_on(lines: [Str]) -> (List<Text>, Bool) {
  var printed = List<u8>()
  is_serious = write(Audience(catalog_of(lines)), Acceptances(), none, line => printed.extend(line))
  (printed.utf8_lossy().lines().map(line => line.replace("\t", "|")), is_serious)
}

test "a language's problems are in the help's order, whatever order they're met in" {
  (lines, _) = report_on([`nb a={@b}{@c}{@a}{n, plural, other {}}`, `nb b={`])
  expect lines.map(line => line.split('|').list()[..3].join(" "))
    == ["a nb L", "a nb X", "a nb B", "a nb P", "b nb B"]
}

test "a text is as it's written, with its includes and quotations" {
  expect report_on([`nb a={@b} '{'{navn}'}'`, "nb b=Hei", "en a=it''s", "en b=Hi"]).0
    == [`a|en|D|Drops {navn}|{@b} '{'{navn}'}'|it''s`]
}

test "a missing text is an empty field, and the original is the first that can be read" {
  expect report_on(["nb", "en a=Hi"]).0 == ["a|nb|X|Missing: a, and no fallback has it|Hi|"]
  expect report_on(["nb a=}"]).0
    == ["a|nb|B|Broken: a in nb: nothing opened the } at character 1||}"]
}

test "a tab or a line break is one space, in any field" {
  gap = each("\t", "\n", "\r", "\r\n", "\u{b}", "\u{c}", "\u{85}", "\u{2028}", "\u{2029}")
  expect report_on(["nb a{gap}b=\{@c{gap}d}"]).0
    == [`a b|nb|X|Missing: c d, and no fallback has it|{@c d}|{@c d}`]
}

test "choices may be nested 99 deep, and no deeper" {
  (depth, problems) = each((99, ""), (100, "B Broken: a in nb: its choices are nested too deeply"))
  (lines, _) = report_on(["nb a=" + `{s, select, other {`.repeat(depth) + "x" + "}}".repeat(depth)])
  expect lines.map(line => line.split('|').list()[2..4].join(" ")).join("") == problems
}

test "only D, I, S, L, X and B are serious" {
  (text, marks, is_serious) = each(
    (`en a={s, select, x {} other {}}`, "", false),
    ("en a=", "D", true),
    (`en a={s, select, x {} other {{t}}}`, "I", true),
    (`en a={s, select, other {}}`, "S", true),
    (`en a={s, select, x {} other {{@a}}}`, "L", true),
    (`en a={s, select, x {} other {{@c}}}`, "X", true),
    (`en a={`, "B", true),
    (`en a={s, select, x {} other {{@b}}}`, "MF", false),
    (`en a={s, plural, other {}}`, "P", false),
  )
  own = if marks == "MF" { "en" } else { "en b=Hi" }
  (lines, found) = report_on([`nb a={s, select, x {} other {}}`, "nb b=Hei", text, own])
  expect lines.map(line => line.split('|').list()[2]).join("") == marks and found == is_serious
}
