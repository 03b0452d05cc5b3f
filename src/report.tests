import ./fixtures { catalog_of, report_on }

// Returns the report's lines, with a bar for each tab.
fn lines_of(lines: [Str]) -> List<Text> {
  report_on(catalog_of(lines)).0.lines().map(line => line.replace("\t", "|"))
}

test "a language's problems are in the help's order, whatever order they're met in" {
  lines = lines_of([`nb a={@b}{@c}{@a}{n, plural, other {}}`, `nb b={`])
  expect lines.map(line => line.split('|').list()[..3].join(" "))
    == ["a nb L", "a nb X", "a nb B", "a nb P", "b nb B"]
}

test "a text is as it's written, with its includes and quotations" {
  expect lines_of([`nb a={@b} '{'{navn}'}'`, "nb b=Hei", "en a=it''s", "en b=Hi"])
    == [`a|en|D|Drops {navn}|{@b} '{'{navn}'}'|it''s`]
}

test "a missing text is an empty field, and the original is the first that can be read" {
  expect lines_of(["nb", "en a=Hi"]) == ["a|nb|X|Missing: a, and no fallback has it|Hi|"]
  expect lines_of(["nb a=}"]) == ["a|nb|B|Broken: a in nb: nothing opened the } at character 1||}"]
}

test "a tab or a line break is one space, in any field" {
  gap = each("\t", "\n", "\r", "\r\n", "\u{b}", "\u{c}", "\u{85}", "\u{2028}", "\u{2029}")
  expect lines_of(["nb a{gap}b=\{@c{gap}d}"])
    == [`a b|nb|X|Missing: c d, and no fallback has it|{@c d}|{@c d}`]
}

test "choices may be nested 99 deep, and no deeper" {
  (depth, problems) = each((99, ""), (100, "B Broken: a in nb: its choices are nested too deeply"))
  lines = lines_of(["nb a=" + `{s, select, other {`.repeat(depth) + "x" + "}}".repeat(depth)])
  expect lines.map(line => line.split('|').list()[2..4].join(" ")).join("") == problems
}

test "only D, I, S, L, X and B are serious" {
  (text, marks, is_serious) = each(
    (`en a={s, select, x {} other {}}`, "", false),
    ("en a=", "D", true),
    (`en a={s, select, x {} other {{t}}}`, "I", true),
    (`en a={s, select, other {}}`, "S", true),
    (`en a={s, select, x {} other {{@a}}}`, "L", true),
    (`en a={s, select, x {} other {{@c}}}`, "X", true),
    (`en a={`, "B", true),
    (`en a={s, select, x {} other {{@b}}}`, "MF", false),
    (`en a={s, plural, other {}}`, "P", false),
  )
  own = if marks == "MF" { "en" } else { "en b=Hi" }
  (printed, found) =
    report_on(catalog_of([`nb a={s, select, x {} other {}}`, "nb b=Hei", text, own]))
  expect printed.lines().map(line => line.split('\t').list()[2]).join("") == marks
  expect found == is_serious
}
