import ./fixtures { catalog_of }

fn read_a(reader: LanguageId, lines: [Str]) -> Reading {
  catalog = catalog_of(lines)
  Reader(catalog, reader).read(catalog, "a")
}

fn text_in(language: LanguageId, text: Str) -> Piece { Piece { language, content: :text(text) } }

test "each phrase keeps the language that it came from" {
  reading = read_a(1, [`nb b=ring {@c}`, "nb c=oss", `en a=Please {@b}`, "en c=us"])
  expect reading.pieces == [text_in(1, "Please "), text_in(0, "ring "), text_in(1, "us")]
  expect reading.origin == 1 and reading.borrowed.keys() == ["b"] and reading.gaps.is_empty()
}

test "an included text that's empty stays empty" {
  expect read_a(1, [`nb a=Hei{@b}`, "nb b= du", "en b="]).pieces == [text_in(0, "Hei")]
}

test "what's missing or broken leaves a gap" {
  expect read_a(0, [`nb a={@b}{@b}`]).gaps == [:missing("b")]
  expect read_a(0, ["nb", "en a=Hi"]) is Reading { origin: none, gaps: [:missing("a")], .. }
  expect read_a(1, [`nb b={`, `en a={@b}`]).gaps is [:broken("b", 0, _)]
}

test "a loop is given in full, from inside it or on the way in" {
  expect read_a(0, [`nb a={@b}`, `nb b={@c}`, `nb c={s, select, x {{@a}} other {}}`]).gaps
    == [:circular(["a", "b", "c", "a"])]
  expect read_a(0, [`nb a={@b}`, `nb b={@c}`, `nb c={@b}`]).gaps == [:circular(["b", "c", "b"])]
}

test "a message in two loops reports both" {
  expect read_a(0, [`nb a={@a}{@b}`, `nb b={@a}`]).gaps
    == [:circular(["a", "a"]), :circular(["a", "b", "a"])]
}

test "a fallback can close a loop for one reader alone" {
  lines = ["nb a=Hei", `nb b={@a}`, `en a={@b}`]
  expect read_a(0, lines).gaps.is_empty() and read_a(1, lines).gaps == [:circular(["a", "b", "a"])]
}

test "includes that multiply or never seem to end are cut off, and hide no loop" {
  (levels, copies) = each((60, 2), (1100, 1))
  var lines: List<Text> = [`nb a={@0}{@a}`, "nb {levels}="]
  for level in 0..levels { lines.push("nb {level}=" + "\{@{level + 1}}".repeat(copies)) }
  expect read_a(0, lines.map(line => line[..])).gaps == [:too_large, :circular(["a", "a"])]
}

test "includes are followed all the way, up to near the limits on depth and size" {
  (levels, words) = each((990, "x"), (99, "x".repeat(1000)))
  var lines: List<Text> = [`nb a={@0}`, "nb {levels}=slutt"]
  for level in 0..levels { lines.push("nb {level}={words}\{@{level + 1}}") }
  reading = read_a(0, lines.map(line => line[..]))
  expect reading.gaps.is_empty() and reading.pieces.last() == text_in(0, "slutt")
}
