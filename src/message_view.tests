import system { FakeDisk }
import extra/tui { Frame, Run }
import ./screens { app_of, demo_app, down, end, escape, frame_after, left, lines_of, render, right }

with Fs, Disk, FileInfo, FileControl = FakeDisk.new()

fn color_of(frame: Frame, text: Str) -> tui.Color? {
  frame.runs().flat_map(row => row).first_where(run => run.text.trim() == text)?.style.color
}

test "an open message has its languages side by side, for each sample" {
  expect lines_of(frame_after([end, "\r"])).filter(line => not line.contains("─")).first_items(9)
    == [
      "lønn.dager",
      "nb en D",
      "original",
      "n = 1",
      "Én dag A day",
      "n = 2",
      "2 dager Days",
      `! no {n}`,
      `D en Drops {n} when n = 2`,
    ]
}

test "empty text leaves its cell empty, where absent text falls back" {
  lines = lines_of(frame_after(["\r"], app_of(["nb a=Hei", "en a=", "pl"])))
  expect lines.has("original empty from nb") and lines.has("Hei Hei")
}

test "a loop is shown to its last step, however long it is" {
  keys = List.filled_by(301, i => "step{i % 300}")
  texts = List.filled_by(300, i => "nb {keys[i]}=\{@{keys[i + 1]}}")
  var app = app_of(texts.map(text => text[..])), session = ui.Session.new((80, 24))
  var seen = Set<Text>()
  session.send_keys("\r")
  for _ in 0..40 {
    for word in render(edit session, edit app).text().words() { seen.add(word) }
    session.send_keys(down)
  }

  expect keys.filter(key => not seen.has(key)).is_empty()
}

test "a borrowed phrase has the color of its language's heading, and the reader's own has none" {
  frame = frame_after(["\r"], app_of(["nb a=Hei", `nb b=lånt{@c}`, `en a=own{@b}`, "en c=again"]))
  expect color_of(frame, "lånt") == color_of(frame, "nb")
    and color_of(frame, "nb") != color_of(frame, "en")
  expect color_of(frame, "lånt") != :usual and color_of(frame, "again") == :usual
}

test "each borrowed language has its own color, and so do its values, in the list too" {
  lines = ["nb c=lånt", `en b=loan{navn}{@c}`, `pl a=swoje{@b}`]
  app = app_of(lines, `{"fallbacks": {"pl": ["en"]}}`)
  (opened, listed) = (frame_after(["\r"], app), frame_after(["l{end}\r", end], app))
  (norwegian, english) = (color_of(opened, "nb"), color_of(opened, "en"))
  frame = each(opened, listed)
  expect color_of(frame, "loan") == english and color_of(frame, "Kari") == english
  expect color_of(frame, "lånt") == norwegian and norwegian != english

  // The reader's own words are plain, so in the list they share a run with the cells before them.
  own = frame.runs().flat_map(row => row).filter(run => run.text.ends_with("swoje"))
  expect own.map(run => run.style.color) == [:usual]
  expect lines_of(frame_after(["\r", "t"], app, (160, 24)))
    .any(line => line.ends_with("swoje[en: loanKari][nb: lånt]"))
}

test "the demo's English and Ukrainian differ on a terminal with sixteen colors" {
  frame = frame_after(["\r"], demo_app())
  drawn = ["en", "uk"].map(tag => {
    color = color_of(frame, tag) else panic("it has a heading")
    tui.format_runs([tui.Run { text: "x", style: tui.Style { color } }], :ansi16)
  })

  expect drawn[0] != drawn[1]
}

test "t names the language of a borrowed phrase" {
  expect lines_of(frame_after([down, down, "\r", "t"])).has("Ring oss Call [nb: oss]")
}

test "n and p move between messages, and the list follows" {
  expect lines_of(frame_after(["\r", "p"]))[0] == "felles.oss"
  expect lines_of(frame_after(["\r", "nnnnnp"]))[0] == "hjem.ring"
  expect ui.highlighted_text(frame_after(["\r", "n", escape])).contains("hjem.hei")
}

test "languages that don't fit are reached with the arrows" {
  app = app_of(["nb a=Hei", "en a=Hi", "pl a=Cześć"])
  expect lines_of(frame_after(["\r"], app, (40, 12)))[..2] == ["a 1 more →", "nb en"]
  expect lines_of(frame_after(["\r", right, right], app, (40, 12)))[..2] == ["a ← 1 more", "en pl"]
  expect lines_of(frame_after(["\r", right, right, left], app, (40, 12)))[1] == "nb en"
}
