import system { FakeDisk }
import extra/tui { Frame }
import ./screens {
  app_of, demo_app, down, end, escape, finds, frame_after, left, lines_of, render, right,
  usual_lines,
}

with Fs, Disk, FileInfo, FileControl = FakeDisk.new()

fn color_of(frame: Frame, text: Str) -> tui.Color? {
  frame.runs().flat_map(row => row).first_where(run => run.text.trim() == text)?.style.color
}

test "the list marks each language's problems, beside the source's words" {
  lines = lines_of(frame_after([]))
  expect lines.has("Key nb en As read in nb")
  expect lines.has("felles.oss · F oss") and lines.has("hjem.hei · D Hei, Kari")
  expect lines.has("hjem.ring · M Ring oss")
}

test "the selected row's marks are spelled out" {
  expect lines_of(frame_after([down])).has("D Dropped placeholder: en")
}

test "an open message has its languages side by side, for each sample" {
  expect lines_of(frame_after([end, "\r"])).filter(line => not line.contains("─")).first_items(9)
    == [
      "lønn.dager",
      "nb en D",
      "original",
      "n = 1",
      "Én dag A day",
      "n = 2",
      "2 dager Days",
      `! no {n}`,
      `D en Drops {n} when n = 2`,
    ]
}

test "a borrowed phrase has the color of its language's heading, and the reader's own has none" {
  frame = frame_after(["\r"], app_of(["nb a=Hei", `nb b=lånt{@c}`, `en a=own{@b}`, "en c=again"]))
  expect color_of(frame, "lånt") == color_of(frame, "nb")
    and color_of(frame, "nb") != color_of(frame, "en")
  expect color_of(frame, "lånt") != :usual and color_of(frame, "again") == :usual
}

test "each borrowed language has its own color, and so do its values, in the list too" {
  lines = ["nb c=lånt", `en b=loan{navn}{@c}`, `pl a=swoje{@b}`]
  app = app_of(lines, `{"fallbacks": {"pl": ["en"]}}`)
  (opened, listed) = (frame_after(["\r"], app), frame_after(["l{end}\r", end], app))
  (norwegian, english) = (color_of(opened, "nb"), color_of(opened, "en"))
  frame = each(opened, listed)
  expect color_of(frame, "loan") == english and color_of(frame, "Kari") == english
  expect color_of(frame, "lånt") == norwegian and norwegian != english

  // The reader's own words are plain, so in the list they share a run with the cells before them.
  own = frame.runs().flat_map(row => row).filter(run => run.text.ends_with("swoje"))
  expect own.map(run => run.style.color) == [:usual]
  expect lines_of(frame_after(["\r", "t"], app, (160, 24)))
    .any(line => line.ends_with("swoje[en: loanKari][nb: lånt]"))
}

test "t names the language of a borrowed phrase" {
  expect lines_of(frame_after([down, down, "\r", "t"])).has("Ring oss Call [nb: oss]")
}

test "empty text leaves its cell empty, where absent text falls back" {
  lines = lines_of(frame_after(["\r"], app_of(["nb a=Hei", "en a=", "pl"])))
  expect lines.has("original empty from nb") and lines.has("Hei Hei")
}

test "a loop is shown to its last step, however long it is" {
  keys = List.filled_by(301, i => "step{i % 300}")
  texts = List.filled_by(300, i => "nb {keys[i]}=\{@{keys[i + 1]}}")
  var app = app_of(texts.map(text => text[..])), session = ui.Session.new((80, 24))
  var seen = Set<Text>()
  session.send_keys("\r")
  for _ in 0..40 {
    for word in render(edit session, edit app).text().words() { seen.add(word) }
    session.send_keys(down)
  }

  expect keys.filter(key => not seen.has(key)).is_empty()
}

test "n and p move between messages, and the list follows" {
  expect lines_of(frame_after(["\r", "p"]))[0] == "felles.oss"
  expect lines_of(frame_after(["\r", "nnnnnp"]))[0] == "hjem.ring"
  expect ui.highlighted_text(frame_after(["\r", "n", escape])).contains("hjem.hei")
}

test "languages that don't fit are reached with the arrows" {
  app = app_of(["nb a=Hei", "en a=Hi", "pl a=Cześć"])
  expect lines_of(frame_after(["\r"], app, (40, 12)))[..2] == ["a 1 more →", "nb en"]
  expect lines_of(frame_after(["\r", right, right], app, (40, 12)))[..2] == ["a ← 1 more", "en pl"]
  expect lines_of(frame_after(["\r", right, right, left], app, (40, 12)))[1] == "nb en"
}

fn keys_after(groups: [Str]) -> Text {
  firsts = lines_of(frame_after(groups)).map(line => copy line.cut(' ').0)
  firsts.filter(word => word.has('.')).join(" ")
}

test "the list narrows as a search is typed, and its letters aren't shortcuts" {
  expect keys_after(["/oss"]) == "felles.oss hjem.ring"
  expect keys_after(["/call\r"]) == "hjem.ring"
  expect keys_after(["/call", escape]) == keys_after([])
  expect lines_of(frame_after(["/q\r\r"])).has("No messages match.")
}

test "the arrows move through the results while a search is typed" {
  expect lines_of(frame_after(["/oss", down, "\r", "\r"]))[0] == "hjem.ring"
}

test "menus narrow by screen and problem together, and c clears them" {
  by_screen = "s{down}{down}\r"
  expect keys_after([by_screen]) == "hjem.hei hjem.ring"
  expect keys_after([by_screen, "p{down}{down}\r"]) == "hjem.hei"
  expect keys_after([by_screen, "p{down}{down}", escape]) == "hjem.hei hjem.ring"
  expect keys_after([by_screen, "/x\r", "c"]) == keys_after([])
}

test "a menu says how many messages each choice leaves" {
  expect lines_of(frame_after(["p"])).any(line => line.contains("Dropped placeholder (D) 2"))
}

test "the screen menu has the keys that have no screen first" {
  menu = lines_of(frame_after(["s"], app_of(["nb ting=Ting", "nb hjem.hei=Hei"])))
  items = menu.filter_map(line => line.split_text("│").get(1)?.trim())
  expect items.first_items(3) == ["All 2", "(no screen) 1", "hjem 1"]
}

test "a missing branch is in the list, the problem menu and the help" {
  app = app_of([
    `nb a={svar, select, innvilget {Søknaden er innvilget.} other {Søknaden er avslått.}}`,
    `en a={svar, select, granted {Approved.} other {Refused.}}`,
  ])

  expect lines_of(frame_after([], app)).has("S Missing branch: en")
  expect lines_of(frame_after(["\r"], app))
    .has(`S en Lacks the branch innvilget of {svar}, but has granted`)
  expect lines_of(frame_after(["?"], app)).any(line => line.contains("S Missing branch"))

  narrow = "p{down.repeat(4)}\r"
  english = lines_of(frame_after([narrow, "l{end}\r"], app))
  expect english[1].contains("Missing branch (S)") and english.has("a · S Approved.")
  expect lines_of(frame_after([narrow, "l{down}\r"], app)).has("No messages match.")
}

test "choosing a language lists what its readers get" {
  expect lines_of(frame_after(["l{end}\r"])).has("hjem.ring · M Call oss")
}

test "the selection survives narrowing, and n keeps to the narrowed list" {
  expect lines_of(frame_after([down, down, "/oss\r", "\r"]))[0] == "hjem.ring"
  expect lines_of(frame_after(["/oss\r", "\r", "n"]))[0] == "hjem.ring"
}

test "? explains the colors and the marks" {
  expect frame_after([each("", "\r"), "?"]).text().contains("Loop of includes")
  expect frame_after(["?", escape]).text() == frame_after([]).text()
}

test "any keys at any size leave a listed message selected" (
  picks: List<u8>,
  width: u8,
  height: u8,
) {
  set_time_limit(120s)
  var app = app_of(usual_lines), session = ui.Session.new((1 + width % 100, 1 + height % 30))

  // Random keys seldom get as far as accepting a problem that the list is narrowed by.
  session.send_keys(each("", "p{down}\r\ra"))
  _ = render(edit session, edit app)
  for pick in picks.first_items(60) {
    events = session.active_events()
    session.send_event(events[pick % events.size])
    _ = render(edit session, edit app)
    expect app.rows.is_empty() or app.selected < app.rows.size
    if app.opened is some(message) {
      expect app.entries.value[message.at].key == message.compared.key
      if app.rows.has(message.at) {
        expect app.entry(app.selected)?.key == message.compared.key
      } else {
        expect Fs.files.has("texts/accepted.txt")  // Nothing else takes it off the list.
      }
    }
  }
}

test "languages share one column of marks if there's no room for one each" {
  expect lines_of(frame_after([], size: (36, 24))).has("hjem.hei D Hei, Kari")
  expect lines_of(frame_after(["l{down}\r"], size: (36, 24))).has("hjem.hei · Hei, Kari")
}

test "a line break is marked in the list, and kept in an open message" {
  app = app_of(["nb a=Hilsen\noss"])
  expect lines_of(frame_after([], app)).has("a · Hilsen↵oss")
  expect lines_of(frame_after(["\r"], app)).has("oss")
}

test "a message that's found without its tags is still shown with them" {
  app = app_of(["nb a=Du <b>får</b> svar"])
  expect lines_of(frame_after(["/du får svar\r"], app)).has("a · Du <b>får</b> svar")
  expect lines_of(frame_after(["/du får svar\r", "\r"], app)).has("Du <b>får</b> svar")
}

test "a search finds a sentence of the demo's, whether or not a row of samples has it" {
  typed = each("far til ett barn", "mor til 2 barn", "mor til ett barn", "FATHER OF ONE CHILD")
  frame = frame_after(["/{typed}\r"], demo_app())
  expect frame.text().contains(" 1 of 17 messages")
  expect ui.highlighted_text(frame).contains("soknad.barn")
}

test "a search finds neither a number that isn't a sample, nor words that no reader gets" {
  typed = each("mor til 7 barn", "mor til one child")
  expect lines_of(frame_after(["/{typed}\r"], demo_app())).has("No messages match.")
}

test "a search combines with the screen, and the menu counts what it finds on the others" {
  (choose_klage, search) = ("s{down.repeat(3)}\r", "/far til ett barn\r")
  lines = lines_of(frame_after([choose_klage, search], demo_app()))
  expect lines[1].starts_with("Screen: klage") and lines.has("No messages match.")

  menu = lines_of(frame_after([choose_klage, search, "s"], demo_app()))
  expect menu.any(line => line.contains("soknad 1")) and menu.any(line => line.contains("klage 0"))
}

test "the demo's English and Ukrainian differ on a terminal with sixteen colors" {
  frame = frame_after(["\r"], demo_app())
  drawn = ["en", "uk"].map(tag => {
    color = color_of(frame, tag) else panic("it has a heading")
    tui.format_runs([tui.Run { text: "x", style: tui.Style { color } }], :ansi16)
  })

  expect drawn[0] != drawn[1]
}

test "a search finds words that have invisible breaks and joiners in them" {
  app = app_of(["nb a=Søk om arbeids\u{200b}avklarings\u{200b}penger i dag"])
  expect finds(app, "arbeidsavklaringspenger") and not finds(app, "arbeids avklarings")
  expect finds(app, "arb\u{200b}eidsavklaringspenger")
  expect finds(app, "\x1b[200~arbeidsavklaringspen\u{200b}ger\x1b[201~")  // This is pasted.
  expect finds(app_of(["nb a=Ring{each("\u{2060}", "\u{feff}")} oss"]), "ring oss")
}
