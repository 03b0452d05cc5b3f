import system { FakeDisk }
import ./screens { app_of, demo_app, down, escape, finds, frame_after, lines_of }

with Fs, Disk, FileInfo, FileControl = FakeDisk.new()

fn keys_after(groups: [Str]) -> Text {
  firsts = lines_of(frame_after(groups)).map(line => copy line.cut(' ').0)
  firsts.filter(word => word.has('.')).join(" ")
}

test "menus narrow by screen and problem together, and c clears them" {
  by_screen = "s{down}{down}\r"
  expect keys_after([by_screen]) == "hjem.hei hjem.ring"
  expect keys_after([by_screen, "p{down}{down}\r"]) == "hjem.hei"
  expect keys_after([by_screen, "p{down}{down}", escape]) == "hjem.hei hjem.ring"
  expect keys_after([by_screen, "/x\r", "c"]) == keys_after([])
}

test "a menu says how many messages each choice leaves" {
  expect lines_of(frame_after(["p"])).any(line => line.contains("Dropped placeholder (D) 2"))
}

test "the screen menu has the keys that have no screen first" {
  menu = lines_of(frame_after(["s"], app_of(["nb ting=Ting", "nb hjem.hei=Hei"])))
  items = menu.filter_map(line => line.split_text("│").get(1)?.trim())
  expect items.first_items(3) == ["All 2", "(no screen) 1", "hjem 1"]
}

test "the list narrows as a search is typed, and its letters aren't shortcuts" {
  expect keys_after(["/oss"]) == "felles.oss hjem.ring"
  expect keys_after(["/call\r"]) == "hjem.ring"
  expect keys_after(["/call", escape]) == keys_after([])
  expect lines_of(frame_after(["/q\r\r"])).has("No messages match.")
}

test "the arrows move through the results while a search is typed" {
  expect lines_of(frame_after(["/oss", down, "\r", "\r"]))[0] == "hjem.ring"
}

test "the selection survives narrowing, and n keeps to the narrowed list" {
  expect lines_of(frame_after([down, down, "/oss\r", "\r"]))[0] == "hjem.ring"
  expect lines_of(frame_after(["/oss\r", "\r", "n"]))[0] == "hjem.ring"
}

test "a search combines with the screen, and the menu counts what it finds on the others" {
  (choose_klage, search) = ("s{down.repeat(3)}\r", "/far til ett barn\r")
  lines = lines_of(frame_after([choose_klage, search], demo_app()))
  expect lines[1].starts_with("Screen: klage") and lines.has("No messages match.")

  menu = lines_of(frame_after([choose_klage, search, "s"], demo_app()))
  expect menu.any(line => line.contains("soknad 1")) and menu.any(line => line.contains("klage 0"))
}

test "a search finds a sentence of the demo's, whether or not a row of samples has it" {
  typed = each("far til ett barn", "mor til 2 barn", "mor til ett barn", "FATHER OF ONE CHILD")
  frame = frame_after(["/{typed}\r"], demo_app())
  expect frame.text().contains(" 1 of 17 messages")
  expect ui.highlighted_text(frame).contains("soknad.barn")
}

test "a search finds neither a number that isn't a sample, nor words that no reader gets" {
  typed = each("mor til 7 barn", "mor til one child")
  expect lines_of(frame_after(["/{typed}\r"], demo_app())).has("No messages match.")
}

test "a message that's found without its markup is still shown with it" {
  app = app_of(["nb a=Du <b>får</b> svar"])
  expect lines_of(frame_after(["/du får svar\r"], app)).has("a · Du <b>får</b> svar")
  expect lines_of(frame_after(["/du får svar\r", "\r"], app)).has("Du <b>får</b> svar")
}

test "a search finds words that have invisible breaks and joiners in them" {
  app = app_of(["nb a=Søk om arbeids\u{200b}avklarings\u{200b}penger i dag"])
  expect finds(app, "arbeidsavklaringspenger") and not finds(app, "arbeids avklarings")
  expect finds(app, "arb\u{200b}eidsavklaringspenger")
  expect finds(app, "\x1b[200~arbeidsavklaringspen\u{200b}ger\x1b[201~")  // This is pasted.
  expect finds(app_of(["nb a=Ring{each("\u{2060}", "\u{feff}")} oss"]), "ring oss")
}
