import system { FakeDisk }
import ./acceptances { Acceptance, Change }
import ./comparison { Audience }
import ./digests
import ./fixtures { catalog_of }
import ./screens {
  app_of, demo_app, demo_files, down, end, escape, frame_after, has_text, lines_of, started,
}

with Fs, Disk, FileInfo, FileControl = FakeDisk.new()

const money: [Str] = [
  `nb a={g, select, kvinne {Hun} other {Hen}} får {sum}.`,
  "en a=They get money.",
]

const two_drops: [Str] = [`nb a={navn} får {sum}`, "en a=Money", "pl a=Pieniądze"]

// Saves an acceptance of one of those drops, for English.
fn accept_in_english(subject: Str) {
  catalog = catalog_of(two_drops)
  digest = digests.of(catalog, Audience(catalog).compare("a"), 1)
  added = [Acceptance { key: "a", tag: "en", subject, digest }]
  io.make_folders("texts")
  _ = accepted_file.save("texts", Change { added })
}

fn saved_lines() -> Int { io.read_text("texts/accepted.txt").lines().size }

test "a accepts one problem at a time, which lasts until it's taken back" {
  menu = frame_after(["\r", "a"], app_of(money))
  expect ui.highlighted_text(menu).contains(`Drops {g}`) and has_text(menu, `│ D en Drops {sum}`)
  expect not io.exists("texts/accepted.txt")
  expect lines_of(frame_after(["\r", "a\r"], app_of(money)))[1] == "nb en D"

  for groups in [["\r", "a{down}\r"], ["\r", ""]] {
    opened = lines_of(frame_after(groups.map(keys => keys[..]), app_of(money), (80, 30)))
    expect opened[1] == "nb en"
      and opened.has(`! no {sum}`)
      and opened.has(`en Drops {sum} (accepted)`)
  }

  counts = frame_after(["p"], app_of(money))
  expect has_text(counts, "Any problem 0") and has_text(counts, "Accepted 1") and saved_lines() == 2
  expect has_text(frame_after(["\r", "a{down}\r", escape], app_of(money)), "a · D")
  expect saved_lines() == 1
}

test "an accepted problem has no mark, but keeps its line and its rows" {
  accept_in_english(`D {sum}`)
  expect lines_of(frame_after([], app_of(two_drops))).any(line => line.starts_with("a · D D"))

  accept_in_english(`D {navn}`)
  app = app_of(two_drops)
  listed = lines_of(frame_after([], app))
  expect listed.any(line => line.starts_with("a · · D")) and listed.has("D Dropped placeholder: pl")

  opened = lines_of(frame_after(["\r"], app))
  expect opened[1] == "nb en pl D" and opened.has(`! no {sum} ! no {sum}`)
  expect opened.has(`en Drops {sum} (accepted)`) and opened.has(`D pl Drops {sum}`)
}

test "an accepted problem counts under Accepted alone, for its own language" {
  (steps, open, accepted) = each((0, 1, 1), (1, 0, 0), (2, 0, 1), (3, 1, 0))
  for subject in [`D {navn}`, `D {sum}`] { accept_in_english(subject) }
  menu = frame_after(["l{down.repeat(steps)}\r", "p"], app_of(two_drops))
  for item in ["Any problem {open}", "Dropped placeholder (D) {open}", "Accepted {accepted}"] {
    expect lines_of(menu).any(line => line.contains(item))
  }
}

test "an acceptance whose problem is gone isn't counted, but stays in the file" {
  _ = frame_after(["\r", "a\r"], app_of([`nb a=Hei {navn}`, "nb b=Takk", "en a=Hello"]))
  first = io.read_text("texts/accepted.txt")
  expect first.starts_with("a\ten\tD \{navn}\t")

  mended = app_of([`nb a=Hei {navn}`, "nb b=Takk", `en a=Hello {navn}`])
  expect has_text(frame_after(["p"], mended), "Accepted 0")
  _ = frame_after([down, "\r", "a\r"], mended)
  expect saved_lines() == 2 and io.read_text("texts/accepted.txt").starts_with("{first}b\ten\tF\t")
}

test "n and p go on from a message that accepting took off the list" {
  lines = ["a", "b", "c"].flat_map(key => ["nb {key}=Hei, \{navn}!", "en {key}=Hello!"])
  app = app_of(lines.map(line => line[..]))
  (keys, shown) = each(("", "b"), ("n", "c"), ("np", "a"), ("p", "a"))
  expect lines_of(frame_after(["p{down}{down}\r", down, "\r", "a\r", keys], app))[0] == shown
}

test "two programs keep each other's acceptances" {
  (first, second) = (demo_app(), started())
  open_number = "/felles.telefon\r\r"
  _ = frame_after([open_number, "a\r", "a{down}\r"], first)
  last = frame_after([open_number, "a{down}{down}\r", "a{end}\r"], second)
  expect lines_of(last)[1] == "nb en nn pl uk" and saved_lines() == 4

  counts = frame_after(["p"], started())
  for text in ["Any problem 14", "untranslated (F) 8", "Accepted 1"] {
    expect has_text(counts, text)
  }

  expect has_text(frame_after([], started()), "felles.telefon · · · · ·")
  for (name, bytes) in demo_files { expect io.read("texts/{name}") == bytes }
}

test "the menu has a loop, but won't accept it" {
  frame = frame_after(["/klage.frist\r\r", "a\r"], demo_app())
  expect ui.highlighted_text(frame).contains("Loop: klage.frist")
  expect has_text(frame, "A problem marked L can't be accepted.")
    and not io.exists("texts/accepted.txt")
}

test "a message with no problems has an empty menu, and the help has the key" {
  app = app_of(["nb a=Hei"])
  expect has_text(frame_after(["\r", "a"], app), "│ No problems")
  expect frame_after(["\r", "a\r"], app).text() == frame_after(["\r"], app).text()
  expect has_text(frame_after(["?"], app), "a accept a problem")
}

test "if saving fails, it says why, and nothing changes" {
  app = app_of(money)
  (is_full, reason) = each((true, "full"), (false, "line 1"))
  if is_full { Fs.free_bytes = 0 } else { io.save("texts/accepted.txt", "=======") }
  files = copy Fs.files
  frame = frame_after(["\r", "a\r"], app, (120, 24))
  expect has_text(frame, "Saving failed, so nothing changed") and has_text(frame, reason)
  expect frame_after(["\r", "a\r", escape], app).text() == frame_after(["\r"], app).text()
  expect Fs.files == files
}
