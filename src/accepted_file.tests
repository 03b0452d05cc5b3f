import file_details
import system { FakeDisk }
import tasks

with Fs, Disk, FileInfo, FileControl = disk_with_messages()

fn disk_with_messages() -> FakeDisk {
  var disk = FakeDisk.new()
  disk.files["texts/nb.json"] = copy `{}`.bytes
  disk
}

const digest = "0123456789abcdef0123456789abcdef"

fn fallback(key: Str, tag: Str = "en") -> Acceptance {
  Acceptance { key, tag, subject: "F", digest }
}

fn accept(acceptance: Acceptance) { _ = save("texts", Change { added: [acceptance] }) }

fn saved_text() -> Text { io.read_text("texts/accepted.txt") }

test "the file has a readable line for each acceptance, sorted" {
  for each in [fallback("lønn", "pl"), fallback("lønn"), fallback("a.b"), fallback("lønn")] {
    accept(each)
  }

  expect saved_text() == "a.b\ten\tF\t{digest}\nlønn\ten\tF\t{digest}\nlønn\tpl\tF\t{digest}\n"

  left = save("texts", Change { removed: [fallback("lønn")] })
  expect left.of("lønn") == [fallback("lønn", "pl")] and left == load("texts")
}

test "any key is read back, and takes one line" (text: Text) {
  key = each("", "\u{feff}", "\t\r\n", `\n"`, " ") + text
  expect parse(line_for(fallback(key))) == [fallback(key)]
}

test "with no file, nothing is accepted and none is made" {
  expect load("texts") == Acceptances() and Fs.files.size == 1
}

test "what editors and version control do to a file is understood" {
  io.save("texts/accepted.txt", "\u{feff}b\ten\tF\t{digest}\r\n\r\na\ten\tF\t{digest}")
  accept(fallback("c"))
  expect saved_text() == ["a", "b", "c"].map(key => "{key}\ten\tF\t{digest}\n").join("")
}

test "a line that can't be understood is named, and isn't saved over" {
  line: List<u8> = each(
    concat(["<<<<<<< HEAD"]),
    concat(["a\ten\tF"]),
    concat(["a\ten\tF\t{digest}\tmore"]),
    concat(["a\ten\tF\t{digest[1..]}"]),
    concat(["a\ten\tF\t{digest[1..]}x"]),
    concat(["a\t\tF\t{digest}"]),
    concat(["a\ten\tL\t{digest}"]),
    concat(["a\ten\tFine\t{digest}"]),
    concat(["a\\\ten\tF\t{digest}"]),
    concat([[0xff], "\ten\tF\t{digest}"]),
  )
  contents = concat([line_for(fallback("a")), "\n", line, "\n"])
  io.save("texts/accepted.txt", contents)
  expect load("texts") fails LoadError { message: "accepted.txt, line 3: this isn't an acceptance" }
  expect accept(fallback("b")) fails LoadError { .. }
  expect io.read("texts/accepted.txt") == contents
}

test "a link isn't saved through, even to a message file that's yet to be made" {
  file_details.make_symlink("en.json", "texts/accepted.txt")
  expect accept(fallback("a")) fails io.Error { .. }
  expect not io.exists("texts/en.json")
}

test "programs that save at the same time all succeed" {
  _ = tasks.map(["en", "pl", "uk"], tag => save("texts", Change { added: [fallback("a", tag)] }))
  expect load("texts").of("a").map(each => copy each.tag) == ["en", "pl", "uk"]
}

test "programs that save at the same time keep each other's acceptances, whatever fails" {
  accept(fallback("a", "nn"))
  var kept: List<Text> = ["nn"]
  simulate(() => {
    kept += tasks
      .map(["en", "pl", "uk"], tag => {
        accept(fallback("a", tag)) catch _ { return none }
        some(copy tag)
      })
      .filter_map(tag => copy tag)
  })

  saved = load("texts").of("a")
  for tag in kept { expect saved.has(fallback("a", tag)) }
}

test "a power cut leaves the old acceptances, with or without the new one" {
  accept(fallback("a"))
  Disk.power_loss_after = each(0..12)
  is_saved = {
    accept(fallback("b"))
    true
  } catch _ {
    false
  }

  Disk.restart(each(0..10))
  saved = load("texts")
  expect saved.of("a") == [fallback("a")]
  if is_saved { expect saved.of("b") == [fallback("b")] }
}
