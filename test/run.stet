// Types into the built program, PROGRAM, on a terminal of its own, and checks what it draws.
// It finds, reports and accepts the one mistake in a catalog as large as a big application's, and
// searches another.
import exec
import io
import json
import net
import settings
import tasks
import extra/tui

// Plays the program's output on `screen`, which is a terminal emulator, until that shows `text`.
fn wait_for(terminal: net.Conn, edit screen: tui.Pane, text: Str) {
  while not screen.frame(0).text().contains(text) {
    output = tasks.limit_waits(60s, () => terminal.next()) catch _ { none }
    _ = screen.push(output else panic("it didn't show {text}, but {screen.frame(0).text()}"))
  }
}

fn write_messages() {
  io.make_folders("texts")
  for tag in ["nb", "nn", "en", "so"] {
    var texts = Map<Text, Text>()
    for number in 0..10_000 {
      texts["screen{number % 50}.text{number}"] =
        `{sum} for {n, plural, one {# dag} other {# dager}}`
    }

    if tag == "en" {
      texts["screen7.text9007"] = `{n, plural, one {{sum} for a day} other {# days}}`
    }

    io.save("texts/{tag}.json", json.encode(texts))
  }
}

// Each message has markup and one of the team's values, and every fourth has two choices. One more
// is a letter with sixty optional paragraphs.
fn write_messages_to_search() {
  io.remove_tree("texts")
  io.make_folders("texts")
  io.save("texts/languages.json", `{"samples": {"kontor": "Nav Tøyen", "n": 14, "p3": "x"}}`)
  for tag in "nb nn en so pl uk de fr es sv".words() {
    var texts = Map<Text, Text>()
    for number in 1..20_000 {
      received = `mottatt av {kontor}`
      choices = `{rolle, select, mor {mor} other {far}} til {n, plural, one {ett} other {#}} barn`
      texts["screen{number % 50}.text{number}"] =
        "Sak <b>{number}</b> ({tag}): {if number % 4 == 0 { choices } else { received }}"
    }

    paragraphs =
      List.filled_by(60, i => "\{p{i}, select, x \{<p>Del {i} ({tag}). } other \{}}").join("")
    texts["brev"] = "{paragraphs}Detaljer: {paragraphs}Hilsen oss"
    io.save("texts/{tag}.json", json.encode(texts))
  }
}

// Runs the program on texts/, and quits it after `use`.
fn with_program<E>(use: fn(net.Conn, edit tui.Pane) fails E) {
  program = settings.program("PROGRAM") else panic("PROGRAM isn't set")
  options = exec.Start {
    input: :terminal,
    output: :terminal,
    rows: 24,
    columns: 80,
    input_permit: exec.any_input(),
  }

  :started(child) = exec.start("{program} texts", options) else panic("it didn't start")
  terminal = Exec.stream(child, :input) else panic("it has no terminal")
  var screen = tui.Pane.new(80, 24, 0)
  use(terminal, edit screen)
  terminal.add("q".bytes)

  // Read to the end, since it can't end while the terminal's buffer is full.
  while tasks.limit_waits(10s, () => terminal.next()) is not none {}
  if not exec.wait_for_end(child) is :exited(0) { panic("it didn't end cleanly") }
}

// Returns the report on texts/, which has to end with this exit code.
fn report(code: Int) -> Text {
  program = settings.text("PROGRAM") else panic("PROGRAM isn't set")
  ran = exec.run("{program} texts --report", timeout: 120s)
  if not (ran.status is :exited(actual) and actual == code) { panic("it didn't exit with {code}") }
  ran.unchecked_output.utf8_lossy()
}

fn main() {
  write_messages()
  if report(3).lines().size != 1 { panic("it didn't report just the one mistake") }
  with_program((terminal, edit screen) => {
    wait_for(terminal, edit screen, "10,000 of 10,000 messages")
    terminal.add("p\x1b[B\r".bytes)
    wait_for(terminal, edit screen, " 1 of 10,000 messages")
    terminal.add("\r".bytes)
    wait_for(terminal, edit screen, `Drops {sum} when n = 2`)
    terminal.add("a\r".bytes)
    wait_for(terminal, edit screen, `Drops {sum} when n = 2 (accepted)`)
  })

  if not report(0).is_empty() { panic("it reported what was accepted") }

  write_messages_to_search()
  with_program((terminal, edit screen) => {
    for (typed, count) in [
      ("far til ett barn", "4,999"),
      ("sak 19996 (sv): mor til 2 barn", "1"),
      ("<b>19996</b> (sv): mor", "1"),
      ("mor til 7 barn", "0"),
      ("mor til 14 barn", "4,999"),
      ("mottatt av nav tøyen", "15,000"),
      ("mottatt av kari", "0"),
      ("del 41 (uk). detaljer: del 41 (uk). hilsen", "1"),
      ("del 41 (uk). detaljer: hilsen", "0"),
    ] {
      wait_for(terminal, edit screen, "20,000 of 20,000 messages")
      terminal.add("/{typed}\r".bytes)
      wait_for(terminal, edit screen, "Wording: {typed}")
      wait_for(terminal, edit screen, " {count} of 20,000 messages")
      terminal.add("c".bytes)
    }
  })
}
