// These tests run the real main on a fake terminal. Time is simulated, so waiting takes no time.
import sockets { FakeSignals }
import system { FakeDisk, FakeEnv, FakeLog, FakeStdin, FakeStdout }
import unix { FakeTerminal }

fn disk_with_messages() -> FakeDisk {
  var disk = FakeDisk.new()
  disk.files["texts/nb.json"] = copy `{"forside.hilsen": "Hei, {navn}!"}`.bytes
  disk
}

with Env = FakeEnv { arguments: ["texts"] },
  Fs, Disk, FileInfo, FileControl = disk_with_messages(),
  Log = FakeLog.new(),
  Signals = FakeSignals.new(),
  Stdin = FakeStdin { input: [], stays_open: true },
  Stdout, Console = FakeStdout.new(),
  Terminal = FakeTerminal.new()

fn write_files(files: [(Str, Str)]) {
  for (name, contents) in files { Fs.files["texts/{name}"] = copy contents.bytes }
}

// Returns the exit code of a run with these options and no terminal, and what it printed.
fn run_with(options: Str) -> (u8, Text) {
  Terminal.attached = false
  Env.arguments = "texts {options}".words().map(word => copy word)
  start = Stdout.out.size
  code = main()
  (code, Stdout.out[start..].utf8_lossy())
}

// Returns a report's exit code, and the key, the language and the mark of each of its lines.
fn reported_marks() -> (u8, Text) {
  (code, printed) = run_with("--report")
  (code, printed.lines().map(line => line.split('\t').list()[..3].join(" ")).join(", "))
}

test "q quits, and the terminal is put back" {
  // If the q were lost, the program would rightly keep running.
  run_as_written()
  Stdin.after(2s, "q")
  expect main() == 0 and Terminal.mode is :normal
  expect Stdout.out.contains("forside.hilsen")
}

test "Ctrl-C isn't a success" {
  run_as_written()
  Stdin.after(1s, "\x03")
  expect main() == 130
}

test "the terminal is put back after SIGTERM" {
  run_as_written()  // If the signal were lost, the program would rightly keep running.
  Signals.after(1s, :term)
  _ = main()
  expect Terminal.mode is :normal and Signals.exit_signal == :term
}

test "it says so if there's no terminal" {
  Terminal.attached = false
  expect main() == 1 and Log.lines.any(line => line.contains("can't use the terminal"))
}

test "a file that can't be loaded is reported before the screen is taken" {
  Fs.files["texts/en.json"] = copy `{"a": 1}`.bytes
  expect main() == 1 and Stdout.out.is_empty()
  expect Log.lines == ["shows: en.json: a must be a string"]
}

test "a folder that isn't there is reported" with Env = FakeEnv { arguments: ["nowhere"] } {
  expect main() == 1 and Log.lines.any(line => line.contains("no such file or folder"))
}

test "a report needs no terminal, can keep to one language, and writes no file" {
  write_files([
    ("nb.json", `{"a": "Hei,\n{navn}!", "b": "Takk"}`),
    ("en.json", `{"a": "Hello!"}`),
    ("pl.json", `{"a": "Cześć, {navn}!"}`),
  ])

  files = copy Fs.files
  lines = [
    "a\ten\tD\tDrops \{navn}\tHei, \{navn}!\tHello!\n",
    "b\ten\tF\tUntranslated: falls back to nb\tTakk\tTakk\n",
    "b\tpl\tF\tUntranslated: falls back to nb\tTakk\tTakk\n",
  ]
  expect run_with("--report") == (3, lines.join(""))
  expect run_with("--report --language pl") == (0, lines[2])
  expect run_with("--report --language nb") == (0, "")
  expect run_with("--report --language de") == (2, "")
  expect Log.lines == ["shows: the language de has no file"] and Fs.files == files
}

test "a language can only be chosen for a report" { expect run_with("--language nb") == (2, "") }

test "a report's language is spelled just as its file's name is" {
  write_files([("nb.json", `{"a": "Hei {@b}"}`), ("en.json", `{"a": "Hi {navn}"}`)])
  expect run_with("--report --language EN") == (2, "")
}

test "a line of accepted.txt that can't be understood stops the program" {
  write_files([("accepted.txt", "\n\n\n\n<<<<<<< HEAD\n")])
  expect run_with(each("", "--report")) == (1, "")
  expect Log.lines == ["shows: accepted.txt, line 5: this isn't an acceptance"]
}

test "a report leaves out what's accepted, until its text changes but not its file's layout" {
  write_files([
    ("nb.json", `{"a": "Hei, {navn}!"}`),
    ("en.json", "\{\n\t\"a\":   \"\\u0048ello!\"\n}"),
    ("accepted.txt", "a\ten\tD \{navn}\t8b3c6e21585c5f2d154ca3f07e3d2431\n"),
  ])
  expect run_with("--report") == (0, "")

  write_files([("languages.json", `{"samples": {"navn": "Åse"}}`)])
  expect run_with("--report") == (0, "")

  write_files([("en.json", `{"a": "Hi!"}`)])
  expect run_with("--report")
    == (3, "a\ten\tD\tDrops \{navn} (changed since accepted)\tHei, \{navn}!\tHi!\n")
}

test "any other sample value stops the program, with the placeholder's name" {
  name = each("ytelse", "beløp")
  value = each(`""`, "-1", "2.5", "1000000000", "true", "null", `["a"]`, `{}`, "1e999", "1e-999")
  write_files([
    ("nb.json", `{"a": "Du får {ytelse}."}`),
    ("languages.json", "\{\"samples\": \{\"{name}\": {value}}}"),
  ])
  expect run_with(each("", "--report")) == (1, "")
  expect Log.lines == [
    "shows: languages.json: the sample for {name} must be a text that isn't empty, "
      + "or a whole number from 0 to 999,999,999",
  ]
}

test "the smallest and the largest sample numbers are fine" {
  write_files([("languages.json", `{"samples": {"navn": ` + each("0", "999999999") + "}}")])
  expect run_with("--report") == (0, "")
}

test "a placeholder that's left unclosed after its style stops a build" {
  write_files([
    ("nb.json", `{"a": "Du får {beløp, number, currency}. Les mer: {@b}", "b": "nav.no"}`),
    ("en.json", `{"a": "You get {beløp, number, currency. Read more: {@b}", "b": "nav.no"}`),
  ])
  expect reported_marks() == (3, "a en B")

  write_files([
    ("nb.json", `{"a": "Svar innen {frist, date, long, ellers mister du {ytelse}."}`),
    ("en.json", `{"a": "Reply by {frist, date, long}, or you lose {ytelse}."}`),
  ])
  expect reported_marks() == (3, "a nb B")
}

test "neither a direction mark inside braces nor a negative branch stops a build" {
  (nb, file, other, marks) = each(
    (`Hei, {navn}!`, "ar.json", `مرحبا {navn\u200f}`, ""),
    (
      `{n, plural, one {# dag} other {# dager}}`,
      "en.json",
      `{\u200en, plural, one {# day}\u200f other {# days}}`,
      "",
    ),
    (`{n, plural, =-1 {i går} one {# dag} other {# dager}}`, "en.json", `{n}`, "a nb P"),
  )
  write_files([("nb.json", "\{\"a\": \"{nb}\"}"), (file, "\{\"a\": \"{other}\"}")])
  expect reported_marks() == (0, marks)
}

test "with no setup, the source is nb, no or en, in any region, or else the first file" {
  (source, others, marks) = each(
    ("no", "de en", "a de D, a en D"),
    ("en", "de", "a de D"),
    ("de", "sv", "a sv D"),
    ("nb-NO", "en", "a en D"),
  )
  Fs.files.clear()
  write_files([("{source}.json", `{"a": "Hei {navn}"}`)])
  for tag in others.words() { write_files([("{tag}.json", `{"a": "Hallo"}`)]) }
  expect reported_marks() == (3, marks)
}

test "an original that includes a missing message is still the original" {
  write_files([("nb.json", `{"a": "Hei {@b}"}`), ("en.json", `{"a": "Hi {navn}"}`)])
  lines = [
    "a\tnb\tX\tMissing: b, and no fallback has it\tHei \{@b}\tHei \{@b}\n",
    "a\ten\tI\tInvents \{navn}\tHei \{@b}\tHi \{navn}\n",
  ]
  expect run_with("--report") == (3, lines.join(""))
}
