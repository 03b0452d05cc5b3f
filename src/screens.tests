// Starts the app on a fake disk, types into it with no terminal, and reads what it draws. A file
// that uses these has to provide the disk.
import io
import json
import extra/term_ui as ui
import extra/tui { Frame }
import ./accepted_file
import ./app { App }
import ./fixtures { catalog_of }
import ./loading
import ./view

pub const down = "\x1b[B"
pub const right = "\x1b[C"
pub const left = "\x1b[D"
pub const end = "\x1b[F"
pub const escape = "\x1b"

pub const demo_files = embed "../demo/"

// The messages for a test that gives none.
pub const usual_lines: [Str] = [
  "nb felles.oss=oss",
  `nb hjem.hei=Hei, {navn}`,
  `nb hjem.ring=Ring {@felles.oss}`,
  `nb lønn.dager={n, plural, one {Én dag} other {# dager}}`,
  "en hjem.hei=Hello",
  `en hjem.ring=Call {@felles.oss}`,
  `en lønn.dager={n, plural, one {A day} other {Days}}`,
]

// Starts on whatever is in texts/, as main does.
pub fn started() -> App { App(loading.load("texts"), accepted_file.load("texts")) }

// Starts on lines such as "nb greeting=Hei", with `setup` in languages.json. They replace the
// messages in texts/, but not the acceptances.
pub fn app_of(lines: [Str], setup: Str = `{}`) -> App {
  remove_messages()
  for language in catalog_of(lines).languages {
    io.save("texts/{language.tag}.json", json.encode(language.texts))
  }

  io.save("texts/languages.json", setup)
  started()
}

pub fn demo_app() -> App {
  remove_messages()
  for (name, bytes) in demo_files { io.save("texts/{name}", bytes) }
  started()
}

fn remove_messages() {
  io.make_folders("texts")
  for name in io.list_names("texts") {
    if name.ends_with(".json") { io.remove("texts/{name}") }
  }
}

pub fn render(edit session: ui.Session, edit app: App) -> Frame {
  session.render((edit provider) => with ui.View = edit provider { view.show(edit app, "texts") })
}

// Returns the screen after each group of keys has been typed in turn.
pub fn frame_after(groups: [Str], take start: App? = none, size: (Int, Int) = (80, 24)) -> Frame {
  var app = start else app_of(usual_lines)
  var session = ui.Session.new(size), frame = render(edit session, edit app)
  for keys in groups {
    session.send_keys(keys)
    frame = render(edit session, edit app)
  }

  frame
}

// The screen's lines, with single spaces between their words.
pub fn lines_of(frame: Frame) -> List<Text> {
  frame.text().lines().map(line => line.words().list().join(" "))
}

pub fn has_text(frame: Frame, text: Str) -> Bool {
  lines_of(frame).any(line => line.contains(text))
}

// The lines of a screen that's too large to wrap or scroll, with _ for a no-break space.
pub fn wide_lines(groups: [Str], app: App) -> List<Text> {
  lines_of(frame_after(groups, app, (140, 50))).map(line => line.replace("\u{a0}", "_"))
}

// Whether a search lists any message.
pub fn finds(app: App, typed: Str) -> Bool {
  not wide_lines(["/{typed}\r"], app).has("No messages match.")
}
