// A Session runs the view with no terminal.
import extra/tui { Frame }
import ./fixtures { catalog_of }

const down = "\x1b[B"

fn small_app() -> App {
  App(catalog_of([
    "nb felles.oss=oss",
    `nb hjem.hei=Hei, {navn}`,
    `nb hjem.ring=Ring {@felles.oss}`,
    `nb lønn.dager={n, plural, one {Én dag} other {# dager}}`,
    "en hjem.hei=Hello",
    `en hjem.ring=Call {@felles.oss}`,
    `en lønn.dager={n, plural, one {A day} other {Days}}`,
  ]))
}

fn render(edit session: ui.Session, edit app: App) -> Frame {
  session.render((edit provider) => with ui.View = edit provider { show(edit app) })
}

// Returns the screen after each group of keys has been typed in turn.
fn frame_after(groups: [Str], take app: App = small_app(), size: (Int, Int) = (80, 24)) -> Frame {
  var session = ui.Session.new(size), frame = render(edit session, edit app)
  for keys in groups {
    session.send_keys(keys)
    frame = render(edit session, edit app)
  }

  frame
}

// The screen's lines, with single spaces between their words.
fn lines_of(frame: Frame) -> List<Text> {
  frame.text().lines().map(line => line.words().list().join(" "))
}

test "the list marks each language's problems, beside the source's words" {
  lines = lines_of(frame_after([]))
  expect lines.has("Key nb en As read in nb")
  expect lines.has("felles.oss · F oss") and lines.has("hjem.hei · D Hei, Kari")
  expect lines.has("hjem.ring · M Ring oss")
}

test "the selected row's marks are spelled out" {
  expect lines_of(frame_after([down])).has("D Dropped placeholder: en")
}
