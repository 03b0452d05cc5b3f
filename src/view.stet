// Which screen is shown, and the keys that work on all of them.
import extra/term_ui as ui
import extra/tui { Run }
import ./app { App }
import ./list_view
import ./message_view
import ./problems { Kind }
import ./styles

const help_text = """
  Words in color are borrowed from the language that has that color.
  Underlined words are sample values.

  ↑ ↓  move or scroll, as do Page Up, Page Down, Home and End
  ← →  show more languages, in an open message
  a    accept a problem or take that back, in an open message
  t    name the language of borrowed words, as in [nb: hei]
  """

// Acceptances are saved in `folder`.
pub fn show(edit app: App, folder: Path) {
  opened = copy app.opened
  match opened {
    some(message) => message_view.show(edit app, message.value, folder)
    none => list_view.show(edit app)
  }

  if not app.is_searching {
    if ui.is_pressed(:char('t'), help: if opened is none { "" } else { "tag borrowed words" }) {
      app.shows_origins = not app.shows_origins
    }

    if ui.is_pressed(:char('?'), help: "help") { app.shows_help = true }
    if ui.is_pressed(:char('q'), help: "quit") { ui.quit() }
  }

  ui.key_help()
  if app.shows_help { help_dialog(edit app) }
}

fn help_dialog(edit app: App) {
  ui.dialog("help", "Help", width: :fixed(72), gap: 1, () => {
    ui.text(help_text)
    ui.column(() => {
      for kind in Kind.all {
        ui.styled_text(styles.marks([kind]) + [Run { text: "    {kind.title}" }])
      }
    })

    if ui.is_pressed(:escape, help: "close") or ui.is_pressed(:char('?')) { app.shows_help = false }
  })
}
