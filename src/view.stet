// Which screen is shown, and the keys that work on all of them.
import extra/term_ui as ui
import ./app { App }
import ./list_view
import ./message_view

pub fn show(edit app: App) {
  opened = copy app.opened
  match opened {
    some(message) => message_view.show(edit app, message.value)
    none => list_view.show(edit app)
  }

  if not app.is_searching and ui.is_pressed(:char('q'), help: "quit") { ui.quit() }
  ui.key_help()
}
