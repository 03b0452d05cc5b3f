// Which screen is shown, and the keys that work on all of them.
import extra/term_ui as ui
import ./app { App }
import ./list_view

pub fn show(edit app: App) {
  list_view.show(edit app)
  if ui.is_pressed(:char('q'), help: "quit") { ui.quit() }
  ui.key_help()
}
