// The menu that accepts an open message's problems, and takes that back.
import io
import extra/term_ui as ui
import extra/tui { Run }
import ./accepted_file
import ./app { AcceptMenu, App, Opened }
import ./findings { Finding }
import ./loading { LoadError }
import ./styles

pub fn menu_dialog(edit app: App, opened: Opened, folder: Path) {
  var menu = app.accept_menu.take() else return
  var is_open = true
  all = opened.findings.flat_map(own => own)
  ui.dialog("accept", "Accept a problem, or take that back", width: :percent(95), gap: 1, () => {
    if all.is_empty() { ui.label("No problems", style: styles.muted) }
    selected =
      ui.list("problems", all.size, menu.selected, height: :at_most(12), at => item(app, all[at]))
    if selected != menu.selected { menu = AcceptMenu { selected } }
    if menu.refusal is some(refusal) { ui.text(refusal, style: styles.alarm) }

    if ui.is_pressed(:enter, help: "choose") {
      if all.get(selected) is some(finding) { menu.refusal = toggle(edit app, finding, folder) }
      is_open = menu.refusal is not none
    }

    if ui.is_pressed(:escape, help: "cancel") { is_open = false }
  })

  if is_open { app.accept_menu = menu }
}

fn item(app: App, finding: Finding) {
  ui.row(gap: 1, () => {
    ui.styled_text(styles.marks(findings.open_kinds([finding])), width: :fixed(1))
    line = Run { text: "  {finding.line(app.catalog())}" }
    ui.styled_text([styles.tag(app.catalog(), finding.language), line], width: :fill)
  })
}

// Returns why nothing changed, if it didn't.
fn toggle(edit app: App, finding: Finding, folder: Path) -> Text? {
  change = app.toggled(finding)
    else return "A problem marked {finding.problem.kind().mark} can't be accepted."
  saved = accepted_file.save(folder, change) catch e {
    return "Saving failed, so nothing changed: " + match e {
      LoadError(error) => "{error.message}"
      io.Error(error) => error.unquoted()
    }
  }

  app.adopt(saved)
  none
}
