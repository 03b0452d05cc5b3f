// One message, with a column for each language and a row for each sample.
import extra/term_ui as ui
import extra/tui { Run }
import ./accept_view
import ./app { AcceptMenu, App, Opened }
import ./catalog { LanguageId }
import ./comparison { Comparison }
import ./findings
import ./grid { Grid }
import ./samples { Sample }
import ./styles

// Five languages fit in 80 columns.
const min_column_width = 14
const column_gap = 2

// The languages that are on the screen, and the width of each.
data Columns { first: LanguageId, end: LanguageId, width: Size }

fn Columns.new(languages: Size, wanted_first: LanguageId, screen_width: Size) -> Columns {
  room = screen_width - 1 + column_gap  // The scrollbar takes one, and the last column has no gap.
  count = (room / (min_column_width + column_gap)).clamp(1, languages)
  first = min(wanted_first, languages - count)
  Columns { first, end: first + count, width: max(room / count - column_gap, 1) }
}

fn Columns.row(self, cell: fn(LanguageId)) {
  ui.row(gap: column_gap, () => {
    for language in @first..@end { ui.column(width: :fixed(@width), () => cell(language)) }
  })
}

pub fn show(edit app: App, opened: Opened, folder: Path) {
  message = opened.compared
  ui.with_size((width, _) => {
    columns = Columns(message.versions.size, app.first_language, width)
    title(message, columns)
    columns.row(language => heading(app, opened, language))
    ui.separator()

    // The list is named after the message, so that another one starts at its top.
    ui.scroll_list("message {message.key}", message.samples.size + 1, at => {
      match message.samples.get(at) {
        some(sample) => sample_row(app, message, sample, columns)
        none => problem_list(app, opened)
      }
    })

    if columns.first > 0 and ui.is_pressed(:left) { app.first_language = columns.first - 1 }
    if columns.end < message.versions.size and ui.is_pressed(:right) {
      app.first_language = columns.first + 1
    }
  })

  if ui.is_pressed(:escape, help: "back") { app.close() }
  if ui.is_pressed(:char('n'), help: "next") { app.open_next() }
  if ui.is_pressed(:char('p'), help: "previous") { app.open_previous() }
  if ui.is_pressed(:char('a'), help: "accept") { app.accept_menu = AcceptMenu {} }
  accept_view.menu_dialog(edit app, opened, folder)
}

fn title(message: Comparison, columns: Columns) {
  hidden_right = message.versions.size - columns.end
  ui.row(gap: 2, () => {
    ui.label(message.key, style: styles.strong, width: :fill)
    if columns.first > 0 { ui.label("← {columns.first} more") }
    if hidden_right > 0 { ui.label("{hidden_right} more →") }
  })
}

fn heading(app: App, opened: Opened, language: LanguageId) {
  version = opened.compared.versions[language]
  kinds = findings.open_kinds(opened.findings[language])
  ui.styled_text(
    [styles.tag(app.catalog(), language), Run { text: " " }] + styles.marks(kinds),
    wraps: false,
  )

  // An empty cell is explained here, so that the cell itself is as empty as the reader's screen.
  var notes = List<Text>()
  if version.reading.origin is some(origin) and origin != language {
    notes.push("from {app.catalog().tag(origin)}")
  }

  if opened.compared.original == language { notes.push("original") }
  if version.reading.pieces.is_empty() { notes.push("empty") }
  ui.label(notes.join(", "), style: styles.muted)
}

fn sample_row(app: App, message: Comparison, sample: Sample, columns: Columns) {
  grid = Grid { catalog: app.catalog(), compared: message }
  if not sample.is_empty() { ui.text(grid.row_title(sample), style: styles.strong) }

  columns.row(language => {
    spans = grid.cell(language, sample)
    ui.styled_text(styles.painted(app.catalog(), spans, language, app.shows_origins))
    for name in grid.dropped_in(language, sample) { ui.text("! no \{{name}}", style: styles.alarm) }
  })

  ui.separator()
}

// Languages that have the same line share it.
fn problem_list(app: App, opened: Opened) {
  all = opened.findings.flat_map(own => own).sorted_by(finding => Int(finding.problem.kind()))
  if all.is_empty() { ui.label("No problems", style: styles.muted) }
  for line, group in all.group_by(finding => finding.line(app.catalog())) {
    tags =
      group.flat_map(finding => [styles.tag(app.catalog(), finding.language), Run { text: " " }])
    ui.row(gap: 1, () => {
      ui.styled_text(styles.marks(findings.open_kinds(group)), width: :fixed(1))
      ui.styled_text(tags + [Run { text: " {line}" }], width: :fill)
    })
  }
}
