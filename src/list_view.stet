// The list of messages, with each language's problems marked.
import unicode
import extra/term_ui as ui
import extra/tui { Run }
import ./app { App }
import ./catalog { LanguageId }
import ./filter_view
import ./overview { Entry }
import ./problems { Kind }
import ./styles

const min_preview_width = 20

pub fn show(edit app: App) {
  ui.row(() => {
    ui.label("What each language shows", style: styles.strong, width: :fill)
    total = app.entries.size.with_noun("message", "messages")
    ui.label("{app.rows.size.with_commas()} of {total}", style: styles.muted)
  })

  filter_view.bar(edit app)
  ui.separator()
  if app.rows.is_empty() {
    ui.label("No messages match.")
    ui.spacer()
  } else {
    ui.with_size((width, _) => message_table(edit app, width))
  }

  ui.separator()
  if app.entry(app.selected) is some(entry) { problem_summary(app, entry) }
  if not app.is_searching {
    if ui.is_pressed(:enter, help: "open") { app.open(app.selected) }
    filter_view.keys(edit app)
  }

  filter_view.menu_dialog(edit app)
}

// A column of marks, for one language or for all of them together.
data MarkColumn { title: Str, width: Size, language: LanguageId? }

fn mark_columns(app: App, room: Int) -> List<MarkColumn> {
  separate = List.filled_by(app.catalog().languages.size, id => {
    title = app.catalog().tag(id)
    MarkColumn { title, width: max(title.size, 3), language: LanguageId(id) }
  })

  if separate.sum(column => column.width + 1) <= room { return separate }
  if app.filter.language is some(id) { return [separate[id]] }
  [MarkColumn { title: "All", width: Kind.all.size, language: none }]
}

fn message_table(edit app: App, width: Size) {
  longest_key = app.entries.map(entry => unicode.display_width(entry.key)).max() else 0
  key_width = min(max(longest_key, 3), width * 2 / 5)
  marked = mark_columns(app, width - key_width - min_preview_width)
  reader = app.filter.language else catalog.source
  heading = "As read in {app.catalog().tag(reader)}"
  columns = [ui.TableColumn { title: "Key", width: :fixed(key_width) }]
    + marked.map(column => ui.TableColumn { title: column.title, width: :fixed(column.width) })
    + [ui.TableColumn { title: heading }]
  selected = ui.table_list(
    "messages",
    columns,
    app.rows.size,
    app.selected,
    takes_focus: false,
    (row, column) => {
      entry = app.entry(row) else panic("the table only asks for its own rows")
      if column == 0 { return ui.label(entry.key) }
      if marked.get(column - 1) is some(marks) { return mark_cell(entry.kinds_in(marks.language)) }
      preview_cell(app, entry, reader)
    },
  )
  app.selected = selected
}

fn mark_cell(kinds: [Kind]) {
  if kinds.is_empty() { return ui.label("·", style: styles.muted) }
  ui.styled_text(styles.marks(kinds), wraps: false)
}

fn preview_cell(app: App, entry: Entry, reader: LanguageId) {
  runs = styles.painted(app.catalog(), entry.previews.value[reader], reader, app.shows_origins)
  ui.styled_text(runs.map(run => Run { ..run, text: run.text.replace("\n", "↵") }), wraps: false)
}

// Spells out the selected row's marks.
fn problem_summary(app: App, entry: Entry) {
  var runs = List<Run>()
  for kind in Kind.all {
    var tags = List<Str>()
    for language, kinds in entry.kinds {
      if kinds.has(kind) { tags.push(app.catalog().tag(language)) }
    }

    if tags.is_empty() { continue }
    runs.append(styles.marks([kind]))
    runs.push(Run { text: " {kind.title}: {tags.join(", ")}   ", style: styles.muted })
  }

  ui.column(height: :fixed(2), () => ui.styled_text(runs))
}
