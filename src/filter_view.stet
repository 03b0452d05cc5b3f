// The filter above the list, with its search box and menus.
import extra/term_ui as ui
import extra/tui { Run }
import ./app { App }
import ./filters { Filter }
import ./menus { Topic }
import ./styles

pub fn bar(edit app: App) {
  ui.styled_text(Topic.all.flat_map(topic => [
    Run { text: "{topic.title}: ", style: styles.muted },
    Run { text: "{topic.setting(app.filter, app.catalog())}   " },
  ]))
  if app.is_searching or not app.filter.wording.is_empty() {
    ui.row(gap: 1, () => {
      ui.label("Wording:", style: styles.muted)
      if app.is_searching { search_box(edit app) } else { ui.label(app.filter.wording) }
    })
  }
}

fn search_box(edit app: App) {
  var typed = copy app.filter.wording
  if ui.text_input("wording", edit typed, placeholder: "type, and press Enter") {
    app.is_searching = false
  }

  if ui.is_pressed(:escape, help: "cancel the search") { (typed, app.is_searching) = ("", false) }
  if typed != app.filter.wording { app.search(typed) }
}

pub fn keys(edit app: App) {
  if ui.is_pressed(:char('/'), help: "wording") { app.is_searching = true }
  for topic in Topic.all {
    if ui.is_pressed(:char(topic.key), help: topic.name) { app.open_menu(topic) }
  }

  if app.filter != Filter {} and ui.is_pressed(:char('c'), help: "clear") { app.narrow(Filter {}) }
}

pub fn menu_dialog(edit app: App) {
  var menu = app.menu.take() else return
  var is_open = true
  ui.dialog("menu", menu.topic.title, width: :fixed(44), () => {
    height: ui.Length = :fixed(min(menu.items.size, 12))
    menu.selected = ui.list("items", menu.items.size, menu.selected, height: height, at => {
      item = menu.items[at]
      ui.row(gap: 1, () => {
        ui.label(menu.topic.setting(item.filter, app.catalog()), width: :fill)
        ui.label("{item.count}")
      })
    })

    if ui.is_pressed(:enter, help: "choose") {
      app.narrow(menu.items[menu.selected].filter)
      is_open = false
    }

    if ui.is_pressed(:escape, help: "cancel") { is_open = false }
  })

  if is_open { app.menu = menu }
}
