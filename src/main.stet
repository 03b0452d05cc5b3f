// Loads the message files, and shows them on the terminal until the user quits, or reports on them.
import cli
import io
import screen_io { ScreenIo }
import system
import terminal
import extra/term_ui as ui
import ./acceptances { Acceptances }
import ./accepted_file
import ./app { App }
import ./catalog { Catalog }
import ./comparison { Audience }
import ./loading
import ./report
import ./view

// Browses translated messages as their readers get them.
data Options {
  folder: cli.File,  // has a file for each language, such as nb.json
  report: Bool,      // print the open problems, and exit with 3 if one is serious
  language: Text?,   // keep the report to this language
} where report or language is none, "--language needs --report"

Options is cli.Cli { folder as "FOLDER", language as "--language TAG" }

// How long the program has to finish after a signal such as SIGTERM.
const time_to_stop = 5s

// Takes over the terminal, runs the view until it ends, and then puts the terminal back.
fn run_on_screen(edit app: App, folder: Path) -> ui.Ending {
  (ending, received) = terminal.full_screen(time_to_stop, screen => with ScreenIo = screen.io() {
    ui.run(edit app, (edit draft, edit provider) => with ui.View = edit provider {
      view.show(edit draft, folder)
    })
  })

  // If a signal stopped the program, it exits by that signal once main has returned.
  if received is some(signal) { Signals.exit_with_signal(signal) }
  ending
}

fn browse(take catalog: Catalog, take accepted: Acceptances, folder: Path) -> u8 {
  var app = App.new(catalog, accepted)
  ending = run_on_screen(edit app, folder) catch e {
    return io.report(1, "shows: can't use the terminal: {e}")
  }

  match ending {
    :quit => 0
    :interrupted => 130  // as a shell reports Ctrl-C
  }
}

fn print_report(take catalog: Catalog, accepted: Acceptances, tag: Text?) -> u8 {
  language = if tag is some(wanted) {
    some(catalog.id_of(wanted) else return io.report(2, "shows: the language {wanted} has no file"))
  } else {
    none
  }

  audience = Audience(catalog)
  var is_serious = false
  io.with_stdout(add => { is_serious = report.write(audience, accepted, language, add) }) catch e {
    return io.report(1, "shows: can't print the report: {e}")
  }

  if is_serious { 3 } else { 0 }
}

fn main() -> u8 {
  options = cli.read<Options>("shows") catch e { return cli.report(e) }
  folder = options.folder.path()
  (catalog, accepted) = (loading.load(folder), accepted_file.load(folder)) catch e {
    return match e {
      loading.LoadError(error) => io.report(1, "shows: {system.unquoted_line(error.message)}")
      io.Error(error) => io.report(1, "shows: {error}")
    }
  }

  if options.report {
    print_report(catalog, accepted, options.language)
  } else {
    browse(catalog, accepted, folder)
  }
}
