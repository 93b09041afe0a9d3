// approach [FILE]
//
// A form for the starting state of a simulated landing.
import cli
import io
import screen_io { ScreenIo }
import terminal
import extra/term_ui as ui
import ./app { App }
import ./export
import ./keys
import ./view

// Only a key leads to an action, and only an action to a file, so their claims cover every write.
claim never uses App.apply except [keys.press]
claim never uses export.save except [App.apply]
claim never uses files except [export.save, export.open]

// Sets up a simulated approach to a runway.
data Options {
  file: cli.File?,  // a lesson to reopen, and to export to (default: export to approach.json)
}

Options is cli.Cli { file as "FILE" }

// How long the program has to finish after a signal such as SIGTERM.
const time_to_stop = 5s

const ui_options = ui.Options { uses_mouse: false, uses_alt: false }

// Takes over the terminal, runs the view until it ends, and then puts the terminal back.
fn run_on_screen(edit app: App) -> ui.Ending {
  (ending, received) = terminal.full_screen(time_to_stop, screen => with ScreenIo = screen.io() {
    ui.run(edit app, ui_options, (edit draft, edit provider) => with ui.View = edit provider {
      view.show(edit draft)
    })
  })

  // If a signal stopped the program, it exits by that signal once main has returned.
  if received is some(signal) { Signals.exit_with_signal(signal) }
  ending
}

fn main() -> u8 {
  options = cli.read<Options>("approach") catch e { return cli.report(e) }
  var app = if options.file is some(file) {
    App.open(file.path())
  } else {
    App.new("approach.json")
  }

  ending = run_on_screen(edit app) catch e {
    return io.report(1, "approach: can't use the terminal: {e}")
  }

  match ending {
    :quit => 0
    :interrupted => 130  // as a shell reports Ctrl-C
  }
}
