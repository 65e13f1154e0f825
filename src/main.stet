// cablepaths FOLDER
//
// Shows the data hall that's kept in FOLDER on the terminal, until the user quits.
import cli
import io
import printf
import screen_io { ScreenIo }
import terminal
import extra/term_ui as ui
import ./app { App }
import ./plan { Plan }
import ./sample
import ./store { PlanFile }
import ./view

// Routes each customer's pair of cables through separate trays. The hall's plan and its pull sheets
// are kept in FOLDER, which is made if it isn't there.
data Options {
  folder: cli.File,
  sample: Bool,  // if FOLDER has no plan yet, start with a small hall to try
}

Options is cli.Cli { folder as "FOLDER" }

// How long the program has to finish after a signal such as SIGTERM.
const time_to_stop = 5s

// Without the mouse, the terminal can still select text. Without Alt, a key that comes quickly
// after Esc isn't lost.
const screen_options = ui.Options { uses_mouse: false, uses_alt: false }

type NoTerminal { reason: LogLine }

NoTerminal is Shown {
  fn text(self) -> LogLine { "can't use the terminal: {@reason}" }
}

// Takes over the terminal, runs the view until it ends, and then puts the terminal back.
fn run_on_screen(edit app: App) -> ui.Ending {
  (ending, received) = terminal.full_screen(time_to_stop, screen => with ScreenIo = screen.io() {
    ui.run(edit app, screen_options, (edit draft, edit provider) => with ui.View = edit provider {
      view.show(edit draft)
    })
  }) catch e {
    fail NoTerminal { reason: "{e}" }
  }

  // If a signal stopped the program, it exits by that signal once main has returned.
  if received is some(signal) { Signals.exit_with_signal(signal) }
  ending
}

fn first_plan(edit file: PlanFile, is_sample: Bool) -> Plan {
  first = if is_sample { sample.plan() } else { Plan.empty() }
  file.save(first)
  first
}

fn run(options: Options) -> ui.Ending {
  folder = options.folder.path()
  _lock = store.lock(folder)
  var file = PlanFile.new(folder)
  plan = file.load() else first_plan(edit file, options.sample)
  var app = App.new(file, plan)
  ending = run_on_screen(edit app)

  // She may have quit before she could read it. The terminal may be gone, which isn't a failure.
  if app.notice.kind is :warning {
    io.write_stdout("{printf.replace_control_chars(app.notice.text)}\n") catch _ {}
  }

  ending
}

pub fn main() -> u8 {
  options = cli.read<Options>("cablepaths") catch e { return cli.report(e) }
  ending = run(options) catch e { return io.report(1, "cablepaths: {e}") }
  match ending {
    :quit => 0
    :interrupted => 130  // as a shell reports Ctrl-C
  }
}
