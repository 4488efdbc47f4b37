// there-and-back CITY
//
// Lists the places in a city that a wheelchair user can both reach and return from.
import cli
import io
import screen_io { ScreenIo }
import system { unquoted_line }
import terminal
import extra/term_ui as ui
import ./app { App }
import ./city { City }
import ./city_files
import ./limits { Conditions }
import ./view/screen

// Lists the places that you can both reach and return from, within your own limits.
data Options {
  city: cli.File,  // a folder with segments.csv, places.csv and perhaps elevators.csv
}

Options is cli.Cli { city as "CITY" }

// How long the program has to finish after a signal such as SIGTERM.
const time_to_stop = 5s

type Failure { message: LogLine }

fn unreadable(error: io.Error) -> Failure { Failure { message: "can't read the city: {error}" } }

// A broken link is there, so it fails.
fn read_if_there(path: Path) -> Text? {
  if io.exists(path) { io.read_text(path) } else { none }
}

fn load(folder: Path) -> City {
  segments = io.read_text("{folder}/segments.csv") catch e { fail unreadable(e) }
  places = io.read_text("{folder}/places.csv") catch e { fail unreadable(e) }
  elevators = read_if_there("{folder}/elevators.csv") catch e { fail unreadable(e) }
  city_files.parse(segments, elevators, places) catch e {
    fail Failure { message: unquoted_line("{e.file}, line {e.line}: {e.message}") }
  }
}

// Takes over the terminal, runs the view until it ends, and then puts the terminal back.
fn run(options: Options) -> ui.Ending {
  var app = App.new(load(options.city.path()), Conditions {})
  (ending, received) = terminal.full_screen(time_to_stop, tty => with ScreenIo = tty.io() {
    ui.run(edit app, (edit draft, edit provider) => with ui.View = edit provider {
      screen.show(edit draft)
    })
  }) catch e {
    fail Failure { message: "can't use the terminal: {e}" }
  }

  // If a signal stopped the program, it exits by that signal once main has returned.
  if received is some(signal) { Signals.exit_with_signal(signal) }
  ending
}

fn main() -> u8 {
  options = cli.read<Options>("there-and-back") catch e { return cli.report(e) }
  ending = run(options) catch failure { return io.report(1, "there-and-back: {failure.message}") }
  match ending {
    :quit => 0
    :interrupted => 130  // as a shell reports Ctrl-C
  }
}
