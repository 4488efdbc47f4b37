// These tests run the real main on a fake terminal. Time is simulated, so waiting takes no time.
import file_details
import sockets { FakeSignals }
import system { FakeDisk, FakeEnv, FakeLog, FakeStdin, FakeStdout }
import unix { FakeTerminal }
import ./city_rows { elevators_header, places_header, segments_header }
import ./towns { lisbon_elevators, lisbon_places, lisbon_segments }

with Env = FakeEnv { vars: Map(), arguments: ["lisbon"] },
  Fs, Disk, FileInfo, FileControl = FakeDisk.new(),
  Log = FakeLog.new(),
  Signals = FakeSignals.new(),
  Stdin = FakeStdin { input: [], stays_open: true },
  Stdout, Console = FakeStdout.new(),
  Terminal = FakeTerminal.new()

const quit = "\x11"

fn put_city(elevators: Str? = lisbon_elevators, places: Str = lisbon_places) {
  // If the key or the signal that ends the program were lost, it would rightly keep running.
  run_as_written()
  io.make_folders("lisbon")
  io.save("lisbon/segments.csv", lisbon_segments)
  io.save("lisbon/places.csv", places)
  if elevators is some(text) { io.save("lisbon/elevators.csv", text) }
}

test "it loads the city and lists places, and Ctrl-Q puts the terminal back" {
  put_city()
  Stdin.after(1s, "rossio\r\r")
  Stdin.after(2s, quit)
  expect main() == 0 and Terminal.mode is :normal
  expect Stdout.out.contains("Pastelaria Figueira")
}

test "a city needn't have elevators, and its files may begin with a byte-order mark" {
  put_city(elevators: none, places: "\u{feff}{lisbon_places}")
  Stdin.after(1s, quit)
  expect main() == 0
}

test "a mistake is reported with its file and line" {
  put_city(places: "{places_header}Café,cafe,Atlantis\n")
  expect main() == 1
  expect Log.lines
    == [`there-and-back: places.csv, line 2: no segment or elevator touches "Atlantis"`]
}

test "a sidewalk that's downhill both ways stops the program before any page is shown" {
  put_city(elevators: none, places: "{places_header}Cafe,cafe,Top\n")
  rows = "Rua Alta,Home,Top,100,-8,paving,0,0\nRua Alta,Top,Home,100,-8,paving,0,0\n"
  io.save("lisbon/segments.csv", segments_header + rows)
  Stdin.after(1s, quit)
  expect main() == 1 and Stdout.out.is_empty()
  expect Log.lines == [
    "there-and-back: segments.csv, line 3: this sidewalk is also on line 2, and slope_percent "
      + "differs when they're read in the same direction. Correct one row, or give each a name of "
      + "its own if they're two sidewalks",
  ]
}

test "an elevator that goes up both ways stops the program before any page is shown" {
  put_city(elevators: "{elevators_header}Lift,Foot,Top,10\nLift,Top,Foot,{each(9, 10)}\n")
  Stdin.after(1s, quit)
  expect main() == 1 and Stdout.out.is_empty()
  expect Log.lines == [
    "there-and-back: elevators.csv, line 3: rise_m disagrees with the heights known so far for "
      + `Lift, which give a rise of -10 from "Top" to "Foot"`,
  ]
}

test "a missing file is named" {
  expect main() == 1 and Log.lines.any(line => line.contains("segments.csv"))
}

test "a city with no file of places is refused" {
  put_city()
  io.remove("lisbon/places.csv")
  expect main() == 1 and Log.lines.any(line => line.contains("places.csv"))
}

test "she starts with the cautious limits, and with every elevator open" {
  put_city()
  Stdin.after(1s, "rossio\r")
  Stdin.after(2s, quit)
  expect main() == 0 and Stdout.out.contains("Slopes ↑5% ↓5% · curbs ↑2 ↓2 cm · from Rossio")
  expect Stdout.out.contains("21 places") and not Stdout.out.contains("closed")
}

test "elevators that can't be read aren't taken for a city without any" {
  put_city(elevators: none)
  io.save("lisbon/elevators.csv", [0xff])
  expect main() == 1 and Log.lines.any(line => line.contains("elevators.csv"))
}

test "a broken link to the elevators isn't taken for a city without any" {
  put_city(elevators: none)
  file_details.make_symlink("moved.csv", "lisbon/elevators.csv")
  Stdin.after(1s, quit)
  expect main() == 1 and Log.lines.any(line => line.contains("elevators.csv"))
}

test "Ctrl-C isn't a success" {
  put_city()
  Stdin.after(1s, "\x03")
  expect main() == 130
}

test "the terminal is put back after SIGTERM" {
  put_city()
  Signals.after(1s, :term)
  _ = main()
  expect Terminal.mode is :normal and Signals.exit_signal == :term
}

test "it says so if there's no terminal" {
  put_city()
  Terminal.attached = false
  expect main() == 1 and Log.lines.any(line => line.contains("can't use the terminal"))
}
