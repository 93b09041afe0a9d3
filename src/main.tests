// These tests run the real main on a fake terminal. Time is simulated, so waiting takes no time.
import io
import json
import sockets { FakeSignals }
import system { FakeDisk, FakeEnv, FakeLog, FakeStdin, FakeStdout }
import unix { FakeTerminal }
import ./screens/setups { readme_example }

with Env = FakeEnv.new(),
  Fs, Disk, FileInfo, FileControl = FakeDisk.new(),
  Log = FakeLog.new(),
  Signals = FakeSignals.new(),
  Stdin = FakeStdin { input: [], stays_open: true },
  Stdout, Console = FakeStdout.new(),
  Terminal = FakeTerminal.new()

const lesson = `{"runway_heading_deg": 170.0, "typed": ["runway_heading_deg"]}`

test "q quits, and the terminal is put back" {
  // If the q were lost, the program would rightly keep running.
  run_as_written()
  Stdin.after(1s, "5\r")
  Stdin.after(2s, "qy")
  expect main() == 0 and Terminal.mode is :normal
  expect Stdout.out.contains("5.00")
}

test "Ctrl-C isn't a success" {
  run_as_written()
  Stdin.after(1s, "\x03")
  expect main() == 130
}

test "the terminal is put back after SIGTERM" {
  run_as_written()  // If the signal were lost, the program would rightly keep running.
  Signals.after(1s, :term)
  _ = main()
  expect Terminal.mode is :normal and Signals.exit_signal == :term
}

test "it says so if there's no terminal" {
  Terminal.attached = false
  expect main() == 1 and Log.lines.any(line => line.contains("can't use the terminal"))
}

test "the file on the command line is opened, and isn't changed" {
  run_as_written()
  io.save("lesson.json", lesson)
  Env.arguments = ["lesson.json"]
  Stdin.after(1s, "q")
  expect main() == 0 and Stdout.out.contains("Opened") and Stdout.out.contains("170.0")
  expect io.read_text("lesson.json") == lesson
}

test "with no argument or no such file, the form is blank and has no notice" {
  run_as_written()
  io.save("approach.json", lesson)
  Env.arguments = each<List<Text>>([], ["new.json"])
  Stdin.after(1s, "q")
  expect main() == 0 and Stdout.out.contains("undetermined")
  expect not ["170.0", "typed", ".json"].any(text => Stdout.out.contains(text))
  expect io.list_names(".") == ["approach.json"]
}

test "the first example in README.md exports approach.json, and then q doesn't ask" {
  run_as_written()
  Stdin.after(1s, readme_example + "x")
  Stdin.after(2s, "q")
  expect main() == 0 and io.list_names(".") == ["approach.json"]

  file = io.read_text("approach.json")
  for line in [
    `"distance_nm": 6.28,`,
    `"time_to_runway_s": 161.5,`,
    `"descent_rate_fpm": 743,`,
    `"altitude_ft": 2400,`,
    `"wind_direction_deg": null,`,
  ] {
    expect file.contains(line)
  }

  expect json.decode<List<Text>>(json.parse(file).at("typed").json()) == [
    "height_ft",
    "descent_angle_deg",
    "runway_elevation_ft",
    "true_airspeed_kt",
    "runway_heading_deg",
    "wind_speed_kt",
  ]
}
