// These tests run the real main on a fake terminal. Time is simulated, so waiting takes no time.
import io
import sockets { FakeSignals }
import system { FakeDisk, FakeEnv, FakeLog, FakeStdin, FakeStdout }
import unix { FakeTerminal }

with Env = FakeEnv.new(),
  Fs, Disk, FileInfo, FileControl = FakeDisk.new(),
  Log = FakeLog.new(),
  Signals = FakeSignals.new(),
  Stdin = FakeStdin { input: [], stays_open: true },
  Stdout, Console = FakeStdout.new(),
  Terminal = FakeTerminal.new()

test "q quits, and the terminal is put back" {
  // If the q were lost, the program would rightly keep running.
  run_as_written()
  Stdin.after(1s, "5\r")
  Stdin.after(2s, "qy")
  expect main() == 0 and Terminal.mode is :normal
  expect Stdout.out.contains("5.00")
}

test "Ctrl-C isn't a success" {
  run_as_written()
  Stdin.after(1s, "\x03")
  expect main() == 130
}

test "the terminal is put back after SIGTERM" {
  run_as_written()  // If the signal were lost, the program would rightly keep running.
  Signals.after(1s, :term)
  _ = main()
  expect Terminal.mode is :normal and Signals.exit_signal == :term
}

test "it says so if there's no terminal" {
  Terminal.attached = false
  expect main() == 1 and Log.lines.any(line => line.contains("can't use the terminal"))
}

const lesson = `{"runway_heading_deg": 170.0, "typed": ["runway_heading_deg"]}`

test "the file on the command line is opened, and isn't changed" {
  run_as_written()
  io.save("lesson.json", lesson)
  Env.arguments = ["lesson.json"]
  Stdin.after(1s, "q")
  expect main() == 0 and Stdout.out.contains("Opened") and Stdout.out.contains("170.0")
  expect io.read_text("lesson.json") == lesson
}

test "with no argument or no such file, the form is blank and has no notice" {
  run_as_written()
  io.save("approach.json", lesson)
  Env.arguments = each<List<Text>>([], ["new.json"])
  Stdin.after(1s, "q")
  expect main() == 0 and Stdout.out.contains("undetermined")
  expect not ["170.0", "typed", ".json"].any(text => Stdout.out.contains(text))
  expect io.list_names(".") == ["approach.json"]
}
