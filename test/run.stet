// Types into the built program, PROGRAM, on a terminal of its own, and checks what it draws and
// saves. Whole screens are tested in src/view.tests and src/screens.
import exec
import io
import net
import settings
import tasks
import extra/tui

const up = "\x1b[A"
const down = "\x1b[B"
const delete = "\x1b[3~"

// Sends the keys, and plays the program's output on a terminal emulator until that shows `text`.
fn type_until(terminal: net.Conn, edit screen: tui.Pane, keys: Str, text: Str) {
  terminal.add(keys.bytes)
  while not screen.frame(0).text().contains(text) {
    output = tasks.limit_waits(20s, () => terminal.next()) catch _ { none }
    _ = screen.push(output else panic("it didn't show {text}, but {screen.frame(0).text()}"))
  }
}

// Typing every field is the most that the solver can be given.
const every_field = [
  "5", "1592", "3", "2:27.2", "122.3", "649", "400", "1992", "20", "5.8", "134.6", "140", "240",
  "210", "20", "-30", "17.3", "-10", "-4.1", "235.9",
]

// A search for slow forms found this one, whose entries nearly fit. Each is a row and its value.
const slow_form = [
  (10, "185.3"),
  (16, "11.6"),
  (3, "211.3"),
  (2, "9.52"),
  (5, "3932"),
  (0, "13.59"),
  (1, "13848"),
  (8, "22.2"),
  (18, "4.9"),
  (7, "16281"),
  (15, "61"),
  (17, "21"),
  (12, "46"),
  (13, "106.9"),
  (14, "24"),
  (4, "231.5"),
  (11, "244"),
  (9, "12"),
  (19, "50.9"),
  (6, "2433"),
]

// Starts the program with lesson.json as its argument.
fn start() -> exec.Child {
  program = settings.program("PROGRAM") else panic("PROGRAM isn't set")
  options = exec.Start {
    input: :terminal,
    output: :terminal,
    rows: 24,
    columns: 80,
    input_permit: exec.any_input(),
  }

  :started(child) = exec.start("{program} lesson.json", options) else panic("it didn't start")
  child
}

fn quit(child: exec.Child, terminal: net.Conn) {
  // Read to the end, since it can't end while the terminal's buffer is full.
  terminal.add("q".bytes)
  while tasks.limit_waits(20s, () => terminal.next()) is not none {}
  if not exec.wait_for_end(child) is :exited(0) { panic("it didn't end cleanly") }
}

// Opens the lesson that was left, and exports it again.
fn reopen() {
  exported = io.read_text("lesson.json")
  child = start()
  terminal = Exec.stream(child, :input) else panic("it has no terminal")
  var screen = tui.Pane.new(80, 24, 0)
  type_until(terminal, edit screen, "", "Opened lesson.json.")
  type_until(terminal, edit screen, "x", "lesson.json already exists.")
  terminal.add("y".bytes)
  quit(child, terminal)
  if io.read_text("lesson.json") != exported { panic("it exported another file") }
}

fn main() {
  child = start()
  terminal = Exec.stream(child, :input) else panic("it has no terminal")
  var screen = tui.Pane.new(80, 24, 0)
  type_until(terminal, edit screen, "", "Distance")
  type_until(terminal, edit screen, every_field.join(down) + down, "Press x to export.")

  type_until(terminal, edit screen, "{up}{up}{up}25\rx", "Not exported: the setup has a conflict.")
  if io.exists("lesson.json") { panic("it exported a conflict") }

  type_until(terminal, edit screen, "r", "Crosswind 25.0 kt → -10.0 kt")
  type_until(terminal, edit screen, "\rx", "This setup was saved.")
  saved = io.read_text("lesson.json")
  if not saved.contains(`"crosswind_kt": -10.0`) { panic("it saved {saved}") }

  type_until(terminal, edit screen, "{delete}{down}".repeat(23), "17 fields are undetermined.")
  for (row, value) in slow_form {
    keys = "{down.repeat(row)}{value}\r{up.repeat(row)}"
    type_until(terminal, edit screen, keys, value)
  }

  type_until(terminal, edit screen, "r", "Wind direction 106.9° → 107.0°")
  type_until(terminal, edit screen, "\rxy", "This setup was saved.")
  quit(child, terminal)
  reopen()
}
