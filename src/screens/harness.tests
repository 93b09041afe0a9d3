// Types into the view and reads its screen, with no terminal.
import io
import extra/term_ui as ui
import extra/tui
import ../app { App }
import ../fields { Field }
import ../solver { Entry }
import ../view

pub const up = "\x1b[A"
pub const down = "\x1b[B"
pub const shift_tab = "\x1b[Z"
pub const delete = "\x1b[3~"
pub const escape = "\x1b"
pub const backspace = "\x7f"
pub const ctrl_h = "\x08"

// Returns the keys that move from the top of the form to a field.
pub fn select(field: Field) -> Text { down.repeat(Int(field)) }

// Returns the keys that type these entries in turn, and end at the top of the form.
pub fn typing(entries: [(Field, Str)]) -> Text {
  entries.map(((field, number)) => keys_in(field, "{number}\r")).join("")
}

// The same, for entries that are given in steps.
pub fn typing_steps(entries: [Entry]) -> Text {
  entries.map(entry => typing([(entry.field, entry.field.number(entry.steps))])).join("")
}

// Returns the keys that clear an entry, and end at the top of the form.
pub fn clearing(field: Field) -> Text { keys_in(field, delete) }

fn keys_in(field: Field, typed: Str) -> Text { select(field) + typed + up.repeat(Int(field)) }

fn blank() -> App { App.new("out.json") }

// An App on a screen, for a test that looks at it between keys.
pub type Program { pub readonly app: App, session: ui.Session }

pub fn Program.new(take app: App = blank(), size: (Int, Int) = (80, 24)) -> Program {
  Program { app, session: ui.Session.new(size) }
}

pub fn Program.press(edit self, typed: Str) -> tui.Frame {
  @session.send_keys(typed, uses_alt: false)
  @session.render((edit provider) => with ui.View = edit provider { view.show(edit @app) })
}

// Returns the screen after each group of keys has been typed in turn.
pub fn screen_after(groups: [Str], size: (Int, Int) = (80, 24), app: App = blank()) -> Text {
  var program = Program(app, size), screen = ""
  for group in groups { screen = program.press(group).text() }
  screen
}

pub fn quits_after(typed: Str, app: App = blank()) -> Bool {
  var program = Program(app)
  _ = program.press(typed)
  program.session.has_quit()
}

pub const lesson: Path = "lesson.json"

// Exports these entries as the `lesson`, and returns the file.
pub fn export_lesson(entries: [(Field, Str)]) -> Text {
  var program = Program(App.new(lesson))
  _ = program.press(typing(entries) + "xy")
  io.read_text(lesson)
}

pub fn reopened(typed: Str = "") -> Text { screen_after([typed], app: App.open(lesson)) }

// The rest of this file reads a screen.

pub fn side_panels(screen: Str) -> Text {
  screen.lines().map(line => line.cut_text("││").1 else "").join(" ")
}

// Looks for text however it's spaced or wrapped, either across the screen or in the side panels.
pub fn shows(screen: Str, text: Str) -> Bool {
  [screen, side_panels(screen)].any(
    part => part.replace("│", " ").words().list().join(" ").contains(text)
  )
}

// Returns the words in a field's row of the form.
pub fn row(screen: Str, field: Field) -> Text {
  cells = screen.lines()[1 + Int(field)].split_text("│").list()
  cells[1].words().list().join(" ")
}

pub fn all_rows(screen: Str) -> List<Text> { Field.all.map(field => row(screen, field)) }

pub fn clashing(screen: Str) -> List<Field> {
  Field.all.filter(field => row(screen, field).ends_with("clash"))
}

pub fn undetermined(screen: Str) -> List<Field> {
  Field.all.filter(field => row(screen, field).ends_with("undetermined"))
}

// Returns the fields that have a dot, as the sources of the selected result.
pub fn marked(screen: Str) -> List<Field> {
  Field.all.filter(field => row(screen, field).starts_with("•"))
}

pub fn expect_derived(screen: Str, values: [(Field, Str)]) {
  for (field, value) in values { expect row(screen, field) == "{field.label} {value} derived" }
}

pub fn offers_on(screen: Str) -> List<Text> {
  screen.split_text("│").filter(part => part.contains("→")).map(part => "{part.trim()}")
}

pub fn highlighted(frame: tui.Frame) -> Text { "{ui.highlighted_text(frame).trim()}" }

// Returns the offer that `r` selects after these keys.
pub fn first_offer(typed: Str) -> Text {
  var program = Program()
  highlighted(program.press("{typed}r"))
}
