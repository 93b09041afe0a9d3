// These tests type into the view and read its screen, with no terminal.

const up = "\x1b[A"
const down = "\x1b[B"
const delete = "\x1b[3~"
const escape = "\x1b"
const backspace = "\x7f"

// Returns the screen after each group of keys has been typed in turn.
fn screen_after(groups: [Str], size: (Int, Int) = (80, 24)) -> Text {
  var app = App.new(), session = ui.Session.new(size), screen = ""
  for group in groups {
    session.send_keys(group, uses_alt: false)
    screen =
      session.render((edit provider) => with ui.View = edit provider { show(edit app) }).text()
  }

  screen
}

// Looks for text however it's spaced or wrapped.
fn shows(screen: Str, text: Str) -> Bool {
  screen.replace("│", " ").words().list().join(" ").contains(text)
}

test "every field starts undetermined" {
  screen = screen_after([""])
  for field in Field.all {
    expect shows(screen, "{field.label} -{field.scale.unit} undetermined")
  }
}

test "a number is accepted by Enter, or by moving on" {
  expect shows(screen_after(["5"]), "Distance 5_ NM editing")
  expect shows(screen_after(["5", each("\r", down, up, "\t")]), "Distance 5.00 NM typed")
}

test "the selection wraps around" {
  expect shows(screen_after([up, down, "5\r"]), "Distance 5.00 NM typed")
}

test "Enter edits the value that's there, and Esc leaves it as it was" {
  expect shows(screen_after(["5\r\r", backspace, "7\r"]), "Distance 5.07 NM typed")
  expect shows(screen_after(["5\r9", escape]), "Distance 5.00 NM typed")
}

test "a draft that's refused stays open, and says why" {
  screen = screen_after(["5\r1,5", down])
  expect shows(screen, "Distance 1,5_ NM editing") and shows(screen, "needs a plain number")
  expect shows(screen_after(["5.125\r"]), "Distance goes in steps of 0.01 NM.")
  expect shows(screen_after([down, down, "90\r"]), "has to be from 0.01 to 89.99°.")
}

test "clearing an entry says what it was" {
  screen = screen_after(["5\r", each(delete, backspace, "1\x7f\r")])
  expect shows(screen, "Distance - NM undetermined")
  expect shows(screen, "Cleared Distance, which was 5.00 NM.")
}

test "a pasted number starts a draft" {
  expect shows(screen_after(["\x1b[200~4.5\n\x1b[201~"]), "Distance 4.5_ NM editing")
}
