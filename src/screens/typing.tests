// Typing, editing and clearing a value.
import random
import system { FakeDisk }
import ../fields { Field }
import ./harness {
  Program, backspace, ctrl_h, delete, down, escape, row, screen_after, select, shift_tab, shows, up,
}
import ./setups { glide }

with Fs, Disk, FileInfo, FileControl = FakeDisk.new()

// Digits come up most, so that what's left is often a number.
const likely_characters = "01234567890123456789-+.,: rxqynMFLh−–é５😀".char_list()

test "a number is accepted by Enter, or by moving on" {
  expect shows(screen_after(["5"]), "Distance 5_ NM editing")
  expect shows(screen_after(["5", each("\r", down, up, "\t")]), "Distance 5.00 NM typed")
}

test "the selection wraps around" {
  expect shows(screen_after([up, down, "5\r"]), "Distance 5.00 NM typed")
}

test "each way of moving accepts a draft, and goes the right way" {
  expect shows(screen_after(["5", each(down, "\t"), "7\r"]), "Height 7 ft typed")
  expect shows(screen_after(["5", each(up, shift_tab), "7\r"]), "Aircraft heading 7.0° typed")
}

test "no first character of a number is lost" {
  expect shows(screen_after([".5\r"]), "Distance 0.50 NM typed")
  expect shows(screen_after([select(:elevation), "-5\r"]), "Runway elevation -5 ft typed")
  expect shows(screen_after([",5\r"]), "Distance ,5_ NM editing")
}

test "a number is refused if another character came before it" {
  (field, typed) =
    each((Field.temperature, "M05"), (Field.crosswind, "−10"), (Field.altitude, "FL100"))
  before = select(field) + "30\r"
  screen = screen_after([before, typed, "\r"])
  expect row(screen, field) == "{field.label} {typed}_{field.scale.unit} editing"
  expect shows(screen, "{field.label} needs a plain number")
  expect screen_after([before, typed, "\r", escape]) == screen_after([before])
}

test "a space starts no value, and nor does y or n" {
  (before, key) = (select(:temperature) + "30\r", each(" ", "\u{a0}", "\u{3000}", "y", "n"))
  expect screen_after([before, key]) == screen_after([before])
  expect row(screen_after([before, key, "-5\r"]), :temperature) == "Temperature -5.0°C typed"
}

test "Delete empties a draft" {
  expect shows(screen_after(["12", delete, "5\r"]), "Distance 5.00 NM")
}

test "Enter edits the value that's there, and Esc leaves it as it was" {
  expect shows(screen_after(["5\r\r", backspace, "7\r"]), "Distance 5.07 NM typed")
  expect shows(screen_after(["5\r9", escape]), "Distance 5.00 NM typed")
}

test "a draft that's refused stays open, and says why" {
  screen = screen_after(["5\r1,5", down])
  expect shows(screen, "Distance 1,5_ NM editing") and shows(screen, "needs a plain number")
  expect shows(screen_after(["5.125\r"]), "Distance goes in steps of 0.01 NM.")
  expect shows(screen_after([down, down, "90\r"]), "has to be from 0.01 to 89.99°.")
}

test "clearing an entry says what it was" {
  screen = screen_after(["5\r", each(delete, backspace, "1\x7f\r")])
  expect shows(screen, "Distance - NM undetermined")
  expect shows(screen, "Cleared Distance, which was 5.00 NM.")
}

test "Ctrl-H erases a character, or clears an entry" {
  typed = select(:wind_speed) + "12{ctrl_h}5\r"
  expect row(screen_after([typed]), :wind_speed) == "Wind speed 15.0 kt typed"

  cleared = screen_after([typed, ctrl_h])
  expect row(cleared, :wind_speed) == "Wind speed - kt undetermined"
  expect shows(cleared, "Cleared Wind speed, which was 15.0 kt.")
}

test "a value is all that was typed into it, less what either kind of Backspace erased" {
  field = each(Field.all)
  var rng = random.new(u64(Int(field)))
  for _ in 0..20 {
    var typed = "", left = ""
    for _ in 0..=rng.below(8) {
      char = likely_characters[rng.below(likely_characters.size)]
      if rng.below(3) == 0 {
        typed.add([backspace, ctrl_h][rng.below(2)])
        _ = left.pop()
      } else if not left.is_empty() or not " rxqyn".contains("{char}") {
        typed.push_char(char)
        left.push_char(char)
      }
    }

    var program = Program()
    _ = program.press(select(field) + "{typed}\r")
    expect program.app.form.typed(field) == (some(field.parse(left)) catch _ { none })
  }
}

test "a pasted number starts a draft" {
  expect shows(screen_after(["\x1b[200~4.5\n\x1b[201~"]), "Distance 4.5_ NM editing")
}

test "a derived value can be fixed as an entry, but not cleared" {
  expect shows(screen_after([glide, select(:height), "\r\r"]), "Height 1592 ft typed")
  screen = screen_after([glide, select(:height), delete])
  expect shows(screen, "Height 1592 ft derived") and shows(screen, "Height isn't typed")
}
