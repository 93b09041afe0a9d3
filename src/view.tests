// How the rows, the offers and the notice fit on the screen. The folder screens has the tests of
// what an instructor does there, a subject to a file.
import io
import system { FakeDisk }
import ./derivation { Known }
import ./field_set { FieldSet }
import ./form { Offer }
import ./samples { form_from_flight, plain_flight }
import ./screens/harness {
  Program, backspace, clearing, delete, down, escape, highlighted, row, screen_after, select, shows,
  side_panels, typing, typing_steps, undetermined, up,
}
import ./screens/setups { calm }
import ./solver { Entry }

with Fs, Disk, FileInfo, FileControl = FakeDisk.new()

// Between them, these make every field a source.
const ways_to_fill: List<List<Field>> = [
  [
    :distance,
    :descent_angle,
    :ground_speed,
    :elevation,
    :runway_heading,
    :wind_direction,
    :wind_speed,
  ],
  [:height, :time, :altitude, :airspeed, :headwind, :crosswind, :heading],
  [:descent_rate, :ground_speed, :wind_angle, :crab_angle],
  [:elevation, :altitude, :temperature, :indicated_airspeed],
  [:elevation, :altitude, :isa_deviation, :airspeed],
  [:altitude, :indicated_airspeed, :airspeed],
]

const likely_keys = [
  up,
  down,
  down,
  down,
  delete,
  escape,
  backspace,
  "\r",
  "\r",
  "5\r",
  "140\r",
  "0\r",
  "-",
  ".",
  "é",
  "r",
  "r\r",
  "x",
  "y",
  "n",
  "\x1b[6~",
]

// Opens a file of this name, which is refused.
fn refusing(name: Str) -> App {
  io.save("./{name}", `{"a":1}`)
  App.open("./{name}")
}

test "every field starts undetermined" {
  screen = screen_after([""])
  for field in Field.all {
    expect shows(screen, "{field.label} -{field.scale.unit} undetermined")
  }
}

test "each row has its field's value and status, and a dot if the selected result relies on it" {
  given = each(ways_to_fill)
  filled = form_from_flight(plain_flight, given)
  expect given.all(field => not filled.results_of(field).is_empty())
  var program = Program()
  _ = program.press(typing_steps(filled.entries))
  for selected in Field.all {
    screen = program.press(if selected is :distance { "" } else { down }).text()
    if filled.cell(selected) is :derived(derived) {
      expect shows(screen, "= {derived.rule.formula} Derived from")
    }

    sources = if filled.cell(selected) is :derived(derived) { derived.sources.list() } else { [] }
    for field in Field.all {
      dot = if sources.has(field) { "• " } else { "" }
      value = filled.value(field).map(steps => field.with_unit(steps)) else "-{field.scale.unit}"
      word = match (given.has(field), filled.value(field)) {
        (true, _) => "typed"
        (false, some(_)) => "derived"
        (false, none) => "undetermined"
      }

      expect row(screen, field) == "{dot}{field.label} {value} {word}"
      expect shows(side_panels(screen), "• {field.label} {value}") == sources.has(field)
    }
  }
}

test "the widest values are shown in full" {
  field = each(Field.all)
  steps = each(field.scale.low, field.scale.high)
  screen = screen_after([typing_steps([Entry { field, steps }])])
  expect row(screen, field) == "{field.label} {field.with_unit(steps)} typed"
}

test "a wide value keeps its sign while it's edited" {
  screen = screen_after([select(:headwind), "-123456.7\r\r"])
  expect row(screen, :headwind) == "Headwind -123456.7_ kt editing"
}

test "a draft is shown in full if any value is as wide, and otherwise shows that it's cut" {
  field = each(Field.all)
  draft = "123456789012".first_bytes(each(1..=12))
  widest = Field.all.map(other => other.number(other.scale.low).size).max() else panic("no fields")
  number = if draft.size <= widest { "{draft}" } else { "…{draft.last_bytes(widest - 1)}" }
  screen = screen_after([select(field), draft])
  expect shows(screen, "{number}_{field.scale.unit} editing")
}

test "the longest label keeps its number and its status in line with the others" {
  screen = screen_after([typing([(:indicated_airspeed, "140"), (:airspeed, "150")])])
  expect screen.contains("│  Indicated airspeed  140.0 kt     typed ")
  expect screen.contains("│  True airspeed       150.0 kt     typed ")
  widest = screen_after([typing([(:indicated_airspeed, "999999.9")])])
  expect widest.contains("│  Indicated airspeed 999999.9 kt   typed ")
}

test "a short screen scrolls to the selected field" {
  expect shows(screen_after([select(:altitude)], (80, 7)), "Altitude - ft undetermined")
}

test "the longest sentence can be read beside the longest list of offers" {
  var sources = FieldSet.empty()
  for field in Field.all { sources = sources.union(FieldSet.only(field)) }
  known = Known { amount: -999_999.9, sources, rule: :headwind_by_angle }
  clash = Clash.mismatch(:headwind, known, known)
  offers = Field.all.map(field => Offer {
    entry: Entry { field, steps: field.scale.low },
    becomes: field.scale.high,
    conflicts_left: 1,
  })

  menu = Menu { offers, chosen: each(0..Field.all.size) }

  var session = ui.Session.new((80, 24))
  frame = session.render((edit provider) => with ui.View = edit provider {
    release_dialog(menu, [clash])
  })

  expect highlighted(frame) == wording.offer(offers[menu.chosen])
  expect shows(frame.text(), wording.conflict(clash))
}

test "a notice lasts until the next action" {
  expect not shows(screen_after(["5\r", delete, "6\r"]), "Cleared")
}

test "a notice that takes two lines hides no field" {
  wind = clearing(:runway_heading) + typing([(:wind_speed, "10"), (:wind_angle, "30")])
  rows = each(24, 25)
  screen = screen_after([calm, wind, "x"], (80, rows))
  expect shows(
    screen,
    "Not exported: Runway heading, Wind direction and Aircraft heading are undetermined.",
  )
  expect Field.all.all(field => row(screen, field).starts_with(field.label))
  expect shows(screen, "q quit") == (rows == 25)
}

test "a notice that takes two lines because of wide characters hides no field" {
  name = "羽田空港の横風着陸訓練第三回.json"
  refused = refusing(name)
  screen = screen_after([""], app: refused)
  expect shows(screen, "Aircraft heading") and undetermined(screen) == Field.all
  expect shows(screen, name + `: it isn't a JSON object with a "typed" list.`)
  expect not shows(screen, "q quit") and shows(screen_after([down], app: refused), "q quit")
}

test "the help line goes just if a notice would otherwise hide a field, whatever is in it" {
  // These take one column, two, or one for two characters. A tab takes several.
  piece = each("a", "é", "羽", "😀", "e\u{301}", "a ", "\t", "a\n")
  (name, rows) = (piece.repeat(each(1, 4, 6, 9, 12, 30, 60)) + ".json", each(24..=26))
  screen = screen_after([""], (80, rows), refusing(name))
  has_help = shows(screen, "q quit")
  top = screen.lines().find_where(line => line.starts_with("Can't open")) else panic("it's refused")
  notice_rows = rows - top - Int(has_help)
  spare_rows = rows - (Field.all.size + 2) - notice_rows
  expect has_help == (spare_rows > 0)
  expect shows(screen, "Aircraft heading") == (spare_rows >= 0)
}

test "no keys make the view panic, on a screen of any size" (
  choices: [u8; 40],
  columns: u8,
  rows: u8,
) {
  typed = choices.map(choice => likely_keys[choice % likely_keys.size])
  _ = screen_after(typed, (columns % 100, rows % 30))
}
