// These tests type into the view and read its screen, with no terminal.
import io
import json
import system { FakeDisk }
import ./derivation { Known }
import ./field_set { FieldSet }
import ./form { Offer }
import ./samples { form_from_flight, plain_flight }
import ./screens/harness {
  Program, all_rows, backspace, clashing, clearing, delete, down, escape, expect_derived,
  export_lesson, highlighted, lesson, offers_on, quits_after, reopened, row, screen_after, select,
  shows, side_panels, typing, typing_steps, undetermined, up,
}
import ./screens/setups { calm, hot_and_high }
import ./solver { Entry }

with Fs, Disk, FileInfo, FileControl = FakeDisk.new()

test "every field starts undetermined" {
  screen = screen_after([""])
  for field in Field.all {
    expect shows(screen, "{field.label} -{field.scale.unit} undetermined")
  }
}

test "a notice lasts until the next action" {
  expect not shows(screen_after(["5\r", delete, "6\r"]), "Cleared")
}

// Between them, these make every field a source.
const ways_to_fill: List<List<Field>> = [
  [
    :distance,
    :descent_angle,
    :ground_speed,
    :elevation,
    :runway_heading,
    :wind_direction,
    :wind_speed,
  ],
  [:height, :time, :altitude, :airspeed, :headwind, :crosswind, :heading],
  [:descent_rate, :ground_speed, :wind_angle, :crab_angle],
  [:elevation, :altitude, :temperature, :indicated_airspeed],
  [:elevation, :altitude, :isa_deviation, :airspeed],
  [:altitude, :indicated_airspeed, :airspeed],
]

test "each row has its field's value and status, and a dot if the selected result relies on it" {
  given = each(ways_to_fill)
  filled = form_from_flight(plain_flight, given)
  expect given.all(field => not filled.results_of(field).is_empty())
  var program = Program()
  _ = program.press(typing_steps(filled.entries))
  for selected in Field.all {
    screen = program.press(if selected is :distance { "" } else { down }).text()
    if filled.cell(selected) is :derived(derived) {
      expect shows(screen, "= {derived.rule.formula} Derived from")
    }

    sources = if filled.cell(selected) is :derived(derived) { derived.sources.list() } else { [] }
    for field in Field.all {
      dot = if sources.has(field) { "• " } else { "" }
      value = filled.value(field).map(steps => field.with_unit(steps)) else "-{field.scale.unit}"
      word = match (given.has(field), filled.value(field)) {
        (true, _) => "typed"
        (false, some(_)) => "derived"
        (false, none) => "undetermined"
      }

      expect row(screen, field) == "{dot}{field.label} {value} {word}"
      expect shows(side_panels(screen), "• {field.label} {value}") == sources.has(field)
    }
  }
}

test "the widest values are shown in full" {
  field = each(Field.all)
  steps = each(field.scale.low, field.scale.high)
  screen = screen_after([typing_steps([Entry { field, steps }])])
  expect row(screen, field) == "{field.label} {field.with_unit(steps)} typed"
}

test "a wide value keeps its sign while it's edited" {
  screen = screen_after([select(:headwind), "-123456.7\r\r"])
  expect row(screen, :headwind) == "Headwind -123456.7_ kt editing"
}

test "a draft is shown in full if any value is as wide, and otherwise shows that it's cut" {
  field = each(Field.all)
  draft = "123456789012".first_bytes(each(1..=12))
  widest = Field.all.map(other => other.number(other.scale.low).size).max() else panic("no fields")
  number = if draft.size <= widest { "{draft}" } else { "…{draft.last_bytes(widest - 1)}" }
  screen = screen_after([select(field), draft])
  expect shows(screen, "{number}_{field.scale.unit} editing")
}

test "the longest label keeps its number and its status in line with the others" {
  screen = screen_after([typing([(:indicated_airspeed, "140"), (:airspeed, "150")])])
  expect screen.contains("│  Indicated airspeed  140.0 kt     typed ")
  expect screen.contains("│  True airspeed       150.0 kt     typed ")
  widest = screen_after([typing([(:indicated_airspeed, "999999.9")])])
  expect widest.contains("│  Indicated airspeed 999999.9 kt   typed ")
}

test "a short screen scrolls to the selected field" {
  expect shows(screen_after([select(:altitude)], (80, 7)), "Altitude - ft undetermined")
}

test "the longest sentence can be read beside the longest list of offers" {
  var sources = FieldSet.empty()
  for field in Field.all { sources = sources.union(FieldSet.only(field)) }
  known = Known { amount: -999_999.9, sources, rule: :headwind_by_angle }
  clash = Clash.mismatch(:headwind, known, known)
  offers = Field.all.map(field => Offer {
    entry: Entry { field, steps: field.scale.low },
    becomes: field.scale.high,
    conflicts_left: 1,
  })

  menu = Menu { offers, chosen: each(0..Field.all.size) }

  var session = ui.Session.new((80, 24))
  frame = session.render((edit provider) => with ui.View = edit provider {
    release_dialog(menu, [clash])
  })

  expect highlighted(frame) == wording.offer(offers[menu.chosen])
  expect shows(frame.text(), wording.conflict(clash))
}

test "x exports a finished setup, and the status follows later changes" {
  expect shows(screen_after([calm]), "Press x to export.") and not io.exists("out.json")
  expect shows(screen_after([calm, "x"]), "This setup was saved.")
  expect io.read_text("out.json").contains(`"altitude_ft": 1992`)
  expect shows(screen_after([calm, "xy", "6\r"]), "Press x to export.")
}

test "accepting an entry as it is doesn't undo an export" {
  expect shows(screen_after([calm, "x", each("\r\r", "5\r")]), "This setup was saved.")
}

test "x says why it can't export" {
  expect shows(
    screen_after([calm, typing([(:height, "2000")]), "xy"]),
    "Not exported: the setup has a conflict.",
  )
  expect shows(
    screen_after([calm, clearing(:elevation), "xy"]),
    "Not exported: Runway elevation and Altitude are undetermined.",
  )
  expect not io.exists("out.json")
}

test "a notice that takes two lines hides no field" {
  wind = clearing(:runway_heading) + typing([(:wind_speed, "10"), (:wind_angle, "30")])
  rows = each(24, 25)
  screen = screen_after([calm, wind, "x"], (80, rows))
  expect shows(
    screen,
    "Not exported: Runway heading, Wind direction and Aircraft heading are undetermined.",
  )
  expect Field.all.all(field => row(screen, field).starts_with(field.label))
  expect shows(screen, "q quit") == (rows == 25)
}

test "x in a draft doesn't export the value that's being replaced" {
  expect shows(screen_after([calm, "6x"]), "Distance 6x_") and not io.exists("out.json")
}

test "a file is replaced only after y" {
  io.save("out.json", "mine")
  expect shows(screen_after([calm, "x", each("", "\r", "x", "7\r")]), "out.json already exists.")
  expect shows(screen_after([calm, "x", each("n", escape), "y"]), "Press x to export.")
  expect io.read_text("out.json") == "mine"
  expect shows(screen_after([calm, "xy"]), "This setup was saved.")
  expect io.read_text("out.json").contains("distance_nm")
}

test "a failed export says so, and keeps the entries and the old file" {
  io.save("out.json", "mine")
  Fs.free_bytes = 0
  screen = screen_after([calm, "xy"])
  expect shows(screen, "Not exported: the file can't be written") and shows(screen, "5.00 NM typed")
  expect shows(screen, "Press x to export.") and io.read_text("out.json") == "mine"
}

test "q asks first only if entries would be lost" {
  expect quits_after("q") and quits_after(calm + "xq")
  expect not quits_after(calm + "6\rq") and not quits_after("5\rqny")
  expect shows(screen_after(["5\rq"]), "These entries haven't been exported.")
  expect quits_after("5\rqy")
}

test "a reopened lesson is the form that was exported, and exports the same file" {
  file = export_lesson(hot_and_high)
  screen = reopened()
  expect shows(screen, "Opened lesson.json.") and shows(screen, "This setup was saved.")
  expect all_rows(screen) == all_rows(screen_after([typing(hot_and_high)]))
  expect Field.all.filter(field => row(screen, field).ends_with("typed"))
    == hot_and_high.map(entry => entry.0)
  expect_derived(screen, [(:altitude, "7026 ft"), (:airspeed, "162.7 kt")])
  expect undetermined(screen) == [:wind_direction, :wind_angle]
  expect quits_after("q", App.open(lesson))

  expect shows(reopened("x"), "lesson.json already exists.")
  var program = Program(App.open(lesson))
  io.save(lesson, "mine")
  _ = program.press("xy")
  expect io.read_text(lesson) == file
}

test "a reopened entry can be retyped, which changes the form and not the file" {
  file = export_lesson(hot_and_high)
  colder = typing([(:temperature, "10")])
  screen = reopened(colder)
  expect_derived(screen, [(:isa_deviation, "5.8°C"), (:airspeed, "157.2 kt"), (:time, "114.5 s")])
  expect shows(screen, "Press x to export.") and io.read_text(lesson) == file
  expect shows(reopened(colder + "q"), "These entries haven't been exported.")
  expect not quits_after(colder + "q", App.open(lesson)) and quits_after("\r\rq", App.open(lesson))
}

test "clearing a reopened entry clears what relied on it" {
  _ = export_lesson(hot_and_high)
  screen = reopened(delete)
  expect undetermined(screen) == [
    :distance,
    :height,
    :time,
    :ground_speed,
    :descent_rate,
    :altitude,
    :airspeed,
    :wind_direction,
    :wind_angle,
  ]
  expect_derived(screen, [(:isa_deviation, "25.8°C")])
}

test "reopened entries are older than a new one, however the file is laid out" {
  file = export_lesson([
    (:height, "2000"),
    (:descent_angle, "3"),
    (:elevation, "400"),
    (:airspeed, "140"),
    (:runway_heading, "240"),
    (:wind_direction, "210"),
    (:wind_speed, "20"),
  ])
  io.save(lesson, each(file, json.sort_keys(file) else panic("it's JSON")))
  expect_derived(reopened(), [
    (:distance, "6.28 NM"),
    (:ground_speed, "122.3 kt"),
    (:crosswind, "-10.0 kt"),
    (:heading, "235.9°"),
  ])
  expect shows(reopened(select(:temperature)), "Undetermined, and optional.")
  expect clashing(reopened("5\r")) == [:distance, :height, :descent_angle]
  expect offers_on(reopened("5\rr"))
    == ["Height 2000 ft → 1592 ft", "Descent angle 3.00° → 3.77°", "Distance 5.00 NM → 6.28 NM"]
  expect shows(reopened("5\rx"), "Not exported: the setup has a conflict.")
}

test "a file that's refused gives a blank form and says why, and is left as it was" {
  file = export_lesson(hot_and_high)
  also_typed = `"typed": [`
  distance_rule = "distance_nm has to be a number from 0.01 to 999999.99 NM, in steps of 0.01 NM."
  (contents, reason) = each<(Text, Text)>(
    ("", "it must be JSON, but is empty."),
    ("hello", "it must be JSON, but has a syntax error at byte 0."),
    (each("[1, 2]", `{"distance_nm": 5}`), `it isn't a JSON object with a "typed" list.`),
    (
      file.replace(also_typed, also_typed + `"flaps",`),
      `it lists "flaps" as typed, which isn't a field.`,
    ),
    (
      file.replace(also_typed, also_typed + json.quote("a".repeat(500)) + ","),
      `a… as typed, which isn't a field.`,
    ),
    (
      file.replace(also_typed, also_typed + `"distance_nm",`),
      "it lists distance_nm as typed more than once.",
    ),
    (
      file.replace(also_typed, also_typed + `"wind_direction_deg",`),
      "wind_direction_deg is typed, but has no value.",
    ),
    (file.replace("5.00", each("-5", "5.001", `"five"`)), distance_rule),
  )
  io.save(lesson, contents)
  screen = reopened()
  expect shows(screen, "Can't open lesson.json:") and shows(screen, reason)
  expect undetermined(screen) == Field.all and quits_after("q", App.open(lesson))
  expect shows(reopened(calm + "x"), "lesson.json already exists.")
  expect io.read_text(lesson) == contents
}

test "so does a file that can't be read" {
  _ = export_lesson(hot_and_high)
  Fs.denied.push("lesson.json")
  screen = reopened()
  expect shows(screen, "Can't open lesson.json: access is denied.")
  expect undetermined(screen) == Field.all
}

test "a file whose other values don't follow from its entries says so, and isn't called saved" {
  file = export_lesson(hot_and_high)
  (before, after, difference) = each(
    ("7026", "7000", "Altitude differs"),
    ("162.7", "160", "Ground speed and True airspeed differ"),
    ("5.00", "6", "6 fields differ"),
  )
  io.save(lesson, file.replace(before, after))
  screen = reopened()
  expect shows(screen, "Opened lesson.json, but {difference} from the file.")
  expect shows(screen, "Press x to export.") and quits_after("q", App.open(lesson))
  expect shows(reopened("xy"), "This setup was saved.") and shows(reopened(), "Opened lesson.json.")
}

test "a lesson whose wind angle was exact, and its wind speed rounded, reopens that way" {
  io.save(lesson, """
    \{"distance_nm": 5.00, "height_ft": 1592, "descent_angle_deg": 3.00, "time_to_runway_s": 138.5,
    "ground_speed_kt": 130.0, "descent_rate_fpm": 690, "runway_elevation_ft": 400,
    "altitude_ft": 1992, "true_airspeed_kt": 140.0, "runway_heading_deg": 240.0,
    "wind_direction_deg": 303.7, "wind_speed_kt": 20.0, "wind_angle_deg": 63.7, "headwind_kt": 8.9,
    "crosswind_kt": 17.9, "crab_angle_deg": 7.3, "aircraft_heading_deg": 247.3,
    "typed": ["distance_nm", "descent_angle_deg", "ground_speed_kt", "runway_elevation_ft",
    "true_airspeed_kt", "runway_heading_deg", "wind_speed_kt", "wind_angle_deg"]}
    """)
  screen = reopened()
  expect shows(screen, "Opened lesson.json.") and shows(screen, "This setup was saved.")
  expect_derived(screen, [(:headwind, "8.9 kt"), (:crab_angle, "7.3°"), (:heading, "247.3°")])
}

// Opens a file of this name, which is refused.
fn refusing(name: Str) -> App {
  io.save("./{name}", `{"a":1}`)
  App.open("./{name}")
}

test "a notice that takes two lines because of wide characters hides no field" {
  name = "羽田空港の横風着陸訓練第三回.json"
  refused = refusing(name)
  screen = screen_after([""], app: refused)
  expect shows(screen, "Aircraft heading") and undetermined(screen) == Field.all
  expect shows(screen, name + `: it isn't a JSON object with a "typed" list.`)
  expect not shows(screen, "q quit") and shows(screen_after([down], app: refused), "q quit")
}

test "the help line goes just if a notice would otherwise hide a field, whatever is in it" {
  // These take one column, two, or one for two characters. A tab takes several.
  piece = each("a", "é", "羽", "😀", "e\u{301}", "a ", "\t", "a\n")
  (name, rows) = (piece.repeat(each(1, 4, 6, 9, 12, 30, 60)) + ".json", each(24..=26))
  screen = screen_after([""], (80, rows), refusing(name))
  has_help = shows(screen, "q quit")
  top = screen.lines().find_where(line => line.starts_with("Can't open")) else panic("it's refused")
  notice_rows = rows - top - Int(has_help)
  spare_rows = rows - (Field.all.size + 2) - notice_rows
  expect has_help == (spare_rows > 0)
  expect shows(screen, "Aircraft heading") == (spare_rows >= 0)
}

const likely_keys = [
  up,
  down,
  down,
  down,
  delete,
  escape,
  backspace,
  "\r",
  "\r",
  "5\r",
  "140\r",
  "0\r",
  "-",
  ".",
  "é",
  "r",
  "r\r",
  "x",
  "y",
  "n",
  "\x1b[6~",
]

test "no keys make the view panic, on a screen of any size" (
  choices: [u8; 40],
  columns: u8,
  rows: u8,
) {
  typed = choices.map(choice => likely_keys[choice % likely_keys.size])
  _ = screen_after(typed, (columns % 100, rows % 30))
}
