// Opening a lesson that was exported, or a file that's refused.
import io
import json
import system { FakeDisk }
import ../app { App }
import ../fields { Field }
import ./harness {
  Program, all_rows, clashing, delete, down, expect_derived, export_lesson, lesson, offers_on,
  quits_after, reopened, row, screen_after, select, shows, typing, undetermined,
}
import ./setups { calm, hot_and_high, readme_example }

with Fs, Disk, FileInfo, FileControl = FakeDisk.new()

test "a reopened lesson is the form that was exported, and exports the same file" {
  file = export_lesson(hot_and_high)
  screen = reopened()
  expect shows(screen, "Opened lesson.json.") and shows(screen, "This setup was saved.")
  expect all_rows(screen) == all_rows(screen_after([typing(hot_and_high)]))
  expect Field.all.filter(field => row(screen, field).ends_with("typed"))
    == hot_and_high.map(entry => entry.0)
  expect_derived(screen, [(:altitude, "7026 ft"), (:airspeed, "162.7 kt")])
  expect undetermined(screen) == [:wind_direction, :wind_angle]
  expect quits_after("q", App.open(lesson))

  expect shows(reopened("x"), "lesson.json already exists.")
  var program = Program(App.open(lesson))
  io.save(lesson, "mine")
  _ = program.press("xy")
  expect io.read_text(lesson) == file
}

test "a name that was added to a lesson is ignored, and goes only when the file is replaced" {
  _ = screen_after([readme_example, "x"])
  file = io.read_text("out.json")
  with_note = file.replace(`"typed":`, `"note": "gusty", "typed":`)
  io.save(lesson, with_note)

  screen = reopened(each("", " yn"))
  expect shows(screen, "Opened lesson.json.") and shows(screen, "Exported")
  expect not shows(reopened(down), "Opened")

  _ = reopened("x")
  expect io.read_text(lesson) == with_note
  _ = reopened("xy")
  expect io.read_text(lesson) == file
}

test "a reopened entry can be retyped, which changes the form and not the file" {
  file = export_lesson(hot_and_high)
  colder = typing([(:temperature, "10")])
  screen = reopened(colder)
  expect_derived(screen, [(:isa_deviation, "5.8°C"), (:airspeed, "157.2 kt"), (:time, "114.5 s")])
  expect shows(screen, "Press x to export.") and io.read_text(lesson) == file
  expect shows(reopened(colder + "q"), "These entries haven't been exported.")
  expect not quits_after(colder + "q", App.open(lesson)) and quits_after("\r\rq", App.open(lesson))
}

test "clearing a reopened entry clears what relied on it" {
  _ = export_lesson(hot_and_high)
  screen = reopened(delete)
  expect undetermined(screen) == [
    :distance,
    :height,
    :time,
    :ground_speed,
    :descent_rate,
    :altitude,
    :airspeed,
    :wind_direction,
    :wind_angle,
  ]
  expect_derived(screen, [(:isa_deviation, "25.8°C")])
}

test "reopened entries are older than a new one, however the file is laid out" {
  file = export_lesson([
    (:height, "2000"),
    (:descent_angle, "3"),
    (:elevation, "400"),
    (:airspeed, "140"),
    (:runway_heading, "240"),
    (:wind_direction, "210"),
    (:wind_speed, "20"),
  ])
  io.save(lesson, each(file, json.sort_keys(file) else panic("it's JSON")))
  expect_derived(reopened(), [
    (:distance, "6.28 NM"),
    (:ground_speed, "122.3 kt"),
    (:crosswind, "-10.0 kt"),
    (:heading, "235.9°"),
  ])
  expect shows(reopened(select(:temperature)), "Undetermined, and optional.")
  expect clashing(reopened("5\r")) == [:distance, :height, :descent_angle]
  expect offers_on(reopened("5\rr"))
    == ["Height 2000 ft → 1592 ft", "Descent angle 3.00° → 3.77°", "Distance 5.00 NM → 6.28 NM"]
  expect shows(reopened("5\rx"), "Not exported: the setup has a conflict.")
}

test "a file that's refused gives a blank form and says why, and is left as it was" {
  file = export_lesson(hot_and_high)
  also_typed = `"typed": [`
  distance_rule = "distance_nm has to be a number from 0.01 to 999999.99 NM, in steps of 0.01 NM."
  (contents, reason) = each<(Text, Text)>(
    ("", "it must be JSON, but is empty."),
    ("hello", "it must be JSON, but has a syntax error at byte 0."),
    (each("[1, 2]", `{"distance_nm": 5}`), `it isn't a JSON object with a "typed" list.`),
    (
      file.replace(also_typed, also_typed + `"flaps",`),
      `it lists "flaps" as typed, which isn't a field.`,
    ),
    (
      file.replace(also_typed, also_typed + json.quote("a".repeat(500)) + ","),
      `a… as typed, which isn't a field.`,
    ),
    (
      file.replace(also_typed, also_typed + `"distance_nm",`),
      "it lists distance_nm as typed more than once.",
    ),
    (
      file.replace(also_typed, also_typed + `"wind_direction_deg",`),
      "wind_direction_deg is typed, but has no value.",
    ),
    (file.replace("5.00", each("-5", "5.001", `"five"`)), distance_rule),
  )
  io.save(lesson, contents)
  screen = reopened()
  expect shows(screen, "Can't open lesson.json:") and shows(screen, reason)
  expect undetermined(screen) == Field.all and quits_after("q", App.open(lesson))
  expect shows(reopened(calm + "x"), "lesson.json already exists.")
  expect io.read_text(lesson) == contents
}

test "so does a file that can't be read" {
  _ = export_lesson(hot_and_high)
  Fs.denied.push("lesson.json")
  screen = reopened()
  expect shows(screen, "Can't open lesson.json: access is denied.")
  expect undetermined(screen) == Field.all
}

test "a file whose other values don't follow from its entries says so, and isn't called saved" {
  file = export_lesson(hot_and_high)
  (before, after, difference) = each(
    ("7026", "7000", "Altitude differs"),
    ("162.7", "160", "Ground speed and True airspeed differ"),
    ("5.00", "6", "6 fields differ"),
  )
  io.save(lesson, file.replace(before, after))
  screen = reopened()
  expect shows(screen, "Opened lesson.json, but {difference} from the file.")
  expect shows(screen, "Press x to export.") and quits_after("q", App.open(lesson))
  expect shows(reopened("xy"), "This setup was saved.") and shows(reopened(), "Opened lesson.json.")
}

test "a lesson whose wind angle was exact, and its wind speed rounded, reopens that way" {
  io.save(lesson, """
    \{"distance_nm": 5.00, "height_ft": 1592, "descent_angle_deg": 3.00, "time_to_runway_s": 138.5,
    "ground_speed_kt": 130.0, "descent_rate_fpm": 690, "runway_elevation_ft": 400,
    "altitude_ft": 1992, "true_airspeed_kt": 140.0, "runway_heading_deg": 240.0,
    "wind_direction_deg": 303.7, "wind_speed_kt": 20.0, "wind_angle_deg": 63.7, "headwind_kt": 8.9,
    "crosswind_kt": 17.9, "crab_angle_deg": 7.3, "aircraft_heading_deg": 247.3,
    "typed": ["distance_nm", "descent_angle_deg", "ground_speed_kt", "runway_elevation_ft",
    "true_airspeed_kt", "runway_heading_deg", "wind_speed_kt", "wind_angle_deg"]}
    """)
  screen = reopened()
  expect shows(screen, "Opened lesson.json.") and shows(screen, "This setup was saved.")
  expect_derived(screen, [(:headwind, "8.9 kt"), (:crab_angle, "7.3°"), (:heading, "247.3°")])
}
