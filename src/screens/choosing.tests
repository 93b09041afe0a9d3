// Suggested values, and choosing between two flights.
import io
import system { FakeDisk }
import ../fields { Field, air_fields }
import ./harness {
  Program, all_rows, clashing, clearing, down, expect_derived, export_lesson, highlighted, marked,
  reopened, row, screen_after, select, shows, typing, undetermined,
}

with Fs, Disk, FileInfo, FileControl = FakeDisk.new()

const suggested_headwind = typing([(:wind_speed, "10"), (:crosswind, "5"), (:headwind, "8.7")])

// These leave a crosswind of -17.94 or 17.94 kt.
const three_speeds: List<(Field, Str)> = [
  (:distance, "5"),
  (:descent_angle, "3"),
  (:elevation, "400"),
  (:runway_heading, "240"),
  (:ground_speed, "130"),
  (:airspeed, "140"),
  (:wind_speed, "20"),
]

// These leave a crosswind of -0.047 or 0.047 kt.
const light_wind: List<(Field, Str)> = [
  (:distance, "5"),
  (:time, "182"),
  (:airspeed, "99.9"),
  (:wind_speed, "1"),
  (:crosswind, "0"),
  (:descent_angle, "3"),
  (:elevation, "400"),
  (:runway_heading, "240"),
]

fn values_on(screen: Str) -> List<Text> {
  all_rows(screen).map(line => line.replace(" typed", "").replace(" derived", ""))
}

test "a field with two possible values shows both" {
  screen = screen_after([typing([(:wind_speed, "10"), (:headwind, "6")]), select(:crosswind)])
  expect shows(screen, "Crosswind - kt undetermined")
  expect shows(screen, "Type either -8.0 kt or 8.0 kt.")
}

test "two possible values that are shown alike are given once" {
  typed = typing([(:airspeed, "57"), (:crab_angle, "0.1"), (:wind_speed, "0.1")])
  screen = screen_after([typed, select(:headwind)])
  expect row(screen, :headwind) == "Headwind - kt undetermined"
  expect shows(screen, "Undetermined. Type 0.0 kt.")

  accepted = screen_after([typed, typing([(:headwind, "0.0")])])
  expect row(accepted, :headwind) == "Headwind 0.0 kt typed" and clashing(accepted).is_empty()
}

test "a result of a suggested value lists and marks the entries behind that value" {
  screen = screen_after([suggested_headwind, select(:wind_angle)])
  expect row(screen, :wind_angle) == "Wind angle 30.0° derived"
  expect shows(screen, "these entries: • Wind speed 10.0 kt • Headwind 8.7 kt • Crosswind 5.0 kt")
  expect marked(screen) == [:wind_speed, :headwind, :crosswind]
  expect shows(screen_after([suggested_headwind, select(:wind_speed)]), "It goes into Wind angle.")
}

test "accepting an entry as it is moves no result" {
  screen = screen_after([suggested_headwind, select(:wind_speed), "\r", each("\r", down)])
  expect row(screen, :wind_angle) == "Wind angle 30.0° derived"
}

test "a conflict with that result names them too" {
  typed = suggested_headwind + typing([(:wind_angle, "40")])
  expect shows(
    screen_after([typed]),
    "can't be both 30.0° (from Wind speed, Headwind and Crosswind) and 40.0° (typed).",
  )

  var program = Program()
  frame = program.press("{typed}r")
  expect highlighted(frame) == "Wind angle 40.0° → 30.0°"
  expect shows(frame.text(), "Wind speed 10.0 kt →")
}

test "a crosswind's side can be chosen in any field, and gives a lesson that reopens" {
  choice = each<(Field, Str)>(
    (:crab_angle, "7.4"),
    (:heading, "247.4"),
    (:wind_angle, "63.7"),
    (:wind_direction, "303.7"),
  )
  values = values_on(screen_after([typing(three_speeds + [choice])]))
  expect values == values_on(screen_after([typing(three_speeds + [(:crosswind, "17.9")])]))
  expect values[Int(Field.wind_direction)..] == [
    "Wind direction 303.7°",
    "Wind speed 20.0 kt",
    "Wind angle 63.7°",
    "Headwind 8.8 kt",
    "Crosswind 17.9 kt",
    "Crab angle 7.4°",
    "Aircraft heading 247.4°",
  ]

  _ = export_lesson(three_speeds + [choice])
  expect values_on(reopened()) == values and shows(reopened(), "Opened lesson.json.")
}

test "so can the other side, and a result names the entries that chose it" {
  expect_derived(screen_after([typing(three_speeds + [(:crab_angle, "-7.4")])]), [
    (:crosswind, "-17.9 kt"),
    (:wind_direction, "176.3°"),
    (:heading, "232.6°"),
  ])
  expect marked(screen_after([typing(three_speeds + [(:heading, "232.6")]), select(:crosswind)]))
    == [:ground_speed, :airspeed, :runway_heading, :wind_speed, :heading]
}

test "a crab angle chooses between a headwind and a tailwind" {
  typed =
    typing([(:ground_speed, "120"), (:wind_speed, "20"), (:crosswind, "12"), (:crab_angle, "5")])
  expect_derived(screen_after([typed]), [
    (:headwind, "16.0 kt"),
    (:airspeed, "136.5 kt"),
    (:wind_angle, "36.9°"),
  ])
  expect_derived(screen_after([typed, typing([(:crab_angle, "6.6")])]), [
    (:headwind, "-16.0 kt"),
    (:airspeed, "104.7 kt"),
    (:wind_angle, "143.1°"),
  ])
}

test "so does a time to the runway" {
  typed = typing([(:distance, "5"), (:airspeed, "140"), (:wind_speed, "20"), (:crosswind, "12")])
  screen = screen_after([typed, select(:headwind)])
  expect_derived(screen, [(:crab_angle, "4.9°")])
  expect shows(screen, "Type either -16.0 kt or 16.0 kt.")

  slower = typed + typing([(:time, "145.8")])
  expect_derived(screen_after([slower]), [
    (:headwind, "16.0 kt"),
    (:ground_speed, "123.5 kt"),
    (:wind_angle, "36.9°"),
  ])
  expect_derived(screen_after([slower, typing([(:time, "115.8")])]), [
    (:headwind, "-16.0 kt"),
    (:ground_speed, "155.5 kt"),
    (:wind_angle, "143.1°"),
  ])
}

test "clearing the crab angle that chose a side leaves it open again" {
  typed = typing([(:airspeed, "140"), (:wind_speed, "10"), (:headwind, "5"), (:crab_angle, "3.5")])
  expect_derived(screen_after([typed]), [
    (:crosswind, "8.7 kt"),
    (:wind_angle, "60.0°"),
    (:ground_speed, "134.7 kt"),
  ])
  open = undetermined(screen_after([typed, clearing(:crab_angle)]))
  expect open.has(:crosswind) and open.has(:wind_angle)
}

test "a crab angle that no suggested value would derive is still a conflict" {
  entries = each<List<(Field, Str)>>(three_speeds + [(:crab_angle, "7.3")], [
    (:airspeed, "140"),
    (:wind_speed, "15"),
    (:crab_angle, "6.2"),
  ])
  expect clashing(screen_after([typing(entries)])).has(:crab_angle)
}

test "a crosswind that both sides show alike leaves the wind's side open, and isn't exported" {
  screen = screen_after([typing(light_wind), select(:wind_angle), "x"])
  expect clashing(screen).is_empty()
  expect undetermined(screen) == air_fields[..] + [Field.wind_direction, :wind_angle]
  expect_derived(screen, [(:crab_angle, "0.0°"), (:heading, "240.0°")])
  expect shows(screen, "Type either -2.7° or 2.7°.")
  expect shows(screen, "Not exported") and not io.exists("out.json")
}

test "either wind angle then settles it" {
  (angle, direction) = each(("2.7", "242.7°"), ("-2.7", "237.3°"))
  _ = export_lesson(light_wind + [(:wind_angle, angle)])
  expect shows(reopened(), "This setup was saved.")
  expect_derived(reopened(), [(:wind_direction, direction)])
}

test "a wind angle that's neither conflicts, and the sentence doesn't guess a side" {
  screen = screen_after([typing(light_wind + [(:wind_angle, "30")])])
  expect clashing(screen).has(:wind_angle) and not clashing(screen).has(:elevation)
  expect not shows(screen, "2.7")
}

test "a headwind that's shown alike leaves open whether the wind is from ahead or behind" {
  typed = typing([(:airspeed, "85"), (:crab_angle, "0.2"), (:wind_speed, "0.3"), (:headwind, "0")])
  expect undetermined(screen_after([typed])).has(:wind_angle)
  angle = each("", typing([(:wind_angle, "81.5")]), typing([(:wind_angle, "98.5")]))
  expect clashing(screen_after([typed, angle])).is_empty()

  // The two ground speeds are shown alike too, but the times that they give aren't.
  screen = screen_after([typed, "5\r", select(:time)])
  expect_derived(screen, [(:ground_speed, "85.0 kt")])
  expect shows(screen, "Type either 211.7 s or 211.9 s.")
}
