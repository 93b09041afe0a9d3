// Temperature, ISA deviation and Indicated airspeed.
import io
import system { FakeDisk }
import ../fields { Field, air_fields }
import ./harness {
  clashing, clearing, expect_derived, marked, offers_on, row, screen_after, select, shows,
  side_panels, typing, undetermined,
}
import ./setups { calm, hot_and_high, too_high }

with Fs, Disk, FileInfo, FileControl = FakeDisk.new()

const two_minutes_out: List<(Field, Str)> = [
  (:time, "2:00"),
  (:descent_angle, "3"),
  (:elevation, "5434"),
  (:temperature, "30"),
  (:indicated_airspeed, "140"),
  (:runway_heading, "170"),
  (:wind_direction, "200"),
  (:wind_speed, "20"),
]

test "the air's fields are optional until one is typed" {
  field = each(air_fields)
  expect shows(
    screen_after([each("", calm, too_high), select(field)]),
    "Undetermined, and optional.",
  )
  expect shows(screen_after([""]), "17 fields are undetermined.")

  screen = screen_after([typing([(each(air_fields), "10")]), select(field)])
  expect shows(screen, "19 fields are undetermined.") and not shows(screen, "optional")
}

test "a temperature goes in tenths from -80 to 60" {
  expect shows(screen_after([select(:temperature), "60.1\r"]), "has to be from -80.0 to 60.0°C.")
  expect shows(screen_after([select(:temperature), "20.25\r"]), "goes in steps of 0.1°C.")
  expect shows(screen_after([select(:temperature), "-80\r"]), "Temperature -80.0°C typed")
}

test "an indicated airspeed and a temperature give the true airspeed, and are exported" {
  screen = screen_after([typing(hot_and_high), select(:airspeed), "x"])
  expect_derived(screen, [
    (:altitude, "7026 ft"),
    (:isa_deviation, "25.8°C"),
    (:airspeed, "162.7 kt"),
    (:ground_speed, "162.7 kt"),
    (:time, "110.6 s"),
  ])
  expect marked(screen) == hot_and_high[..5].map(entry => entry.0)

  file = io.read_text("out.json")
  expect shows(
    file,
    `"temperature_c": 30.0, "isa_deviation_c": 25.8, "indicated_airspeed_kt": 140.0,`,
  )
  expect shows(file, `"runway_elevation_ft", "temperature_c", "indicated_airspeed_kt", "runway_`)
}

test "no temperature is assumed, and what relied on one goes with it" {
  typed = typing(hot_and_high.filter(entry => entry.0 is not :temperature))
  open = [Field.time, :ground_speed, :descent_rate, :temperature, :isa_deviation, :airspeed][..]
    + [Field.wind_direction, :wind_angle]  // A calm never has these.
  refused = screen_after([typed, "x"])
  expect undetermined(refused) == open
  expect shows(refused, "Not exported") and not io.exists("out.json")

  standard_day = typed + typing([(:isa_deviation, "0")])
  screen = screen_after([standard_day])
  expect_derived(screen, [(:temperature, "4.2°C"), (:airspeed, "155.6 kt")])
  expect shows(screen, "Press x to export.")
  expect undetermined(screen_after([standard_day, clearing(:isa_deviation)])) == open
}

test "a setup is ready without the air, and adding it moves nothing else" {
  typed = typing([
    (:descent_angle, "3"),
    (:height, "2000"),
    (:elevation, "400"),
    (:airspeed, "140"),
    (:runway_heading, "240"),
    (:wind_speed, "0"),
  ])
  before = screen_after([typed, "x"])
  expect shows(before, "This setup was saved.")
  expect shows(io.read_text("out.json"), `"altitude_ft": 2400, "true_airspeed_kt": 140.0,`)

  after = screen_after([typed, typing([(:isa_deviation, "0")])])
  expect_derived(after, [(:temperature, "14.2°C"), (:indicated_airspeed, "135.1 kt")])
  expect Field.all.filter(field => row(after, field) != row(before, field)) == air_fields
}

test "the two airspeeds give the ISA deviation, unless it would be out of range" {
  speeds = typing([(:altitude, "5000"), (:indicated_airspeed, "120"), (:airspeed, "132")])
  expect_derived(screen_after([speeds]), [(:isa_deviation, "11.9°C")])
  expect undetermined(screen_after([speeds])).has(:temperature)

  with_runway = speeds + typing([(:elevation, "3000")])
  expect_derived(screen_after([with_runway]), [(:temperature, "20.9°C")])

  screen = screen_after([with_runway, typing([(:airspeed, "160")])])
  expect clashing(screen) == [:altitude, :indicated_airspeed, :airspeed]
  expect shows(screen, "ISA deviation would be 148.0°C")
}

test "the air gives no height, but conflicts with one that doesn't fit it" {
  air = typing([
    (:temperature, "10"),
    (:isa_deviation, "0"),
    (:indicated_airspeed, "140"),
    (:airspeed, "150"),
  ])
  screen = screen_after([air])
  expect clashing(screen).is_empty() and undetermined(screen).size == Field.all.size - 4
  expect offers_on(screen_after([air, typing([(:altitude, "2000")]), "r"])) == [
    "ISA deviation 0.0°C → 23.4°C",
    "Indicated airspeed 140.0 kt → 145.6 kt",
    "True airspeed 150.0 kt → 144.2 kt",
    "Altitude 2000 ft → undetermined",
  ]
}

test "an altitude above the standard atmosphere conflicts only with an entry for the air" {
  expect clashing(screen_after([typing([(:altitude, "36001")])])).is_empty()

  typed = typing([(:altitude, "36001"), (:indicated_airspeed, "250")])
  expect shows(
    screen_after([typed]),
    "would be 36001 ft (typed), but with Indicated airspeed it has to be from -2000 to 36000 ft.",
  )
  expect offers_on(screen_after([typed, "r"]))
    == ["Altitude 36001 ft → undetermined", "Indicated airspeed 250.0 kt → undetermined"]
  expect clashing(screen_after([typed, typing([(:altitude, "36000")])])).is_empty()
}

test "a time, a slope and an indicated airspeed fill in the flight, in either order" {
  typed = typing(each(two_minutes_out, two_minutes_out.reversed()))
  screen = screen_after([typed, select(each(Field.altitude, Field.airspeed))])
  expect_derived(screen, [
    (:distance, "4.83 NM"),
    (:height, "1538 ft"),
    (:ground_speed, "144.9 kt"),
    (:descent_rate, "769 ft/min"),
    (:altitude, "6972 ft"),
    (:airspeed, "162.6 kt"),
    (:heading, "173.5°"),
  ])
  expect Set.of(marked(screen)) == Set.of(two_minutes_out.map(entry => entry.0))
  expect marked(screen).all(field => shows(side_panels(screen), "• {field.label}"))
  expect shows(screen, "Press x to export.")
}

test "they conflict if that flight would start too high, or never arrive" {
  change = typing([each<(Field, Str)>((:time, "45:00"), (:wind_speed, "300"))])
  screen = screen_after([typing(two_minutes_out), change])
  expect clashing(screen).size == two_minutes_out.size
  expect shows(
    screen,
    "No flight that starts at an altitude from -2000 to 36000 ft fits Descent angle,",
  )
}

test "on a cold day, the true airspeed is below the indicated one" {
  typed = typing([
    (:height, "1000"),
    (:time, "2:30"),
    (:elevation, "400"),
    (:temperature, "-20"),
    (:indicated_airspeed, "65"),
    (:runway_heading, "240"),
    (:wind_direction, "240"),
    (:wind_speed, "10"),
  ])
  expect_derived(screen_after([typed]), [
    (:isa_deviation, "-34.2°C"),
    (:airspeed, "62.2 kt"),
    (:ground_speed, "52.2 kt"),
    (:distance, "2.18 NM"),
    (:descent_angle, "4.32°"),
  ])
}
