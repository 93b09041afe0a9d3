// How a conflict is marked and explained.
import ../fields { Field }
import ./harness { clashing, first_offer, row, screen_after, shows, typing }
import ./setups { glide, too_high }

fn wind_and_nose(direction: Str, heading: Str, crosswind: Str) -> Text {
  typing([(:wind_direction, direction), (:heading, heading), (:crosswind, crosswind)])
}

test "a conflict marks its entries, and gives both values" {
  screen = screen_after([glide, typing([(:height, "2000")])])
  expect shows(screen, "Distance 5.00 NM typed, clash") and shows(screen, "2000 ft typed, clash")
  expect shows(
    screen,
    "Height can't be both 1592 ft (from Distance and Descent angle) and 2000 ft (typed).",
  )
}

test "a conflict near north gives both directions as bearings" {
  screen = screen_after([
    typing([
      (:airspeed, "307.5"),
      (:heading, "6"),
      (:headwind, "42.3"),
      (:wind_direction, "37"),
      (:crosswind, "31.9"),
    ]),
  ])
  expect shows(screen, "Runway heading can't be both 359.979° (from")
  expect shows(screen, "and 0.045° (from")
}

test "a crosswind from a side that the wind isn't on is a conflict at once" {
  (direction, heading, crosswind) = each(
    ("270", "240", "-10"),
    ("10", "350", "-5"),
    ("240", "240", "5"),
    ("60", "240", "5"),
    ("60.1", "240.1", each("0.1", "-0.1")),
    ("0", "360", each("0.1", "-0.1")),
  )
  screen = screen_after([wind_and_nose(direction, heading, crosswind)])
  expect clashing(screen) == [:wind_direction, :crosswind, :heading]
  expect shows(screen, "fits Wind direction, Crosswind and Aircraft heading.")
}

test "a crosswind from the wind's side fits, and so does none" {
  typed = each(wind_and_nose("270", "240", "10"), wind_and_nose("10", "350", "5"))
  expect clashing(screen_after([typed])).is_empty()

  screen = screen_after([wind_and_nose("270", "240", "0")])
  expect row(screen, :runway_heading) == "Runway heading 240.0° derived"
  expect row(screen, :wind_speed) == "Wind speed 0.0 kt derived"
}

test "with the runway heading typed, only releasing that crosswind settles things" {
  typed = typing([(:runway_heading, "235")]) + wind_and_nose("270", "240", "-10")
  expect first_offer(typed) == "Crosswind -10.0 kt → undetermined"
  others = screen_after([typed, "r"]).lines().filter(line => line.contains("→"))[1..]
  expect not others.is_empty() and others.all(line => line.contains("but a conflict remains"))

  settled = screen_after([typed, "r\r"])
  expect row(settled, :wind_angle) == "Wind angle 35.0° derived"
  expect row(settled, :crab_angle) == "Crab angle 5.0° derived"
}

test "a tailwind from straight ahead is a conflict only once there's a runway heading" {
  typed = typing([(:wind_direction, "240"), (:heading, "240"), (:headwind, "-10")])
  screen = screen_after([typed])
  expect clashing(screen).is_empty()
  expect not Field.all.any(field => row(screen, field).ends_with("derived"))

  with_runway = screen_after([typed, typing([(:runway_heading, "240")])])
  expect clashing(with_runway) == [:runway_heading, :wind_direction, :headwind]
}

test "a result that's out of range says what it would be" {
  screen = screen_after([typing([(:elevation, "900"), (:altitude, "500")])])
  expect shows(screen, "Height would be -400 ft (from Runway elevation and Altitude)")
}

test "a field that no value fits names the entries that rule it out" {
  screen = screen_after([typing([(:ground_speed, "100"), (:airspeed, "80"), (:wind_angle, "20")])])
  expect shows(screen, "No value of Wind speed fits Ground speed, True airspeed and Wind angle.")
}

test "every conflict is explained" {
  screen = screen_after([typing([(:wind_speed, "5"), (:headwind, "9")]), too_high], (80, 30))
  expect shows(screen, "No value of Crosswind fits") and shows(screen, "Height can't be both")
}
