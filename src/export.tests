import random
import system { FakeDisk }
import ./samples { exact_fields, form_for, form_with, random_flight, shuffled_fields }

with Fs, Disk, FileInfo, FileControl = FakeDisk.new()

const calm: List<(Field, Str)> = [
  (:distance, "5"),
  (:descent_angle, "3"),
  (:elevation, "-11"),
  (:airspeed, "140"),
  (:runway_heading, "240"),
  (:wind_speed, "0"),
]

fn exported(filled: Form) -> Text {
  save(filled, "out.json", may_replace: true)
  io.read_text("out.json")
}

test "the file has every field, and says which were typed" {
  expect exported(form_with(calm + [(:wind_direction, "210"), (:wind_speed, "20")])) == """
    \{
      "distance_nm": 5.00,
      "height_ft": 1592,
      "descent_angle_deg": 3.00,
      "time_to_runway_s": 147.2,
      "ground_speed_kt": 122.3,
      "descent_rate_fpm": 649,
      "runway_elevation_ft": -11,
      "altitude_ft": 1581,
      "true_airspeed_kt": 140.0,
      "runway_heading_deg": 240.0,
      "wind_direction_deg": 210.0,
      "wind_speed_kt": 20.0,
      "wind_angle_deg": -30.0,
      "headwind_kt": 17.3,
      "crosswind_kt": -10.0,
      "crab_angle_deg": -4.1,
      "aircraft_heading_deg": 235.9,
      "typed": [
        "distance_nm",
        "descent_angle_deg",
        "runway_elevation_ft",
        "true_airspeed_kt",
        "runway_heading_deg",
        "wind_direction_deg",
        "wind_speed_kt"
      ]
    }

    """
}

test "a calm is exported with no direction" {
  expect exported(form_with(calm)).contains(`"wind_direction_deg": null`)
}

test "a contradictory or incomplete setup leaves the file alone" {
  before = exported(form_with(calm))
  expect exported(form_with(calm + [(:height, "2000")])) fails Refusal.conflict
  expect exported(form_with(calm[..2] + calm[3..])) fails Refusal.incomplete([
    :elevation,
    :altitude,
  ])
  expect exported(form_with(calm + [(:wind_speed, "0.1")])) fails Refusal.incomplete(_)
  expect io.read_text("out.json") == before
}

test "a form whose every field is typed is refused if any one of them is wrong" {
  var rng = random.new(7)
  flight = samples.Flight { ..random_flight(edit rng), wind_knots: 12.0 }
  var filled = form_for(flight, Field.all)
  expect refusal(filled) is none

  field = each(Field.all)
  steps = filled.typed(field) else panic("it was typed")
  filled.enter(field, if steps > 200 { steps * 9 / 10 - 30 } else { steps + 100 })
  expect refusal(filled) == :conflict
}

test "the file describes the flight that the entries came from" (seed: u64) {
  var rng = random.new(seed)
  flight = random_flight(edit rng)
  order = shuffled_fields(edit rng)
  extra = copy order.filter(field => not exact_fields.has(field))[..rng.below(4)]
  state = json.parse(exported(form_for(flight, exact_fields + extra)))
  for field in Field.all {
    expect field.steps_between(state.at(key(field)).float(), flight.amount(field)) < 0.501
  }
}
