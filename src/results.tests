import ./form { Form }
import ./form_checks { expect_sources_give_results, expect_suggestions_fit, shown, sources_of }
import ./samples {
  either_headwind, form_from_flight, form_from_text, random_flight, shuffled_fields, wind_fields,
}

// By themselves, the first three give a wind angle of 29.9°. The ground speed fits only if the
// headwind was rounded from 8.66 kt, which makes the angle 30.0°.
const rounded_by_speeds: List<(Field, Str)> = [
  (:headwind, "8.7"),
  (:crosswind, "5"),
  (:wind_speed, "10"),
  (:elevation, "400"),
  (:airspeed, "140"),
  (:ground_speed, "131.3"),
]

test "a result names the entries behind a suggested value, and changes if one is cleared" {
  var filled = form_from_text(either_headwind + [(:headwind, "8.7")])
  expect shown(filled, :wind_angle) == "30.0"
  expect sources_of(filled, :wind_angle) == [:wind_speed, :headwind, :crosswind]
  expect filled.results_of(:wind_speed) == [:wind_angle]

  filled.clear(:wind_speed)
  expect shown(filled, :wind_angle) == "29.9"
  expect sources_of(filled, :wind_angle) == [:headwind, :crosswind]
  expect filled.cell(:wind_speed) is :derived(_) and shown(filled, :wind_speed) == "10.0"
}

test "so does a result that's derived from that result" {
  filled = form_from_text(either_headwind + [(:headwind, "-8.7"), (:runway_heading, "240")])
  expect shown(filled, :wind_angle) == "150.0" and shown(filled, :wind_direction) == "30.0"
  expect sources_of(filled, :wind_angle) == [:wind_speed, :headwind, :crosswind]
  expect sources_of(filled, :wind_direction)
    == [:runway_heading, :wind_speed, :headwind, :crosswind]
}

test "a result that was there before the suggested value doesn't name it" {
  filled = form_from_text([
    (:ground_speed, "130"),
    (:airspeed, "140"),
    (:wind_speed, "20"),
    (:crosswind, "17.9"),
  ])
  expect shown(filled, :crab_angle) == "7.4" and shown(filled, :headwind) == "8.8"
  expect sources_of(filled, :crab_angle) == [:ground_speed, :airspeed, :wind_speed, :crosswind]
  expect sources_of(filled, :headwind) == [:ground_speed, :airspeed, :wind_speed]
}

test "a later result names those entries only if it uses the suggested value" {
  filled = form_from_text(
    either_headwind + [
      (:headwind, "8.7"),
      (:runway_heading, "240"),
      (:airspeed, "140"),
      (:distance, "5"),
      (:descent_angle, "3"),
      (:elevation, "400"),
    ]
  )
  expect shown(filled, :ground_speed) == "131.3"
  expect sources_of(filled, :ground_speed) == [:airspeed, :wind_speed, :headwind, :crosswind]
  expect shown(filled, :crab_angle) == "2.0"
  expect sources_of(filled, :crab_angle) == [:airspeed, :crosswind]
  expect shown(filled, :height) == "1592"
    and sources_of(filled, :height) == [:distance, :descent_angle]
}

test "an extra entry that only agrees with the others is no source" {
  filled = form_from_text([(:headwind, "8.7"), (:crosswind, "5"), (:wind_speed, "10")])
  expect shown(filled, :wind_angle) == "29.9"
  expect sources_of(filled, :wind_angle) == [:headwind, :crosswind]
  expect filled.results_of(:wind_speed).is_empty()
}

test "a conflict with a suggested value offers the entries behind it too" {
  filled = form_from_text(either_headwind + [(:headwind, "8.7"), (:wind_angle, "40")])
  offers = filled.offers()
  expect offers.map(offer => offer.entry.field) == [:wind_angle, :wind_speed, :crosswind, :headwind]
  expect offers[0].becomes == 300
}

test "a result names the entries that make another one count as rounded" {
  var filled = form_from_text(rounded_by_speeds)
  expect shown(filled, :wind_angle) == "30.0"
  expect sources_of(filled, :wind_angle)
    == [:ground_speed, :airspeed, :wind_speed, :headwind, :crosswind]
  expect sources_of(filled, :crab_angle) == [:airspeed, :crosswind]
  expect filled.results_of(:ground_speed) == [:wind_angle]

  filled.clear(:ground_speed)
  expect shown(filled, :wind_angle) == "29.9"
}

test "a conflict with that result names the same entries" {
  filled = form_from_text(rounded_by_speeds + [(:wind_angle, "40")])
  expect filled.conflicts() is [:mismatch(:wind_angle, result, _)]
    and result.sources.list() == [:ground_speed, :airspeed, :wind_speed, :headwind, :crosswind]
  expect filled.offers().size == 6 and filled.offers()[0].becomes == 300
}

test "a result's entries give it in a blank form, whichever suggested values were typed" (
  seed: u64,
) {
  var rng = random.new(seed)
  for _ in 0..20 {
    flight = random_flight(edit rng)
    var filled = Form.new()
    for field in shuffled_fields(edit rng).filter(field => wind_fields.has(field)) {
      if filled.value(field) is not none { continue }
      steps = if filled.suggestion(field) is some((low, high)) {
        if rng.below(2) == 0 { low } else { high }
      } else {
        field.round(flight.amount(field)) else panic("a flight is in range")
      }

      filled.enter(field, steps)
      expect_sources_give_results(filled)
      if filled.conflicts().is_empty() { expect_suggestions_fit(filled) }
    }
  }
}

// The wind's speed and both its parts are one value too many, so one of them has been rounded, and
// the other entries can decide which.
test "a result's entries give it in a blank form, whichever entries were rounded" (seed: u64) {
  var rng = random.new(seed)
  for _ in 0..40 {
    extra = shuffled_fields(edit rng).filter(field => wind_fields.has(field))
    var given = [Field.wind_speed, :headwind, :crosswind] + extra[..1 + rng.below(4)]
    rng.shuffle(edit given)
    expect_sources_give_results(form_from_flight(random_flight(edit rng), given))
  }
}

test "nothing about the air is derived without the entries that fix its temperature" (seed: u64) {
  var rng = random.new(seed)
  for _ in 0..10 {
    given = copy shuffled_fields(edit rng, has_air: true)[..4 + rng.below(8)]
    filled = form_from_flight(random_flight(edit rng, has_air: true), given)
    expect_sources_give_results(filled)
    for field in air_fields {
      if filled.cell(field) is :derived(_) {
        expect sources_of(filled, field).any(source => air_fields.has(source))
      }
    }
  }
}
