import ./form { Form }
import ./form_checks {
  expect_any_field_chooses, expect_sources_give_results, expect_suggestions_fit, shown, values_of,
  with_entry,
}
import ./samples {
  Flight, form_from_flight, form_from_text, likely_steps, random_flight, random_setup,
  shuffled_fields, triangle_fields, wind_fields,
}

test "either of a field's two possible values can be typed" {
  var rng = random.new(each(0..50))
  given = each(
    [Field.wind_speed, :headwind][..],
    [Field.wind_speed, :crosswind][..],
    [Field.ground_speed, :airspeed, :wind_speed][..],
    [Field.ground_speed, :airspeed, :wind_angle][..],
    [Field.ground_speed, :wind_speed, :crab_angle][..],
  )
  expect_suggestions_fit(form_from_flight(random_flight(edit rng), given))
}

test "so can those of any wind" (choices: [(u8, u8); 4]) {
  var filled = Form.new()
  for (row, choice) in choices {
    field = wind_fields[row % wind_fields.size]
    filled.enter(field, likely_steps(field, choice))
    if filled.conflicts().is_empty() { expect_suggestions_fit(filled) }
  }
}

test "a value that the form suggested fits, even if no other entry can pass for the rounded one" {
  speeds: List<(Field, Str)> = [(:ground_speed, "150"), (:airspeed, "180"), (:wind_speed, "180")]
  expect form_from_text(speeds).suggestion(:crosswind) == (-1636, 1636)

  var entries = speeds + [(:crosswind, "-163.6")], rng = random.new(each(0..24))
  rng.shuffle(edit entries)
  filled = form_from_text(entries)
  expect filled.conflicts().is_empty() and shown(filled, :crab_angle) == "-65.4"

  // The crosswind chose the side, so it's one of the sources.
  expect filled.results_of(:crosswind).has(:crab_angle)
  expect form_from_text(speeds + [(:crosswind, each("163.5", "163.7"))]).conflicts().size == 1
}

test "the other value that it suggested fits too" {
  filled = form_from_text([
    (:ground_speed, "150"),
    (:airspeed, "180"),
    (:wind_speed, "180"),
    (:crosswind, "163.6"),
  ])
  expect filled.conflicts().is_empty() and shown(filled, :crab_angle) == "65.4"
}

// The speeds and the headwind leave a crosswind of -29.75 or 29.75 kt, and a wind of 31.11 kt.
test "a suggested value fits even if it's typed before the entries behind it" {
  filled = form_from_text([
    (:crosswind, "-29.8"),
    (:headwind, "-9.1"),
    (:wind_speed, "31.1"),
    (:ground_speed, "126.9"),
    (:airspeed, "121.5"),
  ])
  expect filled.conflicts().is_empty() and shown(filled, :crab_angle) == "-14.2"
}

// The search skips the entries that it doesn't blame, and which those are depends on the order.
test "entries that fit with a suggested value fit in any order" {
  var rng = random.new(each(0..10))
  for _ in 0..1000 {
    order = shuffled_fields(edit rng).filter(field => triangle_fields.has(field))
    var filled = form_from_flight(random_flight(edit rng), order[..3])
    open = order.first_where(field => filled.suggestion(field) is not none) else continue
    (low, high) = filled.suggestion(open) else panic("it has a suggestion")
    filled.enter(open, if rng.below(2) == 0 { low } else { high })
    for field in order[3..][..1 + rng.below(4)] {
      if filled.cell(field) is :derived(derived) { filled.enter(field, derived.steps) }
    }

    expect filled.conflicts().is_empty()
    var entries = copy filled.entries
    for _ in 0..3 {
      rng.shuffle(edit entries)
      expect solve(entries).conflicts.is_empty()
    }
  }
}

test "choosing between two suggested values gives the same flight, whichever field it's done in" {
  has_air = each(false, true)
  var rng = random.new(each(0..5)), tried = 0
  for _ in 0..60 {
    var filled = Form.new()
    for entry in random_setup(edit rng, has_air).entries {
      filled.enter(entry.field, entry.steps)
      tried += expect_any_field_chooses(filled)
    }
  }

  expect tried > 50
}

test "it does even if the choice would also fit as exact, or a result is at a tie" {
  entries = each<List<(Field, Str)>>(
    // The crosswind is 1.9975 kt, so 2.0 is near enough to be exact.
    [(:wind_speed, "20"), (:headwind, "19.9"), (:airspeed, "140"), (:heading, "240")],
    // The ground speed is rounded, but with an exact crosswind the last two could be instead.
    [
      (:airspeed, "160"),
      (:descent_angle, "7"),
      (:ground_speed, "100"),
      (:wind_speed, "65"),
      (:headwind, "56.8"),
    ],
    // The descent angle has already chosen, and the headwind could be exact in its place.
    [
      (:crab_angle, "0"),
      (:airspeed, "160.9"),
      (:wind_speed, "0.1"),
      (:descent_rate, "2322"),
      (:descent_angle, "8.11"),
      (:headwind, "0"),
    ],
    // One of the two heights is 22,687.5 ft.
    [
      (:distance, "27.5"),
      (:elevation, "1500"),
      (:descent_rate, "1100"),
      (:crab_angle, "0"),
      (:airspeed, "85"),
      (:wind_speed, "5"),
    ],
  )
  expect expect_any_field_chooses(form_from_text(entries)) > 2
}

// The time was rounded, and as typed it would leave a wind of 0.04 kt.
test "a suggested calm is exact, whichever field it's chosen in" {
  filled = form_from_text([
    (:airspeed, "110"),
    (:distance, "5"),
    (:time, "163.6"),
    (:descent_angle, "10"),
    (:runway_heading, "240"),
    (:wind_angle, "130"),
  ])
  expect filled.suggestion(:wind_speed) == (0, 1414)
  expect shown(filled, :descent_rate) == "1965"
  expect shown(with_entry(filled, :crab_angle, 0), :descent_rate) == "1964"
  expect expect_any_field_chooses(filled) > 2
}

// Draws two flights with a light wind from either side, or from ahead and behind, that are so close
// that they're often shown alike. The fields that it returns need no rounding, and fit both.
fn twin_flights(edit rng: random.Rng) -> (List<Flight>, List<Field>) {
  base = random_flight(edit rng)
  airspeed = F64(500 + rng.below(2000)) / 10.0
  shared = [Field.distance, :descent_angle, :elevation, :runway_heading, :airspeed, :wind_speed]
  if rng.below(2) == 0 {
    seconds = (base.miles / airspeed * 3600.0).ceil()
    knots = base.miles / seconds * 3600.0
    wind_knots = next_tenth((airspeed - knots).abs())
    headwind = (airspeed.powi(2) - knots.powi(2) - wind_knots.powi(2)) / (2.0 * knots)
    off_runway = (headwind / wind_knots).acos().to_degrees()
    twins = [-off_runway, off_runway].map(angle => Flight {
      ..base,
      knots,
      wind_knots,
      wind_from: base.track + angle,
    })

    return (twins, shared[..] + [Field.time])
  }

  crab = (F64(1 + rng.below(3)) / 10.0).to_radians()
  wind_knots = next_tenth(airspeed * crab.sin())
  ahead = (airspeed * crab.sin() / wind_knots).asin().to_degrees()
  twins = [ahead, 180.0 - ahead].map(angle => Flight {
    ..base,
    knots: airspeed * crab.cos() - wind_knots * angle.to_radians().cos(),
    wind_knots,
    wind_from: base.track + angle,
  })

  (twins, shared[..] + [Field.crab_angle])
}

fn next_tenth(knots: F64) -> F64 { (knots * 10.0 + 0.001).ceil() / 10.0 }

fn rounded_values(flight: Flight) -> List<Int?> {
  Field.all.map(field => if air_fields.has(field) {
    none
  } else {
    field.round(flight.amount(field))
  })
}

test "while two flights both fit the entries, the form shows nothing that's true of only one" {
  var rng = random.new(each(0..4)), alike = 0
  for _ in 0..200 {
    (twins, given) = twin_flights(edit rng)
    (first, second) = (rounded_values(twins[0]), rounded_values(twins[1]))
    var filled =
      form_from_flight(twins[0], shuffled_fields(edit rng).filter(field => given.has(field)))
    for field in shuffled_fields(edit rng)
        .filter(field => first[Int(field)] == second[Int(field)]) {
      if filled.suggestion(field) is not none { alike += 1 }
      filled.enter(field, first[Int(field)] else panic("a flight is in range"))
      expect filled.conflicts().is_empty()
      for at, value in values_of(filled) {
        expect value is none or (value == first[at] and value == second[at])
      }

      expect_suggestions_fit(filled)
      expect_sources_give_results(filled)
    }
  }

  expect alike > 0
}
