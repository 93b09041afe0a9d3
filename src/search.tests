// Which entries count as exact, and which as rounded. Choosers are tested in choosing.tests.
import ./form_checks { shown, sources_of }
import ./samples {
  Flight, exact_fields, form_from_flight, form_from_text, random_flight, shuffled_fields,
}

// The time was rounded, and as typed it would leave a crosswind of 0.03 kt.
const slow_in_a_calm: List<(Field, Str)> = [
  (:time, "2670.6"),
  (:wind_angle, "-90"),
  (:distance, "18.62"),
  (:airspeed, "25.1"),
]

// Returns the entries that the solver takes as rounded, or none if they conflict.
fn taken_as_rounded(typed: [(Field, Str)]) -> List<Field>? {
  solution = solve(typed.map(((field, text)) => Entry { field, steps: field.parse(text) }))
  if not solution.conflicts.is_empty() { return none }
  typed.map(entry => entry.0).filter(field => solution.derived.has(field))
}

test "an exact tie can be rounded either way, and a little more only one way" {
  // This is 1,000.5 ft.
  tie: List<(Field, Str)> = [(:time, "90"), (:descent_rate, "667")]
  expect taken_as_rounded(tie + [(:height, each("1000", "1001"))]) == [:height]

  // This is 1,026.502 ft, so with 1,026 ft it's another entry that was rounded.
  past: List<(Field, Str)> = [(:time, "80.3"), (:descent_rate, "767")]
  expect taken_as_rounded(past + [(:height, "1027")]) == [:height]
  expect taken_as_rounded(past + [(:height, "1026")]) == [:descent_rate]
}

test "a value that's only been rounded is no conflict, in any order" {
  var entries: List<(Field, Str)> = [
    (:time, "128.6"),
    (:ground_speed, "140"),
    (:descent_rate, "743"),
    (:height, "1592"),
    (:distance, "5"),
  ]
  var rng = random.new(each(0..20))
  rng.shuffle(edit entries)
  filled = form_from_text(entries)
  expect filled.conflicts().is_empty() and shown(filled, :descent_angle) == "3.00"
}

test "a value that's off by more than rounding is a conflict" {
  expect form_from_text([(:elevation, "100"), (:height, "1500"), (:altitude, each("1599", "1601"))])
      .conflicts().size
    == 1
  expect form_from_text([(:distance, "5"), (:descent_angle, "3"), (:height, each("1589", "1595"))])
      .conflicts().size
    == 1
}

test "0 and 360 are the same direction, and each stays as it was typed" {
  filled = form_from_text([(:runway_heading, "0"), (:crab_angle, "0"), (:heading, "360")])
  expect filled.conflicts().is_empty()
  expect shown(filled, :runway_heading) == "0.0" and shown(filled, :heading) == "360.0"
}

test "a whole setup can be copied into a blank form, in any order" {
  has_air = each(false, true)
  var rng = random.new(each(0..30))
  flight = random_flight(edit rng, has_air)
  expect form_from_flight(flight, shuffled_fields(edit rng, has_air)).conflicts().is_empty()
}

test "accepting derived values as entries changes no value" (seed: u64) {
  has_air = each(false, true)
  var rng = random.new(seed)
  original = form_from_flight(random_flight(edit rng, has_air), exact_fields(has_air))
  var filled = copy original
  for field in shuffled_fields(edit rng, has_air).filter(field => original.typed(field) is none) {
    filled.enter(field, original.value(field) else continue)
    expect filled.conflicts().is_empty()
    expect Field.all.all(other => filled.value(other) == original.value(other))
  }
}

// The time was rounded, and as typed it leaves a headwind of 0.03 kt.
test "what rounding leaves of a calm doesn't give the runway a heading" {
  filled = form_from_text([
    (:distance, "5"),
    (:time, "128.6"),
    (:airspeed, "140"),
    (:crab_angle, "0"),
    (:wind_speed, "0"),
    (:wind_direction, "270"),
  ])
  expect filled.conflicts().is_empty()
  expect shown(filled, :wind_angle) == "?" and shown(filled, :runway_heading) == "?"
}

// A flight's track and its wind's direction are drawn apart, so a guess at either would be far off.
test "in a calm, any direction that's derived is the flight's own" (seed: u64) {
  var rng = random.new(seed)
  for _ in 0..40 {
    flight = Flight { ..random_flight(edit rng), wind_knots: 0.0 }
    others = shuffled_fields(edit rng).filter(field => field is not :airspeed | :wind_speed)
    given = others.first_items(3 + rng.below(6)) + [Field.airspeed, :wind_speed]
    filled = form_from_flight(flight, given)
    for field in [Field.runway_heading, :wind_direction, :wind_angle, :heading] {
      :derived(derived) = filled.cell(field) else continue
      expect field.steps_between(field.amount(derived.steps), flight.amount(field)) < 0.5
    }
  }
}

test "a calm is exact whenever it's typed, so it doesn't turn a slow aircraft's nose" {
  var entries = slow_in_a_calm + [each<(Field, Str)>((:runway_heading, "240"), (:heading, "240"))]
  entries.insert(each(0..=5), (:wind_speed, "0"))
  filled = form_from_text(entries)
  expect filled.conflicts().is_empty() and shown(filled, :crab_angle) == "0.0"
  expect shown(filled, :heading) == "240.0" and shown(filled, :runway_heading) == "240.0"
  expect sources_of(filled, :crab_angle) == [:wind_speed]
}

test "a calm is still rounded if the entries fit no other way" {
  filled = form_from_text(
    slow_in_a_calm + [(:wind_speed, "0"), (:crab_angle, "-0.1"), (:runway_heading, "240")]
  )
  expect filled.conflicts().is_empty() and shown(filled, :heading) == "239.9"
}

test "a calm that can be exact in its turn leaves the earlier entries exact too" {
  filled = form_from_text([
    (:ground_speed, "140"),
    (:airspeed, "140"),
    (:wind_speed, "0"),
    (:altitude, "2000"),
    (:isa_deviation, "0"),
  ])
  expect sources_of(filled, :indicated_airspeed) == [:altitude, :isa_deviation, :airspeed]
}

test "when a calm was typed makes no difference to any value" {
  has_air = each(false, true)
  var rng = random.new(each(0..5))
  for _ in 0..100 {
    flight = Flight { ..random_flight(edit rng, has_air), wind_knots: 0.0 }
    others = shuffled_fields(edit rng, has_air).filter(field => field is not :wind_speed)
    given = others.first_items(3 + rng.below(9))
    first = form_from_flight(flight, [Field.wind_speed] + given)
    last = form_from_flight(flight, given + [Field.wind_speed])
    expect last.conflicts().is_empty() == first.conflicts().is_empty()
    if not last.conflicts().is_empty() { continue }
    expect Field.all.all(field => last.value(field) == first.value(field))
  }
}
