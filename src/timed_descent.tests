import random
import ./derivation { Derivation }
import ./form { Form }
import ./form_checks {
  expect_any_field_chooses, expect_sources_give_results, expect_suggestions_fit, shown,
}
import ./samples { form_from_flight, form_from_text, random_flight }

// Tries every foot of height, and returns those just above a flight. That's where the speed that
// the descent takes has the right indicated airspeed, by the density ratio in README.md.
fn TimedDescent.scan(self) -> List<F64> {
  var heights = List<F64>(), was_fast: Bool? = none
  for altitude in -2000..=36_000 {
    height = F64(altitude) + 0.5 - @elevation
    along = height / @slope / 6076.115_485_564 / (@minutes / 60.0) + @headwind
    if height < 0.0 { continue }
    standard = 288.15 - 0.0019812 * (@elevation + height)
    density = (standard / 288.15).pow(5.25588) * 288.15 / (standard + @deviation)
    is_fast = along.max_ignoring_nan(0.0).hypot(@crosswind) * density.sqrt() > @indicated
    if along > 0.0 and was_fast == some(not is_fast) { heights.push(height) }
    was_fast = is_fast
  }

  heights
}

test "a timed descent has just the flights that a scan of every height finds" {
  var rng = random.new(each(0..4)), counts = Set<Int>()
  for _ in 0..500 {
    // Several flights are likeliest in a crosswind that's nearly the indicated airspeed.
    is_gale = rng.below(2) == 0
    descent = TimedDescent {
      slope: if is_gale { 0.12 } else { 0.01 + 0.3 * rng.float() },
      minutes: if is_gale { 19.0 + 5.0 * rng.float() } else { 0.1 + 40.0 * rng.float() },
      elevation: F64(rng.below(if is_gale { 3000 } else { 38_000 }) - 2000),
      deviation: if is_gale { 5.0 * rng.float() } else { 140.0 * rng.float() - 80.0 },
      indicated: 100.0,
      headwind: if is_gale { 10.0 + 20.0 * rng.float() } else { 300.0 * rng.float() - 100.0 },
      crosswind: if is_gale { 96.0 + 4.0 * rng.float() } else { 300.0 * rng.float() - 150.0 },
    }

    found = descent.ground_speeds()
      .map(speed => speed * descent.feet_per_knot())
      .filter(height => height > 0.5)
    scanned = descent.scan()
    expect found.size == scanned.size
    for at, height in scanned { expect height - 1.0 <= found[at] <= height }
    counts.add(found.size)
  }

  expect counts == Set.of([0, 1, 2, 3])
}

// Returns a timed descent to sea level on a standard day, at an indicated 100 kt.
fn timed_descent(time: Str, angle: Str, headwind: Str, crosswind: Str) -> Form {
  form_from_text([
    (:time, time),
    (:descent_angle, angle),
    (:elevation, "0"),
    (:isa_deviation, "0"),
    (:indicated_airspeed, "100"),
    (:headwind, headwind),
    (:crosswind, crosswind),
  ])
}

test "if two flights fit a timed descent, neither is picked, and either can be typed" {
  filled = timed_descent("25:00", "6", "25", "98")
  expect filled.conflicts().is_empty() and shown(filled, :altitude) == "?"
  expect filled.suggestion(:airspeed) == (1043, 1172)
  expect_suggestions_fit(filled)
  expect expect_any_field_chooses(filled) > 2
}

test "nor is one of three" {
  var filled = timed_descent("20:00", "9", "40", "92")
  expect filled.conflicts().is_empty() and shown(filled, :airspeed) == "?"
  expect filled.suggestion(:airspeed) is none

  filled.enter(:airspeed, each(1027, 1175, 1519))
  expect filled.conflicts().is_empty() and filled.value(:altitude) is not none
}

test "a flight that's out of range doesn't count among them" {
  // The slowest of three flights would start under 0.005 NM out.
  expect timed_descent("2", "89.4", "40", "92").suggestion(:airspeed) == (1199, 1479)

  // So would it here, and the fastest would descend at over 999999 ft/min.
  expect shown(timed_descent("1", "89.7", "40", "92"), :airspeed) == "119.9"
}

const timed_fields = [Field.time, :descent_angle, :elevation, :temperature, :indicated_airspeed]

test "a flight's timed descent gives that flight or leaves it open, in any order" (seed: u64) {
  var rng = random.new(seed)
  for _ in 0..5 {
    flight = random_flight(edit rng, has_air: true)
    var given = timed_fields[..] + [Field.runway_heading, :wind_direction, :wind_speed]
    rng.shuffle(edit given)

    var exact = Derivation.new()
    for field in given { exact = exact.with_exact(field, flight.amount(field)) }
    answers: List<F64> = if exact.fork_for(:airspeed) is some(fork) {
      [fork.low, fork.high]
    } else {
      [exact.get(:airspeed)?.amount else panic("the true airspeed is undetermined")]
    }

    expect answers.any(knots => (knots - flight.amount(:airspeed)).abs() < 1e-6)

    filled = form_from_flight(flight, given)
    expect_sources_give_results(filled)
    expect_suggestions_fit(filled)
  }
}
