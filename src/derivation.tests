import random
import ./samples { Flight, path_fields, plain_flight, random_flight, shuffled_fields, wind_fields }

fn derive(values: [(Field, F64)]) -> Derivation {
  var derivation = Derivation.new()
  for (field, amount) in values { derivation = derivation.with_exact(field, amount) }
  derivation
}

fn Derivation.shown(self, field: Field) -> Text {
  known = @get(field) else return "?"
  field.number(field.round(known.amount) else panic("what's known is in range"))
}

test "distance and angle give the height, and nothing else" {
  derivation = derive([(:distance, 5.0), (:descent_angle, 3.0)])
  expect derivation.shown(:height) == "1592"
  expect Field.all.count(field => derivation.get(field) is not none) == 3
}

test "height and time give the descent rate, and a speed gives the rest of the path" {
  expect derive([(:height, 1500.0), (:time, 120.0)]).shown(:descent_rate) == "750"
  derivation = derive([(:height, 1500.0), (:time, 120.0), (:ground_speed, 150.0)])
  expect derivation.shown(:distance) == "5.00" and derivation.shown(:descent_angle) == "2.83"
}

test "a result names only the entries that it needs" {
  derivation = derive([(:distance, 5.0), (:descent_angle, 3.0), (:ground_speed, 140.0)])
  expect derivation.shown(:descent_rate) == "743"
  expect derivation.get(:descent_rate)?.sources.list() == [:descent_angle, :ground_speed]
}

test "a second value for a field is a clash" {
  expect derive([(:distance, 5.0), (:descent_angle, 3.0), (:height, 2000.0)]) fails :mismatch(
    :height, _, _,
  )
}

test "two routes to a field may differ by a hundredth of a step, and no more" {
  path: List<(Field, F64)> = [(:elevation, 100.0), (:height, 1500.0)]
  expect derive(path + [(:altitude, each(1599.991, 1600.009))]).shown(:altitude) == "1600"
  expect derive(path + [(:altitude, each(1599.989, 1600.011))]) fails :mismatch(:altitude, _, _)
}

test "an aircraft that's at or below the runway is a clash" {
  expect derive([(:elevation, 900.0), (:altitude, each(900.0, 500.0))]) fails :out_of_range(
    :height, _,
  )
}

test "a result that's too large for its field is a clash" {
  expect derive([(:distance, 500.0), (:descent_angle, 89.0)]) fails :out_of_range(:height, _)
}

test "a reported wind gives its parts, the ground speed and the heading" {
  derivation = derive([
    (:airspeed, 140.0),
    (:runway_heading, 240.0),
    (:wind_direction, 270.0),
    (:wind_speed, 20.0),
  ])
  expect derivation.shown(:headwind) == "17.3" and derivation.shown(:crosswind) == "10.0"
  expect derivation.shown(:crab_angle) == "4.1" and derivation.shown(:heading) == "244.1"
  expect derivation.shown(:ground_speed) == "122.3"
}

test "directions wrap around north, which is 360" {
  expect derive([(:runway_heading, 10.0), (:wind_direction, 350.0)]).shown(:wind_angle) == "-20.0"
  expect derive([(:runway_heading, 350.0), (:wind_angle, 10.0)]).shown(:wind_direction) == "360.0"
  expect derive([(:runway_heading, 0.0), (:heading, 360.0)]).shown(:crab_angle) == "0.0"
  expect derive([(:runway_heading, 270.0), (:wind_direction, 90.0)]).shown(:wind_angle) == "180.0"
}

test "a calm needs no direction, and doesn't get one" {
  derivation = derive([(:wind_speed, 0.0), (:airspeed, 140.0), (:runway_heading, 90.0)])
  expect derivation.shown(:ground_speed) == "140.0" and derivation.shown(:heading) == "90.0"
  expect derivation.shown(:wind_direction) == "?"
}

test "a wind that the aircraft can't fly in is a clash" {
  expect derive([(:airspeed, 40.0), (:crosswind, 50.0)]) fails :no_value(:crab_angle, _)
  expect derive([(:airspeed, 40.0), (:crosswind, 0.0), (:headwind, 50.0)]) fails :no_value(
    :ground_speed, _,
  )
  expect derive([(:airspeed, 40.0), (:crosswind, 30.0), (:headwind, 30.0)]) fails :out_of_range(
    :ground_speed, _,
  )
  expect derive([(:runway_heading, 90.0), (:heading, 270.0)]) fails :out_of_range(:crab_angle, _)
  expect derive([(:wind_angle, 120.0), (:headwind, 10.0)]) fails :out_of_range(:wind_speed, _)
}

fn derive_from(flight: Flight, given: [Field]) -> Derivation {
  derive(given.map(field => (field, flight.amount(field))))
}

// A guess would differ from the flight, which the derivation never sees.
test "any values of a real flight give only that flight's other values" (seed: u64) {
  has_air = each(false, true)
  var rng = random.new(seed)
  for _ in 0..20 {
    flight = random_flight(edit rng, has_air)
    order = shuffled_fields(edit rng, has_air)
    derivation = derive_from(flight, order[..1 + rng.below(order.size)])
    for field in Field.all {
      known = derivation.get(field) else continue
      expect field.steps_between(known.amount, flight.amount(field)) < 0.01
    }
  }
}

test "a result's sources were given, and are enough by themselves" (seed: u64) {
  has_air = each(false, true)
  var rng = random.new(seed)
  flight = random_flight(edit rng, has_air)
  given = copy shuffled_fields(edit rng, has_air)[..1 + rng.below(9)]
  derivation = derive_from(flight, given)
  for field in Field.all {
    sources = derivation.get(field)?.sources.list() else continue
    expect sources.all(source => given.has(source))
    expect derive_from(flight, sources).get(field) is not none
  }
}

// If a clash left one out, the instructor couldn't release it, and would blame the others.
test "the values that a clash blames can't hold even by themselves" (seed: u64) {
  has_air = each(false, true)
  var rng = random.new(seed)
  for _ in 0..5 {
    flights = [random_flight(edit rng, has_air), random_flight(edit rng, has_air)]
    values =
      shuffled_fields(edit rng, has_air).map(field => (field, flights[rng.below(2)].amount(field)))
    _ = derive(values) catch clash {
      expect derive(values.filter(value => clash.sources().has(value.0))) fails _
      continue
    }
  }
}

test "the side that a crosswind is from isn't guessed, but the ground speed doesn't need it" {
  derivation = derive([(:wind_speed, 10.0), (:headwind, 6.0), (:airspeed, 140.0)])
  expect derivation.shown(:crosswind) == "?" and derivation.shown(:ground_speed) == "133.8"
  expect derivation.fork_for(:crosswind) is some(fork) and (fork.low, fork.high) == (-8.0, 8.0)
}

test "an entry that rules out one of two answers is a source of the other" {
  derivation = derive([(:wind_speed, 10.0), (:headwind, 6.0), (:crab_angle, -4.0)])
  expect derivation.shown(:crosswind) == "-8.0"
  expect derivation.get(:crosswind)?.sources.list() == [:wind_speed, :headwind, :crab_angle]
}

test "a field whose two answers are both ruled out is a clash" {
  // The wind would have to be -21.6 kt or -166.3 kt.
  expect derive([(:ground_speed, 100.0), (:airspeed, 80.0), (:wind_angle, 20.0)]) fails :no_value(
    :wind_speed, _,
  )
}

test "a part of the wind can be as strong as the whole, but no stronger" {
  expect derive([(:wind_speed, 10.0), (:headwind, -10.0)]).shown(:wind_angle) == "180.0"
  expect derive([(:wind_speed, 10.0), (:headwind, 10.1)]) fails :no_value(:crosswind, _)
}

// Returns how fast a field changes with each of the flight's seven numbers, scaled to length 1.
fn gradient(field: Field) -> List<F64> {
  (base, nudge) = (plain_flight, 1e-5)
  nudged = [
    Flight { ..base, miles: base.miles + nudge },
    Flight { ..base, slope: base.slope + nudge },
    Flight { ..base, knots: base.knots + nudge },
    Flight { ..base, elevation: base.elevation + nudge },
    Flight { ..base, track: base.track + nudge },
    Flight { ..base, wind_from: base.wind_from + nudge },
    Flight { ..base, wind_knots: base.wind_knots + nudge },
  ]
  normalized(nudged.map(flight => flight.amount(field) - base.amount(field)))
}

fn dot(first: [F64], second: [F64]) -> F64 {
  var total = 0.0
  for at, number in first { total += number * second[at] }
  total
}

fn normalized(vector: [F64]) -> List<F64> {
  length = dot(vector, vector).sqrt()
  vector.map(number => number / length)
}

// Counts how many of the fields can vary independently, by Gram-Schmidt.
fn freedom(given: [Field]) -> Int {
  var axes = List<List<F64>>()
  for field in given {
    var rest = gradient(field)
    for axis in axes {
      share = dot(rest, axis)
      for at, number in axis { rest[at] -= share * number }
    }

    if dot(rest, rest) > 1e-9 { axes.push(normalized(rest)) }
  }

  axes.size
}

fn subsets(group: [Field], size: Int) -> List<List<Field>> {
  if size == 0 { return [[]] }
  if group.is_empty() { return [] }
  subsets(group[1..], size - 1).map(rest => [group[0]] + rest) + subsets(group[1..], size)
}

fn Derivation.is_full_or_forked(self, group: [Field]) -> Bool {
  group.all(field => @get(field) is not none) or group.any(field => @fork_for(field) is not none)
}

test "any four independent values fill in the path" {
  for given in subsets(path_fields, 4) {
    derivation = derive_from(plain_flight, given)
    expect path_fields.all(field => derivation.get(field) is not none) == (freedom(given) == 4)
  }
}

test "the runway heading and any three independent values fill in the wind, or leave two answers" {
  for given in subsets(wind_fields, 4) {
    if not given.has(:runway_heading) or freedom(given) < 4 { continue }
    expect derive_from(plain_flight, given).is_full_or_forked(wind_fields)
  }
}

test "the runway heading follows from the aircraft's heading, a speed and the wind" {
  given = [each(Field.airspeed, Field.ground_speed), :heading, :wind_direction, :wind_speed]
  expect derive_from(plain_flight, given).shown(:runway_heading) == "240.0"
}
