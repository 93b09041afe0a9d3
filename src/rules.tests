// These tests try each rule alone, since in a form another rule can cover for one that's wrong.
import random
import ./fields { air_fields }
import ./samples { Flight, plain_flight, random_flight }

fn Rule.on(self, flight: Flight) -> Outcome {
  @apply(input => {
    expect @inputs.has(input)
    flight.amount(input)
  })
}

fn Rule.on_values(self, values: [F64]) -> Outcome {
  @apply(input => values[@inputs.find(input) else panic("a rule reads only its inputs")])
}

fn Rule.uses_air(self) -> Bool { @inputs.any(input => air_fields.has(input)) }

fn is_true_of(flight: Flight, field: Field, amount: F64) -> Bool {
  field.steps_between(amount, flight.amount(field)) < 0.001
}

test "no rule contradicts a real flight" (seed: u64) {
  var rng = random.new(seed)
  has_air = each(false, true)
  flight = random_flight(edit rng, has_air)
  for rule in Rule.all.filter(each_rule => has_air or not each_rule.uses_air()) {
    expect match rule.on(flight) {
      :amount(amount) => is_true_of(flight, rule.target, amount)
      :either(low, high) =>
        low < high and [low, high].any(one => is_true_of(flight, rule.target, one))
      :open => true
      :impossible | :outside_air | :no_flight => false
    }
  }
}

test "on an ordinary flight, only the limits and the special cases have nothing to say" {
  rule = each(Rule.all)
  expect (rule.on(plain_flight) is :open) == (rule.inputs.size == 1 or rule.is_limit())
  expect (rule.on(plain_flight) is :amount(_)) == rule.is_general()
}

test "each input of a rule makes a difference, so no entry is named for nothing" {
  rule = each(Rule.all.filter(each_rule => each_rule.inputs.size > 1 and not each_rule.is_limit()))
  for nudged in rule.inputs {
    outcome =
      rule.apply(input => plain_flight.amount(input) + if input == nudged { 0.1 } else { 0.0 })
    expect outcome != rule.on(plain_flight)
  }
}

test "dividing by zero allows any amount if the dividend is zero too, and otherwise none" {
  expect Rule.wind_by_headwind.on_values([90.0, 0.0]) is :open
  expect Rule.wind_by_headwind.on_values([90.0, 0.1]) is :impossible
  expect Rule.wind_by_crosswind.on_values([180.0, 0.0]) is :open
  expect Rule.wind_by_crosswind.on_values([180.0, -0.1]) is :impossible
  expect Rule.airspeed_by_crab.on_values([0.0, 0.0]) is :open
  expect Rule.airspeed_by_crab.on_values([0.1, 0.0]) is :impossible
  expect Rule.wind_by_angles.on_values([100.0, 0.0, 0.0]) is :open
  expect Rule.wind_by_angles.on_values([100.0, 10.0, 10.0]) is :impossible
}

test "sides and angles that make no triangle are impossible" {
  expect Rule.crab_by_crosswind.on_values([40.0, each(40.1, -40.1)]) is :impossible
  expect Rule.speed_by_triangle.on_values([40.0, 50.0, 29.9]) is :impossible
  expect Rule.airspeed_by_triangle.on_values([100.0, 10.0, -50.6]) is :impossible
  expect Rule.wind_by_triangle.on_values([100.0, 100.0, 0.1]) is :impossible
  expect Rule.crab_by_ground_speed.on_values([40.0, 90.0, 40.1, 0.0]) is :impossible
  expect each(Rule.crosswind_root, Rule.headwind_root).on_values([10.0, -10.1]) is :impossible
  expect Rule.crosswind_speeds_root.on_values([90.0, 100.0, 10.1]) is :impossible
  expect Rule.wind_root.on_values([100.0, 49.9, 150.0]) is :impossible
  expect Rule.airspeed_root.on_values([100.0, 49.9, 30.0]) is :impossible
}

test "a limit allows the last value that can be flown, and not the next" {
  expect Rule.speed_limit.on_values([140.0, 139.9]) is :open
  expect Rule.speed_limit.on_values([140.0, 140.0]) is :impossible
  expect Rule.airspeed_limit.on_values([20.0, -19.9]) is :open
  expect Rule.airspeed_limit.on_values([20.0, -20.0]) is :impossible

  side = each(1.0, -1.0)
  expect Rule.wind_limit.on_values([side * each(5.1, 179.9), side * 5.0]) is :open
  expect Rule.wind_limit.on_values([side * each(5.0, 180.0, -30.0), side * 5.0]) is :impossible
  expect Rule.wind_limit.on_values([side * 30.0, -side * 0.04]) is :open
  expect Rule.wind_limit.on_values([side * 30.0, -side * 0.1]) is :impossible
}

test "the smallest values that can be typed aren't taken for zero" {
  expect Rule.calm_headwind.on_values([0.1]) is :open
  expect Rule.wind_straight_across.on_values([89.9]) is :open
  expect Rule.wind_straight_along.on_values([0.1]) is :open
  expect Rule.wind_angle_by_parts.on_values([0.0, 0.1]) == :amount(90.0)

  // This is the crosswind of 0.1 kt at 0.1° off the runway.
  expect Rule.crab_without_crosswind.on_values([0.000_17]) is :open
}

// The formulas on the screen are only text, so the tests below read them as an instructor would.

fn skip(edit text: Str, token: Str) -> Bool {
  rest = text.trim_start().strip_prefix(token) else return false
  text = rest
  true
}

// Reads a sum from the start of the text, and returns its value for this flight.
fn read_sum(edit text: Str, flight: Flight) -> F64 {
  var total = read_product(edit text, flight)
  loop {
    if skip(edit text, "+") {
      total += read_product(edit text, flight)
    } else if skip(edit text, "−") {
      total -= read_product(edit text, flight)
    } else {
      return total
    }
  }
}

fn read_product(edit text: Str, flight: Flight) -> F64 {
  var product = read_term(edit text, flight)
  loop {
    if skip(edit text, "×") {
      product *= read_term(edit text, flight)
    } else if skip(edit text, "÷") {
      product /= read_term(edit text, flight)
    } else {
      return product
    }
  }
}

fn read_term(edit text: Str, flight: Flight) -> F64 {
  name = ["", "√", "sin", "cos", "tan", "asin", "atan", "atan2"].first_where(
    function => text.trim_start().starts_with("{function}(")
  )
  value = if name is some(function) {
    expect skip(edit text, "{function}(")
    first = read_sum(edit text, flight)
    second = if skip(edit text, ",") { some(read_sum(edit text, flight)) } else { none }
    expect skip(edit text, ")")
    call(function, first, second)
  } else {
    read_number(edit text) else read_field(edit text, flight)
  }

  if skip(edit text, "²") { value * value } else { value }
}

fn call(function: Str, first: F64, second: F64?) -> F64 {
  match (function, second) {
    ("", none) => first
    ("√", none) => first.sqrt()
    ("sin", none) => first.sin()
    ("cos", none) => first.cos()
    ("tan", none) => first.tan()
    ("asin", none) => first.asin()
    ("atan", none) => first.atan()
    ("atan2", some(adjacent)) => first.atan2(adjacent)
    else => panic("{function} has the wrong number of arguments")
  }
}

const number_bytes = ascii_set("0123456789.")

fn read_number(edit text: Str) -> F64? {
  rest = text.trim_start()
  end = rest.skip(0, number_bytes)
  number = try rest[..end].to_float()
  text = rest[end..]
  number
}

fn read_field(edit text: Str, flight: Flight) -> F64 {
  for field in Field.all {
    if skip(edit text, name_in_formulas(field)) { return flight.amount(field) * si_unit(field) }
  }

  panic("no field's name is at the start of {text}")
}

fn name_in_formulas(field: Field) -> Text {
  match field {
    :time => "time"
    :airspeed => "airspeed"
    else => field.label.lower_ascii()
  }
}

// A formula leaves out the conversions, so it's worked out in meters, seconds and radians.
fn si_unit(field: Field) -> F64 {
  match field.scale.unit {
    " NM" => 1852.0
    " ft" => 0.3048
    " s" => 1.0
    " kt" => 1852.0 / 3600.0
    " ft/min" => 0.3048 / 60.0
    "°" => F64(1).to_radians()
    else => panic("{field.label} has an unknown unit")
  }
}

fn Rule.has_symbols(self) -> Bool {
  not ["the ", "0, ", "none, "].any(start => @formula.starts_with(start))
}

test "a formula in symbols names its rule's inputs, and gives the flight's value" {
  rule = each(Rule.all.filter(each_rule => each_rule.has_symbols() and not each_rule.uses_air()))
  expect Field.all.filter(field => rule.formula.contains(name_in_formulas(field))) == rule.inputs

  var text = rule.formula
  has_two_roots = skip(edit text, "±")
  amount = read_sum(edit text, plain_flight) / si_unit(rule.target)
  expect text.is_empty() and is_true_of(plain_flight, rule.target, amount)
  expect has_two_roots == (rule.on(plain_flight) is :either(_, _))
}

// These formulas have constants in feet and degrees, so they're worked out in the form's own units.
test "a formula for the air names its rule's inputs, and gives the flight's value" {
  rule = each(Rule.all.filter(each_rule => each_rule.has_symbols() and each_rule.uses_air()))
  var formula = rule.formula.lower_ascii()
  expect Field.all.filter(field => formula.contains(field.label.lower_ascii())) == rule.inputs

  density = square(plain_flight.amount(:indicated_airspeed) / plain_flight.amount(:airspeed))
  backward = "what gives the altitude a density ratio of "
  expected = if formula.starts_with(backward) { density } else { plain_flight.amount(rule.target) }
  formula = formula.trim_prefix(backward).cut(',').0.replace("density ratio", "{density}")
  for input in rule.inputs {
    formula = formula.replace(input.label.lower_ascii(), "{plain_flight.amount(input)}")
  }

  var text = formula[..]
  expect (read_sum(edit text, plain_flight) - expected).abs() < 1e-9
  expect text.is_empty()
}

test "the density on a standard day is the one in ICAO's table" {
  (altitude, listed) = each((-2000.0, 1.0598), (0.0, 1.0), (10_000.0, 0.7385), (36_000.0, 0.2981))
  expect (density_ratio(altitude, 0.0) - listed).abs() < 0.0001
}

test "a formula that says 0 is used in just the case that it names" {
  expect Rule.all.all(
    each_rule => each_rule.gives_only_zero() == each_rule.formula.starts_with("0, ")
  )
  rule = each(Rule.all.filter(each_rule => each_rule.formula.starts_with("0, ")))
  (input, zero_at): (Field, List<F64>) = match rule.formula {
    "0, in a calm" => (:wind_speed, [0.0])
    "0, with the wind straight across" => (:wind_angle, [-90.0, 90.0])
    "0, with the wind along the runway" => (:wind_angle, [0.0, 180.0])
    "0, with no crab angle" => (:crab_angle, [0.0])
    "0, with no crosswind" => (:crosswind, [0.0])
    else => panic("{rule.formula} is an unknown case")
  }

  expect rule.inputs == [input]
  for amount in [-90.0, 0.0, 45.0, 90.0, 180.0] {
    expect rule.on_values([amount]) == if zero_at.has(amount) { :amount(0.0) } else { :open }
  }
}

test "a formula in words describes what its rule is given" {
  rule = each(Rule.all.filter(each_rule => each_rule.formula.starts_with("the ")))
  sides = rule.inputs.count(input => input is :ground_speed | :airspeed | :wind_speed)
  corners = rule.inputs.count(input => input is :wind_angle | :crab_angle)
  expect rule.formula == match (sides, corners) {
    (3, 0) => "the wind triangle, from its three sides"
    (2, 0) if rule.target is :crab_angle => "the drift that the wind causes"
    (2, 0) => "the wind triangle, by the law of cosines"
    (2, 1) => "the wind triangle's third side"
    (0, 0) if rule.inputs == timed_descent_inputs =>
      "the speed that fits both the descent and the air where it starts"
    (1, 2) => "the wind triangle, by the law of sines"
    else => panic("{rule.name} doesn't solve the wind triangle")
  }
}
