// These tests try each rule alone, since in a form another rule can cover for one that's wrong.
import random
import ./samples { Flight, plain_flight, random_flight }

fn Rule.on(self, flight: Flight) -> Outcome {
  @apply(input => {
    expect @inputs.has(input)
    flight.amount(input)
  })
}

fn Rule.on_values(self, values: [F64]) -> Outcome {
  @apply(input => values[@inputs.find(input) else panic("a rule reads only its inputs")])
}

fn is_true_of(flight: Flight, field: Field, amount: F64) -> Bool {
  field.steps_between(amount, flight.amount(field)) < 0.001
}

test "no rule contradicts a real flight" (seed: u64) {
  var rng = random.new(seed)
  flight = random_flight(edit rng)
  for rule in Rule.all {
    expect match rule.on(flight) {
      :amount(amount) => is_true_of(flight, rule.target, amount)
      :either(low, high) =>
        low < high and [low, high].any(one => is_true_of(flight, rule.target, one))
      :open => true
      :impossible => false
    }
  }
}

test "on an ordinary flight, only the rules about special cases have nothing to say" {
  rule = each(Rule.all)
  expect (rule.on(plain_flight) is :open) == (rule.inputs.size == 1)
  expect (rule.on(plain_flight) is :amount(_)) == rule.is_general()
}

test "each input of a rule makes a difference, so no entry is named for nothing" {
  rule = each(Rule.all.filter(each_rule => each_rule.inputs.size > 1))
  for nudged in rule.inputs {
    outcome =
      rule.apply(input => plain_flight.amount(input) + if input == nudged { 0.1 } else { 0.0 })
    expect outcome != rule.on(plain_flight)
  }
}

test "dividing by zero allows any amount if the dividend is zero too, and otherwise none" {
  expect Rule.wind_by_headwind.on_values([90.0, 0.0]) is :open
  expect Rule.wind_by_headwind.on_values([90.0, 0.1]) is :impossible
  expect Rule.wind_by_crosswind.on_values([180.0, 0.0]) is :open
  expect Rule.wind_by_crosswind.on_values([180.0, -0.1]) is :impossible
  expect Rule.airspeed_by_crab.on_values([0.0, 0.0]) is :open
  expect Rule.airspeed_by_crab.on_values([0.1, 0.0]) is :impossible
  expect Rule.wind_by_angles.on_values([100.0, 0.0, 0.0]) is :open
  expect Rule.wind_by_angles.on_values([100.0, 10.0, 10.0]) is :impossible
}

test "sides and angles that make no triangle are impossible" {
  expect Rule.crab_by_crosswind.on_values([40.0, each(40.1, -40.1)]) is :impossible
  expect Rule.speed_by_triangle.on_values([40.0, 50.0, 29.9]) is :impossible
  expect Rule.airspeed_by_triangle.on_values([100.0, 10.0, -50.6]) is :impossible
  expect Rule.wind_by_triangle.on_values([100.0, 100.0, 0.1]) is :impossible
  expect Rule.crab_by_ground_speed.on_values([40.0, 90.0, 40.1, 0.0]) is :impossible
  expect each(Rule.crosswind_root, Rule.headwind_root).on_values([10.0, -10.1]) is :impossible
  expect Rule.crosswind_speeds_root.on_values([90.0, 100.0, 10.1]) is :impossible
  expect Rule.wind_root.on_values([100.0, 49.9, 150.0]) is :impossible
  expect Rule.airspeed_root.on_values([100.0, 49.9, 30.0]) is :impossible
}

test "the smallest values that can be typed aren't taken for zero" {
  expect Rule.calm_headwind.on_values([0.1]) is :open
  expect Rule.wind_straight_across.on_values([89.9]) is :open
  expect Rule.wind_straight_along.on_values([0.1]) is :open
  expect Rule.wind_angle_by_parts.on_values([0.0, 0.1]) == :amount(90.0)

  // This is the crosswind of 0.1 kt at 0.1° off the runway.
  expect Rule.crab_without_crosswind.on_values([0.000_17]) is :open
}
