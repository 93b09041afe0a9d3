// Solves a descent that's given by its time and its angle. A higher start makes the true airspeed
// greater, and a greater speed makes the start higher, so neither can be worked out first.
part of rules

const timed_descent_inputs: [Field] = [
  :descent_angle,
  :time,
  :elevation,
  :isa_deviation,
  :indicated_airspeed,
  :headwind,
  :crosswind,
]

// This narrows the widest search, of some 1e9 kt, to the last bit of the slowest ground speed.
const max_halvings = 100

data TimedDescent {
  slope: F64,  // the tangent of the descent angle
  minutes: F64,
  elevation: F64,
  deviation: F64,
  indicated: F64,
  headwind: F64,
  crosswind: F64,
}

// Up to three flights can fit, though more than one takes a strong wind and a long way down.
fn TimedDescent.airspeed(self) -> Outcome {
  var speeds = @ground_speeds()

  // If the only flight is out of range, the other rules can say how.
  if speeds.size > 1 { speeds.retain(speed => @is_in_range(speed)) }
  match speeds.map(speed => @airspeed_in_wind(speed)) {
    [] => :no_flight
    [only] => :amount(only)
    [low, high] => :either(low, high)
    else => :open
  }
}

fn TimedDescent.airspeed_in_wind(self, ground_speed: F64) -> F64 {
  (ground_speed + @headwind).hypot(@crosswind)
}

fn TimedDescent.feet_per_knot(self) -> F64 { knot * @slope * @minutes }

fn TimedDescent.is_in_range(self, ground_speed: F64) -> Bool {
  results = [
    (Field.distance, ground_speed * knot * @minutes / feet_per_mile),
    (Field.height, ground_speed * @feet_per_knot()),
    (Field.ground_speed, ground_speed),
    (Field.descent_rate, ground_speed * knot * @slope),
    (Field.airspeed, @airspeed_in_wind(ground_speed)),
    (Field.crab_angle, angle(@crosswind, ground_speed + @headwind)),
  ]
  results.all(((field, amount)) => field.round(amount) is not none)
}

// Returns, in order, every ground speed at which the air and the wind agree on the true airspeed,
// with the nose forward and the start below the ceiling.
//
// A function crosses zero at most once between two zeros of its derivative. The gap's third
// derivative is positive throughout the air's ranges, so working down from the second misses none.
fn TimedDescent.ground_speeds(self) -> List<F64> {
  slowest = if @headwind < 0.0 { -@headwind } else { 0.0 }
  fastest = (F64(air_ceiling) + air_margin - @elevation) / @feet_per_knot()
  if fastest <= slowest { return [] }

  var zeros = List<F64>()
  for order in reverse 0..=2 {
    ends = replace(edit zeros, []) + [fastest]
    var start = slowest
    for end in ends {
      if crossing(start, end, speed => @gap(speed, order)) is some(zero) { zeros.push(zero) }
      start = end
    }
  }

  zeros
}

// The gap is the square of the true airspeed that the air gives, less the square of the one that
// the wind gives. This returns its derivative of that order, or for 0, the gap itself.
fn TimedDescent.gap(self, ground_speed: F64, order: Int) -> F64 {
  require 0 <= order <= 2

  altitude = @elevation + ground_speed * @feet_per_knot()

  // Divided by the pressure, each part of the temperature is a power of the standard one.
  cooling = lapse_rate * @feet_per_knot() / standard_kelvin(altitude)
  var standard = standard_kelvin(altitude), deviation = @deviation
  for done in 0..order {
    standard *= (pressure_exponent + F64(done - 1)) * cooling
    deviation *= (pressure_exponent + F64(done)) * cooling
  }

  by_air =
    square(@indicated) * (standard + deviation) / (pressure_ratio(altitude) * sea_level_kelvin)
  along = ground_speed + @headwind
  by_air - [square(along) + square(@crosswind), 2.0 * along, 2.0][order]
}

// Finds by bisection where the function changes sign, or returns none if it has one sign at both
// ends.
fn crossing(start: F64, end: F64, function: fn(F64) -> F64) -> F64? {
  starts_below = function(start) < 0.0
  if (function(end) < 0.0) == starts_below { return none }

  var low = start, high = end
  for _ in 0..max_halvings {
    middle = (low + high) / 2.0
    if not (low < middle < high) { break }
    if (function(middle) < 0.0) == starts_below { low = middle } else { high = middle }
  }

  high
}
