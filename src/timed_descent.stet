// Solves a descent that's given by its time and its angle. A higher start makes the true airspeed
// greater, and a greater speed makes the start higher, so neither can be worked out first.
part of rules

const timed_descent_inputs: [Field] = [
  :descent_angle,
  :time,
  :elevation,
  :isa_deviation,
  :indicated_airspeed,
  :headwind,
  :crosswind,
]

// Even by halves, this narrows the widest search, of some 1e9 kt, to a ground speed's last bit.
const max_steps = 100

// Each of Newton's steps doubles the digits that are right, so none is needed after one this small.
const last_step = 1e-10

data TimedDescent {
  slope: F64,  // the tangent of the descent angle
  minutes: F64,
  elevation: F64,
  deviation: F64,
  indicated: F64,
  headwind: F64,
  crosswind: F64,
}

// Up to three flights can fit, though more than one takes a strong wind and a long way down.
fn TimedDescent.airspeed(self) -> Outcome {
  var speeds = @ground_speeds()

  // If the only flight is out of range, the other rules can say how.
  if speeds.size > 1 { speeds.retain(speed => @is_in_range(speed)) }
  match speeds.map(speed => @airspeed_in_wind(speed)) {
    [] => :no_flight
    [only] => :amount(only)
    [low, high] => :either(low, high)
    else => :open
  }
}

fn TimedDescent.airspeed_in_wind(self, ground_speed: F64) -> F64 {
  (ground_speed + @headwind).hypot(@crosswind)
}

fn TimedDescent.feet_per_knot(self) -> F64 { knot * @slope * @minutes }

fn TimedDescent.is_in_range(self, ground_speed: F64) -> Bool {
  results = [
    (Field.distance, ground_speed * knot * @minutes / feet_per_mile),
    (Field.height, ground_speed * @feet_per_knot()),
    (Field.ground_speed, ground_speed),
    (Field.descent_rate, ground_speed * knot * @slope),
    (Field.airspeed, @airspeed_in_wind(ground_speed)),
    (Field.crab_angle, angle(@crosswind, ground_speed + @headwind)),
  ]
  results.all(((field, amount)) => field.round(amount) is not none)
}

// Returns, in order, every ground speed at which the air and the wind agree on the true airspeed,
// with the nose forward and the start below the ceiling.
//
// A function crosses zero at most once between two zeros of its derivative. The gap's third
// derivative is positive throughout the air's ranges, so working down from the second misses none.
fn TimedDescent.ground_speeds(self) -> List<F64> {
  slowest = if @headwind < 0.0 { -@headwind } else { 0.0 }
  fastest = (F64(air_ceiling) + air_margin - @elevation) / @feet_per_knot()
  if fastest <= slowest { return [] }

  var zeros = List<F64>()
  for order in reverse 0..=2 {
    ends = replace(edit zeros, []) + [fastest]
    var start = slowest
    for end in ends {
      if @crossing(order, start, end) is some(zero) { zeros.push(zero) }
      start = end
    }
  }

  zeros
}

// The gap is the square of the true airspeed that the air gives, less the square of the one that
// the wind gives. This returns it with its first three derivatives by the ground speed.
fn TimedDescent.gap(self, ground_speed: F64) -> [F64; 4] {
  along = ground_speed + @headwind
  var gap = [-square(along) - square(@crosswind), -2.0 * along, -2.0, 0.0]

  // The air's side is a sum of two terms, and each is a power of the standard temperature.
  altitude = @elevation + ground_speed * @feet_per_knot()
  per_kelvin = square(@indicated) / (pressure_ratio(altitude) * sea_level_kelvin)
  cooling = lapse_rate * @feet_per_knot() / standard_kelvin(altitude)
  var standard = per_kelvin * standard_kelvin(altitude), deviation = per_kelvin * @deviation
  for order in 0..gap.size {
    gap[order] += standard + deviation
    standard *= (pressure_exponent + F64(order - 1)) * cooling
    deviation *= (pressure_exponent + F64(order)) * cooling
  }

  gap
}

// Finds where the gap's derivative of this order changes sign, or returns none if it has one sign
// at both ends. It takes Newton's steps, but halves the interval where one would leave it.
fn TimedDescent.crossing(self, order: Int, start: F64, end: F64) -> F64? {
  starts_below = @gap(start)[order] < 0.0
  if (@gap(end)[order] < 0.0) == starts_below { return none }

  var low = start, high = end, speed = (start + end) / 2.0
  for _ in 0..max_steps {
    gap = @gap(speed)
    if (gap[order] < 0.0) == starts_below { low = speed } else { high = speed }
    next = speed - gap[order] / gap[order + 1]
    if (next - speed).abs() <= last_step * speed { return next }
    speed = if low < next < high { next } else { (low + high) / 2.0 }
  }

  speed
}
