// The physics that links the fields. Each relation has one rule for each way of solving it,
// except that the air never gives a height, which a tenth of a degree would move by some 50 ft.
import ./fields { Field, turn }

part timed_descent

const feet_per_mile = 1852.0 / 0.3048
const seconds_per_hour = 3600.0
const seconds_per_minute = 60.0

// One knot, in feet a minute.
const knot = feet_per_mile / 60.0

// The standard atmosphere cools by `lapse_rate` degrees a foot, and its pressure falls as a power
// of its temperature.
const sea_level_celsius = 15.0
const sea_level_kelvin = 288.15
const lapse_rate = 0.001_981_2
const pressure_exponent = 5.255_88

// The air's rules hold only between these heights, in feet.
pub const air_floor = -2_000
pub const air_ceiling = 36_000

// A height is in that range if it's shown that way. This is just under half a foot, since a tie can
// also be typed as the foot beyond.
const air_margin = 0.499_99

// Anything smaller than this is floating-point error, as in cos(90°).
const nearly_zero = 1e-8

pub table Rule            | target: Field       | inputs: [Field]                                     | formula: Str {
  height_by_slope         | :height             | [:distance, :descent_angle]                         | "distance × tan(descent angle)"
  distance_by_slope       | :distance           | [:height, :descent_angle]                           | "height ÷ tan(descent angle)"
  slope_by_lengths        | :descent_angle      | [:distance, :height]                                | "atan(height ÷ distance)"
  distance_by_time        | :distance           | [:time, :ground_speed]                              | "ground speed × time"
  time_by_distance        | :time               | [:distance, :ground_speed]                          | "distance ÷ ground speed"
  speed_by_time           | :ground_speed       | [:distance, :time]                                  | "distance ÷ time"
  height_by_time          | :height             | [:time, :descent_rate]                              | "descent rate × time"
  time_by_height          | :time               | [:height, :descent_rate]                            | "height ÷ descent rate"
  rate_by_time            | :descent_rate       | [:height, :time]                                    | "height ÷ time"
  rate_by_slope           | :descent_rate       | [:descent_angle, :ground_speed]                     | "ground speed × tan(descent angle)"
  speed_by_slope          | :ground_speed       | [:descent_angle, :descent_rate]                     | "descent rate ÷ tan(descent angle)"
  slope_by_speeds         | :descent_angle      | [:ground_speed, :descent_rate]                      | "atan(descent rate ÷ ground speed)"
  altitude_by_sum         | :altitude           | [:height, :elevation]                               | "runway elevation + height"
  height_by_altitude      | :height             | [:elevation, :altitude]                             | "altitude − runway elevation"
  elevation_by_altitude   | :elevation          | [:height, :altitude]                                | "altitude − height"

  wind_angle_by_bearings  | :wind_angle         | [:runway_heading, :wind_direction]                  | "wind direction − runway heading"
  wind_direction_by_angle | :wind_direction     | [:runway_heading, :wind_angle]                      | "runway heading + wind angle"
  runway_by_wind          | :runway_heading     | [:wind_direction, :wind_angle]                      | "wind direction − wind angle"
  crab_by_headings        | :crab_angle         | [:runway_heading, :heading]                         | "aircraft heading − runway heading"
  heading_by_crab         | :heading            | [:runway_heading, :crab_angle]                      | "runway heading + crab angle"
  runway_by_crab          | :runway_heading     | [:crab_angle, :heading]                             | "aircraft heading − crab angle"

  headwind_by_angle       | :headwind           | [:wind_speed, :wind_angle]                          | "wind speed × cos(wind angle)"
  crosswind_by_angle      | :crosswind          | [:wind_speed, :wind_angle]                          | "wind speed × sin(wind angle)"
  wind_by_parts           | :wind_speed         | [:headwind, :crosswind]                             | "√(headwind² + crosswind²)"
  wind_angle_by_parts     | :wind_angle         | [:headwind, :crosswind]                             | "atan2(crosswind, headwind)"
  wind_by_headwind        | :wind_speed         | [:wind_angle, :headwind]                            | "headwind ÷ cos(wind angle)"
  wind_by_crosswind       | :wind_speed         | [:wind_angle, :crosswind]                           | "crosswind ÷ sin(wind angle)"

  crab_by_crosswind       | :crab_angle         | [:airspeed, :crosswind]                             | "asin(crosswind ÷ airspeed)"
  crosswind_by_crab       | :crosswind          | [:airspeed, :crab_angle]                            | "airspeed × sin(crab angle)"
  airspeed_by_crab        | :airspeed           | [:crosswind, :crab_angle]                           | "crosswind ÷ sin(crab angle)"
  speed_by_headwind       | :ground_speed       | [:airspeed, :headwind, :crab_angle]                 | "airspeed × cos(crab angle) − headwind"
  headwind_by_speeds      | :headwind           | [:ground_speed, :airspeed, :crab_angle]             | "airspeed × cos(crab angle) − ground speed"
  airspeed_by_headwind    | :airspeed           | [:ground_speed, :headwind, :crab_angle]             | "(ground speed + headwind) ÷ cos(crab angle)"
  crab_by_parts           | :crab_angle         | [:ground_speed, :headwind, :crosswind]              | "atan2(crosswind, ground speed + headwind)"

  headwind_by_triangle    | :headwind           | [:ground_speed, :airspeed, :wind_speed]             | "the wind triangle, from its three sides"
  speed_by_triangle       | :ground_speed       | [:airspeed, :wind_speed, :headwind]                 | "√(airspeed² − wind speed² + headwind²) − headwind"
  airspeed_by_triangle    | :airspeed           | [:ground_speed, :wind_speed, :headwind]             | "the wind triangle, by the law of cosines"
  wind_by_triangle        | :wind_speed         | [:ground_speed, :airspeed, :headwind]               | "the wind triangle, by the law of cosines"
  wind_by_angles          | :wind_speed         | [:ground_speed, :wind_angle, :crab_angle]           | "the wind triangle, by the law of sines"
  crab_by_airspeed        | :crab_angle         | [:airspeed, :wind_direction, :wind_speed, :heading] | "the drift that the wind causes"
  crab_by_ground_speed    | :crab_angle         | [:ground_speed, :wind_direction, :wind_speed, :heading] | "the drift that the wind causes"

  crosswind_root          | :crosswind          | [:wind_speed, :headwind]                            | "±√(wind speed² − headwind²)"
  headwind_root           | :headwind           | [:wind_speed, :crosswind]                           | "±√(wind speed² − crosswind²)"
  crosswind_speeds_root   | :crosswind          | [:ground_speed, :airspeed, :headwind]               | "±√(airspeed² − (ground speed + headwind)²)"
  wind_root               | :wind_speed         | [:ground_speed, :airspeed, :wind_angle]             | "the wind triangle's third side"
  airspeed_root           | :airspeed           | [:ground_speed, :wind_speed, :crab_angle]           | "the wind triangle's third side"

  calm_headwind           | :headwind           | [:wind_speed]                                       | "0, in a calm"
  calm_crosswind          | :crosswind          | [:wind_speed]                                       | "0, in a calm"
  wind_straight_across    | :headwind           | [:wind_angle]                                       | "0, with the wind straight across"
  wind_straight_along     | :crosswind          | [:wind_angle]                                       | "0, with the wind along the runway"
  crosswind_without_crab  | :crosswind          | [:crab_angle]                                       | "0, with no crab angle"
  crab_without_crosswind  | :crab_angle         | [:crosswind]                                        | "0, with no crosswind"

  speed_limit             | :ground_speed       | [:airspeed, :headwind]                              | "none, unless the airspeed is above the headwind"
  airspeed_limit          | :airspeed           | [:ground_speed, :headwind]                          | "none, unless the ground speed is above the tailwind"
  wind_limit              | :wind_speed         | [:wind_angle, :crab_angle]                          | "none, unless the nose is between the runway and the wind"

  // These come before the air's other rules, so that none of those is applied outside its range.
  elevation_for_celsius   | :elevation          | [:elevation, :temperature]                          | "none, outside the standard atmosphere"
  elevation_for_deviation | :elevation          | [:elevation, :isa_deviation]                        | "none, outside the standard atmosphere"
  elevation_for_indicated | :elevation          | [:elevation, :indicated_airspeed]                   | "none, outside the standard atmosphere"
  altitude_for_celsius    | :altitude           | [:altitude, :temperature]                           | "none, outside the standard atmosphere"
  altitude_for_deviation  | :altitude           | [:altitude, :isa_deviation]                         | "none, outside the standard atmosphere"
  altitude_for_indicated  | :altitude           | [:altitude, :indicated_airspeed]                    | "none, outside the standard atmosphere"

  deviation_by_lapse      | :isa_deviation      | [:elevation, :temperature]                          | "temperature − (15 − 0.0019812 × runway elevation)"
  temperature_by_lapse    | :temperature        | [:elevation, :isa_deviation]                        | "15 − 0.0019812 × runway elevation + ISA deviation"
  indicated_by_density    | :indicated_airspeed | [:altitude, :isa_deviation, :airspeed]              | "true airspeed × √(density ratio), for the altitude and ISA deviation"
  airspeed_by_density     | :airspeed           | [:altitude, :isa_deviation, :indicated_airspeed]    | "indicated airspeed ÷ √(density ratio), for the altitude and ISA deviation"
  deviation_by_density    | :isa_deviation      | [:altitude, :indicated_airspeed, :airspeed]         | "what gives the altitude a density ratio of (indicated airspeed ÷ true airspeed)²"
  airspeed_by_descent     | :airspeed           | timed_descent_inputs                                | "the speed that fits both the descent and the air where it starts"
}

// `open` means that these inputs allow any amount, and `impossible` that they allow none.
// `outside_air` means that the target is too high or too low for the air's rules, and `no_flight`
// that nothing fits within their range.
pub type Outcome = amount(F64) | either(F64, F64) | open | impossible | outside_air | no_flight

// A limit never gives an amount. It only finds two values that no third could reconcile.
pub fn Rule.is_limit(self) -> Bool {
  self is :speed_limit | :airspeed_limit | :wind_limit or @inputs.has(@target)
}

// One field alone can only show that another is zero, as a calm does for the headwind.
pub fn Rule.gives_only_zero(self) -> Bool { @inputs.size == 1 }

// Whether having this rule's inputs is usually enough to fill in its target.
pub fn Rule.is_general(self) -> Bool {
  has_two_roots =
    self is :crosswind_root | :headwind_root | :crosswind_speeds_root | :wind_root | :airspeed_root
  not @gives_only_zero() and not has_two_roots and not @is_limit()
}

// `of` gives the amount of each of the rule's inputs, which is within that field's range.
pub fn Rule.apply(self, of: fn(Field) -> F64) -> Outcome {
  amount = match self {
    :height_by_slope => of(:distance) * feet_per_mile * tan(of(:descent_angle))
    :distance_by_slope => of(:height) / tan(of(:descent_angle)) / feet_per_mile
    :slope_by_lengths => angle(of(:height), of(:distance) * feet_per_mile)
    :distance_by_time => of(:ground_speed) * of(:time) / seconds_per_hour
    :time_by_distance => of(:distance) / of(:ground_speed) * seconds_per_hour
    :speed_by_time => of(:distance) / of(:time) * seconds_per_hour
    :height_by_time => of(:descent_rate) * of(:time) / seconds_per_minute
    :time_by_height => of(:height) / of(:descent_rate) * seconds_per_minute
    :rate_by_time => of(:height) / of(:time) * seconds_per_minute
    :rate_by_slope => of(:ground_speed) * knot * tan(of(:descent_angle))
    :speed_by_slope => of(:descent_rate) / tan(of(:descent_angle)) / knot
    :slope_by_speeds => angle(of(:descent_rate), of(:ground_speed) * knot)
    :altitude_by_sum => of(:elevation) + of(:height)
    :height_by_altitude => of(:altitude) - of(:elevation)
    :elevation_by_altitude => of(:altitude) - of(:height)

    :wind_angle_by_bearings => turn(of(:runway_heading), of(:wind_direction))
    :wind_direction_by_angle => of(:runway_heading) + of(:wind_angle)
    :runway_by_wind => of(:wind_direction) - of(:wind_angle)
    :crab_by_headings => turn(of(:runway_heading), of(:heading))
    :heading_by_crab => of(:runway_heading) + of(:crab_angle)
    :runway_by_crab => of(:heading) - of(:crab_angle)

    :headwind_by_angle => of(:wind_speed) * cos(of(:wind_angle))
    :crosswind_by_angle => of(:wind_speed) * sin(of(:wind_angle))
    :wind_by_parts => of(:headwind).hypot(of(:crosswind))
    :wind_angle_by_parts => return direction(of(:crosswind), of(:headwind))
    :wind_by_headwind => return quotient(of(:headwind), cos(of(:wind_angle)))
    :wind_by_crosswind => return quotient(of(:crosswind), sin(of(:wind_angle)))

    :crab_by_crosswind => return arcsine(of(:crosswind) / of(:airspeed))
    :crosswind_by_crab => of(:airspeed) * sin(of(:crab_angle))
    :airspeed_by_crab => return quotient(of(:crosswind), sin(of(:crab_angle)))
    :speed_by_headwind => of(:airspeed) * cos(of(:crab_angle)) - of(:headwind)
    :headwind_by_speeds => of(:airspeed) * cos(of(:crab_angle)) - of(:ground_speed)
    :airspeed_by_headwind => (of(:ground_speed) + of(:headwind)) / cos(of(:crab_angle))
    :crab_by_parts => angle(of(:crosswind), of(:ground_speed) + of(:headwind))

    :headwind_by_triangle => {
      (ground, air, wind) = (of(:ground_speed), of(:airspeed), of(:wind_speed))
      (square(air) - square(ground) - square(wind)) / (2.0 * ground)
    }
    :speed_by_triangle => {
      along = square(of(:airspeed)) - square(of(:wind_speed)) + square(of(:headwind))
      if along < 0.0 { return :impossible }
      along.sqrt() - of(:headwind)
    }
    :airspeed_by_triangle => {
      ground = of(:ground_speed)
      return root(square(of(:wind_speed)) + ground * (ground + 2.0 * of(:headwind)))
    }
    :wind_by_triangle => {
      ground = of(:ground_speed)
      return root(square(of(:airspeed)) - ground * (ground + 2.0 * of(:headwind)))
    }
    :wind_by_angles => {
      crab = of(:crab_angle)
      return quotient(of(:ground_speed) * sin(crab), sin(of(:wind_angle) - crab))
    }
    :crab_by_airspeed => {
      (wind, off_nose) = (of(:wind_speed), of(:wind_direction) - of(:heading))
      angle(wind * sin(off_nose), of(:airspeed) - wind * cos(off_nose))
    }
    :crab_by_ground_speed =>
      return arcsine(of(:wind_speed) * sin(of(:wind_direction) - of(:heading)) / of(:ground_speed))

    :crosswind_root => return roots(0.0, square(of(:wind_speed)) - square(of(:headwind)))
    :headwind_root => return roots(0.0, square(of(:wind_speed)) - square(of(:crosswind)))
    :crosswind_speeds_root =>
      return roots(0.0, square(of(:airspeed)) - square(of(:ground_speed) + of(:headwind)))
    :wind_root => return third_side(of(:ground_speed), 180.0 - of(:wind_angle), of(:airspeed))
    :airspeed_root => return third_side(of(:ground_speed), of(:crab_angle), of(:wind_speed))

    :calm_headwind | :calm_crosswind => return zero_if_zero(of(:wind_speed))
    :wind_straight_across => return zero_if_zero(cos(of(:wind_angle)))
    :wind_straight_along => return zero_if_zero(sin(of(:wind_angle)))
    :crosswind_without_crab => return zero_if_zero(of(:crab_angle))
    :crab_without_crosswind => return zero_if_zero(of(:crosswind))

    :speed_limit => return possible_if(of(:airspeed) > of(:headwind))
    :airspeed_limit => return possible_if(of(:ground_speed) > -of(:headwind))
    :wind_limit => return possible_if(is_into_wind(of(:crab_angle), of(:wind_angle)))

    :elevation_for_celsius | :elevation_for_deviation | :elevation_for_indicated =>
      return air_limit(of(:elevation))
    :altitude_for_celsius | :altitude_for_deviation | :altitude_for_indicated =>
      return air_limit(of(:altitude))

    :deviation_by_lapse => of(:temperature) - standard_celsius(of(:elevation))
    :temperature_by_lapse => standard_celsius(of(:elevation)) + of(:isa_deviation)
    :indicated_by_density => of(:airspeed) * density_ratio(of(:altitude), of(:isa_deviation)).sqrt()
    :airspeed_by_density =>
      of(:indicated_airspeed) / density_ratio(of(:altitude), of(:isa_deviation)).sqrt()
    :deviation_by_density => {
      density = square(of(:indicated_airspeed) / of(:airspeed))
      pressure_ratio(of(:altitude)) * sea_level_kelvin / density - standard_kelvin(of(:altitude))
    }
    :airspeed_by_descent => {
      descent = TimedDescent {
        slope: tan(of(:descent_angle)),
        minutes: of(:time) / seconds_per_minute,
        elevation: of(:elevation),
        deviation: of(:isa_deviation),
        indicated: of(:indicated_airspeed),
        headwind: of(:headwind),
        crosswind: of(:crosswind),
      }

      return descent.airspeed()
    }
  }

  :amount(amount)
}

fn air_limit(altitude: F64) -> Outcome {
  is_inside = F64(air_floor) - air_margin < altitude < F64(air_ceiling) + air_margin
  if is_inside { :open } else { :outside_air }
}

fn standard_celsius(altitude: F64) -> F64 { sea_level_celsius - lapse_rate * altitude }

fn standard_kelvin(altitude: F64) -> F64 { sea_level_kelvin - lapse_rate * altitude }

// This and the density are 1 at sea level on a standard day.
fn pressure_ratio(altitude: F64) -> F64 {
  (standard_kelvin(altitude) / sea_level_kelvin).pow(pressure_exponent)
}

fn density_ratio(altitude: F64, deviation: F64) -> F64 {
  pressure_ratio(altitude) * sea_level_kelvin / (standard_kelvin(altitude) + deviation)
}

fn is_zero(number: F64) -> Bool { number.abs() < nearly_zero }

fn zero_if_zero(number: F64) -> Outcome {
  if is_zero(number) { :amount(0.0) } else { :open }
}

fn possible_if(is_possible: Bool) -> Outcome {
  if is_possible { :open } else { :impossible }
}

// The nose turns toward the wind, and not as far as it. A crab angle that's shown as 0.0° fits any
// wind angle, since the wind may be a calm.
fn is_into_wind(crab: F64, wind_angle: F64) -> Bool {
  if Field.crab_angle.round(crab) == 0 { return true }
  side = if crab > 0.0 { 1.0 } else { -1.0 }
  crab.abs() < side * wind_angle < 180.0
}

fn quotient(dividend: F64, divisor: F64) -> Outcome {
  if not is_zero(divisor) { return :amount(dividend / divisor) }
  if is_zero(dividend) { :open } else { :impossible }
}

fn square(number: F64) -> F64 { number * number }

fn root(squared: F64) -> Outcome {
  outcome = roots(0.0, squared)
  if outcome is :either(_, positive) { :amount(positive) } else { outcome }
}

// Returns middle ± √squared.
fn roots(middle: F64, squared: F64) -> Outcome {
  if is_zero(squared) { return :amount(middle) }
  if squared < 0.0 {
    :impossible
  } else {
    :either(middle - squared.sqrt(), middle + squared.sqrt())
  }
}

// Solves a triangle from one side, the angle at its end, and the side that's opposite that angle.
fn third_side(side: F64, corner: F64, opposite: F64) -> Outcome {
  roots(side * cos(corner), square(opposite) - square(side * sin(corner)))
}

fn arcsine(sine: F64) -> Outcome {
  if sine.abs() > 1.0 { :impossible } else { :amount(sine.asin().to_degrees()) }
}

// A calm has no direction. Any wind that's shown as 0.0 kt is one, since rounded entries seldom
// leave exactly none.
fn direction(across: F64, along: F64) -> Outcome {
  is_calm = Field.wind_speed.round(across.hypot(along)) == 0
  if is_calm { :open } else { :amount(angle(across, along)) }
}

fn sin(degrees: F64) -> F64 { degrees.to_radians().sin() }

fn cos(degrees: F64) -> F64 { degrees.to_radians().cos() }

fn tan(degrees: F64) -> F64 { degrees.to_radians().tan() }

fn angle(opposite: F64, adjacent: F64) -> F64 { opposite.atan2(adjacent).to_degrees() }
