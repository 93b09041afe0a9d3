// The form's fields, and how their values are typed and shown.
//
// A value is a whole number of *steps*, which are units of the field's last decimal place. So
// 3.25° is 325, and a typed value is stored exactly.

import decimal

part proofs/digits

// `low` and `high` are in steps. Where physics sets no limit, it's the six digits that fit on the
// screen.
pub table Scale    | unit: Str | steps_per_unit: Int | places: Int | low: Int   | high: Int {
  miles            | " NM"     | 100                 | 2           | 1          | 99_999_999
  feet             | " ft"     | 1                   | 0           | 1          | 999_999
  signed_feet      | " ft"     | 1                   | 0           | -999_999   | 999_999
  slope            | "°"       | 100                 | 2           | 1          | 8_999
  seconds          | " s"      | 10                  | 1           | 1          | 9_999_999
  knots            | " kt"     | 10                  | 1           | 1          | 9_999_999
  feet_a_minute    | " ft/min" | 1                   | 0           | 1          | 999_999
  wind_knots       | " kt"     | 10                  | 1           | 0          | 9_999_999
  signed_knots     | " kt"     | 10                  | 1           | -9_999_999 | 9_999_999
  bearing          | "°"       | 10                  | 1           | 0          | 3_600
  relative_bearing | "°"       | 10                  | 1           | -1_800     | 1_800
  crab             | "°"       | 10                  | 1           | -899       | 899
  celsius          | "°C"      | 10                  | 1           | -800       | 600
}

// On these scales, `low` and `high` are the same direction.
fn Scale.is_circular(self) -> Bool { self is :bearing | :relative_bearing }

const full_circle = 360

pub table Field      | label: Str           | scale: Scale      | meaning: Str {
  distance           | "Distance"           | :miles            | "Over the ground, to the touchdown point"
  height             | "Height"             | :feet             | "Above the touchdown point"
  descent_angle      | "Descent angle"      | :slope            | "Of the path over the ground"
  time               | "Time to runway"     | :seconds          | "In seconds, or as 2:30"
  ground_speed       | "Ground speed"       | :knots            | "Along the centerline"
  descent_rate       | "Descent rate"       | :feet_a_minute    | "Positive downward"
  elevation          | "Runway elevation"   | :signed_feet      | "Above sea level"
  altitude           | "Altitude"           | :signed_feet      | "Of the aircraft, above sea level"
  temperature        | "Temperature"        | :celsius          | "At the runway"
  isa_deviation      | "ISA deviation"      | :celsius          | "How much warmer than standard, at every height"
  indicated_airspeed | "Indicated airspeed" | :knots            | "What the pilot reads"
  airspeed           | "True airspeed"      | :knots            | "Horizontal, through the air"
  runway_heading     | "Runway heading"     | :bearing          | "Also the aircraft's track"
  wind_direction     | "Wind direction"     | :bearing          | "Where the wind comes from"
  wind_speed         | "Wind speed"         | :wind_knots       | "0 for a calm"
  wind_angle         | "Wind angle"         | :relative_bearing | "Off the runway heading, negative from the left"
  headwind           | "Headwind"           | :signed_knots     | "Negative for a tailwind"
  crosswind          | "Crosswind"          | :signed_knots     | "Negative from the left"
  crab_angle         | "Crab angle"         | :crab             | "Negative with the nose left"
  heading            | "Aircraft heading"   | :bearing          | "Where the nose points"
}

// These depend on the air, so none of them has a value until one is typed.
pub const air_fields = [Field.temperature, :isa_deviation, :indicated_airspeed]

pub type BadValue = not_a_number | too_many_places | out_of_range

pub fn Field.allows(self, steps: Int) -> Bool { @scale.low <= steps <= @scale.high }

// A value that the field can't hold exactly is refused, and never rounded.
pub fn Field.parse(self, typed: Str) -> Int {
  claim if succeeds { @allows(result) and @spells(typed.trim(), result) }
  claim every steps: Int {
    if @allows(steps) and @spells(typed.trim(), steps) { succeeds and result == steps }
  }

  text = typed.trim()
  steps = if self is :time and text.cut(':') is (minutes, some(seconds)) {
    parse_minutes(minutes, seconds)
  } else if text.strip_prefix("-") is some(size) {
    -Int(parse_decimal(size, @scale))
  } else {
    Int(parse_decimal(text.trim_prefix("+"), @scale))
  }

  if not @allows(steps) { fail BadValue.out_of_range }
  steps
}

// Reads the two halves of a time such as 2:05.5.
fn parse_minutes(minutes: Str, seconds: Str) -> Int {
  claim if succeeds { spells_minutes(minutes, seconds, result) }
  claim every steps: Int {
    if Field.time.allows(steps) and spells_minutes(minutes, seconds, steps) {
      succeeds and result == steps
    }
  }

  minute = 60 * Scale.seconds.steps_per_unit
  if minutes.contains(".") or seconds.cut('.').0.size != 2 { fail BadValue.not_a_number }
  rest = parse_decimal(seconds, :seconds)
  if rest >= minute { fail BadValue.not_a_number }
  prove if are_digits(minutes) {
    spells_decimal(minutes, :seconds, 10 * value_of_digits(minutes, 10))
  }

  60 * Int(parse_decimal(minutes, :seconds)) + rest
}

fn parse_decimal(text: Str, scale: Scale) -> u32 {
  claim if succeeds { spells_decimal(text, scale, result) }
  claim every steps: u32 {
    if spells_decimal(text, scale, steps) { succeeds and result == steps }
  }

  (whole, after_point) = text.cut('.')
  fraction = after_point else ""
  digits = whole + fraction
  if digits.is_empty() or not digits.bytes.all(byte => byte.is_digit()) {
    fail BadValue.not_a_number
  }

  kept = fraction.first_bytes(scale.places)
  proof padding_is_exact(whole, fraction, scale)
  if fraction.bytes[kept.size..].any(byte => byte != '0') { fail BadValue.too_many_places }
  steps = "0{whole}{kept.pad_end(scale.places, '0')}".to_int() else fail BadValue.out_of_range
  u32.of(steps) else fail BadValue.out_of_range
}

// Returns a value in the field's own unit, such as 3.25 for 325 steps of an angle.
pub fn Field.amount(self, steps: Int) -> F64 { F64(steps) / F64(@scale.steps_per_unit) }

// Returns the nearest number of steps, or none if that's outside the field's range. Directions
// wrap around, and north is 360°.
pub fn Field.round(self, amount: F64) -> Int? {
  steps = try (amount * F64(@scale.steps_per_unit)).round().to_int()
  if @scale.is_circular() {
    return @scale.high - (@scale.high - steps).floor_mod(full_circle * @scale.steps_per_unit)
  }

  if @allows(steps) { steps } else { none }
}

// Brings a direction into the field's range without rounding it. Other amounts stay as they are.
pub fn Field.wrap(self, amount: F64) -> F64 {
  if not @scale.is_circular() { return amount }
  high = @amount(@scale.high)
  high - (high - amount).floor_mod(F64(full_circle))
}

pub fn Field.steps_between(self, first: F64, second: F64) -> F64 {
  difference = if @scale.is_circular() { turn(first, second) } else { second - first }
  difference.abs() * F64(@scale.steps_per_unit)
}

// Returns the shorter turn between two directions, which is negative to the left.
pub fn turn(from: F64, to: F64) -> F64 { (to - from + 180.0).floor_mod(360.0) - 180.0 }

pub fn Field.number(self, steps: Int) -> Text {
  claim result == fixed_point_text(steps, @scale.places)

  decimal.text(steps, @scale.places)
}

pub fn Field.with_unit(self, steps: Int) -> Text { "{@number(steps)}{@scale.unit}" }

// Whether the text is a way to write exactly this many steps.
pub spec fn Field.spells(self, text: [u8], steps: Int) -> Bool {
  if self is :time and text.cut(':') is (minutes, some(seconds)) {
    spells_minutes(minutes, seconds, steps)
  } else if text.starts_with("-") {
    spells_decimal(text[1..], @scale, -steps)
  } else {
    spells_decimal(text[Int(text.starts_with("+"))..], @scale, steps)
  }
}

spec fn spells_minutes(minutes: [u8], seconds: [u8], tenths: Int) -> Bool {
  rest = tenths - 600 * value_of_digits(minutes, 10)
  are_digits(minutes)
    and seconds.cut('.').0.size == 2
    and rest < 600
    and spells_decimal(seconds, :seconds, rest)
}

spec fn spells_decimal(text: [u8], scale: Scale, steps: Int) -> Bool {
  (whole, after_point) = text.cut('.')
  fraction = after_point else []
  are_digits(whole + fraction)
    and value_of_digits(whole + fraction, 10) * scale.steps_per_unit == steps * pow10(fraction.size)
}

spec fn are_digits(text: [u8]) -> Bool {
  text.size > 0 and every byte in text { '0' <= byte <= '9' }
}

// What's shown stands for exactly the value, so accepting it as an entry changes nothing.
pub proof fn shown_reads_back(field: Field, steps: Int) {
  require field.allows(steps)
  claim field.parse(field.number(steps)) == steps

  shown_is_exact(field, steps)
}
