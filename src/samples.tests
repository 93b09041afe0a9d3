// Entries, flights and forms that the tests of several modules start from.
import random
import ./fields { Field, air_fields }
import ./form { Form }
import ./solver { Entry }

// These three each type some entries into a blank form, in turn.
pub fn form_from_entries(entries: [Entry]) -> Form {
  var filled = Form.new()
  for entry in entries { filled.enter(entry.field, entry.steps) }
  filled
}

pub fn form_from_text(entries: [(Field, Str)]) -> Form {
  form_from_entries(entries.map(((field, typed)) => Entry { field, steps: field.parse(typed) }))
}

pub fn form_from_flight(flight: Flight, order: [Field]) -> Form {
  form_from_entries(flight.entries(order))
}

// These leave a headwind of -8.66 or 8.66 kt, which the form suggests as -8.7 or 8.7.
pub const either_headwind: List<(Field, Str)> = [(:wind_speed, "10"), (:crosswind, "5")]

// A few values for each field, so that entries often agree, and often just fail to.
pub fn likely_steps(field: Field, choice: u8) -> Int {
  scale = field.scale
  typical = [0, 1, 10, 90, 100, 180, -10, -90].map(units => units * scale.steps_per_unit)
  allowed = (typical + [scale.low, scale.high]).filter(steps => field.allows(steps))
  allowed[choice % allowed.size]
}

// Any approach is fixed by these eight numbers, and `amount` works out the rest with vectors and
// the gas law. It shares no code with the rules.
pub data Flight {
  miles: F64,
  slope: F64,
  knots: F64,
  elevation: F64,
  track: F64,
  wind_from: F64,
  wind_knots: F64,
  celsius: F64 = 15.0,
}

pub fn Flight.amount(self, field: Field) -> F64 {
  feet = @miles * 6076.115485564304 * @slope.to_radians().tan()
  hours = @miles / @knots
  (north, east) = (@track.to_radians().cos(), @track.to_radians().sin())
  wind_north = -@wind_knots * @wind_from.to_radians().cos()
  wind_east = -@wind_knots * @wind_from.to_radians().sin()
  (air_north, air_east) = (@knots * north - wind_north, @knots * east - wind_east)
  nose = air_east.atan2(air_north).to_degrees()
  match field {
    :distance => @miles
    :height => feet
    :descent_angle => @slope
    :time => hours * 3600.0
    :ground_speed => @knots
    :descent_rate => feet / (hours * 60.0)
    :elevation => @elevation
    :altitude => @elevation + feet
    :temperature => @celsius
    :isa_deviation => @celsius - standard_celsius(@elevation)
    :indicated_airspeed => air_north.hypot(air_east) * @relative_density(feet).sqrt()
    :airspeed => air_north.hypot(air_east)
    :runway_heading => @track
    :wind_direction => @wind_from
    :wind_speed => @wind_knots
    :wind_angle => (@wind_from - @track + 540.0).floor_mod(360.0) - 180.0
    :headwind => -(wind_north * north + wind_east * east)
    :crosswind => wind_north * east - wind_east * north
    :crab_angle => (nose - @track + 540.0).floor_mod(360.0) - 180.0
    :heading => nose.floor_mod(360.0)
  }
}

fn standard_celsius(altitude: F64) -> F64 { 15.0 - 6.5 * altitude * 0.3048 / 1000.0 }

fn Flight.relative_density(self, height: F64) -> F64 {
  standard = standard_celsius(@elevation + height)
  outside = @celsius - (standard_celsius(@elevation) - standard)
  pressure = (5.25588 * ((273.15 + standard) / 288.15).ln()).exp()
  pressure / ((273.15 + outside) / 288.15)
}

// Nothing about this flight is a special case.
pub const plain_flight = Flight {
  miles: 5.0,
  slope: 3.0,
  knots: 120.0,
  elevation: 400.0,
  track: 240.0,
  wind_from: 277.0,
  wind_knots: 19.0,
  celsius: 23.0,
}

// A flight that has air also has a temperature, and stays where the standard atmosphere holds.
pub fn random_flight(edit rng: random.Rng, has_air: Bool = false) -> Flight {
  loop {
    flight = random_path_and_wind(edit rng)
    if not has_air { return flight }
    if flight.amount(:altitude) <= 36_000.0 {
      return Flight { ..flight, celsius: F64(rng.below(1100) - 600) / 10.0 }
    }
  }
}

// Calms, and winds straight along or across the runway, come up often. The wind can be stronger
// than the ground speed, unless it's from behind.
fn random_path_and_wind(edit rng: random.Rng) -> Flight {
  knots = 20.0 + F64(rng.below(2800)) / 10.0
  track = F64(rng.below(360))
  off_runway = if rng.below(3) == 0 { 90.0 * F64(rng.below(4)) } else { F64(rng.below(360)) }
  strongest = if 90.0 <= off_runway <= 270.0 { knots.to_int_clamped(0, 90) - 5 } else { 90 }
  Flight {
    miles: F64(20 + rng.below(3000)) / 100.0,
    slope: F64(100 + rng.below(1100)) / 100.0,
    knots,
    elevation: F64(rng.below(10_000) - 1000),
    track,
    wind_from: (track + off_runway).floor_mod(360.0),
    wind_knots: if rng.below(6) == 0 { 0.0 } else { F64(1 + rng.below(strongest)) },
  }
}

// Returns the fields of a finished setup.
pub fn setup_fields(has_air: Bool) -> List<Field> {
  Field.all.filter(field => has_air or not air_fields.has(field))
}

pub fn shuffled_fields(edit rng: random.Rng, has_air: Bool = false) -> List<Field> {
  var order = setup_fields(has_air)
  rng.shuffle(edit order)
  order
}

pub const path_fields = Field.all[..=Int(Field.altitude)]
pub const wind_fields = [Field.ground_speed] + Field.all[Int(Field.airspeed)..]
pub const air_and_heights = [Field.height] + Field.all[Int(Field.elevation)..=Int(Field.airspeed)]

pub const triangle_fields = [
  Field.ground_speed,
  :airspeed,
  :wind_speed,
  :wind_angle,
  :headwind,
  :crosswind,
  :crab_angle,
]

// The fields that `random_flight` chooses, which therefore need no rounding.
pub fn exact_fields(has_air: Bool) -> List<Field> {
  chosen_fields.filter(field => has_air or field is not :temperature)
}

const chosen_fields = [
  Field.distance,
  :descent_angle,
  :ground_speed,
  :elevation,
  :runway_heading,
  :wind_direction,
  :wind_speed,
  :temperature,
]

// Returns the flight's values in these fields, as they'd be shown.
fn Flight.entries(self, order: [Field]) -> List<Entry> {
  order.map(field => Entry {
    field,
    steps: field.round(@amount(field)) else panic("a flight is in range"),
  })
}

// The same, but about one value in `one_in` slips by up to `max_steps` either way. One that slips
// out of its field's range is left out.
pub fn slipped_entries(
  edit rng: random.Rng,
  flight: Flight,
  order: [Field],
  one_in: Int,
  max_steps: Int,
) -> List<Entry> {
  order.filter_map(field => {
    slip = if rng.below(one_in) == 0 { rng.below(2 * max_steps + 1) - max_steps } else { 0 }
    some(Entry { field, steps: try field.round(flight.amount(field) + field.amount(slip)) })
  })
}

// Draws some of a flight's values, as they'd be shown, from its path, its wind or its air. That
// makes it likely that there are more than are needed, so some count as rounded.
pub fn copied_entries(edit rng: random.Rng, has_air: Bool) -> List<Entry> {
  flight = random_flight(edit rng, has_air)
  group = if has_air {
    air_and_heights[..]
  } else if rng.below(2) == 0 {
    path_fields[..]
  } else {
    wind_fields[..]
  }

  given = shuffled_fields(edit rng, has_air).filter(field => group.has(field))
  flight.entries(given[..4 + rng.below(4)])
}

// Moves one of the entries by up to 40 steps, if its field allows that.
pub fn mistype(edit rng: random.Rng, edit entries: List<Entry>) {
  edit entry = entries[rng.below(entries.size)]
  steps = entry.steps + rng.below(81) - 40
  if entry.field.allows(steps) { entry.steps = steps }
}

// Fills a form as an instructor might, in any order. It types round numbers or the flight's own,
// takes suggestions, and accepts some derived values as entries. Round numbers often lead to ties.
pub fn random_setup(edit rng: random.Rng, has_air: Bool) -> Form {
  flight = random_flight(edit rng, has_air)
  (coarseness, eagerness) = (if rng.below(2) == 0 { 1 } else { 50 }, rng.below(4))
  var filled = Form.new()
  for field in shuffled_fields(edit rng, has_air) {
    steps = if filled.value(field) is some(derived) {
      if rng.below(4) < eagerness { derived } else { continue }
    } else if filled.suggestion(field) is some((low, high)) {
      if rng.below(2) == 0 { low } else { high }
    } else {
      unit = field.amount(coarseness)
      field.round((flight.amount(field) / unit).round() * unit) else continue
    }

    filled.enter(field, steps)
    if not filled.conflicts().is_empty() { filled.clear(field) }
  }

  filled
}
