// Writes a finished setup as a simulator's starting state, and reads one back. No other module can
// reach a file.
import io
import json { Json }
import ./fields { Field, air_fields }
import ./form { Form }
import ./solver { Entry }

part lesson

pub type Refusal = conflict | incomplete(missing: List<Field>)

type Whole = Decimal(0)
type Tenths = Decimal(1)
type Hundredths = Decimal(2)

// Simulators read these names, so they don't follow the code's. A number with no value is written
// as null, except that the air's are left out, since older simulators don't know them.
data StartingState {
  distance_nm: Hundredths?,
  height_ft: Whole?,
  descent_angle_deg: Hundredths?,
  time_to_runway_s: Tenths?,
  ground_speed_kt: Tenths?,
  descent_rate_fpm: Whole?,
  runway_elevation_ft: Whole?,
  altitude_ft: Whole?,
  temperature_c: Tenths??,
  isa_deviation_c: Tenths??,
  indicated_airspeed_kt: Tenths??,
  true_airspeed_kt: Tenths?,
  runway_heading_deg: Tenths?,
  wind_direction_deg: Tenths?,
  wind_speed_kt: Tenths?,
  wind_angle_deg: Tenths?,
  headwind_kt: Tenths?,
  crosswind_kt: Tenths?,
  crab_angle_deg: Tenths?,
  aircraft_heading_deg: Tenths?,
  typed: List<Text>,
}

StartingState is Json { writes_null = true }

// The air's fields are optional as a group. A calm has no direction, so it's complete without one.
pub fn is_needed(filled: Form, field: Field) -> Bool {
  if air_fields.has(field) {
    return air_fields.any(other => filled.typed(other) is not none)
  }

  not (field is :wind_direction | :wind_angle and filled.value(:wind_speed) == 0)
}

pub fn refusal(filled: Form) -> Refusal? {
  if not filled.conflicts().is_empty() { return :conflict }
  missing = Field.all.filter(field => is_needed(filled, field) and filled.value(field) is none)
  if missing.is_empty() { none } else { :incomplete(missing) }
}

// Fails with a Refusal or an io.Error, whose reason is :exists if `may_replace` is needed.
pub fn save(filled: Form, file: Path, may_replace: Bool) {
  claim before io.save(_, _) { is_finished(filled) and may_replace }
  claim before io.save_new(_, _) { is_finished(filled) }
  claim if not filled.is_consistent() { io.save never called and io.save_new never called }

  // What's written is the form's values, and it goes to this file alone.
  claim before io.save(path, contents) { path == file and describes(contents, filled) }
  claim before io.save_new(path, contents) { path == file and describes(contents, filled) }
  claim never uses files except [io.save, io.save_new]
  claim if succeeds { io.save returned _ or io.save_new returned _ }
  claim if is_finished(filled) { io.save called or io.save_new called }

  if refusal(filled) is some(reason) { fail reason }
  state = starting_state(filled)
  if may_replace { io.save(file, state) } else { io.save_new(file, state) }
}

pub spec fn is_finished(filled: Form) -> Bool {
  filled.conflicts().is_empty() and every field: Field {
    filled.value(field) is not none
      or (filled.value(:wind_speed) == 0 and (field == :wind_direction or field == :wind_angle))
      or (field is :temperature | :isa_deviation | :indicated_airspeed
        and filled.typed(:temperature) is none
        and filled.typed(:isa_deviation) is none
        and filled.typed(:indicated_airspeed) is none)
  }
}

fn starting_state(filled: Form) -> Text {
  claim describes(result, filled)

  state = StartingState {
    distance_nm: number<Hundredths>(filled, :distance),
    height_ft: number<Whole>(filled, :height),
    descent_angle_deg: number<Hundredths>(filled, :descent_angle),
    time_to_runway_s: number<Tenths>(filled, :time),
    ground_speed_kt: number<Tenths>(filled, :ground_speed),
    descent_rate_fpm: number<Whole>(filled, :descent_rate),
    runway_elevation_ft: number<Whole>(filled, :elevation),
    altitude_ft: number<Whole>(filled, :altitude),
    temperature_c: number_or_absent(filled, :temperature),
    isa_deviation_c: number_or_absent(filled, :isa_deviation),
    indicated_airspeed_kt: number_or_absent(filled, :indicated_airspeed),
    true_airspeed_kt: number<Tenths>(filled, :airspeed),
    runway_heading_deg: number<Tenths>(filled, :runway_heading),
    wind_direction_deg: number<Tenths>(filled, :wind_direction),
    wind_speed_kt: number<Tenths>(filled, :wind_speed),
    wind_angle_deg: number<Tenths>(filled, :wind_angle),
    headwind_kt: number<Tenths>(filled, :headwind),
    crosswind_kt: number<Tenths>(filled, :crosswind),
    crab_angle_deg: number<Tenths>(filled, :crab_angle),
    aircraft_heading_deg: number<Tenths>(filled, :heading),
    typed: Field.all.filter(field => filled.typed(field) is not none).map(field => key(field)),
  }

  json.pretty(json.encode(state)) + "\n"
}

fn number<D: Decimal>(filled: Form, field: Field) -> D? { D.units(try filled.value(field)) }

fn number_or_absent(filled: Form, field: Field) -> Tenths?? {
  if number<Tenths>(filled, field) is some(tenths) { some(some(tenths)) } else { none }
}

// Whether the text may be saved for this form.
pub spec fn is_export_of(contents: [u8], filled: Form) -> Bool {
  is_finished(filled) and describes(contents, filled)
}

// Whether a JSON reader finds the form's values in this text, and the names of its entries.
spec fn describes(contents: [u8], filled: Form) -> Bool {
  any state: StartingState { json.means(contents, state) and state.is_of(filled) }
}

spec fn StartingState.is_of(self, filled: Form) -> Bool {
  (every field: Field { @has_value_of(filled, field) })
    and @typed
      == Field.all.filter(field => filled.typed(field) is not none).map(field => key(field))
}

spec fn StartingState.has_value_of(self, filled: Form, field: Field) -> Bool {
  (steps, places) = (filled.value(field), field.scale.places)
  match field {
    :distance => is_exactly(@distance_nm, steps, places)
    :height => is_exactly(@height_ft, steps, places)
    :descent_angle => is_exactly(@descent_angle_deg, steps, places)
    :time => is_exactly(@time_to_runway_s, steps, places)
    :ground_speed => is_exactly(@ground_speed_kt, steps, places)
    :descent_rate => is_exactly(@descent_rate_fpm, steps, places)
    :elevation => is_exactly(@runway_elevation_ft, steps, places)
    :altitude => is_exactly(@altitude_ft, steps, places)
    :temperature => is_exactly_or_absent(@temperature_c, steps, places)
    :isa_deviation => is_exactly_or_absent(@isa_deviation_c, steps, places)
    :indicated_airspeed => is_exactly_or_absent(@indicated_airspeed_kt, steps, places)
    :airspeed => is_exactly(@true_airspeed_kt, steps, places)
    :runway_heading => is_exactly(@runway_heading_deg, steps, places)
    :wind_direction => is_exactly(@wind_direction_deg, steps, places)
    :wind_speed => is_exactly(@wind_speed_kt, steps, places)
    :wind_angle => is_exactly(@wind_angle_deg, steps, places)
    :headwind => is_exactly(@headwind_kt, steps, places)
    :crosswind => is_exactly(@crosswind_kt, steps, places)
    :crab_angle => is_exactly(@crab_angle_deg, steps, places)
    :heading => is_exactly(@aircraft_heading_deg, steps, places)
  }
}

spec fn is_exactly<D: Decimal>(written: D?, steps: Int?, places: Int) -> Bool {
  written?.units == steps and D.places == places
}

// The name is there just if the field has a value, so it's never null.
spec fn is_exactly_or_absent(member: Tenths??, steps: Int?, places: Int) -> Bool {
  written = member else return steps is none
  steps is not none and is_exactly(written, steps, places)
}

// Each field's name in a StartingState.
pub table key(field: Field) -> Text {
  :distance           => "distance_nm"
  :height             => "height_ft"
  :descent_angle      => "descent_angle_deg"
  :time               => "time_to_runway_s"
  :ground_speed       => "ground_speed_kt"
  :descent_rate       => "descent_rate_fpm"
  :elevation          => "runway_elevation_ft"
  :altitude           => "altitude_ft"
  :temperature        => "temperature_c"
  :isa_deviation      => "isa_deviation_c"
  :indicated_airspeed => "indicated_airspeed_kt"
  :airspeed           => "true_airspeed_kt"
  :runway_heading     => "runway_heading_deg"
  :wind_direction     => "wind_direction_deg"
  :wind_speed         => "wind_speed_kt"
  :wind_angle         => "wind_angle_deg"
  :headwind           => "headwind_kt"
  :crosswind          => "crosswind_kt"
  :crab_angle         => "crab_angle_deg"
  :heading            => "aircraft_heading_deg"
}
