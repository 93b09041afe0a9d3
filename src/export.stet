// Writes a finished setup as a simulator's starting state. No other module can reach a file.
import io
import json
import ./fields { Field }
import ./form { Form }

pub type Refusal = conflict | incomplete(missing: List<Field>)

// A calm has no direction, so it's complete without one.
pub fn is_needed(filled: Form, field: Field) -> Bool {
  not (field is :wind_direction | :wind_angle and filled.value(:wind_speed) == 0)
}

pub fn refusal(filled: Form) -> Refusal? {
  if not filled.conflicts().is_empty() { return :conflict }
  missing = Field.all.filter(field => is_needed(filled, field) and filled.value(field) is none)
  if missing.is_empty() { none } else { :incomplete(missing) }
}

// Fails with a Refusal or an io.Error, whose reason is :exists if `may_replace` is needed.
pub fn save(filled: Form, file: Path, may_replace: Bool) {
  claim before io.save(_, _) { is_finished(filled) and may_replace }
  claim before io.save_new(_, _) { is_finished(filled) }
  claim if not filled.is_consistent() { io.save never called and io.save_new never called }
  claim never uses files except [io.save, io.save_new]
  claim if succeeds { io.save returned _ or io.save_new returned _ }
  claim if is_finished(filled) { io.save called or io.save_new called }

  if refusal(filled) is some(reason) { fail reason }
  state = starting_state(filled)
  if may_replace { io.save(file, state) } else { io.save_new(file, state) }
}

spec fn is_finished(filled: Form) -> Bool {
  filled.conflicts().is_empty() and every field: Field {
    filled.value(field) is not none
      or (filled.value(:wind_speed) == 0 and (field == :wind_direction or field == :wind_angle))
  }
}

fn starting_state(filled: Form) -> Text {
  var state = json.object()
  for field in Field.all {
    state = match filled.value(field) {
      some(steps) => state.decimal(key(field), steps, field.scale.places)
      none => state.raw(key(field), "null")
    }
  }

  typed = Field.all.filter(field => filled.typed(field) is not none)
  "{json.pretty(state.texts("typed", typed.map(field => key(field))).finish())}\n"
}

// Simulators read these names, so they're spelled out and don't follow the code's.
table key(field: Field) -> Text {
  :distance       => "distance_nm"
  :height         => "height_ft"
  :descent_angle  => "descent_angle_deg"
  :time           => "time_to_runway_s"
  :ground_speed   => "ground_speed_kt"
  :descent_rate   => "descent_rate_fpm"
  :elevation      => "runway_elevation_ft"
  :altitude       => "altitude_ft"
  :airspeed       => "true_airspeed_kt"
  :runway_heading => "runway_heading_deg"
  :wind_direction => "wind_direction_deg"
  :wind_speed     => "wind_speed_kt"
  :wind_angle     => "wind_angle_deg"
  :headwind       => "headwind_kt"
  :crosswind      => "crosswind_kt"
  :crab_angle     => "crab_angle_deg"
  :heading        => "aircraft_heading_deg"
}
