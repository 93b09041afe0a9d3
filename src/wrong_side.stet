// A crosswind comes from the side of the nose that the wind is on. The rules check that once
// there's a runway heading, and until then this checks the wind direction, the heading and the
// crosswind.
//
// It isn't a rule, since the three can disagree by themselves and yet fit, where other entries show
// that the wind was only rounded to the nose. As a rule, it would change which of those are exact.
part of solver

const half_turn = 180 * Field.heading.scale.steps_per_unit

// Returns a conflict of just those three entries, if they disagree by themselves.
fn wrong_side(entries: [Entry]) -> Clash? {
  claim if result is some(clash) { are_entries(clash.sources(), entries) }

  direction = try entries.first_where(entry => entry.field is :wind_direction)
  heading = try entries.first_where(entry => entry.field is :heading)
  crosswind = try entries.first_where(entry => entry.field is :crosswind)
  off_nose = (direction.steps - heading.steps).floor_mod(2 * half_turn)
  side = if off_nose == 0 { 0 } else { (half_turn - off_nose).sign() }
  if crosswind.steps == 0 or crosswind.steps.sign() == side { return none }
  :no_value(:runway_heading, fields_of([direction, heading, crosswind]))
}
