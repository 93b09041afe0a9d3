test "a value is read exactly, in steps of its last place" {
  expect Field.distance.parse("5") == 500
  expect Field.distance.parse(".5") == 50
  expect Field.distance.parse(" +4.070 ") == 407
  expect Field.height.parse("1500.") == 1500
  expect Field.elevation.parse("-11") == -11
}

test "a time can be typed in minutes and seconds" {
  expect Field.time.parse("2:30") == 1500
  expect Field.time.parse("0:05.5") == 55
  expect Field.time.parse(
    each("2:60", "2:5", ":30", "2:", "1.5:00", "-1:30", "1:02:03")
  ) fails :not_a_number
  expect Field.distance.parse("2:30") fails :not_a_number
}

test "a value is refused, and not rounded, if it has too many places" {
  expect Field.descent_angle.parse("3.125") fails :too_many_places
  expect Field.height.parse("1500.5") fails :too_many_places
}

test "only a plain number is accepted" {
  typed = each("", "-", ".", "1,500", "1e3", "5nm", "--5", "+-5", "1.2.3", "1 500", "nan", "1.é")
  expect Field.altitude.parse(typed) fails :not_a_number
}

test "a value has to be in the field's range" {
  expect Field.distance.parse(each("0", "-1", "1000000", "9".repeat(40))) fails :out_of_range
  expect Field.descent_angle.parse("90") fails :out_of_range
  expect Field.time.parse("99999999999999999:00") fails :out_of_range
}

test "each field's range is the one in README.md" {
  field = each(Field.all)
  expect "{field.number(field.scale.low)} to {field.with_unit(field.scale.high)}" == match field {
    :distance => "0.01 to 999999.99 NM"
    :height => "1 to 999999 ft"
    :descent_angle => "0.01 to 89.99°"
    :time => "0.1 to 999999.9 s"
    :ground_speed | :indicated_airspeed | :airspeed => "0.1 to 999999.9 kt"
    :descent_rate => "1 to 999999 ft/min"
    :elevation | :altitude => "-999999 to 999999 ft"
    :temperature | :isa_deviation => "-80.0 to 60.0°C"
    :runway_heading | :wind_direction | :heading => "0.0 to 360.0°"
    :wind_speed => "0.0 to 999999.9 kt"
    :wind_angle => "-180.0 to 180.0°"
    :headwind | :crosswind => "-999999.9 to 999999.9 kt"
    :crab_angle => "-89.9 to 89.9°"
  }
}

// The solver's claims are in terms of `round` and `steps_between`, so these two tests back them up.
test "an amount is rounded to the nearest step, unless that's out of range" {
  field = each(Field.all)
  (low, high) = (field.scale.low, field.scale.high)
  step = field.amount(1)
  for steps in [low + 1, 50, high] {
    expect field.round(field.amount(steps) + each(-0.499, 0.499) * step) == steps
  }

  is_direction = field is :runway_heading | :wind_direction | :wind_angle | :heading
  expect field.round(field.amount(high) + 0.501 * step)
    == if is_direction { some(low + 1) } else { none }
  expect field.round(field.amount(low) - 0.501 * step)
    == if is_direction { some(high - 1) } else { none }
  expect field.round(each(F64.infinity(), F64.infinity() - F64.infinity())) is none
}

test "two amounts are as many steps apart as their values, or fewer around the compass" {
  field = each(Field.all)
  (low, high) = (field.amount(field.scale.low), field.amount(field.scale.high))
  expect (field.steps_between(field.amount(57), field.amount(50)) - 7.0).abs() < 1e-6
  expect (field.steps_between(field.amount(50), field.amount(57)) - 7.0).abs() < 1e-6

  is_direction = field is :runway_heading | :wind_direction | :wind_angle | :heading
  expect (field.steps_between(low, high) == 0.0) == is_direction
}

test "what's shown reads back as the same value" (field: Field, seed: u32) {
  (low, high) = (field.scale.low, field.scale.high)
  for steps in [low, high, low + Int(seed) % (high - low + 1)] {
    expect field.parse(field.number(steps)) == steps
  }
}

test "no text makes the reader panic" (field: Field, typed: Text) {
  _ = field.parse(typed) catch _ { 0 }
}
