test "a value is read exactly, in steps of its last place" {
  expect Field.distance.parse("5") == 500
  expect Field.distance.parse(".5") == 50
  expect Field.distance.parse(" +4.070 ") == 407
  expect Field.height.parse("1500.") == 1500
  expect Field.elevation.parse("-11") == -11
}

test "a time can be typed in minutes and seconds" {
  expect Field.time.parse("2:30") == 1500
  expect Field.time.parse("0:05.5") == 55
  expect Field.time.parse(
    each("2:60", "2:5", ":30", "2:", "1.5:00", "-1:30", "1:02:03")
  ) fails :not_a_number
  expect Field.distance.parse("2:30") fails :not_a_number
}

test "a value is refused, and not rounded, if it has too many places" {
  expect Field.descent_angle.parse("3.125") fails :too_many_places
  expect Field.height.parse("1500.5") fails :too_many_places
}

test "only a plain number is accepted" {
  typed = each("", "-", ".", "1,500", "1e3", "5nm", "--5", "+-5", "1.2.3", "1 500", "nan", "1.é")
  expect Field.altitude.parse(typed) fails :not_a_number
}

test "a value has to be in the field's range" {
  expect Field.distance.parse(each("0", "-1", "1000000", "9".repeat(40))) fails :out_of_range
  expect Field.descent_angle.parse("90") fails :out_of_range
  expect Field.time.parse("99999999999999999:00") fails :out_of_range
}

test "what's shown reads back as the same value" (field: Field, seed: u32) {
  (low, high) = (field.scale.low, field.scale.high)
  for steps in [low, high, low + Int(seed) % (high - low + 1)] {
    expect field.parse(field.number(steps)) == steps
  }
}

test "no text makes the reader panic" (field: Field, typed: Text) {
  _ = field.parse(typed) catch _ { 0 }
}
