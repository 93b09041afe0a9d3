fn derive(values: [(Field, F64)]) -> Derivation {
  var derivation = Derivation.new()
  for (field, amount) in values { derivation = derivation.fixing(field, amount) }
  derivation
}

fn Derivation.shown(self, field: Field) -> Text {
  known = @get(field) else return "?"
  field.number(field.round(known.amount) else panic("what's known is in range"))
}

test "distance and angle give the height, and nothing else" {
  derivation = derive([(:distance, 5.0), (:descent_angle, 3.0)])
  expect derivation.shown(:height) == "1592"
  expect Field.all.count(field => derivation.get(field) is not none) == 3
}

test "height and time give the descent rate, and a speed gives the rest of the path" {
  expect derive([(:height, 1500.0), (:time, 120.0)]).shown(:descent_rate) == "750"
  derivation = derive([(:height, 1500.0), (:time, 120.0), (:ground_speed, 150.0)])
  expect derivation.shown(:distance) == "5.00" and derivation.shown(:descent_angle) == "2.83"
}

test "a result names only the entries that it needs" {
  derivation = derive([(:distance, 5.0), (:descent_angle, 3.0), (:ground_speed, 140.0)])
  expect derivation.shown(:descent_rate) == "743"
  expect derivation.get(:descent_rate)?.sources.list() == [:descent_angle, :ground_speed]
}

test "a second value for a field is a clash" {
  expect derive([(:distance, 5.0), (:descent_angle, 3.0), (:height, 2000.0)]) fails :mismatch(
    :height, _, _,
  )
}

test "an aircraft that's at or below the runway is a clash" {
  expect derive([(:elevation, 900.0), (:altitude, each(900.0, 500.0))]) fails :out_of_range(
    :height, _,
  )
}

test "a result that's too large for its field is a clash" {
  expect derive([(:distance, 500.0), (:descent_angle, 89.0)]) fails :out_of_range(:height, _)
}
