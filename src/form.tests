import ./samples { form_with, shown }

fn Form.conflicting(self) -> List<List<Field>> {
  @conflicts().map(conflict => conflict.sources().list())
}

test "clearing an entry clears all that relied on it, and nothing else" {
  var filled = form_with([
    (:distance, "5"),
    (:descent_angle, "3"),
    (:ground_speed, "140"),
    (:elevation, "400"),
  ])
  expect filled.results_of(:distance) == [:height, :time, :altitude]
  expect shown(filled, :altitude) == "1992"

  filled.clear(:distance)
  for field in [Field.distance, :height, :time, :altitude] {
    expect filled.cell(field) is :undetermined
  }

  expect shown(filled, :descent_rate) == "743"
}

test "a result that other entries also give survives a clear" {
  var filled =
    form_with([(:distance, "5"), (:ground_speed, "150"), (:time, "120"), (:height, "1500")])
  filled.clear(:distance)
  expect shown(filled, :descent_angle) == "2.83" and shown(filled, :distance) == "5.00"
  expect filled.cell(:distance) is :derived(derived)
    and derived.sources.list() == [:time, :ground_speed]
}

test "a conflict keeps every typed value, and names just the entries that are in it" {
  filled =
    form_with([(:distance, "5"), (:ground_speed, "140"), (:descent_angle, "3"), (:height, "2000")])
  expect filled.conflicting() == [[:distance, :height, :descent_angle]]
  expect filled.cell(:distance) == :typed(500) and filled.cell(:height) == :typed(2000)
  expect filled.cell(:descent_angle) == :typed(300)
}

test "nothing is derived from an entry that's in a conflict" {
  filled =
    form_with([(:elevation, "400"), (:distance, "5"), (:descent_angle, "3"), (:height, "2000")])
  expect filled.cell(:altitude) is :undetermined
}

test "the entries outside a conflict still give their results" {
  filled = form_with([(:elevation, "900"), (:altitude, "500"), (:distance, "5"), (:time, "120")])
  expect filled.conflicting() == [[:elevation, :altitude]]
  expect shown(filled, :ground_speed) == "150.0"
}

test "two separate conflicts are both found" {
  filled = form_with([
    (:elevation, "900"),
    (:altitude, "500"),
    (:distance, "5"),
    (:time, "120"),
    (:ground_speed, "99"),
  ])
  expect filled.conflicting() == [[:elevation, :altitude], [:distance, :time, :ground_speed]]
}

test "retyping an entry replaces it" {
  filled = form_with([(:distance, "5"), (:descent_angle, "3"), (:distance, "10")])
  expect filled.conflicts().is_empty() and shown(filled, :height) == "3184"
}
