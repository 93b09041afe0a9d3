// Whether entries conflict, and what's still derived if they do. Each part has its own tests.
import ./form { Form }
import ./form_checks { conflicting, shown }
import ./samples { form_from_text, shuffled_fields, triangle_fields }

test "nothing is derived from an entry that's in a conflict" {
  filled = form_from_text([
    (:elevation, "400"),
    (:distance, "5"),
    (:descent_angle, "3"),
    (:height, "2000"),
  ])
  expect filled.cell(:altitude) is :undetermined
}

test "the entries outside a conflict still give their results" {
  filled =
    form_from_text([(:elevation, "900"), (:altitude, "500"), (:distance, "5"), (:time, "120")])
  expect conflicting(filled) == [[:elevation, :altitude]]
  expect shown(filled, :ground_speed) == "150.0"
}

test "two separate conflicts are both found" {
  filled = form_from_text([
    (:elevation, "900"),
    (:altitude, "500"),
    (:distance, "5"),
    (:time, "120"),
    (:ground_speed, "99"),
  ])
  expect conflicting(filled) == [[:elevation, :altitude], [:distance, :time, :ground_speed]]
}

test "speeds and angles that no wind can give are a conflict, in any order" {
  (typed, blamed) = each<(List<(Field, Str)>, List<Field>)>(
    // A wind from ahead can't add to the ground speed.
    (
      [(:ground_speed, "100"), (:airspeed, "80"), (:wind_angle, "20")],
      [:ground_speed, :airspeed, :wind_angle],
    ),
    // A wind straight on the nose can't be the reason for a crab angle, at any ground speed.
    (
      [(:ground_speed, "100"), (:wind_angle, "10"), (:crab_angle, "10")],
      [:wind_angle, :crab_angle],
    ),
  )
  var entries = copy typed, rng = random.new(each(0..12))
  rng.shuffle(edit entries)
  expect conflicting(form_from_text(entries)) == [blamed]
}

test "two entries that no third could reconcile are a conflict, and a third isn't blamed" {
  pair = each<List<(Field, Str)>>(
    [(:airspeed, "140"), (:headwind, "150")],
    // The aircraft would have to fly backward.
    [(:ground_speed, "20"), (:headwind, "-30")],
    // The nose has to turn toward the wind, and not past it.
    [(:wind_angle, "-30"), (:crab_angle, "5")],
    [(:wind_angle, "3"), (:crab_angle, "5")],
  )
  fields = pair.map(entry => entry.0)
  expect conflicting(form_from_text(pair)) == [fields]

  third: List<(Field, Str)> = [(if fields.has(:headwind) { :crosswind } else { :airspeed }, "90")]
  expect conflicting(form_from_text(third + pair)) == [fields]
}

// Whether more entries can fill in the wind triangle without a conflict. The largest that it tries
// is above any wind that the test's values give.
fn can_finish_triangle(filled: Form) -> Bool {
  if not filled.conflicts().is_empty() { return false }
  missing = triangle_fields.filter(field => filled.value(field) is none)
  for field in missing {
    values: List<Int> = if filled.suggestion(field) is some((low, high)) {
      [low, high]
    } else {
      [0, 50, 1000, 10_000]
    }

    for steps in values.filter(steps => field.allows(steps)) {
      var next = copy filled
      next.enter(field, steps)
      if can_finish_triangle(next) { return true }
    }
  }

  missing.is_empty()
}

test "speeds and angles that show no conflict can always be finished" {
  var rng = random.new(each(0..10))
  for _ in 0..200 {
    var filled = Form.new()
    for field in shuffled_fields(edit rng).filter(field => triangle_fields.has(field))[..3] {
      values =
        [0, 100, 300, 900, 1500, 1800, -100, -300, -900, -1500].filter(steps => field.allows(steps))
      filled.enter(field, values[rng.below(values.size)])
      if filled.conflicts().is_empty() { expect can_finish_triangle(filled) }
    }
  }
}
