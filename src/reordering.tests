import ./form { Form }
import ./form_checks { shown, values_of }
import ./samples { either_headwind, form_from_text, random_setup }

// Returns the form that comes back if only its values are kept, and which of them were typed.
fn Form.without_order(self) -> Form {
  shown = Field.all.filter_map(field => some(Entry { field, steps: try @value(field) }))
  Form.restored(
    shown.filter(entry => @typed(entry.field) is not none),
    shown.filter(entry => @typed(entry.field) is none),
  )
}

fn Form.order(self) -> List<Field> { @entries.map(entry => entry.field) }

test "entries are restored in the order given, if that gives their results" {
  filled = form_from_text([(:descent_angle, "3"), (:height, "1592"), (:distance, "5")])
  expect filled.without_order().order() == [:distance, :height, :descent_angle]
}

test "otherwise they're restored in an order that does" {
  filled = form_from_text(either_headwind + [(:headwind, "8.7")])
  other = form_from_text([(:headwind, "8.7"), (:crosswind, "5"), (:wind_speed, "10")])
  expect shown(filled.without_order(), :wind_angle) == "30.0"
  expect shown(other.without_order(), :wind_angle) == "29.9"
}

// The time and the rate give a height of 565.5 ft, which is shown as 566 but agrees with 565 too.
test "a result near a tie is restored as it was shown, whichever way it went" {
  var entries: List<(Field, Str)> = [
    (:descent_angle, "8.5"),
    (:time, "65"),
    (:descent_rate, "522"),
    (:wind_direction, "90"),
    (:wind_speed, "5"),
    (:wind_angle, "154.2"),
    (:headwind, "-4.5"),
    (:heading, "300"),
  ]
  var rng = random.new(0), heights = Set<Text>()
  for _ in 0..50 {
    rng.shuffle(edit entries)
    filled = form_from_text(entries)
    expect values_of(filled.without_order()) == values_of(filled)
    heights.add(shown(filled, :height))
  }

  expect heights.keys().sorted() == ["565", "566"]
}

test "a result that the entries don't give isn't restored" {
  entries = form_from_text([(:distance, "5"), (:descent_angle, "3")]).entries
  filled = Form.restored(entries, [Entry { field: each(Field.height, :altitude), steps: 2000 }])
  expect filled.entries == entries
  expect shown(filled, :height) == "1592" and shown(filled, :altitude) == "?"
}

test "any setup is restored with the same values" {
  has_air = each(false, true)
  var rng = random.new(each(0..5)), reordered = 0
  for _ in 0..100 {
    filled = random_setup(edit rng, has_air)
    restored = filled.without_order()
    expect values_of(restored) == values_of(filled)
    if not restored.order().map(field => Int(field)).is_sorted() { reordered += 1 }
  }

  expect reordered > 0
}
