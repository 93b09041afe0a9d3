import random
import system { FakeDisk }
import ./samples {
  exact_fields, form_from_entries, form_from_flight, form_from_text, random_flight, setup_fields,
  shuffled_fields, slipped_entries,
}

with Fs, Disk, FileInfo, FileControl = FakeDisk.new()

const calm: List<(Field, Str)> = [
  (:distance, "5"),
  (:descent_angle, "3"),
  (:elevation, "-11"),
  (:airspeed, "140"),
  (:runway_heading, "240"),
  (:wind_speed, "0"),
]

fn exported(filled: Form) -> Text {
  save(filled, "out.json", may_replace: true)
  io.read_text("out.json")
}

test "the file has every field, and says which were typed" {
  expect exported(form_from_text(calm + [(:wind_direction, "210"), (:wind_speed, "20")])) == """
    \{
      "distance_nm": 5.00,
      "height_ft": 1592,
      "descent_angle_deg": 3.00,
      "time_to_runway_s": 147.2,
      "ground_speed_kt": 122.3,
      "descent_rate_fpm": 649,
      "runway_elevation_ft": -11,
      "altitude_ft": 1581,
      "true_airspeed_kt": 140.0,
      "runway_heading_deg": 240.0,
      "wind_direction_deg": 210.0,
      "wind_speed_kt": 20.0,
      "wind_angle_deg": -30.0,
      "headwind_kt": 17.3,
      "crosswind_kt": -10.0,
      "crab_angle_deg": -4.1,
      "aircraft_heading_deg": 235.9,
      "typed": [
        "distance_nm",
        "descent_angle_deg",
        "runway_elevation_ft",
        "true_airspeed_kt",
        "runway_heading_deg",
        "wind_direction_deg",
        "wind_speed_kt"
      ]
    }

    """
}

test "a suggested value is exported as it was typed, with the results of the unrounded one" {
  file = exported(form_from_text([
    (:wind_speed, "10"),
    (:crosswind, "5"),
    (:headwind, "8.7"),
    (:runway_heading, "240"),
    (:airspeed, "140"),
    (:distance, "5"),
    (:descent_angle, "3"),
    (:elevation, "400"),
  ]))
  expect file.contains(`"headwind_kt": 8.7,`) and file.contains(`"ground_speed_kt": 131.3,`)
  expect file.contains(`"wind_direction_deg": 270.0,`)
}

test "a calm is exported with no direction" {
  expect exported(form_from_text(calm)).contains(`"wind_direction_deg": null`)
}

test "once one of the air's fields is typed, all three are needed" {
  typed = each(air_fields)
  expect refusal(Form.new()) == :incomplete(setup_fields(has_air: false))
  expect refusal(form_from_text([(typed, "10")]))
    == :incomplete(Field.all.filter(field => field != typed))
}

test "the air's fields come after the altitude, and are listed in the form's order" {
  file = exported(
    form_from_text(
      [(Field.indicated_airspeed, "136.8"), (:isa_deviation, "0"), (:temperature, "15")] + calm
    )
  )
  expect file.contains("""
      "altitude_ft": 1581,
      "temperature_c": 15.0,
      "isa_deviation_c": 0.0,
      "indicated_airspeed_kt": 136.8,
      "true_airspeed_kt": 140.0,
    """)
  expect file.contains("""
        "runway_elevation_ft",
        "temperature_c",
        "isa_deviation_c",
        "indicated_airspeed_kt",
        "true_airspeed_kt",
    """)
}

test "a contradictory or incomplete setup leaves the file alone" {
  before = exported(form_from_text(calm))
  expect exported(form_from_text(calm + [(:height, "2000")])) fails Refusal.conflict
  expect exported(form_from_text(calm[..2] + calm[3..])) fails Refusal.incomplete([
    :elevation,
    :altitude,
  ])
  expect exported(form_from_text(calm + [(:wind_speed, "0.1")])) fails Refusal.incomplete(_)
  expect io.read_text("out.json") == before
}

test "a form whose every field is typed is refused if any one of them is wrong" {
  has_air = each(false, true)
  var rng = random.new(7)
  flight = samples.Flight { ..random_flight(edit rng, has_air), wind_knots: 12.0 }
  var filled = form_from_flight(flight, setup_fields(has_air))
  expect refusal(filled) is none

  field = each(setup_fields(has_air))
  steps = filled.typed(field) else panic("it was typed")
  filled.enter(field, if steps > 200 { steps * 9 / 10 - 30 } else { steps + 100 })
  expect refusal(filled) == :conflict
}

test "the file describes the flight that the entries came from" (seed: u64) {
  has_air = each(false, true)
  var rng = random.new(seed)
  flight = random_flight(edit rng, has_air)
  order = shuffled_fields(edit rng, has_air)
  extra = copy order.filter(field => not exact_fields(has_air).has(field))[..rng.below(4)]
  state = json.parse(exported(form_from_flight(flight, exact_fields(has_air) + extra)))
  for field in setup_fields(has_air) {
    expect field.steps_between(state.at(key(field)).float(), flight.amount(field)) < 0.501
  }
}

// Whether `error` can be zero when each of these fields is moved by up to half a step.
fn can_hold(state: json.Doc, linked: [Field], error: fn([F64]) -> F64) -> Bool {
  var low = F64.infinity(), high = -F64.infinity()
  for corner in 0..Int(3).pow(linked.size) {
    amounts = List.filled_by(linked.size, at => {
      shift = F64(corner / Int(3).pow(at) % 3 - 1) * 0.52 * linked[at].amount(1)
      (state.at(key(linked[at])).as_float() else 0.0) + shift  // A calm's direction can be any.
    })

    low = low.min_ignoring_nan(error(amounts))
    high = high.max_ignoring_nan(error(amounts))
  }

  low <= 0.0 <= high
}

fn sine(degrees: F64) -> F64 { degrees.to_radians().sin() }

fn cosine(degrees: F64) -> F64 { degrees.to_radians().cos() }

// Checks the file's own numbers against a textbook's equations.
fn expect_flyable(file: Str) {
  state = json.parse(file)
  expect can_hold(
    state,
    [:distance, :height, :descent_angle],
    v => v[1] * cosine(v[2]) - v[0] * 6076.1155 * sine(v[2]),
  )
  expect can_hold(state, [:distance, :ground_speed, :time], v => v[0] * 3600.0 - v[1] * v[2])
  expect can_hold(state, [:height, :descent_rate, :time], v => v[0] * 60.0 - v[1] * v[2])
  expect can_hold(state, [:altitude, :elevation, :height], v => v[0] - v[1] - v[2])
  expect can_hold(state, [:headwind, :wind_speed, :wind_angle], v => v[0] - v[1] * cosine(v[2]))
  expect can_hold(state, [:crosswind, :wind_speed, :wind_angle], v => v[0] - v[1] * sine(v[2]))
  expect can_hold(state, [:crosswind, :airspeed, :crab_angle], v => v[0] - v[1] * sine(v[2]))
  expect can_hold(
    state,
    [:ground_speed, :headwind, :airspeed, :crab_angle],
    v => v[0] + v[1] - v[2] * cosine(v[3]),
  )
  expect can_hold(
    state,
    [:heading, :runway_heading, :crab_angle],
    v => sine((v[0] - v[1] - v[2]) / 2.0),
  )
  if state.at("wind_speed_kt").float() > 0.0 {
    expect can_hold(
      state,
      [:wind_direction, :runway_heading, :wind_angle],
      v => sine((v[0] - v[1] - v[2]) / 2.0),
    )
  }

  if air_fields.any(field => file.contains(key(field))) { expect_same_air(state) }
}

fn expect_same_air(state: json.Doc) {
  expect air_fields.all(field => state.at(key(field)).as_float() is not none)
  for field in [Field.elevation, :altitude] { expect -2000 <= state.at(key(field)).int() <= 36_000 }
  expect can_hold(
    state,
    [:isa_deviation, :temperature, :elevation],
    v => v[0] - (v[1] - (15.0 - 0.0019812 * v[2])),
  )
  expect can_hold(state, [:indicated_airspeed, :airspeed, :altitude, :isa_deviation], v => {
    standard = 288.15 - 0.0019812 * v[2]
    v[0] - v[1] * ((standard / 288.15).pow(5.25588) * 288.15 / (standard + v[3])).sqrt()
  })
}

// Values that are only a little wrong are the likeliest to slip through.
test "whatever is exported can be flown, even if entries were nearly right" {
  has_air = each(false, true)
  var rng = random.new(each(0..10)), saved = 0, refused = 0
  for _ in 0..200 {
    flight = random_flight(edit rng, has_air)
    given = shuffled_fields(edit rng, has_air)
    count = 8 + Int(has_air) + rng.below(4)
    entries = slipped_entries(edit rng, flight, given[..count], one_in: 3, max_steps: 10)
    filled = form_from_entries(entries)
    if refusal(filled) is :conflict { refused += 1 }
    if refusal(filled) is not none { continue }
    expect_flyable(exported(filled))
    saved += 1
  }

  expect saved > 0 and refused > 0
}

fn reopened(contents: Str) -> Lesson {
  io.save("in.json", contents)
  open("in.json") else panic("it was just saved")
}

test "any exported setup reopens with the same entries, and exports the same file" {
  has_air = each(false, true)
  var rng = random.new(each(0..10)), saved = 0
  for _ in 0..50 {
    filled = if rng.below(2) == 0 {
      samples.random_setup(edit rng, has_air)
    } else {
      given = shuffled_fields(edit rng, has_air)
      form_from_flight(random_flight(edit rng, has_air), given[..10 + rng.below(given.size - 9)])
    }

    if refusal(filled) is not none { continue }
    file = exported(filled)
    lesson = reopened(file)
    expect Field.all.all(field => lesson.form.typed(field) == filled.typed(field))
    expect lesson.differing.is_empty() and exported(lesson.form) == file
    saved += 1
  }

  expect saved > 20
}

fn with_only(field: Field, value: Str) -> Text {
  `{"` + key(field) + `": ` + value + `, "typed": ["` + key(field) + `"]}`
}

test "an entry can be at either end of its field's range, and no further" {
  field = each(Field.all)
  (steps, outward) = each((field.scale.low, -1), (field.scale.high, 1))
  expect reopened(with_only(field, field.number(steps))).form.entries == [Entry { field, steps }]
  expect reopened(with_only(field, field.number(steps + outward))) fails Flaw.bad_value(_)
}

test "an entry is read exactly, however its number is written" {
  number = each("5.1", "5.10", "5.1000000000000000000000", "51e-1", "0.51E1")
  expect reopened(with_only(:distance, number)).form.typed(:distance) == 510
}

test "an entry that couldn't be typed is refused, and never rounded" {
  value =
    each("5.001", "5.1000000000000000000001", "1e400", `"5"`, `"5.0000000000000000"`, "true", "[5]")
  expect reopened(with_only(:distance, value)) fails Flaw.bad_value(:distance)
}

test "a file needs to be one object, with a list of fields that have values" {
  expect reopened(each("", `{"typed": []} {}`, `{"typed": [], "typed": []}`)) fails Flaw.not_json(_)
  expect reopened(
    each("5", `[{"typed": []}]`, `{"typed": null}`, `{"typed": "distance_nm"}`)
  ) fails Flaw.no_typed_list
  expect reopened(`{"typed": [7]}`) fails Flaw.unknown("7")
  expect reopened(`{"typed": ["typed"]}`) fails Flaw.unknown(`"typed"`)
  expect reopened(`{"height_ft": 9, "typed": ["height_ft", "height_ft"]}`) fails Flaw.repeated(
    :height
  )
  expect reopened(each(with_only(:height, "null"), `{"typed": ["height_ft"]}`)) fails Flaw.no_value(
    :height
  )
}

test "a byte-order mark, unknown names and the order of the typed list make no difference" {
  lesson = reopened(
    "\u{feff}"
      + `{"typed": ["height_ft", "runway_heading_deg"], "flaps": [1], `
      + `"height_ft": 9, "runway_heading_deg": 0}`
  )
  other = reopened(
    `{"height_ft": 9, "runway_heading_deg": 0, "typed": ["runway_heading_deg", "height_ft"]}`
  )
  expect lesson.form.entries == other.form.entries and lesson.differing.is_empty()
  expect lesson.form.typed(:runway_heading) == 0
}

test "a value that the entries don't give is never shown, and is reported" {
  file = exported(form_from_text(calm))
  (field, before, after) = each(
    (Field.height, "1592", each("2000", "1592.5", "null", `"high"`)),
    (Field.wind_direction, `"wind_direction_deg": null`, `"wind_direction_deg": 90`),
    (Field.wind_angle, `"wind_angle_deg": null`, `"wind_angle_deg": "none"`),
  )
  lesson = reopened(file.replace(before, after))
  expect lesson.differing == [field] and exported(lesson.form) == file
}

test "entries that conflict are opened as they are, and can't be exported" {
  file = exported(form_from_text(calm + [(:height, "1592")])).replace("1592", "2000")
  lesson = reopened(file)
  expect lesson.form.typed(:height) == 2000 and lesson.form.typed(:distance) == 500
  expect exported(lesson.form) fails Refusal.conflict
}

// An earlier version wrote this, when a typed calm could count as rounded.
const turned_by_a_calm = `{"distance_nm": 18.62, "height_ft": 5929, "descent_angle_deg": 3.00, `
  + `"time_to_runway_s": 2670.6, "ground_speed_kt": 25.1, "descent_rate_fpm": 133, `
  + `"runway_elevation_ft": 400, "altitude_ft": 6329, "true_airspeed_kt": 25.1, `
  + `"runway_heading_deg": 240.0, "wind_direction_deg": 150.0, "wind_speed_kt": 0.0, `
  + `"wind_angle_deg": -90.0, "headwind_kt": 0.0, "crosswind_kt": 0.0, "crab_angle_deg": -0.1, `
  + `"aircraft_heading_deg": 239.9, "typed": ["distance_nm", "descent_angle_deg", `
  + `"time_to_runway_s", "runway_elevation_ft", "true_airspeed_kt", "runway_heading_deg", `
  + `"wind_speed_kt", "wind_angle_deg"]}`

test "an old lesson whose calm turned the nose opens with that calm exact" {
  lesson = reopened(turned_by_a_calm)
  expect lesson.form.entries.size == 8 and refusal(lesson.form) is none
  expect lesson.form.value(:crab_angle) == 0 and lesson.differing == [:crab_angle, :heading]
}

test "a file that isn't there is no lesson, and one that can't be read is refused" {
  io.save("in.json", with_only(:height, "9"))
  expect open("new.json") is none and open("in.json/new.json") is none

  io.make_folders("folder")
  expect open("folder") fails Flaw.unreadable(_)
  expect open("/dev/null") fails Flaw.unreadable(_)

  Fs.denied.push("in.json")
  expect open("in.json") fails Flaw.unreadable(_)
}

test "no damage to a file makes opening it panic" (changes: [(u16, u8); 2]) {
  var contents = exported(form_from_text(calm)).into_bytes()
  for (at, byte) in changes { contents[at % contents.size] = byte }
  _ = read_lesson(contents) catch _ {}
}
