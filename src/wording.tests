import random
import ./field_set { FieldSet }
import ./samples {
  copied_entries, form_from_entries, form_from_text, mistype, shuffled_fields, wind_fields,
}
import ./solver { Entry }

test "two amounts that round to the same value are shown with more places" {
  typed = Known { amount: 33.0, sources: FieldSet.only(:wind_speed) }
  sources = FieldSet.only(:headwind).union(FieldSet.only(:crosswind))
  expect conflict(:mismatch(:wind_speed, typed, Known {
    amount: 33.021,
    sources,
    rule: :wind_by_parts,
  })) == "Wind speed can't be both 33.000 kt (typed) and 33.021 kt (from Headwind and Crosswind)."
}

test "entries that don't fit, with no one field to show why, are all named" {
  sources = FieldSet.only(:wind_speed).union(FieldSet.only(:headwind))
  expect conflict(:no_fit(sources)) == "Wind speed and Headwind don't quite agree."
}

test "a typed north is quoted as it was typed, and a derived one as 360" {
  sources = FieldSet.only(:runway_heading).union(FieldSet.only(:crab_angle))
  derived = Known { amount: 0.0, sources, rule: :heading_by_crab }
  typed = Known { amount: 0.0, sources: FieldSet.only(:heading) }
  expect origin(:heading, typed, 0) == "0.0° (typed)"
  expect origin(:heading, derived, 0) == "360.0° (from Runway heading and Crab angle)"
}

test "a few undetermined fields are named, and more are counted" {
  expect undetermined([:height]) == "Height is undetermined."
  expect undetermined(Field.all[..3]) == "Distance, Height and Descent angle are undetermined."
  expect undetermined(Field.all[..4]) == "4 fields are undetermined."
}

test "a derived direction is quoted within its field's range, to any number of places" {
  field = each(Field.runway_heading, :wind_direction, :wind_angle, :heading)
  rule = Rule.all.first_where(each_rule => each_rule.target == field)
  amount = each(-0.021, 0.045, 12.34, 179.99, 180.02) + each(-360.0, 0.0, 360.0)
  sentence = origin(field, Known { amount, sources: FieldSet.only(:headwind), rule }, each(0, 2))
  quoted = sentence.cut_text("°").0.to_float() else panic("it starts with a number")
  expect field.amount(field.scale.low) <= quoted <= field.amount(field.scale.high)
  expect field.steps_between(quoted, amount) <= 0.501
}

test "any entry whose release would leave no conflict is marked, named and offered" {
  has_air = each(false, true)
  var rng = random.new(each(0..10))
  for _ in 0..300 {
    var entries = copied_entries(edit rng, has_air)
    mistype(edit rng, edit entries)
    filled = form_from_entries(entries)
    if filled.conflicts().is_empty() { continue }
    offers = filled.offers()
    for typed in entries {
      if not form_from_entries(entries.filter(other => other != typed)).conflicts().is_empty() {
        continue
      }

      expect filled.is_in_conflict(typed.field)
      expect filled.conflicts().any(clash => conflict(clash).contains(typed.field.label))
      expect offers.any(offered => offered.entry == typed and offered.conflicts_left == 0)
    }
  }
}

// A field's two possible amounts are closest in the lightest winds.
test "a suggestion gives each possible value once, and each can be typed" {
  var rng = random.new(each(0..10))
  for _ in 0..1000 {
    given = shuffled_fields(edit rng).filter(field => wind_fields.has(field))
    filled = form_from_entries(given[..3].map(field => Entry {
      field,
      steps: if field is :airspeed | :ground_speed { 570 + rng.below(3) } else { 1 + rng.below(2) },
    }))

    if not filled.conflicts().is_empty() { continue }
    for field in Field.all {
      (low, high) = filled.suggestion(field) else continue
      words = explanation(filled, field, none).join(" ").words().list().map(word => "{word}")
      suggested = words.filter_map(word => field.parse(word) catch _ { return none })
      expect suggested == Set.of([low, high]).keys()
      expect words.has("either") == (suggested.size == 2)
      for steps in suggested {
        expect form_from_entries(filled.entries + [Entry { field, steps }]).conflicts().is_empty()
      }
    }
  }
}

test "with any entry for the air, a height conflicts just if it's out of range, and gives the range" {
  height = each(Field.altitude, Field.elevation)
  feet = each(-999_999, -2001, -2000, 36_000, 36_001, 200_000, 999_999)
  air = each<List<(Field, Str)>>(
    [(:temperature, "-10")],
    [(:isa_deviation, "0")],
    [(:indicated_airspeed, "140")],
    [(:isa_deviation, "0"), (each(Field.indicated_airspeed, :airspeed), "140")],
  )
  var entries = form_from_text(air).entries + [Entry { field: height, steps: feet }]
  if each(false, true) { entries.reverse() }

  filled = form_from_entries(entries)
  expect filled.conflicts().size == Int(feet < -2000 or feet > 36_000)
  for clash in filled.conflicts() {
    expect clash.sources().list()
      == [height, entries.filter(entry => air_fields.has(entry.field))[0].field]
    expect conflict(clash).ends_with("it has to be from -2000 to 36000 ft.")
  }
}

fn conflicts_of(entries: [(Field, Str)]) -> List<Text> {
  form_from_text(entries).conflicts().map(clash => conflict(clash))
}

test "a derived height has to be in that range too, as it's shown" {
  limit = "but with Temperature it has to be from -2000 to 36000 ft."
  expect conflicts_of([(:temperature, "0"), (:altitude, "0"), (:height, "2001")])
    == ["Runway elevation would be -2001 ft (from Height and Altitude), {limit}"]

  // The height is 1592.2 ft.
  glide: List<(Field, Str)> = [(:temperature, "0"), (:distance, "5"), (:descent_angle, "3")]
  expect conflicts_of(glide + [(:elevation, "34408")]).is_empty()
  expect conflicts_of(glide + [(:elevation, "34409")])
    == ["Altitude would be 36001 ft (from Distance, Descent angle and Runway elevation), {limit}"]
}

// Floating-point error puts this tie just under 36000.5 ft, and 36001 agrees with it all the same.
test "an altitude that's half a foot too high is a conflict, however it's typed" {
  tie: List<(Field, Str)> = [(:descent_rate, "1300"), (:time, "1523.1"), (:elevation, "3000")]
  typed = each<List<(Field, Str)>>([], [(:altitude, "36001")])
  expect conflicts_of(tie + typed).is_empty()
  expect conflicts_of(tie + typed + [(:temperature, "0")]) is [sentence]
    and sentence.starts_with("Altitude would be 36000.5 ft")
}
