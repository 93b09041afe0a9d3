import ./field_set { FieldSet }

test "two amounts that round to the same value are shown with more places" {
  typed = Known { amount: 33.0, sources: FieldSet.only(:wind_speed) }
  sources = FieldSet.only(:headwind).union(FieldSet.only(:crosswind))
  expect conflict(:mismatch(:wind_speed, typed, Known {
    amount: 33.021,
    sources,
    rule: :wind_by_parts,
  })) == "Wind speed can't be both 33.000 kt (typed) and 33.021 kt (from Headwind and Crosswind)."
}

test "a few undetermined fields are named, and more are counted" {
  expect undetermined([:height]) == "Height is undetermined."
  expect undetermined(Field.all[..3]) == "Distance, Height and Descent angle are undetermined."
  expect undetermined(Field.all[..4]) == "4 fields are undetermined."
}
