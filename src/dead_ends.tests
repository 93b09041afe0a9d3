import ./samples { random_flight, shuffled_fields, slipped_entries }

test "entries are hopeless just if the full search finds no fit" {
  var rng = random.new(each(0..10)), fitted = 0
  for _ in 0..100 {
    flight = random_flight(edit rng, has_air: true)
    given = shuffled_fields(edit rng, has_air: true)
    count = 6 + rng.below(13)
    entries = slipped_entries(edit rng, flight, given[..count], one_in: 8, max_steps: 2)
    in_full = fit_in_order(Derivation.new(), entries, candidates: entries)
    expect is_hopeless(entries) == (in_full is :blames(_))
    if in_full is :fits(_) { fitted += 1 }
  }

  expect 10 < fitted < 90
}
