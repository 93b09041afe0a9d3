import random
import ./samples { random_flight, shuffled_fields, slipped_entries }

// Returns the entries that the solver takes as rounded, or none if they conflict.
fn taken_as_rounded(typed: [(Field, Str)]) -> List<Field>? {
  solution = solve(typed.map(((field, text)) => Entry { field, steps: field.parse(text) }))
  if not solution.conflicts.is_empty() { return none }
  typed.map(entry => entry.0).filter(field => solution.derived.has(field))
}

test "an exact tie can be rounded either way, and a little more only one way" {
  // This is 1,000.5 ft.
  tie: List<(Field, Str)> = [(:time, "90"), (:descent_rate, "667")]
  expect taken_as_rounded(tie + [(:height, each("1000", "1001"))]) == [:height]

  // This is 1,026.502 ft, so with 1,026 ft it's another entry that was rounded.
  past: List<(Field, Str)> = [(:time, "80.3"), (:descent_rate, "767")]
  expect taken_as_rounded(past + [(:height, "1027")]) == [:height]
  expect taken_as_rounded(past + [(:height, "1026")]) == [:descent_rate]
}

test "entries are hopeless just if the full search finds no fit" {
  var rng = random.new(each(0..10)), fitted = 0
  for _ in 0..100 {
    flight = random_flight(edit rng, has_air: true)
    given = shuffled_fields(edit rng, has_air: true)
    count = 6 + rng.below(13)
    entries = slipped_entries(edit rng, flight, given[..count], one_in: 8, max_steps: 2)
    in_full = fit_in_order(Derivation.new(), entries, candidates: entries)
    expect is_hopeless(entries) == (in_full is :blames(_))
    if in_full is :fits(_) { fitted += 1 }
  }

  expect 10 < fitted < 90
}
