import ./form_checks { conflicting }
import ./samples { form_from_text, random_flight, shuffled_fields, slipped_entries, wind_fields }

test "a conflict keeps every typed value, and names just the entries that are in it" {
  filled = form_from_text([
    (:distance, "5"),
    (:ground_speed, "140"),
    (:descent_angle, "3"),
    (:height, "2000"),
  ])
  expect conflicting(filled) == [[:distance, :height, :descent_angle]]
  expect filled.cell(:distance) == :typed(500) and filled.cell(:height) == :typed(2000)
  expect filled.cell(:descent_angle) == :typed(300)
}

test "a conflict is blamed on the entries that cause it, and not on rounded ones" {
  filled = form_from_text([
    (:descent_rate, "743"),
    (:time, "128.6"),
    (:height, "1592"),
    (:wind_speed, "5"),
    (:headwind, "9"),
  ])
  expect conflicting(filled) == [[:wind_speed, :headwind]]
}

test "a conflict names the entries that are at fault, and not others that could be rounded" {
  // The last three fit, with a crab angle of 1.14°. It's the wind that's too weak.
  filled = form_from_text([
    (:wind_speed, "4"),
    (:crab_angle, "1.1"),
    (:airspeed, "206.9"),
    (:crosswind, "4.1"),
  ])
  expect conflicting(filled) == [[:wind_speed, :crosswind]]
  expect filled.offers().map(offer => (offer.entry.field, offer.conflicts_left))
    == [(:wind_speed, 0), (:crosswind, 0)]
}

// Entries that are only a little wrong are the likeliest to pass the blame to rounded ones.
test "the entries that a conflict names also conflict in a blank form" {
  var rng = random.new(each(0..10))
  for _ in 0..300 {
    flight = random_flight(edit rng)
    given = shuffled_fields(edit rng).filter(field => wind_fields.has(field))
    count = 4 + rng.below(5)
    entries = slipped_entries(edit rng, flight, given[..count], one_in: 4, max_steps: 2)
    for conflict in solve(entries).conflicts {
      named = entries.filter(entry => conflict.sources().has(entry.field))
      expect not solve(named).conflicts.is_empty()
    }
  }
}
