import random
import ./form_checks { conflicting, shown }
import ./samples {
  form_from_text, likely_steps, random_flight, shuffled_fields, slipped_entries, wind_fields,
}

test "clearing an entry clears all that relied on it, and nothing else" {
  var filled = form_from_text([
    (:distance, "5"),
    (:descent_angle, "3"),
    (:ground_speed, "140"),
    (:elevation, "400"),
  ])
  expect filled.results_of(:distance) == [:height, :time, :altitude]
  expect shown(filled, :altitude) == "1992"

  filled.clear(:distance)
  for field in [Field.distance, :height, :time, :altitude] {
    expect filled.cell(field) is :undetermined
  }

  expect shown(filled, :descent_rate) == "743"
}

test "a result that other entries also give survives a clear" {
  var filled =
    form_from_text([(:distance, "5"), (:ground_speed, "150"), (:time, "120"), (:height, "1500")])
  filled.clear(:distance)
  expect shown(filled, :descent_angle) == "2.83" and shown(filled, :distance) == "5.00"
  expect filled.cell(:distance) is :derived(derived)
    and derived.sources.list() == [:time, :ground_speed]
}

test "a conflict keeps every typed value, and names just the entries that are in it" {
  filled = form_from_text([
    (:distance, "5"),
    (:ground_speed, "140"),
    (:descent_angle, "3"),
    (:height, "2000"),
  ])
  expect conflicting(filled) == [[:distance, :height, :descent_angle]]
  expect filled.cell(:distance) == :typed(500) and filled.cell(:height) == :typed(2000)
  expect filled.cell(:descent_angle) == :typed(300)
}

test "retyping an entry replaces it" {
  filled = form_from_text([(:distance, "5"), (:descent_angle, "3"), (:distance, "10")])
  expect filled.conflicts().is_empty() and shown(filled, :height) == "3184"
}

test "a conflict is blamed on the entries that cause it, and not on rounded ones" {
  filled = form_from_text([
    (:descent_rate, "743"),
    (:time, "128.6"),
    (:height, "1592"),
    (:wind_speed, "5"),
    (:headwind, "9"),
  ])
  expect conflicting(filled) == [[:wind_speed, :headwind]]
}

test "a conflict names the entries that are at fault, and not others that could be rounded" {
  // The last three fit, with a crab angle of 1.14°. It's the wind that's too weak.
  filled = form_from_text([
    (:wind_speed, "4"),
    (:crab_angle, "1.1"),
    (:airspeed, "206.9"),
    (:crosswind, "4.1"),
  ])
  expect conflicting(filled) == [[:wind_speed, :crosswind]]
  expect filled.offers().map(offer => (offer.entry.field, offer.conflicts_left))
    == [(:wind_speed, 0), (:crosswind, 0)]
}

// Entries that are only a little wrong are the likeliest to pass the blame to rounded ones.
test "the entries that a conflict names also conflict in a blank form" {
  var rng = random.new(each(0..10))
  for _ in 0..300 {
    flight = random_flight(edit rng)
    given = shuffled_fields(edit rng).filter(field => wind_fields.has(field))
    count = 4 + rng.below(5)
    entries = slipped_entries(edit rng, flight, given[..count], one_in: 4, max_steps: 2)
    for conflict in solver.solve(entries).conflicts {
      named = entries.filter(entry => conflict.sources().has(entry.field))
      expect not solver.solve(named).conflicts.is_empty()
    }
  }
}

test "whatever is typed, each result relies on entries that are there and not in conflict" (
  changes: [(Field, u8?); 14],
) {
  var filled = Form.new()
  for (changed, choice) in changes {
    if choice is some(index) {
      filled.enter(changed, likely_steps(changed, index))
    } else {
      filled.clear(changed)
    }

    for field in Field.all {
      if filled.is_in_conflict(field) { expect filled.cell(field) is :typed(_) }
      :derived(derived) = filled.cell(field) else continue
      expect field.allows(derived.steps) and derived.sources.count() > 0
      expect derived.sources.list()
        .all(source => filled.cell(source) is :typed(_) and not filled.is_in_conflict(source))
    }
  }
}

test "an entry that settles a conflict is offered before those that don't" {
  filled = form_from_text([
    (:distance, "5"),
    (:descent_angle, "3"),
    (:time, "120"),
    (:descent_rate, "796"),
    (:height, "2000"),
  ])
  expect filled.offers().map(offer => (offer.entry.field, offer.conflicts_left))
    == [(:height, 0), (:distance, 1), (:descent_angle, 1)]
}

test "a release that settles everything is offered even if no one field shows why" {
  filled = form_from_text([
    (:wind_angle, "-95"),
    (:headwind, "-1"),
    (:wind_speed, "11"),
    (:airspeed, "22.2"),
    (:crosswind, "-11"),
    (:crab_angle, "-29.5"),
    (:runway_heading, "302"),
    (:heading, "272.5"),
  ])
  expect filled.conflicts() is [:no_fit(_)]
  expect filled.offers().map(offer => (offer.entry.field, offer.conflicts_left))
    == [(:wind_angle, 0), (:airspeed, 0), (:crosswind, 0), (:crab_angle, 1)]
}

fn expect_offers_settle(choices: [(Field, u8)]) {
  var filled = Form.new()
  for (field, choice) in choices { filled.enter(field, likely_steps(field, choice)) }
  while not filled.conflicts().is_empty() {
    offer = filled.offers()[0]
    expect filled.typed(offer.entry.field) == offer.entry.steps
    filled.clear(offer.entry.field)
    expect filled.value(offer.entry.field) == offer.becomes
  }
}

test "taking the first offer each time settles any form" (choices: [(Field, u8); 10]) {
  expect_offers_settle(choices)
}

test "offers settle a form whose every field is typed" {
  var rng = random.new(each(0..4))
  expect_offers_settle(Field.all.map(field => (field, u8(rng.below(256)))))
}
