import random
import ./form_checks { shown }
import ./samples { form_from_text, likely_steps }

test "clearing an entry clears all that relied on it, and nothing else" {
  var filled = form_from_text([
    (:distance, "5"),
    (:descent_angle, "3"),
    (:ground_speed, "140"),
    (:elevation, "400"),
  ])
  expect filled.results_of(:distance) == [:height, :time, :altitude]
  expect shown(filled, :altitude) == "1992"

  filled.clear(:distance)
  for field in [Field.distance, :height, :time, :altitude] {
    expect filled.cell(field) is :undetermined
  }

  expect shown(filled, :descent_rate) == "743"
}

test "a result that other entries also give survives a clear" {
  var filled =
    form_from_text([(:distance, "5"), (:ground_speed, "150"), (:time, "120"), (:height, "1500")])
  filled.clear(:distance)
  expect shown(filled, :descent_angle) == "2.83" and shown(filled, :distance) == "5.00"
  expect filled.cell(:distance) is :derived(derived)
    and derived.sources.list() == [:time, :ground_speed]
}

test "retyping an entry replaces it" {
  filled = form_from_text([(:distance, "5"), (:descent_angle, "3"), (:distance, "10")])
  expect filled.conflicts().is_empty() and shown(filled, :height) == "3184"
}

test "whatever is typed, each result relies on entries that are there and not in conflict" (
  changes: [(Field, u8?); 14],
) {
  var filled = Form.new()
  for (changed, choice) in changes {
    if choice is some(index) {
      filled.enter(changed, likely_steps(changed, index))
    } else {
      filled.clear(changed)
    }

    for field in Field.all {
      if filled.is_in_conflict(field) { expect filled.cell(field) is :typed(_) }
      :derived(derived) = filled.cell(field) else continue
      expect field.allows(derived.steps) and derived.sources.count() > 0
      expect derived.sources.list()
        .all(source => filled.cell(source) is :typed(_) and not filled.is_in_conflict(source))
    }
  }
}

test "an entry that settles a conflict is offered before those that don't" {
  filled = form_from_text([
    (:distance, "5"),
    (:descent_angle, "3"),
    (:time, "120"),
    (:descent_rate, "796"),
    (:height, "2000"),
  ])
  expect filled.offers().map(offer => (offer.entry.field, offer.conflicts_left))
    == [(:height, 0), (:distance, 1), (:descent_angle, 1)]
}

test "a release that settles everything is offered even if no one field shows why" {
  filled = form_from_text([
    (:wind_angle, "-95"),
    (:headwind, "-1"),
    (:wind_speed, "11"),
    (:airspeed, "22.2"),
    (:crosswind, "-11"),
    (:crab_angle, "-29.5"),
    (:runway_heading, "302"),
    (:heading, "272.5"),
  ])
  expect filled.conflicts() is [:no_fit(_)]
  expect filled.offers().map(offer => (offer.entry.field, offer.conflicts_left))
    == [(:wind_angle, 0), (:airspeed, 0), (:crosswind, 0), (:crab_angle, 1)]
}

fn expect_offers_settle(choices: [(Field, u8)]) {
  var filled = Form.new()
  for (field, choice) in choices { filled.enter(field, likely_steps(field, choice)) }
  while not filled.conflicts().is_empty() {
    offer = filled.offers()[0]
    expect filled.typed(offer.entry.field) == offer.entry.steps
    filled.clear(offer.entry.field)
    expect filled.value(offer.entry.field) == offer.becomes
  }
}

test "taking the first offer each time settles any form" (choices: [(Field, u8); 10]) {
  expect_offers_settle(choices)
}

test "offers settle a form whose every field is typed" {
  var rng = random.new(each(0..4))
  expect_offers_settle(Field.all.map(field => (field, u8(rng.below(256)))))
}
