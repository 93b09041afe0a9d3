import ./form_checks { conflicting, shown }
import ./samples { form_from_text }

// The wind is 0.04° to the right of the nose, so the three conflict by themselves but not here.
const nearly_on_the_nose: List<(Field, Str)> = [
  (:heading, "324.6"),
  (:runway_heading, "324.5"),
  (:airspeed, "163.6"),
  (:crosswind, "0.1"),
  (:wind_direction, "324.6"),
  (:ground_speed, "84"),
]

// Once there's a runway heading, the rules work out the whole wind, and find any contradiction.
test "a wind direction, a heading and a crosswind conflict just if no runway heading fits them" {
  var rng = random.new(each(0..10))
  for off_nose in 0..3600 by 150 {
    heading = rng.below(3600)
    var entries: List<Entry> = [
      Entry { field: :heading, steps: heading },
      Entry { field: :wind_direction, steps: (heading + off_nose).floor_mod(3600) },
      Entry { field: :crosswind, steps: 50 * (rng.below(5) - 2) },
    ]
    rng.shuffle(edit entries)
    can_finish = [-100, -50, 0, 50, 100].any(crab => {
      runway = Entry { field: :runway_heading, steps: (heading - crab).floor_mod(3600) }
      solve(entries + [runway]).conflicts.is_empty()
    })

    expect solve(entries).conflicts.is_empty() == can_finish
  }
}

test "a crosswind fits a wind that other entries show is only rounded to the nose" {
  filled = form_from_text(nearly_on_the_nose)
  expect filled.conflicts().is_empty() and shown(filled, :wind_speed) == "79.6"
  expect conflicting(form_from_text(nearly_on_the_nose + [(:elevation, "900"), (:altitude, "500")]))
    == [[:elevation, :altitude]]
}

test "such a wind doesn't change which entries count as exact" {
  filled = form_from_text([
    (:heading, "10.7"),
    (:distance, "11.46"),
    (:descent_rate, "2108"),
    (:wind_direction, "10.7"),
    (:airspeed, "10100"),
    (:crab_angle, "0"),
    (:time, "412.6"),
    (:wind_speed, "10000"),
    (:ground_speed, "100"),
    (:crosswind, "0.1"),
    (:headwind, "10000"),
    (:descent_angle, "11.76"),
    (:wind_angle, "0"),
  ])
  expect filled.conflicts().is_empty() and shown(filled, :height) == "14495"
}

test "a crosswind from the wrong side is blamed on those three entries, whatever else is typed" {
  extra = each<(Field, Str)>(
    (:runway_heading, each("235", "245")),
    (:airspeed, "140"),
    (:wind_speed, "20"),
  )
  var entries: List<(Field, Str)> = [
    extra,
    (:wind_direction, "270"),
    (:heading, "240"),
    (:crosswind, "-10"),
  ]
  var rng = random.new(each(0..12))
  rng.shuffle(edit entries)
  expect conflicting(form_from_text(entries)) == [[:wind_direction, :crosswind, :heading]]
}
