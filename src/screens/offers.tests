// The dialog that offers a conflict's entries for release.
import random
import ../fields { Field }
import ../samples { shuffled_fields }
import ../solver { Entry }
import ../wording
import ./harness {
  Program, clashing, delete, down, escape, first_offer, highlighted, offers_on, row, screen_after,
  shows, typing, typing_steps, up,
}
import ./setups { glide, too_high }

// Height, time and rate were all rounded, so they fit with the speed and distance, but not alone.
const wrong_angle = typing([
  (:height, "5597"),
  (:descent_angle, "5.05"),
  (:time, "285.2"),
  (:descent_rate, "1178"),
  (:ground_speed, "142.9"),
  (:distance, "11.32"),
])

const wrong_crab = typing([
  (:ground_speed, "65.7"),
  (:airspeed, "67.4"),
  (:wind_speed, "12.6"),
  (:wind_angle, "87.9"),
  (:crab_angle, "14.8"),
  (:crosswind, "12.6"),
])

test "r offers each entry of a conflict, with what it would become" {
  screen = screen_after([too_high, typing([(:elevation, "400")]), "r"])
  expect shows(screen, "Distance 5.00 NM → 6.28 NM")
  expect shows(screen, "Descent angle 3.00° → 3.77°")
  expect shows(screen, "Height 2000 ft → 1592 ft")
  expect not shows(screen, "400 ft →")
}

test "offers that each settle the conflict come in the order that they were typed" {
  typed =
    typing([(:distance, "5.1"), (:descent_angle, "3"), (:elevation, "364"), (:altitude, "2000")])
  screen = screen_after([typed])
  expect clashing(screen) == [:distance, :descent_angle, :elevation, :altitude]
  expect shows(
    screen,
    "Altitude can't be both 1988 ft (from Distance, Descent angle and Runway elevation) "
      + "and 2000 ft (typed).",
  )
  expect offers_on(screen_after([typed, "r"])) == [
    "Distance 5.10 NM → 5.14 NM",
    "Descent angle 3.00° → 3.02°",
    "Runway elevation 364 ft → 376 ft",
    "Altitude 2000 ft → 1988 ft",
  ]
}

test "the offers can be read with the sentence that explains their conflict" {
  screen = screen_after([too_high, "r"])
  expect shows(screen, "Distance 5.00 NM → 6.28 NM") and shows(screen, "Height 2000 ft → 1592 ft")
  expect shows(screen, "Descent angle 3.00° → 3.77°")
  expect shows(
    screen,
    "Height can't be both 1592 ft (from Distance and Descent angle) and 2000 ft (typed).",
  )
}

// With every field typed at random, there are several conflicts, and the most offers.
test "whichever offer is selected, all of it and of its conflict's sentence can be read" {
  has_air = each(false, true)
  var rng = random.new(each(0..10))
  var program = Program()
  entries = shuffled_fields(edit rng, has_air)
    .map(field => Entry { field, steps: 1 + rng.below(field.scale.high) })
  _ = program.press(typing_steps(entries))
  offers = program.app.form.offers()
  expect not offers.is_empty()
  for position, offer in offers {
    frame = program.press(if position == 0 { "r" } else { down })
    expect highlighted(frame) == wording.offer(offer)
    expect program.app.form.conflicts().any(
      clash => clash.sources().has(offer.entry.field)
        and shows(frame.text(), wording.conflict(clash))
    )
  }
}

test "an offer says whether a conflict would remain" {
  both_ways = glide + typing([(:time, "120"), (:descent_rate, "796"), (:height, "2000")])
  screen = screen_after([both_ways, "r"])
  expect shows(screen, "Height 2000 ft → 1592 ft") and not shows(screen, "1592 ft, but")
  expect shows(screen, "Distance 5.00 NM → undetermined, but a conflict remains")
  expect not shows(screen_after([too_high, "r"]), "a conflict remains")
}

test "the one wrong entry among rounded ones is marked, named and offered first" {
  (typed, field, wrong, right) = each(
    (wrong_angle, Field.descent_angle, "5.05°", "4.65°"),
    (wrong_crab, Field.crab_angle, "14.8°", "10.8°"),
  )
  screen = screen_after([typed])
  expect row(screen, field) == "{field.label} {wrong} typed, clash"
  expect shows(screen, "{field.label} can't be both {right} (from")
  expect first_offer(typed) == "{field.label} {wrong} → {right}"

  settled = screen_after([typed, "r\r"])
  expect row(settled, field) == "{field.label} {right} derived" and not shows(settled, "clash")
}

test "Enter releases the chosen entry, and says what it was" {
  screen = screen_after([too_high, "r", down, "\r"])
  expect shows(screen, "Descent angle 3.77° derived") and shows(screen, "Distance 5.00 NM typed")
  expect shows(screen, "Released Descent angle, which was 3.00°.") and not shows(screen, "clash")
}

test "the offer that's highlighted is the one that's released" {
  (moves, offer, notice) = each(
    ("", "Distance 5.00 NM → 6.28 NM", "Released Distance"),
    (down, "Descent angle 3.00° → 3.77°", "Released Descent angle"),
    (up, "Height 2000 ft → 1592 ft", "Released Height"),
  )
  var program = Program()
  frame = program.press("{too_high}r{moves}")
  expect highlighted(frame) == offer
  expect shows(program.press("\r").text(), notice)
}

test "Esc releases nothing, and other keys don't reach the form meanwhile" {
  expect screen_after([too_high, "r", down, "7", delete, escape]) == screen_after([too_high])
}

test "r says so if there's no conflict" { expect shows(screen_after([glide, "r"]), "no conflict") }
