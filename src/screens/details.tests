// What the side panel says about the selected field.
import random
import ../app { App }
import ../fields { Field }
import ../samples { copied_entries, mistype }
import ../wording
import ./harness { Program, delete, row, screen_after, select, shows, typing }
import ./setups { calm, glide, too_high }

// Returns all that's said about the selected entry, from "Typed." on.
fn said_of_entry(screen: Str) -> Text {
  panel = screen.lines().map(line => line.cut_text("││").1 else "╰").join(" ")
  after = panel.cut_text("Typed.").1 else panic("an entry is selected")
  "Typed. {after.cut_text("╰").0.replace("│", " ").words().list().join(" ")}"
}

// Works out what should be said of the selected entry, by pressing Delete and comparing the forms.
fn truth_about_entry(app: App) -> Text {
  if app.form.is_in_conflict(app.selected) { return "Typed. It conflicts with other entries." }
  var cleared = copy app
  cleared.apply(:clear)
  (now, after) = (app.form, cleared.form)

  var named = List<Field>(), moved = List<Field>()
  for field in Field.all {
    :derived(derived) = now.cell(field) else continue
    if derived.sources.has(app.selected) {
      named.push(field)
    } else if after.value(field) != derived.steps {
      moved.push(field)
    }
  }

  var truth = "Typed."
  if not named.is_empty() { truth.add(" It goes into {wording.labels(named)}.") }
  if Field.all.any(field => after.is_in_conflict(field) and not now.is_in_conflict(field)) {
    truth.add(" Clearing it would cause a conflict.")
  } else if not moved.is_empty() {
    truth.add(" Clearing it would change {wording.labels(moved)}.")
  }

  if truth == "Typed." { "Typed. No result relies on it." } else { truth }
}

fn expect_truth_about_entry(app: App) {
  if app.form.typed(app.selected) is none { return }
  var program = Program(app)
  expect said_of_entry(program.press("").text()) == truth_about_entry(app)
}

test "a derived field shows its formula, and the entries that produced it" {
  screen = screen_after([glide, typing([(:elevation, "400")]), select(:height)])
  expect shows(screen, "Height 1592 ft derived") and shows(screen, "Altitude 1992 ft derived")
  expect shows(screen, "= distance × tan(descent angle)")
  expect shows(screen, "these entries: • Distance 5.00 NM • Descent angle 3.00°")
  expect shows(screen, "• Distance 5.00 NM typed") and not shows(screen, "• Runway elevation")
}

test "a typed field shows what it goes into" {
  expect shows(screen_after(["5\r"]), "Typed. No result relies on it.")
  expect shows(screen_after([too_high]), "Typed. It conflicts with other entries.")
  expect shows(
    screen_after([glide, typing([(:elevation, "400")])]),
    "It goes into Height and Altitude.",
  )
}

test "an entry says so if clearing it would move results that don't name it" {
  typed = typing([
    (:headwind, "-8"),
    (:crab_angle, "7.2"),
    (:crosswind, "14.6"),
    (:wind_direction, "176.8"),
    (:runway_heading, "58"),
    (:wind_speed, "16.7"),
  ])
  screen = screen_after([typed, select(:wind_speed)])
  expect row(screen, :ground_speed) == "Ground speed 123.6 kt derived"
  expect row(screen, :airspeed) == "True airspeed 116.5 kt derived"
  expect said_of_entry(screen) == "Typed. Clearing it would change Ground speed and True airspeed."
  expect said_of_entry(screen_after([typed, select(:headwind)])) == "Typed. No result relies on it."

  cleared = screen_after([typed, select(:wind_speed), delete])
  expect row(cleared, :ground_speed) == "Ground speed 123.2 kt derived"
  expect row(cleared, :airspeed) == "True airspeed 116.1 kt derived"
}

test "an entry says so if clearing it would cause a conflict, and can still be cleared" {
  wind = typing([
    (:wind_speed, "38"),
    (:wind_angle, "-156"),
    (:crosswind, "-15.5"),
    (:headwind, "-34.7"),
  ])
  (typed, said) = each<(Text, Str)>(
    (wind, "Typed. Clearing it would cause a conflict."),
    (
      wind + typing([(:airspeed, "140")]),
      "Typed. It goes into Ground speed and Crab angle. Clearing it would cause a conflict.",
    ),
  )
  screen = screen_after([typed, select(:wind_speed)])
  expect said_of_entry(screen) == said and not shows(screen, "clash")

  cleared = screen_after([typed, select(:wind_speed), delete])
  expect shows(cleared, "Cleared Wind speed") and shows(cleared, "-34.7 kt typed, clash")
}

test "what an entry says is what clearing it does, after any change or move" {
  has_air = each(false, true)
  var rng = random.new(each(0..10))
  for _ in 0..20 {
    var entries = copied_entries(edit rng, has_air), app = App.new("out.json")
    if rng.below(3) == 0 { mistype(edit rng, edit entries) }
    for entry in entries {
      app.apply(:move(Int(entry.field) - Int(app.selected)))
      app.apply(:write(entry.field.number(entry.steps)))
      app.apply(:confirm)
      expect_truth_about_entry(app)
    }

    // Releasing another entry changes the form and leaves the selection where it is.
    app.apply(:release)
    app.apply(if app.mode is :releasing(_) and rng.below(2) == 0 { :confirm } else { :cancel })
    for _ in Field.all {
      expect_truth_about_entry(app)
      app.apply(:move(1))
    }
  }
}

test "an undetermined field shows what would fill it in" {
  expect shows(screen_after([glide, select(:time)]), "or fill in: • Ground speed • Descent rate")

  // The shortest way comes first.
  expect shows(
    screen_after([typing([(:time, "90")]), select(:height)]),
    "or fill in: • Descent rate •",
  )

  // Wind speed alone gives a headwind only in a calm, so that's not one of them.
  expect shows(screen_after([select(:headwind)]), "or fill in: • Wind speed and Wind angle •")
}

test "an undetermined field says so if a calm or a conflict is the reason" {
  expect shows(screen_after([calm, select(:wind_angle)]), "Undetermined, and not needed in a calm.")
  expect shows(
    screen_after([too_high, select(:time)]),
    "Nothing is derived from entries that conflict.",
  )
}
