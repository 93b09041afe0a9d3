// The sentences that the screen shows.
import ./app { Notice }
import ./derivation { Clash, Known }
import ./export { Flaw }
import ./fields { BadValue, Field, air_fields }
import ./form { Form, Offer, SideEffect }
import ./rules { Rule, air_ceiling, air_floor }

const max_hints = 3

// A file can list a name of any length, so a notice quotes only this many bytes of one.
const longest_name = 40

const air_range = "from {air_floor} to {air_ceiling} ft"

pub fn notice(event: Notice) -> Text {
  match event {
    :opened(file, []) => "Opened {file}."
    :opened(file, differing) => "Opened {file}, but {differences(differing)} from the file."
    :not_opened(file, problem) => "Can't open {file}: {flaw(problem)}."
    :refused(field, problem) => bad_value(field, problem)
    :cleared(field, steps) => "Cleared {field.label}, which was {field.with_unit(steps)}."
    :nothing_to_clear(field) => "{field.label} isn't typed, so there's nothing to clear."
    :released(field, steps) => "Released {field.label}, which was {field.with_unit(steps)}."
    :no_conflict => "There's no conflict, so nothing needs to be released."
    :not_exported(:conflict) =>
      "Not exported: the setup has a conflict. Press r to release a value."
    :not_exported(:incomplete(missing)) => "Not exported: {undetermined(missing)}"
    :not_saved(reason) => "Not exported: the file can't be written: {reason}."
  }
}

fn differences(differing: [Field]) -> Text {
  if differing.size > 3 { return "{differing.size} fields differ" }
  "{labels(differing)} {if differing.size == 1 { "differs" } else { "differ" }}"
}

fn flaw(problem: Flaw) -> Text {
  match problem {
    :unreadable(reason) => reason
    :not_json(reason) => "it {reason}"
    :no_typed_list => `it isn't a JSON object with a "typed" list`
    :unknown(name) => "it lists {shortened(name)} as typed, which isn't a field"
    :repeated(field) => "it lists {export.key(field)} as typed more than once"
    :no_value(field) => "{export.key(field)} is typed, but has no value"
    :bad_value(field) =>
      "{export.key(field)} has to be a number {range(field)}, in steps of {field.with_unit(1)}"
  }
}

fn shortened(name: Str) -> Text {
  if name.size <= longest_name { name } else { "{name.first_bytes(longest_name)}…" }
}

fn bad_value(field: Field, problem: BadValue) -> Text {
  match problem {
    :not_a_number => "{field.label} needs a plain number, with no unit or commas."
    :too_many_places => "{field.label} goes in steps of {field.with_unit(1)}."
    :out_of_range => "{field.label} has to be {range(field)}."
  }
}

fn range(field: Field) -> Text {
  "from {field.number(field.scale.low)} to {field.with_unit(field.scale.high)}"
}

pub fn undetermined(missing: [Field]) -> Text {
  if missing.size > 3 { return "{missing.size} fields are undetermined." }
  "{labels(missing)} {if missing.size == 1 { "is" } else { "are" }} undetermined."
}

pub fn conflict(clash: Clash) -> Text {
  match clash {
    :mismatch(field, first, second) => {
      // Two amounts that round to the same value need more places to show how they differ.
      extra_places = if field.round(first.amount) == field.round(second.amount) { 2 } else { 0 }
      both = [first, second].map(known => origin(field, known, extra_places))
      "{field.label} can't be both {both.join(" and ")}."
    }
    :out_of_range(field, known) =>
      "{field.label} would be {origin(field, known, 0)}, but has to be {range(field)}."
    :outside_air(field, known, sources) => {
      air = sources.list().filter(source => air_fields.has(source) or not known.sources.has(source))
      limit = "with {labels(air)} it has to be {air_range}"
      is_tie = field.round(known.amount) is some(feet) and air_floor <= feet <= air_ceiling
      "{field.label} would be {origin(field, known, extra_places: Int(is_tie))}, but {limit}."
    }
    :no_value(field, sources) => "No value of {field.label} fits {labels(sources.list())}."
    :no_flight(sources) =>
      "No flight that starts at an altitude {air_range} fits {labels(sources.list())}."
    :no_fit(sources) => "{labels(sources.list())} don't quite agree."
  }
}

fn origin(field: Field, known: Known, extra_places: Int) -> Text {
  places = field.scale.places + extra_places
  number = if known.rule is none {
    known.amount.to_fixed(places)
  } else if extra_places == 0 and field.round(known.amount) is some(steps) {
    field.number(steps)
  } else {
    field.wrap(known.amount).to_fixed(places)
  }

  source = if known.rule is none { "typed" } else { "from {labels(known.sources.list())}" }
  "{number}{field.scale.unit} ({source})"
}

pub fn offer(offered: Offer) -> Text {
  field = offered.entry.field
  becomes = offered.becomes.map(steps => field.with_unit(steps)) else "undetermined"
  rest = if offered.conflicts_left > 0 { ", but a conflict remains" } else { "" }
  "{field.label} {field.with_unit(offered.entry.steps)} → {becomes}{rest}"
}

// Returns the lines that explain how a field got its value, or how it could get one.
pub fn explanation(filled: Form, field: Field, side_effect: SideEffect?) -> List<Text> {
  match filled.cell(field) {
    :typed(_) => ["Typed. {use_of_entry(filled, field, side_effect)}"]
    :derived(derived) => {
      entries = derived.sources.list().filter_map(source => entry(filled, source))
      ["= {derived.rule.formula}", "Derived from these entries:"] + entries
    }
    :undetermined if not export.is_needed(filled, field) => [
      "Undetermined, and {if air_fields.has(field) { "optional" } else { "not needed in a calm" }}.",
    ]
    :undetermined if not filled.conflicts().is_empty() => [
      "Undetermined. Nothing is derived from entries that conflict.",
    ]
    :undetermined if filled.suggestion(field) is some((low, high)) => [
      "Undetermined. Type {suggestion(field, low, high)}.",
    ]
    :undetermined => ["Undetermined. Type it, or fill in:"] + ways_to_derive(filled, field)
  }
}

// Two amounts that are close can round to one value.
fn suggestion(field: Field, low: Int, high: Int) -> Text {
  if low == high { return field.with_unit(low) }
  "either {field.with_unit(low)} or {field.with_unit(high)}"
}

fn entry(filled: Form, field: Field) -> Text? {
  "• {field.label} {field.with_unit(try filled.typed(field))}"
}

fn use_of_entry(filled: Form, field: Field, side_effect: SideEffect?) -> Text {
  if filled.is_in_conflict(field) { return "It conflicts with other entries." }
  results = filled.results_of(field)
  var sentences = List<Text>()
  if not results.is_empty() { sentences.push("It goes into {labels(results)}.") }
  match side_effect {
    some(:new_conflict) => sentences.push("Clearing it would cause a conflict.")
    some(:changes(others)) => sentences.push("Clearing it would change {labels(others)}.")
    none => {}
  }

  if sentences.is_empty() { "No result relies on it." } else { sentences.join(" ") }
}

// Lists what's missing for each of the field's rules, with the shortest lists first.
fn ways_to_derive(filled: Form, field: Field) -> List<Text> {
  var ways = List<List<Field>>()
  for rule in Rule.all.filter(each_rule => each_rule.target == field and each_rule.is_general()) {
    missing = rule.inputs.filter(input => filled.value(input) is none)
    if not missing.is_empty() { ways.push_unique(missing) }
  }

  ways
    .sorted_by(missing => missing.size)
    .first_items(max_hints)
    .map(missing => "• {labels(missing)}")
}

// Joins the labels as in "Distance, Height and Altitude".
pub fn labels(list: [Field]) -> Text {
  names = list.map(field => field.label)
  if names.size < 2 { return names.join("") }
  "{names[..names.size - 1].join(", ")} and {names[names.size - 1]}"
}
