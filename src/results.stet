// Reads out what a fit shows: each result with the entries that it relies on, and the suggestions.
part of solver

fn results(fit: Fit, entries: [Entry]) -> Map<Field, Derived> {
  proved require relies_only_on(fit.flight, entries)
  claim are_read_from(result, fit)
  claim every field: Field {
    if result.get(field) is some(derived) {
      are_entries(derived.sources, entries)
        and fit.flight.get(field) is some(known)
        and derived.sources == relied_on(entries, field, known)
    }
  }

  var derived = Map<Field, Derived>()
  for at, field in Field.all {
    invariant every other: Field {
      if Int(other) < at {
        is_read_from(derived.get(other), fit, other)
      } else {
        not derived.has(other)
      }
    }

    invariant every other: Field {
      if derived.get(other) is some(value) {
        are_entries(value.sources, entries)
          and fit.flight.get(other) is some(known)
          and value.sources == relied_on(entries, other, known)
      }
    }

    known = fit.flight.get(field) else continue
    rule = known.rule else continue
    if fit.is_disputed(field) { continue }
    sources = relied_on(entries, field, known)
    derived[field] = Derived { steps: nearest_steps(field, known.amount), sources, rule }
  }

  derived
}

fn suggestions(fit: Fit) -> Map<Field, (Int, Int)> {
  var pairs = Map<Field, (Int, Int)>()
  for field in Field.all { pairs[field] = fit.suggestion(field) else continue }
  pairs
}

// Returns the entries that it takes to get a value that this list gives. Those are usually just its
// sources. But an entry may stand for an unrounded amount only because others don't fit with the
// typed one, and then the value relies on those others too.
fn relied_on(entries: [Entry], field: Field, known: Known) -> FieldSet {
  // They give the value in a blank form, or else no entry is left out.
  claim are_enough(result, entries, field, known)
    or every entry in entries { result.has(entry.field) }

  // They're the value's sources, and others only if those aren't enough.
  claim result.has_all(known.sources)
  claim if are_enough(known.sources, entries, field, known) { result == known.sources }
  claim every source: Field {
    if result.has(source) { known.sources.has(source) or is_entry(source, entries) }
  }

  if are_enough(known.sources, entries, field, known) { return known.sources }

  var needed = known.sources.union(fields_of(entries))
  for entry in entries {
    if known.sources.has(entry.field) { continue }
    fewer = needed.without(entry.field)
    if are_enough(fewer, entries, field, known) { needed = fewer }
  }

  needed
}

// Whether the chosen entries would show the same value by themselves.
fn are_enough(chosen: FieldSet, entries: [Entry], field: Field, known: Known) -> Bool {
  fit_alone(chosen, entries)?.shown(field) is some(again) and field.round(known.amount) == again
}

// The rest of this file defines the terms that the claims use.

// Whether these are all of the results that the flights show alike, each rounded, with its own rule
// and all of its sources.
pub spec fn are_read_from(derived: Map<Field, Derived>, fit: Fit) -> Bool {
  every field: Field { is_read_from(derived.get(field), fit, field) }
}

spec fn is_read_from(derived: Derived?, fit: Fit, field: Field) -> Bool {
  known = fit.flight.get(field) else return derived is none
  if known.rule is none or fit.is_disputed(field) { return derived is none }
  derived is some(value)
    and known.rule == value.rule
    and value.sources.has_all(known.sources)
    and field.round(known.amount) == value.steps
}
