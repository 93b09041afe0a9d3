// Searches for a fit. Someone who types more values than are needed has had to round some of them.
// So the entries fit if some can be taken as exact, and each of the others is what those give,
// rounded.
//
// The search is in layers, and each calls only itself and those below it:
//
//   search                     gives up early on a long list that's hopeless
//   fit_with_exact_calm        tries again with a calm as exact, if it came out as rounded
//   fit_with_rounded_choosers  tries again with a chooser as rounded, if it came out as exact
//   fit_in_order               decides which entries are exact, and prefers the oldest
//   choose (choosing.stet)     lets the rounded ones choose, where the exact ones leave two flights
//
// The `candidates` are the entries that may be taken as exact, oldest first. The `rounded` ones
// have to agree with the flight too, but are never exact.
part of solver

// This many entries leave few enough ways to try them all.
const few_entries = 12

const calm = Entry { field: :wind_speed, steps: 0 }

// The air's fields give several times as many ways to try, so a quicker search first rules out long
// lists that have no fit. That could miss one whose exact entries only agree to a hundredth of a
// step, so it's not used without air, where the full search is quick enough.
fn search(entries: [Entry]) -> Attempt {
  claim if result is :fits(fit) { fit.is_of(entries) }

  has_air = entries.any(entry => air_fields.has(entry.field))
  if has_air and entries.size > few_entries and is_hopeless(entries) {
    return :blames(fields_of(entries))
  }

  fit_with_exact_calm(rounded: [], candidates: entries)
}

// A calm is exact wherever the entries fit that way, even if it was typed last. Otherwise what
// rounding leaves of the other entries would blow as a light wind.
fn fit_with_exact_calm(rounded: [Entry], candidates: [Entry]) -> Attempt {
  claim if result is :fits(fit) { fit.is_of(rounded + candidates) }

  in_order = fit_with_rounded_choosers(rounded, candidates)
  calms = calm_entries(in_order, candidates)
  if calms.all(entry => in_order is :fits(fit) and fit.flight.is_exact(entry.field)) {
    return in_order
  }

  entries = rounded + candidates
  var still_air = Derivation.new()
  for entry in calms {
    invariant relies_only_on(still_air, entries) and still_air.obeys_all_rules()

    still_air = still_air.with_exact(entry.field, entry.amount()) catch _ { return in_order }
  }

  calm_first = fit_in_order(still_air, entries, candidates)
  if calm_first is :fits(_) { calm_first } else { in_order }
}

// Returns the entries that say that there's a calm. That's a Wind speed of 0, or else those that
// chose it from two wind speeds, as a Crab angle of 0 can.
fn calm_entries(attempt: Attempt, entries: [Entry]) -> List<Entry> {
  claim every entry in result { entries.has(entry) }

  if entries.has(calm) { return [calm] }
  :fits(Fit { flight, .. }) = attempt else return []
  wind = flight.get(calm.field) else return []
  if not calm.is_rounded_from(wind.amount) { return [] }
  reasons = flight.reasons_for(wind) else return []
  entries.filter(entry => reasons.has(entry.field))
}

// A chooser is an entry that only chose between two flights, and it counts as rounded. It may fit
// as exact too, but then the flight would depend on the field that it was chosen in. It stays exact
// if that makes no difference, or if a newer entry would be exact in its place.
fn fit_with_rounded_choosers(rounded: [Entry], candidates: [Entry]) -> Attempt {
  claim if result is :fits(fit) { fit.is_of(rounded + candidates) }
  decreases (candidates.size, 1)

  in_order = fit_in_order(Derivation.new(), rounded + candidates, candidates)
  :fits(as_exact) = in_order else return in_order
  position = find_exact_chooser(as_exact, candidates) else return in_order
  (older, chooser, newer) =
    (candidates[..position], candidates[position], candidates[position + 1..])

  // If several entries rule out the other flight, results name the first, so that's the chooser.
  :fits(as_rounded) =
    fit_with_rounded_choosers([chooser] + rounded, older + newer) else return in_order
  is_replaced = newer.any(
    entry => as_rounded.flight.is_exact(entry.field) and not as_exact.flight.is_exact(entry.field)
  )
  if is_replaced or as_rounded.looks_like(as_exact) { in_order } else { :fits(as_rounded) }
}

// Returns the position of the newest entry that was taken as exact, though it only chose between
// the flights that the form had when it was typed.
fn find_exact_chooser(fit: Fit, candidates: [Entry]) -> Int? {
  claim if result is some(position) { 0 <= position < candidates.size }
  decreases (candidates.size, 0)

  for position, entry in reverse candidates {
    older = candidates[..position]
    if not fit.flight.is_exact(entry.field) or not might_give(older, entry) { continue }
    :fits(before) = fit_with_rounded_choosers(rounded: [], candidates: older) else continue
    if before.is_chosen_by(entry) { return position }
  }

  none
}

// Extends the flight until it gives all of the `entries`. Each candidate is first tried as exact,
// so the oldest are the sources wherever that works. It's tried as rounded only if it's to blame,
// which keeps the search short.
fn fit_in_order(flight: Derivation, entries: [Entry], candidates: [Entry]) -> Attempt {
  proved require relies_only_on(flight, entries) and flight.obeys_all_rules()
  proved require every entry in candidates { entries.has(entry) }
  claim if result is :fits(fit) { fit.is_of(entries) }
  decreases candidates.size

  entry = candidates.first() else return choose(flight, entries)
  newer = candidates[1..]
  if disagreement(flight, entries) is some(blamed) { return :blames(blamed) }
  if flight.get(entry.field) is not none { return fit_in_order(flight, entries, newer) }

  as_exact = {
    next = flight.with_exact(entry.field, entry.amount())
    fit_in_order(next, entries, newer)
  } catch clash {
    :blames(clash.sources())
  }

  :blames(suspects) = as_exact else return as_exact
  if not suspects.has(entry.field) { return as_exact }

  as_rounded = fit_in_order(flight, entries, newer)
  if as_rounded is :blames(others) { :blames(suspects.union(others)) } else { as_rounded }
}
