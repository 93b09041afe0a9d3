// Decides which entries a conflict names, when they don't all fit.
part of solver

// Finds the entry at which these stopped fitting, and returns the Clash that adding it causes.
fn first_clash(entries: [Entry]) -> Clash {
  claim are_entries(result.sources(), entries)

  for count in reverse 0..entries.size {
    :fits(earlier) = search(entries[..count]) else continue
    var flight = earlier.flight
    for at, entry in entries[count..] {
      invariant relies_only_on(flight, entries) and flight.obeys_all_rules()

      flight = flight.with_exact(entry.field, entry.amount()) catch clash {
        :mismatch(field, first, second) = clash else return clash
        if flight.get(field) is none { return clash }

        // If the flights differ there, the sentence mustn't give one's value as the field's.
        if earlier.is_disputed(field) { return :no_fit(clash.sources()) }

        // A value that was there before this entry names what it named as a result.
        sources = relied_on(entries[..count + at], field, first)
        return :mismatch(field, Known { ..first, sources }, second)
      }
    }

    return :no_fit(fields_of(entries))
  }

  panic("an empty list fits")
}

// Returns the conflict to report for a clash. If that involves a crosswind from the wrong side, it
// blames just the three entries that show it, and not others such as the runway heading.
fn conflict_behind(entries: [Entry], clash: Clash) -> Clash {
  proved require are_entries(clash.sources(), entries)
  claim are_entries(result.sources(), entries)

  if wrong_side(entries) is some(conflict)
      and conflict.sources().list().any(field => clash.sources().has(field)) {
    return conflict
  }

  real_conflict(entries, clash)
}

// A clash shows that its entries can't all be exact, but they may still fit once one is rounded. In
// that case others are at fault.
fn real_conflict(entries: [Entry], clash: Clash) -> Clash {
  proved require are_entries(clash.sources(), entries)
  claim are_entries(result.sources(), entries)

  // Its entries don't fit in a blank form, or else no entry is left out.
  claim fit_alone(result.sources(), entries) is none
    or every entry in entries { result.sources().has(entry.field) }

  claim if fit_alone(clash.sources(), entries) is none { identical(result, clash) }

  if fit_alone(clash.sources(), entries) is none { return clash }

  at_fault = fewest_at_fault(entries, FieldSet.empty())
  if at_fault.list().is_empty() { panic("an empty list fits") }

  _ = derive_all(entries.filter(entry => at_fault.has(entry.field))) catch theirs {
    if fit_alone(theirs.sources(), entries) is none { return theirs }
  }

  :no_fit(at_fault)
}

// Whether the other entries fit without this one.
pub fn is_culprit(field: Field, entries: [Entry]) -> Bool { all_fit(without(entries, field)) }

// Rounded entries may fail to fit by themselves, and yet fit among others. So they can have been
// blamed in place of the one entry that's wrong. If so, this returns a conflict with every culprit.
fn overlooked_conflict(solution: Solution, entries: [Entry]) -> Clash? {
  claim if result is some(conflict) {
    are_entries(conflict.sources(), entries) and every entry in entries {
      if is_culprit(entry.field, entries) { conflict.sources().has(entry.field) }
    }
  } else {
    solution.blames_culprits(entries)
  }

  overlooked =
    entries.filter(entry => not solution.blames(entry.field) and is_culprit(entry.field, entries))
  if overlooked.is_empty() { return none }
  blamed =
    entries.filter(entry => solution.blames(entry.field) and is_culprit(entry.field, entries))
  culprits = fields_of(overlooked).union(fields_of(blamed))
  prove culprits.has(overlooked[0].field)

  prove every entry in entries {
    if is_culprit(entry.field, entries) { culprits.has(entry.field) }
  }

  conflict_naming(culprits, entries)
}

// Returns a conflict that names all of the culprits.
fn conflict_naming(culprits: FieldSet, entries: [Entry]) -> Clash {
  proved require are_entries(culprits, entries)
  claim are_entries(result.sources(), entries) and result.sources().has_all(culprits)

  // Its entries don't fit in a blank form, or else no entry is left out.
  claim fit_alone(result.sources(), entries) is none
    or every entry in entries { result.sources().has(entry.field) }

  // With a culprit typed last, the clash says what the others make of it.
  for entry in entries {
    if not culprits.has(entry.field) { continue }
    _ = derive_all(without(entries, entry.field) + [entry]) catch clash {
      names_all = culprits.list().all(field => clash.sources().has(field))
      if names_all and fit_alone(clash.sources(), entries) is none { return clash }
      continue
    }
  }

  :no_fit(fewest_at_fault(entries, culprits))
}

// Drops entries, other than those in `kept`, for as long as the rest still don't fit.
fn fewest_at_fault(entries: [Entry], kept: FieldSet) -> FieldSet {
  claim fit_alone(result, entries) is none or every entry in entries { result.has(entry.field) }
  claim every field: Field {
    if result.has(field) {
      is_entry(field, entries)
    } else {
      not (kept.has(field) and is_entry(field, entries))
    }
  }

  var at_fault = fields_of(entries)
  for entry in reverse entries {
    if kept.has(entry.field) { continue }
    fewer = at_fault.without(entry.field)
    if fit_alone(fewer, entries) is none { at_fault = fewer }
  }

  at_fault
}
