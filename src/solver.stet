// Decides whether the entries fit together, and what they say about the other fields.
import random
import ./derivation { Clash, Derivation, Fork, Known, readers }
import ./field_set { FieldSet }
import ./fields { Field, air_fields }
import ./rules { Rule }

part choosing, dead_ends, reach, reordering, results, search, wrong_side

// Half a step, and a little more so that an exact tie can be rounded either way.
const rounding = 0.500_001

pub data Entry { field: Field, steps: Int }

// `sources` are the entries that produced the value, and `rule` was the last step.
pub data Derived { steps: Int, sources: FieldSet, rule: Rule }

// No entry is in two conflicts, and nothing is derived from an entry that's in one. `suggestions`
// has the fields for which the entries leave just two values.
pub data Solution {
  derived: Map<Field, Derived>,
  suggestions: Map<Field, (Int, Int)>,
  conflicts: List<Clash>,
}

// The entries are in the order that they were typed, with at most one for each field.
pub fn solve(entries: [Entry]) -> Solution {
  claim result.accounts_for(entries)

  // There's a conflict just when the entries don't fit, and then every culprit is in one.
  claim result.conflicts.is_empty() == all_fit(entries)
  claim result.conflicts.is_empty() or result.blames_culprits(entries)

  claim terminates

  solution = solve_blaming(none, entries)
  if solution.conflicts.is_empty() { return solution }

  // Rounded entries may fail to fit by themselves, and yet fit among others. So they can have been
  // blamed in place of the one entry that's wrong.
  overlooked =
    entries.filter(entry => not solution.blames(entry.field) and is_culprit(entry.field, entries))
  if overlooked.is_empty() { return solution }
  blamed =
    entries.filter(entry => solution.blames(entry.field) and is_culprit(entry.field, entries))
  culprits = fields_of(overlooked).union(fields_of(blamed))
  prove culprits.has(overlooked[0].field)

  prove every entry in entries {
    if is_culprit(entry.field, entries) { culprits.has(entry.field) }
  }

  solve_blaming(conflict_naming(culprits, entries), entries)
}

pub fn Solution.blames(self, field: Field) -> Bool {
  claim result == is_blamed(field, @conflicts)

  @conflicts.any(conflict => conflict.sources().has(field))
}

// Sets aside the entries of one conflict after another, until the rest fit. `first` comes before
// any that it finds.
fn solve_blaming(first: Clash?, entries: [Entry]) -> Solution {
  proved require if first is some(conflict) { are_entries(conflict.sources(), entries) }
  claim if first is some(conflict) {
    result.conflicts.size > 0 and identical(result.conflicts[0], conflict)
  } else {
    result.conflicts.is_empty() == all_fit(entries)
  }

  claim result.accounts_for(entries)
  claim terminates

  var trusted = copy entries, conflicts = List<Clash>()
  if first is some(conflict) {
    trusted.retain(entry => not conflict.sources().has(entry.field))
    conflicts.push(conflict)
  }

  loop {
    invariant if first is some(conflict) {
      conflicts.size > 0 and identical(conflicts[0], conflict)
    } else if conflicts.is_empty() {
      identical(trusted, entries)
    } else {
      not all_fit(entries)
    }

    invariant every conflict in conflicts { are_entries(conflict.sources(), entries) }
    invariant every entry in trusted {
      entries.has(entry) and not is_blamed(entry.field, conflicts)
    }

    invariant every entry in entries { trusted.has(entry) or is_blamed(entry.field, conflicts) }
    invariant every at, conflict in conflicts {
      every field: Field {
        if conflict.sources().has(field) { not is_blamed(field, conflicts[..at]) }
      }
    }

    decreases trusted.size

    fit = derive_all(trusted) catch clash {
      conflict = conflict_behind(trusted, clash)
      trusted.retain(entry => not conflict.sources().has(entry.field))
      conflicts.push(conflict)
      continue
    }

    prove every source: Field {
      if is_entry(source, trusted) {
        is_entry(source, entries) and not is_blamed(source, conflicts)
      }
    }

    solution = Solution { derived: results(fit, trusted), suggestions: suggestions(fit), conflicts }

    // These are the exact amounts that the claim asks for.
    prove solution.rests_on(fit, entries)
    return solution
  }
}

// Whether the other entries fit without this one.
pub fn is_culprit(field: Field, entries: [Entry]) -> Bool { all_fit(without(entries, field)) }

pub fn without(entries: [Entry], field: Field) -> List<Entry> {
  entries.filter(entry => entry.field != field)
}

type Verdict = fits(Fit) | wrong_side(Clash) | no_fit

// Judges these entries as a whole form. That takes the search, and a check of the crosswind's side
// if there's no runway heading for the rules to check it by.
fn verdict(entries: [Entry]) -> Verdict {
  :fits(fit) = search(entries) else return :no_fit
  if fit.flight.get(:runway_heading) is none and wrong_side(entries) is some(clash) {
    return :wrong_side(clash)
  }

  :fits(fit)
}

// This is quicker than `derive_all`, since it doesn't look for the reason.
pub fn all_fit(entries: [Entry]) -> Bool { verdict(entries) is :fits(_) }

// Returns all that follows from the entries, or fails with a Clash if they don't fit.
fn derive_all(entries: [Entry]) -> Fit {
  claim succeeds == all_fit(entries)
  claim if succeeds { result.is_of(entries) }
  claim if fails clash { are_entries(clash.sources(), entries) }

  match verdict(entries) {
    :fits(fit) => fit
    :wrong_side(clash) => fail clash
    :no_fit => fail first_clash(entries)
  }
}

// Finds the entry at which these stopped fitting, and returns the Clash that adding it causes.
fn first_clash(entries: [Entry]) -> Clash {
  claim are_entries(result.sources(), entries)

  for count in reverse 0..entries.size {
    :fits(earlier) = search(entries[..count]) else continue
    var flight = earlier.flight
    for at, entry in entries[count..] {
      invariant relies_only_on(flight, entries) and flight.obeys_all_rules()

      flight = flight.with_exact(entry.field, entry.amount()) catch clash {
        :mismatch(field, first, second) = clash else return clash
        if flight.get(field) is none { return clash }

        // If the flights differ there, the sentence mustn't give one's value as the field's.
        if earlier.is_disputed(field) { return :no_fit(clash.sources()) }

        // A value that was there before this entry names what it named as a result.
        sources = relied_on(entries[..count + at], field, first)
        return :mismatch(field, Known { ..first, sources }, second)
      }
    }

    return :no_fit(fields_of(entries))
  }

  panic("an empty list fits")
}

// Returns the conflict to report for a clash. If that involves a crosswind from the wrong side, it
// blames just the three entries that show it, and not others such as the runway heading.
fn conflict_behind(entries: [Entry], clash: Clash) -> Clash {
  proved require are_entries(clash.sources(), entries)
  claim are_entries(result.sources(), entries)

  if wrong_side(entries) is some(conflict)
      and conflict.sources().list().any(field => clash.sources().has(field)) {
    return conflict
  }

  real_conflict(entries, clash)
}

// A clash shows that its entries can't all be exact, but they may still fit once one is rounded. In
// that case others are at fault.
fn real_conflict(entries: [Entry], clash: Clash) -> Clash {
  proved require are_entries(clash.sources(), entries)
  claim are_entries(result.sources(), entries)

  // Its entries don't fit in a blank form, or else no entry is left out.
  claim fit_alone(result.sources(), entries) is none
    or every entry in entries { result.sources().has(entry.field) }

  claim if fit_alone(clash.sources(), entries) is none { identical(result, clash) }

  if fit_alone(clash.sources(), entries) is none { return clash }

  at_fault = fewest_at_fault(entries, FieldSet.empty())
  if at_fault.list().is_empty() { panic("an empty list fits") }

  _ = derive_all(entries.filter(entry => at_fault.has(entry.field))) catch theirs {
    if fit_alone(theirs.sources(), entries) is none { return theirs }
  }

  :no_fit(at_fault)
}

// Returns a conflict that names all of the culprits.
fn conflict_naming(culprits: FieldSet, entries: [Entry]) -> Clash {
  proved require are_entries(culprits, entries)
  claim are_entries(result.sources(), entries) and result.sources().has_all(culprits)

  // Its entries don't fit in a blank form, or else no entry is left out.
  claim fit_alone(result.sources(), entries) is none
    or every entry in entries { result.sources().has(entry.field) }

  // With a culprit typed last, the clash says what the others make of it.
  for entry in entries {
    if not culprits.has(entry.field) { continue }
    _ = derive_all(without(entries, entry.field) + [entry]) catch clash {
      names_all = culprits.list().all(field => clash.sources().has(field))
      if names_all and fit_alone(clash.sources(), entries) is none { return clash }
      continue
    }
  }

  :no_fit(fewest_at_fault(entries, culprits))
}

// Drops entries, other than those in `kept`, for as long as the rest still don't fit.
fn fewest_at_fault(entries: [Entry], kept: FieldSet) -> FieldSet {
  claim fit_alone(result, entries) is none or every entry in entries { result.has(entry.field) }
  claim every field: Field {
    if result.has(field) {
      is_entry(field, entries)
    } else {
      not (kept.has(field) and is_entry(field, entries))
    }
  }

  var at_fault = fields_of(entries)
  for entry in reverse entries {
    if kept.has(entry.field) { continue }
    fewer = at_fault.without(entry.field)
    if fit_alone(fewer, entries) is none { at_fault = fewer }
  }

  at_fault
}

// Returns what the chosen entries give by themselves, in the same order, or none if they don't fit.
//
// This is the search without the `verdict`. Part of a form may lack the runway heading that lets
// its crosswind fit, and then the check of its side would find a conflict that the form doesn't
// have.
fn fit_alone(chosen: FieldSet, entries: [Entry]) -> Fit? {
  attempt = search(entries.filter(entry => chosen.has(entry.field)))
  if attempt is :fits(fit) { fit } else { none }
}

fn fields_of(entries: [Entry]) -> FieldSet {
  claim every field: Field { result.has(field) == is_entry(field, entries) }

  var set = FieldSet.empty()
  for entry in entries { set = set.union(FieldSet.only(entry.field)) }
  set
}

fn nearest_steps(field: Field, amount: F64) -> Int {
  field.round(amount) else panic("an amount that's out of range is a clash")
}

fn Entry.is_rounded_from(self, amount: F64) -> Bool {
  @field.steps_between(amount, @amount()) <= rounding
}

fn Entry.amount(self) -> F64 { @field.amount(@steps) }

// The rest of this file defines the terms that the claims use.

pub spec fn Solution.accounts_for(self, entries: [Entry]) -> Bool {
  // A conflict names at least one entry, and nothing else, so there's always something to release.
  (every conflict in @conflicts { are_entries(conflict.sources(), entries) })
    // No entry is in two conflicts.
    and (every at, conflict in @conflicts {
      every field: Field {
        if conflict.sources().has(field) { not is_blamed(field, @conflicts[..at]) }
      }
    })
    // A result names at least one entry, and nothing else. None of them is in a conflict.
    and (every field: Field {
      if @derived.get(field) is some(derived) {
        are_entries(derived.sources, entries) and every source: Field {
          if derived.sources.has(source) { not is_blamed(source, @conflicts) }
        }
      }
    })
    // One set of exact amounts obeys every rule, and agrees with all the results and with every
    // entry that's not in a conflict.
    and any fit: Fit { @rests_on(fit, entries) }
}

pub spec fn Solution.blames_culprits(self, entries: [Entry]) -> Bool {
  every entry in entries {
    if is_culprit(entry.field, entries) { is_blamed(entry.field, @conflicts) }
  }
}

pub spec fn Solution.rests_on(self, fit: Fit, entries: [Entry]) -> Bool {
  opaque
  fit.flight.obeys_all_rules()
    and relies_only_on(fit.flight, entries)
    and are_read_from(@derived, fit)
    and every entry in entries {
      is_blamed(entry.field, @conflicts) or agrees(fit.flight, entry)
    }
}

pub spec fn is_entry(field: Field, entries: [Entry]) -> Bool {
  any entry in entries { entry.field == field }
}

pub spec fn are_entries(sources: FieldSet, entries: [Entry]) -> Bool {
  sources.has_any() and every source: Field {
    if sources.has(source) { is_entry(source, entries) }
  }
}

pub spec fn is_blamed(field: Field, conflicts: [Clash]) -> Bool {
  any conflict in conflicts { conflict.sources().has(field) }
}

// Whether the entry is its field's exact amount, rounded. The limit isn't written as `rounding`, so
// that the proof fails if that grows.
pub spec fn agrees(flight: Derivation, entry: Entry) -> Bool {
  flight.get(entry.field) is some(known)
    and (identical(known.amount, entry.amount())
      or entry.field.steps_between(known.amount, entry.amount()) <= 0.500_001)
}

// Whether every premise is an entry, and every exact value is just as it was typed. Any other
// amount has to come from a rule, and so names the entries behind that rule's inputs.
pub spec fn relies_only_on(flight: Derivation, entries: [Entry]) -> Bool {
  every field: Field {
    (if flight.is_premise(field) { is_entry(field, entries) })
      and if flight.is_exact(field) {
        any entry in entries {
          entry.field == field and identical(flight.get(field)?.amount, some(entry.amount()))
        }
      }
  }
}
