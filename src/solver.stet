// Decides whether the entries fit together, and what they say about the other fields.
//
// The part `search` looks for a fit, with the help of `choosing`, `dead_ends` and `reach`, and then
// `wrong_side` checks it. If there's none, `blame` says which entries to set aside. Once the rest
// fit, `results` reads out their values. `reordering` is only for reopening a lesson.
import random
import ./derivation { Clash, Derivation, Fork, Known, readers }
import ./field_set { FieldSet }
import ./fields { Field, air_fields }
import ./rules { Rule }

part blame, choosing, dead_ends, reach, reordering, results, search, wrong_side

// Half a step, and a little more so that an exact tie can be rounded either way.
const rounding = 0.500_001

pub data Entry { field: Field, steps: Int }

// `sources` are the entries that produced the value, and `rule` was the last step.
pub data Derived { steps: Int, sources: FieldSet, rule: Rule }

// No entry is in two conflicts, and nothing is derived from an entry that's in one. `suggestions`
// has the fields for which the entries leave just two values.
pub data Solution {
  derived: Map<Field, Derived>,
  suggestions: Map<Field, (Int, Int)>,
  conflicts: List<Clash>,
}

// The entries are in the order that they were typed, with at most one for each field.
pub fn solve(entries: [Entry]) -> Solution {
  claim result.accounts_for(entries)

  // There's a conflict just when the entries don't fit, and then every culprit is in one.
  claim result.conflicts.is_empty() == all_fit(entries)
  claim result.conflicts.is_empty() or result.blames_culprits(entries)

  claim terminates

  solution = solve_blaming(none, entries)
  if solution.conflicts.is_empty() { return solution }
  first = overlooked_conflict(solution, entries) else return solution
  solve_blaming(first, entries)
}

pub fn Solution.blames(self, field: Field) -> Bool {
  claim result == is_blamed(field, @conflicts)

  @conflicts.any(conflict => conflict.sources().has(field))
}

// Sets aside the entries of one conflict after another, until the rest fit. `first` comes before
// any that it finds.
fn solve_blaming(first: Clash?, entries: [Entry]) -> Solution {
  proved require if first is some(conflict) { are_entries(conflict.sources(), entries) }
  claim if first is some(conflict) {
    result.conflicts.size > 0 and identical(result.conflicts[0], conflict)
  } else {
    result.conflicts.is_empty() == all_fit(entries)
  }

  claim result.accounts_for(entries)
  claim terminates

  var trusted = copy entries, conflicts = List<Clash>()
  if first is some(conflict) {
    trusted.retain(entry => not conflict.sources().has(entry.field))
    conflicts.push(conflict)
  }

  loop {
    invariant if first is some(conflict) {
      conflicts.size > 0 and identical(conflicts[0], conflict)
    } else if conflicts.is_empty() {
      identical(trusted, entries)
    } else {
      not all_fit(entries)
    }

    invariant every conflict in conflicts { are_entries(conflict.sources(), entries) }
    invariant every entry in trusted {
      entries.has(entry) and not is_blamed(entry.field, conflicts)
    }

    invariant every entry in entries { trusted.has(entry) or is_blamed(entry.field, conflicts) }
    invariant every at, conflict in conflicts {
      every field: Field {
        if conflict.sources().has(field) { not is_blamed(field, conflicts[..at]) }
      }
    }

    decreases trusted.size

    fit = derive_all(trusted) catch clash {
      conflict = conflict_behind(trusted, clash)
      trusted.retain(entry => not conflict.sources().has(entry.field))
      conflicts.push(conflict)
      continue
    }

    prove every source: Field {
      if is_entry(source, trusted) {
        is_entry(source, entries) and not is_blamed(source, conflicts)
      }
    }

    solution = Solution { derived: results(fit, trusted), suggestions: suggestions(fit), conflicts }

    // These are the exact amounts that the claim asks for.
    prove solution.rests_on(fit, entries)
    return solution
  }
}

pub fn without(entries: [Entry], field: Field) -> List<Entry> {
  entries.filter(entry => entry.field != field)
}

type Verdict = fits(Fit) | wrong_side(Clash) | no_fit

// Judges these entries as a whole form. That takes the search, and a check of the crosswind's side
// if there's no runway heading for the rules to check it by.
fn verdict(entries: [Entry]) -> Verdict {
  :fits(fit) = search(entries) else return :no_fit
  if fit.flight.get(:runway_heading) is none and wrong_side(entries) is some(clash) {
    return :wrong_side(clash)
  }

  :fits(fit)
}

// This is quicker than `derive_all`, since it doesn't look for the reason.
pub fn all_fit(entries: [Entry]) -> Bool { verdict(entries) is :fits(_) }

// Returns all that follows from the entries, or fails with a Clash if they don't fit.
fn derive_all(entries: [Entry]) -> Fit {
  claim succeeds == all_fit(entries)
  claim if succeeds { result.is_of(entries) }
  claim if fails clash { are_entries(clash.sources(), entries) }

  match verdict(entries) {
    :fits(fit) => fit
    :wrong_side(clash) => fail clash
    :no_fit => fail first_clash(entries)
  }
}

// Returns what the chosen entries give by themselves, in the same order, or none if they don't fit.
//
// It skips the `verdict`'s check of the crosswind's side. Part of a form may lack the runway
// heading that lets its crosswind fit, and the check would then find a conflict that the form
// doesn't have.
fn fit_alone(chosen: FieldSet, entries: [Entry]) -> Fit? {
  attempt = search(entries.filter(entry => chosen.has(entry.field)))
  if attempt is :fits(fit) { fit } else { none }
}

fn fields_of(entries: [Entry]) -> FieldSet {
  claim every field: Field { result.has(field) == is_entry(field, entries) }

  var set = FieldSet.empty()
  for entry in entries { set = set.union(FieldSet.only(entry.field)) }
  set
}

fn nearest_steps(field: Field, amount: F64) -> Int {
  field.round(amount) else panic("an amount that's out of range is a clash")
}

fn Entry.is_rounded_from(self, amount: F64) -> Bool {
  @field.steps_between(amount, @amount()) <= rounding
}

fn Entry.amount(self) -> F64 { @field.amount(@steps) }

// The rest of this file defines the terms that the claims use.

pub spec fn Solution.accounts_for(self, entries: [Entry]) -> Bool {
  // A conflict names at least one entry, and nothing else, so there's always something to release.
  (every conflict in @conflicts { are_entries(conflict.sources(), entries) })
    // No entry is in two conflicts.
    and (every at, conflict in @conflicts {
      every field: Field {
        if conflict.sources().has(field) { not is_blamed(field, @conflicts[..at]) }
      }
    })
    // A result names at least one entry, and nothing else. None of them is in a conflict.
    and (every field: Field {
      if @derived.get(field) is some(derived) {
        are_entries(derived.sources, entries) and every source: Field {
          if derived.sources.has(source) { not is_blamed(source, @conflicts) }
        }
      }
    })
    // One set of exact amounts obeys every rule, and agrees with all the results and with every
    // entry that's not in a conflict.
    and any fit: Fit { @rests_on(fit, entries) }
}

pub spec fn Solution.blames_culprits(self, entries: [Entry]) -> Bool {
  every entry in entries {
    if is_culprit(entry.field, entries) { is_blamed(entry.field, @conflicts) }
  }
}

pub spec fn Solution.rests_on(self, fit: Fit, entries: [Entry]) -> Bool {
  opaque
  fit.flight.obeys_all_rules()
    and relies_only_on(fit.flight, entries)
    and are_read_from(@derived, fit)
    and every entry in entries {
      is_blamed(entry.field, @conflicts) or agrees(fit.flight, entry)
    }
}

pub spec fn is_entry(field: Field, entries: [Entry]) -> Bool {
  any entry in entries { entry.field == field }
}

pub spec fn are_entries(sources: FieldSet, entries: [Entry]) -> Bool {
  sources.has_any() and every source: Field {
    if sources.has(source) { is_entry(source, entries) }
  }
}

pub spec fn is_blamed(field: Field, conflicts: [Clash]) -> Bool {
  any conflict in conflicts { conflict.sources().has(field) }
}

// Whether the entry is its field's exact amount, rounded. The limit isn't written as `rounding`, so
// that the proof fails if that grows.
pub spec fn agrees(flight: Derivation, entry: Entry) -> Bool {
  flight.get(entry.field) is some(known)
    and (identical(known.amount, entry.amount())
      or entry.field.steps_between(known.amount, entry.amount()) <= 0.500_001)
}

// Whether every premise is an entry, and every exact value is just as it was typed. Any other
// amount has to come from a rule, and so names the entries behind that rule's inputs.
pub spec fn relies_only_on(flight: Derivation, entries: [Entry]) -> Bool {
  every field: Field {
    (if flight.is_premise(field) { is_entry(field, entries) })
      and if flight.is_exact(field) {
        any entry in entries {
          entry.field == field and identical(flight.get(field)?.amount, some(entry.amount()))
        }
      }
  }
}
