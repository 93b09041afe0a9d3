// Decides whether the entries fit together, and what they say about the other fields.
import ./derivation { Clash, Derivation }
import ./field_set { FieldSet }
import ./fields { Field }
import ./rules { Rule }

// Half a step, and a little more so that an exact tie can be rounded either way.
const rounding = 0.500_001

pub data Entry { field: Field, steps: Int }

// `sources` are the entries that produced the value, and `rule` was the last step.
pub data Derived { steps: Int, sources: FieldSet, rule: Rule }

// No entry is in two conflicts, and nothing is derived from an entry that's in one. `choices` has
// the fields for which the entries leave just two values.
pub data Solution {
  derived: Map<Field, Derived>,
  choices: Map<Field, (Int, Int)>,
  conflicts: List<Clash>,
}

// The entries are in the order that they were typed, with at most one for each field.
pub fn solve(entries: [Entry]) -> Solution {
  var trusted = copy entries, conflicts = List<Clash>()
  loop {
    if fit(trusted) is some(found) {
      return Solution { derived: results(found), choices: choices(found), conflicts }
    }

    conflict = find_conflict(trusted)
    trusted.retain(entry => not conflict.sources().has(entry.field))
    conflicts.push(conflict)
  }
}

// Returns all that follows from the entries, or none if they conflict.
//
// Someone who types more values than are needed has had to round some of them. So the entries fit
// if some can be taken as exact, and each of the others is what those give, rounded.
fn fit(entries: [Entry]) -> Derivation? { fit_from(Derivation.new(), entries, 0) }

// Each entry from `at` on is first tried as exact, and then as one that the others have to give.
// So the earliest entries are the sources wherever that works.
fn fit_from(found: Derivation, entries: [Entry], at: Int) -> Derivation? {
  if entries.any(entry => entry.is_contradicted_by(found)) { return none }
  entry = entries.get(at) else {
    return if entries.all(typed => found.get(typed.field) is not none) { copy found } else { none }
  }

  if found.get(entry.field) is none {
    with_entry: Derivation? = found.fixing(entry.field, entry.amount()) catch _ { none }
    if with_entry is some(next) and fit_from(next, entries, at + 1) is some(whole) { return whole }
  }

  fit_from(found, entries, at + 1)
}

fn Entry.is_contradicted_by(self, found: Derivation) -> Bool {
  known = found.get(@field) else return false
  @field.steps_between(known.amount, @amount()) > rounding
}

// Finds the entry after which the list stopped fitting, and says what's wrong with adding it.
fn find_conflict(entries: [Entry]) -> Clash {
  for at, entry in reverse entries {
    earlier = fit(entries[..at]) else continue
    _ = earlier.fixing(entry.field, entry.amount()) catch clash { return clash }
    break
  }

  panic("entries that don't fit have a clash")
}

fn results(found: Derivation) -> Map<Field, Derived> {
  var derived = Map<Field, Derived>()
  for field in Field.all {
    known = found.get(field) else continue
    rule = known.rule else continue
    derived[field] = Derived { steps: rounded(field, known.amount), sources: known.sources, rule }
  }

  derived
}

fn choices(found: Derivation) -> Map<Field, (Int, Int)> {
  var pairs = Map<Field, (Int, Int)>()
  for field in Field.all {
    fork = found.fork_for(field) else continue
    pairs[field] = (rounded(field, fork.low), rounded(field, fork.high))
  }

  pairs
}

fn rounded(field: Field, amount: F64) -> Int {
  field.round(amount) else panic("an amount that's out of range is a clash")
}

fn Entry.amount(self) -> F64 { @field.amount(@steps) }
