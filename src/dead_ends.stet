// Shows quickly that some entries have no fit. It tries the same ways as `fit_in_order`, but in
// an order of its own, and skips those that are bound to fail. It never decides which fit the form
// shows.
part of solver

fn is_hopeless(entries: [Entry]) -> Bool {
  // The fields that the most rules read go first, since they fail soonest.
  sorted = entries.sorted_by(entry => -readers[Int(entry.field)].size)
  var dead_ends = DeadEnds { goal: Goal(entries) }
  dead_ends.rule_out(Derivation.new(), FieldSet.empty(), sorted, sorted) is not none
}

// The entries in each of the `failed` sets can't all be exact.
type DeadEnds { goal: Goal, failed: List<FieldSet> = [] }

// Returns the entries to blame if they don't fit, whichever candidates are added to the `exact`
// ones that the flight has.
fn DeadEnds.rule_out(
  edit self,
  flight: Derivation,
  exact: FieldSet,
  entries: [Entry],
  candidates: [Entry],
) -> FieldSet? {
  decreases candidates.size

  for entry in entries {
    known = flight.get(entry.field) else continue
    if not entry.is_rounded_from(known.amount) { return @remember(known.sources) }
  }

  entry = candidates.first() else {
    return if choose(flight, entries) is :blames(blamed) { blamed } else { none }
  }

  rest = candidates[1..]
  if flight.get(entry.field) is not none { return @rule_out(flight, exact, entries, rest) }

  with_entry = exact.union(FieldSet.only(entry.field))
  suspects = if @failed.first_where(failed => with_entry.includes(failed)) is some(failed) {
    failed
  } else {
    {
      next = flight.with_exact(entry.field, entry.amount())
      try @rule_out(next, with_entry, entries, rest)
    } catch clash {
      @remember(clash.sources())
    }
  }

  if not suspects.has(entry.field) { return suspects }
  others = @ahead(exact, fields_of(rest)) else @rule_out(flight, exact, entries, rest)
  suspects.union(try others)
}

fn DeadEnds.remember(edit self, failed: FieldSet) -> FieldSet {
  @failed.push(failed)
  failed
}

// If the undecided entries can't complete the exact ones, returns those to blame.
fn DeadEnds.ahead(self, exact: FieldSet, undecided: FieldSet) -> FieldSet? {
  var usable = undecided, blamed = FieldSet.empty()
  for failed in @failed {
    rest = failed.difference(exact)
    if rest.count() == 1 and usable.includes(rest) {
      usable = usable.difference(rest)
      blamed = blamed.union(failed)
    }
  }

  if @goal.might_follow_from(exact.union(usable)) { none } else { blamed }
}
