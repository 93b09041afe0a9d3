// Shows quickly that some entries have no fit. It tries the same ways as `fit_in_order`, but in
// an order of its own, and skips those that are bound to fail. It never decides which fit the form
// shows.
part of solver

fn is_hopeless(entries: [Entry]) -> Bool {
  // The fields that the most rules read go first, since they fail soonest.
  sorted = entries.sorted_by(entry => -readers[Int(entry.field)].size)
  var dead_ends = DeadEnds(entries)
  dead_ends.rule_out(Derivation.new(), FieldSet.empty(), sorted, sorted) is not none
}

// Whether any rules lead from these entries to that one.
fn might_give(earlier: [Entry], entry: Entry) -> Bool {
  DeadEnds(earlier + [entry]).might_give_all(fields_of(earlier))
}

// A way in which one field might be derived.
data Link { inputs: FieldSet, target: FieldSet, gives_only_zero: Bool }

const all_links = Rule.all.filter(rule => not rule.is_limit()).map(rule => Link {
  inputs: FieldSet.of(rule.inputs),
  target: FieldSet.only(rule.target),
  gives_only_zero: rule.gives_only_zero(),
})

// The entries in each of the `failed` sets can't all be exact.
type DeadEnds { typed: FieldSet, links: List<Link>, failed: List<FieldSet> = [] }

fn DeadEnds.new(entries: [Entry]) -> DeadEnds {
  nonzero = fields_of(entries.filter(entry => entry.steps != 0))
  links = all_links.filter(link => not (link.gives_only_zero and nonzero.includes(link.target)))
  DeadEnds { typed: fields_of(entries), links }
}

// Returns the entries to blame if they don't fit, whichever candidates are added to the `exact`
// ones that the flight has.
fn DeadEnds.rule_out(
  edit self,
  flight: Derivation,
  exact: FieldSet,
  entries: [Entry],
  candidates: [Entry],
) -> FieldSet? {
  decreases candidates.size

  for entry in entries {
    known = flight.get(entry.field) else continue
    if not entry.is_rounded_from(known.amount) { return @remember(known.sources) }
  }

  entry = candidates.first() else {
    return if choose(flight, entries) is :blames(blamed) { blamed } else { none }
  }

  rest = candidates[1..]
  if flight.get(entry.field) is not none { return @rule_out(flight, exact, entries, rest) }

  with_entry = exact.union(FieldSet.only(entry.field))
  suspects = if @failed.first_where(failed => with_entry.includes(failed)) is some(failed) {
    failed
  } else {
    {
      next = flight.with_exact(entry.field, entry.amount())
      try @rule_out(next, with_entry, entries, rest)
    } catch clash {
      @remember(clash.sources())
    }
  }

  if not suspects.has(entry.field) { return suspects }
  others = @ahead(exact, fields_of(rest)) else @rule_out(flight, exact, entries, rest)
  suspects.union(try others)
}

fn DeadEnds.remember(edit self, failed: FieldSet) -> FieldSet {
  @failed.push(failed)
  failed
}

// If the undecided entries can't complete the exact ones, returns those to blame.
fn DeadEnds.ahead(self, exact: FieldSet, undecided: FieldSet) -> FieldSet? {
  var usable = undecided, blamed = FieldSet.empty()
  for failed in @failed {
    rest = failed.difference(exact)
    if rest.count() == 1 and usable.includes(rest) {
      usable = usable.difference(rest)
      blamed = blamed.union(failed)
    }
  }

  if @might_give_all(exact.union(usable)) { none } else { blamed }
}

// Whether rules lead from these fields to every entry, if each of them has an answer.
fn DeadEnds.might_give_all(self, given: FieldSet) -> Bool {
  var reached = given
  for _ in Field.all {
    before = reached
    for link in @links {
      if reached.includes(link.inputs) { reached = reached.union(link.target) }
    }

    if reached == before or reached.includes(@typed) { break }
  }

  reached.includes(@typed)
}
