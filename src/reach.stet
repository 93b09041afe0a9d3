// Says whether any rules lead from some fields to some entries, without working out an amount. A
// yes may be wrong, since a rule may have no answer. A no never is, so a search can skip that work
// without changing what it finds.
part of solver

// A way in which one field might be derived.
data Link { inputs: FieldSet, target: FieldSet, gives_only_zero: Bool }

const links = Rule.all.filter(rule => not rule.is_limit()).map(rule => Link {
  inputs: FieldSet.of(rule.inputs),
  target: FieldSet.only(rule.target),
  gives_only_zero: rule.gives_only_zero(),
})

// The fields of the entries that are to be reached, and those of them that aren't zero.
type Goal { fields: FieldSet, nonzero: FieldSet }

fn Goal.new(entries: [Entry]) -> Goal {
  Goal { fields: fields_of(entries), nonzero: fields_of(entries.filter(entry => entry.steps != 0)) }
}

fn Goal.might_follow_from(self, start: FieldSet) -> Bool {
  var reached = start
  for _ in Field.all {
    before = reached
    for link in links {
      if not reached.includes(link.inputs) { continue }
      if link.gives_only_zero and @nonzero.includes(link.target) { continue }
      reached = reached.union(link.target)
    }

    if reached == before or reached.includes(@fields) { break }
  }

  reached.includes(@fields)
}

fn might_give(older: [Entry], entry: Entry) -> Bool {
  Goal(older + [entry]).might_follow_from(fields_of(older))
}
