// What one search for exact entries has learned, so that it can skip choices that are bound to
// fail.
import ./field_set { FieldSet }
import ./fields { Field }
import ./rules { Rule }

// A way in which one field might be derived.
data Link { inputs: FieldSet, target: FieldSet, gives_only_zero: Bool }

const all_links = Rule.all.filter(rule => not rule.is_limit()).map(rule => Link {
  inputs: FieldSet.of(rule.inputs),
  target: FieldSet.only(rule.target),
  gives_only_zero: rule.gives_only_zero(),
})

// The entries in each of the `failed` sets can't all be exact.
pub type DeadEnds { typed: FieldSet, links: List<Link>, failed: List<FieldSet> = [] }

// `nonzero` has the typed fields whose values aren't zero.
pub fn DeadEnds.new(typed: FieldSet, nonzero: FieldSet) -> DeadEnds {
  links = all_links.filter(link => not (link.gives_only_zero and nonzero.includes(link.target)))
  DeadEnds { typed, links }
}

pub fn DeadEnds.add(edit self, failed: FieldSet) { @failed.push(failed) }

// Returns some of these entries that are known to fail together.
pub fn DeadEnds.within(self, exact: FieldSet) -> FieldSet? {
  @failed.first_where(failed => exact.includes(failed))
}

// If no choice among the undecided entries can complete the exact ones, returns those to blame.
pub fn DeadEnds.ahead(self, exact: FieldSet, undecided: FieldSet) -> FieldSet? {
  var usable = undecided, blamed = FieldSet.empty()
  for failed in @failed {
    rest = failed.difference(exact)
    if rest.count() == 1 and usable.includes(rest) {
      usable = usable.difference(rest)
      blamed = blamed.union(failed)
    }
  }

  if @might_give_all(exact.union(usable)) { none } else { blamed }
}

// Whether rules lead from these fields to every entry, if each of them has an answer.
fn DeadEnds.might_give_all(self, given: FieldSet) -> Bool {
  var reached = given
  for _ in Field.all {
    before = reached
    for link in @links {
      if reached.includes(link.inputs) { reached = reached.union(link.target) }
    }

    if reached == before or reached.includes(@typed) { break }
  }

  reached.includes(@typed)
}
