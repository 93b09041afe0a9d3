// What the instructor has typed, and what follows from it.
import ./derivation { Clash, Derivation }
import ./fields { Field }
import ./solver { Derived, Entry, Solution }

pub type Cell = typed(steps: Int) | derived(Derived) | undetermined

// What would happen if an entry were released. `becomes` is the value that its field would get.
pub data Offer { entry: Entry, becomes: Int?, conflicts_left: Size }

// The entries are in the order that they were typed.
pub type Form { pub readonly entries: List<Entry>, solution: Solution }
  // Every result comes from the entries that are there now, so a cleared one leaves nothing behind.
  claim identical(@solution, solver.solve(@entries))
  // This repeats a claim of `solve`, for the proofs below.
  claim any exact: Derivation { @solution.rests_on(exact, @entries) }

pub fn Form.new() -> Form { Form.of([]) }

fn Form.of(take entries: List<Entry>) -> Form {
  solution = solver.solve(entries)
  Form { entries, solution }
}

pub fn Form.typed(self, field: Field) -> Int? {
  @entries.first_where(entry => entry.field == field)?.steps
}

pub fn Form.enter(edit self, field: Field, steps: Int) {
  require field.allows(steps)
  claim @typed(field) == steps
  claim every other: Field {
    if other != field { @typed(other) == (old self).typed(other) }
  }

  var entries = @entries.filter(entry => entry.field != field)
  entries.push(Entry { field, steps })
  self = Form.of(entries)
}

pub fn Form.clear(edit self, field: Field) {
  claim @typed(field) is none
  claim every other: Field {
    if other != field { @typed(other) == (old self).typed(other) }
  }

  self = Form.of(@entries.filter(entry => entry.field != field))
}

pub fn Form.cell(self, field: Field) -> Cell {
  // A result never takes the place of a typed value, or passes for one.
  claim match result {
    :typed(steps) => @typed(field) == steps
    :derived(_) | :undetermined => @typed(field) is none
  }

  if @typed(field) is some(steps) { return :typed(steps) }
  if @solution.derived.get(field) is some(derived) { :derived(derived) } else { :undetermined }
}

pub fn Form.value(self, field: Field) -> Int? {
  match @cell(field) {
    :typed(steps) => steps
    :derived(derived) => derived.steps
    :undetermined => none
  }
}

// Returns the two values that an undetermined field could have, if the entries leave no others.
pub fn Form.choice(self, field: Field) -> (Int, Int)? { @solution.choices.get(field) }

// Returns the derived fields that this entry helped to produce.
pub fn Form.results_of(self, entry: Field) -> List<Field> {
  Field.all.filter(field => @cell(field) is :derived(derived) and derived.sources.has(entry))
}

pub fn Form.conflicts(self) -> [Clash] {
  // No contradiction among the values that the form has goes unreported.
  claim if result.is_empty() { @is_consistent() }

  prove every exact: Derivation {
    if @solution.conflicts.is_empty() and @solution.rests_on(exact, @entries) {
      @is_rounded_from(exact)
    }
  }

  @solution.conflicts
}

// Whether the form's values are some exact amounts, rounded, and those amounts obey every rule.
pub spec fn Form.is_consistent(self) -> Bool {
  any exact: Derivation { exact.obeys_all_rules() and @is_rounded_from(exact) }
}

pub spec fn Form.is_rounded_from(self, exact: Derivation) -> Bool {
  every field: Field {
    match @cell(field) {
      :typed(steps) => solver.agrees(exact, Entry { field, steps })
      :derived(derived) =>
        exact.get(field) is some(known) and field.round(known.amount) == derived.steps
      :undetermined => exact.get(field) is none
    }
  }
}

pub fn Form.is_in_conflict(self, field: Field) -> Bool {
  @conflicts().any(conflict => conflict.sources().has(field))
}

// Offers each entry that's in a conflict. Those that settle the most come first, and then the
// oldest, since the newest is likeliest to be what the instructor wants.
pub fn Form.offers(self) -> List<Offer> {
  @entries
    .filter(entry => @is_in_conflict(entry.field))
    .map(entry => @offer(entry))
    .sorted_by(offer => offer.conflicts_left)
}

fn Form.offer(self, entry: Entry) -> Offer {
  var without = copy self
  without.clear(entry.field)
  Offer { entry, becomes: without.value(entry.field), conflicts_left: without.conflicts().size }
}
