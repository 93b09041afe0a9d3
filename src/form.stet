// What the instructor has typed, and what follows from it.
import ./derivation { Clash }
import ./field_set { FieldSet }
import ./fields { Field, air_fields }
import ./solver { Derived, Entry, Fit, Solution }

pub type Cell = typed(steps: Int) | derived(Derived) | undetermined

// What would happen if an entry were released. `becomes` is the value that its field would get.
pub data Offer { entry: Entry, becomes: Int?, conflicts_left: Size }

// What clearing an entry would do, besides changing the results that name it. It can do more
// because it may be what decides which of the other entries count as exact.
pub type SideEffect = new_conflict | changes(results: List<Field>)

// The entries are in the order that they were typed.
pub type Form { pub readonly entries: List<Entry>, solution: Solution }
  // Every result comes from the entries that are there now, so a cleared one leaves nothing behind.
  claim identical(@solution, solver.solve(@entries))
  // A conflict names at least one entry, and nothing else.
  claim every conflict in @solution.conflicts { solver.are_entries(conflict.sources(), @entries) }
  // So does a result, and none of its entries is in a conflict.
  claim every field: Field {
    if @solution.derived.get(field) is some(derived) { @can_rely_on(derived.sources) }
  }
  // Each entry is in range, and none is hidden by another for its field.
  claim every entry in @entries {
    entry.field.allows(entry.steps) and @typed(entry.field) == entry.steps
  }
  // These repeat claims of `solve`, for the proofs below.
  claim any fit: Fit { @solution.rests_on(fit, @entries) }
  claim @solution.conflicts.is_empty() == solver.all_fit(@entries)
  claim @solution.conflicts.is_empty() or @solution.blames_culprits(@entries)

pub fn Form.new() -> Form { Form.of([]) }

// Returns a form with these entries, in an order that gives these results if one can be found. The
// results only choose the order, so the form never shows one that its entries don't give.
pub fn Form.restored(entries: [Entry], results: [Entry]) -> Form {
  proved require every entry in entries { entry.field.allows(entry.steps) }
  proved require every first in entries {
    every second in entries {
      if first.field == second.field { first.steps == second.steps }
    }
  }

  claim every field: Field {
    result.typed(field) == entries.first_where(entry => entry.field == field)?.steps
  }

  Form.of(solver.order_giving(results, entries))
}

fn Form.of(take entries: List<Entry>) -> Form {
  proved require every entry in entries { entry.field.allows(entry.steps) }
  proved require every first in entries {
    every second in entries {
      if first.field == second.field { first.steps == second.steps }
    }
  }

  solution = solver.solve(entries)
  Form { entries, solution }
}

pub fn Form.typed(self, field: Field) -> Int? {
  @entries.first_where(entry => entry.field == field)?.steps
}

pub fn Form.enter(edit self, field: Field, steps: Int) {
  require field.allows(steps)
  claim @typed(field) == steps
  claim every other: Field {
    if other != field { @typed(other) == (old self).typed(other) }
  }

  // The order decides which entries count as exact, so one that hasn't changed keeps its place.
  if @typed(field) == steps { return }

  var entries = solver.without(@entries, field)
  entries.push(Entry { field, steps })
  self = Form.of(entries)
}

pub fn Form.clear(edit self, field: Field) {
  claim @typed(field) is none
  claim every other: Field {
    if other != field { @typed(other) == (old self).typed(other) }
  }

  self = @without(field)
}

pub fn Form.cell(self, field: Field) -> Cell {
  // A result never takes the place of a typed value, or passes for one.
  claim match result {
    :typed(steps) => @typed(field) == steps
    :derived(_) | :undetermined => @typed(field) is none
  }

  // A result is the solver's, with its rule and all of its sources.
  claim if result is :derived(derived) {
    @solution.derived.get(field) == derived and @can_rely_on(derived.sources)
  }

  // A result for the air names an entry for the air, so without one there's no such result.
  claim if result is :derived(derived) and air_fields.has(field) {
    derivation.has_air(derived.sources)
  }

  if @typed(field) is some(steps) { return :typed(steps) }
  if @solution.derived.get(field) is some(derived) { :derived(derived) } else { :undetermined }
}

spec fn Form.can_rely_on(self, sources: FieldSet) -> Bool {
  sources.has_any() and every source: Field {
    if sources.has(source) {
      @typed(source) is not none and not solver.is_blamed(source, @solution.conflicts)
    }
  }
}

pub fn Form.value(self, field: Field) -> Int? {
  claim result
    == if @typed(field) is some(steps) { some(steps) } else { @solution.derived.get(field)?.steps }

  match @cell(field) {
    :typed(steps) => steps
    :derived(derived) => derived.steps
    :undetermined => none
  }
}

// Returns the two values that an undetermined field could have, if the entries leave no others.
pub fn Form.suggestion(self, field: Field) -> (Int, Int)? { @solution.suggestions.get(field) }

// Returns the derived fields that this entry helped to produce.
pub fn Form.results_of(self, entry: Field) -> List<Field> {
  // Nothing relies on a field that was cleared, or on an entry that's in a conflict.
  claim if @typed(entry) is none or @is_in_conflict(entry) { result.is_empty() }

  Field.all.filter(field => @cell(field) is :derived(derived) and derived.sources.has(entry))
}

// Returns none if there'd be no side effect, or unless the field is an entry outside any conflict.
// This solves the form again, so it's too slow to call while drawing.
pub fn Form.side_effect(self, cleared: Field) -> SideEffect? {
  claim if @typed(cleared) is not none and not @is_in_conflict(cleared) {
    spec after = @without(cleared)
    (result is some(:new_conflict))
      == any field: Field { after.is_in_conflict(field) and not @is_in_conflict(field) }
  }

  // Short of a conflict, it lists just the results that would change without naming the entry.
  claim if @typed(cleared) is not none
      and not @is_in_conflict(cleared)
      and result is not some(:new_conflict) {
    every field: Field {
      (result is some(:changes(results)) and results.has(field))
        == (@cell(field) is :derived(derived)
          and not derived.sources.has(cleared)
          and @without(cleared).value(field) != derived.steps)
    }
  }

  if @typed(cleared) is none or @is_in_conflict(cleared) { return none }
  after = @without(cleared)
  if Field.all.any(field => after.is_in_conflict(field) and not @is_in_conflict(field)) {
    return :new_conflict
  }

  moved = Field.all.filter(
    field => @cell(field) is :derived(derived)
      and not derived.sources.has(cleared)
      and after.value(field) != derived.steps
  )
  if moved.is_empty() { none } else { :changes(moved) }
}

pub fn Form.conflicts(self) -> [Clash] {
  // No contradiction among the values that the form has goes unreported.
  claim if result.is_empty() { @is_consistent() }

  prove every fit: Fit {
    if @solution.conflicts.is_empty() and @solution.rests_on(fit, @entries) {
      @is_rounded_from(fit)
    }
  }

  @solution.conflicts
}

// Whether the form's values are some exact amounts, rounded, and those amounts obey every rule.
pub spec fn Form.is_consistent(self) -> Bool {
  any fit: Fit { fit.flight.obeys_all_rules() and @is_rounded_from(fit) }
}

pub spec fn Form.is_rounded_from(self, fit: Fit) -> Bool {
  opaque
  every field: Field {
    match @cell(field) {
      :typed(steps) => solver.agrees(fit.flight, Entry { field, steps })
      :derived(derived) =>
        fit.flight.get(field) is some(known) and field.round(known.amount) == derived.steps
      :undetermined => fit.flight.get(field) is none or fit.is_disputed(field)
    }
  }
}

pub fn Form.is_in_conflict(self, field: Field) -> Bool {
  claim result == solver.is_blamed(field, @solution.conflicts)

  @solution.blames(field)
}

// Offers each entry that's in a conflict. Those that settle the most come first, and then the
// oldest, since the newest is likeliest to be what the instructor wants.
pub fn Form.offers(self) -> List<Offer> {
  // There's always a way out of a conflict.
  claim result.is_empty() == @conflicts().is_empty()

  // If one release would settle everything, it's among them.
  claim every entry in @entries {
    if @without(entry.field) returns after {
      if not @conflicts().is_empty() and after.conflicts().is_empty() {
        any offer in result { offer.entry == entry }
      }
    }
  }

  // The offers are just the entries that conflict, each with what releasing it would really do.
  claim every entry in @entries {
    if @is_in_conflict(entry.field) {
      any offer in result { offer.entry == entry }
    }
  }

  claim every offer in result {
    @typed(offer.entry.field) == offer.entry.steps
      and @is_in_conflict(offer.entry.field)
      and @foretells(offer)
  }

  prove @conflicts().is_empty() or any entry in @entries { @is_in_conflict(entry.field) } by {
    if not @conflicts().is_empty() {
      prove solver.are_entries(@solution.conflicts[0].sources(), @entries)
    }
  }

  prove every entry in @entries {
    if @without(entry.field) returns after {
      if not @conflicts().is_empty() and after.conflicts().is_empty() {
        @is_in_conflict(entry.field)
      }
    }
  }

  @entries
    .filter(entry => @is_in_conflict(entry.field))
    .map(entry => @offer(entry))
    .sorted_by(offer => offer.conflicts_left)
}

spec fn Form.foretells(self, offer: Offer) -> Bool {
  after = @without(offer.entry.field)
  offer.becomes == after.value(offer.entry.field) and offer.conflicts_left == after.conflicts().size
}

fn Form.without(self, field: Field) -> Form { Form.of(solver.without(@entries, field)) }

fn Form.offer(self, entry: Entry) -> Offer {
  claim result.entry == entry and @foretells(result)

  without = @without(entry.field)
  Offer { entry, becomes: without.value(entry.field), conflicts_left: without.conflicts().size }
}
