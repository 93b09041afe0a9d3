// Where the exact entries leave two flights, such as a crosswind from either side, the rounded ones
// choose between them. Any field in which the flights differ will do.
part of solver

// The flights that fit some entries. There are `rivals` if an entry is what both of a fork's
// answers give, and no other tells them apart.
pub data Fit { flight: Derivation, rivals: List<Derivation> = [] }

// Whether the flights would show the field differently, which leaves it undetermined.
pub fn Fit.is_disputed(self, field: Field) -> Bool {
  @rivals.any(rival => shown_in(rival, field) != shown_in(@flight, field))
}

fn Fit.shown(self, field: Field) -> Int? {
  if @is_disputed(field) { none } else { shown_in(@flight, field) }
}

fn shown_in(flight: Derivation, field: Field) -> Int? { field.round(try flight.get(field)?.amount) }

// Returns the two values that are left for a field that isn't shown, if there are no others.
fn Fit.suggestion(self, field: Field) -> (Int, Int)? {
  if @shown(field) is not none { return none }
  var values = try possible_in(@flight, field)
  for rival in @rivals { values.append(try possible_in(rival, field)) }
  (low, high) = (try values.min(), try values.max())
  if values.all(steps => steps == low or steps == high) { (low, high) } else { none }
}

fn possible_in(flight: Derivation, field: Field) -> List<Int>? {
  fork = flight.fork_for(field) else return [try shown_in(flight, field)]
  [nearest_steps(field, fork.low), nearest_steps(field, fork.high)]
}

fn Fit.looks_like(self, other: Fit) -> Bool {
  Field.all.all(
    field => @shown(field) == other.shown(field) and @suggestion(field) == other.suggestion(field)
  )
}

// `blames` has the entries that can't all be exact, and any rounded one that shows it.
type Attempt = fits(Fit) | blames(FieldSet)

// Finds the flights that give every entry, by trying both answers of each fork that it takes.
fn choose(flight: Derivation, entries: [Entry]) -> Attempt {
  claim if relies_only_on(flight, entries) and flight.obeys_all_rules() { result.is_sound(entries) }
  decreases (flight.unknown_count(), 1)

  if disagreement(flight, entries) is some(blamed) { return :blames(blamed) }
  if entries.all(entry => flight.get(entry.field) is not none) { return :fits(Fit { flight }) }

  fork = flight.open_fork() else return :blames(FieldSet.empty())
  attempts = (pick(flight, entries, fork, fork.low), pick(flight, entries, fork, fork.high))
  (left, amount, reasons) = match attempts {
    (:fits(low), :fits(high)) =>
      return :fits(Fit { ..low, rivals: low.rivals + [high.flight] + high.rivals })
    (:fits(low), :blames(against_high)) => (low, fork.low, against_high)
    (:blames(against_low), :fits(high)) => (high, fork.high, against_low)
    (:blames(against_low), :blames(against_high)) => return :blames(against_low.union(against_high))
  }

  // The answer that's left is picked again, so that it names the entries that ruled out the other.
  // Those can change the route to a result, which mustn't tip a tie.
  again = pick(flight, entries, fork, amount, reasons)
  if again is :fits(named) and named.looks_like(left) { again } else { :fits(left) }
}

fn pick(
  flight: Derivation,
  entries: [Entry],
  fork: Fork,
  amount: F64,
  reasons: FieldSet = FieldSet.empty(),
) -> Attempt {
  proved require flight.is_answer(fork, amount) and flight.get(fork.rule.target) is none
  claim if relies_only_on(flight, entries) and has_only_entries(reasons, entries) {
    result.is_sound(entries)
  }

  decreases (flight.unknown_count(), 0)

  // An entry in the fork's own field can rule out an answer before anything is derived from it.
  own = entries.first_where(entry => entry.field == fork.rule.target)
  if own is some(entry) and not entry.is_rounded_from(amount) {
    return :blames(fork.sources.union(FieldSet.only(entry.field)))
  }

  picked = flight.with_answer(fork, amount, reasons) catch clash { return :blames(clash.sources()) }
  prove if relies_only_on(flight, entries) and has_only_entries(reasons, entries) {
    relies_only_on(picked, entries)
  }

  choose(picked, entries)
}

// Returns the first entry that isn't its field's amount, rounded, with the sources of that amount.
fn disagreement(flight: Derivation, entries: [Entry]) -> FieldSet? {
  for entry in entries {
    known = flight.get(entry.field) else continue
    if not entry.is_rounded_from(known.amount) {
      return known.sources.union(FieldSet.only(entry.field))
    }
  }

  none
}

// Whether the entry would only choose among these flights, or among the answers that they leave
// open.
fn Fit.is_chosen_by(self, entry: Entry) -> Bool {
  if @rivals.is_empty() and @flight.get(entry.field) is not none { return false }
  ([@flight] + @rivals).any(flight => choose(flight, [entry]) is :fits(_))
}

// The rest of this file defines the terms that the claims use.

spec fn Fit.is_of(self, entries: [Entry]) -> Bool {
  relies_only_on(@flight, entries)
    and @flight.obeys_all_rules()
    and every entry in entries { agrees(@flight, entry) }
}

spec fn Attempt.is_sound(self, entries: [Entry]) -> Bool {
  match self {
    :fits(fit) => fit.is_of(entries)
    :blames(blamed) => has_only_entries(blamed, entries)
  }
}

spec fn has_only_entries(fields: FieldSet, entries: [Entry]) -> Bool {
  every field: Field {
    if fields.has(field) { is_entry(field, entries) }
  }
}
