// Works out what follows from some exact values, and remembers which of them each result came from.
import ./field_set { FieldSet }
import ./fields { Field, air_fields }
import ./rules { Outcome, Rule }

// Two routes to one field may differ by this much of a step, which allows for floating-point error.
const noise = 0.01

// An exact value has no rule, and is its own source. One of a fork's answers has its rule's sources
// as well as the reasons for picking it. `amount` is never rounded.
pub data Known { amount: F64, sources: FieldSet, rule: Rule? = none }

// Why some values can't all hold.
pub type Clash =
  | mismatch(Field, Known, Known)
  | out_of_range(Field, Known)
  | outside_air(Field, Known, FieldSet)  // The set also has the entries that bring in the air.
  | no_value(Field, FieldSet)
  | no_flight(FieldSet)
  | no_fit(FieldSet)  // It takes them all to rule out rounding, so no one field shows why.

pub fn Clash.sources(self) -> FieldSet {
  match self {
    :mismatch(_, first, second) => first.sources.union(second.sources)
    :out_of_range(_, known) => known.sources
    :outside_air(_, _, sources) | :no_value(_, sources) | :no_flight(sources) | :no_fit(sources) =>
      sources
  }
}

// A rule's two answers, such as a crosswind of the same strength from either side.
pub data Fork { rule: Rule, sources: FieldSet, low: F64, high: F64 }

type Values = [Known?; Field.all.size]

// A rule whose inputs are all known, with the sources of those inputs. The lowest rank goes first.
data Step { rule: Rule, sources: FieldSet, rank: Int }

// The rule with the fewest sources goes first, so a result doesn't name entries that it can do
// without. A tie goes by the order of the rules.
fn Step.new(rule: Rule, sources: FieldSet) -> Step {
  Step { rule, sources, rank: sources.count() * Rule.all.size + Int(rule) }
}

// For each field, the rules that have it as an input.
pub const readers = Field.all.map(field => Rule.all.filter(rule => rule.inputs.has(field)))

// Every rule whose inputs are known has been applied, and agrees with what's known. Only while a
// new value is being followed up do some wait on the agenda.
pub type Derivation {
  values: Values = [none; Field.all.size],
  agenda: List<Step> = [],
  forks: List<Fork> = [],
  premises: FieldSet = FieldSet.empty(),  // the exact fields, and the reasons for each answer
}
  // Every value, and every pair of answers, is traced back to premises.
  claim every field: Field {
    if @get(field) is some(known) { @can_cite(known.sources) }
  }
  claim every fork in @forks { @can_cite(fork.sources) }
  // No temperature is assumed: a value for the air always comes from a premise for the air.
  claim every field in air_fields {
    if @get(field) is some(known) { has_air(known.sources) }
  }
  // Each one is what its rule gives, and leaves out no source of that rule's inputs.
  claim every field: Field {
    if @get(field) is some(known) { @explains(field, known) }
  }
  claim every fork in @forks {
    @covers_inputs(fork.rule, fork.sources)
      and identical(outcome_for(@values, fork.rule), :either(fork.low, fork.high))
  }
  // A rule whose inputs are known holds, or has yet to be applied.
  claim every rule: Rule {
    if @has_inputs(rule) {
      @obeys(rule) or any step in @agenda { step.rule == rule }
    }
  }
  claim every step in @agenda {
    @covers_inputs(step.rule, step.sources) and @can_cite(step.sources)
  }

pub fn Derivation.new() -> Derivation {
  claim every field: Field { result.get(field) is none }
  claim result.obeys_all_rules()

  Derivation {}
}

pub fn Derivation.get(self, field: Field) -> Known? { @values[Int(field)] }

pub fn Derivation.is_exact(self, field: Field) -> Bool {
  @get(field) is some(known) and known.rule is none
}

// Returns what's known once this field is exact too, or fails with a Clash.
pub fn Derivation.with_exact(self, field: Field, amount: F64) -> Derivation {
  @with_known(field, Known { amount, sources: FieldSet.only(field) })
}

// The same, for one of a fork's answers. Whatever uses it relies on the fork's sources, and on the
// fields whose values are the `reasons` for picking it.
pub fn Derivation.with_answer(self, fork: Fork, amount: F64, reasons: FieldSet) -> Derivation {
  proved require @is_answer(fork, amount)
  claim if succeeds and @get(fork.rule.target) is none { result.unknown_count() < @unknown_count() }

  @with_known(fork.rule.target, Known {
    amount,
    sources: fork.sources.union(reasons),
    rule: fork.rule,
  })
}

fn Derivation.with_known(self, field: Field, added: Known) -> Derivation {
  proved require @explains(field, added) and added.sources.has_any()

  // No earlier value changes, and the new one is there, with all that the rules make of it.
  claim if succeeds { result.keeps(self) and result.obeys_all_rules() }
  claim if succeeds {
    result.get(field) is some(known) and is_near(field, known.amount, added.amount)
  }

  claim if succeeds {
    every other: Field {
      if result.is_premise(other) { @is_premise(other) or added.sources.has(other) }
    }
  }

  claim if succeeds {
    every other: Field {
      if result.is_exact(other) and not @is_exact(other) {
        other == field and identical(result.get(field), some(added))
      }
    }
  }

  claim if succeeds and @get(field) is none { result.unknown_count() < @unknown_count() }

  // A clash blames at least one premise, and nothing else.
  claim if fails clash {
    clash.sources().has_any() and every source: Field {
      if clash.sources().has(source) { added.sources.has(source) or @is_premise(source) }
    }
  }

  var next = copy self
  next.premises = @premises.union(added.sources)
  next.learn(field, added)
  spec learned = next
  next.apply_rules()
  while next.forced_answer() is some((target, known)) {
    invariant next.follows_from(learned)
    decreases next.unknown_count()

    next.learn(target, known)
    next.apply_rules()
  }

  next
}

// Returns the two amounts that are left for a field that isn't known.
pub fn Derivation.fork_for(self, field: Field) -> Fork? {
  if @get(field) is not none { return none }
  @forks.first_where(fork => fork.rule.target == field)
}

// Returns the sources that a value has besides those of its rule's inputs. It only has any if it's
// one of a fork's answers, and they're what ruled out the other.
pub fn Derivation.reasons_for(self, known: Known) -> FieldSet? {
  known.sources.difference(try sources_of(@values, try known.rule))
}

// Returns a fork whose field isn't known, if there is one.
pub fn Derivation.open_fork(self) -> Fork? {
  @forks.first_where(fork => @get(fork.rule.target) is none)
}

// Finds a fork with one answer that leads to a clash. The other answer then also relies on the
// entries that ruled it out.
fn Derivation.forced_answer(self) -> (Field, Known)? {
  claim if fails clash { @can_cite(clash.sources()) }
  claim if succeeds and result is some((target, known)) {
    @get(target) is none and known.rule is not none and @can_cite(known.sources)
  }

  claim if succeeds and result is some((target, known)) { @explains(target, known) }

  // It never guesses, and never passes over an answer that's ruled out.
  claim if succeeds and result is some((_, known)) {
    any fork in @forks {
      known.rule == fork.rule
        and (@is_left(known, fork, fork.low, fork.high)
          or @is_left(known, fork, fork.high, fork.low))
    }
  }

  claim if fails clash {
    any fork in @forks { @blames_both(clash.sources(), fork) }
  }

  claim if succeeds and result is none {
    every fork in @forks {
      @get(fork.rule.target) is not none
        or (@objection(fork, fork.low) is none and @objection(fork, fork.high) is none)
    }
  }

  for fork in @forks {
    Fork { rule, sources, low, high } = fork
    if @get(rule.target) is not none { continue }
    (amount, reasons) = match (@objection(fork, low), @objection(fork, high)) {
      (none, none) => continue
      (none, some(against_high)) => (low, against_high)
      (some(against_low), none) => (high, against_low)
      (some(against_low), some(against_high)) =>
        fail Clash.no_value(rule.target, sources.union(against_low).union(against_high))
    }

    return (rule.target, Known { amount, sources: sources.union(reasons), rule })
  }

  none
}

// Returns the entries that rule out this answer, or none if it's possible.
fn Derivation.objection(self, fork: Fork, amount: F64) -> FieldSet? {
  proved require @is_answer(fork, amount)
  claim if result is some(sources) { @can_cite(sources) }

  var trial = self
  {
    trial.learn(fork.rule.target, Known { amount, sources: fork.sources, rule: fork.rule })
    trial.apply_rules()
  } catch clash {
    return clash.sources()
  }

  none
}

fn Derivation.apply_rules(edit self) {
  claim @follows_from(old self) and @unknown_count() <= (old self).unknown_count()
  claim if succeeds { @obeys_all_rules() }
  claim if fails clash { @can_cite(clash.sources()) }

  while @agenda.find_min_by(step => step.rank) is some(at) {
    decreases (@unknown_count(), @agenda.size)

    Step { rule, sources, .. } = @agenda[at]
    outcome = rule.apply(input => @get(input)?.amount else panic("a rule reads only its inputs"))
    prove identical(outcome, outcome_for(@values, rule))
    spec before = @values
    match outcome {
      :amount(amount) => @learn(rule.target, Known { amount, sources, rule })
      :either(low, high) => @forks.push(Fork { rule, sources, low, high })
      :impossible => fail Clash.no_value(rule.target, sources)
      :outside_air => {
        height = @get(rule.target) else panic("the air's limits read their targets")
        fail Clash.outside_air(rule.target, height, sources)
      }
      :no_flight => fail Clash.no_flight(sources)
      :open => {}
    }

    proof only_inputs_matter(before, @values, rule)
    _ = @agenda.swap_remove(at)
  }
}

// Adds the rules that were waiting only for this field.
fn add_steps(edit agenda: List<Step>, values: Values, field: Field) {
  claim agenda.size >= old agenda.size
  claim every at in 0..old agenda.size { agenda[at] == (old agenda)[at] }
  claim every at in old agenda.size..agenda.size {
    agenda[at].rule.inputs.has(field)
      and are_sources_of(values, agenda[at].rule, agenda[at].sources)
  }

  claim every rule: Rule {
    if rule.inputs.has(field) and every input in rule.inputs { values[Int(input)] is not none } {
      any step in agenda { step.rule == rule }
    }
  }

  prove every rule: Rule { readers[Int(field)].has(rule) == rule.inputs.has(field) }
  for done, rule in readers[Int(field)] {
    invariant every earlier in readers[Int(field)][..done] {
      if every input in earlier.inputs { values[Int(input)] is not none } {
        any step in agenda { step.rule == earlier }
      }
    }

    sources = sources_of(values, rule) else continue
    agenda.push(Step(rule, sources))
  }
}

// Returns none unless all of the rule's inputs are known.
fn sources_of(values: Values, rule: Rule) -> FieldSet? {
  claim (result is not none) == every input in rule.inputs { values[Int(input)] is not none }
  claim if result is some(sources) { are_sources_of(values, rule, sources) }

  var sources = FieldSet.empty()
  for input in rule.inputs { sources = sources.union(try values[Int(input)]?.sources) }
  sources
}

fn Derivation.learn(edit self, field: Field, added: Known) {
  proved require @explains(field, added) and @can_cite(added.sources)

  claim @premises == old @premises
  claim if fails or (old self).get(field) is not none { identical(self, old self) }
  claim if succeeds and (old self).get(field) is none {
    identical(@get(field), some(added)) and @unknown_count() < (old self).unknown_count()
  }

  claim every other: Field {
    if other != field { identical(@get(other), (old self).get(other)) }
  }

  claim if succeeds {
    @get(field) is some(known) and is_near(field, known.amount, added.amount)
  }

  claim if fails clash { @can_cite(clash.sources()) }

  if @get(field) is some(known) {
    if field.steps_between(known.amount, added.amount) <= noise { return }
    fail Clash.mismatch(field, known, added)
  }

  if field.round(added.amount) is none { fail Clash.out_of_range(field, added) }
  spec before = self
  @values[Int(field)] = added
  add_steps(edit @agenda, @values, field)
  prove every at in before.agenda.size..@agenda.size { @agenda[at].sources.has_all(added.sources) }
  prove every rule: Rule {
    if before.has_inputs(rule) {
      identical(outcome_for(before.values, rule), outcome_for(@values, rule))
    }
  } by {
    only_inputs_matter(before.values, @values, rule)
  }
}

// The rest of this file defines the terms that the claims use.

pub spec fn Derivation.is_premise(self, field: Field) -> Bool { @premises.has(field) }

// Whether the set has at least one field, and only premises.
pub spec fn Derivation.can_cite(self, sources: FieldSet) -> Bool {
  sources.has_any() and every source: Field {
    if sources.has(source) { @is_premise(source) }
  }
}

pub spec fn has_air(sources: FieldSet) -> Bool {
  sources.has(:temperature) or sources.has(:isa_deviation) or sources.has(:indicated_airspeed)
}

pub spec fn Derivation.is_answer(self, fork: Fork, amount: F64) -> Bool {
  @forks.any(listed => identical(listed, fork))
    and (identical(amount, fork.low) or identical(amount, fork.high))
}

pub spec fn Derivation.explains(self, field: Field, known: Known) -> Bool {
  rule = known.rule else return known.sources == FieldSet.only(field)
  rule.target == field
    and @covers_inputs(rule, known.sources)
    and match outcome_for(@values, rule) {
      :amount(amount) => identical(known.amount, amount)
      :either(low, high) => identical(known.amount, low) or identical(known.amount, high)
      :open | :impossible | :outside_air | :no_flight => false
    }
}

// Whether the rule's inputs are all known, and rely on nothing outside the set.
spec fn Derivation.covers_inputs(self, rule: Rule, sources: FieldSet) -> Bool {
  every input in rule.inputs {
    @get(input) is some(known) and sources.has_all(known.sources)
  }
}

// Whether the set has all the sources of the rule's inputs, and no others.
spec fn are_sources_of(values: Values, rule: Rule, sources: FieldSet) -> Bool {
  (every input in rule.inputs {
    values[Int(input)] is some(known) and sources.has_all(known.sources)
  })
    and every source: Field {
      if sources.has(source) {
        any input in rule.inputs {
          values[Int(input)] is some(known) and known.sources.has(source)
        }
      }
    }
}

// Whether `known` is this answer of the fork, and names the entries that rule out the other.
spec fn Derivation.is_left(self, known: Known, fork: Fork, answer: F64, other: F64) -> Bool {
  identical(known.amount, answer)
    and @objection(fork, other) is some(reasons)
    and known.sources.has_all(reasons)
}

// Whether the set has the entries behind the fork, and those that rule out each of its answers.
spec fn Derivation.blames_both(self, sources: FieldSet, fork: Fork) -> Bool {
  sources.has_all(fork.sources)
    and @objection(fork, fork.low) is some(against_low)
    and sources.has_all(against_low)
    and @objection(fork, fork.high) is some(against_high)
    and sources.has_all(against_high)
}

pub spec fn Derivation.unknown_count(self) -> Int { @values.count(value => value is none) }

pub spec fn Derivation.keeps(self, earlier: Derivation) -> Bool {
  every field: Field {
    if earlier.get(field) is not none { identical(@get(field), earlier.get(field)) }
  }
}

// Whether nothing but results has been added since `earlier`.
spec fn Derivation.follows_from(self, earlier: Derivation) -> Bool {
  @keeps(earlier) and @premises == earlier.premises and every field: Field {
    if @is_exact(field) { earlier.is_exact(field) }
  }
}

pub spec fn Derivation.has_inputs(self, rule: Rule) -> Bool {
  every input in rule.inputs { @get(input) is not none }
}

pub spec fn Derivation.obeys_all_rules(self) -> Bool {
  every rule: Rule {
    if @has_inputs(rule) { @obeys(rule) }
  }
}

// This asks nothing of a rule that has two answers. Once its target is known, that's checked by the
// rules that solve the same relation in other ways.
pub spec fn Derivation.obeys(self, rule: Rule) -> Bool {
  match outcome_for(@values, rule) {
    :amount(amount) =>
      @get(rule.target) is some(known) and is_near(rule.target, known.amount, amount)
    :impossible | :outside_air | :no_flight => false
    :either(_, _) | :open => true
  }
}

// The limit isn't written as `noise`, so that the proof fails if that grows.
pub spec fn is_near(field: Field, first: F64, second: F64) -> Bool {
  identical(first, second) or field.steps_between(first, second) <= 0.01
}

spec fn outcome_for(values: Values, rule: Rule) -> Outcome {
  opaque
  rule.apply(input => values[Int(input)]?.amount else 0.0)
}

proof fn only_inputs_matter(first: Values, second: Values, rule: Rule) {
  require every input in rule.inputs { identical(first[Int(input)], second[Int(input)]) }
  claim identical(outcome_for(first, rule), outcome_for(second, rule))
}
