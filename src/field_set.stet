// A set of fields that's cheap to copy, since the solver makes one for each rule that it tries.
import ./fields { Field }

pub type FieldSet { bits: u32 }

pub fn FieldSet.empty() -> FieldSet {
  claim every field: Field { not result.has(field) }

  FieldSet { bits: 0 }
}

pub fn FieldSet.only(field: Field) -> FieldSet {
  claim every other: Field { result.has(other) == (other == field) }

  FieldSet { bits: bit(field) }
}

pub fn FieldSet.of(fields: [Field]) -> FieldSet {
  var set = FieldSet.empty()
  for field in fields { set = set.union(FieldSet.only(field)) }
  set
}

fn bit(field: Field) -> u32 { u32(1) << Int(field) }

pub fn FieldSet.has(self, field: Field) -> Bool { (@bits & bit(field)) != 0 }

pub fn FieldSet.union(self, other: FieldSet) -> FieldSet {
  claim every field: Field { result.has(field) == (@has(field) or other.has(field)) }

  FieldSet { bits: @bits | other.bits }
}

pub fn FieldSet.without(self, field: Field) -> FieldSet {
  claim every other: Field { result.has(other) == (@has(other) and other != field) }

  FieldSet { bits: @bits & ~bit(field) }
}

pub fn FieldSet.difference(self, other: FieldSet) -> FieldSet {
  FieldSet { bits: @bits & ~other.bits }
}

pub fn FieldSet.includes(self, other: FieldSet) -> Bool { other.difference(self).bits == 0 }

pub fn FieldSet.count(self) -> Int { @bits.count_ones() }

// The fields come in the order of the form.
pub fn FieldSet.list(self) -> List<Field> {
  claim every field: Field { result.has(field) == @has(field) }

  Field.all.filter(field => @has(field))
}

pub spec fn FieldSet.has_any(self) -> Bool {
  any field: Field { @has(field) }
}

pub spec fn FieldSet.has_all(self, other: FieldSet) -> Bool {
  every field: Field {
    if other.has(field) { @has(field) }
  }
}

test "a set has just the fields that were put in it" (fields: List<Field>) {
  set = FieldSet.of(fields)
  expect set.list() == Field.all.filter(field => fields.has(field))
  expect set.count() == set.list().size
}

test "a set includes another just if nothing of that one is left over" (
  first: List<Field>,
  second: List<Field>,
) {
  left = Field.all.filter(field => second.has(field) and not first.has(field))
  expect FieldSet.of(second).difference(FieldSet.of(first)).list() == left
  expect FieldSet.of(first).includes(FieldSet.of(second)) == left.is_empty()
}
