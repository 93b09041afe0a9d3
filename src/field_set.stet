// A set of fields that's cheap to copy, since the solver makes one for each rule that it tries.
import ./fields { Field }

pub type FieldSet { bits: u32 }

pub fn FieldSet.empty() -> FieldSet { FieldSet { bits: 0 } }

pub fn FieldSet.only(field: Field) -> FieldSet { FieldSet { bits: u32(1) << Int(field) } }

pub fn FieldSet.has(self, field: Field) -> Bool { (@bits & FieldSet.only(field).bits) != 0 }

pub fn FieldSet.union(self, other: FieldSet) -> FieldSet { FieldSet { bits: @bits | other.bits } }

pub fn FieldSet.count(self) -> Int { @bits.count_ones() }

// The fields come in the order of the form.
pub fn FieldSet.list(self) -> List<Field> { Field.all.filter(field => @has(field)) }

test "a set has just the fields that were put in it" (fields: List<Field>) {
  var set = FieldSet.empty()
  for field in fields { set = set.union(FieldSet.only(field)) }
  expect set.list() == Field.all.filter(field => fields.has(field))
  expect set.count() == set.list().size
}
