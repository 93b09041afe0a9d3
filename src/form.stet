// What the instructor has typed.
import ./fields { Field }

pub data Entry { field: Field, steps: Int }

// The entries are in the order that they were typed.
pub type Form { pub readonly entries: List<Entry> }

pub fn Form.new() -> Form { Form { entries: [] } }

pub fn Form.typed(self, field: Field) -> Int? {
  @entries.first_where(entry => entry.field == field)?.steps
}

pub fn Form.enter(edit self, field: Field, steps: Int) {
  require field.allows(steps)
  claim @typed(field) == steps
  claim every other: Field {
    if other != field { @typed(other) == (old self).typed(other) }
  }

  @entries.retain(entry => entry.field != field)
  @entries.push(Entry { field, steps })
}

pub fn Form.clear(edit self, field: Field) {
  claim @typed(field) is none
  claim every other: Field {
    if other != field { @typed(other) == (old self).typed(other) }
  }

  @entries.retain(entry => entry.field != field)
}
