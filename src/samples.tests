// Helpers that the tests of several modules share.
import ./fields { Field }
import ./form { Form }

pub fn form_with(entries: [(Field, Str)]) -> Form {
  var filled = Form.new()
  for (field, typed) in entries { filled.enter(field, field.parse(typed)) }
  filled
}

// Returns "?" for a field that's undetermined.
pub fn shown(filled: Form, field: Field) -> Text {
  filled.value(field).map(steps => field.number(steps)) else "?"
}
