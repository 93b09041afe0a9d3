// Reads a form for the tests of several modules, and checks rules that hold of any form.
import ./fields { Field }
import ./form { Form }

// Returns "?" for a field that's undetermined.
pub fn shown(filled: Form, field: Field) -> Text {
  filled.value(field).map(steps => field.number(steps)) else "?"
}

pub fn values_of(filled: Form) -> List<Int?> { Field.all.map(field => filled.value(field)) }

pub fn sources_of(filled: Form, field: Field) -> List<Field> {
  if filled.cell(field) is :derived(derived) { derived.sources.list() } else { [] }
}

// Returns the entries of each conflict.
pub fn conflicting(filled: Form) -> List<List<Field>> {
  filled.conflicts().map(conflict => conflict.sources().list())
}

pub fn with_entry(filled: Form, field: Field, steps: Int) -> Form {
  var next = copy filled
  next.enter(field, steps)
  next
}

pub fn expect_sources_give_results(filled: Form) {
  for field in Field.all {
    :derived(derived) = filled.cell(field) else continue
    var retyped = Form.new()
    for entry in filled.entries {
      if derived.sources.has(entry.field) { retyped.enter(entry.field, entry.steps) }
    }

    expect retyped.value(field) == derived.steps
  }
}

pub fn expect_suggestions_fit(filled: Form) {
  for field in Field.all {
    (low, high) = filled.suggestion(field) else continue
    for steps in [low, high] {
      expect with_entry(filled, field, steps).conflicts().is_empty()
    }
  }
}

// Types each value that just one of two suggestions would derive, and returns how many there were.
pub fn expect_any_field_chooses(filled: Form) -> Int {
  var tried = 0
  open = Field.all.filter(field => filled.value(field) is none)
  for suggesting in open {
    (low, high) = filled.suggestion(suggesting) else continue
    outcomes = [low, high].map(steps => with_entry(filled, suggesting, steps))
    for field in open.filter(field => outcomes[0].value(field) != outcomes[1].value(field)) {
      for outcome in outcomes {
        chosen = with_entry(filled, field, outcome.value(field) else continue)
        expect chosen.conflicts().is_empty() and values_of(chosen) == values_of(outcome)
        expect_sources_give_results(chosen)
        tried += 1
      }
    }
  }

  tried
}
