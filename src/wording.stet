// The sentences that the screen shows.
import ./app { Notice }
import ./fields { BadValue, Field }

pub fn notice(event: Notice) -> Text {
  match event {
    :refused(field, problem) => bad_value(field, problem)
    :cleared(field, steps) => "Cleared {field.label}, which was {field.with_unit(steps)}."
  }
}

fn bad_value(field: Field, problem: BadValue) -> Text {
  match problem {
    :not_a_number => "{field.label} needs a plain number, with no unit or commas."
    :too_many_places => "{field.label} goes in steps of {field.with_unit(1)}."
    :out_of_range => "{field.label} has to be {range(field)}."
  }
}

fn range(field: Field) -> Text {
  "from {field.number(field.scale.low)} to {field.with_unit(field.scale.high)}"
}
