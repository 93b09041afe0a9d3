// Reads an exported file back into a form.
part of export

// The form shows what the file's entries give. `differing` has the fields where the file says
// something else, as it may once it's been edited by hand.
pub data Lesson { form: Form, differing: List<Field> }

// Why a file is refused.
pub type Flaw =
  | unreadable(reason: Text)
  | not_json(reason: Text)  // such as "must be JSON, but is empty"
  | no_typed_list
  | unknown(name: Text)  // The name is written as JSON, since it may not be a string.
  | repeated(Field)
  | no_value(Field)
  | bad_value(Field)

// Returns none if there's no such file.
pub fn open(file: Path) -> Lesson? fails Flaw {
  claim never uses files except [files.read]

  contents = {
    // Reading a pipe or a device might never end.
    kind = try io.stat(file)?.kind
    if kind is not :file | :folder { fail io.error(file, :not_file) }
    io.read(file, max_bytes: json.max_size)
  } catch problem {
    fail Flaw.unreadable("{problem.reason}")
  }

  read_lesson(contents)
}

fn read_lesson(contents: [u8]) -> Lesson fails Flaw {
  state = json.parse(contents) catch problem { fail Flaw.not_json("{problem.reason}") }
  typed = typed_fields(state)
  var entries = List<Entry>(), results = List<Entry>()
  for field in Field.all {
    if value_of(state, field) is some(steps) {
      entry = Entry { field, steps }
      if typed.has(field) { entries.push(entry) } else { results.push(entry) }
    } else if typed.has(field) {
      fail if state.at(key(field)).has_value() {
        Flaw.bad_value(field)
      } else {
        Flaw.no_value(field)
      }
    }
  }

  form = Form.restored(entries, results)
  differing = Field.all.filter(field => not has_same_value(state, form, field))
  Lesson { form, differing }
}

fn typed_fields(state: json.Doc) -> List<Field> fails Flaw {
  names = state.at("typed").as_list() else fail Flaw.no_typed_list
  var typed = List<Field>()
  for name in names {
    field = Field.all.first_where(field => name.as_text() == key(field))
      else fail Flaw.unknown(name.json())
    if typed.has(field) { fail Flaw.repeated(field) }
    typed.push(field)
  }

  typed
}

// Returns none unless the file has a number that could be typed into the field. It's never rounded.
fn value_of(state: json.Doc, field: Field) -> Int? {
  member = state.at(key(field))
  if member.value() is not :number(_) { return none }
  member.decimal(field.scale.low, field.scale.high, field.scale.places) catch _ { none }
}

fn has_same_value(state: json.Doc, filled: Form, field: Field) -> Bool {
  steps = filled.value(field) else return not state.at(key(field)).has_value()
  value_of(state, field) == steps
}
