// Reads an exported file back into a form.
part of export

// The form shows what the file's entries give. `differing` has the fields where the file says
// something else, as it may once it's been edited by hand.
pub data Lesson { form: Form, differing: List<Field> }

// Why a file is refused.
pub type Flaw =
  | unreadable(reason: Text)
  | not_json(reason: Text)  // such as "must be JSON, but is empty"
  | no_typed_list
  | unknown(name: Text)  // The name is written as JSON, since it may not be a string.
  | repeated(Field)
  | no_value(Field)
  | bad_value(Field)

// Returns none if there's no such file.
pub fn open(file: Path) -> Lesson? fails Flaw {
  claim never uses files except [files.read]
  claim if succeeds and result is some(lesson) {
    any io.read(path, _) returned contents { path == file and lesson.is_read_from(contents) }
  }

  contents = {
    // Reading a pipe or a device might never end.
    kind = try io.stat(file)?.kind
    if kind is not :file | :folder { fail io.error(file, :not_file) }
    io.read(file, max_bytes: json.max_size)
  } catch problem {
    fail Flaw.unreadable("{problem.reason}")
  }

  read_lesson(contents)
}

fn read_lesson(contents: [u8]) -> Lesson fails Flaw {
  claim if succeeds { result.is_read_from(contents) }

  state = json.parse(contents) catch problem { fail Flaw.not_json("{problem.reason}") }
  typed = typed_fields(state)
  var entries = List<Entry>(), results = List<Entry>()
  for at, field in Field.all {
    invariant every entry in entries {
      entry.field.allows(entry.steps)
        and typed.has(entry.field)
        and number_in(state.source(), entry.field) == entry.steps
    }

    invariant every done in Field.all[..at] {
      if typed.has(done) { solver.is_entry(done, entries) }
    }

    if typed.has(field) {
      entries.push(typed_entry(state, field))
    } else if value_of(state, field) is some(steps) {
      results.push(Entry { field, steps })
    }
  }

  form = Form.restored(entries, results)
  Lesson { form, differing: differing_fields(state, form) }
}

fn typed_fields(state: json.Doc) -> List<Field> fails Flaw {
  claim if succeeds and is_strict(state) {
    every field: Field { result.has(field) == is_listed(state.source(), field) }
  }

  :list(names) = state.at("typed").value() else fail Flaw.no_typed_list
  typed = names.map(name => field_named(name) else fail Flaw.unknown(name.json()))
  repeated = Field.all.first_where(field => typed.count(listed => listed == field) > 1)
  if repeated is some(field) { fail Flaw.repeated(field) }
  typed
}

fn field_named(name: json.Node) -> Field? {
  text = try name.as_text()
  Field.all.first_where(field => key(field) == text)
}

fn typed_entry(state: json.Doc, field: Field) -> Entry fails Flaw {
  if not state.at(key(field)).has_value() { fail Flaw.no_value(field) }
  Entry { field, steps: value_of(state, field) else fail Flaw.bad_value(field) }
}

// Returns none unless the file has a number that could be typed into the field. It's never rounded.
fn value_of(state: json.Doc, field: Field) -> Int? {
  claim if result is some(steps) { field.allows(steps) }
  claim if result is some(steps) and is_strict(state) { number_in(state.source(), field) == steps }

  member = state.at(key(field))
  if member.value() is not :number(_) { return none }
  member.decimal(field.scale.low, field.scale.high, field.scale.places) catch _ { none }
}

fn differing_fields(state: json.Doc, filled: Form) -> List<Field> {
  claim every field: Field {
    if is_strict(state) and filled.value(field) is some(steps) {
      result.has(field) or number_in(state.source(), field) == steps
    }
  }

  Field.all.filter(field => not has_same_value(state, filled, field))
}

fn has_same_value(state: json.Doc, filled: Form, field: Field) -> Bool {
  steps = filled.value(field) else return not state.at(key(field)).has_value()
  value_of(state, field) == steps
}

// The rest of this file defines the terms that the claims use.

// Whether the entries are just the fields that are listed as typed, each with exactly the file's
// number. So is each result, unless it's said to differ.
spec fn Lesson.is_read_from(self, contents: [u8]) -> Bool {
  text = json.without_bom(contents)
  every field: Field {
    if @form.typed(field) is some(steps) {
      is_listed(text, field) and number_in(text, field) == steps
    } else {
      not is_listed(text, field)
        and (@form.value(field) is none
          or @differing.has(field)
          or number_in(text, field) == @form.value(field))
    }
  }
}

spec fn is_listed(text: [u8], field: Field) -> Bool {
  opaque
  any at in json.item_offsets(text, offset_of(text, "typed")) {
    json.text_at(text, at) == some(key(field).bytes)
  }
}

spec fn number_in(text: [u8], field: Field) -> Int? {
  opaque
  json.decimal_at(text, offset_of(text, key(field)), field.scale.places)
}

spec fn offset_of(text: [u8], name: [u8]) -> Int {
  json.first_member_offset(text, json.top_value_offset(text), name)
}

// This holds of whatever `json.parse` returns.
spec fn is_strict(state: json.Doc) -> Bool {
  state.is_parsed() and state.max_depth() == 100 and not state.last_duplicate_wins()
}
