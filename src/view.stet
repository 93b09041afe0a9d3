// What the screen shows.
import extra/term_ui as ui
import extra/tui { Style }
import ./app { App, Menu }
import ./derivation { Clash }
import ./export
import ./fields { Field }
import ./form { Form }
import ./keys
import ./wording

const muted = Style { dim: true }
const alarm = Style { color: :red, bold: true }
const success = Style { color: :green, bold: true }

// The form also has a marker, a status, a scrollbar and borders. It leaves 30 of 80 columns. To fit
// in that, a label shares its room with the number, and the two push the unit along if they must.
const number_end = 25
const unit_end = 33
const form_width = 50

const widest_number = 9

// Besides the fields, there are two borders, the notice and the help.
const full_height = Field.all.size + 4

// This runs again after every key, so it changes the state only inside a handler.
pub fn show(edit app: App) {
  ui.intercept_keys(event => {
    is_handled = keys.press(edit app, event)
    if app.has_quit { ui.quit() }
    is_handled
  })

  ui.with_size((columns, rows) => form_screen(app, columns, rows))
  match app.mode {
    :releasing(menu) => release_dialog(menu, app.form.conflicts())
    :asking(:discard_entries) => question("Quit?", "These entries haven't been exported.")
    :asking(:replace_file) => question("Replace the file?", "{app.file.display()} already exists.")
    :browsing | :editing(_) => {}
  }
}

fn form_screen(app: App, columns: Int, rows: Int) {
  ui.row(height: :fill, () => {
    ui.panel("Approach setup", width: :fixed(form_width), () => field_list(app))
    ui.column(width: :fill, () => {
      details_panel(app)
      status_panel(app)
    })
  })

  notice_line(app)

  // If there's no row to spare, a notice that wraps takes the help's row, and not a field's.
  extra_rows = app.notice.map(notice => rows_taken(wording.notice(notice), columns) - 1) else 0
  if extra_rows == 0 or rows >= full_height + extra_rows {
    ui.label(keys.help(app.mode), style: muted)
  }
}

fn rows_taken(text: Str, columns: Size) -> Int { tui.wrap([tui.Run { text }], columns).size }

// The list only highlights the selection and keeps it in view. `App` is what moves it.
fn field_list(app: App) {
  _ = ui.list("fields", Field.all.size, Int(app.selected), at => field_row(app, Field.all[at]))
}

fn field_row(app: App, field: Field) {
  // Unless it's being edited, the row has the field's value with its unit, and says what it is.
  claim before ui.label(line) {
    (field == app.selected and app.mode is :editing(_)) or reports(line, app.form, field)
  }

  claim ui.label called

  (number, word, style) = if field == app.selected and app.mode is :editing(draft) {
    ("{visible_part(draft)}_", "editing", Style { color: :yellow, bold: true })
  } else {
    cell_look(app.form, field)
  }

  is_source = app.form.cell(app.selected) is :derived(derived) and derived.sources.has(field)
  marker = if is_source { "• " } else { "  " }
  value = number.pad_start(number_end - field.label.size - 1) + field.scale.unit
  labeled = field.label + " " + value
  ui.label(marker + labeled.pad_end(unit_end) + word, style: style)
}

fn visible_part(draft: Str) -> Text {
  if draft.size <= widest_number { draft } else { "…{draft.last_bytes(widest_number - 1)}" }
}

spec fn reports(line: [u8], filled: Form, field: Field) -> Bool {
  match filled.cell(field) {
    :typed(steps) => has_value(line, field, steps)
      and line.ends_with(if filled.is_in_conflict(field) { "typed, clash" } else { "typed" })
    :derived(derived) => has_value(line, field, derived.steps) and line.ends_with("derived")
    :undetermined => line.ends_with("undetermined")
  }
}

// Only spaces come between the label and the number, so it has no other sign or digit.
spec fn has_value(line: [u8], field: Field, steps: Int) -> Bool {
  number = fixed_point_text(steps, field.scale.places)
  gap = repeated_byte(' ', number_end - field.label.size - 1 - number.char_count())
  line.contains(field.label.bytes + " " + gap + number + field.scale.unit)
}

// Returns a field's number, the word for its status, and its style.
fn cell_look(filled: Form, field: Field) -> (Text, Str, Style) {
  match filled.cell(field) {
    :typed(steps) if filled.is_in_conflict(field) => (field.number(steps), "typed, clash", alarm)
    :typed(steps) => (field.number(steps), "typed", Style { bold: true })
    :derived(derived) => (field.number(derived.steps), "derived", Style { color: :cyan })
    :undetermined => ("-", "undetermined", muted)
  }
}

fn details_panel(app: App) {
  field = app.selected
  ui.panel(field.label, height: :fit, () => {
    ui.text(field.meaning, style: muted)
    for line in wording.explanation(app.form, field, app.side_effect) { ui.text(line) }
  })
}

fn status_panel(app: App) {
  match export.refusal(app.form) {
    some(:conflict) => {
      clashes = app.form.conflicts().map(clash => wording.conflict(clash))
      status("Conflict", alarm, "Press r to release a value.", clashes)
    }
    some(:incomplete(missing)) => status("Incomplete", Style {}, wording.undetermined(missing), [
      "Type any value that you know.",
    ])
    none if app.is_exported() =>
      status("Exported", success, "This setup was saved.", [app.file.display()])
    none => status("Ready", success, "Press x to export.", [app.file.display()])
  }
}

fn status(title: Str, style: Style, headline: Str, paragraphs: [Text]) {
  ui.panel(title, height: :fill, gap: 1, border_style: style, () => {
    ui.text(headline, style: style)
    for paragraph in paragraphs { ui.text(paragraph) }
  })
}

// This covers the status panel, so it repeats the sentence of the chosen offer's conflict. If they
// don't both fit, it's the list that scrolls.
fn release_dialog(menu: Menu, conflicts: [Clash]) {
  chosen = menu.offers[menu.chosen].entry.field
  conflict = conflicts.first_where(clash => clash.sources().has(chosen))
    else panic("only entries in a conflict are offered")
  ui.dialog("release", "Release which value?", width: :fill, gap: 1, () => {
    count = menu.offers.size
    _ = ui.list(
      "offers",
      count,
      menu.chosen,
      height: :at_most(count),
      at => ui.label(wording.offer(menu.offers[at])),
    )
    ui.text(wording.conflict(conflict))
  })
}

fn question(title: Str, text: Str) {
  ui.dialog("question", title, () => {
    ui.text(text)
    ui.label("y yes  n no", style: muted)
  })
}

fn notice_line(app: App) {
  notice = app.notice else return ui.label("")
  is_refusal = notice is :not_opened(_, _) | :refused(_, _) | :not_exported(_) | :not_saved(_)
  ui.text(wording.notice(notice), style: if is_refusal { alarm } else { Style {} })
}
