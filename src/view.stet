// What the screen shows.
import extra/term_ui as ui
import extra/tui { Run, Style }
import ./app { App }
import ./fields { Field }
import ./keys
import ./wording

const muted = Style { dim: true }
const alarm = Style { color: :red, bold: true }

const label_width = 17
const number_width = 9
const unit_width = 8

// This runs again after every key, so it changes the state only inside a handler.
pub fn show(edit app: App) {
  ui.intercept_keys(event => {
    action = keys.action_for(event, app.mode) else return false
    app.apply(action)
    true
  })

  if ui.is_pressed(:char('q')) { ui.quit() }

  ui.panel("Path", () => for field in Field.all { field_row(app, field) })
  ui.spacer()
  notice_line(app)
  ui.label(keys.help(app.mode), style: muted)
}

fn field_row(app: App, field: Field) {
  is_selected = field == app.selected
  (number, status, style) = if is_selected and app.mode is :editing(draft) {
    ("{draft.last_bytes(number_width - 1)}_", "editing", Style { color: :yellow, bold: true })
  } else if app.form.typed(field) is some(steps) {
    (field.number(steps), "typed", Style { bold: true })
  } else {
    ("-", "undetermined", muted)
  }

  value = number.pad_start(number_width) + field.scale.unit.pad_end(unit_width)
  ui.styled_text(
    [
      Run { text: field.label.pad_end(label_width), style: Style { reverse: is_selected } },
      Run { text: value + status, style },
    ],
    wraps: false,
  )
}

fn notice_line(app: App) {
  notice = app.notice else return ui.label("")
  ui.label(wording.notice(notice), style: if notice is :refused(_, _) { alarm } else { Style {} })
}
