// The state of the interface, and what the instructor can do to it. This module knows nothing about
// the screen or the keys.
import ./fields { BadValue, Field }
import ./form { Form }

pub type Mode =
  | browsing
  | editing(draft: Text)  // The form doesn't see a draft until it's confirmed.

// What the last action did, or why it was refused.
pub type Notice = refused(Field, BadValue) | cleared(Field, steps: Int) | nothing_to_clear(Field)

pub type Action = move(rows: Int) | write(Text) | erase | confirm | cancel | clear

pub type App {
  pub readonly form: Form,
  pub readonly selected: Field = :distance,
  pub readonly mode: Mode = :browsing,
  pub readonly notice: Notice? = none,
}

pub fn App.new() -> App { App { form: Form.new() } }

pub fn App.apply(edit self, action: Action) {
  @notice = none
  match copy @mode {
    :browsing => @browse(action)
    :editing(draft) => @edit_draft(draft, action)
  }
}

fn App.browse(edit self, action: Action) {
  match action {
    :move(rows) => @move(rows)
    :write(text) => @mode = :editing(text)
    :confirm => {
      steps = @form.value(@selected)
      @mode = :editing(steps.map(value => @selected.number(value)) else "")
    }
    :clear | :erase => @clear(@selected)
    :cancel => {}
  }
}

fn App.edit_draft(edit self, draft: Str, action: Action) {
  match action {
    :write(text) => @mode = :editing(draft + text)
    :erase => @mode = :editing(draft.first_bytes(max(draft.size - 1, 0)))
    :clear => @mode = :editing("")
    :cancel => @mode = :browsing
    :confirm => @commit(draft)
    :move(rows) => {
      @commit(draft)
      if @mode is :browsing { @move(rows) }
    }
  }
}

// A draft that's refused stays open, to be corrected. An empty one clears the entry.
fn App.commit(edit self, draft: Str) {
  if draft.is_blank() {
    @clear(@selected)
  } else {
    steps = @selected.parse(draft) catch problem {
      @notice = :refused(@selected, problem)
      return
    }

    @form.enter(@selected, steps)
  }

  @mode = :browsing
}

fn App.clear(edit self, field: Field) {
  steps = @form.typed(field) else {
    @notice = :nothing_to_clear(field)
    return
  }

  @form.clear(field)
  @notice = :cleared(field, steps)
}

fn App.move(edit self, rows: Int) {
  @selected = Field.all[(Int(@selected) + rows).floor_mod(Field.all.size)]
}
