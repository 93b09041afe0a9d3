// The state of the interface, and what the instructor can do to it. This module knows nothing about
// the screen or the keys.
import io
import ./export { Flaw, Refusal }
import ./fields { BadValue, Field }
import ./form { Form, Offer, SideEffect }
import ./solver { Entry }

pub data Menu { offers: List<Offer>, chosen: Size } where chosen < offers.size

pub type Question = replace_file | discard_entries

pub type Mode =
  | browsing
  | editing(draft: Text)  // The form doesn't see a draft until it's confirmed.
  | releasing(Menu)
  | asking(Question)

// What the last action did, or why it was refused. Before the first, it's what became of the file.
pub type Notice =
  | opened(file: Text, differing: List<Field>)
  | not_opened(file: Text, Flaw)
  | refused(Field, BadValue)
  | cleared(Field, steps: Int)
  | nothing_to_clear(Field)
  | released(Field, steps: Int)
  | no_conflict
  | not_exported(Refusal)
  | not_saved(reason: Text)

pub type Action =
  | move(rows: Int)
  | write(Text)
  | erase
  | confirm
  | cancel
  | clear
  | release
  | export
  | agree
  | quit

const first_field = Field.distance

// What the file held when it was last opened or written. One that was edited by hand can have other
// results than its entries give.
data OnFile { entries: List<Entry>, has_other_results: Bool }

pub type App {
  pub readonly file: Path,
  pub readonly form: Form,
  pub readonly selected: Field = first_field,
  pub readonly side_effect: SideEffect? = none,  // of clearing the selected field
  pub readonly mode: Mode = :browsing,
  pub readonly notice: Notice? = none,
  pub readonly has_quit: Bool = false,
  on_file: OnFile? = none,
}

pub fn App.new(file: Path) -> App {
  claim result.knows_side_effect()

  App { file, form: Form.new() }
}

// Starts with the lesson that's in the file, or else with a blank form.
pub fn App.open(file: Path) -> App {
  claim never uses files except [files.read]
  claim result.file == file and result.knows_side_effect()

  // The form is the lesson's, or else nothing of the file is in it.
  claim result.form.entries.is_empty() or result.notice is some(:opened(_, _))
  claim if export.open failed _ { result.notice is some(:not_opened(_, _)) }
  claim if result.notice is some(:opened(_, differing)) {
    result.on_file?.entries == result.form.entries
      and result.is_exported() == differing.is_empty()
      and any export.open(path) returned some(lesson) {
        path == file and identical(result.form, lesson.form) and differing == lesson.differing
      }
  }

  lesson = (export.open(file) catch flaw {
    return App { file, form: Form.new(), notice: :not_opened(file.display(), flaw) }
  }) else return App.new(file)

  App {
    file,
    form: lesson.form,
    side_effect: lesson.form.side_effect(first_field),
    notice: :opened(file.display(), lesson.differing),
    on_file: OnFile {
      entries: lesson.form.entries,
      has_other_results: not lesson.differing.is_empty(),
    },
  }
}

// Whether the file has the form as it is now.
pub fn App.is_exported(self) -> Bool {
  @on_file is some(held) and held.entries == @form.entries and not held.has_other_results
}

pub fn App.apply(edit self, action: Action) {
  // Only the entry that the instructor is acting on can change.
  claim every field: Field {
    if not (old self).is_aimed_at(field, action) { @form.typed(field) == (old @form).typed(field) }
  }

  // Unless it does, every result stays as it was too.
  claim if every field: Field { @form.typed(field) == (old @form).typed(field) } {
    identical(@form, old @form)
  }

  // It gets a new value only from the draft.
  claim every field: Field {
    if @form.typed(field) is some(steps) and (old @form).typed(field) != steps {
      old @mode is :editing(draft) and field.parse(draft) returns parsed and parsed == steps
    }
  }

  // Whatever is written starts the draft, or is added to its end.
  claim if action is :write(text) {
    match old @mode {
      :browsing => @mode == :editing(text)
      :editing(draft) => @mode is :editing(longer) and longer == draft + text
      :releasing(_) | :asking(_) => true
    }
  }

  // It never disappears without a notice of what it was.
  claim every field: Field {
    if (old @form).typed(field) is some(steps) and @form.typed(field) is none {
      @notice == :cleared(field, steps) or @notice == :released(field, steps)
    }
  }

  // A valid draft is always accepted, even if it causes a conflict.
  claim if old @mode is :editing(draft) and action is :confirm | :move(_) and not draft.is_blank() {
    if (old @selected).parse(draft) returns steps { @form.typed(old @selected) == steps }
  }

  // An entry goes whenever it's cleared or released.
  claim every field: Field {
    if old @mode is not :editing(_) and (old self).is_aimed_at(field, action) {
      @form.typed(field) is none
    }
  }

  // A file is written only when that's asked for, and has the values that the form has now.
  claim before io.save_new(path, contents) {
    (old self).is_export(action) and path == old @file and export.is_export_of(contents, old @form)
  }

  claim before io.save(path, contents) {
    (old self).is_leave_to_replace(action)
      and path == old @file
      and export.is_export_of(contents, old @form)
  }

  claim if (old self).is_export(action) or (old self).is_leave_to_replace(action) {
    export.save called and identical(@form, old @form)
  }

  claim if (old self).is_export(action) and export.is_finished(old @form) { io.save_new called }

  // The question about replacing is asked only by an export that failed, and a no withdraws it.
  claim if @mode is :asking(:replace_file) and old @mode is not :asking(:replace_file) {
    (old self).is_export(action) and export.save failed _
  }

  claim if old @mode is :asking(_) and action is :cancel { @mode is :browsing }
  claim @file == old @file

  // Entries count as exported just when they've been saved.
  claim if export.save returned _ {
    @on_file is some(held) and held.entries == @form.entries and not held.has_other_results
  } else {
    @on_file == old @on_file
  }

  // It doesn't quit with entries that weren't exported, unless the instructor agrees to that.
  claim if @has_quit and not old @has_quit {
    (action is :quit and (@form.entries.is_empty() or @on_file?.entries == @form.entries))
      or (old @mode is :asking(:discard_entries) and action is :agree)
  }

  // What it says of clearing the selected entry is never out of date.
  claim if (old self).knows_side_effect() { @knows_side_effect() }

  (selected, entries) = (@selected, copy @form.entries)
  @notice = none
  match copy @mode {
    :browsing => @browse(action)
    :editing(draft) => @edit_draft(draft, action)
    :releasing(menu) => @choose_offer(menu, action)
    :asking(question) => @answer(question, action)
  }

  if @selected != selected or @form.entries != entries {
    @side_effect = @form.side_effect(@selected)
  }
}

spec fn App.knows_side_effect(self) -> Bool { @side_effect == @form.side_effect(@selected) }

spec fn App.is_aimed_at(self, field: Field, action: Action) -> Bool {
  match @mode {
    :browsing => action is :clear | :erase and field == @selected
    :editing(_) => action is :confirm | :move(_) and field == @selected
    :releasing(menu) => action is :confirm and field == menu.offers[menu.chosen].entry.field
    :asking(_) => false
  }
}

pub spec fn App.is_export(self, action: Action) -> Bool { @mode is :browsing and action is :export }

pub spec fn App.is_leave_to_replace(self, action: Action) -> Bool {
  @mode is :asking(:replace_file) and action is :agree
}

fn App.browse(edit self, action: Action) {
  match action {
    :move(rows) => @move(rows)
    :write(text) => @mode = :editing(text)
    :confirm => {
      steps = @form.value(@selected)
      @mode = :editing(steps.map(value => @selected.number(value)) else "")
    }
    :clear | :erase => @clear(@selected)
    :release => @open_offers()
    :export => @export(may_replace: false)
    :quit if @form.entries.is_empty() or @on_file?.entries == @form.entries => @has_quit = true
    :quit => @mode = :asking(:discard_entries)
    :cancel | :agree => {}
  }
}

fn App.edit_draft(edit self, draft: Str, action: Action) {
  match action {
    :write(text) => @mode = :editing(draft + text)
    :erase => @mode = :editing(draft.first_bytes(max(draft.size - 1, 0)))
    :clear => @mode = :editing("")
    :cancel => @mode = :browsing
    :confirm => @commit(draft)
    :move(rows) => {
      @commit(draft)
      if @mode is :browsing { @move(rows) }
    }
    :release | :export | :agree | :quit => {}
  }
}

// A draft that's refused stays open, to be corrected. An empty one clears the entry.
fn App.commit(edit self, draft: Str) {
  if draft.is_blank() {
    @clear(@selected)
  } else {
    steps = @selected.parse(draft) catch problem {
      @notice = :refused(@selected, problem)
      return
    }

    @form.enter(@selected, steps)
  }

  @mode = :browsing
}

fn App.clear(edit self, field: Field) {
  steps = @form.typed(field) else {
    @notice = :nothing_to_clear(field)
    return
  }

  @form.clear(field)
  @notice = :cleared(field, steps)
}

fn App.open_offers(edit self) {
  offers = @form.offers()
  if offers.is_empty() {
    @notice = :no_conflict
  } else {
    @mode = :releasing(Menu { offers, chosen: 0 })
  }
}

fn App.choose_offer(edit self, menu: Menu, action: Action) {
  match action {
    :move(rows) =>
      @mode = :releasing(Menu { ..menu, chosen: (menu.chosen + rows).floor_mod(menu.offers.size) })
    :confirm => {
      field = menu.offers[menu.chosen].entry.field
      steps = @form.typed(field) else panic("only entries are offered")
      @form.clear(field)
      @notice = :released(field, steps)
      @mode = :browsing
    }
    :cancel => @mode = :browsing
    :write(_) | :erase | :clear | :release | :export | :agree | :quit => {}
  }
}

fn App.answer(edit self, question: Question, action: Action) {
  if action is :agree | :cancel { @mode = :browsing }
  if action is not :agree { return }
  match question {
    :replace_file => @export(may_replace: true)
    :discard_entries => @has_quit = true
  }
}

fn App.export(edit self, may_replace: Bool) {
  export.save(@form, @file, may_replace) catch e {
    match e {
      Refusal(reason) => @notice = :not_exported(reason)
      io.Error(problem) if problem.reason is :exists => @mode = :asking(:replace_file)
      io.Error(problem) => @notice = :not_saved("{problem.reason}")
    }

    return
  }

  @on_file = OnFile { entries: @form.entries, has_other_results: false }
}

fn App.move(edit self, rows: Int) {
  @selected = Field.all[(Int(@selected) + rows).floor_mod(Field.all.size)]
}
