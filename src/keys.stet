// What each key does.
import io
import extra/tui { Event }
import ./app { Action, App, Mode }
import ./export
import ./fields { Field }

// Returns false if the key has no use.
pub fn press(edit app: App, event: Event) -> Bool {
  claim before io.save_new(path, contents) {
    is_letter(event, 'x') and path == old app.file and export.is_export_of(contents, old app.form)
  }

  claim before io.save(path, contents) {
    is_letter(event, 'y')
      and old app.mode is :asking(:replace_file)
      and path == old app.file
      and export.is_export_of(contents, old app.form)
  }

  claim if is_letter(event, 'x')
      and old app.mode is :browsing
      and export.is_finished(old app.form) {
    io.save_new called
  }

  // No letter, digit, paste or other stray key changes an entry.
  claim if event is not :key(:enter | :up | :down | :tab | :delete | :backspace, _)
      | :key(:char('h'), :ctrl) {
    every field: Field { app.form.typed(field) == (old app.form).typed(field) }
  }

  // No character of a value is lost, whether it's the first or a later one.
  claim if event is :key(:char(char), :plain) {
    match old app.mode {
      :browsing => is_reserved(char) or app.mode == :editing("{char}")
      :editing(draft) => app.mode is :editing(longer) and longer == draft + "{char}"
      :releasing(_) | :asking(_) => true
    }
  }

  action = action_for(event, app.mode) else return false
  app.apply(action)
  true
}

fn action_for(event: Event, mode: Mode) -> Action? {
  // Outside a draft, x exports and y answers a question. No other key or paste does either.
  claim (result is some(:export)) == (is_letter(event, 'x') and mode is not :editing(_))
  claim (result is some(:agree)) == (is_letter(event, 'y') and mode is :asking(_))

  match event {
    :key(:up, :plain) | :key(:tab, :shift) => :move(-1)
    :key(:down, :plain) | :key(:tab, :plain) => :move(1)
    :key(:enter, :plain) => :confirm
    :key(:escape, :plain) => :cancel
    :key(:backspace, :plain) | :key(:char('h'), :ctrl) => :erase  // Terminals send either.
    :key(:delete, :plain) => :clear
    :key(:char(char), :plain) => char_action(char, mode)
    :paste(text) => :write(text.trim())
    else => none
  }
}

pub spec fn is_letter(event: Event, letter: Char) -> Bool {
  event is :key(:char(char), :plain) and char == letter
}

spec fn is_reserved(char: Char) -> Bool {
  char is 'r' | 'x' | 'q' | 'y' | 'n' or "{char}".is_blank()
}

// A draft takes any character, so that "1,5" and "M05" are refused, and not read as 15 and 5.
fn char_action(char: Char, mode: Mode) -> Action? {
  text = "{char}"
  if mode is :editing(_) { return :write(text) }
  match char {
    'r' => :release
    'x' => :export
    'q' => :quit
    'y' if mode is :asking(_) => :agree
    'n' if mode is :asking(_) => :cancel
    'y' | 'n' => none
    else => if text.is_blank() { none } else { :write(text) }
  }
}

pub fn help(mode: Mode) -> Str {
  match mode {
    :browsing => "↑↓ move  0-9 type  Enter edit  Del clear  r release  x export  q quit"
    :editing(_) => "Enter accept  ↑↓ accept and move  Esc cancel"
    :releasing(_) => "↑↓ choose  Enter release  Esc keep them all"
    :asking(_) => "y yes  n no"
  }
}
