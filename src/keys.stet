// What each key does.
import extra/tui { Event }
import ./app { Action, Mode }

pub fn action_for(event: Event, mode: Mode) -> Action? {
  match event {
    :key(:up, :plain) | :key(:tab, :shift) => :move(-1)
    :key(:down, :plain) | :key(:tab, :plain) => :move(1)
    :key(:enter, :plain) => :confirm
    :key(:escape, :plain) => :cancel
    :key(:backspace, :plain) => :erase
    :key(:delete, :plain) => :clear
    :key(:char(char), :plain) => char_action(char, mode)
    :paste(text) => :write(text.trim())
    else => none
  }
}

// A draft takes every character, so that "1,5" is refused instead of being read as 15.
fn char_action(char: Char, mode: Mode) -> Action? {
  if mode is :editing(_) or char is '0'..='9' | '-' | '+' | '.' | ',' { return :write("{char}") }
  match char {
    'r' => :release
    'x' => :export
    'q' => :quit
    'y' if mode is :asking(_) => :agree
    'n' if mode is :asking(_) => :cancel
    else => none
  }
}

pub fn help(mode: Mode) -> Str {
  match mode {
    :browsing => "↑↓ move  0-9 type  Enter edit  Del clear  r release  x export  q quit"
    :editing(_) => "Enter accept  ↑↓ accept and move  Esc cancel"
    :releasing(_) => "↑↓ choose  Enter release  Esc keep them all"
    :asking(_) => "y yes  n no"
  }
}
