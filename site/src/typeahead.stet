// Follows what a browser's closed select makes of the keys that she presses.

// A browser takes the letters that are typed in a select for one name, until a pause this long.
pub const pause = 1s

// When she last typed a letter in a select, other than a shortcut's.
var last_typed: MonotonicTime? = none

pub fn note_letter() { @last_typed = Clock.monotonic() }

pub fn is_within_name() -> Bool {
  @last_typed is some(last) and Clock.monotonic() - last < pause
}

// Whether a key moves through the options of a closed select. A space opens its list instead,
// unless it's part of a name.
pub fn picks_option(event: KeyEvent) -> Bool {
  if event.ctrl or event.alt or event.meta { return false }
  match event.key {
    "ArrowUp" | "ArrowDown" | "ArrowLeft" | "ArrowRight" => true
    "Home" | "End" | "PageUp" | "PageDown" => true
    " " => is_within_name()
    else => event.key.char_count() == 1
  }
}
