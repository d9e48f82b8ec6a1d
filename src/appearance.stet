// How a card's bytes look to the person who reads it.

import unicode

// It leaves no mark, like a zero-width space, a soft hyphen or a NUL.
fn is_invisible(c: Char) -> Bool {
  is_control = c is '\u{0}'..='\u{1f}' | '\u{7f}'..='\u{9f}'
  unicode.is_default_ignorable(c) or (is_control and not c.is_space())
}

// This is wider than blank, which on a card or in a rules file means just white space.
pub fn shows_nothing(text: Str) -> Bool { text.chars.all(c => c.is_space() or is_invisible(c)) }

// A byte that isn't UTF-8 shows as something, unless it's Latin-1's no-break space or soft hyphen.
fn stray_byte(byte: u8) -> Char {
  if byte is 0xa0 | 0xad { Char(byte) } else { '\u{fffd}' }
}

// Editors and other programs may start a new line at any of these.
pub fn is_line_break(c: Char) -> Bool { c is '\n'..='\r' | '\u{85}' | '\u{2028}' | '\u{2029}' }

// Returns each line that has something to see on it, without its invisible characters.
pub fn visible_lines(bytes: [u8]) -> List<Text> {
  var lines: List<Text> = [""], at = 0
  while at < bytes.size {
    (c, size) = bytes.decode_char(at) else (stray_byte(bytes[at]), 1)
    if is_line_break(c) {
      lines.push("")
    } else if not is_invisible(c) {
      lines[lines.size - 1].push_char(c)
    }

    at += size
  }

  lines.retain(line => not shows_nothing(line))
  lines
}
