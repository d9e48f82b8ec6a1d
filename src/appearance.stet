// How a card's bytes look to the person who reads it.

import unicode

// It leaves no mark, like a zero-width space, a soft hyphen or a NUL.
fn is_invisible(c: Char) -> Bool {
  unicode.is_default_ignorable(c) or (unicode.category(c) is :control and not c.is_space())
}

// A byte that isn't UTF-8 shows as something, unless it's Latin-1's no-break space or soft hyphen.
fn stray_byte(byte: u8) -> Char {
  if byte is 0xa0 | 0xad { Char(byte) } else { '\u{fffd}' }
}

pub fn visible_text(bytes: [u8]) -> Text {
  var text = "", at = 0
  while at < bytes.size {
    (c, size) = bytes.decode_char(at) else (stray_byte(bytes[at]), 1)
    if not is_invisible(c) { text.push_char(c) }
    at += size
  }

  text
}
