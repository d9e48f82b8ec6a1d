// What a person can't see on a screen. This is for tests, and shares no code with the program.
import system
import unicode

fn characters_with(property: Str) -> List<Char> {
  ranges = unicode.property_ranges(property) else panic("Unicode has this property")
  var found = List<Char>()
  for range in ranges.chunks(2) {
    for code in range[0]..=range[1] {
      found.push(Char.of(u32(code)) else panic("it's a character"))
    }
  }

  found
}

fn all_invisible() -> List<List<u8>> {
  controls = characters_with("Control").filter(c => not c.is_space())
  (controls + characters_with("Default_Ignorable_Code_Point")).map(c => "{c}".into_bytes())
}

// Each character that doesn't show, in UTF-8.
pub const invisible: List<List<u8>> = all_invisible()

// An extension needn't be UTF-8, and this is how older Windows programs write these two.
pub const latin1_soft_hyphen: List<u8> = [0xad]
pub const latin1_no_break_space: List<u8> = [0xa0]

// Besides LF, these are where Unicode requires a new line.
pub const line_breaks: List<Text> = ["\r", "\u{b}", "\u{c}", "\u{85}", "\u{2028}", "\u{2029}"]

// Some line of this value, other than its first, looks like a familiar field.
pub fn has_field_below(value: [u8]) -> Bool {
  // This keeps each byte that isn't UTF-8, as U+10FE00 plus the byte.
  var text = system.decode_file_name(value).replace("\u{10fea0}", " ").replace("\u{10fead}", "")
  for line_break in line_breaks { text = text.replace(line_break, "\n") }
  text.split('\n').list()[1..].any(line => {
    (name, some(_)) = line.cut(':') else return false
    shown = name.chars.map(c => "{c}").filter(c => not invisible.has(c.bytes)).join("")
    ["animal", "intake", "vaccination"].has(unicode.trim(shown).lower_ascii())
  })
}
