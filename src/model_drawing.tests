// The inputs on which the slow model is compared with the program.
import ./model
import ./model_entries { Detail, Entry, Label, Name, When }

// A value that's drawn freely seldom ends as a vaccination does, so these pieces go after it.
pub table Gap | written: Str {
  nothing     | ""
  space       | " "
  mixed       | "\t\u{a0}\r"
  invisible   | "\u{200b}"
}

pub table Word | written: Str {
  day          | "day"
  month        | "MONTH"
  year         | "Year"
  plural       | "days"
  phrase       | "a day"
  split        | "mon th"
  listed       | "year,"
}

pub data Ending { has_comma: Bool, before: Gap, word: Word, after: Gap }

fn Ending.written(self) -> Text {
  comma = if @has_comma { "," } else { "" }
  "{comma}{@before.written}{@word.written}{@after.written}"
}

// Lines that are drawn freely seldom make a whole card, so these are drawn around a frame.
pub type Field =
  | vaccination(Name, When, Detail)
  | mislabeled(When, written: Detail, claimed: Detail)
  | extension(Label, value: List<u8>)
  | lookalike(Label, value: List<u8>, Ending)
  | blank

pub fn Field.entry(self) -> Entry {
  match self {
    :vaccination(name, when, detail) => :vaccination(name, when, detail)
    :mislabeled(when, written, claimed) => :mislabeled(when, written, claimed)
    :extension(label, value) => :extension(label, value)
    :lookalike(label, value, ending) => :extension(label, concat([value, ending.written()]))
    :blank => :blank
  }
}

pub data Sample { animal: Name, intake: When, above: List<Field>, below: List<Field> }
  where animal.is_good

// The animal comes as late as it may, which is just above the first blank line.
pub fn Sample.entries(self) -> List<Entry> {
  var entries = @above.map(field => field.entry())
  entries.push(:intake(@intake, :day))
  entries.extend(@below.map(field => field.entry()))
  entries.insert(entries.find(:blank) else entries.size, :animal(@animal))
  entries + [Entry.end]
}

pub const leap_day = When { year: :leap, month: :february, day: :leap_day }

// The sample with a real intake date, and without the lines that would get it rejected.
pub fn Sample.mended(self) -> List<Entry> {
  intake = if model.exists(@intake, :day) { @intake } else { leap_day }
  Sample { ..self, intake }.entries().filter(entry => model.entry_complaint(entry, intake) is none)
}

pub type Slip = lose | repeat | move_to(u8) | insert(Entry) | cut_off

pub fn Slip.apply(self, edit entries: List<Entry>, place: u8) {
  at = Int(place) % entries.size
  entry = entries[at]
  match self {
    :lose => _ = entries.remove(at)
    :repeat => entries.insert(at, entry)
    :move_to(other) => {
      _ = entries.remove(at)
      entries.insert(Int(other) % entries.size, entry)
    }
    :insert(extra) => entries.insert(at, extra)
    :cut_off => entries.truncate(at)
  }
}

const few_lines: List<Entry> = [
  :animal(:with_colon),
  :intake(leap_day, :day),
  :vaccination(:phrase, leap_day, :month),
  :vaccination(:word, When { ..leap_day, month: :april }, :month),
  :extension(:closing, ['\r']),
  :extension(:plain, "fish\rintake:"),
  :stray(:almost_end),
  :blank,
]

pub fn arrangements(size: Int) -> List<List<Entry>> {
  if size == 0 { return [[]] }
  arrangements(size - 1).flat_map(start => few_lines.map(entry => start + [entry]))
}
