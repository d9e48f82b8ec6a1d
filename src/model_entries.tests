// The lines that the slow model knows, and how each is written in an input.

// There are few values, so that dates often tie, and some of them aren't in the calendar.
pub table Year | number: Int {
  common       | 2023
  leap         | 2024
  century      | 2100
}

pub table Month | number: Int {
  january       | 1
  february      | 2
  april         | 4
  december      | 12
  beyond        | 13
}

pub table Day  | number: Int {
  first        | 1
  second       | 2
  leap_day     | 29
  thirty_first | 31
}

pub table Detail | parts: Int {
  year           | 1
  month          | 2
  day            | 3
}

pub data When { year: Year, month: Month, day: Day }

pub fn When.parts(self, detail: Detail) -> List<Int> {
  [@year.number, @month.number, @day.number][..detail.parts]
}

pub fn When.written(self, detail: Detail) -> Text {
  @parts(detail).map(n => n.zero_pad(2)).join("-")
}

// The name of an animal or a vaccine.
pub table Name | written: Str    | is_good: Bool {
  word         | "rabies"        | true
  phrase       | "Kennel  Cough" | true
  with_colon   | "K-7: Zoë"      | true
  keyword      | "end"           | true
  empty        | ""              | false
  escape_code  | "a\u{1b}[2J"    | false
}

pub table Label | written: Str {
  plain         | "diet"
  padded        | " Note "
  longer        | "intake notes"
  closing       | "end"
  misspelled    | "vacination"
  own           | "x-worming"
  padded_own    | "\u{a0} X-"
  almost_own    | "x ray-"
}

pub table Stray | written: Str {
  no_colon      | "vaccination rabies, 2023, year"
  no_name       | " : fish"
  bare_name     | "animal"
  almost_end    | "end."
}

pub table Garbled | written: Str                                         | complaint: Str {
  no_precision    | "vaccination: rabies, 2023"                          | "two commas"
  odd_precision   | "vaccination: rabies, 2023, years"                   | "the precision is"
  odd_date        | "vaccination: rabies, 2023/01, month"                | "isn't written as"
  run_together    | "vaccination: rabies, 2023, year, lepto, 2023, year" | "two commas"
}

// One line of input.
pub type Entry =
  | animal(Name)
  | intake(When, Detail)
  | vaccination(Name, When, Detail)
  | mislabeled(When, written: Detail, claimed: Detail)
  | garbled(Garbled)
  | extension(Label, value: List<u8>)
  | stray(Stray)
  | blank
  | end

fn Entry.written(self) -> List<u8> {
  text: Text = match self {
    :animal(name) => "ANIMAL :{name.written} "
    :intake(when, detail) => "intake:{when.written(detail)}"
    :vaccination(name, when, detail) =>
      "Vaccination:{name.written} ,{when.written(detail)},  {detail.name}\r"
    :mislabeled(when, written, claimed) =>
      "vaccination: lepto, {when.written(written)}, {claimed.name}"
    :garbled(line) => line.written
    :extension(label, value) => return concat([label.written, ":", value.replace("\n", "\r")])
    :stray(line) => line.written
    :blank => " "
    :end => "end"
  }

  text.into_bytes()
}

pub table Margin | written: Str {
  flush          | ""
  space          | " "
  tab            | "\t"
  wide           | "\u{3000}"
  double         | "  "
  mixed          | "\u{a0}\r "
}

pub data Numbered { number: Int, entry: Entry, margin: Margin, follows_blank: Bool }

// The lines take the margins in turn, so just one margin indents them evenly.
pub fn numbered(entries: [Entry], margins: [Margin]) -> List<Numbered> {
  List.filled_by(entries.size, index => Numbered {
    number: index + 1,
    entry: entries[index],
    margin: if margins.is_empty() { :flush } else { margins[index % margins.size] },
    follows_blank: index > 0 and entries[index - 1] is :blank,
  })
}

pub fn Numbered.written(self) -> List<u8> { concat([@margin.written, @entry.written(), "\n"]) }
