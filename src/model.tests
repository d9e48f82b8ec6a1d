// Compares the whole command with a slow model, which shares no code with it.
import server/scenarios { start_command }
import ./main as program

// There are few values, so that dates often tie, and some of them aren't in the calendar.
table Year | number: Int {
  common   | 2023
  leap     | 2024
  century  | 2100
}

table Month | number: Int {
  january   | 1
  february  | 2
  april     | 4
  december  | 12
  beyond    | 13
}

table Day      | number: Int {
  first        | 1
  second       | 2
  leap_day     | 29
  thirty_first | 31
}

table Detail | parts: Int {
  year       | 1
  month      | 2
  day        | 3
}

data When { year: Year, month: Month, day: Day }

type Entry =
  | vaccination(When, Detail)
  | mislabeled(When, written: Detail, claimed: Detail)
  | extension(value: List<u8>)
  | blank

data Sample { intake: When, above: List<Entry>, below: List<Entry> }

fn When.parts(self, detail: Detail) -> List<Int> {
  [@year.number, @month.number, @day.number][..detail.parts]
}

fn When.written(self, detail: Detail) -> Text { @parts(detail).map(n => n.zero_pad(2)).join("-") }

// Lists every real day that starts with these parts, so it's empty if the date doesn't exist.
fn days_covered(parts: [Int]) -> List<List<Int>> {
  february = if parts[0] == 2024 { 29 } else { 28 }
  var days = List<List<Int>>()
  for index, length in [31, february, 31, 30, 31, 30, 31, 31, 30, 31, 30, 31] {
    if parts.get(1) is some(month) and month != index + 1 { continue }
    for number in 1..=length {
      day: List<Int> = [parts[0], index + 1, number]
      if day[..parts.size] == parts { days.push(day) }
    }
  }

  days
}

fn is_allowed(when: When, detail: Detail, intake: When) -> Bool {
  limit = intake.parts(:day)
  days = days_covered(when.parts(detail))
  if days_covered(limit).is_empty() { not days.is_empty() } else { days.any(day => day <= limit) }
}

type Model {
  input: List<u8> = [],
  line_count: Int = 0,
  output: List<u8> = [],
  bad_lines: List<Int> = [],
}

fn Model.add_line(edit self, line: [u8], is_good: Bool = true) {
  @input.extend(concat([line, "\n"]))
  @line_count += 1
  if not is_good { @bad_lines.push(@line_count) }
}

type Body { vaccinations: Text = "", extensions: List<u8> = [] }

fn Model.add_vaccination(
  edit self,
  when: When,
  written: Detail,
  claimed: Detail,
  intake: When,
  edit body: Body,
) {
  is_good = written == claimed and is_allowed(when, written, intake)
  @add_line(" Vaccination:rabies ,{when.written(written)},  {claimed.name}\r", is_good)
  body.vaccinations.add("vaccination: rabies, {when.written(written)}, {claimed.name}\n")
}

fn Model.add_entry(edit self, entry: Entry, intake: When, edit body: Body) {
  match entry {
    :vaccination(when, detail) => @add_vaccination(when, detail, detail, intake, edit body)
    :mislabeled(when, written, claimed) =>
      @add_vaccination(when, written, claimed, intake, edit body)
    :extension(value) => {
      line = concat([" Note {value.size} :", value.replace("\n", "\r")])
      @add_line(line)
      body.extensions.extend(concat([line, "\n"]))
    }
    :blank => @add_line(" ")
  }
}

fn Model.add_card(edit self, card: Sample) {
  bad_before = @bad_lines.size
  intake = card.intake.written(:day)
  var body = Body {}
  for entry in card.above { @add_entry(entry, card.intake, edit body) }
  @add_line("intake:{intake}", not days_covered(card.intake.parts(:day)).is_empty())
  for entry in card.below { @add_entry(entry, card.intake, edit body) }
  animal = "K-{@line_count}"
  @add_line("ANIMAL :{animal}")
  @add_line("end")
  if @bad_lines.size == bad_before {
    @output.extend(concat([
      "animal: {animal}\nintake: {intake}\n",
      body.vaccinations,
      body.extensions,
      "end\n\n",
    ]))
  }
}

fn lines_blamed(stderr: Str) -> List<Int> {
  stderr.lines().filter(line => line.contains(":   ")).map(line => {
    line.split(':').get(1)?.to_int() else panic("a fault has a line number")
  })
}

// This avoids run_command, whose output is text, since an extension needn't be UTF-8.
fn expect_run(input: [u8], output: [u8], bad_lines: [Int]) {
  process = start_command("", piped_input: input)
  expect process.wait_for_exit(1m) == if bad_lines.is_empty() { 0 } else { 1 }
  expect process.stdout_bytes() == output
  expect lines_blamed(process.stderr()) == bad_lines
}

test "the command agrees with the model, and its output is already tidy" (samples: List<Sample>)
    with scenarios {
  var model = Model {}
  for sample in samples { model.add_card(sample) }

  scenarios.run(program.main, autostart: false, () => {
    expect_run(model.input, model.output, model.bad_lines)
    expect_run(model.output, model.output, [])
  })
}
