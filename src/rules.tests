const rabies = Requirement { vaccine: "rabies", months: 36, wait: 21 }

fn bad_lines_of(file: [u8]) -> List<(Int, Mistake)> {
  _ = parse(file) catch :bad_lines(lines) { return lines.map(line => (line.number, line.mistake)) }
  []
}

test "each line is a requirement, and one name may count for several" {
  expect parse("rabies, 36, 21\nDistemper, 120, 90, DHPP, DA PP\nparvo,1,0,DHPP,rabies") == [
    rabies,
    Requirement { vaccine: "Distemper", months: 120, wait: 90, other_names: ["DHPP", "DA PP"] },
    Requirement { vaccine: "parvo", months: 1, wait: 0, other_names: ["DHPP", "rabies"] },
  ]
}

test "spaces, CR LF, a leading byte-order mark, blank lines and comments are ignored" {
  expect parse(
    each(
      "\u{feff} rabies ,\t36\u{a0},21\r\n",
      "\u{feff}# lepto, 12, 0\n\n \u{3000}\r\n\u{a0} #\nrabies, 036, 0000000000000000000000021\n",
    )
  ) == [rabies]
  expect parse(concat(["# caf", [u8(0xe9)], "\nrabies, 36, 21"])) == [rabies]
}

test "a file needs a requirement" {
  expect parse(each("", "\u{feff}", "# nothing yet\n\n")) fails :no_requirement
}

test "the months and the wait are in range, and in digits alone" {
  odd = each("", "+1", "-0", "1.0", "1 2", "1_0", "0x1", "１", "7 # days", "18446744073709551617")
  for months in ["0", "121", odd] {
    expect bad_lines_of("rabies, {months}, 21") == [(1, :bad_months(months))]
  }

  for wait in ["-1", "91", odd] {
    expect bad_lines_of("rabies, 36, {wait}") == [(1, :bad_wait(wait))]
  }
}

test "every bad line is found, by its number in the file" {
  lines = "# rules\na, 1\n, 1, 1\nb, 1, 1,\n\nc, 1, 1\nd\te, 1, 1\nf, 1, 1, \u{200b}\n"
  expect bad_lines_of(concat([lines, [u8(0xe9)], ", 1, 1\n\u{200b}"])) == [
    (2, :too_few_parts),
    (3, :bad_name(:no_vaccine)),
    (4, :bad_name(:no_vaccine)),
    (7, :bad_name(:control_character)),
    (8, :bad_name(:no_vaccine)),
    (9, :not_utf8),
    (10, :too_few_parts),
  ]
}

test "a vaccine can't be repeated, in any case of A to Z, even from a bad line" {
  expect bad_lines_of("rabies, 36, 21\n RABIES ,12, 0\nRabies, 36, 21")
    == [(2, :repeated(1)), (3, :repeated(1))]
  expect bad_lines_of("lepto, 0, 7\nlepto, 12, 7") == [(1, :bad_months("0")), (2, :repeated(1))]
  expect parse("é, 1, 1\nÉ, 1, 1\né é, 1, 1\né  é, 1, 1").size == 4
}

test "a name is allowed exactly when a card could give it" (start: List<u8>, end: Text) {
  middle = each("", " ", "\u{200b}", "\u{feff}", "\rintake:", "\u{2028}intake:", "\u{202e}")
  name = concat([start, middle, end]).filter(byte => byte is not ',' | '\n')
  line = concat(["vaccination:", name, ", 2025, year"])
  on_card: List<Text> = [fields.read_vaccination(line).vaccine] catch _ { [] }
  in_rules = parse(concat(["a, 1, 1,", name]))[0].other_names catch _ { [] }
  expect in_rules == on_card
  expect in_rules.all(each => fields.kind_of("vaccination: {each}, 2025, year") == :vaccination)
}
