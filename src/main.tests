// These tests run the real main on a simulated machine.
import server/scenarios { CommandResult, run_command, start_command }
import ./command { expect_plain_run, with_files }

const rex =
  "animal: Rex\nintake: 2026-03-14\nvaccination: rabies, 2026-03, month\ndiet: fish\nend\n\n"

const tib = "animal: Tib\nintake: 2026-01-01\nend\n\n"
const late = "animal: Bo\nintake: 2026-03-14\n\nvaccination: rabies, 2027, year\nend\n"
const too_late = "the \"rabies\" vaccination of 2027 must have happened after intake on 2026-03-14"

const card_files: [(Str, [u8])] = [
  ("rex", rex),
  ("late", late),
  ("cut", "animal: Cy\nintake: 2026-01-01\n"),
  ("folder/tib", tib),
]

test "valid cards are written in order" with scenarios {
  expect_plain_run(rex + tib, CommandResult { stdout: rex + tib })
  expect_plain_run(tib.trim(), CommandResult { stdout: tib })
  expect_plain_run("", CommandResult {})
  expect_plain_run("\n \n", CommandResult {})
}

test "a jumbled card is tidied, and keeps its repeated extensions" with scenarios {
  input = """
    z: 1
    Vaccination:lepto,2026,YEAR
    Intake:2026-01-01
     a :2\u{20}
    animal:  Tib\u{20}
    z: 1
    vaccination: rabies,2026-01,Month
    END
    """
  expect_plain_run(input, CommandResult {
    stdout: """
      animal: Tib
      intake: 2026-01-01
      vaccination: lepto, 2026, year
      vaccination: rabies, 2026-01, month
      z: 1
       a :2\u{20}
      z: 1
      end\n\n
      """,
  })
}

test "a date has to exist, and have the detail that it claims" with scenarios {
  input = """
    animal: A
    intake: 2026-03-14
    vaccination: rabies, 2025-02-29, day
    end
    animal: B
    intake: 2026-03-14
    vaccination: rabies, 2025-06-01, month
    end
    animal: C
    intake: 2026-03-14
    vaccination: rabies, 2025, month
    end
    animal: D
    intake: 2026-03-14
    vaccination: rabies, 0000, year
    end
    animal: E
    intake: 2026-03-14
    vaccination: rabies, 2024-02-29, day
    end\n
    """
  expect_plain_run(input, CommandResult {
    exit_code: 1,
    stdout: "animal: E\nintake: 2026-03-14\nvaccination: rabies, 2024-02-29, day\nend\n\n",
    stderr: """
      (stdin):1: rejected the card for "A"
      (stdin):3:   the vaccination date "2025-02-29" doesn't exist
      (stdin):5: rejected the card for "B"
      (stdin):7:   the vaccination date "2025-06-01" has more detail than month precision (YYYY-MM)
      (stdin):9: rejected the card for "C"
      (stdin):11:   the vaccination date "2025" has less detail than month precision (YYYY-MM)
      (stdin):13: rejected the card for "D"
      (stdin):15:   the vaccination date "0000" doesn't exist\n
      """,
  })
}

test "a rejected card doesn't hold up the others, and a blank line doesn't split it"
    with scenarios {
  expect_plain_run(rex + late + tib, CommandResult {
    exit_code: 1,
    stdout: rex + tib,
    stderr: "(stdin):7: rejected the card for \"Bo\"\n(stdin):10:   {too_late}\n",
  })
}

test "cards with no end between them aren't merged" with scenarios {
  expect_plain_run(rex.replace("end\n", "") + tib, CommandResult {
    exit_code: 1,
    stderr: """
      (stdin):1: rejected the card for "Rex"
      (stdin):6:   the card already has an animal field, on line 1
      (stdin):7:   the card already has an intake field, on line 2\n
      """,
  })
}

test "an extension keeps its CR, but not the input's byte-order mark" with scenarios {
  input = "\u{feff}diet: fish\r\nanimal: Tib\r\nintake: 2026-01-01\r\nend\r\n"
  expect_plain_run(input, CommandResult {
    stdout: "animal: Tib\nintake: 2026-01-01\ndiet: fish\r\nend\n\n",
  })
}

test "files and standard input are read in the order given" with scenarios {
  with_files(card_files, () => {
    expect run_command("rex - rex", input: tib) == CommandResult { stdout: rex + tib + rex }
    expect run_command("- -", input: tib) == CommandResult { stdout: tib }
  })
}

test "each file has its own line numbers, and a card can't run on into the next" with scenarios {
  with_files(card_files, () => {
    expect run_command("cut late rex") == CommandResult {
      exit_code: 1,
      stdout: rex,
      stderr: """
        cut:1: rejected the card for "Cy"
        cut:2:   the input stops before the card's "end" line
        late:1: rejected the card for "Bo"
        late:4:   {too_late}\n
        """,
    }
  })
}

test "an unreadable file is reported, and the rest are still read" with scenarios {
  with_files(card_files, () => {
    expect run_command("nowhere late rex") == CommandResult {
      exit_code: 2,
      stdout: rex,
      stderr: """
        nowhere: can't be read: no such file or folder
        late:1: rejected the card for "Bo"
        late:4:   {too_late}\n
        """,
    }

    expect run_command("folder").exit_code == 2
  })
}

test "a file that's cut off in an extension doesn't run into the next input" with scenarios {
  with_files(card_files, () => {
    scenarios.write_file("torn", "animal: Cy\nintake: 2026-03-14\ndiet: no chi")
    expect run_command("torn nowhere - rex", input: tib) == CommandResult {
      exit_code: 2,
      stdout: tib + rex,
      stderr: """
        torn:1: rejected the card for "Cy"
        torn:3:   the input stops before the card's "end" line
        nowhere: can't be read: no such file or folder\n
        """,
    }
  })
}

test "lost output ends the run with 3" with scenarios {
  with_files(card_files, () => {
    process = start_command("rex rex")
    process.close_output()
    expect process.wait_for_exit(1m) == 3
  })
}

test "input may arrive a byte at a time, and a card comes out as soon as it ends" with scenarios {
  with_files([], () => {
    card = "animal: Zoë\nintake: 2026-01-01\ndiet: fish\r\nend\n"
    process = start_command("")
    for byte in "\u{feff}{card}".bytes {
      expect process.stdout() == ""
      process.type_bytes([byte])
      expect process.wait_for_exit(1s) is none
    }

    expect process.stdout() == "{card}\n"
    process.close_input()
    expect process.wait_for_exit(1m) == 0
  })
}

test "a disk that fails is never taken for the end of a file" with scenarios {
  with_files([], () => {
    long = tib + rex.replace("fish", "fish".repeat(50_000))  // This takes several reads.
    scenarios.write_file("long", long)
    complaint = "long: can't be read: the system reported an error\n"
    var endings = List<CommandResult>()
    for call in 0..20 {
      scenarios.main_host().edit_disk(disk => disk.failing_calls = [call])
      endings.push_unique(run_command("long"))
    }

    // It fails at the start, inside the second card, at the read that finds the end, or not at all.
    expect endings == [
      CommandResult { exit_code: 2, stderr: complaint },
      CommandResult { exit_code: 2, stdout: tib, stderr: complaint },
      CommandResult { exit_code: 2, stdout: long, stderr: complaint },
      CommandResult { stdout: long },
    ]
  })
}

test "a zero-width space in its name doesn't get a late vaccination through" with scenarios {
  with_files([], () => {
    ending = run_command("", input: late.replace("vaccination", "\u{200b}vaccination") + tib)
    expect (ending.exit_code, ending.stdout) == (1, tib)
    expect ending.stderr.contains("(stdin):4: ")
  })
}

test "a lone CR before a late vaccination doesn't get it through" with scenarios {
  with_files([], () => {
    start = each("animal: Bo\ndiet: fish", "animal:")
    card = "intake: 2026-03-14\n{start}\rvaccination: rabies, 2027, year\nend\n"
    ending = run_command("", input: card + tib)
    expect (ending.exit_code, ending.stdout) == (1, tib)
    expect ending.stderr.contains("(stdin):{start.lines().size + 1}: ")
  })
}

test "a card whose animal is just a zero-width space is rejected" with scenarios {
  expect_plain_run(tib.replace("Tib", "\u{200b}"), CommandResult {
    exit_code: 1,
    stderr: "(stdin):1: rejected a card\n(stdin):1:   the animal's identity is blank\n",
  })
}

fn warning_at(place: Str) -> Text {
  "{place}: warning: this looks like a vaccination, but was copied without being checked\n"
}

const card_start = "animal: K-1 Rex\nintake: 2026-03-14\n"

test "a misspelled vaccination is copied with a warning" with scenarios {
  card = "{card_start}vacination: rabies, 2027-01-01, day\nend\n"
  expect_plain_run(card, CommandResult { stdout: "{card}\n", stderr: warning_at("(stdin):3") })
}

test "a warning has the line's number in the input, and the line keeps its CR" with scenarios {
  line = "Vaccination rabies: 2025-04 ,  MONTH \r\n"
  card = "animal: K-1 Rex\r\n{line}intake: 2026-03-14\r\nvaccination: DHPP,2025,year\r\nend\r\n"
  expect_plain_run(card, CommandResult {
    stdout: "{card_start}vaccination: DHPP, 2025, year\n{line}end\n\n",
    stderr: warning_at("(stdin):2"),
  })
}

test "a warning names the file" with scenarios {
  with_files([], () => {
    card = "{card_start}diet: no chicken, twice a day\nv\u{430}ccination: rabies, 2027,year\nend\n"
    scenarios.write_file("in.txt", card)
    expect run_command("in.txt")
      == CommandResult { stdout: "{card}\n", stderr: warning_at("in.txt:4") }
  })
}

test "there's no warning for an x- name, or without a comma and a precision" with scenarios {
  own = " X-worming: Drontal, 2026-04, month\nwalks: day\nvacination: rabies, 2027-01-01\n"
  card = "{card_start}{own}end\n"
  expect_plain_run(card, CommandResult { stdout: "{card}\n" })
}

test "a rejected card gets no warning" with scenarios {
  mole = "animal: K-2 Mole\nintake: 2026-03\nvaccine: rabies, 2025, year\nend\n"
  expect_plain_run("{mole}{card_start}end\n", CommandResult {
    exit_code: 1,
    stdout: "{card_start}end\n\n",
    stderr: """
      (stdin):1: rejected the card for "K-2 Mole"
      (stdin):2:   the intake date "2026-03" has less detail than day precision (YYYY-MM-DD)\n
      """,
  })
}

test "a hidden vaccination that would pass is rejected, and not just warned of" with scenarios {
  card = "{card_start}vaccination\u{200b}: rabies, 2025-01-01, day\nend\n"
  expect_plain_run(card, CommandResult {
    exit_code: 1,
    stderr: """
      (stdin):1: rejected the card for "K-1 Rex"
      (stdin):3:   an invisible character or a stray line break hides a field here, so retype it\n
      """,
  })
}
