// These tests run the real main on rules files that are unreadable, bad or nearly bad.
import server/scenarios { CommandResult, run_command }
import ./command { expect_runs, with_require, with_rules, with_until }
import ./samples { twice_vaccinated, vaccinated_with, vaguely_vaccinated }

test "rules that require nothing or can't be read are refused" with scenarios {
  with_rules("# nothing yet\n\n", () => {
    expect run_command("--require rules.txt", input: "animal: K-1 Rex\nintake: 2026-03-14\nend\n")
      == CommandResult { exit_code: 2, stderr: "rules.txt: there's no requirement in it\n" }
    expect run_command("--require nowhere", input: vaguely_vaccinated)
      == CommandResult { exit_code: 2, stderr: "nowhere: can't be read: no such file or folder\n" }
  })
}

test "a disk that fails is never taken for the end of the rules" with scenarios {
  with_rules("rabies, 36, 21\n#{"-".repeat(200_000)}\nlepto, 12, 0\n", () => {
    var endings = List<CommandResult>()
    for call in 0..20 {
      scenarios.main_host().edit_disk(disk => disk.failing_calls = [call])
      endings.push_unique(run_command("--require rules.txt", input: vaguely_vaccinated))
    }

    report = "K-1 Rex\t2026-03-14\trabies\tcovered\t2025\nK-1 Rex\t2026-03-14\tlepto\tmissing\t-\n"
    expect endings == [
      CommandResult {
        exit_code: 2,
        stderr: "rules.txt: can't be read: the system reported an error\n",
      },
      // The rules were read, but there's no telling whether standard input is also the output.
      CommandResult {
        exit_code: 2,
        stderr: "(stdin): can't be read: the system reported an error\n",
      },
      CommandResult { exit_code: 1, stdout: report },
    ]
  })
}

test "every bad line of the rules is reported, and no card is read" with scenarios {
  expect_runs(
    with_require,
    "rabies, 36, 21\nlepto, 0, 7\nRABIES, 12, 0\n",
    vaguely_vaccinated,
    CommandResult {
      exit_code: 2,
      stderr: """
        rules.txt:2: MONTHS is "0", but must be 1 to 120, in digits alone
        rules.txt:3: this vaccine is already required, on line 1\n
        """,
    },
  )

  file = concat(["a, 1\n, 1, 1\nb, 1, 1, \u{1b}\nc, 1, \u{1b}[2J\n", [u8(0xe9)], ", 1, 1"])
  expect_runs(with_require, file, "not a card", CommandResult {
    exit_code: 2,
    stderr: """
      rules.txt:1: expected "VACCINE, MONTHS, WAIT", and then any other names
      rules.txt:2: the vaccine's name is blank
      rules.txt:3: the name has a control character in it
      rules.txt:4: WAIT is "\u{fffd}[2J", but must be 0 to 90, in digits alone
      rules.txt:5: this line isn't UTF-8 text\n
      """,
  })
}

test "a comment can't hide a requirement, but may end in CR LF" with scenarios {
  expect_runs(
    with_require,
    "rabies, 36, 21\n# added in March\rparvovirus, 12, 7\n",
    twice_vaccinated,
    CommandResult {
      exit_code: 2,
      stderr: "rules.txt:2: a stray line break in this comment may hide a requirement, so retype it\n",
    },
  )

  expect_runs(
    with_require,
    "# ours\r\nrabies, 36, 21\r\n# added in March\r \r\n",
    twice_vaccinated,
    CommandResult { stdout: "K-1 Rex\t2026-03-14\trabies\tcovered\t2023-03-14\n" },
  )
}

test "a comment can't hide a requirement from a report with --until" with scenarios {
  expect_runs(with_until, "rabies, 36, 21\n#\u{2028}lepto, 12, 0", twice_vaccinated, CommandResult {
    exit_code: 2,
    stderr: "rules.txt:2: a stray line break in this comment may hide a requirement, so retype it\n",
  })
}

test "a requirement doesn't vanish into the line before it" with scenarios {
  message = "the other name \"12\" is all digits, so two requirements may have run together"
  expect_runs(
    with_require,
    "rabies, 36, 21,\rlepto, 12, 0\n",
    vaccinated_with("lepto"),
    CommandResult { exit_code: 2, stderr: "rules.txt:1: {message}\n" },
  )

  expect_runs(
    with_require,
    "# ours\nrabies, 36, 21, Rabisinlepto, 12, 0\n",
    vaccinated_with("rabies"),
    CommandResult { exit_code: 2, stderr: "rules.txt:2: {message}\n" },
  )
}

test "a comment after a requirement isn't taken for part of a name" with scenarios {
  expect_runs(
    with_require,
    "distemper, 12, 7, DHPP # the combined shot\n",
    vaccinated_with("DHPP"),
    CommandResult {
      exit_code: 2,
      stderr: "rules.txt:1: a # here must be followed by a digit, so give a comment its own line\n",
    },
  )
}

test "a joined-on file's byte-order mark isn't taken for part of a name" with scenarios {
  expect_runs(
    with_require,
    "\u{feff}lepto, 12, 0\n\u{feff}rabies, 12, 21\n",
    vaccinated_with("rabies"),
    CommandResult {
      exit_code: 2,
      stderr: "rules.txt:2: this line has an invisible byte-order mark in it, so retype it\n",
    },
  )
}

test "a name may have digits, and a # before one" with scenarios {
  start = "\u{feff}distemper, 12, 7, 5-in-1,\rDHPP #2\r\n # a comment, 12, 0 # still one\n"
  expect_runs(
    with_require,
    "{start}8, 12, 0, DHPP #2\n",
    vaccinated_with("dhpp #2"),
    CommandResult {
      stdout: """
        Rex\t2026-03-14\tdistemper\tcovered\t2025-06-01
        Rex\t2026-03-14\t8\tcovered\t2025-06-01\n
        """,
    },
  )
}
