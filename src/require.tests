// These tests run the real main with --require, on a simulated machine.
import server/scenarios { CommandResult, run_command, start_command }
import ./command { expect_runs, with_require, with_rules }
import ./samples { vaguely_vaccinated }

test "a covered animal has a line for each requirement" with scenarios {
  rules = """
    # VACCINE, MONTHS, WAIT, other names
    rabies, 36, 21
    distemper, 12, 7, DHPP, DAPP
    parvovirus, 12, 7, DHPP\n
    """
  input = """
    animal: K-1 Rex
    intake: 2026-03-14
    vaccination: Rabies, 2024, year
    vaccination: dhpp, 2025-06, month
    diet: no chicken
    end\n
    """
  expect_runs(with_require, rules, input, CommandResult {
    stdout: """
      K-1 Rex\t2026-03-14\trabies\tcovered\t2024
      K-1 Rex\t2026-03-14\tdistemper\tcovered\t2025-06
      K-1 Rex\t2026-03-14\tparvovirus\tcovered\t2025-06\n
      """,
  })
}

test "an exact day gets each verdict, and both ends of the protection count" with scenarios {
  rules = "rabies, 12, 21\n"
  input = """
    animal: A
    intake: 2026-03-14
    vaccination: rabies, 2025-03-14, day
    end
    animal: B
    intake: 2026-03-14
    vaccination: rabies, 2025-03-13, day
    end
    animal: C
    intake: 2026-03-14
    vaccination: rabies, 2026-02-21, day
    end
    animal: D
    intake: 2026-03-14
    vaccination: rabies, 2026-02-22, day
    end
    animal: E
    intake: 2026-03-14
    end\n
    """
  expect_runs(with_require, rules, input, CommandResult {
    exit_code: 1,
    stdout: """
      A\t2026-03-14\trabies\tcovered\t2025-03-14
      B\t2026-03-14\trabies\texpired\t2025-03-13
      C\t2026-03-14\trabies\tcovered\t2026-02-21
      D\t2026-03-14\trabies\ttoo recent\t2026-02-22
      E\t2026-03-14\trabies\tmissing\t-\n
      """,
  })
}

test "a vague date may be unsure" with scenarios {
  rules = "rabies, 12, 21\nlepto, 12, 0\n"
  input = """
    animal: A
    intake: 2026-03-14
    vaccination: rabies, 2025-03, month
    vaccination: lepto, 2026, year
    end
    animal: B
    intake: 2026-03-14
    vaccination: rabies, 2026-02, month
    vaccination: lepto, 2025, year
    end
    animal: C
    intake: 2026-03-14
    vaccination: rabies, 2026-03, month
    vaccination: lepto, 2024, year
    end\n
    """
  expect_runs(with_require, rules, input, CommandResult {
    exit_code: 1,
    stdout: """
      A\t2026-03-14\trabies\tunsure\t2025-03
      A\t2026-03-14\tlepto\tcovered\t2026
      B\t2026-03-14\trabies\tunsure\t2026-02
      B\t2026-03-14\tlepto\tunsure\t2025
      C\t2026-03-14\trabies\ttoo recent\t2026-03
      C\t2026-03-14\tlepto\texpired\t2024\n
      """,
  })
}

test "protection runs to the end of a short month, and past the year 9999" with scenarios {
  rules = "\u{feff} Kennel Cough ,6,0\r\n\r\n  # the end\r\n"
  input = """
    animal: A
    intake: 2026-02-28
    vaccination: kennel cough, 2025-08-31, day
    end
    animal: B
    intake: 2026-03-01
    vaccination: kennel cough, 2025-08-31, day
    end
    animal: C
    intake: 2026-03-01
    vaccination: kennel cough, 2025-09, month
    end
    animal: D
    intake: 9999-12-31
    vaccination: kennel cough, 9999-12, month
    end\n
    """
  expect_runs(with_require, rules, input, CommandResult {
    exit_code: 1,
    stdout: """
      A\t2026-02-28\tKennel Cough\tcovered\t2025-08-31
      B\t2026-03-01\tKennel Cough\texpired\t2025-08-31
      C\t2026-03-01\tKennel Cough\tcovered\t2025-09
      D\t9999-12-31\tKennel Cough\tcovered\t9999-12\n
      """,
  })
}

test "the best and latest dose decides" with scenarios {
  rules = "rabies, 36, 21\n"
  input = """
    animal: A
    intake: 2026-03-14
    vaccination: rabies, 2024-05-01, day
    vaccination: rabies, 2026-03-10, day
    vaccination: rabies, 2025-02, month
    vaccination: rabies, 2023, year
    end
    animal: B
    intake: 2026-03-14
    vaccination: rabies, 2025, year
    vaccination: rabies, 2025-01-01, day
    end
    animal: C
    intake: 2026-03-14
    vaccination: rabies, 2020, year
    vaccination: rabies, 2026-03-10, day
    end
    animal: D
    intake: 2026-03-14
    vaccination: rabies, 2026-03-10, day
    vaccination: rabies, 2023, year
    end\n
    """
  expect_runs(with_require, rules, input, CommandResult {
    exit_code: 1,
    stdout: """
      A\t2026-03-14\trabies\tcovered\t2025-02
      B\t2026-03-14\trabies\tcovered\t2025
      C\t2026-03-14\trabies\ttoo recent\t2026-03-10
      D\t2026-03-14\trabies\tunsure\t2023\n
      """,
  })
}

test "cards are rejected and warned about as usual, and an extension is never a dose"
    with scenarios {
  input = """
    animal: K-2 Mole
    intake: 2026-03-14
    vaccination: rabies, 2025, year
    vaccination: DHPP, 2026-04, month
    end
    animal: K-1 Rex
    intake: 2026-03-14
    vaccination: rabies booster, 2025, year
    vacination: rabies, 2025, year
    end\n
    """
  with_rules("rabies, 36, 21\n", () => {
    usual = run_command("", input: input)
    expect usual.stderr.contains("(stdin):4: ") and usual.stderr.contains("(stdin):9: warning")
    expect run_command("--require rules.txt", input: input) == CommandResult {
      exit_code: 1,
      stdout: "K-1 Rex\t2026-03-14\trabies\tmissing\t-\n",
      stderr: usual.stderr,
    }
  })
}

test "a report on no cards is empty, and exits with 0" with scenarios {
  expect_runs(with_require, "rabies, 12, 21\n", "\n \n", CommandResult {})
}

test "an unreadable input and lost output outrank a verdict" with scenarios {
  with_rules("lepto, 12, 0", () => {
    scenarios.write_file("rex", vaguely_vaccinated)
    expect run_command("rex nowhere --require rules.txt -", input: vaguely_vaccinated)
      == CommandResult {
        exit_code: 2,
        stdout: "K-1 Rex\t2026-03-14\tlepto\tmissing\t-\n".repeat(2),
        stderr: "nowhere: can't be read: no such file or folder\n",
      }

    process = start_command("--require rules.txt rex")
    process.close_output()
    expect process.wait_for_exit(1m) == 3
  })
}

test "no name can add a column or a line to the report" with scenarios {
  with_rules("rabies, 36, 21", () => {
    name = "K-1{each("\t", "\r", "\u{b}", "\u{85}", "\u{2028}")}covered"
    ending = run_command("--require rules.txt", input: vaguely_vaccinated.replace("K-1 Rex", name))
    expect (ending.exit_code, ending.stdout) == (1, "")

    scenarios.write_file("odd", "{name}, 36, 21")
    expect run_command("--require odd", input: vaguely_vaccinated)
      == CommandResult { exit_code: 2, stderr: "odd:1: the name has a control character in it\n" }
  })
}
