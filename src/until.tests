// These tests run the real main with --until, on a simulated machine.
import server/scenarios { CommandResult }
import ./command { expect_runs, with_until }
import ./samples { twice_vaccinated }

test "each line says when its dose runs out, by that requirement's months" with scenarios {
  rules = "rabies, 36, 21\ndistemper, 12, 7, DHPP\nparvovirus, 18, 7, DHPP\n"
  expect_runs(with_until, rules, twice_vaccinated, CommandResult {
    stdout: """
      K-1 Rex\t2026-03-14\trabies\tcovered\t2023-03-14\t2026-03-14
      K-1 Rex\t2026-03-14\tdistemper\tcovered\t2025-11-02\t2026-11-02
      K-1 Rex\t2026-03-14\tparvovirus\tcovered\t2025-11-02\t2027-05-02\n
      """,
  })
}

test "--until gives a date whatever the verdict, if there's a dose" with scenarios {
  rules = "rabies, 12, 21\n"
  input = """
    animal: A
    intake: 2026-03-14
    vaccination: rabies, 2025-03-13, day
    end
    animal: B
    intake: 2026-03-14
    vaccination: rabies, 2026-02-22, day
    end
    animal: C
    intake: 2026-03-14
    end
    animal: D
    intake: 2026-03-14
    vaccination: rabies, 2026-03-15, day
    end
    animal: E
    intake: 2026-03-14
    vaccination: rabies, 2025-04-01, day
    vaccination: rabies, 2025-12-31, day
    end\n
    """
  expect_runs(with_until, rules, input, CommandResult {
    exit_code: 1,
    stdout: """
      A\t2026-03-14\trabies\texpired\t2025-03-13\t2026-03-13
      B\t2026-03-14\trabies\ttoo recent\t2026-02-22\t2027-02-22
      C\t2026-03-14\trabies\tmissing\t-\t-
      E\t2026-03-14\trabies\tcovered\t2025-12-31\t2026-12-31\n
      """,
    stderr: """
      (stdin):12: rejected the card for "D"
      (stdin):14:   the "rabies" vaccination of 2026-03-15 must have happened after intake on 2026-03-14\n
      """,
  })
}

test "a dose may run out at the end of a short month, or past the year 9999" with scenarios {
  rules = "kennel cough, 6, 0\n"
  input = """
    animal: A
    intake: 2026-02-28
    vaccination: kennel cough, 2025-08-31, day
    end
    animal: B
    intake: 2024-03-01
    vaccination: kennel cough, 2023-08-31, day
    end
    animal: C
    intake: 2024-03-01
    vaccination: kennel cough, 2024-02-29, day
    end
    animal: D
    intake: 9999-12-31
    vaccination: kennel cough, 9999-12-31, day
    end\n
    """
  expect_runs(with_until, rules, input, CommandResult {
    exit_code: 1,
    stdout: """
      A\t2026-02-28\tkennel cough\tcovered\t2025-08-31\t2026-02-28
      B\t2024-03-01\tkennel cough\texpired\t2023-08-31\t2024-02-29
      C\t2024-03-01\tkennel cough\tcovered\t2024-02-29\t2024-08-29
      D\t9999-12-31\tkennel cough\tcovered\t9999-12-31\t10000-06-30\n
      """,
  })
}

test "a vague dose never gets an exact day" with scenarios {
  rules = "rabies, 12, 21\nlepto, 18, 0\n"
  input = """
    animal: A
    intake: 2026-03-14
    vaccination: rabies, 2025-03, month
    vaccination: lepto, 2025, year
    end
    animal: B
    intake: 2026-03-14
    vaccination: rabies, 2024, year
    vaccination: lepto, 2026, year
    end\n
    """
  expect_runs(with_until, rules, input, CommandResult {
    exit_code: 1,
    stdout: """
      A\t2026-03-14\trabies\tunsure\t2025-03\t2026-03
      A\t2026-03-14\tlepto\tcovered\t2025\t-
      B\t2026-03-14\trabies\texpired\t2024\t2025
      B\t2026-03-14\tlepto\tcovered\t2026\t2027\n
      """,
  })
}

test "a vague dose gets no exact day even if it has just one possible day" with scenarios {
  input = """
    animal: A
    intake: 2026-03-14
    vaccination: rabies, 2025-03, month
    vaccination: lepto, 2025, year
    end
    animal: B
    intake: 2026-01-01
    vaccination: rabies, 2024, year
    vaccination: lepto, 2026, year
    end\n
    """
  expect_runs(with_until, "rabies, 12, 21\nlepto, 18, 0\n", input, CommandResult {
    exit_code: 1,
    stdout: """
      A\t2026-03-14\trabies\tunsure\t2025-03\t2026-03
      A\t2026-03-14\tlepto\tcovered\t2025\t-
      B\t2026-01-01\trabies\texpired\t2024\t2025
      B\t2026-01-01\tlepto\tcovered\t2026\t2027\n
      """,
  })
}

test "--until ignores a booster that's still in its wait" with scenarios {
  input = """
    animal: Rex
    intake: 2026-03-14
    vaccination: rabies, 2025-03-20, day
    vaccination: rabies, 2026-03-10, day
    end\n
    """
  expect_runs(with_until, "rabies, 12, 21\n", input, CommandResult {
    stdout: "Rex\t2026-03-14\trabies\tcovered\t2025-03-20\t2026-03-20\n",
  })
}
