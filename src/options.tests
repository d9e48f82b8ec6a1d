// These tests run the real main, to see its help and what it says of a wrong command line.
import server/scenarios { CommandResult, run_command }
import ./command { with_files, with_rules }
import ./samples { twice_vaccinated, vaguely_vaccinated }

const whole_help = """
  usage: cards [options] [FILE...]
  Checks kennel transfer cards from each FILE, or from standard input if FILE is - or left out.
  Valid cards go to standard output in a tidy form, and rejections to standard error.

  A card looks like this. Fields with other names are copied unchanged.

  animal: K-2041 Biscuit
  intake: 2026-03-14
  vaccination: rabies, 2025-11-02, day
  vaccination: distemper, 2025-06, month
  vaccination: parvovirus, 2024, year
  end

  With --require, a report takes the place of the tidy cards. For each card and requirement it has
  the animal, the intake date, the vaccine, a verdict and the date of the dose that decided it.
  The verdict is covered, unsure, too recent, expired or missing.

  --until adds a sixth column, with the last day of that dose's cover, whatever the verdict.
  If the dose's date is just a month or a year, so is this one. It's - if there's no dose, or if
  the dose may run out in either of two years.

  Each line of RULES has a vaccine, the months that a dose lasts, the days before it takes effect,
  and then any other names that count for it.

  rabies, 36, 21
  distemper, 12, 7, DHPP, DAPP
    FILE             a file of one or more cards
    --require RULES  report whether each animal is covered by these vaccines
    --until          with --require, also show when each deciding dose runs out
    -h, --help\n
  """

test "the help is printed word for word" with scenarios {
  with_files([], () => {
    expect run_command("--help") == CommandResult { stdout: whole_help }
  })
}

test "the help shows a card, and a wrong option is refused" with scenarios {
  with_files([], () => {
    expect run_command("--help").stdout.contains("vaccination: distemper, 2025-06, month")
    expect run_command("--help").exit_code == 0
    expect run_command("--fast")
      == CommandResult { exit_code: 2, stderr: "cards: unknown option --fast (see --help)\n" }
  })
}

test "the help describes --require, which takes just one file" with scenarios {
  with_rules("rabies, 36, 21", () => {
    help = run_command("--help").stdout
    expect help.contains("--require RULES") and help.contains("distemper, 12, 7, DHPP, DAPP")

    wrong =
      each("--require rules.txt --require=rules.txt", "--require -", "--require=-", "--require")
    ending = run_command(wrong, input: vaguely_vaccinated)
    expect (ending.exit_code, ending.stdout) == (2, "")
    expect ending.stderr.starts_with("cards: --require")
      and ending.stderr.ends_with("(see --help)\n")
  })
}

test "the help describes --until" with scenarios {
  with_rules("", () => {
    help = run_command(each("--help", "--until --help"))
    expect help.exit_code == 0 and help.stdout.contains("--until adds a sixth column")
    expect not help.stdout.contains("repeat")
  })
}

test "--until is wrong without --require, or twice" with scenarios {
  with_rules("rabies, 36, 21", () => {
    expect run_command("--until", input: twice_vaccinated)
      == CommandResult { exit_code: 2, stderr: "cards: --until needs --require (see --help)\n" }
    expect run_command("--until --require rules.txt --until", input: twice_vaccinated)
      == CommandResult { exit_code: 2, stderr: "cards: --until was given twice (see --help)\n" }
  })
}
