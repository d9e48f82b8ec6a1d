// The command line and its help.

import cli

// Checks kennel transfer cards from each FILE, or from standard input if FILE is - or left out.
// Valid cards go to standard output in a tidy form, and rejections to standard error.
//
// A card looks like this. Fields with other names are copied unchanged.
//
// animal: K-2041 Biscuit
// intake: 2026-03-14
// vaccination: rabies, 2025-11-02, day
// vaccination: distemper, 2025-06, month
// vaccination: parvovirus, 2024, year
// end
//
// With --require, a report takes the place of the tidy cards. For each card and requirement it has
// the animal, the intake date, the vaccine, a verdict and the date of the dose that decided it.
// The verdict is covered, unsure, too recent, expired or missing.
//
// --until adds a sixth column, with the last day of that dose's cover, whatever the verdict.
// If the dose's date is just a month or a year, so is this one. It's - if there's no dose, or if
// the dose may run out in either of two years.
//
// Each line of RULES has a vaccine, the months that a dose lasts, the days before it takes effect,
// and then any other names that count for it.
//
// rabies, 36, 21
// distemper, 12, 7, DHPP, DAPP
data CommandLine {
  rules: cli.File?,             // report whether each animal is covered by these vaccines
  until: List<Bool>,            // with --require, also show when each deciding dose runs out
  files: List<cli.FileOrDash>,  // a file of one or more cards
}

CommandLine is cli.Cli { rules as "--require RULES", files as "FILE" }

// What a good command line asks for.
pub data Options { rules: cli.File?, shows_expiry: Bool, files: List<cli.FileOrDash> }

// This fails with a cli.Error if the command line is wrong, or asks for the help.
pub fn read() -> Options {
  claim if succeeds {
    last cli.read<CommandLine>(_, _, _, _, _) returned given
      and identical(result.rules, given.rules)
      and result.shows_expiry == not given.until.is_empty()
  }

  given = cli.read<CommandLine>("cards", reject_repeats: true, prints_help: false)

  // reject_repeats lets a flag be repeated, so --until is read as a List, and its uses are counted.
  shows_expiry = match given.until.size {
    0 => false
    1 => true
    else => fail cli.invalid("cards", "--until was given twice")
  }

  if shows_expiry and given.rules is none { fail cli.invalid("cards", "--until needs --require") }
  Options { rules: given.rules, shows_expiry, files: given.files }
}

// cli says that every option that's a List can be repeated, but `read` refuses a second --until.
pub fn help_text(stop: cli.Error) -> Text {
  stop.help.map(line => "{line}\n").join("").replace(" (can be repeated)", "")
}
