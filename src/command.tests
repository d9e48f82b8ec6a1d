// Helpers for the tests that run the real main, on a simulated machine.
import server/scenarios { CommandResult, run_command }
import ./main as program

// Each file is a path and its contents.
pub fn with_files(files: [(Str, [u8])], scene: fn()) {
  scenarios.run(program.main, autostart: false, files: files, scene)
}

pub fn with_rules(rules: [u8], scene: fn()) { with_files([("rules.txt", rules)], scene) }

// Each command line ends the same way. The rules are in rules.txt, and the input is both on
// standard input and in in.txt.
pub fn expect_runs(command_lines: [Text], rules: [u8], input: [u8], ending: CommandResult) {
  with_files([("rules.txt", rules), ("in.txt", input)], () => {
    for arguments in command_lines { expect run_command(arguments, input: input) == ending }
  })
}

// A plain run has no arguments, so it tidies standard input.
pub fn expect_plain_run(input: [u8], ending: CommandResult) { expect_runs([""], "", input, ending) }

// These ask for the same report in different ways.
pub const with_require: List<Text> = ["--require rules.txt", "--require rules.txt in.txt"]

pub const with_until: List<Text> = [
  "--require rules.txt --until",
  "--until --require rules.txt",
  "--require rules.txt --until -",
]
