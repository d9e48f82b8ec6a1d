// A line is never counted for an animal if the card's layout shows that it may not be its own.
// These tests run the real main, on a simulated machine.
import server/scenarios { CommandResult }
import ./command { expect_plain_run, expect_runs }

const gap_above_animal =
  "this line may belong to another card, since a blank line comes before the animal field"

test "a dose below a card's end doesn't go to the next animal" with scenarios {
  input = """
    animal: Rex
    intake: 2026-03-14
    vaccination: rabies, 2025-06-01, day
    end
    vaccination: rabies, 2026-01-10, day

    animal: Tib
    intake: 2026-03-14
    end\n
    """
  expect_runs(["--require rules.txt"], "rabies, 12, 21\n", input, CommandResult {
    exit_code: 1,
    stdout: "Rex\t2026-03-14\trabies\tcovered\t2025-06-01\n",
    stderr: "(stdin):5: rejected the card for \"Tib\"\n(stdin):5:   {gap_above_animal}\n",
  })
}

test "a card with a gap above its animal has its other faults reported too" with scenarios {
  expect_plain_run("\nmeds: insulin\nhello\n \r\ndiet: fish\n\nanimal: Tib\n\n", CommandResult {
    exit_code: 1,
    stderr: """
      (stdin):2: rejected the card for "Tib"
      (stdin):2:   the card has no intake field
      (stdin):2:   {gap_above_animal}
      (stdin):3:   expected "NAME: VALUE" or "end"
      (stdin):7:   the input stops before the card's "end" line\n
      """,
  })
}

test "a card with no animal isn't blamed for a blank line" with scenarios {
  expect_plain_run("diet: fish\n\nintake: 2026-03-14\nend\n", CommandResult {
    exit_code: 1,
    stderr: "(stdin):1: rejected a card\n(stdin):1:   the card has no animal field\n",
  })
}

fn nested_in(extension_line: Int) -> Text {
  "this line may be part of the extension on line {extension_line}, since it's indented further"
}

test "a puppy doesn't get its mother's dose" with scenarios {
  input = """
    animal: Pup
    intake: 2026-03-14
    mother:
      name: Bella
      vaccination: rabies, 2025-06-01, day
    end\n
    """
  expect_runs(["--require rules.txt"], "rabies, 12, 21\n", input, CommandResult {
    exit_code: 1,
    stderr: "(stdin):1: rejected the card for \"Pup\"\n(stdin):5:   {nested_in(3)}\n",
  })
}

test "a wrapped note's end closes and rejects its card, and other indenting passes" with scenarios {
  input = """
    animal: Pup
    intake: 2026-03-14
    note: soft food until the week
    \tend
    vaccination: rabies, 2027-01-01, day
    end


      diet: fish
      intake: 2026-03-14
      animal: Tib

      mother:
        name: Bella
      vaccination: rabies, 2025-06-01, day
      end
    animal: Rex
      intake: 2026-03-14
    diet: dry
    end\n
    """
  expect_plain_run(input, CommandResult {
    exit_code: 1,
    stdout: """
      animal: Tib
      intake: 2026-03-14
      vaccination: rabies, 2025-06-01, day
        diet: fish
        mother:
          name: Bella
      end

      animal: Rex
      intake: 2026-03-14
      diet: dry
      end\n\n
      """,
    stderr: """
      (stdin):1: rejected the card for "Pup"
      (stdin):4:   {nested_in(3)}
      (stdin):5: rejected a card
      (stdin):5:   the card has no animal field
      (stdin):5:   the card has no intake field\n
      """,
  })
}

test "a nested line is still read, so its other faults are reported too" with scenarios {
  input =
    "mother:\n animal: Bella\n intake: 2026-03-14\n vaccination: a, 2027, year\nanimal: Pup\nend"
  expect_plain_run(input, CommandResult {
    exit_code: 1,
    stderr: """
      (stdin):1: rejected the card for "Bella"
      (stdin):2:   {nested_in(1)}
      (stdin):3:   {nested_in(1)}
      (stdin):4:   the "a" vaccination of 2027 must have happened after intake on 2026-03-14
      (stdin):4:   {nested_in(1)}
      (stdin):5:   the card already has an animal field, on line 2\n
      """,
  })
}
