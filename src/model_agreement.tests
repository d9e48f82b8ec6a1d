// Compares the whole command with the slow model in model.tests.
import server/scenarios { start_command }
import ./command { with_files }
import ./model { Complaint, Prediction }
import ./model_drawing { Ending, Field, Gap, Sample, Slip, Word, arrangements, leap_day }
import ./model_entries { Entry, Label, Margin, Name, numbered }

// This avoids run_command, whose output is text, since an extension needn't be UTF-8.
fn expect_as_predicted(input: [u8], predicted: Prediction) {
  process = start_command("", piped_input: input)
  expect process.wait_for_exit(1m) == predicted.exit_code()
  expect process.stdout_bytes() == predicted.output

  stderr = process.stderr()
  printed = stderr.lines().map(words => {
    line = words.split(':').get(1)?.to_int() else panic("a complaint has a line number")
    Complaint { line, words }
  })

  expect printed.map(each => each.line) == predicted.complaints.map(each => each.line)

  // The faults of one line may come in any order.
  for wanted in predicted.complaints {
    from = printed.partition_point(each => each.line < wanted.line)
    expect printed[from..].any(
      each => each.line == wanted.line and each.words.contains(wanted.words)
    )
  }
}

fn expect_agreement(entries: [Entry], margins: [Margin] = []) {
  lines = numbered(entries, margins)
  predicted = model.predict(lines)
  with_files([], () => {
    expect_as_predicted(lines.flat_map(line => line.written()), predicted)
    expect_as_predicted(predicted.output, model.predict_second_run(predicted.output))
  })
}

test "the model agrees on whole cards, with any dates" (samples: List<Sample>) with scenarios {
  expect_agreement(samples.flat_map(sample => sample.entries()))
}

test "the model agrees on good cards, with one slip among them" (
  first: Sample,
  second: Sample,
  slip: Slip,
  place: u8,
) with scenarios {
  var entries = first.mended() + second.mended()
  slip.apply(edit entries, place)
  expect_agreement(entries)
}

test "the model agrees on good cards, with any lines and a blank one between them" (
  first: Sample,
  between: List<Field>,
  second: Sample,
) with scenarios {
  added = between.map(field => field.entry()) + [Entry.blank]
  expect_agreement(first.mended() + added + second.mended())
}

test "the model agrees on any lines in any order" (entries: List<Entry>) with scenarios {
  expect_agreement(entries)
}

test "the model agrees on any lines, with any margins" (entries: List<Entry>, margins: List<Margin>)
    with scenarios {
  expect_agreement(entries, margins)
}

test "the model agrees on good cards, with any margins" (
  first: Sample,
  second: Sample,
  margins: List<Margin>,
) with scenarios {
  expect_agreement(first.mended() + second.mended(), margins)
}

test "the model agrees on every way to indent the lines of a card to three depths" with scenarios {
  card: List<Entry> = [
    :extension(:plain, []),
    :animal(:word),
    :extension(:own, [0xe9]),
    :intake(leap_day, :day),
    :vaccination(:word, leap_day, :year),
    :end,
  ]
  var ways: List<List<Margin>> = [[]]
  for _ in card {
    ways =
      ways.flat_map(way => [Margin.flush, Margin.wide, Margin.double].map(margin => way + [margin]))
  }

  expect_agreement(card.repeat(ways.size), ways.flatten())
}

test "the model agrees on every card of up to four lines and an end" with scenarios {
  expect_agreement(arrangements(each(0..5)).flat_map(card => card + [Entry.end]))
}

test "the model agrees on every card that's cut off after up to two lines" with scenarios {
  expect_agreement(each(arrangements(2)))
}

test "the model agrees on every label with every ending, whether or not the card passes"
    with scenarios {
  var entries: List<Entry> = [:animal(each(Name.word, Name.empty)), :intake(leap_day, :day)]
  for label in Label.all {
    for before in Gap.all {
      for word in Word.all {
        for after in Gap.all {
          for has_comma in [true, false] {
            ending = Ending { has_comma, before, word, after }
            entries.push(Field.lookalike(label, [0xe9], ending).entry())
          }
        }
      }
    }
  }

  expect_agreement(entries + [Entry.end])
}
