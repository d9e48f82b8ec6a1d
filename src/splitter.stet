// Gathers one input's lines into cards.
//
// Only an `end` line closes a card. If a blank line did, a stray one would let the top half of a
// card pass without the vaccinations below it.

import ./cards { Line }
import ./fields { byte_order_mark }

spec fn has_no_end(lines: [Line]) -> Bool {
  every line in lines { line.kind is not :end }
}

spec fn without_blanks(lines: [Line]) -> [Line] { lines.filter(line => line.kind is not :blank) }

// None of these lines is blank in the input, and all that's between them or after them is.
spec fn skips_just_blanks(lines: [Line], input: [Line]) -> Bool {
  every at, line in lines {
    next = if at + 1 < lines.size { lines[at + 1].number } else { input.size + 1 }
    1 <= line.number < next <= input.size + 1
      and input[line.number - 1].kind is not :blank
      and every index in line.number..next - 1 { input[index].kind is :blank }
  }
}

// The input has a blank line between the lines with these two numbers.
spec fn has_blank_between(input: [Line], top: Int, bottom: Int) -> Bool {
  any index, line in input { line.kind is :blank and top < index + 1 < bottom }
}

proof fn gaps_are_blanks(card: [Line], input: [Line], up_to: Int) {
  require skips_just_blanks(card, input), 0 <= up_to < card.size
  claim card[0].number <= card[up_to].number
  claim has_blank_between(input, card[0].number, card[up_to].number)
    == any at in 0..up_to { card[at].number + 1 < card[at + 1].number }

  if up_to > 0 { gaps_are_blanks(card, input, up_to - 1) }
}

pub type Splitter {
  line_number: Int = 0,
  pending: List<Line> = [],
  added: ProofOnly<List<Line>> = proof_only([]),     // All of the input so far.
  returned: ProofOnly<List<Line>> = proof_only([]),  // The lines of the cards returned so far.
}
  claim @line_number == @added.size
  claim has_no_end(@pending)
  // Each line that isn't blank is in just one card, in order and with its own number.
  claim @returned + @pending == without_blanks(@added)
  claim every index, line in @added { line.number == index + 1 }
  claim skips_just_blanks(@pending, @added)

pub fn Splitter.new() -> Splitter {
  claim result.added.is_empty() and result.returned.is_empty()

  Splitter {}
}

// Takes the next line, without its LF, and returns the lines of the card that it closes, if any.
pub fn Splitter.add(edit self, bytes: [u8]) -> List<Line>? {
  // The line is unchanged, but a byte-order mark at the very start belongs to the file.
  spec has_mark = (old @added).is_empty() and bytes.starts_with([0xef, 0xbb, 0xbf])
  claim @added.last() is some(line)
    and @added == old @added + [line]
    and line.bytes == if has_mark { bytes[3..] } else { bytes }
  claim @returned == old @returned + (result else [])

  // A card runs to its first `end` line.
  claim if result is some(card) {
    card.last()?.kind == :end and has_no_end(card[..card.size - 1])
  }

  // A card's line numbers show whether it had a blank line above its first animal line.
  claim if result is some(card) and card.find_where(line => line.kind == :animal) is some(animal) {
    cards.has_gap_above_animal(card)
      == has_blank_between(@added, card[0].number, card[animal].number)
  }

  @line_number += 1
  content = if @line_number == 1 { bytes.strip_prefix(byte_order_mark) else bytes } else { bytes }
  line = Line(@line_number, content)
  @added = proof_only(@added + [line])
  kind = line.kind
  if kind is not :blank { @pending.push(line) }
  if kind is not :end { return none }

  proof gaps_are_blanks(@pending, @added, @pending.find_where(each => each.kind == :animal) else 0)
  @returned = proof_only(@returned + @pending)
  replace(edit @pending, [])
}

// Returns the lines of a card that the input left open.
pub fn Splitter.finish(take self) -> List<Line>? {
  claim @returned + (result else []) == without_blanks(@added)
  claim if result is some(card) { not card.is_empty() and has_no_end(card) }

  if @pending.is_empty() { none } else { @pending }
}
