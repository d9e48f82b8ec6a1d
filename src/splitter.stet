// Gathers one input's lines into cards.
//
// Only an `end` line closes a card. If a blank line did, a stray one would let the top half of a
// card pass without the vaccinations below it.

import ./cards { Line }
import ./fields { byte_order_mark }

pub type Splitter { line_number: Int, pending: List<Line> }

pub fn Splitter.new() -> Splitter { Splitter { line_number: 0, pending: [] } }

// Takes the next line, without its LF, and returns the lines of the card that it closes, if any.
pub fn Splitter.add(edit self, bytes: [u8]) -> List<Line>? {
  @line_number += 1
  content = if @line_number == 1 { bytes.strip_prefix(byte_order_mark) else bytes } else { bytes }
  line = Line(@line_number, content)
  kind = line.kind
  if kind is not :blank { @pending.push(line) }
  if kind is :end { replace(edit @pending, []) } else { none }
}

// Returns the lines of a card that the input left open.
pub fn Splitter.finish(take self) -> List<Line>? {
  if @pending.is_empty() { none } else { @pending }
}
