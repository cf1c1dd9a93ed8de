// The values in a crew's rules that have limits. Each limit is in a type, so rules can't break it.
import ./crew { BadRules }
import ./lengths { Extent, foot, in_feet }
import ./rule_lines

// A value beyond one of these is taken for a slip.
const max_spacing = 4 * foot       // such as 16' for 16
const min_plate_lap = foot         // such as 4 for 4'
const min_board_length = 3 * foot  // such as 92 5/8 for 92-5/8

pub type Spacing = Extent where it <= max_spacing
pub type PlateLap = Extent where it >= min_plate_lap
pub type BoardLength = Extent where it >= min_board_length
pub type BoardLengths = List<BoardLength> where not it.is_empty()
pub type Count = Int where 1 <= it <= 255

pub fn parse_spacing(word: Str) -> Spacing {
  Spacing.of(lengths.parse_extent(word))
    else fail beyond_limit("`spacing` has to be at most", max_spacing, word)
}

pub fn parse_plate_lap(word: Str) -> PlateLap {
  PlateLap.of(lengths.parse(word))
    else fail beyond_limit("`plate-lap` has to be at least", min_plate_lap, word)
}

pub fn parse_board_lengths(words: [Str]) -> BoardLengths {
  claim if succeeds {
    result.size == words.size and every i, length in result { rule_lines.spells(words[i], length) }
  }

  var boards = List<BoardLength>()
  for word in words {
    length = BoardLength.of(lengths.parse(word))
      else fail beyond_limit("a stock length has to be at least", min_board_length, word)
    if boards.has(length) { fail BadRules { explanation: "`{word}` repeats a length" } }
    boards.push(length)
  }

  boards
}

pub fn parse_count(word: Str) -> Count {
  if word.parse_digits(10) is some(number) and Count.of(number) is some(count) { return count }
  fail BadRules { explanation: "`{word}` isn't a count from 1 to 255" }
}

fn beyond_limit(requirement: Str, limit: Extent, word: Str) -> BadRules {
  BadRules { explanation: "{requirement} {in_feet(limit)}, and `{word}` isn't" }
}
