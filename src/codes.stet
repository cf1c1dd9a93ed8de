// Reads a wall's coded line, such as this one:
//
//   North: 16'x97-1/8 | D38x82-1/2 L24 | W36x48 S34-1/2 P4'
import ./lengths { Extent, Length }

// A wall as its code gives it. The openings are listed from left to right.
pub data Wall { name: Text, length: Extent, height: Extent, openings: List<Opening> }

// A rough opening. Its place along the wall may be measured in several ways at once.
pub data Opening {
  kind: Kind,
  width: Extent,
  height: Extent,
  sill: Length = 0,               // S: from the floor to its bottom edge
  from_left: Length? = none,      // L: from the wall's left end to its left edge
  center: Length? = none,         // C: from the wall's left end to its center
  from_previous: Length? = none,  // P: from the previous opening's right edge to its left edge
  from_right: Length? = none,     // R: from the wall's right end to its right edge
}

pub type Kind = door | window

pub data BadCode { explanation: Text }

// What the crew calls an opening, such as "window 2" for a wall's second.
pub fn Wall.opening_name(self, index: Int) -> Text { "{@openings[index].kind.name} {index + 1}" }

pub fn parse(code: Str) -> Wall {
  parse_wall(code) catch lengths.BadLength(bad) { fail BadCode { explanation: bad.explanation() } }
}

fn parse_wall(code: Str) -> Wall {
  (label, some(rest)) = code.cut(':')
    else fail BadCode { explanation: "a code begins with the wall's name and a colon" }

  if label.is_blank() { fail BadCode { explanation: "the wall has no name" } }

  parts = rest.split('|').list()
  (length, height) = parse_size(parts[0].trim())
  Wall { name: label.trim(), length, height, openings: parts[1..].map(part => parse_opening(part)) }
}

fn parse_size(word: Str) -> (Extent, Extent) {
  // starts_with_size relies on this to stop at a colon.
  claim if succeeds { not word.has(':') }

  (across, some(up)) = word.cut('x')
    else fail BadCode { explanation: "`{word}` isn't a size, such as 38x82-1/2" }

  (lengths.parse_extent(across), lengths.parse_extent(up))
}

fn parse_opening(part: Str) -> Opening {
  words = part.words().list()
  first = words.first() else fail BadCode { explanation: "a | has no opening after it" }
  kind: Kind = match first[0] {
    'D' => :door
    'W' => :window
    else => fail BadCode { explanation: "`{first}` isn't a door (D) or a window (W)" }
  }

  (width, height) = parse_size(first[1..])
  measurements = parse_measurements(words[1..])
  if kind == :window and not measurements.has('S') {
    fail BadCode { explanation: "`{first}` needs the height of its sill, such as S36" }
  }

  if kind == :door and measurements.has('S') {
    fail BadCode { explanation: "`{first}` is a door, so it can't have a sill" }
  }

  Opening {
    kind,
    width,
    height,
    sill: if kind == :window { measurements['S'] } else { 0 },
    from_left: measurements.get('L'),
    center: measurements.get('C'),
    from_previous: measurements.get('P'),
    from_right: measurements.get('R'),
  }
}

fn parse_measurements(words: [Str]) -> Map<u8, Length> {
  var by_letter = Map<u8, Length>()
  for word in words {
    letter = word[0]
    if letter is not 'S' | 'L' | 'C' | 'P' | 'R' or word.size == 1 {
      fail BadCode { explanation: "`{word}` isn't a measurement, such as L24, R24, P24 or S36" }
    }

    if by_letter.has(letter) {
      fail BadCode { explanation: "`{word}` is a second {Char(letter)} for the same opening" }
    }

    by_letter[letter] = lengths.parse(word[1..])
  }

  by_letter
}

// Whether a comment may have a wall in it, even one whose name or openings can't be read.
pub fn mentions_wall(line: Str) -> Bool {
  claim result == has_size_after_colon(line)
  claim if parse(line) returns _ { result }

  for at, byte in line.bytes {
    if byte == ':' and starts_with_size(line[at + 1..]) { return true }
  }

  false
}

const bar_or_colon = ascii_set("|:")

// Whether the text, up to its first | or its end, reads as a wall's size.
fn starts_with_size(text: Str) -> Bool {
  claim result == (parse_size(text.cut('|').0.trim()) returns _)

  // A size has no colon, so the search for the | can give up at one. Otherwise a line of colons
  // would be read to its end from each of them, which takes quadratic time.
  end = text.find_in(bar_or_colon) else text.size
  if text.get(end) == ':' { return false }
  _ = parse_size(text[..end].trim()) catch _ { return false }
  true
}

// The text after one of the line's colons, up to the next | or the end, reads as a wall's size.
pub spec fn has_size_after_colon(line: Str) -> Bool {
  any at in 0..line.size {
    line[at] == ':' and parse_size(line[at + 1..].cut('|').0.trim()) returns _
  }
}
