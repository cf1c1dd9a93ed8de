// Lengths as a tape shows them. Every length and position in the program counts sixteenths of an
// inch, so there's never anything to round.

pub const inch = 16
pub const foot = 12 * inch

// This is about a billion miles, and is only here so that arithmetic on lengths can't overflow.
const max_length = 1 << 50

pub type Length = Int where 0 <= it <= max_length

// The size of something real, which can't be zero.
pub type Extent = Int where 1 <= it <= max_length

pub table Fault  | explanation: Str {
  malformed      | "isn't a length, such as 38, 82-1/2\" or 6'10-1/2\""
  not_sixteenths | "isn't in halves, quarters, eighths or sixteenths of an inch"
  too_long       | "is too long to work with"
  zero           | "has to be more than zero"
}

pub data BadLength { word: Text, fault: Fault }

pub fn BadLength.explanation(self) -> Text { "`{@word}` {@fault.explanation}" }

// Reads feet, inches or both, as in 8', 97-1/8, 1/2" or 8'-1-1/8".
pub fn parse(word: Str) -> Length {
  // The search for a wall in a comment relies on this to stop at a colon (codes.starts_with_size).
  claim if succeeds { not word.has(':') }

  sixteenths = parse_feet_and_inches(word) catch fault { fail BadLength { word, fault } }
  Length.of(sixteenths) else fail BadLength { word, fault: :too_long }
}

pub fn parse_extent(word: Str) -> Extent {
  Extent.of(parse(word)) else fail BadLength { word, fault: :zero }
}

fn parse_feet_and_inches(word: Str) -> Int {
  (feet, some(rest)) = word.cut('\'') else return parse_inches(word)
  beyond_feet = if rest.is_empty() { 0 } else { parse_inches(rest.trim_prefix("-")) }
  if beyond_feet >= foot { fail Fault.malformed }
  parse_number(feet) * foot + beyond_feet
}

fn parse_inches(text: Str) -> Int {
  bare = text.trim_suffix("\"")
  if not bare.has('/') { return parse_number(bare) * inch }
  (whole, some(fraction)) = bare.cut('-') else return parse_fraction(bare)
  parse_number(whole) * inch + parse_fraction(fraction)
}

fn parse_fraction(text: Str) -> Int {
  (above, some(below)) = text.cut('/') else fail Fault.malformed
  unit = match below {
    "2" => 8
    "4" => 4
    "8" => 2
    "16" => 1
    else => fail if is_number(below) { Fault.not_sixteenths } else { Fault.malformed }
  }

  // 11/2 is more likely a slip for 1-1/2 than a way to write 5-1/2.
  sixteenths = parse_number(above) * unit
  if sixteenths >= inch { fail Fault.malformed }
  sixteenths
}

fn is_number(text: Str) -> Bool {
  not text.is_empty() and text.bytes.all(byte => byte.is_digit())
}

fn parse_number(digits: Str) -> Length {
  if not is_number(digits) { fail Fault.malformed }
  digits.parse_digits_max(10, max_length) else fail Fault.too_long
}

// Writes a length in running inches, as in 97-1/8".
pub fn in_inches(length: Int) -> Text {
  require length >= 0

  whole = length / inch
  if whole == 0 and length > 0 { "{fraction_text(length)}\"" } else { mixed_inches(length) }
}

// Writes a length in feet and inches, as in 8'1-1/8".
pub fn in_feet(length: Int) -> Text {
  require length >= 0

  if length < foot { return in_inches(length) }
  rest = length % foot
  if rest == 0 { "{length / foot}'" } else { "{length / foot}'{mixed_inches(rest)}" }
}

fn mixed_inches(length: Int) -> Text {
  rest = length % inch
  if rest == 0 { "{length / inch}\"" } else { "{length / inch}-{fraction_text(rest)}\"" }
}

fn fraction_text(sixteenths: Int) -> Text {
  common = sixteenths.gcd(inch)
  "{sixteenths / common}/{inch / common}"
}
