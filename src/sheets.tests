import ./crew
import ./sample_rules { basic_rules, basic_with_stock }

fn sheet(code: Str, rules: Str = basic_rules) -> Text {
  wall_sheet(walls.work_out(code, crew.parse(rules)))
}

expect sheet("Bath: 64x97-1/8 | W24x40 S40 L20") == """
  Bath: 5'4"x8'1-1/8" | W2'x3'4" S3'4" L1'8"

  Rough openings, which the old reader agrees with
              left  right  bottom  top
    window 1  20"   44"    40"     80"

  Tape marks: hook the left end, and stand each piece to the right of its mark
    0"       0"         stud
    15-1/4"  1'3-1/4"   stud
    17"      1'5"       king
    18-1/2"  1'6-1/2"   jack
    20"      1'8"       cripple below
    31-1/4"  2'7-1/4"   cripple above, cripple below
    42-1/2"  3'6-1/2"   cripple below
    44"      3'8"       jack
    45-1/2"  3'9-1/2"   king
    47-1/4"  3'11-1/4"  stud
    62-1/2"  5'2-1/2"   stud

  Cut list
    1  2x4  64"      5'4"      bottom plate
    2  2x4  64"      5'4"      top plate
    4  2x4  92-5/8"  7'8-5/8"  stud
    2  2x4  92-5/8"  7'8-5/8"  king
    2  2x4  78-1/2"  6'6-1/2"  jack
    2  2x6  27"      2'3"      header
    1  2x4  24"      2'        sill
    1  2x4  8-5/8"   8-5/8"    cripple above
    3  2x4  37"      3'1"      cripple below

  """

expect sheet("Hall: 8'x97-1/8 | D32x82-1/2 L24") == """
  Hall: 8'x8'1-1/8" | D2'8"x6'10-1/2" L2'

  Rough openings, which the old reader agrees with
            left  right  bottom  top
    door 1  24"   56"    0"      82-1/2"

  Tape marks: hook the left end, and stand each piece to the right of its mark
    0"       0"         stud
    15-1/4"  1'3-1/4"   stud
    21"      1'9"       king
    22-1/2"  1'10-1/2"  jack
    31-1/4"  2'7-1/4"   cripple above
    47-1/4"  3'11-1/4"  cripple above
    56"      4'8"       jack
    57-1/2"  4'9-1/2"   king
    63-1/4"  5'3-1/4"   stud
    79-1/4"  6'7-1/4"   stud
    94-1/2"  7'10-1/2"  stud

  Cut list
    1  2x4  96"      8'        bottom plate
    2  2x4  96"      8'        top plate
    5  2x4  92-5/8"  7'8-5/8"  stud
    2  2x4  92-5/8"  7'8-5/8"  king
    2  2x4  81"      6'9"      jack
    2  2x6  35"      2'11"     header
    2  2x4  6-1/8"   6-1/8"    cripple above

  Once the wall stands, saw out the bottom plate from 24" to 56" for door 1.

  """

// This window's sill lies on the bottom plate.
expect not sheet("Low: 64x96 | W24x40 S3 L20").contains("saw out")

expect not sheet("Plain: 32x96").contains("openings")
expect sheet("A\x1b[2J: 32x96").starts_with("A\u{fffd}[2J: ")
expect sheet("Front\twall: 32x96").starts_with("Front\twall: ")

test "no control character but a tab gets through" {
  control = Char(u8(each(0..32)))
  shown = if control == '\t' { "\t" } else { "\u{fffd}" }
  expect plain_line("{control}A\t{control}") == "{shown}A\t{shown}\n"
}

test "a spliced wall's sheet gives the splices, and then lists the pieces" {
  expect sheet("Long: 20'x96", basic_with_stock).contains("""
    stud

    Plate splices
      bottom plate  192"
      top plate 1   192"
      top plate 2   144"

    Cut list
      1   2x4  192"     16'       bottom plate
      1   2x4  48"      4'        bottom plate
      1   2x4  192"     16'       top plate
      1   2x4  144"     12'       top plate
      1   2x4  96"      8'        top plate
      1   2x4  48"      4'        top plate
      16  2x4  91-1/2"  7'7-1/2"  stud
    """)
  expect sheet("Short: 16'x96", basic_with_stock) == sheet("Short: 16'x96")
}
