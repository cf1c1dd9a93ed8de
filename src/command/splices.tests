// Plates that are longer than the longest board.
import server/scenarios { CommandResult }
import ../main { run_plan }
import ../sample_rules { amended, basic_with_stock, required_lines }

with scenarios

test "a 40-foot wall is spliced, and its lumber is ordered" {
  plan = """
    Front: 40'x97-1/8 | D38x82-1/2 L15' | W36x48 S34-1/2 L30'6"

    """
  stdout = """
    == Line 1 ==
    Front: 40'x8'1-1/8" | D3'2"x6'10-1/2" L15' | W3'x4' S2'10-1/2" L30'6"

    Rough openings, which the old reader agrees with
                left  right  bottom   top
      door 1    180"  218"   0"       82-1/2"
      window 2  366"  402"   34-1/2"  82-1/2"

    Tape marks: hook the left end, and stand each piece to the right of its mark
      0"        0"          stud
      15-1/4"   1'3-1/4"    stud
      31-1/4"   2'7-1/4"    stud
      47-1/4"   3'11-1/4"   stud
      63-1/4"   5'3-1/4"    stud
      79-1/4"   6'7-1/4"    stud
      95-1/4"   7'11-1/4"   stud
      111-1/4"  9'3-1/4"    stud
      127-1/4"  10'7-1/4"   stud
      143-1/4"  11'11-1/4"  stud
      159-1/4"  13'3-1/4"   stud
      175-1/4"  14'7-1/4"   stud
      177"      14'9"       king
      178-1/2"  14'10-1/2"  jack
      191-1/4"  15'11-1/4"  cripple above
      207-1/4"  17'3-1/4"   cripple above
      218"      18'2"       jack
      219-1/2"  18'3-1/2"   king
      223-1/4"  18'7-1/4"   stud
      239-1/4"  19'11-1/4"  stud
      255-1/4"  21'3-1/4"   stud
      271-1/4"  22'7-1/4"   stud
      287-1/4"  23'11-1/4"  stud
      303-1/4"  25'3-1/4"   stud
      319-1/4"  26'7-1/4"   stud
      335-1/4"  27'11-1/4"  stud
      351-1/4"  29'3-1/4"   stud
      363"      30'3"       king
      364-1/2"  30'4-1/2"   jack
      366"      30'6"       cripple below
      367-1/4"  30'7-1/4"   cripple above
      367-1/2"  30'7-1/2"   cripple below
      383-1/4"  31'11-1/4"  cripple above, cripple below
      399"      33'3"       cripple below
      399-1/4"  33'3-1/4"   cripple above
      400-1/2"  33'4-1/2"   cripple below
      402"      33'6"       jack
      403-1/2"  33'7-1/2"   king
      415-1/4"  34'7-1/4"   stud
      431-1/4"  35'11-1/4"  stud
      447-1/4"  37'3-1/4"   stud
      463-1/4"  38'7-1/4"   stud
      478-1/2"  39'10-1/2"  stud

    Plate splices
      bottom plate  177-3/4", 368-1/4"
      top plate 1   192", 384"
      top plate 2   144", 336"

    Cut list
      1   2x4  190-1/2"  15'10-1/2"  bottom plate
      1   2x4  177-3/4"  14'9-3/4"   bottom plate
      1   2x4  111-3/4"  9'3-3/4"    bottom plate
      3   2x4  192"      16'         top plate
      2   2x4  144"      12'         top plate
      1   2x4  96"       8'          top plate
      26  2x4  92-5/8"   7'8-5/8"    stud
      4   2x4  92-5/8"   7'8-5/8"    king
      4   2x4  81"       6'9"        jack
      2   2x6  41"       3'5"        header
      2   2x6  39"       3'3"        header
      1   2x4  36"       3'          sill
      5   2x4  6-1/8"    6-1/8"      cripple above
      5   2x4  31-1/2"   2'7-1/2"    cripple below

    Once the wall stands, saw out the bottom plate from 180" to 218" for door 1.

    == Lumber order ==
    Boards to buy
      8   2x4  192"     16'
      3   2x4  144"     12'
      1   2x4  96"      8'
      30  2x4  92-5/8"  7'8-5/8"
      1   2x6  144"     12'
      1   2x6  96"      8'

    Cut from each board
      3   2x4  16'       1 at 192"
      1   2x4  16'       1 at 190-1/2"
      1   2x4  16'       1 at 177-3/4", 2 at 6-1/8"
      1   2x4  16'       1 at 111-3/4", 1 at 36", 1 at 31-1/2", 2 at 6-1/8"
      1   2x4  16'       2 at 81", 1 at 6-1/8"
      1   2x4  16'       2 at 81"
      2   2x4  12'       1 at 144"
      1   2x4  12'       4 at 31-1/2"
      1   2x4  8'        1 at 96"
      30  2x4  7'8-5/8"  1 at 92-5/8"
      1   2x6  12'       2 at 41", 1 at 39"
      1   2x6  8'        1 at 39"

    """
  expect run_plan(plan, basic_with_stock) == CommandResult { stdout }
}

test "a bottom plate is spliced in a garage's doorway" {
  rules = amended(basic_with_stock, ["spacing 24"]) + """
    header up-to 18' lumber LVL depth 11-7/8 plies 2 jacks 2
    stock LVL 18' 20'
    """
  plan = """
    Garage: 19'x109-1/8 | D16'x7' L18
    Carport: 17'x109-1/8 | D14'x7' L18

    """
  stdout = """
    == Line 1 ==
    Garage: 19'x9'1-1/8" | D16'x7' L1'6"

    Rough openings, which the old reader agrees with
              left  right  bottom  top
      door 1  18"   210"   0"      84"

    Tape marks: hook the left end, and stand each piece to the right of its mark
      0"        0"          stud
      13-1/2"   1'1-1/2"    king
      15"       1'3"        jack
      16-1/2"   1'4-1/2"    jack
      23-1/4"   1'11-1/4"   cripple above
      47-1/4"   3'11-1/4"   cripple above
      71-1/4"   5'11-1/4"   cripple above
      95-1/4"   7'11-1/4"   cripple above
      119-1/4"  9'11-1/4"   cripple above
      143-1/4"  11'11-1/4"  cripple above
      167-1/4"  13'11-1/4"  cripple above
      191-1/4"  15'11-1/4"  cripple above
      210"      17'6"       jack
      211-1/2"  17'7-1/2"   jack
      213"      17'9"       king
      215-1/4"  17'11-1/4"  stud
      226-1/2"  18'10-1/2"  stud

    Plate splices
      bottom plate  192"
      top plate 1   168"
      top plate 2   120"

    Cut list
      1  2x4  192"      16'        bottom plate
      1  2x4  36"       3'         bottom plate
      1  2x4  168"      14'        top plate
      1  2x4  120"      10'        top plate
      1  2x4  108"      9'         top plate
      1  2x4  60"       5'         top plate
      3  2x4  104-5/8"  8'8-5/8"   stud
      2  2x4  104-5/8"  8'8-5/8"   king
      4  2x4  82-1/2"   6'10-1/2"  jack
      2  LVL  198"      16'6"      header
      8  2x4  10-1/4"   10-1/4"    cripple above

    Once the wall stands, saw out the bottom plate from 18" to 210" for door 1.

    == Line 2 ==
    Carport: 17'x9'1-1/8" | D14'x7' L1'6"

    Rough openings, which the old reader agrees with
              left  right  bottom  top
      door 1  18"   186"   0"      84"

    Tape marks: hook the left end, and stand each piece to the right of its mark
      0"        0"          stud
      13-1/2"   1'1-1/2"    king
      15"       1'3"        jack
      16-1/2"   1'4-1/2"    jack
      23-1/4"   1'11-1/4"   cripple above
      47-1/4"   3'11-1/4"   cripple above
      71-1/4"   5'11-1/4"   cripple above
      95-1/4"   7'11-1/4"   cripple above
      119-1/4"  9'11-1/4"   cripple above
      143-1/4"  11'11-1/4"  cripple above
      167-1/4"  13'11-1/4"  cripple above
      186"      15'6"       jack
      187-1/2"  15'7-1/2"   jack
      189"      15'9"       king
      191-1/4"  15'11-1/4"  stud
      202-1/2"  16'10-1/2"  stud

    Plate splices
      bottom plate  186"
      top plate 1   144"
      top plate 2   96"

    Cut list
      1  2x4  186"      15'6"      bottom plate
      1  2x4  18"       1'6"       bottom plate
      1  2x4  144"      12'        top plate
      1  2x4  108"      9'         top plate
      1  2x4  96"       8'         top plate
      1  2x4  60"       5'         top plate
      3  2x4  104-5/8"  8'8-5/8"   stud
      2  2x4  104-5/8"  8'8-5/8"   king
      4  2x4  82-1/2"   6'10-1/2"  jack
      2  LVL  174"      14'6"      header
      7  2x4  10-1/4"   10-1/4"    cripple above

    Once the wall stands, saw out the bottom plate from 18" to 186" for door 1.

    == Total for 2 walls ==
    Cut list
      1   2x4  192"      16'        bottom plate
      1   2x4  186"      15'6"      bottom plate
      1   2x4  36"       3'         bottom plate
      1   2x4  18"       1'6"       bottom plate
      1   2x4  168"      14'        top plate
      1   2x4  144"      12'        top plate
      1   2x4  120"      10'        top plate
      2   2x4  108"      9'         top plate
      1   2x4  96"       8'         top plate
      2   2x4  60"       5'         top plate
      6   2x4  104-5/8"  8'8-5/8"   stud
      4   2x4  104-5/8"  8'8-5/8"   king
      8   2x4  82-1/2"   6'10-1/2"  jack
      2   LVL  198"      16'6"      header
      2   LVL  174"      14'6"      header
      15  2x4  10-1/4"   10-1/4"    cripple above

    == Lumber order ==
    Boards to buy
      15  2x4  192"  16'
      2   2x4  144"  12'
      1   2x4  96"   8'
      4   LVL  216"  18'

    Cut from each board
      1  2x4  16'  1 at 192"
      1  2x4  16'  1 at 186"
      1  2x4  16'  1 at 168", 1 at 18"
      1  2x4  16'  1 at 120", 1 at 60", 1 at 10-1/4"
      2  2x4  16'  1 at 108", 1 at 82-1/2"
      6  2x4  16'  1 at 104-5/8", 1 at 82-1/2"
      1  2x4  16'  1 at 104-5/8", 1 at 60", 2 at 10-1/4"
      1  2x4  16'  1 at 104-5/8", 1 at 36", 4 at 10-1/4"
      1  2x4  16'  1 at 104-5/8", 8 at 10-1/4"
      1  2x4  12'  1 at 144"
      1  2x4  12'  1 at 104-5/8"
      1  2x4  8'   1 at 96"
      2  LVL  18'  1 at 198"
      2  LVL  18'  1 at 174"

    """
  expect run_plan(plan, rules) == CommandResult { stdout }
}

test "an odd sixteenth of an upright lies to the right of its splice" {
  framing = amended(required_lines, ["spacing 24", "lumber 2x4 thickness 1-9/16", "top-plates 3"])
  rules = framing + """
    header up-to 4' lumber 2x4 depth 3-1/2 plies 2 jacks 1
    stock 2x4 8' 10'
    kerf 0
    plate-lap 2'
    """
  plan = """
    Shed: 10'0-1/16"x96 | D30x80 L64

    """
  stdout = """
    == Line 1 ==
    Shed: 10'0-1/16"x8' | D2'6"x6'8" L5'4"

    Rough openings, which the old reader agrees with
              left  right  bottom  top
      door 1  64"   94"    0"      80"

    Tape marks: hook the left end, and stand each piece to the right of its mark
      0"        0"          stud
      23-1/4"   1'11-1/4"   stud
      47-1/4"   3'11-1/4"   stud
      60-7/8"   5'0-7/8"    king
      62-7/16"  5'2-7/16"   jack
      71-1/4"   5'11-1/4"   cripple above
      94"       7'10"       jack, cripple above
      95-9/16"  7'11-9/16"  king
      118-1/2"  9'10-1/2"   stud

    Plate splices
      bottom plate  61-5/8"
      top plate 1   94-3/4"
      top plate 2   61-5/8"
      top plate 3   94-3/4"

    Cut list
      1  2x4  61-5/8"   5'1-5/8"    bottom plate
      1  2x4  58-7/16"  4'10-7/16"  bottom plate
      2  2x4  94-3/4"   7'10-3/4"   top plate
      1  2x4  61-5/8"   5'1-5/8"    top plate
      1  2x4  58-7/16"  4'10-7/16"  top plate
      2  2x4  25-5/16"  2'1-5/16"   top plate
      4  2x4  89-3/4"   7'5-3/4"    stud
      2  2x4  89-3/4"   7'5-3/4"    king
      2  2x4  78-7/16"  6'6-7/16"   jack
      2  2x4  33-1/8"   2'9-1/8"    header
      2  2x4  7-13/16"  7-13/16"    cripple above

    Once the wall stands, saw out the bottom plate from 64" to 94" for door 1.

    == Lumber order ==
    Boards to buy
      6  2x4  120"  10'
      7  2x4  96"   8'

    Cut from each board
      1  2x4  10'  1 at 94-3/4", 2 at 7-13/16"
      2  2x4  10'  1 at 89-3/4", 1 at 25-5/16"
      2  2x4  10'  1 at 78-7/16", 1 at 33-1/8"
      1  2x4  10'  2 at 58-7/16"
      1  2x4  8'   1 at 94-3/4"
      4  2x4  8'   1 at 89-3/4"
      2  2x4  8'   1 at 61-5/8"

    """
  expect run_plan(plan, rules) == CommandResult { stdout }
}
