import ./lengths { in_inches }
import ./sample_frames { frame_of }

fn cuts_for(codes: [Str]) -> Text {
  var list = CutList.new()
  for code in codes { list.add(frame_of(code).pieces) }

  lines = list.rows()
    .map(((cut, quantity)) => "{quantity} {cut.lumber} {in_inches(cut.length)} {cut.role.title}")
  lines.join("\n")
}

expect cuts_for(["64x97-1/8 | W24x40 S40 L20"]) == """
  1 2x4 64" bottom plate
  2 2x4 64" top plate
  4 2x4 92-5/8" stud
  2 2x4 92-5/8" king
  2 2x4 78-1/2" jack
  2 2x6 27" header
  1 2x4 24" sill
  1 2x4 8-5/8" cripple above
  3 2x4 37" cripple below
  """

expect cuts_for(["32x96", "32-1/16x96"]) == """
  1 2x4 32-1/16" bottom plate
  1 2x4 32" bottom plate
  2 2x4 32-1/16" top plate
  2 2x4 32" top plate
  6 2x4 91-1/2" stud
  """

test "the shortest board is still listed" {
  expect cuts_for(["64x96 | W24x40 S3-1/16 L20"]).ends_with(`3 2x4 1/16" cripple below`)
}
