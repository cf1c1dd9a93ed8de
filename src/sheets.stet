// Writes the sheet that a volunteer takes to the saw and the plates.
import printf
import unicode
import ./areas { overlap }
import ./cuts { Cut, CutList, boards_like }
import ./lengths { in_feet, in_inches }
import ./orders { Batch }
import ./pieces { Piece }
import ./walls { CheckedWall }

pub fn wall_sheet(checked: CheckedWall) -> Text {
  // The sheet is written from one cut list, which has this wall's boards and no others.
  claim cuts_section.calls.size == 1
  claim before cuts_section(listed) {
    every cut: Cut {
      listed.quantity(cut) == boards_like(cut, checked.frame.pieces)
    }
  }

  // The plate is sawn out at exactly the openings that reach the floor.
  claim every index, opening in checked.frame.elevation.openings {
    (saw_out_line(_, index) called) == (opening.area.bottom == 0)
  }

  // No lumber is left across an opening without a word.
  claim every index, opening in checked.frame.elevation.openings {
    every piece in checked.frame.pieces {
      if overlap(piece.area, opening.area) { saw_out_line(_, index) called }
    }
  }

  var cut_list = CutList.new()
  cut_list.add(checked.frame.pieces)

  var sections: List<Text> = [plain_line(checked.rewritten_code)]
  if not checked.wall.openings.is_empty() { sections.push(openings_section(checked)) }
  sections.push(marks_section(checked.frame.pieces))
  if splices_section(checked.frame.pieces) is some(splices) { sections.push(splices) }
  sections.push(cuts_section(cut_list))
  saw_outs = saw_outs_section(checked)
  if not saw_outs.is_empty() { sections.push(saw_outs) }
  sections.join("\n")
}

// Text from a plan may have control characters, which a terminal would act on. Tabs are kept, since
// they may separate a code's words.
pub fn plain_line(text: Str) -> Text {
  text.split('\t').map(part => printf.replace_control_chars(part)).join("\t") + "\n"
}

fn openings_section(checked: CheckedWall) -> Text {
  var rows: List<List<Text>> = [["", "left", "right", "bottom", "top"]]
  for index, opening in checked.frame.elevation.openings {
    area = opening.area
    edges = [area.left, area.right, area.bottom, area.top].map(edge => in_inches(edge))
    rows.push([checked.wall.opening_name(index)] + edges)
  }

  section("Rough openings, which the old reader agrees with", rows)
}

fn marks_section(pieces: [Piece]) -> Text {
  uprights = pieces.filter(piece => piece.role.is_upright).sorted_by(piece => piece.area.left)
  var rows = List<List<Text>>()
  for mark, standing in uprights.group_by(piece => piece.area.left) {
    rows.push([in_inches(mark), in_feet(mark), standing.map(piece => piece.role.title).join(", ")])
  }

  section("Tape marks: hook the left end, and stand each piece to the right of its mark", rows)
}

// A wall's plates have one length, so either all of them are spliced or none is.
fn splices_section(pieces: [Piece]) -> Text? {
  after_splices = pieces.filter(piece => piece.role.is_plate() and piece.area.left > 0)
  if after_splices.is_empty() { return none }

  var rows = List<List<Text>>()
  for level, plate in after_splices.chunks_by(piece => piece.area.bottom) {
    name = if level == 0 { "bottom plate" } else { "top plate {level}" }
    rows.push([name, plate.map(piece => in_inches(piece.area.left)).join(", ")])
  }

  section("Plate splices", rows)
}

pub fn cuts_section(cut_list: CutList) -> Text {
  var rows = List<List<Text>>()
  for (cut, quantity) in cut_list.rows() {
    rows.push([
      "{quantity}",
      cut.lumber,
      in_inches(cut.length),
      in_feet(cut.length),
      cut.role.title,
    ])
  }

  section("Cut list", rows)
}

pub fn order_sections(batches: [Batch]) -> Text {
  "{boards_section(batches)}\n{cutting_section(batches)}"
}

fn boards_section(batches: [Batch]) -> Text {
  var rows = List<List<Text>>()
  for alike in batches.chunks_by(batch => (batch.board.lumber[..], batch.board.length)) {
    board = alike[0].board
    quantity = alike.sum(batch => batch.quantity)
    rows.push(["{quantity}", board.lumber, in_inches(board.length), in_feet(board.length)])
  }

  section("Boards to buy", rows)
}

fn cutting_section(batches: [Batch]) -> Text {
  var rows = List<List<Text>>()
  for batch in batches {
    board = batch.board
    pieces = board.pieces.chunks_by(piece => piece).map(run => "{run.size} at {in_inches(run[0])}")
    rows.push(["{batch.quantity}", board.lumber, in_feet(board.length), pieces.join(", ")])
  }

  section("Cut from each board", rows)
}

fn saw_outs_section(checked: CheckedWall) -> Text {
  var text = ""
  for index, opening in checked.frame.elevation.openings {
    if opening.area.bottom == 0 { text.add(saw_out_line(checked, index)) }
  }

  text
}

fn saw_out_line(checked: CheckedWall, index: Int) -> Text {
  area = checked.frame.elevation.openings[index].area
  "Once the wall stands, saw out the bottom plate from {in_inches(area.left)} "
    + "to {in_inches(area.right)} for {checked.wall.opening_name(index)}.\n"
}

fn section(title: Str, rows: [List<Text>]) -> Text {
  var text = "{title}\n"
  for line in unicode.format_table(rows, []).lines() { text.add("  {line}\n") }
  text
}
