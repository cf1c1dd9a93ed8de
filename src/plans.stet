// Works through a house's plan, which has a wall's code on each line.
import ./crew { Rules }
import ./cuts { CutList }
import ./sheets { plain_line }
import ./walls

pub data Report { text: Text = "", framed: Int = 0, refused_lines: List<Int> = [] }

pub fn report(plan: Str, rules: Rules) -> Report {
  var so_far = Report {}, totals = CutList.new()
  for index, line in plan.lines() {
    code = line.trim()
    if code.is_blank() or code.starts_with("#") { continue }

    so_far.add_heading("Line {index + 1}")
    checked = walls.work_out(code, rules) catch refusal {
      so_far.text.add("{plain_line(code)}\n{plain_line("NO CUT LIST: {refusal.explanation}")}")
      so_far.refused_lines.push(index + 1)
      continue
    }

    so_far.text.add(sheets.wall_sheet(checked))
    so_far.framed += 1
    totals.add(checked.frame.pieces)
  }

  if so_far.framed > 1 {
    so_far.add_heading("Total for {so_far.framed} walls")
    if so_far.refused_walls() is some(refused) { so_far.text.add("This leaves out {refused}.\n\n") }
    so_far.text.add(sheets.cuts_section(totals))
  }

  so_far
}

fn Report.add_heading(edit self, title: Str) {
  if not @text.is_empty() { @text.add("\n") }
  @text.add("== {title} ==\n")
}

// Names the walls that have no cut list, if there are any.
pub fn Report.refused_walls(self) -> Text? {
  match @refused_lines {
    [] => none
    [number] => "the wall on line {number}"
    else => "the walls on lines {@refused_lines.map(number => "{number}").join(", ")}"
  }
}
