// Works through a house's plan, which has a wall's code on each line.
import ./codes
import ./comments { has_content, is_blank_or_comment }
import ./crew { Rules }
import ./cuts { Cut, CutList, boards_like }
import ./orders { Batch }
import ./sheets { plain_line }
import ./walls { CheckedWall, Refusal }

pub data Report {
  text: Text = "",
  framed: Int = 0,
  refused_lines: List<Int> = [],
  skipped_lines: List<Int> = [],  // comments that may hide walls
}

pub fn report(plan: Str, rules: Rules) -> Report {
  // Only a wall that passed every check, under these rules, gets a sheet.
  claim before walls.work_out(_, used) { used == rules }
  claim before sheets.wall_sheet(checked) {
    last walls.work_out returned worked and identical(worked, checked)
  }

  // Only whole codes are tried, so one that may have wrapped gets no sheet and isn't in the total.
  claim walls.work_out.calls.size == count_whole_codes(plan.lines(), plan.lines().size)
  claim before walls.work_out(tried, _) {
    any index, line in plan.lines() { is_whole_code(plan.lines(), index) and line.trim() == tried }
  }

  // Every wall either gets its sheet or is counted as refused.
  claim result.framed == walls.work_out.calls.count(call => call.result is not none)
    and result.framed == sheets.wall_sheet.calls.size
    and result.framed + result.refused_lines.size
      == plan.lines().count(line => not is_blank_or_comment(line))

  // No wall goes missing. Each code is tried, or is refused because it may have wrapped.
  claim every index in 0..plan.lines().size { is_accounted_for(plan.lines(), index, result) }

  // The lines listed as skipped are exactly the comments that have a wall's size after a colon. By
  // the claims on codes.mentions_wall, those include any that could be read as a whole wall.
  claim every number: Int {
    result.skipped_lines.has(number) == may_hide_wall(plan.lines(), number - 1)
  }

  // The total has the boards of the framed walls, and nothing of the refused ones.
  claim before Report.add_total(_, listed) {
    every cut: Cut { listed.quantity(cut) == boards_so_far(cut) }
  }

  // Those same boards are ordered once from the crew's stock, if it has any and a wall was framed.
  claim before orders.order(listed, used) {
    rules.stock == used and every cut: Cut { listed.quantity(cut) == boards_so_far(cut) }
  }

  claim before Report.add_order(_, batches) { last orders.order returned made and made == batches }
  claim Report.add_order.calls.size
    == if result.framed > 0 and rules.stock is not none { 1 } else { 0 }

  var so_far = Report {}, totals = CutList.new()
  lines = plan.lines()
  for index, line in lines {
    invariant every i in 0..index { is_accounted_for(lines, i, so_far) }
    invariant every number: Int {
      so_far.skipped_lines.has(number) == (number <= index and may_hide_wall(lines, number - 1))
    }

    invariant walls.work_out.calls.size == count_whole_codes(lines, index)
    invariant so_far.framed == walls.work_out.calls.count(call => call.result is not none)
    invariant so_far.framed + so_far.refused_lines.size
      == lines[..index].count(done => not is_blank_or_comment(done))

    code = line.trim()
    if not has_content(line) {
      // The old tools allow a name such as "#2 bedroom", and joining plans can join two lines.
      if codes.mentions_wall(code) { so_far.skipped_lines.push(index + 1) }
      continue
    }

    so_far.add_heading("Line {index + 1}")
    checked = work_out_line(lines, index, rules) catch refusal {
      so_far.text.add("{plain_line(code)}\n{plain_line("NO CUT LIST: {refusal.explanation}")}")
      so_far.refused_lines.push(index + 1)
      continue
    }

    so_far.text.add(sheets.wall_sheet(checked))
    so_far.framed += 1
    totals.add(checked.frame.pieces)
  }

  if so_far.framed > 1 { so_far.add_total(totals) }
  if so_far.framed > 0 and rules.stock is some(stock) {
    so_far.add_order(orders.order(totals, stock))
  }

  so_far
}

fn work_out_line(lines: [Str], index: Int, rules: Rules) -> CheckedWall {
  if find_rest_of_code(lines, index) is some(rest) {
    fail Refusal {
      explanation: "line {rest + 1} has no wall's name, so it may be the rest of this code",
    }
  }

  walls.work_out(lines[index].trim(), rules)
}

// Returns the index of the loose line that this code may have wrapped onto.
fn find_rest_of_code(lines: [Str], index: Int) -> Int? {
  claim (result is not none) == may_have_wrapped(lines, index)

  if not lines[index].has(':') { return none }
  for next in index + 1..lines.size {
    if has_content(lines[next]) {
      return if lines[next].has(':') { none } else { next }
    }
  }

  none
}

spec fn is_loose(line: Str) -> Bool { not is_blank_or_comment(line) and not line.has(':') }

// The line has a colon, and only blanks and comments lie between it and a loose line.
spec fn may_have_wrapped(lines: [Str], index: Int) -> Bool {
  0 <= index < lines.size and lines[index].has(':') and any next in index + 1..lines.size {
    is_loose(lines[next]) and every i in index + 1..next { is_blank_or_comment(lines[i]) }
  }
}

spec fn is_whole_code(lines: [Str], index: Int) -> Bool {
  lines.get(index) is some(line)
    and not is_blank_or_comment(line)
    and not may_have_wrapped(lines, index)
}

spec fn count_whole_codes(lines: [Str], end: Int) -> Int {
  range_list(0, end).count(index => is_whole_code(lines, index))
}

spec fn may_hide_wall(lines: [Str], index: Int) -> Bool {
  lines.get(index) is some(line)
    and is_blank_or_comment(line)
    and codes.has_size_after_colon(line.trim())
}

spec fn is_accounted_for(lines: [Str], index: Int, done: Report) -> Bool {
  code = lines[index].trim()
  is_refused = done.refused_lines.has(index + 1)
  is_blank_or_comment(lines[index])
    or if may_have_wrapped(lines, index) {
      is_refused
    } else {
      (any walls.work_out(tried, _) returned _ { tried == code })
        or (is_refused and any walls.work_out(tried, _) failed { tried == code })
    }
}

// Counts the boards in the walls that have been worked out, and not refused.
spec fn boards_so_far(cut: Cut) -> Int {
  walls.work_out.calls.sum(call => if call.result is some(checked) {
    boards_like(cut, checked.frame.pieces)
  } else {
    0
  })
}

fn Report.add_total(edit self, totals: CutList) {
  @add_heading("Total for {@framed} walls")
  @note_refused_walls()
  @text.add(sheets.cuts_section(totals))
}

fn Report.add_order(edit self, batches: [Batch]) {
  @add_heading("Lumber order")
  @note_refused_walls()
  @text.add(sheets.order_sections(batches))
}

fn Report.note_refused_walls(edit self) {
  if @refused_walls() is some(refused) { @text.add("This leaves out {refused}.\n\n") }
}

fn Report.add_heading(edit self, title: Str) {
  if not @text.is_empty() { @text.add("\n") }
  @text.add("== {title} ==\n")
}

// Names the walls that have no cut list, if there are any.
pub fn Report.refused_walls(self) -> Text? { walls_on(@refused_lines) }

// Names the walls that were taken for comments, if there are any.
pub fn Report.skipped_walls(self) -> Text? { walls_on(@skipped_lines) }

fn walls_on(line_numbers: [Int]) -> Text? {
  match line_numbers {
    [] => none
    [number] => "the wall on line {number}"
    else => "the walls on lines {line_numbers.map(number => "{number}").join(", ")}"
  }
}
