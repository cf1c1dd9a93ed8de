import ./crew
import ./sample_rules { basic_rules, basic_with_stock, height_limits }
import ./samples { Sketch, blanks }

fn report_on(plan: Str) -> Report { report(plan, crew.parse(basic_rules)) }

test "a line is a comment just if the first thing that shows on it is a #" {
  indent = each(blanks).repeat(each(1, 2))
  expect report_on("A: 3x96\n{indent}# B: 3x96\n{indent}# Lot 7\n{indent}").text
    == report_on("A: 3x96").text
  expect report_on("A: 3x96\n{indent}Bedroom #2: 3x96").framed == 2
  expect report_on("A: 3x96\n{indent}B: 3x96 # porch").refused_lines == [2]
}

// Unseen marks count as blanks only in telling comments and blank lines, so this wall has a name.
expect report_on("\u{200e}: 3x96").framed == 1

test "a comment is listed as skipped just if it has a size between a colon and a | or its end" {
  alone = report_on("A: 3x96")
  start = each("#:", "#2 bedroom: ", "# at 10:30 B:\t", "# a | b: ", "# a: b | c::")
  end = each("", " ", "|", " | D30x80 l10", "| note: ask")
  for size in ["3x96", `8'x8'-1-1/8"`, "1/16x900'"] {
    expect report_on("A: 3x96\n{start}{size}{end}") == Report { ..alone, skipped_lines: [2] }
  }

  for other in ["", "8'", "0x96", "3 x 96", "3x96x2", "2x4 precut", "was 3x96", "3x96:", "|3x96"] {
    expect report_on("A: 3x96\n{start}{other}{end}") == alone
  }
}

test "a refused code is shown with its tabs" {
  code = "B:\t96x96\t|\tD30x80\tL10\tR55"
  expect report_on(code).text.lines()[1] == code
}

test "framed or refused, the code that's printed reads as the plan's wall" (sketch: Sketch) {
  code = "Back {sketch.code()}".replace(" ", each(" ", "\t", " \t\t "))
  expect codes.parse(report_on(code).text.lines()[1]) == codes.parse(code)
}

test "a wall gets the same sheet and order by its Cs as by the matching Ls" (sketch: Sketch) {
  rules = crew.parse(each(basic_rules, basic_with_stock) + each("", height_limits))

  // Most of these walls have room to be framed, and the rest have to be refused in the same words.
  by_center = sketch.roomy(3, rules)
  var by_left = copy by_center
  for edit opening in by_left.openings {
    if opening.has_center() { opening.has_left = true }
    opening.wants_center = false
  }

  (centered, measured) = (report(by_center.code(), rules), report(by_left.code(), rules))
  expect centered.text.lines()[2..] == measured.text.lines()[2..]  // This leaves out the code.
}

type LineKind = named | loose | passed_over

table Line       | written: Str                | kind: LineKind {
  good_wall      | "A: 3x96"                   | :named
  bad_wall       | "B: 96x96 | D30x80 L10 R55" | :named
  only_a_colon   | " : "                       | :named
  opening        | "  | D30x80 L10"            | :loose
  measurement    | "R55 # porch"               | :loose
  blank          | " \u{a0}"                   | :passed_over
  comment        | "\u{feff}# Lot 7"           | :passed_over
  commented_wall | "# C: 3x96"                 | :passed_over
}

test "a wall is left out, with the loose line's number, just if one follows it" (
  lines: List<Line>,
) {
  found = report_on(lines.map(line => line.written).join("\n"))
  var framed = 0, wrapped = 0, refused = List<Int>(), loose_number: Int? = none
  for index, line in reverse lines {
    if line.kind == :passed_over { continue }
    if line.kind == :named and loose_number is some(number) {
      wrapped += 1
      expect found.text.contains(
        "== Line {index + 1} ==\n{line.written.trim()}\n\n"
          + "NO CUT LIST: line {number} has no wall's name, so it may be the rest of this code\n\n=="
      )
    }

    if line == :good_wall and loose_number is none { framed += 1 } else { refused.push(index + 1) }
    loose_number = if line.kind == :loose { index + 1 } else { none }
  }

  expect found.refused_lines == refused.reversed()
  expect found.text.count("the rest of this code") == wrapped
  expect found.text.count("Tape marks") == framed

  // The total's last row has the two studs of each framed wall.
  if framed > 1 {
    expect found.text.lines().last()?.words().first() == "{2 * framed}"
  }
}

test "lumber is ordered just if the rules have stock and a wall is framed" {
  stocked = crew.parse(basic_with_stock)
  expect report("A: 1x96\nB: 3x96", stocked).text.ends_with("""
    stud

    == Lumber order ==
    This leaves out the wall on line 1.

    Boards to buy
      1  2x4  192"     16'
      1  2x4  92-5/8"  7'8-5/8"

    Cut from each board
      1  2x4  16'       2 at 91-1/2", 2 at 3"
      1  2x4  7'8-5/8"  1 at 3"

    """)
  expect not report("A: 1x96", stocked).text.contains("order")
  expect not report_on("B: 3x96").text.contains("order")
}
