import ./crew
import ./samples { Sketch, blanks, usual_rules }

fn report_on(plan: Str) -> Report { report(plan, crew.parse(usual_rules)) }

test "a line is a comment just if the first thing that shows on it is a #" {
  indent = each(blanks).repeat(each(1, 2))
  expect report_on("A: 3x96\n{indent}# B: 3x96\n{indent}# Lot 7\n{indent}").text
    == report_on("A: 3x96").text
  expect report_on("A: 3x96\n{indent}Bedroom #2: 3x96").framed == 2
  expect report_on("A: 3x96\n{indent}B: 3x96 # porch").refused_lines == [2]
}

test "a refused code is shown with its tabs" {
  code = "B:\t96x96\t|\tD30x80\tL10\tR55"
  expect report_on(code).text.lines()[1] == code
}

test "framed or refused, the code that's printed reads as the plan's wall" (sketch: Sketch) {
  code = "Back {sketch.code()}".replace(" ", each(" ", "\t", " \t\t "))
  expect codes.parse(report_on(code).text.lines()[1]) == codes.parse(code)
}
