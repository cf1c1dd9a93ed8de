import ./samples { Sketch }

// Returns each opening's left edge, or the explanation.
fn outcome(openings: Str) -> Text {
  wall = codes.parse("A: 200x96 | {openings}")
  elevation = resolve(wall) catch problem { return problem.explanation(wall) }
  elevation.openings.map(opening => in_inches(opening.area.left)).join(" ")
}

test "a chain can be tied to either end, at any of its openings" {
  (a, b, c) = each(("L10", "", ""), ("", "L60", ""), ("", "", "R75"), ("R160", "L60", "R75"))
  expect outcome("D30x80 {a} | D30x80 P20 {b} | D30x80 P5 {c}") == `10" 60" 95"`
}

test "a chain can be placed by the center of any of its openings" {
  (a, b, c) = each(("C25", "", ""), ("", "C75", ""), ("", "", "C110"), ("C25", "L60 C75", "R75"))
  expect outcome("D30x80 {a} | D30x80 P20 {b} | D30x80 P5 {c}") == `10" 60" 95"`
}

test "a disagreement names the first of L, C, P and R, and the first that differs from it" {
  (given, first, second) = each(
    ("R111 P21 C76 L60", `L60"`, `C76" puts its left edge at 61"`),
    ("R111 P21 C75 L60", `L60"`, `P21" puts its left edge at 61"`),
    ("R111 P20 C75 L60", `L60"`, `R111" puts its left edge at 59"`),
    ("R111 P21 C75", `C75"`, `P21" puts its left edge at 61"`),
    ("R111 P20 C75", `C75"`, `R111" puts its left edge at 59"`),
  )

  expect outcome("D30x80 L10 | D30x80 {given}")
    == `the measurements of door 2 disagree by 1": `
      + "{first} puts its left edge at 60\", but {second}"
}

test "a C is never rounded, whatever else places the opening" {
  expect outcome("D30-1/8x80 C48") == `32-15/16"`
  others = each("", "L33", "L32-15/16", "P3", "P2-15/16", "R137", "R136-15/16", "L1 R1")
  expect outcome("D20x80 L10 | D30-1/16x80 C48 {others}")
    == `door 2 is 30-1/16" wide, so a C puts its edges between sixteenths of an inch, `
      + "and it needs an L or an R instead"
}

test "an odd width can be in a chain that another opening's C places" {
  expect outcome("D30-1/16x80 | D30x80 P20 C75 | D1/16x80 P5") == `9-15/16" 60" 95"`
}

test "a C can put an opening at an end of the wall, and no farther" {
  expect outcome("D30x80 C15 | D30x80 C185") == `0" 170"`
  expect outcome("D30x80 C14-15/16") == `door 1 runs 1/16" past the wall's left end`
  expect outcome("D30x80 C185-1/16") == `door 1 runs 1/16" past the wall's right end`
  expect outcome("D30x80 C0 L0")
    == `the measurements of door 1 disagree by 15": L0" puts its left edge at 0", `
      + `but C0" puts its left edge 15" outside the wall`
}

test "measurements that are one sixteenth apart contradict each other" {
  expect outcome("D30x80 L10 | W30x40 S40 P20 R110-1/16")
    == `the measurements of window 2 disagree by 1/16": P20" puts its left edge at 60", `
      + `but R110-1/16" puts its left edge at 59-15/16"`
}

test "every other problem is explained" {
  expect outcome("D30x80 L10 R180")
    == `the measurements of door 1 disagree by 20": L10" puts its left edge at 10", `
      + `but R180" puts its left edge 10" outside the wall`
  expect outcome("D30x80 L171") == `door 1 runs 1" past the wall's right end`
  expect outcome("D30x80 | D30x80 P5 L33") == `door 1 runs 2" past the wall's left end`
  expect outcome("W30x60 S40 L9") == `window 1 runs 4" past the wall's top`
  expect outcome("D30x80 L10 | D30x80 L39")
    == `door 2 starts at 39", but it's listed after door 1, which ends at 40"`
  expect outcome("D30x80 L9 P9") == "door 1 has a P measurement, but no opening comes before it"
  expect outcome("D30x80 | D30x80 P9 | D30x80 R9")
    == "nothing ties door 2 to an end of the wall, so it needs an L, a C or an R"
}

test "a chain of huge measurements doesn't overflow" {
  links = " | D1x1 P70000000000000".repeat(10_000)
  expect outcome("D1x1 L0{links}").ends_with("past the wall's right end")
  expect outcome("D1x1{links} R0").ends_with("past the wall's left end")
}

test "measurements of a real wall lead back to its openings" (sketch: Sketch) {
  wall = codes.parse(sketch.code())
  if sketch.is_located() {
    expect resolve(wall).openings == sketch.rough_openings()
  } else {
    expect resolve(wall) fails :unlocated(_)
  }
}
