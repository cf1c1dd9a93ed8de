import ./lengths { in_inches }
import ./sample_rules { basic_rules }

fn marks(from: Str, to: Str) -> Text {
  positions = including_ends(lengths.parse(from), lengths.parse(to), crew.parse(basic_rules))
  positions.map(position => in_inches(position)).join(" ")
}

test "studs are centered on multiples of the spacing" {
  expect marks("0", "48") == `0" 15-1/4" 31-1/4" 46-1/2"`
  expect marks("20", "60") == `20" 31-1/4" 47-1/4" 58-1/2"`
}

test "a short stretch has only its ends" {
  expect marks("15", "16-1/2") == `15"`
  expect marks("15", "18") == `15" 16-1/2"`
}

test "a stud that's pushed off the layout stands against its neighbor" {
  expect marks("0", "33") == `0" 15-1/4" 30" 31-1/2"`
  expect marks("15", "40") == `15" 16-1/2" 31-1/4" 38-1/2"`
}

test "an end that's on the layout needs no stud beside it" {
  expect marks("15-1/4", "32-3/4") == `15-1/4" 31-1/4"`
}

test "in every small stretch, each free layout position has a stud, and each other one is needed" {
  basic = crew.parse(basic_rules)
  (thickness, spacing) = each((1, 2), (2, 4), (3, 7), (4, 13))
  rules = Rules { ..basic, thickness, spacing }
  for from in 0..=spacing {
    for to in from + 2 * thickness..5 * spacing {
      positions = including_ends(from, to, rules)
      for center in 0..to by spacing {
        left = center - thickness / 2
        if from + thickness <= left <= to - 2 * thickness { expect positions.has(left) }
      }

      for i in 1..positions.size - 1 {
        is_on_layout = (positions[i] + thickness / 2) % spacing == 0
        expect is_on_layout or positions[i + 1] - positions[i - 1] > spacing
      }
    }
  }
}
