import ./sample_frames { explanation }
import ./sample_rules { basic_rules }

test "a wall may be as long as the crew's longest, but no longer" {
  expect explanation("60'x96") == "framed"
  expect explanation("60'1/16x96") == "the crew's longest wall is 60'"
}

test "each limit on height holds without the other" {
  (only_lowest, only_tallest) = ("{basic_rules}lowest-wall 30", "{basic_rules}tallest-wall 30")
  expect explanation("16'x8", only_lowest) == `the crew's lowest wall is 2'6"`
  expect explanation("16'x97'", only_lowest) == "framed"
  expect explanation("16'x8", only_tallest) == "framed"
  expect explanation("16'x97'", only_tallest) == `the crew's tallest wall is 2'6"`
}

test "an opening may be as narrow and as low as the crew's smallest, but no less" {
  rules = "{basic_rules}smallest-opening 14-1/2"
  (kind, sill, name) = each(("D", "", "door"), ("W", "S40", "window"))
  expect explanation("96x96 | {kind}14-1/2x14-1/2 {sill} L9", rules) == "framed"
  expect explanation("96x96 | {kind}{each("14-7/16x30", "30x14-7/16")} {sill} L9", rules)
    == "{name} 1 is under the crew's smallest opening of 1'2-1/2\""
}
