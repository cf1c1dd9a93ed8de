import ./lengths { foot, in_feet }
import ./sample_rules {
  amended, basic_rules, basic_with_stock, commented_out, example_file, height_limits,
}
import ./samples { blanks }

expect parse(basic_rules + height_limits) == Rules {
  spacing: 256,
  lumber: "2x4",
  thickness: 24,
  top_plates: 2,
  limits: WallLimits { longest_wall: 11_520, lowest_wall: 384, tallest_wall: 3072 },
  headers: [
    HeaderRule { widest: 768, lumber: "2x6", depth: 88, plies: 2, jacks: 1 },
    HeaderRule { widest: 1536, lumber: "2x10", depth: 148, plies: 2, jacks: 2 },
  ],
  stock: none,
}

expect parse(example_file) == Rules {
  ..parse(basic_with_stock),
  limits: WallLimits { ..parse(basic_rules + height_limits).limits, smallest_opening: 160 },
}

test "a header is chosen by width, whatever the order of the lines" {
  rules = parse("{basic_rules}header up-to 2' lumber 2x4 depth 3-1/2 plies 2 jacks 1")
  expect [384, 385, 768, 769, 1537].map(width => rules.header_for(width)?.depth else 0)
    == [56, 88, 88, 148, 0]
}

fn explanation(text: Str) -> Text {
  _ = parse(text) catch bad { return bad.explanation }
  "accepted"
}

test "bad rules are explained" {
  expect explanation("") == "a line like `spacing 16` is missing"
  expect explanation("\nspaceing 16") == "line 2: `spaceing 16` isn't a rule"
  expect explanation("spacing 0") == "line 1: `0` has to be more than zero"
  expect explanation("spacing 16\nspacing 24") == "line 2: this rule was already given"
  expect explanation("top-plates 0") == "line 1: `0` isn't a count from 1 to 255"
  expect explanation("{basic_rules}header up-to 48 lumber LVL depth 9 plies 1 jacks 2")
    == `line 7: there's already a header for 48"`
  expect explanation(amended(basic_rules, ["spacing 3"])) == "accepted"
  expect explanation(amended(basic_rules, ["spacing 2-15/16"]))
    == "the spacing has to be at least twice the lumber's thickness"
}

test "no rule has a default" {
  line = each("spacing 16", "lumber 2x4 thickness 1-1/2", "top-plates 2", "longest-wall 60'")
  expect explanation(commented_out(basic_rules, line)) == "a line like `{line}` is missing"
}

test "a crew's own rules aren't moved toward the usual ones" {
  text = """
    header up-to 3' lumber LVL depth 7-1/4 plies 3 jacks 4
    longest-wall 20'
    top-plates 1
    lumber 2x6 thickness 1-9/16
    spacing 12
    """
  expect parse(text) == Rules {
    spacing: 192,
    lumber: "2x6",
    thickness: 25,
    top_plates: 1,
    limits: WallLimits { longest_wall: 3840 },
    headers: [HeaderRule { widest: 576, lumber: "LVL", depth: 116, plies: 3, jacks: 4 }],
    stock: none,
  }
}

test "a line is a comment just if the first thing that shows on it is a #" {
  indent = each(blanks).repeat(each(1, 2))
  expect parse("{basic_rules}{indent}# spacing 24\n{indent}") == parse(basic_rules)
  expect parse(amended(basic_rules, ["lumber 2x4#2 thickness 1-1/2"])).lumber == "2x4#2"
}

test "a limit on height or on openings is a length above zero, and is given once" {
  rule = each("lowest-wall", "tallest-wall", "smallest-opening")
  expect explanation("{basic_rules}{rule} 8'") == "accepted"
  expect explanation("{rule} 8'\n{rule} 8'") == "line 2: this rule was already given"
  expect explanation("{rule} 0") == "line 1: `0` has to be more than zero"
  expect explanation("{rule} 8ft").starts_with("line 1: `8ft` isn't a length")
  expect explanation(rule) == "line 1: `{rule}` isn't a rule"
}

test "the lowest wall may equal the tallest, but not be above it" {
  expect explanation("{basic_rules}lowest-wall 96\ntallest-wall 8'") == "accepted"
  expect explanation("{basic_rules}lowest-wall 96-1/16\ntallest-wall 8'")
    == "`lowest-wall` can't be above `tallest-wall`"
}

test "the sample stock is read as it's written" {
  stock = parse(example_file).stock else panic("the sample has stock")
  expect stock.boards.keys() == ["2x4", "2x6", "2x10"]
  expect stock.boards.values() == [[1482, 1536, 2304, 3072], [1536, 2304], [1536, 2304]]
  expect stock.kerf == 2 and stock.plate_lap == 768
}

test "any line about stock calls for all of them" {
  rule = each("kerf", "plate-lap", "stock 2x4", "stock 2x6", "stock 2x10")
  expect explanation(commented_out(basic_with_stock, rule)).starts_with("a line like `{rule} ")
  expect explanation("{basic_rules}{rule} 3'").ends_with("is missing")
}

test "nothing about stock may be repeated" {
  rule = each("kerf", "plate-lap")
  expect explanation("{rule} 1'\n{rule} 1'") == "line 2: this rule was already given"
  expect explanation("kerf 0\nkerf 0") == "line 2: this rule was already given"
  expect explanation("stock 4x4 8'\nstock 4x4 12'") == "line 2: there's already stock for 4x4"
  expect explanation("stock 4x4 8' 12' 96") == "line 1: `96` repeats a length"
}

test "each line about stock needs a length, and only the kerf may be zero" {
  rule = each("kerf", "plate-lap", "stock 2x4")
  expect explanation(rule) == "line 1: `{rule}` isn't a rule"
  expect explanation("{rule} 8ft").starts_with("line 1: `8ft` isn't a length")
  expect explanation("plate-lap 0") == "line 1: `plate-lap` has to be at least 1', and `0` isn't"
  expect explanation("stock 2x4 8' 0")
    == "line 1: a stock length has to be at least 3', and `0` isn't"
  expect parse(amended(basic_with_stock, ["kerf 0"])).stock?.kerf == 0
}

// Stock of other lumber is allowed.
expect explanation("{basic_with_stock}stock 4x4 8'") == "accepted"

test "stock of any lumber is accepted just if it's 3' or more, wherever it's listed" {
  lumber = each("2x4", "2x10", "4x4")
  others = commented_out("{basic_with_stock}stock 4x4 8'", "stock {lumber}")
  for length in 0..4 * foot {
    for word in [in_inches(length), in_feet(length)] {
      refusal = "line 1: a stock length has to be at least 3', and `{word}` isn't"
      for listed in [word, "{word} 8'", "8' {word} 12'"] {
        expect explanation("stock {lumber} {listed}\n{others}")
          == if length >= 36 * 16 { "accepted" } else { refusal }
      }
    }
  }
}

test "a spacing that has room for the studs is accepted just if it's 4' or less" {
  others = commented_out(basic_with_stock, "spacing")
  for length in 3 * 16..=25 * foot {
    refusal = "line 1: `spacing` has to be at most 4', and `{in_feet(length)}` isn't"
    expect explanation("spacing {in_feet(length)}\n{others}")
      == if length <= 48 * 16 { "accepted" } else { refusal }
  }
}

test "a plate lap is accepted just if it's 1' or more" {
  others = commented_out(basic_with_stock, "plate-lap")
  for length in 0..=8 * foot {
    refusal = "line 1: `plate-lap` has to be at least 1', and `{in_inches(length)}` isn't"
    expect explanation("plate-lap {in_inches(length)}\n{others}")
      == if length >= 12 * 16 { "accepted" } else { refusal }
  }
}
