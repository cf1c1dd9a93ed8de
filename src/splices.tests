import ./lengths { in_inches }
import ./sample_frames { explanation, frame_of }
import ./sample_rules { amended, basic_rules, basic_with_stock }

// Returns where each plate's pieces end, from the bottom plate up.
fn ends(code: Str, rules: Str = basic_with_stock) -> Text {
  frame_of(code, rules).pieces
    .filter(piece => piece.role.is_plate())
    .group_by(piece => piece.area.bottom)
    .map((_, plate) => plate.map(piece => in_inches(piece.area.right)).join(" "))
    .join(" / ")
    .replace("\"", "")
}

fn with_lap(lap: Str) -> Text { amended(basic_with_stock, ["plate-lap {lap}"]) }

test "a plate is spliced only if it's longer than the longest board" {
  expect ends("16'x96") == "192 / 192 / 192"
  expect ends("192-1/16x96") == "144 192-1/16 / 144 192-1/16 / 96 192-1/16"
  expect ends("40'x96", basic_rules) == "480 / 480 / 480"
}

test "a splice may be exactly a lap from an end or from the one beneath, but no closer" {
  expect ends("24'x96", with_lap("96")) == "192 288 / 192 288 / 96 288"
  expect explanation("24'x96", with_lap("96-1/16")) == "there's no place to splice top plate 2"
  expect explanation("24'x96", with_lap("144-1/16"))
    == "there's no place to splice the bottom plate"
}

test "only the top plate directly beneath keeps a splice away" {
  expect ends("20'x96", amended(basic_with_stock, ["top-plates 3"]))
    == "192 240 / 192 240 / 144 240 / 192 240"
}

test "a cripple carries a splice only in the plate that it touches, and a jack carries none" {
  expect ends("20'x96 | W30x40 S40 L160") == "189-1/4 240 / 190-3/4 240 / 128 240"
  expect ends("20'x96 | D30x80 L170") == "167-3/4 240 / 192 240 / 144 240"
}

const garage_header = "header up-to 40' lumber LVL depth 12 plies 2 jacks 2\nstock LVL 48'\n"

test "a bottom piece that reaches no upright ends as far into a doorway as it can" {
  rules = basic_with_stock + garage_header
  (kind, sill) = each(("D", ""), ("W", "S0"))
  expect ends("19'x108 | {kind}16'x7' {sill} L18", rules).starts_with("192 228 /")
  expect ends("17'x108 | {kind}14'x7' {sill} L18", rules).starts_with("186 204 /")
  expect ends("43'x108 | {kind}40'x7' {sill} L18", rules).starts_with("192 384 516 /")
}

test "a doorway's left edge will do, but not the right edge that a piece starts from" {
  rules = with_lap("60'")
  expect explanation("30'x96 | D30x80 L192", rules) == "there's no place to splice top plate 1"
  expect explanation("30'x96 | D30x80 L192-1/16", rules)
    == "there's no place to splice the bottom plate"
  expect explanation("30'x96 | D30x80 L10", rules) == "there's no place to splice the bottom plate"
}

test "a header or a sill that touches a plate carries no splice" {
  rules = basic_with_stock + garage_header
  expect explanation("19'x99 | D16'x7' L18", rules) == "there's no place to splice top plate 1"
  expect explanation("19'x108 | W16'x6' S3 L18", rules)
    == "there's no place to splice the bottom plate"
}

test "a piece that's too long is named before a plate that can't be spliced" {
  expect explanation("30'x96 | D36x80 L10", amended(with_lap("60'"), ["stock 2x6 3'"]))
    == `no 2x6 in stock is long enough for a header of 39"`
}
