test "a length has several spellings" {
  expect parse(each(`97-1/8`, `97-2/16"`, `8'1-1/8`, `8'-1-1/8"`)) == 1554
}

expect parse(`8'`) == 1536 and parse(`3/4`) == 12 and parse(`1'-1/2"`) == 200 and parse("0") == 0

expect [0, 1, 16, 200, 1554].map(length => in_inches(length))
  == [`0"`, `1/16"`, `1"`, `12-1/2"`, `97-1/8"`]

expect [0, 12, 192, 200, 1554].map(length => in_feet(length))
  == [`0"`, `3/4"`, `1'`, `1'0-1/2"`, `8'1-1/8"`]

test "what isn't a length is refused" {
  word =
    each("", `"`, `'`, `8'"`, `8'-`, "-3", "+3", "3-", "-1/2", "1/", "1.5", "11/2", `3'12`, "½")
  expect parse(word) fails BadLength { fault: :malformed, .. }
}

test "a finer fraction is refused, and not rounded" {
  expect parse(each("1/32", "5-1/3", "1/0")) fails BadLength { fault: :not_sixteenths, .. }
}

test "a huge number is refused" {
  word = each("99999999999999999999", "{max_length}'", "{max_length / inch}-1/16")
  expect parse(word) fails BadLength { fault: :too_long, .. }
}

expect parse_extent(`0'0"`) fails BadLength { fault: :zero, .. }

test "every mark on a 100-foot tape reads back exactly" {
  for length in 0..=100 * foot {
    expect parse(in_inches(length)) == length and parse(in_feet(length)) == length
  }
}

test "any length reads back exactly" (length: Length) {
  expect parse(in_inches(length)) == length and parse(in_feet(length)) == length
}
