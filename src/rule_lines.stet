// What each line of the crew's file means, for the claims on its reader. None of this runs.
import ./crew { HeaderRule }
import ./lengths { Extent }
import ./rule_values { Count }

pub spec fn gives_length(line: Str, name: Str, rule: Int?) -> Bool {
  line.words().list() is [first, word]
    and first == name
    and rule is some(length)
    and spells(word, length)
}

pub spec fn gives_lumber(line: Str, rule: (Text, Extent)?) -> Bool {
  line.words().list() is ["lumber", name, "thickness", word]
    and rule is some((lumber, thickness))
    and name == lumber
    and spells(word, thickness)
}

pub spec fn gives_top_plates(line: Str, rule: Count?) -> Bool {
  line.words().list() is ["top-plates", word]
    and rule is some(count)
    and word.parse_digits(10) == count
}

pub spec fn gives_header(line: Str, rule: HeaderRule) -> Bool {
  line.words().list() is [
    "header",
    "up-to",
    widest,
    "lumber",
    lumber,
    "depth",
    depth,
    "plies",
    plies,
    "jacks",
    jacks,
  ]
    and spells(widest, rule.widest)
    and lumber == rule.lumber
    and spells(depth, rule.depth)
    and plies.parse_digits(10) == rule.plies
    and jacks.parse_digits(10) == rule.jacks
}

pub spec fn gives_stock(line: Str, lumber: Str, boards: [Extent]) -> Bool {
  words = line.words().list()
  words.size == boards.size + 2
    and words[0] == "stock"
    and words[1] == lumber
    and every i, length in boards { spells(words[i + 2], length) }
}

pub spec fn spells(word: Str, length: Int) -> Bool {
  lengths.parse(word) returns found and found == length
}
