// What each line of the crew's file means, for the claims on its reader. None of this runs.
import ./comments { is_blank_or_comment }
import ./crew { Draft, HeaderRule, Rules }
import ./lengths { Extent }
import ./rule_values { Count }

// Each rule whose line is a name and one length.
spec fn length_rule(draft: Draft, name: Str) -> Int? {
  match name {
    "spacing" => draft.spacing
    "longest-wall" => draft.limits.longest_wall
    "lowest-wall" => draft.limits.lowest_wall
    "tallest-wall" => draft.limits.tallest_wall
    "smallest-opening" => draft.limits.smallest_opening
    "kerf" => draft.kerf
    "plate-lap" => draft.plate_lap
    else => none
  }
}

pub spec fn as_draft(rules: Rules) -> Draft {
  Draft {
    spacing: rules.spacing,
    lumber: (rules.lumber, rules.thickness),
    top_plates: rules.top_plates,
    limits: rules.limits,
    headers: rules.headers,
    boards: rules.stock?.boards else Map(),
    kerf: rules.stock?.kerf,
    plate_lap: rules.stock?.plate_lap,
  }
}

// Each line is blank, is a comment or gives one of these rules, and each rule has such a line.
pub spec fn is_read_from(draft: Draft, lines: [Str]) -> Bool {
  (every line in lines { is_blank_or_comment(line) or follows(draft, line) })
    and every name: Text {
      length_rule(draft, name) is none or any line in lines { gives_length(line, name, draft) }
    }
    and (draft.lumber is none or any line in lines { gives_lumber(line, draft.lumber) })
    and (draft.top_plates is none or any line in lines { gives_top_plates(line, draft.top_plates) })
    and every header in draft.headers {
      any line in lines { gives_header(line, header) }
    }
    and every lumber, boards in draft.boards {
      any line in lines { gives_stock(line, lumber, boards) }
    }
}

// The draft has the rule that this line gives.
pub spec fn follows(draft: Draft, line: Str) -> Bool {
  (line.words().list() is [name, _] and gives_length(line, name, draft))
    or gives_lumber(line, draft.lumber)
    or gives_top_plates(line, draft.top_plates)
    or any header in draft.headers { gives_header(line, header) }
    or any lumber, boards in draft.boards { gives_stock(line, lumber, boards) }
}

// Nothing has changed but the rule that this line gives, and that wasn't given before.
pub spec fn differs_only_by(line: Str, was: Draft, now: Draft) -> Bool {
  (every name: Text {
    length_rule(now, name) == length_rule(was, name)
      or length_rule(was, name) is none and gives_length(line, name, now)
  })
    and (now.lumber == was.lumber or was.lumber is none and gives_lumber(line, now.lumber))
    and (now.top_plates == was.top_plates
      or was.top_plates is none and gives_top_plates(line, now.top_plates))
    and (every header in was.headers { now.headers.has(header) })
    and (every header in now.headers { was.headers.has(header) or gives_header(line, header) })
    and (every lumber, boards in was.boards { now.boards.get(lumber) == boards })
    and every lumber, boards in now.boards {
      was.boards.get(lumber) == boards or gives_stock(line, lumber, boards)
    }
}

spec fn gives_length(line: Str, name: Str, draft: Draft) -> Bool {
  line.words().list() is [first, word]
    and first == name
    and length_rule(draft, name) is some(length)
    and spells(word, length)
}

spec fn gives_lumber(line: Str, rule: (Text, Extent)?) -> Bool {
  line.words().list() is ["lumber", name, "thickness", word]
    and rule is some((lumber, thickness))
    and name == lumber
    and spells(word, thickness)
}

spec fn gives_top_plates(line: Str, rule: Count?) -> Bool {
  line.words().list() is ["top-plates", word]
    and rule is some(count)
    and word.parse_digits(10) == count
}

spec fn gives_header(line: Str, rule: HeaderRule) -> Bool {
  line.words().list() is [
    "header",
    "up-to",
    widest,
    "lumber",
    lumber,
    "depth",
    depth,
    "plies",
    plies,
    "jacks",
    jacks,
  ]
    and spells(widest, rule.widest)
    and lumber == rule.lumber
    and spells(depth, rule.depth)
    and plies.parse_digits(10) == rule.plies
    and jacks.parse_digits(10) == rule.jacks
}

spec fn gives_stock(line: Str, lumber: Str, boards: [Extent]) -> Bool {
  words = line.words().list()
  words.size == boards.size + 2
    and words[0] == "stock"
    and words[1] == lumber
    and every i, length in boards { spells(words[i + 2], length) }
}

pub spec fn spells(word: Str, length: Int) -> Bool {
  lengths.parse(word) returns found and found == length
}
