// The crew's framing rules, and the file that they're written in.
import ./comments { has_content, is_blank_or_comment }
import ./lengths { Extent, Length, in_inches }
import ./rule_lines { gives_header, gives_length, gives_lumber, gives_stock, gives_top_plates }
import ./rule_values {
  BoardLengths, Count, PlateLap, Spacing, parse_board_lengths, parse_count, parse_plate_lap,
  parse_spacing,
}
import ./stocks { Stock }
import ./wall_limits { WallLimits }

pub data Rules {
  spacing: Spacing,  // between the centers of studs
  lumber: Text,      // what everything but a header is cut from
  thickness: Extent,
  top_plates: Count,
  limits: WallLimits,
  headers: List<HeaderRule>,
  stock: Stock?,  // Without it, plates are whole and no lumber is ordered.
} where spacing >= 2 * thickness and limits.longest_wall is not none

// How to frame openings up to a width.
pub data HeaderRule { widest: Extent, lumber: Text, depth: Extent, plies: Count, jacks: Count }

// Returns the rule with the least reach that's enough for this width.
pub fn Rules.header_for(self, width: Int) -> HeaderRule? {
  claim (result is none) == @headers.all(rule => rule.widest < width)
  claim if result is some(chosen) {
    @headers.has(chosen) and chosen.widest >= width and every rule in @headers {
      if rule.widest >= width { chosen.widest <= rule.widest }
    }
  }

  @headers.filter(rule => rule.widest >= width).min_by(rule => rule.widest)
}

pub data BadRules { explanation: Text }

// The rules that have been read so far.
type Draft {
  spacing: Spacing? = none,
  lumber: (Text, Extent)? = none,
  top_plates: Count? = none,
  limits: WallLimits = WallLimits {},
  headers: List<HeaderRule> = [],
  boards: Map<Text, BoardLengths> = Map(),
  kerf: Length? = none,
  plate_lap: PlateLap? = none,
}

// No rule has a default, since a wrong guess would be built.
pub fn parse(text: Str) -> Rules {
  // The rules are just what the lines say. None is changed, left out or made up.
  claim if succeeds {
    Draft {
      spacing: result.spacing,
      lumber: (result.lumber, result.thickness),
      top_plates: result.top_plates,
      limits: result.limits,
      headers: result.headers,
      boards: result.stock?.boards else Map(),
      kerf: result.stock?.kerf,
      plate_lap: result.stock?.plate_lap,
    }.is_read_from(text.lines())
  }

  // If there's any stock, there's some of each lumber that the rules name.
  claim if succeeds and result.stock is some(stock) {
    stock.boards.has(result.lumber)
      and every header in result.headers { stock.boards.has(header.lumber) }
  }

  var draft = Draft {}
  lines = text.lines()
  for index, line in lines {
    invariant draft.is_read_from(lines[..index])

    if not has_content(line) { continue }
    draft.add(line) catch failure {
      reason = match failure {
        lengths.BadLength(bad) => bad.explanation()
        BadRules(bad) => bad.explanation
      }

      fail BadRules { explanation: "line {index + 1}: {reason}" }
    }
  }

  spacing = draft.spacing else fail missing("spacing 16")
  (lumber, thickness) = draft.lumber else fail missing("lumber 2x4 thickness 1-1/2")
  top_plates = draft.top_plates else fail missing("top-plates 2")
  if draft.limits.longest_wall is none { fail missing("longest-wall 60'") }

  // Any closer, and a gap could be too wide while it had no room for another stud.
  if spacing < 2 * thickness {
    fail BadRules { explanation: "the spacing has to be at least twice the lumber's thickness" }
  }

  if draft.limits.lowest_wall is some(lowest)
      and draft.limits.tallest_wall is some(tallest)
      and lowest > tallest {
    fail BadRules { explanation: "`lowest-wall` can't be above `tallest-wall`" }
  }

  stock = draft.stock(lumber)
  Rules {
    spacing,
    lumber,
    thickness,
    top_plates,
    limits: draft.limits,
    headers: draft.headers,
    stock,
  }
}

// The lines about stock are given together or not at all.
fn Draft.stock(self, stud_lumber: Str) -> Stock? {
  if @boards.is_empty() and @kerf is none and @plate_lap is none { return none }

  kerf = @kerf else fail missing("kerf 1/8")
  plate_lap = @plate_lap else fail missing("plate-lap 4'")
  @check_stocked(stud_lumber)
  for header in @headers { @check_stocked(header.lumber) }

  Stock { boards: @boards, kerf, plate_lap }
}

fn Draft.check_stocked(self, lumber: Str) {
  if not @boards.has(lumber) { fail missing("stock {lumber} 8' 12'") }
}

// Each line is blank, is a comment or gives one of these rules, and each rule has such a line.
spec fn Draft.is_read_from(self, lines: [Str]) -> Bool {
  (every line in lines { is_blank_or_comment(line) or @follows(line) })
    and (@spacing is none or any line in lines { gives_length(line, "spacing", @spacing) })
    and (@lumber is none or any line in lines { gives_lumber(line, @lumber) })
    and (@top_plates is none or any line in lines { gives_top_plates(line, @top_plates) })
    and (@limits.longest_wall is none
      or any line in lines { gives_length(line, "longest-wall", @limits.longest_wall) })
    and (@limits.lowest_wall is none
      or any line in lines { gives_length(line, "lowest-wall", @limits.lowest_wall) })
    and (@limits.tallest_wall is none
      or any line in lines { gives_length(line, "tallest-wall", @limits.tallest_wall) })
    and (@limits.smallest_opening is none or any line in lines {
      gives_length(line, "smallest-opening", @limits.smallest_opening)
    })
    and every header in @headers {
      any line in lines { gives_header(line, header) }
    }
    and every lumber, boards in @boards {
      any line in lines { gives_stock(line, lumber, boards) }
    }
    and (@kerf is none or any line in lines { gives_length(line, "kerf", @kerf) })
    and (@plate_lap is none or any line in lines { gives_length(line, "plate-lap", @plate_lap) })
}

spec fn Draft.follows(self, line: Str) -> Bool {
  gives_length(line, "spacing", @spacing)
    or gives_lumber(line, @lumber)
    or gives_top_plates(line, @top_plates)
    or gives_length(line, "longest-wall", @limits.longest_wall)
    or gives_length(line, "lowest-wall", @limits.lowest_wall)
    or gives_length(line, "tallest-wall", @limits.tallest_wall)
    or gives_length(line, "smallest-opening", @limits.smallest_opening)
    or any header in @headers { gives_header(line, header) }
    or any lumber, boards in @boards { gives_stock(line, lumber, boards) }
    or gives_length(line, "kerf", @kerf)
    or gives_length(line, "plate-lap", @plate_lap)
}

fn missing(sample: Str) -> BadRules {
  BadRules { explanation: "a line like `{sample}` is missing" }
}

fn Draft.add(edit self, line: Str) {
  claim if succeeds { @follows(line) }

  // Nothing changes but the rule that this line gives, and that wasn't given before.
  claim if succeeds {
    was = old self
    (@spacing == was.spacing or was.spacing is none and gives_length(line, "spacing", @spacing))
      and (@lumber == was.lumber or was.lumber is none and gives_lumber(line, @lumber))
      and (@top_plates == was.top_plates
        or was.top_plates is none and gives_top_plates(line, @top_plates))
      and (@limits.longest_wall == was.limits.longest_wall
        or was.limits.longest_wall is none
          and gives_length(line, "longest-wall", @limits.longest_wall))
      and (@limits.lowest_wall == was.limits.lowest_wall
        or was.limits.lowest_wall is none
          and gives_length(line, "lowest-wall", @limits.lowest_wall))
      and (@limits.tallest_wall == was.limits.tallest_wall
        or was.limits.tallest_wall is none
          and gives_length(line, "tallest-wall", @limits.tallest_wall))
      and (@limits.smallest_opening == was.limits.smallest_opening
        or was.limits.smallest_opening is none
          and gives_length(line, "smallest-opening", @limits.smallest_opening))
      and (every header in was.headers { @headers.has(header) })
      and (every header in @headers { was.headers.has(header) or gives_header(line, header) })
      and (every lumber, boards in was.boards { @boards.get(lumber) == boards })
      and (every lumber, boards in @boards {
        was.boards.get(lumber) == boards or gives_stock(line, lumber, boards)
      })
      and (@kerf == was.kerf or was.kerf is none and gives_length(line, "kerf", @kerf))
      and (@plate_lap == was.plate_lap
        or was.plate_lap is none and gives_length(line, "plate-lap", @plate_lap))
  }

  words = line.words().list()
  match words {
    ["spacing", length] => set_once(edit @spacing, parse_spacing(length))
    ["lumber", name, "thickness", length] =>
      set_once(edit @lumber, (name, lengths.parse_extent(length)))
    ["top-plates", count] => set_once(edit @top_plates, parse_count(count))
    ["longest-wall", length] => set_once(edit @limits.longest_wall, lengths.parse_extent(length))
    ["lowest-wall", length] => set_once(edit @limits.lowest_wall, lengths.parse_extent(length))
    ["tallest-wall", length] => set_once(edit @limits.tallest_wall, lengths.parse_extent(length))
    ["smallest-opening", length] =>
      set_once(edit @limits.smallest_opening, lengths.parse_extent(length))
    ["header", "up-to", widest, "lumber", lumber, "depth", depth, "plies", plies, "jacks", jacks] =>
      @add_header(HeaderRule {
        widest: lengths.parse_extent(widest),
        lumber,
        depth: lengths.parse_extent(depth),
        plies: parse_count(plies),
        jacks: parse_count(jacks),
      })
    ["stock", lumber, _, ..] => @add_stock(lumber, parse_board_lengths(words[2..]))
    ["kerf", length] => set_once(edit @kerf, lengths.parse(length))
    ["plate-lap", length] => set_once(edit @plate_lap, parse_plate_lap(length))
    else => fail BadRules { explanation: "`{line.trim()}` isn't a rule" }
  }
}

fn Draft.add_header(edit self, take header: HeaderRule) {
  if @headers.any(other => other.widest == header.widest) {
    fail BadRules { explanation: "there's already a header for {in_inches(header.widest)}" }
  }

  @headers.push(header)
}

fn Draft.add_stock(edit self, lumber: Str, take boards: BoardLengths) {
  if @boards.has(lumber) {
    fail BadRules { explanation: "there's already stock for {lumber}" }
  }

  @boards[lumber] = boards
}

fn set_once<T>(edit rule: T?, take value: T) {
  if rule is not none { fail BadRules { explanation: "this rule was already given" } }
  rule = value
}
