// The crew's framing rules, and the file that they're written in.
//
// Draft.add reads each line, and Draft.finish then checks the rules as a whole. A new limit on
// walls needs a field in WallLimits, an arm in Draft.add, and a row in rule_lines.length_rule for
// the claims. Any other rule has its field in both Rules and Draft, and is carried between them by
// Draft.finish and rule_lines.as_draft.
import ./comments { has_content }
import ./lengths { Extent, Length, in_inches, parse_extent }
import ./rule_lines { as_draft, differs_only_by, follows, is_read_from }
import ./rule_values {
  BoardLengths, Count, PlateLap, Spacing, parse_board_lengths, parse_count, parse_plate_lap,
  parse_spacing,
}
import ./stocks { Stock }
import ./wall_limits { WallLimits }

pub data Rules {
  spacing: Spacing,  // between the centers of studs
  lumber: Text,      // what everything but a header is cut from
  thickness: Extent,
  top_plates: Count,
  limits: WallLimits,
  headers: List<HeaderRule>,
  stock: Stock?,  // Without it, plates are whole and no lumber is ordered.
} where spacing >= 2 * thickness and limits.longest_wall is not none

// How to frame openings up to a width.
pub data HeaderRule { widest: Extent, lumber: Text, depth: Extent, plies: Count, jacks: Count }

// Returns the rule with the least reach that's enough for this width.
pub fn Rules.header_for(self, width: Int) -> HeaderRule? {
  claim (result is none) == @headers.all(rule => rule.widest < width)
  claim if result is some(chosen) {
    @headers.has(chosen) and chosen.widest >= width and every rule in @headers {
      if rule.widest >= width { chosen.widest <= rule.widest }
    }
  }

  @headers.filter(rule => rule.widest >= width).min_by(rule => rule.widest)
}

pub data BadRules { explanation: Text }

// The rules that have been read so far.
pub data Draft {
  spacing: Spacing? = none,
  lumber: (Text, Extent)? = none,
  top_plates: Count? = none,
  limits: WallLimits = WallLimits {},
  headers: List<HeaderRule> = [],
  boards: Map<Text, BoardLengths> = Map(),
  kerf: Length? = none,
  plate_lap: PlateLap? = none,
}

pub fn parse(text: Str) -> Rules {
  // The rules are just what the lines say. None is changed, left out or made up.
  claim if succeeds { is_read_from(as_draft(result), text.lines()) }

  // If there's any stock, there's some of each lumber that the rules name.
  claim if succeeds and result.stock is some(stock) {
    stock.boards.has(result.lumber)
      and every header in result.headers { stock.boards.has(header.lumber) }
  }

  var draft = Draft {}
  lines = text.lines()
  for index, line in lines {
    invariant is_read_from(draft, lines[..index])

    if not has_content(line) { continue }
    draft.add(line) catch failure {
      reason = match failure {
        lengths.BadLength(bad) => bad.explanation()
        BadRules(bad) => bad.explanation
      }

      fail BadRules { explanation: "line {index + 1}: {reason}" }
    }
  }

  draft.finish()
}

fn Draft.add(edit self, line: Str) {
  claim if succeeds {
    follows(self, line) and differs_only_by(line, old self, self)
  }

  words = line.words().list()
  match words {
    ["spacing", length] => set_once(edit @spacing, parse_spacing(length))
    ["lumber", name, "thickness", length] => set_once(edit @lumber, (name, parse_extent(length)))
    ["top-plates", count] => set_once(edit @top_plates, parse_count(count))
    ["longest-wall", length] => set_once(edit @limits.longest_wall, parse_extent(length))
    ["lowest-wall", length] => set_once(edit @limits.lowest_wall, parse_extent(length))
    ["tallest-wall", length] => set_once(edit @limits.tallest_wall, parse_extent(length))
    ["smallest-opening", length] => set_once(edit @limits.smallest_opening, parse_extent(length))
    ["header", "up-to", widest, "lumber", lumber, "depth", depth, "plies", plies, "jacks", jacks] =>
      @add_header(HeaderRule {
        widest: parse_extent(widest),
        lumber,
        depth: parse_extent(depth),
        plies: parse_count(plies),
        jacks: parse_count(jacks),
      })
    ["stock", lumber, _, ..] => @add_stock(lumber, parse_board_lengths(words[2..]))
    ["kerf", length] => set_once(edit @kerf, lengths.parse(length))
    ["plate-lap", length] => set_once(edit @plate_lap, parse_plate_lap(length))
    else => fail BadRules { explanation: "`{line.trim()}` isn't a rule" }
  }
}

fn set_once<T>(edit rule: T?, take value: T) {
  if rule is not none { fail BadRules { explanation: "this rule was already given" } }
  rule = value
}

fn Draft.add_header(edit self, take header: HeaderRule) {
  if @headers.any(other => other.widest == header.widest) {
    fail BadRules { explanation: "there's already a header for {in_inches(header.widest)}" }
  }

  @headers.push(header)
}

fn Draft.add_stock(edit self, lumber: Str, take boards: BoardLengths) {
  if @boards.has(lumber) {
    fail BadRules { explanation: "there's already stock for {lumber}" }
  }

  @boards[lumber] = boards
}

// No rule has a default, since a wrong guess would be built.
fn Draft.finish(take self) -> Rules {
  spacing = @spacing else fail missing("spacing 16")
  (lumber, thickness) = @lumber else fail missing("lumber 2x4 thickness 1-1/2")
  top_plates = @top_plates else fail missing("top-plates 2")
  if @limits.longest_wall is none { fail missing("longest-wall 60'") }

  // Any closer, and a gap could be too wide while it had no room for another stud.
  if spacing < 2 * thickness {
    fail BadRules { explanation: "the spacing has to be at least twice the lumber's thickness" }
  }

  if @limits.lowest_wall is some(lowest)
      and @limits.tallest_wall is some(tallest)
      and lowest > tallest {
    fail BadRules { explanation: "`lowest-wall` can't be above `tallest-wall`" }
  }

  stock = @stock(lumber)
  Rules { spacing, lumber, thickness, top_plates, limits: @limits, headers: @headers, stock }
}

// The lines about stock are given together or not at all.
fn Draft.stock(self, stud_lumber: Str) -> Stock? {
  if @boards.is_empty() and @kerf is none and @plate_lap is none { return none }

  kerf = @kerf else fail missing("kerf 1/8")
  plate_lap = @plate_lap else fail missing("plate-lap 4'")
  @check_stocked(stud_lumber)
  for header in @headers { @check_stocked(header.lumber) }

  Stock { boards: @boards, kerf, plate_lap }
}

fn Draft.check_stocked(self, lumber: Str) {
  if not @boards.has(lumber) { fail missing("stock {lumber} 8' 12'") }
}

fn missing(sample: Str) -> BadRules {
  BadRules { explanation: "a line like `{sample}` is missing" }
}
