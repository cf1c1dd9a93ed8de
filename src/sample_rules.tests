// Rules files for the other tests. A test starts from basic_rules, and adds or amends just the
// lines that matter to it, as in `amended(basic_rules + height_limits, ["spacing 24"])`.

// No crew's file can do without these.
pub const required_lines: Text = """
  spacing 16
  lumber 2x4 thickness 1-1/2
  top-plates 2
  longest-wall 60'

  """

const header_lines: Text = """
  header up-to 4' lumber 2x6 depth 5-1/2 plies 2 jacks 1
  header up-to 8' lumber 2x10 depth 9-1/4 plies 2 jacks 2

  """

const stock_lines: Text = """
  stock 2x4 92-5/8 8' 12' 16'
  stock 2x6 8' 12'
  stock 2x10 8' 12'
  kerf 1/8
  plate-lap 4'

  """

pub const height_limits: Text = "lowest-wall 2'\ntallest-wall 16'\n"

// Neither of these limits a wall's height or an opening's size.
pub const basic_rules: Text = required_lines + header_lines
pub const basic_with_stock: Text = basic_rules + stock_lines

// This has every kind of line, and is the file that users are given.
pub const example_file: Str = embed "../examples/crew.rules"

// Puts each of these lines in place of the one that gives the same rule.
pub fn amended(rules: Str, changes: [Str]) -> Text {
  var lines = rules.lines()
  for change in changes { lines[find_line(lines, rule_name(change))] = change }
  lines.join("\n") + "\n"
}

// Puts a # before the line that begins with these words.
pub fn commented_out(rules: Str, start: Str) -> Text {
  var lines = rules.lines().map(line => "{line}")
  lines[find_line(rules.lines(), start)].insert(0, "# ")
  lines.join("\n") + "\n"
}

fn rule_name(line: Str) -> Text {
  words = line.words().list()
  words.first_items(if words[0] == "stock" { 2 } else { 1 }).join(" ")
}

// An edit that matched nothing would leave a test running under the wrong rules.
fn find_line(lines: [Str], start: Str) -> Int {
  var found = List<Int>()
  for index, line in lines {
    if "{line} ".starts_with("{start} ") { found.push(index) }
  }

  [only] = found else panic("exactly one line of the rules has to match an edit")
  only
}
