// wallcode --rules FILE [PLAN]
import cli
import io
import system
import ./crew
import ./plans

// Prints tape marks and cut lists for the walls in a house's plan.
data Options {
  rules: cli.File,  // the crew's framing rules
  plan: cli.File?,  // a wall's code on each line; without it, standard input is read
}

Options is cli.Cli { rules as "--rules FILE", plan as "PLAN" }

// The ways that a run can fail. Each one holds the message for the user.
type Failure = walls_refused(Text) | bad_input(Text) | output_lost(Text)

fn read_text(file: cli.File?) -> Text {
  bytes = io.reader_or_stdin(file?.path()).read_all() catch e { fail Failure.bad_input("{e}") }
  name = if file is some(named) { "{named}" } else { "standard input" }
  text = bytes.into_text() else fail Failure.bad_input("{name} isn't UTF-8 text")
  with_line_feeds(text)
}

// Writes each line break as LF. Otherwise a comment could run on over the next wall or rule.
fn with_line_feeds(take text: Text) -> Text {
  for line_break in ["\r\n", "\r", "\x0b", "\u{85}", "\u{2028}", "\u{2029}"] {
    text = text.replace(line_break, "\n")
  }

  text
}

fn run(options: Options) {
  // Walls are framed by the rules just as they were read.
  claim before plans.report(_, used) { last crew.parse returned parsed and parsed == used }

  // A run only succeeds if no wall was refused.
  claim if succeeds {
    last plans.report returned done and done.refused_lines.is_empty()
  }

  rules = crew.parse(read_text(options.rules)) catch crew.BadRules(bad) {
    fail Failure.bad_input("{options.rules}: {bad.explanation}")
  }

  report = plans.report(read_text(options.plan), rules)
  io.with_stdout(printer => printer(report.text)) catch e {
    fail Failure.output_lost("the output is incomplete: {e}")
  }

  // This comes after the sheets, so that it doesn't scroll away.
  if report.skipped_walls() is some(skipped) {
    io.print_error("wallcode: skipped what looks like {skipped}, since # begins a comment")
  }

  if report.text.is_empty() { fail Failure.bad_input("the plan has no walls") }
  if report.refused_walls() is some(refused) {
    fail Failure.walls_refused("no cut list for {refused}")
  }
}

// Prints the message on standard error, with any control characters escaped, and returns the code.
fn report_error(exit_code: u8, message: Str) -> u8 {
  io.report(exit_code, "wallcode: {system.unquoted_line(message)}")
}

fn main() -> u8 {
  options = cli.read<Options>("wallcode") catch e { return cli.report(e) }
  run(options) catch failure {
    return match failure {
      :walls_refused(message) => report_error(1, message)
      :bad_input(message) => report_error(2, message)
      :output_lost(message) => report_error(3, message)
    }
  }

  0
}
