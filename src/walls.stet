// Takes a wall from its code to a frame, and checks it against the old Python tools.
import ./codes { Wall }
import ./crew { Rules }
import ./elevations { RoughOpening, is_described_by }
import ./frames { Frame }
import ./infills
import ./old_tools { OldTools }

// A wall that's ready to be cut.
pub type CheckedWall {
  pub readonly wall: Wall,
  pub readonly frame: Frame,
  pub readonly rewritten_code: Text,
}
  claim is_described_by(@frame.elevation, @wall)
  // The rewritten code means the same wall.
  claim codes.parse(@rewritten_code) returns reread and reread == @wall

pub data Refusal { explanation: Text }

fn refusal(take explanation: Text) -> Refusal { Refusal { explanation } }

pub fn work_out(code: Str, rules: Rules) -> CheckedWall {
  // It's the wall that this code was read as, framed by these rules.
  claim if succeeds {
    result.wall == codes.parse(code) and result.frame.rules == rules
  }

  // The frame depends on where the openings are, and not on which measurements put them there.
  claim if succeeds {
    result.frame == frames.frame(infills.fill(elevations.resolve(result.wall), rules))
  }

  // The old reader was given the same code, and found the same openings.
  claim if succeeds {
    any OldTools.read_dimensions(asked) returned found {
      asked == code and found == result.frame.elevation.openings
    }
  }

  // The first step that fails gives the explanation, so these keep the order in NOTES.md.
  wall = codes.parse(code) catch bad { fail refusal(bad.explanation) }
  elevation = elevations.resolve(wall) catch problem { fail refusal(problem.explanation(wall)) }
  compare_with_old_reader(code, wall, elevation.openings)
  rules.limits.check(elevation) catch breach { fail refusal(breach.explanation(wall)) }
  infill = infills.fill(elevation, rules) catch misfit {
    fail refusal(misfit.explanation(wall, rules))
  }

  rewritten_code = rewrite(wall)
  frame = frames.frame(infill) catch short { fail refusal(short.explanation()) }
  CheckedWall { wall, frame, rewritten_code }
}

fn compare_with_old_reader(code: Str, wall: Wall, ours: [RoughOpening]) {
  theirs = OldTools.read_dimensions(code) catch error {
    fail refusal("the old reader refuses this code: {error.message}")
  }

  if theirs.size != ours.size {
    counted = theirs.size.with_noun("opening", "openings")
    fail refusal("the old reader finds {counted}, and not {ours.size}")
  }

  for index, opening in ours {
    if theirs[index] != opening {
      fail refusal("the old reader disagrees about {wall.opening_name(index)}")
    }
  }
}

fn rewrite(wall: Wall) -> Text {
  code = OldTools.write_code(wall) catch error {
    fail refusal("the old writer refuses this wall: {error.message}")
  }

  reread = codes.parse(code) catch bad {
    fail refusal("the old writer's code can't be read: {bad.explanation}")
  }

  if reread != wall { fail refusal("the old writer changes this wall to `{code}`") }

  code
}
