// Takes a wall from its code to a frame, and checks it against the old Python tools.
import ./codes { Wall }
import ./crew { Rules }
import ./elevations { RoughOpening, is_described_by }
import ./faults { Misfit, ShortStock }
import ./frames { Frame }
import ./old_tools { OldTools }

// A wall that's ready to be cut.
pub type CheckedWall {
  pub readonly wall: Wall,
  pub readonly frame: Frame,
  pub readonly rewritten_code: Text,
}
  claim is_described_by(@frame.elevation, @wall)
  // The rewritten code means the same wall.
  claim codes.parse(@rewritten_code) returns reread and reread == @wall

pub data Refusal { explanation: Text }

pub fn work_out(code: Str, rules: Rules) -> CheckedWall {
  // It's the wall that this code was read as, framed by these rules.
  claim if succeeds {
    result.wall == codes.parse(code) and result.frame.rules == rules
  }

  // The frame depends on where the openings are, and not on which measurements put them there.
  claim if succeeds {
    result.frame == frames.frame(elevations.resolve(result.wall), rules)
  }

  // The old reader was given the same code, and found the same openings.
  claim if succeeds {
    any OldTools.read_dimensions(asked) returned found {
      asked == code and found == result.frame.elevation.openings
    }
  }

  wall = codes.parse(code) catch bad { fail Refusal { explanation: bad.explanation } }
  elevation = elevations.resolve(wall) catch problem {
    fail Refusal { explanation: problem.explanation(wall) }
  }

  compare_with_old_reader(code, wall, elevation.openings)
  rules.limits.check(elevation) catch breach {
    fail Refusal { explanation: breach.explanation(wall) }
  }

  frame = frames.frame(elevation, rules) catch problem {
    match problem {
      Misfit(misfit) => fail Refusal { explanation: misfit.explanation(wall, rules) }
      ShortStock(short) => {
        // Every other refusal comes before those about stock, even the old writer's.
        _ = rewrite(wall)
        fail Refusal { explanation: short.explanation() }
      }
    }
  }

  rewritten_code = rewrite(wall)
  CheckedWall { wall, frame, rewritten_code }
}

fn compare_with_old_reader(code: Str, wall: Wall, ours: [RoughOpening]) {
  theirs = OldTools.read_dimensions(code) catch error {
    fail Refusal { explanation: "the old reader refuses this code: {error.message}" }
  }

  if theirs.size != ours.size {
    counted = theirs.size.with_noun("opening", "openings")
    fail Refusal { explanation: "the old reader finds {counted}, and not {ours.size}" }
  }

  for index, opening in ours {
    if theirs[index] != opening {
      fail Refusal { explanation: "the old reader disagrees about {wall.opening_name(index)}" }
    }
  }
}

fn rewrite(wall: Wall) -> Text {
  code = OldTools.write_code(wall) catch error {
    fail Refusal { explanation: "the old writer refuses this wall: {error.message}" }
  }

  reread = codes.parse(code) catch bad {
    fail Refusal { explanation: "the old writer's code can't be read: {bad.explanation}" }
  }

  if reread != wall {
    fail Refusal { explanation: "the old writer changes this wall to `{code}`" }
  }

  code
}
