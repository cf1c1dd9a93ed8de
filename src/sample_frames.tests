// Frames for the other tests. Each code is written without its wall's name.
import ./crew
import ./frames { Frame }
import ./sample_rules { basic_rules }
import ./walls

// Fails with the wall's Refusal.
pub fn frame_of(code: Str, rules: Str = basic_rules) -> Frame {
  walls.work_out("A: {code}", crew.parse(rules)).frame
}

pub fn explanation(code: Str, rules: Str = basic_rules) -> Text {
  _ = frame_of(code, rules) catch walls.Refusal(refusal) { return refusal.explanation }
  "framed"
}
