// Measures the gap between the loose end of the track and its start.
import ./exact { Length }
import ./pose { Pose, start }

// What the loose end still has to do. Each part may be negative, as `east` is for a gap to the
// west.
pub data Gap { east: Length, north: Length, eighths_left: Int, steps_down: Int }

pub fn measure(end: Pose) -> Gap {
  // The gauges all read zero only when the ends really meet.
  claim (result.is_in_place() and result.eighths_left == 0 and result.steps_down == 0)
    == (end == start)

  // Going as far as the gauges say would bring the loose end to the flag.
  claim cancel_out(result.east, end.at.x()) and cancel_out(result.north, end.at.y())
  claim result.steps_down == end.height

  // The turn is the shortest one that lines the ends up.
  claim (end.heading + result.eighths_left) % 8 == 0 and result.eighths_left.abs() <= 4

  back = end.at.turned(4)
  eighths_left = if end.heading < 4 { -end.heading } else { 8 - end.heading }
  Gap { east: back.x(), north: back.y(), eighths_left, steps_down: end.height }
}

spec fn cancel_out(a: Length, b: Length) -> Bool {
  a.whole + b.whole == 0 and a.roots + b.roots == 0
}

pub fn Gap.is_in_place(self) -> Bool { @east.is_zero() and @north.is_zero() }

pub fn Gap.distance_text(self) -> Text {
  cm = @east.cm().hypot(@north.cm())
  if @is_in_place() { return "0 cm" }
  if cm < 0.1 { "under 1 mm" } else { "{cm.to_fixed(1)} cm" }
}

// Gives the exact way back, as in ["20√2 − 10 cm west", "10 cm north"].
pub fn Gap.exact_texts(self) -> List<Text> {
  [leg_text(@east, "east", "west"), leg_text(@north, "north", "south")].filter_map(it => it)
}

fn leg_text(length: Length, forward: Str, backward: Str) -> Text? {
  if length.is_zero() { return none }
  if length.cm() > 0.0 { return "{formula(length.whole, length.roots)} cm {forward}" }
  "{formula(-length.whole, -length.roots)} cm {backward}"
}

// Writes a positive length, beginning with a term that's positive.
fn formula(whole: Int, roots: Int) -> Text {
  if roots == 0 { return "{whole}" }
  if whole == 0 { return "{roots}√2" }
  if whole < 0 { return "{roots}√2 − {-whole}" }
  if roots < 0 { "{whole} − {-roots}√2" } else { "{whole} + {roots}√2" }
}

pub fn Gap.turn_text(self) -> Text {
  degrees = @eighths_left.abs() * 45
  match @eighths_left {
    0 | 4 => "{degrees}°"
    1..=3 => "{degrees}° left"
    else => "{degrees}° right"
  }
}

pub fn Gap.height_text(self) -> Text {
  if @steps_down == 0 { "0 steps" } else { "{@steps_down.with_noun("step", "steps")} down" }
}
