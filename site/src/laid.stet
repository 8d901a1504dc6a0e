// A piece in its place on the table, and the room that it takes up there.
import ./centerline { Frame }
import ./motion { motion_of }
import ./pieces { Piece }
import ./pose { Pose }

// A train needs this many height steps between its own rails and any that pass over it.
pub const headroom = 2

// Track is 60 mm wide, so two pieces overlap if their middles come nearer than this.
const clearance_mm = 70

// The second box's near miss runs this far past the flag. Any further counts as crossing the start.
const overshoot_mm = 10

// A place seen from above, in whole millimeters.
pub data Spot { x: Int, y: Int }

pub fn Spot.is_within(self, mm: Int, other: Spot) -> Bool {
  (@x - other.x) * (@x - other.x) + (@y - other.y) * (@y - other.y) < mm * mm
}

// The claims measure with this, and spell out each limit, so they share no slip with the code.
pub spec fn is_in_circle(spot: Spot, x: Int, y: Int, radius: Int) -> Bool {
  (spot.x - x) * (spot.x - x) + (spot.y - y) * (spot.y - y) < radius * radius
}

pub type Laid {
  pub readonly piece: Piece,
  pub readonly from: Pose,
  pub readonly to: Pose,
  // These follow the middle of the piece, at most 25 mm apart.
  pub readonly spots: List<Spot>,
}
  claim motion_of(@to) == motion_of(@from).then(motion_of(@piece.move()))
  claim spots_along(@from, @piece) returns _ and @spots == spots_along(@from, @piece)

pub fn Laid.new(from: Pose, piece: Piece) -> Laid {
  claim result.from == from and result.piece == piece

  Laid { piece, from, to: from.then(piece.move()), spots: spots_along(from, piece) }
}

fn spots_along(from: Pose, piece: Piece) -> List<Spot> {
  List.filled_by(9, i => spot_under(centerline.along(from, piece, F64(i) / 8.0)))
}

fn spot_under(frame: Frame) -> Spot { Spot { x: to_mm(frame.at.x), y: to_mm(frame.at.y) } }

fn to_mm(cm: F64) -> Int {
  (cm * 10.0).round().to_int() else panic("a piece is impossibly far away")
}

pub fn Laid.along(self, share: F64) -> Frame { centerline.along(@from, @piece, share) }
pub fn Laid.low(self) -> Int { min(@from.height, @to.height) }
pub fn Laid.high(self) -> Int { max(@from.height, @to.height) }

pub fn Laid.comes_within(self, mm: Int, center: Spot) -> Bool {
  @spots.any(spot => spot.is_within(mm, center))
}

pub fn Laid.overlaps(self, other: Laid) -> Bool {
  claim result == are_crossing(self, other)

  other.spots.any(spot => @comes_within(clearance_mm, spot))
}

pub spec fn are_crossing(a: Laid, b: Laid) -> Bool {
  any here in a.spots {
    any there in b.spots { is_in_circle(here, there.x, there.y, 70) }
  }
}

pub proof fn crossing_is_mutual(a: Laid, b: Laid) { claim are_crossing(a, b) == are_crossing(b, a) }

// Whether a train on one of the pieces would hit the other. A ramp is judged by its worse end.
pub fn Laid.blocks(self, other: Laid) -> Bool {
  claim result
    == (are_crossing(self, other)
      and not (is_two_steps_over(self, other) or is_two_steps_over(other, self)))

  max(@low() - other.high(), other.low() - @high()) < headroom and @overlaps(other)
}

pub spec fn is_two_steps_over(upper: Laid, lower: Laid) -> Bool {
  every top in [upper.from.height, upper.to.height] {
    top >= lower.from.height + 2 and top >= lower.to.height + 2
  }
}

// Whether the piece ends close enough to touch the start, and within an eighth of its heading,
// without running on over it.
pub fn Laid.noses_up_to_start(self) -> Bool {
  claim result == ends_at_flag(self)

  @to.heading is 7 | 0 | 1
    and @spots.last() is some(end)
    and end.is_within(clearance_mm, Spot { x: 0, y: 0 })
    and @spots.all(spot => spot.x <= overshoot_mm)
}

pub spec fn ends_at_flag(laid: Laid) -> Bool {
  degrees_off = min(laid.to.heading, 8 - laid.to.heading) * 45
  degrees_off <= 45
    and laid.spots.last() is some(end)
    and is_in_circle(end, 0, 0, 70)
    and every spot in laid.spots { spot.x <= 10 }
}
