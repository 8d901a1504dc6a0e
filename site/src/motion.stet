// Poses as the proofs see them. A Motion's numbers have no limit, so its laws have no exceptions
// for overflow. None of this is built into the page.
import ./exact { Heading }
import ./pose { Pose }

pub spec data Offset { east: Int = 0, northeast: Int = 0, north: Int = 0, northwest: Int = 0 }
pub spec data Motion { at: Offset = Offset {}, heading: Heading = 0, height: Int = 0 }

pub spec fn motion_of(pose: Pose) -> Motion {
  at = Offset {
    east: pose.at.east,
    northeast: pose.at.northeast,
    north: pose.at.north,
    northwest: pose.at.northwest,
  }

  Motion { at, heading: pose.heading, height: pose.height }
}

spec fn Offset.plus(self, other: Offset) -> Offset {
  Offset {
    east: @east + other.east,
    northeast: @northeast + other.northeast,
    north: @north + other.north,
    northwest: @northwest + other.northwest,
  }
}

spec fn Offset.turned(self, eighths: Heading) -> Offset {
  (a, b, c, d) = (@east, @northeast, @north, @northwest)
  (east, northeast, north, northwest) = match eighths {
    0 => (a, b, c, d)
    1 => (-d, a, b, c)
    2 => (-c, -d, a, b)
    3 => (-b, -c, -d, a)
    4 => (-a, -b, -c, -d)
    5 => (d, -a, -b, -c)
    6 => (c, d, -a, -b)
    else => (b, c, d, -a)
  }

  Offset { east, northeast, north, northwest }
}

pub spec fn Motion.then(self, next: Motion) -> Motion {
  opaque
  Motion {
    at: @at.plus(next.at.turned(@heading)),
    heading: (@heading + next.heading) % 8,
    height: @height + next.height,
  }
}

pub spec fn Motion.undone(self) -> Motion {
  opaque
  Motion { at: @at.turned((12 - @heading) % 8), heading: (8 - @heading) % 8, height: -@height }
}

pub proof fn regroups(a: Motion, b: Motion, c: Motion) {
  claim a.then(b).then(c) == a.then(b.then(c)) by { cases a.heading, b.heading }
}

pub proof fn undoes(a: Motion) {
  claim a.then(a.undone()) == Motion {} and a.undone().then(a) == Motion {}
}

pub proof fn cancels(a: Motion, b: Motion) { claim a.undone().then(a.then(b)) == b }

pub proof fn only_one_way_back(a: Motion, b: Motion) {
  claim (a.then(b) == Motion {}) == (b == a.undone())
}
