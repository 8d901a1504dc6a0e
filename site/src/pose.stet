// Where a joint in the track is, which way it faces and how high it stands.
import ./exact { Heading, Point }
import ./motion { motion_of }

// A Pose is also a move: the one that would take a train there from the start.
pub data Pose { at: Point = Point {}, heading: Heading = 0, height: Int = 0 }

// Every track begins here, on the ground and facing east.
pub const start = Pose {}

// Where a train at this pose is after it has made `move`.
pub fn Pose.then(self, move: Pose) -> Pose {
  claim motion_of(result) == motion_of(self).then(motion_of(move))

  Pose {
    at: @at.plus(move.at.turned(@heading)),
    heading: (@heading + move.heading) % 8,
    height: @height + move.height,
  }
}

// The move that takes this one back.
pub fn Pose.undone(self) -> Pose {
  claim @then(result) == start and result.then(self) == start
  claim motion_of(result) == motion_of(self).undone()

  Pose { at: @at.turned((12 - @heading) % 8), heading: (8 - @heading) % 8, height: -@height }
}
