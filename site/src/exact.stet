// Exact places on the table. Track that turns by eighths runs along diagonals, whose lengths
// involve √2, so nothing here is rounded until it's drawn or printed.

const root_two = 1.4142135623730951

// A length of `whole + roots × √2` centimeters.
pub data Length { whole: Int, roots: Int }

pub fn Length.is_zero(self) -> Bool { @whole == 0 and @roots == 0 }
pub fn Length.cm(self) -> F64 { F64(@whole) + F64(@roots) * root_two }

// A place, given as a whole number of 10 cm strides in each of four directions.
pub data Point { east: Int = 0, northeast: Int = 0, north: Int = 0, northwest: Int = 0 }

pub fn Point.x(self) -> Length {
  Length { whole: 10 * @east, roots: 5 * (@northeast - @northwest) }
}

pub fn Point.y(self) -> Length {
  Length { whole: 10 * @north, roots: 5 * (@northeast + @northwest) }
}

pub fn Point.plus(self, other: Point) -> Point {
  Point {
    east: @east + other.east,
    northeast: @northeast + other.northeast,
    north: @north + other.north,
    northwest: @northwest + other.northwest,
  }
}

// Eighths of a turn to the left of east.
pub type Heading = Int where 0 <= it < 8

// Turns the point about the origin. An eighth of a turn passes each count on to the next direction,
// and west is the negative of east.
pub fn Point.turned(self, eighths: Heading) -> Point {
  (a, b, c, d) = (@east, @northeast, @north, @northwest)
  (east, northeast, north, northwest) = match eighths {
    0 => (a, b, c, d)
    1 => (-d, a, b, c)
    2 => (-c, -d, a, b)
    3 => (-b, -c, -d, a)
    4 => (-a, -b, -c, -d)
    5 => (d, -a, -b, -c)
    6 => (c, d, -a, -b)
    else => (b, c, d, -a)
  }

  Point { east, northeast, north, northwest }
}

// Whether two lengths are the same real number, said without √2: the difference in their whole
// parts has the same sign and the same square as the difference in their roots.
pub spec fn is_same_length(a: Length, b: Length) -> Bool {
  (whole, roots) = (a.whole - b.whole, b.roots - a.roots)
  (whole < 0) == (roots < 0) and whole * whole == 2 * roots * roots
}

// Comparing two Points by their counts is the same as comparing where they really are.
pub proof fn points_compare_exactly(a: Point, b: Point) {
  claim (a == b) == (is_same_length(a.x(), b.x()) and is_same_length(a.y(), b.y()))

  root_two_is_irrational((a.x().whole - b.x().whole).abs(), (a.x().roots - b.x().roots).abs())
  root_two_is_irrational((a.y().whole - b.y().whole).abs(), (a.y().roots - b.y().roots).abs())
}

// Any fraction whose square is 2 would give a smaller one, without end.
proof fn root_two_is_irrational(top: Int, bottom: Int) {
  require top >= 0 and bottom >= 0
  decreases top
  claim if top * top == 2 * bottom * bottom { top == 0 and bottom == 0 }

  if bottom < top < 2 * bottom { root_two_is_irrational(2 * bottom - top, top - bottom) }
}

expect Point { east: 1 }.turned(3) == Point { northwest: 1 }
expect Point { east: 3, northwest: 4 }.x() == Length { whole: 30, roots: -20 }
expect Length { whole: 30, roots: -20 }.cm().is_near(1.7157, 0.0001)
