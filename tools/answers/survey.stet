// Finds every finished railway of a box, by working toward the middle from both of its ends.
import /site/src/laid { Laid }
import /site/src/level { Level }
import /site/src/pieces { Kind, Piece }
import /site/src/pose { Pose, start }
import /site/src/track { build, obstacle_to }

// How many pieces there are of each Kind.
type Counts = [Int; 4]

// A loose end, and what its line has still to do. Many lines share one, since it forgets the pieces
// behind it. `missed` has a bit for each station that hasn't been passed.
data End { pose: Pose, spare: Counts, missed: u32 }

type Direction = forward | backward

type Survey {
  level: Level,
  // The stations that a piece passes when it's laid from a pose, or none if it can't go there.
  sites: Map<(Pose, Piece), u32?> = Map(),
  // Each pose that the second half of a railway might reach, with the pieces that would follow.
  homeward: Set<(Pose, Counts)> = Set(),
  dead_ends: Set<End> = Set(),
}

pub fn finished_rows(level: Level) -> List<List<Piece>> {
  var survey = Survey { level }, row = List<Piece>(), circuits = List<List<Piece>>()
  flag = End { pose: start, spare: full_box(level), missed: (u32(1) << level.stations.size) - 1 }
  survey.work_back(flag)
  survey.work_forward(flag, edit row, edit circuits)

  // Headroom depends on the whole line, so it's left until now.
  circuits.filter(pieces => build(level, pieces).is_finished() catch _ { false })
}

fn full_box(level: Level) -> Counts {
  var counts = [0; 4]
  for kind in Kind.all { counts[Int(kind)] = level.stock.count(kind) }
  counts
}

fn Survey.half(self) -> Int { @level.stock.total() / 2 }

fn Survey.work_back(edit self, flag: End) {
  var ends = Set.of([flag])
  for _ in 0..@half() {
    var further = Set<End>()
    for end in ends {
      var used = copy flag.spare
      for kind, count in end.spare { used[kind] -= count }
      @homeward.add((end.pose, used))
      for piece in Piece.all {
        if @extend(end, piece, :backward) is some(next) { further.add(next) }
      }
    }

    ends = further
  }
}

// Adds each circuit that begins with `row`, uses the whole box and passes every station.
fn Survey.work_forward(edit self, end: End, edit row: List<Piece>, edit found: List<List<Piece>>) {
  (left, found_before) = (end.spare.sum(), found.size)
  if left < @half() and not @homeward.has((end.pose, end.spare)) { return }
  if @dead_ends.has(end) { return }
  if left == 0 and end.missed == 0 { found.push(row) }
  for piece in Piece.all {
    next = @extend(end, piece, :forward) else continue
    row.push(piece)
    @work_forward(next, edit row, edit found)
    _ = row.pop()
  }

  if found.size == found_before { @dead_ends.add(end) }
}

fn Survey.extend(edit self, end: End, piece: Piece, direction: Direction) -> End? {
  var spare = copy end.spare
  if spare[Int(piece.kind)] == 0 { return none }
  spare[Int(piece.kind)] -= 1

  pose = end.pose.then(if direction == :forward { piece.move() } else { piece.move().undone() })
  passed = try @stations_passed(if direction == :forward { end.pose } else { pose }, piece)
  missed = end.missed & ~passed

  // There have to be enough ramps to reach the highest station that's left, and then the ground.
  var top = pose.height
  for i, station in @level.stations {
    if (missed >> i) & 1 == 1 { top = max(top, station.height) }
  }

  if spare[Int(Kind.ramp)] < 2 * top - pose.height { none } else { End { pose, spare, missed } }
}

fn Survey.stations_passed(edit self, from: Pose, piece: Piece) -> u32? {
  if @sites.get((from, piece)) is some(known) { return known }
  laid = Laid(from, piece)
  var passed = u32(0)
  for i, station in @level.stations {
    if station.is_beside(laid) { passed |= u32(1) << i }
  }

  site = if obstacle_to(laid, @level) is none { some(passed) } else { none }
  @sites[(from, piece)] = site
  site
}
