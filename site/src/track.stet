// A track that could really be built. Whatever changes one has to make a new one with `build`.
import ./laid { Laid, Spot, are_crossing, crossing_is_mutual, ends_at_flag, is_two_steps_over }
import ./level { Level, Station, comes_within_cm, passes, stays_within_cm }
import ./motion { motion_of }
import ./pieces { Kind, Piece, closes, end_of, travel }
import ./pose { Pose, start }

pub type Obstacle = ground | edge | peak | station | lake

// Why a row of pieces can't be built. Positions in the row count from 0.
pub type Fault =
  | none_left(Kind)
  | hits(at: Int, obstacle: Obstacle)
  | no_headroom(at: Int, earlier: Int)

pub type Track {
  pub readonly level: Level,
  pub readonly pieces: List<Piece>,
  pub readonly laid: List<Laid>,
  pub readonly end: Pose,
}
  claim is_joined(@laid, @pieces)
  claim @laid.is_empty() or @laid[@laid.size - 1].to == @end
  claim motion_of(@end) == travel(@pieces)
  // It uses only pieces that are in the box.
  claim every kind: Kind {
    @pieces.count(piece => piece.kind == kind) <= @level.stock.count(kind)
  }
  // It stays above ground and on the table, and runs into nothing there.
  claim every it in @laid { it.low() >= 0 and is_clear(it, @level) }
  // Wherever it overlaps itself, other than at a joint, one piece is two steps above the other.
  claim every later in 0..@laid.size {
    every earlier in 0..later { has_headroom(@laid, earlier, later) }
  }

// Each piece begins exactly where the one before it ends.
spec fn is_joined(laid: [Laid], pieces: [Piece]) -> Bool {
  laid.size == pieces.size and every i in 0..laid.size {
    laid[i].piece == pieces[i] and laid[i].from == (if i == 0 { start } else { laid[i - 1].to })
  }
}

spec fn is_clear(laid: Laid, level: Level) -> Bool {
  every obstacle: Obstacle { not hits(laid, obstacle, level) }
}

// Track reaches 3 cm to each side of its middle, and a station 7 cm.
spec fn hits(laid: Laid, obstacle: Obstacle, level: Level) -> Bool {
  top = level.tabletop
  match obstacle {
    :ground => laid.from.height < 0 or laid.to.height < 0
    :edge => not stays_within_cm(laid, top.x, top.y, top.radius - 3)
    :peak => any it in level.peaks { comes_within_cm(laid, it.x, it.y, it.radius + 3) }
    :station => any it in level.stations { comes_within_cm(laid, it.x, it.y, 7 + 3) }
    :lake => (laid.from.height < 1 or laid.to.height < 1)
      and any it in level.lakes { comes_within_cm(laid, it.x, it.y, it.radius + 3) }
  }
}

spec fn has_headroom(laid: [Laid], earlier: Int, later: Int) -> Bool {
  require 0 <= earlier < later < laid.size

  (a, b) = (laid[earlier], laid[later])
  are_the_two_ends = earlier == 0 and later + 1 == laid.size
  later - earlier == 1
    or (are_the_two_ends and ends_at_flag(b))
    or is_two_steps_over(a, b)
    or is_two_steps_over(b, a)
    or not are_crossing(a, b)
}

spec fn has_fault(level: Level, pieces: [Piece], laid: [Laid], fault: Fault) -> Bool {
  match fault {
    :none_left(kind) => pieces.count(piece => piece.kind == kind) > level.stock.count(kind)
    else => is_in_the_way(level, laid, fault)
  }
}

spec fn is_in_the_way(level: Level, laid: [Laid], fault: Fault) -> Bool {
  match fault {
    :none_left(_) => false
    :hits(at, obstacle) => 0 <= at < laid.size and hits(laid[at], obstacle, level)
    :no_headroom(at, earlier) =>
      0 <= earlier < at < laid.size and not has_headroom(laid, earlier, at)
  }
}

pub fn build(level: Level, pieces: [Piece]) -> Track {
  claim if succeeds { result.pieces == pieces and identical(result.level, level) }

  // If any track in this box has these pieces, that's the one that is built.
  claim every other: Track {
    if other.pieces == pieces and identical(other.level, level) {
      succeeds and result.laid == other.laid
    }
  }

  // The reason that's given is true, of the pieces that it names.
  claim if fails Fault(fault) { has_fault(level, pieces, lay_out(pieces), fault) }

  for kind in Kind.all {
    if level.stock.spare(kind, pieces) < 0 { fail Fault.none_left(kind) }
  }

  laid = lay_out(pieces)
  prove every other: Track {
    if other.pieces == pieces { other.laid == laid }
  } by {
    lies_one_way(other.laid, laid, pieces)
  }

  if first_fault(level, laid) is some(fault) { fail fault }
  Track { level, pieces, laid, end: end_of(pieces) }
}

// Puts each piece where it would go, whatever is in its way.
pub fn lay_out(pieces: [Piece]) -> List<Laid> {
  claim is_joined(result, pieces)
  claim if pieces.size > 0 { result[pieces.size - 1].to == end_of(pieces) }

  var laid = List<Laid>(), joint = start
  for at, piece in pieces {
    invariant joint == (if at == 0 { start } else { laid[at - 1].to })
    invariant joint == end_of(pieces[..at])

    laid.push(Laid(joint, piece))
    joint = joint.then(piece.move())
  }

  laid
}

proof fn lies_one_way(a: [Laid], b: [Laid], pieces: [Piece]) {
  require is_joined(a, pieces) and is_joined(b, pieces)
  claim a == b

  last = pieces.size - 1
  if last >= 0 { lies_one_way(a[..last], b[..last], pieces[..last]) }
}

pub proof fn same_pieces_lie_alike(a: Track, b: Track) {
  claim if a.pieces == b.pieces { a.laid == b.laid }

  if a.pieces == b.pieces { lies_one_way(a.laid, b.laid, a.pieces) }
}

// No step is refused on the way to a track that keeps the rules, or on the way back from one.
pub proof fn beginnings_can_be_built(whole: Track, pieces: [Piece]) {
  require whole.pieces.starts_with(pieces)
  claim not (build(whole.level, pieces) fails)

  laid = lay_out(pieces)
  lies_one_way(laid, whole.laid[..pieces.size], pieces)

  prove every later in 0..laid.size {
    is_clear(laid[later], whole.level)
      and every earlier in 0..later { has_headroom(laid, earlier, later) }
  }
}

fn first_fault(level: Level, laid: [Laid]) -> Fault? {
  claim (result is none) == every at in 0..laid.size {
    is_clear(laid[at], level) and every earlier in 0..at { has_headroom(laid, earlier, at) }
  }

  claim if result is some(fault) { is_in_the_way(level, laid, fault) }

  for at, piece in laid {
    // Without these invariants the proof only just passes, and an edit elsewhere can lose it.
    invariant every i in 0..at {
      is_clear(laid[i], level) and every j in 0..i { has_headroom(laid, j, i) }
    }

    if obstacle_to(piece, level) is some(obstacle) { return Fault.hits(at, obstacle) }
    for earlier in 0..at {
      // The piece is clear of those that it has been compared with.
      invariant every j in 0..earlier { has_headroom(laid, j, at) }

      if not are_neighbors(laid, earlier, at) and laid[earlier].blocks(piece) {
        return Fault.no_headroom(at, earlier)
      }
    }
  }

  none
}

pub fn obstacle_to(laid: Laid, level: Level) -> Obstacle? {
  claim if result is some(obstacle) { hits(laid, obstacle, level) } else { is_clear(laid, level) }

  if laid.low() < 0 { return :ground }
  if not level.tabletop.holds(laid) { return :edge }
  if level.peaks.any(peak => peak.touches(laid)) { return :peak }
  if level.stations.any(station => station.platform().touches(laid)) { return :station }
  if laid.low() == 0 and level.lakes.any(lake => lake.touches(laid)) { return :lake }
  none
}

// Pieces that follow each other touch without crossing. So do the track's two ends when the last
// piece runs up to the start, even if it misses, since otherwise a near miss couldn't be laid.
fn are_neighbors(laid: [Laid], earlier: Int, later: Int) -> Bool {
  later == earlier + 1
    or (earlier == 0 and later == laid.size - 1 and laid[later].noses_up_to_start())
}

pub fn Track.spare(self, kind: Kind) -> Int { @level.stock.spare(kind, @pieces) }

pub fn Track.spare_total(self) -> Int {
  claim result == @spare(:curve) + @spare(:straight) + @spare(:short) + @spare(:ramp)

  @level.stock.total() - @pieces.size
}

pub fn Track.serves(self, station: Station) -> Bool {
  claim result == any it in @laid { passes(it, station) }

  @laid.any(it => station.is_beside(it))
}

pub fn Track.missed_stations(self) -> List<Station> {
  claim every station: Station {
    result.has(station)
      == (@level.stations.has(station) and every it in @laid { not passes(it, station) })
  }

  @level.stations.filter(station => not @serves(station))
}

pub spec fn is_circuit(track: Track) -> Bool { track.pieces.size > 0 and track.end == start }

pub fn Track.is_closed(self) -> Bool {
  // The last piece ends with just the position, heading and height that the first begins with.
  claim result == (@laid.size > 0 and @laid[@laid.size - 1].to == @laid[0].from)
  claim result == is_circuit(self)

  // A train that goes round comes down as far as it went up, and has turned whole circles.
  claim if result {
    @pieces.count(piece => piece == :up) == @pieces.count(piece => piece == :down)
      and @pieces.sum(piece => piece.turn).floor_mod(8) == 0
  }

  closes(@pieces)
}

// No track runs through itself. Apart from the joints, all that can touch is the loose end and the
// start, and then none of the last piece's middle is more than a centimeter past the flag.
pub proof fn only_the_ends_touch(track: Track, earlier: Size, later: Size) {
  require earlier + 1 < later < track.laid.size

  spec (a, b) = (track.laid[earlier], track.laid[later])
  claim if are_crossing(a, b) and not is_two_steps_over(a, b) and not is_two_steps_over(b, a) {
    a.from == start and b.to == track.end and every spot in b.spots { spot.x <= 10 }
  }
}

// A circuit gets nothing from the allowance for near misses, so a train never meets other track.
pub proof fn circuit_is_clear(circuit: Track, i: Size, j: Size) {
  require is_circuit(circuit) and i < circuit.laid.size and j < circuit.laid.size and i != j

  spec (a, b) = (circuit.laid[i], circuit.laid[j])
  claim if are_crossing(a, b) and a.to != b.from and b.to != a.from {
    is_two_steps_over(a, b) or is_two_steps_over(b, a)
  }

  crossing_is_mutual(a, b)
}

pub spec fn is_railway(track: Track) -> Bool {
  is_circuit(track)
    and (every kind: Kind {
      track.pieces.count(piece => piece.kind == kind) == track.level.stock.count(kind)
    })
    and every station in track.level.stations {
      any it in track.laid { passes(it, station) }
    }
}

pub fn Track.is_finished(self) -> Bool {
  claim result == is_railway(self)

  @is_closed()
    and Kind.all.all(kind => @spare(kind) == 0)
    and @level.stations.all(station => @serves(station))
}
