// What a puzzle is made of: a box of pieces, and a round table with a landscape on it.
import ./laid { Laid, Spot, is_in_circle }
import ./pieces { Kind, Piece }
import ./vector { Vector }

// How many pieces of each kind a box holds when it's full.
pub data Stock { curves: Size = 0, straights: Size = 0, shorts: Size = 0, ramps: Size = 0 }

pub fn Stock.count(self, kind: Kind) -> Int {
  match kind {
    :curve => @curves
    :straight => @straights
    :short => @shorts
    :ramp => @ramps
  }
}

pub fn Stock.total(self) -> Int { @curves + @straights + @shorts + @ramps }

// How many of a kind stay in the box once these pieces are laid. It's negative if they run out.
pub fn Stock.spare(self, kind: Kind, used: [Piece]) -> Int {
  @count(kind) - used.count(piece => piece.kind == kind)
}

// A round patch of the table, in centimeters from the start of the track.
pub data Circle { x: Int, y: Int, radius: Int }

const half_track_mm = 30

pub fn Circle.middle(self) -> Vector { Vector { x: F64(@x), y: F64(@y) } }
fn Circle.spot(self) -> Spot { Spot { x: @x * 10, y: @y * 10 } }

pub fn Circle.touches(self, laid: Laid) -> Bool {
  laid.comes_within(@radius * 10 + half_track_mm, @spot())
}

pub fn Circle.holds(self, laid: Laid) -> Bool {
  laid.spots.all(spot => spot.is_within(@radius * 10 - half_track_mm, @spot()))
}

pub data Station { key name: Text, x: Int, y: Int, height: Int }

// Track has to come within this many centimeters of a station's middle for a train to stop there.
pub const station_reach = 17

pub fn Station.platform(self) -> Circle { Circle { x: @x, y: @y, radius: 7 } }

pub fn Station.is_beside(self, laid: Laid) -> Bool {
  claim result == passes(laid, self)

  laid.low() == @height
    and laid.high() == @height
    and laid.comes_within(station_reach * 10, @platform().spot())
}

// Nobody has to jump for a train, or to board one on a slope.
pub spec fn passes(laid: Laid, station: Station) -> Bool {
  laid.from.height == station.height
    and laid.to.height == station.height
    and comes_within_cm(laid, station.x, station.y, 17)
}

pub spec fn comes_within_cm(laid: Laid, x: Int, y: Int, cm: Int) -> Bool {
  any spot in laid.spots { is_in_circle(spot, 10 * x, 10 * y, 10 * cm) }
}

pub spec fn stays_within_cm(laid: Laid, x: Int, y: Int, cm: Int) -> Bool {
  every spot in laid.spots { is_in_circle(spot, 10 * x, 10 * y, 10 * cm) }
}

pub data Level {
  // Saved tracks are filed under this, so it has to stay the same.
  key id: Text,
  name: Text,
  blurb: Text,
  stock: Stock,
  tabletop: Circle,
  // These are listed in the order that the lid's answer passes them, though any order will do.
  stations: List<Station> = [],
  peaks: List<Circle> = [],
  lakes: List<Circle> = [],
  // The pieces that are already down when the box is opened.
  opening: List<Piece> = [],
  // One answer, which is the picture on the box's lid.
  lid: List<Piece> = [],
}
