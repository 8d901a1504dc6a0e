// The train's journey round a finished circuit.
import ./centerline { Frame, length }
import ./laid { Laid }
import ./level { Station }
import ./pieces { Piece }
import ./track { Track }

const seconds_at_a_stop = 1.2

// In centimeters a second. The cog wheel is slow, and slowest uphill.
table speed(piece: Piece) -> F64 {
  :up   => 12.0
  :down => 20.0
  else  => 30.0
}

// Distances are along the track from the flag, to the middle of the train.
data Stop { name: Text, distance: F64 }

pub type Route { laid: List<Laid>, lap: F64, stops: List<Stop> }

pub fn Route.of(track: Track) -> Route? {
  claim (result is not none) == track.is_finished()

  // No train runs toward a gap, or anywhere but on the track that was laid.
  claim if result is some(route) { track.is_closed() and route.laid == track.laid }

  if not track.is_finished() { return none }
  stops = track.level.stations.map(station => stop_for(station, track.laid))
  Route {
    laid: track.laid,
    lap: track.pieces.sum(length),
    stops: stops.sorted_by(stop => stop.distance),
  }
}

// The train stops where it comes nearest to the station, on a piece that serves it.
fn stop_for(station: Station, line: [Laid]) -> Stop {
  var places = List<(F64, F64)>(), before = 0.0
  for laid in line {
    for tenths in 0..=10 {
      share = F64(tenths) / 10.0
      away = laid.along(share).at.distance(station.platform().middle())
      if station.is_beside(laid) { places.push((away, before + share * length(laid.piece))) }
    }

    before += length(laid.piece)
  }

  (_, distance) = places.min() else panic("a finished track misses a station")

  // A stop at the flag comes at the end of the lap, or the train would roll past and jump back.
  Stop { name: station.name, distance: if distance == 0.0 { before } else { distance } }
}

// Returns the piece at a distance, which may be on any lap, and the share of it that's behind.
fn Route.locate(self, distance: F64) -> (Laid, F64) {
  var rest = distance.floor_mod(@lap)
  for laid in @laid {
    if rest < length(laid.piece) { return (laid, rest / length(laid.piece)) }
    rest -= length(laid.piece)
  }

  (@laid[0], 0.0)
}

pub fn Route.frame_at(self, distance: F64) -> Frame {
  (laid, share) = @locate(distance)
  laid.along(share)
}

pub type Ride { pub readonly distance: F64 = 0.0, stops_made: Size = 0, seconds_to_wait: F64 = 0.0 }

pub fn Ride.new() -> Ride { Ride {} }

pub fn Ride.advance(edit self, route: Route, seconds: F64) {
  if @seconds_to_wait > 0.0 {
    @seconds_to_wait -= seconds
    return
  }

  @distance += speed(route.locate(@distance).0.piece) * seconds
  if route.stops.get(@stops_made) is some(stop) and @distance >= stop.distance {
    self = Ride {
      distance: stop.distance,
      stops_made: @stops_made + 1,
      seconds_to_wait: seconds_at_a_stop,
    }
  } else if @distance >= route.lap {
    self = Ride { distance: @distance - route.lap }
  }
}

pub fn Ride.announcement(self, route: Route) -> Text {
  if @seconds_to_wait > 0.0 and route.stops.get(@stops_made - 1) is some(stop) {
    return "Calling at {stop.name}"
  }

  next = route.stops.get(@stops_made) else route.stops.first() else return "Nonstop"
  "Next stop: {next.name}"
}
