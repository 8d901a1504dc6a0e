import math { pi }
import ./brute_force { circuits_near }
import ./helpers { meadow }
import ./level { Level, Stock }
import ./levels
import ./pieces { row }
import ./track { build }
import ./vector { Vector }

fn lid_route(index: Int) -> Route {
  Route.of(build(levels.all[index], levels.all[index].lid)) else panic("the lid isn't an answer")
}

test "a circuit that leaves pieces in the box gets no train" {
  expect Route.of(build(levels.all[0], row("ULLSLLDLLSLL"))) is none
}

test "the train stops abreast of each station" {
  stops = lid_route(0).stops
  expect stops[0].distance == 10.0 and stops[1].distance.is_near(50.0 + 10.0 * pi, 0.001)
}

test "the train stops at the very start of a piece, if that's nearest to the station" {
  route = Route.of(build(levels.all[0], row("SSLLULLSDLLSLL"))) else panic("it isn't an answer")
  expect route.stops[1].distance.is_near(60.0 + 10.0 * pi, 0.001)
}

test "a stop at the flag is the last of its lap" {
  halt = Station { name: "Halt", x: -8, y: -12, height: 0 }
  level = Level { ..meadow, stock: Stock { curves: 8, ramps: 2 }, stations: [halt] }
  route = Route.of(build(level, row("LLLLULLLLD"))) else panic("it isn't an answer")
  expect route.stops[0].distance == route.lap and calls_in_one_lap(route).size == 1
}

test "the train calls at every station on every lap, and never jumps" {
  index = each(0..levels.all.size)
  route = lid_route(index)
  var ride = Ride(), said = List<Text>()
  for _ in 0..2400 {
    before = route.frame_at(ride.distance).at
    ride.advance(route, 0.05)
    moved = route.frame_at(ride.distance).at - before
    expect moved.x.hypot(moved.y) < 1.501 and moved.z.abs() < 0.451
    said.push(ride.announcement(route))
  }

  said.dedup()
  lap = levels.all[index].stations.flat_map(it => ["Next stop: {it.name}", "Calling at {it.name}"])
  expect said.starts_with(lap + lap)
}

// The lids pass their stations in the order that they're listed, which a player needn't.
test "on other answers too, the train stops once a lap at each platform, and level with it" {
  box = levels.all[each(0..levels.all.size)]
  level = Level { ..box, stations: box.stations.reversed() }
  for letters in circuits_near(level.lid).keys().filter(it => it.size == level.lid.size) {
    answer = build(level, row(letters)) catch _ { continue }
    route = Route.of(answer) else continue
    calls = calls_in_one_lap(route)
    expect calls.map(call => call.0).sorted() == level.stations.map(it => it.name).sorted()
    for (name, at) in calls {
      station = level.stations.first_where(it => it.name == name) else panic("no such station")
      expect at.distance(station.platform().middle()) < 17.1
      expect at.z.is_near(F64(station.height) * 6.0, 0.001)
    }
  }
}

// Each station that's announced, and where the train is standing at the time.
fn calls_in_one_lap(route: Route) -> List<(Text, Vector)> {
  var ride = Ride(), calls = List<(Text, Vector)>()
  for _ in 0..2400 {
    before = ride.distance
    ride.advance(route, 0.05)
    if ride.distance < before { break }
    if ride.announcement(route).strip_prefix("Calling at ") is some(name) {
      calls.push((name, route.frame_at(ride.distance).at))
    }
  }

  calls.dedup()
  calls
}
