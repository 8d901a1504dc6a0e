import math { pi }
import ./levels
import ./pieces { row }
import ./track { build }

fn lid_route(index: Int) -> Route {
  Route.of(build(levels.all[index], levels.all[index].lid)) else panic("the lid isn't an answer")
}

test "a circuit that leaves pieces in the box gets no train" {
  expect Route.of(build(levels.all[0], row("ULLSLLDLLSLL"))) is none
}

test "the train stops abreast of each station" {
  stops = lid_route(0).stops
  expect stops[0].distance == 10.0 and stops[1].distance.is_near(50.0 + 10.0 * pi, 0.001)
}

test "the train calls at every station on every lap, and never jumps" {
  index = each(0..levels.all.size)
  route = lid_route(index)
  var ride = Ride(), said = List<Text>()
  for _ in 0..2400 {
    before = route.frame_at(ride.distance).at
    ride.advance(route, 0.05)
    moved = route.frame_at(ride.distance).at - before
    expect moved.x.hypot(moved.y) < 1.501 and moved.z.abs() < 0.451
    said.push(ride.announcement(route))
  }

  said.dedup()
  lap = levels.all[index].stations.flat_map(it => ["Next stop: {it.name}", "Calling at {it.name}"])
  expect said.starts_with(lap + lap)
}
