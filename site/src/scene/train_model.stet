// A little steam engine and two coaches.
import ../centerline { Frame, step }
import ../ride { Route }
import ../vector { Vector }
import ./color { Color, hsl }
import ./solid { Mark, Solid, block, lit_face, prism, rectangle, ring, windows }
import ./track_model { deck }

const car_spacing = 10.0
const soot = hsl(220, 12, 22)
const brass = hsl(44, 90, 62)
const livery = hsl(152, 58, 36)
const crimson = hsl(356, 72, 50)

pub fn solids(route: Route, distance: F64) -> List<Solid> {
  engine(car_at(route, distance + car_spacing))
    + coach(car_at(route, distance))
    + coach(car_at(route, distance - car_spacing))
}

// A puff's age runs from 0 as it leaves the chimney to 1 as it vanishes.
pub data Puff { at: Vector, age: F64 }

// The engine puffs once every few centimeters, and each puff rises from where that was.
pub fn smoke(route: Route, distance: F64) -> List<Puff> {
  (count, spacing) = (6, 4.0)
  chimney = distance + car_spacing + 3.0
  List.filled_by(count, i => {
    behind = chimney.floor_mod(spacing) + F64(i) * spacing
    age = behind / (F64(count) * spacing)
    Puff { at: route.frame_at(chimney - behind).at.raised(9.0 + 8.0 * age.sqrt()), age }
  })
}

// A car rests on two axles, so it cuts across a curve and tips gradually onto a ramp.
fn car_at(route: Route, distance: F64) -> Frame {
  (rear, front) = (route.frame_at(distance - 3.0).at, route.frame_at(distance + 3.0).at)
  span = front - rear
  Frame {
    at: ((rear + front) * 0.5).raised(deck),
    angle: span.y.atan2(span.x),
    slope: span.z / front.distance(rear),
  }
}

// A car is painted after the highest piece that it's standing on.
fn part(car: Frame, ahead: F64, marks: [Mark]) -> Solid {
  layer = ((car.at.z - deck) / step - 0.001).ceil().to_int_clamped()
  Solid { layer, anchor: car.place(ahead, 0.0), marks }
}

fn coach(car: Frame) -> List<Solid> {
  var marks =
    chassis(car, 10.0, [-2.6, 2.6]) + block(rectangle(car, 8.6, 4.4, up: 1.9), 3.8, crimson)
  for ahead in [-2.6, 0.0, 2.6] {
    marks.append(windows(car, ahead, 4.4, 3.3, hsl(48, 100, 86)))
  }

  marks.append(roof(car, 9.0, 5.7, hsl(42, 50, 95)))
  [part(car, 0.0, marks)]
}

fn engine(car: Frame) -> List<Solid> {
  [
    part(car, -2.7, cab(Frame { ..car, at: car.place(-2.7, 0.0) })),
    part(car, 1.8, boiler(Frame { ..car, at: car.place(1.8, 0.0) })),
  ]
}

fn cab(middle: Frame) -> List<Mark> {
  chassis(middle, 4.0, [0.0])
    + block(rectangle(middle, 3.6, 4.4, up: 1.9), 4.6, livery)
    + windows(middle, 0.0, 4.4, 4.0, brass)
    + roof(middle, 4.2, 6.5, soot)
}

fn boiler(middle: Frame) -> List<Mark> {
  back = circle(1.8).map(it => middle.place(-2.7, it.x, 3.5 + it.y))
  front = circle(1.8).map(it => middle.place(2.6, it.x, 3.5 + it.y))
  chassis(middle, 5.6, [-1.3, 1.3])
    + prism(back, front, livery)
    + prism(
      ring(middle.place(1.4, 0.0, 5.0), 0.6, 6),
      ring(middle.place(1.4, 0.0, 7.6), 1.1, 6),
      brass,
    )
}

fn chassis(middle: Frame, length: F64, axles: [F64]) -> List<Mark> {
  var marks = block(rectangle(middle, length, 3.4, up: 0.6), 1.3, soot)
  for axle in axles {
    for side in [1.0, -1.0] {
      marks.push(
        lit_face(
          circle(1.1).map(it => middle.place(axle + side * it.x, -side * 2.1, 1.1 + it.y)),
          soot,
        )
      )
    }
  }

  marks
}

fn roof(middle: Frame, length: F64, eaves: F64, color: Color) -> List<Mark> {
  prism(
    rectangle(middle, length, 4.9, up: eaves),
    rectangle(middle, length - 0.4, 2.6, up: eaves + 0.7),
    color,
  )
}

fn circle(radius: F64) -> List<Vector> { ring(Vector {}, radius, 8) }
