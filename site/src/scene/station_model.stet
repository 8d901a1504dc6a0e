// A station is a chalet on a stone tower, which has a course of stone for each step of its height.
import ../centerline { Frame, step }
import ../level { Station }
import ../vector { Vector }
import ./color { Color, height_color, hsl }
import ./solid { Mark, Solid, block, lit_face, rectangle, ring, walls, windows }

const plaster = hsl(42, 60, 96)

pub fn floor_of(station: Station) -> Vector {
  station.platform().middle().raised(F64(station.height) * step)
}

pub fn solids(station: Station) -> List<Solid> {
  (foot, radius) = (station.platform().middle(), F64(station.platform().radius))
  tower = List.filled_by(station.height, layer => {
    (bottom, top) = (foot.raised(F64(layer) * step), foot.raised(F64(layer + 1) * step))
    stone = hsl(35, 12, 72 + layer % 2 * 8)
    Solid {
      layer,
      anchor: foot,
      marks: walls(ring(bottom, radius - 0.6, 8), ring(top, radius - 1.0, 8), stone),
    }
  })

  floor = floor_of(station)
  platform = block(ring(floor, radius, 8), 1.2, height_color(station.height))
  house = chalet(Frame { at: floor.raised(1.2) }, hsl(6, 58, 52))
  tower + [Solid { layer: station.height, anchor: foot, marks: platform + house }]
}

fn chalet(site: Frame, roof: Color) -> List<Mark> {
  var marks = block(rectangle(site, 7.6, 5.2), 4.2, plaster)
  for ahead in [-2.3, 0.0, 2.3] {
    marks.append(windows(site, ahead, 5.2, 1.1, hsl(205, 35, 32)))
  }

  for side in [1.0, -1.0] {
    marks.push(
      slanted_face(site, side, [(3.8, -2.6, 4.2), (3.8, 2.6, 4.2), (3.8, 0.0, 6.8)], plaster)
    )
  }

  for side in [1.0, -1.0] {
    marks.push(
      slanted_face(
        site,
        side,
        [(-4.4, -3.2, 3.9), (4.4, -3.2, 3.9), (4.4, 0.0, 7.0), (-4.4, 0.0, 7.0)],
        roof,
      )
    )
  }

  marks
}

// A side of -1 gives the same face on the far side of the house.
fn slanted_face(site: Frame, side: F64, corners: [(F64, F64, F64)], color: Color) -> Mark {
  lit_face(corners.map(((ahead, left, up)) => site.place(ahead * side, left * side, up)), color)
}
