// The table, with its lakes, peaks and trees.
import math { pi }
import random
import ../centerline { step }
import ../level { Circle, Level, station_reach }
import ../track { Track }
import ../vector { Vector, toward }
import ./color { Color, hsl }
import ./solid { Mark, Solid, block, cone, lit_face, ring }
import ./station_model

const snow = hsl(205, 45, 99)

pub fn solids(track: Track) -> List<Solid> {
  level = track.level

  // Trees are only decoration, so they make way for the track.
  trees = forest(level).filter(site => not track.laid.any(laid => site.touches(laid)))
  [ground(level)]
    + level.peaks.flat_map(peak)
    + trees.flat_map(tree)
    + level.stations.flat_map(station_model.solids)
}

fn ground(level: Level) -> Solid {
  (middle, radius) = (level.tabletop.middle(), F64(level.tabletop.radius))
  thickness = radius * 0.07
  var marks = block(ring(middle.raised(-thickness), radius * 1.03, 64), thickness, hsl(29, 46, 56))
  marks.push(:face(ring(middle, radius, 64), hsl(92, 36, 59)))
  for lake in level.lakes {
    for (share, color) in [
      (1.0, hsl(55, 42, 76)), (0.9, hsl(188, 56, 66)), (0.62, hsl(195, 60, 59)),
    ] {
      marks.push(
        :face(ring(lake.middle(), F64(lake.radius) * share, 11, twist: share * 2.0), color)
      )
    }
  }

  Solid { layer: -2, anchor: middle, marks }
}

// A peak is a stack of rough rings that narrow toward the top, each joined to the next by
// triangles.
fn peak(foot: Circle) -> List<Solid> {
  var chance = random.new(foot.x * 1000 + foot.y)
  layers = foot.radius / 3
  rings = List.filled_by(layers + 1, layer => {
    middle = foot.middle().raised(F64(layer) * step)
    radius = F64(foot.radius) * (1.0 - F64(layer) / F64(layers)) + 0.05
    ring(Vector {}, radius, 7, twist: F64(layer) * pi / 7.0)
      .map(corner => middle + corner * (0.84 + 0.2 * chance.float()))
  })

  List.filled_by(layers, layer => {
    marks = facets(
      rings[layer],
      rings[layer + 1],
      slope_color(layer, layers),
      slope_color(layer + 1, layers),
    )
    Solid { layer, anchor: foot.middle(), marks }
  })
}

fn slope_color(layer: Int, layers: Int) -> Color {
  if layer >= layers * 3 / 5 + 1 {
    snow
  } else if layer == 0 {
    hsl(100, 26, 54)
  } else {
    hsl(222, 13, 62)
  }
}

fn facets(below: [Vector], above: [Vector], lower: Color, upper: Color) -> List<Mark> {
  var marks = List<Mark>()
  for i in 0..below.size {
    next = (i + 1) % below.size
    marks.push(lit_face([below[i], below[next], above[i]], lower))
    marks.push(lit_face([below[next], above[next], above[i]], upper))
  }

  marks
}

// The same table always grows the same trees, mostly toward its edge.
fn forest(level: Level) -> List<Circle> {
  yards = level.stations.map(station => Circle { ..station.platform(), radius: station_reach - 4 })
  var taken = level.peaks + level.lakes + yards
  var chance = random.new(level.tabletop.radius), trees = List<Circle>()
  for _ in 0..level.tabletop.radius * 2 / 3 {
    distance = F64(level.tabletop.radius - 6) * chance.float().pow(0.22)
    place = level.tabletop.middle() + toward(chance.float() * 2.0 * pi, distance)
    site = Circle {
      x: place.x.to_int_clamped(),
      y: place.y.to_int_clamped(),
      radius: 3 + chance.below(2),
    }

    if taken.all(other => place.distance(other.middle()) > F64(other.radius + site.radius)) {
      taken.push(site)
      trees.push(site)
    }
  }

  trees
}

fn tree(site: Circle) -> List<Solid> {
  (foot, size) = (site.middle(), F64(site.radius))
  needles = hsl(135 + (site.x + site.y).floor_mod(4) * 9, 36, 38)
  var marks: List<Mark> = [:lines([[foot, foot.raised(size)]], hsl(24, 35, 32), 0.9)]
  for (width, from, to) in [(0.9, 0.5, 2.2), (0.64, 1.4, 3.0)] {
    marks.append(
      cone(
        ring(foot.raised(size * from), size * width, 5, twist: F64(site.x)),
        foot.raised(size * to),
        needles,
      )
    )
  }

  shadow = Mark.face(ring(foot + Vector { x: 1.2, y: 0.4 }, size * 0.9, 9), hsl(98, 32, 51))
  [Solid { layer: -1, anchor: foot, marks: [shadow] }, Solid { layer: 0, anchor: foot, marks }]
}
