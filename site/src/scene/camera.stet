// Turns solids into SVG paths, as they'd look from some side of the table.
import ../level { Circle }
import ../vector { Vector, toward }
import ./color { Color }
import ./solid { Mark, Solid }

// In degrees. With no turn, north is away from the viewer, and a tilt of 90 looks straight down.
pub data Viewpoint { turn: F64 = -15.0, tilt: F64 = 40.0 }

pub type Camera { center: Vector, right: Vector, away: Vector, up: Vector, pub readonly scale: F64 }

// The table fits in a picture that's 1000 wide and 800 high, with its middle at the origin.
pub fn Camera.new(tabletop: Circle, viewpoint: Viewpoint) -> Camera {
  (turn, tilt) = (viewpoint.turn.to_radians(), viewpoint.tilt.to_radians())
  away = Vector { x: turn.sin(), y: turn.cos() }
  Camera {
    center: tabletop.middle(),
    right: toward(-turn, 1.0),
    away,
    up: (away * tilt.sin()).raised(tilt.cos()),
    scale: min(475.0, 350.0 / tilt.sin()) / F64(tabletop.radius),
  }
}

pub data Pixel { x: F64, y: F64 }

pub fn Camera.project(self, place: Vector) -> Pixel {
  offset = (place - @center) * @scale
  Pixel { x: offset.dot(@right), y: -offset.dot(@up) }
}

pub fn Camera.line(self, places: [Vector]) -> Text { path_through(places.map(it => @project(it))) }
pub fn Camera.outline(self, places: [Vector]) -> Text { @line(places) + "Z" }

fn path_through(pixels: [Pixel]) -> Text {
  "M" + pixels.map(pixel => "{pixel.x.to_fixed(1)} {pixel.y.to_fixed(1)}").join(" ")
}

// A shape is filled unless it has a line's width.
pub data Shape { path: Text, color: Color, width: F64? = none }
pub data Sprite { order: (Int, Bool, F64), shapes: List<Shape> }

// Returns a sprite for each solid, in the order to paint them.
pub fn Camera.sprites(self, solids: [Solid]) -> List<Sprite> {
  solids.map(solid => @sprite(solid)).sorted_by(sprite => sprite.order)
}

fn Camera.sprite(self, solid: Solid) -> Sprite {
  order = (solid.layer, not solid.is_flat, -solid.anchor.dot(@away))
  Sprite { order, shapes: solid.marks.filter_map(mark => @shape(mark)) }
}

fn Camera.shape(self, mark: Mark) -> Shape? {
  match mark {
    :lines(paths, color, width) => Shape {
      path: paths.map(it => @line(it)).join(""),
      color,
      width: width * @scale,
    }
    :face(corners, color) => {
      pixels = corners.map(corner => @project(corner))
      if faces_viewer(pixels) { Shape { path: path_through(pixels) + "Z", color } } else { none }
    }
  }
}

// The screen's y runs downward, so a counterclockwise face has a negative area there.
fn faces_viewer(corners: [Pixel]) -> Bool {
  var area = 0.0
  for i, corner in corners {
    next = corners[(i + 1) % corners.size]
    area += corner.x * next.y - next.x * corner.y
  }

  area < -0.01
}
