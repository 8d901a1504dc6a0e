// The wooden track, the piers that hold it up, and the flag at its start.
import ../centerline { Frame, frame_of, step }
import ../laid { Laid }
import ../pose { start }
import ../track { Track }
import ../vector { Vector }
import ./color { Color, height_color, hsl }
import ./solid { Mark, Solid, rectangle, walls }

// How far the rails are above the height that a piece stands at.
pub const deck = 1.2

const half_width = 3.0
const iron = hsl(220, 14, 26)

pub fn solids(track: Track) -> List<Solid> {
  var all: List<Solid> = [flag()]
  for laid in track.laid {
    // Each half of a ramp belongs to the layer that its own end is in.
    all.push(half(laid, 0.0, laid.from.height))
    all.push(half(laid, 0.5, laid.to.height))
    if laid.high() > 0 { all.push(shadow(laid)) }
    if not track.laid.any(other => runs_under_joint(other, laid)) { all.append(pier(laid)) }
  }

  all
}

// The edge of a piece's top, counterclockwise.
pub fn outline(laid: Laid) -> List<Vector> { edge(frames(laid, 0.0, 1.0, 6), deck) }

// Cuts a stretch of a piece into equal parts, and returns the frames at their ends.
fn frames(laid: Laid, from: F64, to: F64, parts: Size) -> List<Frame> {
  List.filled_by(parts + 1, i => laid.along(from + (to - from) * F64(i) / F64(parts)))
}

fn edge(line: [Frame], up: F64) -> List<Vector> {
  beside(line, -half_width, up) + beside(line, half_width, up).reversed()
}

fn beside(line: [Frame], left: F64, up: F64) -> List<Vector> {
  line.map(frame => frame.place(0.0, left, up))
}

fn crossbars(line: [Frame], reach: F64) -> List<List<Vector>> {
  line.map(frame => [frame.place(0.0, -reach, deck), frame.place(0.0, reach, deck)].list())
}

fn half(laid: Laid, from: F64, layer: Int) -> Solid {
  wood = height_color(layer)
  line = frames(laid, from, from + 0.5, if laid.piece.kind == :curve { 3 } else { 1 })
  sleepers = frames(laid, from + 0.125, from + 0.375, 1)
  joint = laid.along(from * 2.0)

  var marks = walls(edge(line, 0.0), edge(line, deck), wood)

  // There's no wall where the two halves meet.
  marks.remove(if from == 0.0 { line.size - 1 } else { marks.size - 1 })
  marks.push(:face(edge(line, deck), wood))
  marks.push(:lines(crossbars(sleepers, 2.3), Color { ..wood, saturation: 45, lightness: 52 }, 0.7))
  marks.push(:lines(crossbars([joint], half_width), hsl(0, 0, 100), 0.45))
  marks.push(:lines([beside(line, -1.6, deck), beside(line, 1.6, deck)], iron, 0.35))
  if laid.piece.kind == :ramp {
    marks.push(
      :lines(
        [beside(line, 0.0, deck)] + crossbars(frames(laid, from, from + 0.5, 8), 0.9),
        iron,
        0.55,
      )
    )
  }

  Solid { layer, is_flat: true, anchor: laid.along(from + 0.25).at, marks }
}

// A shadow falls straight down, to show what a high piece is above.
fn shadow(laid: Laid) -> Solid {
  corners = outline(laid).map(corner => Vector { ..corner, z: 0.0 })
  Solid { layer: -1, anchor: corners[0], marks: [:face(corners, hsl(98, 32, 51))] }
}

// A bridge has no pier where that would stand on the line below.
fn runs_under_joint(other: Laid, laid: Laid) -> Bool {
  other.high() < laid.from.height and other.comes_within(60, laid.spots[0])
}

fn pier(laid: Laid) -> List<Solid> {
  joint = frame_of(laid.from)
  foot = Frame { ..joint, at: Vector { ..joint.at, z: 0.0 } }
  List.filled_by(laid.from.height, layer => {
    bottom = rectangle(foot, 2.2, 4.4, up: F64(layer) * step)
    top = rectangle(foot, 1.6, 3.6, up: F64(layer + 1) * step)
    Solid { layer, anchor: foot.at, marks: walls(bottom, top, hsl(36, 30, 88)) }
  })
}

fn flag() -> Solid {
  joint = frame_of(start)
  (foot, top) = (joint.place(0.0, 4.2), joint.place(0.0, 4.2, 13.0))
  cloth = [top, top.raised(-4.0), joint.place(-6.0, 5.5, 11.0)]
  red = hsl(4, 78, 56)
  marks: List<Mark> = [
    :lines([[foot, top]], iron, 0.5),
    :face(cloth, red),
    :face(cloth.reversed(), red),
  ]
  Solid { layer: 0, anchor: foot, marks }
}
