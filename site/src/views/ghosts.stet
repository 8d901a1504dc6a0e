// Outlines of pieces that aren't on the table, to show what a change would do.
import ../pieces { Piece }
import ../scene/camera { Camera }
import ../scene/track_model { deck, outline }
import ../track { Track, lay_out }

pub type Tone = planned | refused | mended | lid

// Draws the pieces of `row` that `railway` doesn't already have in the same place.
pub view Ghosts(row: [Piece], railway: Track, tone: Tone, camera: Camera) {
  live moved = lay_out(row).filter(laid => not railway.laid.has(laid))

  <g class="ghosts ghosts-{tone.name}">
    for i, laid in @moved key i {
      <path d={camera.outline(outline(laid))}/>
      if laid.piece.kind == :ramp {
        middle = camera.project(laid.along(0.5).at.raised(deck))
        <text x={middle.x} y={middle.y} dy="0.3em">{laid.piece.name}</text>
      }
    }
  </g>
}
