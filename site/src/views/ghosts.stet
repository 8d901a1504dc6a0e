// Outlines of pieces that aren't on the table, to show what a change would do.
import ../laid { Laid }
import ../pieces { Piece }
import ../scene/camera { Camera }
import ../scene/color { height_color }
import ../scene/label { Label }
import ../scene/track_model { deck, outline }
import ../track { Track, lay_out }

pub type Tone = planned | refused | mended | hinted | lid

// The pieces to outline, from the lowest to the highest, with a word for each ramp.
pub data Plan { key tone: Tone, laid: List<Laid>, words: List<Label> }

// Takes the pieces of `row` that `railway` doesn't already have in the same place.
pub fn Plan.new(tone: Tone, row: [Piece], railway: Track, camera: Camera) -> Plan {
  moved = lay_out(row).filter(laid => not railway.laid.has(laid))
  words = moved.filter(laid => laid.piece.kind == :ramp).map(ramp => {
    Label { text: ramp.piece.name, at: camera.project(ramp.along(0.5).at.raised(deck)), size: 14.0 }
  })

  Plan { tone, laid: moved.sorted_by(laid => (laid.high(), laid.low())), words }
}

pub view Ghosts(plan: Plan, camera: Camera) {
  <g class="ghosts ghosts-{plan.tone.name}">
    for i, laid in plan.laid key i {
      edge = camera.outline(outline(laid))
      if plan.tone == :lid {
        <path d={edge} fill="{height_color(laid.high()).css()}"/>
      } else {
        <path d={edge}/>
      }
    }
    for i, word in plan.words key i {
      <text x={word.at.x} y={word.at.y} dy="0.3em" font-size={word.size}>{word.text}</text>
    }
  </g>
}
