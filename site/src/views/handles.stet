// Lets a player pick a piece on the table. The strip does the same for the keyboard.
import ../editing
import ../game
import ../helping
import ../laid { Laid }
import ../scene/camera { Camera }
import ../scene/label { Area }
import ../scene/track_model { deck, outline }

const number_radius = 11.0

// Messages name pieces by number, so the numbers show whenever a message does.
pub live shows_numbers = editing.selected is not none
  or editing.refusal is not none
  or helping.shown_repair is not none
  or helping.hint is some(:go_back(_, _))

pub fn number_area(piece: Laid, camera: Camera) -> Area {
  middle = camera.project(piece.along(0.5).at.raised(deck))
  Area { middle, width: 2.0 * number_radius, height: 2.0 * number_radius }
}

// It runs from corner to corner, so that it shows on both sides of the piece's number.
fn cross(piece: Laid, camera: Camera) -> Text {
  (near, far) = (piece.along(0.05), piece.along(0.95))
  [3.0, -3.0]
    .map(side => camera.line([near.place(0.0, side, deck), far.place(0.0, -side, deck)]))
    .join("")
}

pub view Handles(camera: Camera) {
  live laid = game.railway.laid

  // Where two pieces overlap, a click should find the upper one.
  live from_lowest = @laid.sorted_indexes((a, b) => a.high() < b.high())

  for at in @from_lowest {
    piece = @laid.get(at) else continue
    middle = number_area(piece, camera).middle
    <g
      id="handle-{at + 1}"
      class="handle"
      role="presentation"
      class.selected={editing.selected == at}
      class.astray={helping.is_astray(at)}
      on.click={editing.toggle_selection(at)}
    >
      <path d={camera.outline(outline(piece))}/>
      if helping.is_astray(at) { <path class="cross" d={cross(piece, camera)}/> }
      if @shows_numbers {
        <circle cx={middle.x} cy={middle.y} r={number_radius}/>
        <text x={middle.x} y={middle.y} dy="0.36em">"{at + 1}"</text>
      }
    </g>
  }
}
