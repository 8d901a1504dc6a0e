// Lets a player pick a piece on the table. The strip does the same for the keyboard.
import ../game
import ../scene/camera { Camera }
import ../scene/track_model { deck, outline }

pub view Handles(camera: Camera) {
  live laid = game.railway.laid

  // Where two pieces overlap, a click should find the upper one.
  live from_lowest = @laid.sorted_indexes((a, b) => a.high() < b.high())

  // Messages name pieces by number, so the numbers show whenever a message does.
  live shows_numbers =
    game.selected is not none or game.refusal is not none or game.shown_repair is not none

  for at in @from_lowest {
    piece = @laid.get(at) else continue
    middle = camera.project(piece.along(0.5).at.raised(deck))
    <g
      id="handle-{at + 1}"
      class="handle"
      role="presentation"
      class.selected={game.selected == at}
      on.click={game.toggle_selection(at)}
    >
      <path d={camera.outline(outline(piece))}/>
      if @shows_numbers {
        <circle cx={middle.x} cy={middle.y} r="11"/>
        <text x={middle.x} y={middle.y} dy="0.36em">"{at + 1}"</text>
      }
    </g>
  }
}
