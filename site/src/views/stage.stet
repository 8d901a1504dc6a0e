// The table, and the controls for looking at it.
import extra/zoomable { Zoomable }
import ../explain { explain }
import ../game
import ../scene/camera { Camera, Viewpoint }
import ./diorama { Diorama }
import ./ghosts { Ghosts }
import ./handles { Handles }
import ./markers { Compass, GapMarker, StationSign }

var turn = -15.0
var is_from_above = false

live viewpoint = if @is_from_above {
  Viewpoint { turn: @turn, tilt: 90.0 }
} else {
  Viewpoint { turn: @turn }
}

live camera = Camera(game.railway.level.tabletop, @viewpoint)

pub view Stage() {
  <section class="stage" aria-label="The table">
    <svg class="range" viewBox="0 0 100 40" preserveAspectRatio="none" aria-hidden="true">
      <path d="M0 15L9 8L15 12L25 3L35 12L43 8L54 15L66 6L73 10L84 1L93 9L100 6V40H0Z"/>
      <path d="M0 18L7 14L19 21L33 15L50 22L70 16L80 19L92 13L100 17V40H0Z"/>
    </svg>
    <div class="window">
      <Zoomable key={game.railway.level.id} label="The railway" fills most={4.0}>
        <svg
          class="scene"
          viewBox="-500 -420 1000 800"
          role="img"
          aria-label="A model of the railway"
        >
          <Diorama track={game.railway} camera={@camera}/>
          <Plans/>
          <Handles camera={@camera}/>
          <Markers/>
        </svg>
      </Zoomable>
    </div>
    <div class="viewpoint">
      <label>"Turn" <input type="range" min="-180" max="180" step="5" value={edit @turn}/></label>
      <label>
        <input type="checkbox" role="switch" checked={edit @is_from_above}/>"From above"
      </label>
    </div>
    <div class="refusal" role="alert">
      if game.refusal is some(refusal) { <p>{explain(refusal.change, refusal.fault)}</p> }
    </div>
  </section>
}

view Plans() {
  if game.shows_lid and not game.railway.is_finished() {
    <Ghosts row={game.railway.level.lid} railway={game.railway} tone={:lid} camera={@camera}/>
  }
  if game.shown_repair is some(repair) {
    <Ghosts row={repair.mended.pieces} railway={game.railway} tone={:mended} camera={@camera}/>
  }
  if game.considered is some(piece) and game.can_supply(piece) {
    <Ghosts row={game.row_with(piece)} railway={game.railway} tone={:planned} camera={@camera}/>
  }
  if game.refusal is some(refusal) {
    refused = refusal.change.made_to(game.railway.pieces)
    <Ghosts row={refused} railway={game.railway} tone={:refused} camera={@camera}/>
  }
}

view Markers() {
  <Compass turn={@turn}/>
  for station in game.railway.level.stations {
    <StationSign station={station} railway={game.railway} camera={@camera}/>
  }
  if not game.railway.is_closed() { <GapMarker end={game.railway.end} camera={@camera}/> }
}
