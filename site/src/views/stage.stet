// The table, and the controls for looking at it.
import extra/zoomable { Zoomable }
import ../editing
import ../explain { explain }
import ../game
import ../helping
import ../scene/camera { Camera, Viewpoint }
import ../scene/label { Area }
import ./diorama { Diorama }
import ./ghosts { Ghosts, Plan }
import ./handles { Handles, number_area }
import ./markers { Compass, GapMarker, StationSign, gap_figure, station_name }

var turn = -15.0
var is_from_above = false

live viewpoint = if @is_from_above {
  Viewpoint { turn: @turn, tilt: 90.0 }
} else {
  Viewpoint { turn: @turn }
}

live camera = Camera(game.railway.level.tabletop, @viewpoint)

var sign_size = sign_size_now()

// On a phone the whole picture shrinks, so its signs are larger.
fn sign_size_now() -> F64 {
  if Window.matches_media("(max-width: 40rem)") { 30.0 } else { 21.0 }
}

task follow_window {
  loop {
    await Window.wait_for(["resize"])
    @sign_size = sign_size_now()
  }
}

// Names and numbers stay put. The gap's figure makes way for them, and the ramps' words for all
// three.
live fixed = names_and_numbers()
live figure = gap_figure(game.railway.end, @camera, @sign_size).map(it => it.clear_of(@fixed))
live plans = with_clear_words(plans_to_show())

fn names_and_numbers() -> List<Area> {
  railway = game.railway
  names = railway.level.stations.map(it => station_name(it, railway, @camera, @sign_size).area())
  if handles.shows_numbers {
    names + railway.laid.map(it => number_area(it, @camera))
  } else {
    names
  }
}

fn plans_to_show() -> List<Plan> {
  railway = game.railway
  var shown = List<Plan>()
  if helping.shows_lid { shown.push(Plan(:lid, railway.level.lid, railway, @camera)) }

  if helping.shown_repair is some(repair) {
    shown.push(Plan(:mended, repair.mended.pieces, railway, @camera))
  }

  if helping.hinted_piece is some(piece) {
    shown.push(Plan(:hinted, railway.pieces + [piece], railway, @camera))
  }

  if editing.considered is some(piece) and editing.can_supply(piece) {
    shown.push(Plan(:planned, editing.row_with(piece), railway, @camera))
  }

  if editing.refusal is some(refusal) {
    shown.push(Plan(:refused, refusal.change.made_to(railway.pieces), railway, @camera))
  }

  shown
}

fn with_clear_words(take shown: List<Plan>) -> List<Plan> {
  var taken = copy @fixed
  if @figure is some(figure) { taken.push(figure.area()) }
  for edit plan in shown {
    for edit word in plan.words {
      word = word.clear_of(taken)
      taken.push(word.area())
    }
  }

  shown
}

pub view Stage() {
  <section class="stage" aria-label="The table">
    <svg class="range" viewBox="0 0 100 40" preserveAspectRatio="none" aria-hidden="true">
      <path d="M0 15L9 8L15 12L25 3L35 12L43 8L54 15L66 6L73 10L84 1L93 9L100 6V40H0Z"/>
      <path d="M0 18L7 14L19 21L33 15L50 22L70 16L80 19L92 13L100 17V40H0Z"/>
    </svg>
    <div class="window">
      <Zoomable key={game.railway.level.id} label="The railway" fills most={4.0}>
        <svg
          class="scene"
          viewBox="-500 -420 1000 800"
          role="img"
          aria-label="A model of the railway"
        >
          <Diorama track={game.railway} camera={@camera}/>
          for plan in @plans { <Ghosts plan={plan} camera={@camera}/> }
          <Handles camera={@camera}/>
          <Markers/>
        </svg>
      </Zoomable>
    </div>
    <div class="viewpoint">
      <label>"Turn" <input type="range" min="-180" max="180" step="5" value={edit @turn}/></label>
      <label>
        <input type="checkbox" role="switch" checked={edit @is_from_above}/>"From above"
      </label>
    </div>
  </section>
  <div class="refusal" role="alert">
    if editing.refusal is some(refusal) { <p>{explain(refusal.change, refusal.fault)}</p> }
  </div>
}

view Markers() {
  <Compass turn={@turn}/>
  for station in game.railway.level.stations {
    <StationSign station={station} railway={game.railway} camera={@camera} size={@sign_size}/>
  }
  if not game.railway.is_closed() {
    <GapMarker end={game.railway.end} figure={@figure} camera={@camera}/>
  }
}
