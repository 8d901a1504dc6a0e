// Help for a player who's stuck: the search for repairs, and the picture on the lid.
import icons { Icon }
import ../explain { outcome }
import ../game
import ../repair { Repair }
import ../swap { instructions }

pub view Workshop() {
  <div class="workshop">
    if game.shown_repair is some(repair) {
      <Suggestion repair={repair}/>
    } else {
      <button class="primary" on.click={game.find_repairs()}>
        <Icon name={icons.wrench}/>"Find a repair"
      </button>
      if game.repairs is not none { <p class="no-repair">{nothing_found()}</p> }
      <button aria-pressed={game.shows_lid} on.click={game.toggle_lid()}>
        <Icon name={icons.eye}/>"Peek at the lid"
      </button>
    }
  </div>
}

fn nothing_found() -> Str {
  if game.railway.is_closed() {
    return "No swap of up to three pieces gets this circuit nearer to finished."
  }

  "No swap of up to three pieces closes this gap. Get nearer to the flag, or try another route."
}

view Suggestion(repair: Repair) {
  live count = game.repairs?.size else 0
  live lines = instructions(repair.swaps, game.railway.pieces)

  <div class="suggestion">
    <h4>
      if @count == 1 { "A repair" } else { "Repair {game.repair_index + 1} of {@count}" }
    </h4>
    <ul>
      for i, line in @lines key i { <li>{line}</li> }
    </ul>
    if @lines.size > 1 {
      <small>"These are made together. The numbers are those on the table now."</small>
    }
    <p>{outcome(repair.mended)}</p>
    <div class="choices">
      <button class="primary small" autofocus on.click={game.mend()}>"Mend it"</button>
      if @count > 1 {
        <button class="small" on.click={game.show_next_repair()}>"Another"</button>
      }
      <button class="small ghost" on.click={game.dismiss_repairs()}>"Hide"</button>
    </div>
  </div>
}
