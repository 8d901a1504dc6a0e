// Help for a player who's stuck: hints, the search for repairs, and the picture on the lid.
import icons { Icon }
import ../explain { instructions, nothing_found, outcome, verdict }
import ../game
import ../helping
import ../hint { Hint }
import ../keys
import ../repair { Repair }

pub view Workshop() {
  <div class="workshop">
    if helping.hint is some(hint) {
      <Advice hint={hint}/>
    } else {
      <button on.click={helping.get_hint()}><Icon name={icons.lightbulb}/>"Get a hint"</button>
    }
    if helping.shown_repair is some(repair) {
      <Suggestion repair={repair}/>
    } else {
      <button class="primary" on.click={helping.find_repairs()}>
        <Icon name={icons.wrench}/>"Find a repair"
      </button>
      if helping.repairs is not none { <p class="no-repair">{nothing_found(game.railway)}</p> }
      <button aria-pressed={helping.shows_lid} on.click={helping.toggle_lid()}>
        <Icon name={icons.eye}/>"Peek at the lid"
      </button>
    }
  </div>
}

view Advice(hint: Hint) {
  var takes_focus = keys.help_may_take_focus()

  <div class="advice">
    <p>{verdict(hint)}</p>
    if helping.hinted_piece is some(piece) { <p><strong>"Lay a {piece.noun} next."</strong></p> }
    <div class="choices">
      if hint is :go_back(_, _) {
        <button class="primary small" autofocus={@takes_focus} on.click={helping.follow_hint()}>
          "Go back"
        </button>
      } else if helping.hinted_piece is none {
        <button class="primary small" autofocus={@takes_focus} on.click={helping.show_next_piece()}>
          "Show the next piece"
        </button>
      } else {
        // This replaces the button that was just pressed, so its focus isn't a lifted piece's.
        <button class="primary small" autofocus on.click={helping.follow_hint()}>"Lay it"</button>
      }
      <button class="small ghost" on.click={helping.dismiss_hint()}>"Hide"</button>
    </div>
  </div>
}

view Suggestion(repair: Repair) {
  var takes_focus = keys.help_may_take_focus()
  live count = helping.repairs?.size else 0
  live said = instructions(repair.swaps, game.railway.pieces)

  <div class="suggestion">
    <h4>
      if @count == 1 { "A repair" } else { "Repair {helping.repair_index + 1} of {@count}" }
    </h4>
    <ul>
      for i, instruction in @said key i { <li>{instruction}</li> }
    </ul>
    if @said.size > 1 {
      <small>"These are made together. The numbers are those on the table now."</small>
    }
    <p>{outcome(repair.mended)}</p>
    <div class="choices">
      <button id="mend" class="primary small" autofocus={@takes_focus} on.click={helping.mend()}>
        "Mend it"
      </button>
      if @count > 1 {
        <button class="small" on.click={helping.show_next_repair()}>"Another"</button>
      }
      <button class="small ghost" on.click={helping.dismiss_repairs()}>"Hide"</button>
    </div>
  </div>
}
