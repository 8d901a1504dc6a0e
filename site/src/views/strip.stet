// The track as a row of pieces, to pick from or to put in another order.
import extra/sortable
import ../game
import ../laid { Laid }
import ../scene/solid { height_color }
import ./piece_icon { PieceIcon }

data Link { round: Int, id: Int, at: Size, laid: Laid }

// Pieces have no identity of their own, but a row needs one to keep the focus when it's moved. A
// row's id starts as its position, and this list has the first few in their order since.
var moved_ids: List<Int> = []

// In a new round, every row counts as a new one, so the board lets go of the one that it held.
var round = 0

live links = List.filled_by(game.railway.laid.size, at => {
  Link { round: @round, id: @moved_ids.get(at) else at, at, laid: game.railway.laid[at] }
})

live board = sortable.board(
  [@links],
  link => link.identity(),
  link => link.name(),
  flow: :across,
  on.move: reorder(value),
)

pub live is_lifting = @board.holding is not none

// On another track, the row that's held would be another piece. So would one that's only pressed.
task call_off_lift {
  restart on game.railway

  if @is_lifting or @board.is_pressed { @round += 1 }
}

fn Link.identity(self) -> (Int, Int) { (@round, @id) }
fn Link.name(self) -> Text { "Piece {@at + 1}, {@laid.piece.noun}" }

fn reorder(move: sortable.Move<(Int, Int)>) {
  if game.catch_up() { return }
  var moved = copy @links
  move.apply(edit moved, link => link.identity())
  game.attempt(:move(move.from.index, move.to.index))
  if game.refusal is none {
    @moved_ids.replace_range(0, min(moved.size, @moved_ids.size), moved.map(link => link.id))
  }
}

pub view Strip() {
  <section class="strip" aria-label="The line">
    <div class="caption">
      if game.selected is some(at) {
        <Selection at={at}/>
      } else {
        <p>"Your line, from the flag. Pick a piece to swap it, or drag it to a new place."</p>
      }
    </div>
    <sortable.Column board={@board} index={0} label="Pieces">
      view row(link) { <LinkButton link={link}/> }
    </sortable.Column>
  </section>
}

view LinkButton(link: Link) {
  color = height_color(link.laid.high())

  <button
    id="piece-{link.at + 1}"
    class="plain link-piece"
    class.astray={game.is_astray(link.at)}
    aria-label={link.name()}
    aria-description={if game.is_astray(link.at) { some("Crossed out by the hint") } else { none }}
    aria-pressed={game.selected == link.at}
    style.background-color="hsl({color.hue} {color.saturation}% {color.lightness}%)"
    on.click={game.toggle_selection(link.at)}
  >
    <PieceIcon piece={link.laid.piece}/>
    "{link.at + 1}"
  </button>
}

view Selection(at: Size) {
  <p>"The next piece from the box goes"</p>
  <div class="segmented">
    <button
      class="small"
      aria-pressed={game.cursor == :instead_of(at)}
      on.click={game.move_cursor(:instead_of(at))}
    >
      "instead of {at + 1}"
    </button>
    <button
      class="small"
      aria-pressed={game.cursor == :before(at)}
      on.click={game.move_cursor(:before(at))}
    >
      "before {at + 1}"
    </button>
    <button class="small" on.click={game.move_cursor(:at_end)}>"at the end"</button>
  </div>
  <button class="small" on.click={game.take_back()}>"Take out {at + 1}"</button>
}
