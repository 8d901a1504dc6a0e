// The track as a row of pieces, to pick from or to put in another order.
import extra/sortable
import ../editing
import ../explain { explain }
import ../game
import ../helping
import ../laid { Laid }
import ../scene/color { height_color }
import ./piece_icon { PieceIcon }

data Link { id: Int, at: Size, laid: Laid }

// Pieces have no identity of their own, but a row needs one to keep the focus when it's moved. A
// row's id starts as its position, and this list has the first few in their order since.
var moved_ids: List<Int> = []

live links = List.filled_by(game.railway.laid.size, at => {
  Link { id: @moved_ids.get(at) else at, at, laid: game.railway.laid[at] }
})

pub var is_lifting = false
var is_dragged = false

// A board announces every drop as made, and can't be told otherwise. So a move that isn't made
// starts a new round, with a new board, and the strip announces it instead.
var round = 0
var news = ""

// After a refusal, the new board gives the focus back to the handle that lifted the piece.
var handle_to_focus: Size? = none

const called_off = "The track changed, so the move was called off."

fn Link.name(self) -> Text { "Piece {@at + 1}, {@laid.piece.noun}" }

fn end_round(why: Str, focus: Size? = none) {
  @round += 1
  @news = why
  @handle_to_focus = focus
}

fn reorder(move: sortable.Move<Int>) {
  if game.check_other_tabs() == :new_track {
    end_round(called_off)
    return
  }

  from = move.from.index
  var moved = copy @links
  move.apply(edit moved, link => link.id)
  editing.attempt(:move(from, move.to.index))
  if editing.refusal is some(refusal) {
    reason = explain(refusal.change, refusal.fault)
    focus = if @is_dragged { none } else { some(from) }
    end_round(
      "{reason} {@links[from].name()} is back at {from + 1} of {@links.size}.",
      focus: focus,
    )
  } else {
    @moved_ids.replace_range(0, min(moved.size, @moved_ids.size), moved.map(link => link.id))
  }
}

pub view Strip() {
  <section class="strip" aria-label="The line">
    <div class="caption">
      if editing.selected is some(at) {
        <Selection at={at}/>
      } else {
        <p>"Your line, from the flag. Pick a piece to swap it, or drag it to a new place."</p>
      }
    </div>
    <Pieces key={@round}/>
    <p class="sr-only" aria-live="assertive">{@news}</p>
  </section>
}

view Pieces() {
  live board = sortable.board(
    [@links],
    link => link.id,
    link => link.name(),
    flow: :across,
    on.move: reorder(value),
  )

  task follow_lift {
    restart on @board.holding is none

    @is_lifting = @board.holding is not none
    if not @is_lifting { return }
    @is_dragged = @board.is_pressed
    @news = ""
  }

  // On another track, the row that's held would be another piece. So would one that's only pressed.
  task call_off_lift {
    restart on game.railway

    if @board.holding is not none {
      end_round(called_off)
    } else if @board.is_pressed {
      end_round("")
    }
  }

  task restore_focus {
    if @handle_to_focus is some(at) { Window.focus_match(".sortable-handle", at) }
  }

  <sortable.Column board={@board} index={0} label="Pieces">
    view row(link) { <LinkButton link={link}/> }
  </sortable.Column>
}

view LinkButton(link: Link) {
  <button
    id="piece-{link.at + 1}"
    class="plain link-piece"
    class.astray={helping.is_astray(link.at)}
    aria-label={link.name()}
    aria-description={
      if helping.is_astray(link.at) { some("Crossed out by the hint") } else { none }
    }
    aria-pressed={editing.selected == link.at}
    style.background-color="{height_color(link.laid.high()).css()}"
    on.click={editing.toggle_selection(link.at)}
  >
    <PieceIcon piece={link.laid.piece}/>
    "{link.at + 1}"
  </button>
}

view Selection(at: Size) {
  <p>"The next piece from the box goes"</p>
  <div class="segmented">
    <button
      class="small"
      aria-pressed={editing.cursor == :instead_of(at)}
      on.click={editing.move_cursor(:instead_of(at))}
    >
      "instead of {at + 1}"
    </button>
    <button
      class="small"
      aria-pressed={editing.cursor == :before(at)}
      on.click={editing.move_cursor(:before(at))}
    >
      "before {at + 1}"
    </button>
    <button class="small" on.click={editing.move_cursor(:at_end)}>"at the end"</button>
  </div>
  <button class="small" on.click={editing.take_back()}>"Take out {at + 1}"</button>
}
