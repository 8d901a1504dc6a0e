// The track as a row of pieces, to pick from or to put in another order.
import extra/sortable
import ../editing
import ../game
import ../helping
import ../lift { Row }
import ../scene/color { height_color }
import ./piece_icon { PieceIcon }

pub view Strip() {
  <section class="strip" aria-label="The line">
    <div class="caption">
      if editing.selected is some(at) {
        <Selection at={at}/>
      } else {
        <p>"Your line, from the flag. Pick a piece to swap it, or drag it to a new place."</p>
      }
    </div>
    <Pieces key={lift.round.number}/>
    <p class="sr-only" aria-live="assertive">{lift.round.announcement}</p>
  </section>
}

view Pieces() {
  live board = sortable.board(
    [lift.rows],
    row => row.id,
    row => row.name(),
    flow: :across,
    on.move: lift.make_move(value),
  )

  task follow_lift {
    restart on @board.holding is none

    if @board.holding is none {
      lift.release()
    } else {
      lift.hold(if @board.is_pressed { :drag } else { :handle })
    }
  }

  // On another track, the row that's held would be another piece. So would one that's only pressed.
  task call_off_lift {
    restart on game.railway

    if @board.holding is not none {
      lift.put_back(:changed_while_lifted)
    } else if @board.is_pressed {
      lift.put_back(:changed_while_pressed)
    }
  }

  // The handle that had the focus went with the last round's board.
  task restore_focus {
    if lift.round.handle_to_focus is some(at) { Window.focus_match(".sortable-handle", at) }
  }

  <sortable.Column board={@board} index={0} label="Pieces">
    view row(piece) { <PieceButton row={piece}/> }
  </sortable.Column>
}

view PieceButton(row: Row) {
  <button
    id="piece-{row.at + 1}"
    class="plain laid-piece"
    class.astray={helping.is_astray(row.at)}
    aria-label={row.name()}
    aria-description={
      if helping.is_astray(row.at) { some("Crossed out by the hint") } else { none }
    }
    aria-pressed={editing.selected == row.at}
    style.background-color="{height_color(row.laid.high()).css()}"
    on.click={editing.toggle_selection(row.at)}
  >
    <PieceIcon piece={row.laid.piece}/>
    "{row.at + 1}"
  </button>
}

view Selection(at: Size) {
  <p>"The next piece from the box goes"</p>
  <div class="segmented">
    <button
      class="small"
      aria-pressed={editing.cursor == :instead_of(at)}
      on.click={editing.move_cursor(:instead_of(at))}
    >
      "instead of {at + 1}"
    </button>
    <button
      class="small"
      aria-pressed={editing.cursor == :before(at)}
      on.click={editing.move_cursor(:before(at))}
    >
      "before {at + 1}"
    </button>
    <button class="small" on.click={editing.move_cursor(:at_end)}>"at the end"</button>
  </div>
  <button class="small" on.click={editing.take_back()}>"Take out {at + 1}"</button>
}
