// The box of pieces, with a button for each way to lay one.
import icons { Icon }
import ../editing
import ../game
import ../pieces { Kind, Piece }
import ../questions
import ./piece_icon { PieceIcon }

pub table label(piece: Piece) -> Str {
  :left     => "Left"
  :right    => "Right"
  :straight => "Straight"
  :short    => "Short"
  :up       => "Up"
  :down     => "Down"
}

table heading(kind: Kind) -> Str {
  :curve    => "Curves"
  :straight => "20 cm"
  :short    => "10 cm"
  :ramp     => "Cog ramps"
}

pub view Tray() {
  <section class="tray" aria-label="The box">
    <div class="box">
      for kind in Kind.all { <Compartment kind={kind}/> }
    </div>
    <div class="tools">
      <button disabled={game.railway.pieces.is_empty()} on.click={editing.take_back()}>
        <Icon name={icons.delete}/>"Take back"
      </button>
      <button
        disabled={game.shows_opening() and not game.is_helped}
        on.click={questions.ask_to_start_over()}
      >
        <Icon name={icons.package_open}/>"Start over"
      </button>
      <button disabled={not game.history.can_undo()} on.click={game.undo_change()}>
        <Icon name={icons.undo_2}/>"Undo"
      </button>
      <button disabled={not game.history.can_redo()} on.click={game.redo_change()}>
        <Icon name={icons.redo_2}/>"Redo"
      </button>
    </div>
  </section>
}

view Compartment(kind: Kind) {
  live spare = game.railway.spare(kind)

  <div class="compartment holds-{kind.name}" class.used-up={@spare == 0}>
    <h3>"{heading(kind)} " <span class="spare">"×{@spare}"</span></h3>
    for piece in Piece.all.filter(it => it.kind == kind) {
      // The outline follows Tab and not the focus, which a tap would leave on the button.
      <button
        class="plain piece"
        aria-label={label(piece)}
        disabled={not editing.can_supply(piece)}
        on.click={editing.lay(piece)}
        on.pointerenter={if not event.touch { editing.consider(piece) }}
        on.pointerleave={editing.stop_considering(piece)}
        on.keyup={if event.key == "Tab" { editing.consider(piece) }}
        on.blur={editing.stop_considering(piece)}
      >
        <PieceIcon piece={piece}/>
        <span>{label(piece)}</span>
      </button>
    }
  </div>
}
