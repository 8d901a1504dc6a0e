// The row of boxes to choose from.
import ../game
import ../levels

pub view Shelf() {
  <nav class="shelf" aria-label="Boxes">
    for i, level in levels.all {
      is_done = game.finished_boxes.has(level.id)
      <button
        class="plain"
        class.done={is_done}
        aria-label="Box {i + 1}: {level.name}{if is_done { ", finished" } else { "" }}"
        aria-pressed={level.id == game.railway.level.id}
        data-tip={level.name}
        on.click={game.open_box(level)}
      >
        "{i + 1}"
      </button>
    }
  </nav>
}
