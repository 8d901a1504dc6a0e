// The row of boxes to choose from.
import icons { Icon }
import ../game
import ../levels

table standing(is_done: Bool, has_star: Bool) -> Str {
  _     | true  => ", finished unaided"
  true  | false => ", finished"
  false | false => ""
}

pub view Shelf() {
  <nav class="shelf" aria-label="Boxes">
    for i, level in levels.all {
      has_star = game.starred_boxes.has(level.id)
      is_done = has_star or game.finished_boxes.has(level.id)
      <button
        class="plain"
        class.done={is_done}
        aria-label="Box {i + 1}: {level.name}{standing(is_done, has_star)}"
        aria-pressed={level.id == game.railway.level.id}
        data-tip={level.name}
        on.click={game.open_box(level)}
      >
        "{i + 1}"
        if has_star { <span class="star"><Icon name={icons.star}/></span> }
      </button>
    }
  </nav>
}
