// What a player gets for finishing: the train's controls, and the way to the next box.
import icons { Icon }
import ../game
import ../levels
import ../ride { Route }
import ../train
import ../whistle

pub view Ticket(route: Route) {
  live next_box = levels.next_unfinished(game.railway.level, game.finished_boxes)

  <h3>"All aboard!"</h3>
  <p>"All {game.railway.pieces.size} pieces are down, and the ends meet exactly."</p>
  <p class="departures" aria-live="off">{train.ride.announcement(route)}</p>
  <div class="controls">
    <button on.click={train.toggle_pause()}>
      if train.is_paused {
        <Icon name={icons.play}/> "Run"
      } else {
        <Icon name={icons.pause}/> "Pause"
      }
    </button>
    <button on.click={whistle.blow()}><Icon name={icons.volume_2}/>"Whistle"</button>
  </div>
  if @next_box is some(level) {
    <button class="primary" on.click={game.open_box(level)}>
      "Next: {level.name}"<Icon name={icons.arrow_right}/>
    </button>
  } else {
    <p><strong>"You've closed every railway on the mountain."</strong></p>
  }
}
