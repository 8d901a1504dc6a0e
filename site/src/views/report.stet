// What's left to do: the gap's gauges, and the goals of the box.
import icons { Icon }
import ../game
import ../gap { Gap, measure }
import ../scene/color { height_color }
import ../train
import ./ticket { Ticket }
import ./workshop { Workshop }

pub view Report() {
  <aside class="report">
    <section
      class="panel"
      class.finished={game.railway.is_finished()}
      tabindex="-1"
      aria-live="polite"
    >
      if train.route is some(route) { <Ticket route={route}/> } else { <Unfinished/> }
    </section>
    <Goals/>
    if not game.starred_boxes.has(game.railway.level.id) {
      <p class="star-note">
        if game.is_helped {
          "Start over to try for a star."
        } else {
          "Finish without help for a star."
        }
      </p>
    }
  </aside>
}

view Unfinished() {
  if game.railway.pieces.is_empty() {
    <h3>"No track yet"</h3>
    <p>"Choose a piece from the box. It goes down at the flag."</p>
  } else if game.railway.is_closed() {
    <h3>"Closed, but not finished"</h3>
    <p>"The ends meet. The train will run once everything below is ticked."</p>
  } else {
    <h3>"The gap to the flag"</h3>
    <Gauges gap={measure(game.railway.end)}/>
  }
  <Workshop/>
}

view Gauges(gap: Gap) {
  <dl class="gauges">
    <div class.met={gap.is_in_place()}>
      <dt>"Position"</dt>
      <dd>{gap.distance_text()}</dd>
      for leg in gap.exact_texts() { <dd class="exact">{leg}</dd> }
    </div>
    <div class.met={gap.eighths_left == 0}><dt>"Heading"</dt><dd>{gap.turn_text()}</dd></div>
    <div class.met={gap.steps_down == 0}><dt>"Height"</dt><dd>{gap.height_text()}</dd></div>
  </dl>
}

view Goals() {
  live level = game.railway.level

  <ul class="goals" aria-label="Goals">
    <Goal is_met={game.railway.spare_total() == 0}>
      "Lay every piece " <small>"{game.railway.pieces.size} of {@level.stock.total()}"</small>
    </Goal>
    for station in @level.stations {
      <Goal is_met={game.railway.serves(station)}>
        "Pass {station.name} "
        <small style.background-color="{height_color(station.height).css()}">
          "height {station.height}"
        </small>
      </Goal>
    }
    <Goal is_met={game.railway.is_closed()}>"Close the circuit"</Goal>
  </ul>
}

view Goal(is_met: Bool, children: view()) {
  <li class.met={is_met}>
    <span class="tick" role="img" aria-label={if is_met { "Done" } else { "To do" }}>
      if is_met { <Icon name={icons.check}/> }
    </span>
    children()
  </li>
}
