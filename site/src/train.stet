// Runs the train for as long as the railway is finished.
import ./game
import ./ride { Ride, Route }

pub live route = Route.of(game.railway)
pub var ride = Ride()
pub var is_paused = Window.matches_media("(prefers-reduced-motion: reduce)")

pub fn toggle_pause() { @is_paused = not @is_paused }

task return_to_flag {
  restart on @route

  @ride = Ride()
}

task drive {
  run while @route is not none and not @is_paused

  var last_frame = await Window.next_frame()
  loop {
    now = await Window.next_frame()

    // A hidden tab gets no frames, so a long gap counts as a short one.
    if @route is some(route) { @ride.advance(route, min(now - last_frame, 100.0) / 1000.0) }
    last_frame = now
  }
}
