import ./levels
import ./scene/camera { Camera, Viewpoint }
import ./track
import ./views/diorama { Diorama }

view Page() {
  level = levels.all[0]
  opening = track.build(level, level.opening) catch _ { return }

  <main>
    <h1>"Close the Mountain Railway"</h1>
    <svg viewBox="-500 -420 1000 800" role="img" aria-label="The railway">
      <Diorama track={opening} camera={Camera(level.tabletop, Viewpoint {})}/>
    </svg>
  </main>
}
