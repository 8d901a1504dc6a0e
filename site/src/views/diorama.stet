// Paints the model railway.
import ../scene/camera { Camera, Sprite }
import ../scene/landscape
import ../scene/track_model
import ../scene/train_model
import ../train
import ../track { Track }

pub view Diorama(track: Track, camera: Camera) {
  live solids = landscape.solids(track) + track_model.solids(track)
  live sprites = camera.sprites(@solids)

  // Only the train changes from frame to frame. Each of its parts is painted just after the sprite
  // that it follows in the order, so it passes behind peaks and under bridges.
  live cars = camera.sprites(
    if train.route is some(route) { train_model.solids(route, train.ride.distance) } else { [] }
  )
  live slots = @cars.map(car => @sprites.partition_point(sprite => sprite.order < car.order) - 1)

  <g class="diorama" stroke-linejoin="round">
    for i, sprite in @sprites key i {
      <Painted sprite={sprite}/>
      if @slots.has(i) {
        for part, car in @cars key part {
          if @slots.get(part) == i { <g class="car"><Painted sprite={car}/></g> }
        }
      }
    }
    <Smoke camera={camera}/>
  </g>
}

view Smoke(camera: Camera) {
  route = train.route else return

  for i, puff in train_model.smoke(route, train.ride.distance) key i {
    at = camera.project(puff.at)
    <circle
      class="puff"
      cx={at.x}
      cy={at.y}
      r={(0.9 + 2.0 * puff.age) * camera.scale}
      fill="white"
      opacity={0.9 * (1.0 - puff.age)}
    />
  }
}

// A face has a thin edge of its own color, which hides the seam between it and the next.
view Painted(sprite: Sprite) {
  for i, shape in sprite.shapes key i {
    color = shape.color.css()
    <path
      d={shape.path}
      fill="{color}"
      fill-opacity={if shape.width is none { 1 } else { 0 }}
      stroke="{color}"
      stroke-width={shape.width else 0.6}
    />
  }
}
