// Paints the model railway.
import ../scene/camera { Camera, Sprite }
import ../scene/landscape
import ../scene/track_model
import ../track { Track }

pub view Diorama(track: Track, camera: Camera) {
  live solids = landscape.solids(track) + track_model.solids(track)
  live sprites = camera.sprites(@solids)

  <g class="diorama" stroke-linejoin="round">
    for i, sprite in @sprites key i { <Painted sprite={sprite}/> }
  </g>
}

// A face has a thin edge of its own color, which hides the seam between it and the next.
view Painted(sprite: Sprite) {
  for i, shape in sprite.shapes key i {
    color = shape.color
    <path
      d={shape.path}
      fill="hsl({color.hue} {color.saturation}% {color.lightness}%)"
      fill-opacity={if shape.width is none { 1 } else { 0 }}
      stroke="hsl({color.hue} {color.saturation}% {color.lightness}%)"
      stroke-width={shape.width else 0.6}
    />
  }
}
