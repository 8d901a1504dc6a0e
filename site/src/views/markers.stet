// The notes that are drawn over the model: the gap, the stations' signs and the compass.
import ../centerline { frame_of }
import ../gap
import ../level { Station, station_reach }
import ../pose { Pose, start }
import ../scene/camera { Camera, Pixel }
import ../scene/label { Label }
import ../scene/solid { rectangle, ring }
import ../scene/station_model { floor_of }
import ../scene/track_model { deck }
import ../track { Track }
import ../vector { toward }

// The gap's length goes under the middle of its tape.
pub fn gap_figure(end: Pose, camera: Camera, size: F64) -> Label? {
  if end == start { return none }
  middle = camera.project((frame_of(end).at + frame_of(start).at) * 0.5)
  at = Pixel { ..middle, y: middle.y + 1.84 * size }
  Label { text: gap.measure(end).distance_text(), at, size }
}

pub view GapMarker(end: Pose, figure: Label?, camera: Camera) {
  (from, to) = (frame_of(end), frame_of(start))
  arrow = [from.place(1.0, -2.4, deck), from.place(5.0, 0.0, deck), from.place(1.0, 2.4, deck)]

  <g class="marker gap-marker">
    <path class="tape" d={camera.line([from.at.raised(deck), to.at.raised(deck)])}/>
    <path class="start-line" d={camera.outline(rectangle(to, 1.6, 8.0, up: deck))}/>
    <path class="arrow" d={camera.outline(arrow)}/>
    if figure is some(label) { <Lettering label={label}/> }
  </g>
}

// The ring shows where the track has to come, so it's at the station's own height.
pub view StationSign(station: Station, railway: Track, camera: Camera, size: F64) {
  is_served = railway.serves(station)

  <g class="marker sign" class.served={is_served}>
    if not is_served {
      <path class="reach" d={camera.outline(ring(floor_of(station), F64(station_reach), 32))}/>
    }
    <Lettering label={station_name(station, railway, camera, size)}/>
  </g>
}

view Lettering(label: Label) {
  <text x={label.at.x} y={label.at.y} dy="0.36em" font-size={label.size}>{label.text}</text>
}

pub fn station_name(station: Station, railway: Track, camera: Camera, size: F64) -> Label {
  mark = if railway.serves(station) { "✓" } else { "▲{station.height}" }
  sign = Label { text: "{station.name} {mark}", at: sign_place(station, railway, camera), size }

  // The whole sign has to be inside the picture, which reaches 500 to each side of its middle.
  furthest = 500.0 - sign.area().width / 2.0
  Label { ..sign, at: Pixel { ..sign.at, x: sign.at.x.clamp(-furthest, furthest) } }
}

// A sign goes over the roof or under the tower, whichever is further from any track.
fn sign_place(station: Station, railway: Track, camera: Camera) -> Pixel {
  (floor, foot) = (camera.project(floor_of(station)), camera.project(station.platform().middle()))
  over = Pixel { ..floor, y: floor.y - 7.0 * camera.scale - 14.0 }
  under = Pixel { ..foot, y: foot.y + 6.0 * camera.scale + 12.0 }
  pieces = railway.laid.map(laid => camera.project(laid.along(0.5).at))
  if room_at(under, pieces) > room_at(over, pieces) { under } else { over }
}

fn room_at(place: Pixel, pieces: [Pixel]) -> F64 {
  pieces.map(piece => (piece.x - place.x).hypot(piece.y - place.y)).min() else F64.infinity()
}

pub view Compass(turn: F64) {
  <g class="marker compass" transform="translate(-425 -345)">
    <circle r="52"/>
    <g transform="rotate({-turn})">
      <path class="north" d="M-8 0L0 -25L8 0Z"/>
      <path class="south" d="M-8 0L0 25L8 0Z"/>
    </g>
    for quarter, letter in ["E", "N", "W", "S"] key quarter {
      at = toward((F64(quarter) * 90.0 + turn).to_radians(), 38.0)
      <text x={at.x} y={-at.y} dy="0.36em">{letter}</text>
    }
  </g>
}
