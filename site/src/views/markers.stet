// The notes that are drawn over the model: the gap, the stations' signs and the compass.
import math { pi }
import ../centerline { frame_of }
import ../gap
import ../level { Circle, Station, station_reach }
import ../pose { Pose, start }
import ../scene/camera { Camera }
import ../scene/solid { ring }
import ../scene/station_model { floor_of }
import ../scene/track_model { deck }
import ../vector { toward }

pub view GapMarker(end: Pose, camera: Camera) {
  (from, to) = (frame_of(end), frame_of(start))
  arrow = [from.place(1.0, -2.4, deck), from.place(5.0, 0.0, deck), from.place(1.0, 2.4, deck)]
  middle = camera.project((from.at + to.at) * 0.5)

  <g class="marker gap-marker">
    <path class="tape" d={camera.line([from.at.raised(deck), to.at.raised(deck)])}/>
    <path class="arrow" d={camera.outline(arrow)}/>
    if end != start {
      <text x={middle.x} y={middle.y} dy="2.2em">{gap.measure(end).distance_text()}</text>
    }
  </g>
}

// The ring shows where the track has to come, so it's at the station's own height.
pub view StationSign(station: Station, is_served: Bool, camera: Camera) {
  floor = camera.project(floor_of(station))

  <g class="marker sign" class.served={is_served}>
    if not is_served {
      <path class="reach" d={camera.outline(ring(floor_of(station), F64(station_reach), 32))}/>
    }
    <text x={floor.x} y={floor.y - 9.5 * camera.scale}>
      if is_served { "{station.name} ✓" } else { "{station.name} ▲{station.height}" }
    </text>
  </g>
}

pub view Compass(tabletop: Circle, camera: Camera) {
  for quarter, letter in ["E", "N", "W", "S"] key quarter {
    at = camera.project(
      tabletop.middle() + toward(F64(quarter) * pi / 2.0, F64(tabletop.radius) * 1.015)
    )
    <g class="marker compass" transform="translate({at.x} {at.y})">
      <circle r="12"/>
      <text dy="0.36em">{letter}</text>
    </g>
  }
}
