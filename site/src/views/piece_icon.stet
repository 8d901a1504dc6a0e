// A small picture of a piece. Ramps are seen from the side, and the rest as the driver meets them.
import ../pieces { Piece }

table course(piece: Piece) -> Str {
  :left     => "M31 38A40 40 0 0 0 18 8"
  :right    => "M17 38A40 40 0 0 1 30 8"
  :straight => "M24 38V2"
  :short    => "M24 29V11"
  :up       => "M4 28L44 8"
  :down     => "M4 8L44 28"
}

pub view PieceIcon(piece: Piece) {
  <svg class="piece-icon" viewBox="0 0 48 40" aria-hidden="true">
    if piece.kind == :ramp {
      <path class="teeth" d={course(piece)}/>
      <path class="wedge" d="{course(piece)}V35H4Z"/>
    } else {
      <path class="bed" d={course(piece)}/>
      <path class="rails" d={course(piece)}/>
      <path class="between" d={course(piece)}/>
      <path class="sleepers" d={course(piece)}/>
    }
  </svg>
}
