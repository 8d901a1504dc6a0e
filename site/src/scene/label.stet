// Words on the table, and how they make way for each other. Sizes are in the camera's pixels.
import ./camera { Pixel }

// `at` is the middle of the text, and `size` is its font's.
pub data Label { text: Text, at: Pixel, size: F64 }

pub data Area { middle: Pixel, width: F64, height: F64 }

const margin = 3.0

// Up and down come first, since words are wider than they're tall.
const directions = [
  (0.0, -1.0), (0.0, 1.0), (1.0, 0.0), (-1.0, 0.0), (0.7, -0.7), (-0.7, -0.7), (0.7, 0.7),
  (-0.7, 0.7),
]

// The font is the device's own, so this allows for a wide one, and for the halo round its letters.
pub fn Label.area(self) -> Area {
  Area { middle: @at, width: (F64(@text.char_count()) * 0.7 + 0.5) * @size, height: 1.5 * @size }
}

fn Area.touches(self, other: Area) -> Bool {
  (@middle.x - other.middle.x).abs() < (@width + other.width) / 2.0 + margin
    and (@middle.y - other.middle.y).abs() < (@height + other.height) / 2.0 + margin
}

// Moves the label to the nearest clear place that it finds. If there's none close by, it stays put.
pub fn Label.clear_of(self, taken: [Area]) -> Label {
  area = @area()
  for step in 0..=25 {
    distance = F64(step) * 4.0
    for (right, down) in directions {
      at = Pixel { x: @at.x + right * distance, y: @at.y + down * distance }
      moved = Area { ..area, middle: at }
      if not taken.any(other => other.touches(moved)) { return Label { ..self, at } }
    }
  }

  self
}
