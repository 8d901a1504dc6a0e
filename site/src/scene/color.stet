// The colors of the model, and how a view writes one.
import colors

pub data Color { hue: Int, saturation: Int, lightness: Int }

pub fn hsl(hue: Int, saturation: Int, lightness: Int) -> Color {
  Color { hue, saturation, lightness }
}

// A `fill` takes no text that's made elsewhere, but it does take one of these.
pub fn Color.css(self) -> colors.Color { colors.rgb(@channel(0), @channel(240), @channel(120)) }

// This is CSS's formula for hsl(), in whole numbers.
fn Color.channel(self, offset: Int) -> u8 {
  angle = (@hue + offset) % 360
  slope = min(angle - 90, 270 - angle).clamp(-30, 30)
  share = 3000 * @lightness - @saturation * min(@lightness, 100 - @lightness) * slope
  u8((255 * share + 150_000) / 300_000)
}

// Track and stations share a color for each height, so that a player can match them by eye.
pub table height_color(height: Int) -> Color {
  0    => hsl(38, 58, 76)
  1    => hsl(42, 92, 62)
  2    => hsl(16, 85, 66)
  3    => hsl(318, 48, 70)
  4    => hsl(222, 72, 72)
  else => hsl(180, 45, 70)
}
