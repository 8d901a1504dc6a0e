test "a color is written as CSS would read its hue, saturation and lightness" {
  for hue in 0..360 {
    for (saturation, lightness) in [(0, 100), (12, 22), (36, 59), (58, 36), (92, 62)] {
      expect hsl(hue, saturation, lightness).css()
        == colors.parse("hsl({hue} {saturation}% {lightness}%)")
    }
  }
}

// Its red is exactly 195.5, which CSS rounds up. `colors.parse` works in floats, and gets 195.
expect hsl(110, 100, 86).css() == colors.rgb(196, 255, 184)
