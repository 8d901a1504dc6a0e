const word = Label { text: "down", at: Pixel { x: 100.0, y: 50.0 }, size: 14.0 }

fn square(x: F64, y: F64, side: F64) -> Area {
  Area { middle: Pixel { x, y }, width: side, height: side }
}

test "a word that's clear stays where it is" {
  expect word.clear_of([]) == word and word.clear_of([square(150.0, 50.0, 22.0)]) == word
}

test "a word that's covered takes the shortest way out" {
  expect word.clear_of([square(100.0, 40.0, 22.0)]).at == Pixel { x: 100.0, y: 66.0 }
  expect word.clear_of([square(130.0, 50.0, 22.0)]).at == Pixel { x: 92.0, y: 50.0 }
}

test "a word with nowhere to go isn't dropped" {
  expect word.clear_of([square(0.0, 0.0, 1000.0)]) == word
}
