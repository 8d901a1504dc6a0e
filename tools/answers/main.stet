// Prints every finished railway of every box.
import /site/src/levels
import /site/src/pieces { spell }
import ./survey { finished_rows }

fn main() {
  for level in levels.all {
    for row in finished_rows(level) { Console.print("{level.id} {spell(row)}") }
  }
}
