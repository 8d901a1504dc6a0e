// Prints site/src/answers.txt, which has to be written again when a box or a rule changes.
import /site/src/levels
import ./fold { fold }
import ./survey { finished_rows }

fn main() {
  for level in levels.all { Console.print("{level.id} {fold(finished_rows(level))}") }
}
