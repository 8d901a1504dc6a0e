import /site/src/answers { unfold }
import /site/src/pieces { row }

expect fold([row("SLL"), row("SDL"), row("DLL")]) == "L0 L1,D1 L1 S2,D3"

test "folded rows unfold to the same ones, once each" (first: [Piece; 4], more: List<[Piece; 4]>) {
  rows = ([first] + more).map(pieces => pieces.list())
  unfolded = unfold(fold(rows))
  expect Set.of(unfolded) == Set.of(rows) and unfolded.size == Set.of(rows).size
}
