import ./helpers { meadow }
import ./level { Circle, Level, Stock }
import ./levels
import ./pieces { row, spell }

fn repairs_of(letters: Str, level: Level) -> List<Text> {
  suggest(track.build(level, row(letters))).map(repair => spell(repair.mended.pieces)).sorted()
}

fn with_stock(stock: Stock) -> Level { Level { ..meadow, stock } }

test "a gap is mended with whatever is in the box" {
  expect repairs_of("SLLLLLL", with_stock(Stock { curves: 8, straights: 2 }))
    == ["LLSLLLLSLL", "LSLLLLSLLL", "SLLLLSLLLL"]
  expect repairs_of("SLLLLsLL", with_stock(Stock { curves: 8, straights: 1, shorts: 2 }))
    == ["LLSLLLLssLL", "LSLLLLssLLL", "SLLLLssLLLL"]
  expect repairs_of("SLLLLLL", with_stock(Stock { curves: 8, straights: 1 })) == ["LLLLLLLL"]
  expect repairs_of("SLLLLLL", with_stock(Stock { curves: 7, straights: 2 })).is_empty()
}

test "three swaps are the limit" {
  expect repairs_of("LLLLL", with_stock(Stock { curves: 8 })) == ["LLLLLLLL"]
  expect repairs_of("LLLL", with_stock(Stock { curves: 8 })).is_empty()
}

test "a repair doesn't run through a peak" {
  level = Level { ..with_stock(Stock { curves: 8 }), peaks: [Circle { x: -24, y: 10, radius: 5 }] }
  expect repairs_of("LLLLL", level).is_empty()
}

test "a circuit is only changed to get nearer to finishing" {
  expect repairs_of("LLLLLLLL", with_stock(Stock { curves: 8, straights: 1 })).is_empty()
  expect repairs_of("LLLLLLLL", with_stock(Stock { curves: 8, ramps: 2 }))
    == ["LLULLLLDLL", "LULLLLDLLL", "ULLLLDLLLL"]
}

test "each box's answer is found again from all but its last three pieces" {
  level = levels.all[each(0..levels.all.size)]
  repairs = suggest(track.build(level, level.lid[..level.lid.size - 3]))
  expect not repairs.is_empty() and repairs.all(repair => repair.mended.is_finished())
}

test "instructions count pieces from 1" {
  swaps: List<Swap> = [
    :insert(0, :up), :insert(2, :short), :exchange(1, :right), :exchange(1, :down), :remove(0),
  ]
  expect swaps.map(swap => swap.instruction(row("SL"))) == [
    "Add a ramp up before piece 1",
    "Add a short straight at the end",
    "Flip piece 2 to make a right curve",
    "Swap piece 2 for a ramp down",
    "Take out piece 1, a straight",
  ]
}
