import ./brute_force { circuits_near, spoiled }
import ./helpers { meadow }
import ./level { Circle, Level, Station, Stock }
import ./levels
import ./pieces { row, spell }

fn repairs_of(letters: Str, level: Level) -> List<Text> {
  suggest(track.build(level, row(letters))).map(repair => spell(repair.mended.pieces)).sorted()
}

fn with_stock(stock: Stock) -> Level { Level { ..meadow, stock } }

test "a gap is mended with whatever is in the box" {
  expect repairs_of("SLLLLLL", with_stock(Stock { curves: 8, straights: 2 }))
    == ["LLSLLLLSLL", "LSLLLLSLLL", "SLLLLSLLLL"]
  expect repairs_of("SLLLLsLL", with_stock(Stock { curves: 8, straights: 1, shorts: 2 }))
    == ["LLSLLLLssLL", "LSLLLLssLLL", "SLLLLssLLLL"]
  expect repairs_of("SLLLLLL", with_stock(Stock { curves: 8, straights: 1 })) == ["LLLLLLLL"]
  expect repairs_of("SLLLLLL", with_stock(Stock { curves: 7, straights: 2 })).is_empty()
}

test "three swaps are the limit" {
  expect repairs_of("LLLLL", with_stock(Stock { curves: 8 })) == ["LLLLLLLL"]
  expect repairs_of("LLLL", with_stock(Stock { curves: 8 })).is_empty()
}

test "a repair doesn't run through a peak" {
  level = Level { ..with_stock(Stock { curves: 8 }), peaks: [Circle { x: -24, y: 10, radius: 5 }] }
  expect repairs_of("LLLLL", level).is_empty()
}

test "a circuit is only changed to get nearer to finishing" {
  expect repairs_of("LLLLLLLL", with_stock(Stock { curves: 8, straights: 1 })).is_empty()
  expect repairs_of("LLLLLLLL", with_stock(Stock { curves: 8, ramps: 2 }))
    == ["LLULLLLDLL", "LULLLLDLLL", "ULLLLDLLLL"]
}

test "each box's answer is found again from all but its last three pieces" {
  level = levels.all[each(0..levels.all.size)]
  repairs = suggest(track.build(level, level.lid[..level.lid.size - 3]))
  expect not repairs.is_empty() and repairs.all(repair => repair.mended.is_finished())
}

test "of two repairs that leave as much undone, only the one with fewer swaps is offered" {
  level = with_stock(Stock { curves: 8, straights: 2 })
  expect circuits_near(row("SLLLLSLLL")).get("LSLLLLSLLL") == 1
  expect circuits_near(row("SLLLLSLLL")).get("LLSLLLLSLL") == 3
  expect repairs_of("SLLLLSLLL", level) == ["LSLLLLSLLL", "SLLLLSLLLL"]
}

test "getting nearer to finishing is worth more swaps" {
  expect repairs_of("LLLLLLL", with_stock(Stock { curves: 8, shorts: 2 })).map(it => it.size)
    == [10, 10, 10]
  halt = Station { name: "Halt", x: 0, y: 72, height: 0 }
  level = Level { ..with_stock(Stock { curves: 8, straights: 2 }), stations: [halt] }
  expect repairs_of("SLLLLSLLL", level) == ["LLSLLLLSLL"]
}

// The pieces and stations that a row leaves over, or none if it breaks a rule.
fn left_over(level: Level, letters: Str) -> Int? {
  built = track.build(level, row(letters)) catch _ { return none }
  level.lid.size - letters.size + level.stations.count(station => not built.serves(station))
}

fn expect_best_repairs(broken: Track) {
  var scores = Map<Text, (Int, Int)>()
  to_beat = if broken.is_closed() { left_over(broken.level, spell(broken.pieces)) } else { none }
  for letters, changes in circuits_near(broken.pieces) {
    left = left_over(broken.level, letters) else continue
    if left < (to_beat else Int.max_value()) { scores[letters] = (left, changes) }
  }

  best_score = scores.values().min()
  best = scores.keys().filter(letters => scores.get(letters) == best_score)
  offered = suggest(broken)
  expect offered.size == min(best.size, 3)
  expect Set.of(offered.map(repair => repair.mended.pieces)).size == offered.size
  for repair in offered {
    letters = spell(repair.mended.pieces)
    expect best.has(letters) and repair.swaps.size == scores[letters].1
  }
}

test "in every box, the repairs are the best that brute force finds" {
  set_time_limit(120s)
  (level, changes) = (levels.all[each(0..levels.all.size)], each(0..=4))
  expect_best_repairs(spoiled(level, changes, u64(changes)))
}

test "the repairs are the best for answers that are spoiled at random too" (
  box: u8,
  changes: u8,
  seed: u64,
) {
  set_time_limit(120s)
  expect_best_repairs(spoiled(levels.all[box % levels.all.size], 2 + changes % 5, seed))
}
