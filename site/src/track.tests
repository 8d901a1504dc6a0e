import ./helpers { meadow }
import ./level { Circle, Stock }
import ./levels
import ./pieces { row }

fn fault_in(letters: Str, level: Level = meadow) -> Fault? {
  _ = build(level, row(letters)) catch fault { return fault }
  none
}

test "a curve counts against the box whichever way it's laid" {
  level = Level { ..meadow, stock: Stock { curves: 2, ramps: 1 } }
  expect fault_in("LRU", level) is none
  expect fault_in("LRL", level) == Fault.none_left(:curve)
  expect fault_in("UD", level) == Fault.none_left(:ramp)
  expect fault_in("s", level) == Fault.none_left(:short)
}

test "each kind of piece runs out at its own count" {
  level = Level { ..meadow, stock: Stock { curves: 1, straights: 2, shorts: 3, ramps: 4 } }
  expect build(level, row("LSSsssUUUD")).spare_total() == 0
  for piece in Piece.all {
    expect fault_in("LSSsssUUUD{piece.letter}", level) == Fault.none_left(piece.kind)
  }
}

test "track crosses itself only two steps up" {
  expect fault_in("SSSSLLLLLLS") == Fault.no_headroom(10, 2)
  expect fault_in("SSSSLLLLLLs") is none
  expect fault_in("SSSUSLLLLSSLLSS") == Fault.no_headroom(13, 1)
  expect fault_in("SSSUULLLLSSLLSS") is none
}

test "the ends may touch in a near miss, but the track can't run on through the start" {
  near_miss = build(meadow, row("SSSsLLLSSsLLSSsLLL"))
  expect not near_miss.is_closed()
  expect fault_in("SSSsLLLSSsLLSSsLLLs") is some(:no_headroom(_, 0))
  expect fault_in("LLLLLLLLR") is some(:no_headroom(_, 0))
  expect fault_in("SLLLLLLS") == Fault.no_headroom(7, 0)
}

test "the last piece may touch the first if it ends 6.8 cm short of the flag, but not 7.1 cm" {
  near_miss = build(meadow, row("sLLsLSLLLLRL"))
  expect near_miss.laid[11].blocks(near_miss.laid[0])
  expect fault_in("LLLRLLsLLSLsLL") == Fault.no_headroom(13, 0)

  // These end as far from the flag as those two, but beyond it.
  expect fault_in("SLsLLSsLLLLRL") == Fault.no_headroom(12, 0)
  expect fault_in("SSLLsLLLSsLL") == Fault.no_headroom(11, 0)
}

test "the last piece can't cut across the first, on the ground or one step over it" {
  expect fault_in("SSLLSLLSLULLD", levels.all[0]) == Fault.no_headroom(12, 0)
  expect fault_in("ULLSLLLSLLS", levels.all[0]) == Fault.no_headroom(10, 0)
}

test "track keeps clear of the landscape" {
  patch = Circle { x: 50, y: 0, radius: 10 }
  expect fault_in("SD") == Fault.hits(1, :ground)
  expect fault_in("SS", Level { ..meadow, tabletop: Circle { x: 0, y: 0, radius: 42 } })
    == Fault.hits(1, :edge)
  expect fault_in("UUU", Level { ..meadow, peaks: [patch] }) == Fault.hits(1, :peak)
  expect fault_in("SUS", Level { ..meadow, lakes: [patch] }) == Fault.hits(1, :lake)
  expect fault_in("USS", Level { ..meadow, lakes: [patch] }) is none
  halt = Station { name: "Halt", x: 30, y: 9, height: 0 }
  expect fault_in("SS", Level { ..meadow, stations: [halt] }) == Fault.hits(1, :station)
}

test "a station is served by level track that's near it, at its own height" {
  halt = Station { name: "Halt", x: 50, y: 16, height: 1 }
  expect build(meadow, row("USS")).serves(halt)
  for letters in ["SSS", "UUS", "SSU", "USU", "US"] {
    expect not build(meadow, row(letters)).serves(halt)
  }

  expect not build(meadow, row("USS")).serves(Station { ..halt, y: 17 })
}

test "a finished track is closed, empties the box and serves every station" {
  halt = Station { name: "Halt", x: 10, y: 52, height: 0 }
  level = Level { ..meadow, stock: Stock { curves: 8, straights: 2 }, stations: [halt] }
  expect build(level, row("SLLLLSLLLL")).is_finished()
  for letters in ["LLLLLLLL", "SRRRRSRRRR", "SLLLLSLLLR"] {
    expect not build(level, row(letters)).is_finished()
  }
}
