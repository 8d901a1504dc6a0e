import ./track

test "every box can be finished, and opens unfinished" {
  level = all[each(0..all.size)]
  expect track.build(level, level.lid).is_finished()
  expect not track.build(level, level.opening).is_closed()
}

test "every box has stations at different heights" {
  for level in all {
    expect Set.of(level.stations.map(station => station.height)).size > 1
  }
}

expect Set.of(all.map(level => level.id)).size == all.size
