import ./track

test "every box can be finished, and opens unfinished" {
  level = all[each(0..all.size)]
  expect track.build(level, level.lid).is_finished()
  expect not track.build(level, level.opening).is_closed()
}

test "every box has stations at different heights" {
  for level in all {
    expect Set.of(level.stations.map(station => station.height)).size > 1
  }
}

expect Set.of(all.map(level => level.id)).size == all.size

test "the next box is the next one that isn't finished" {
  expect next_unfinished(all[1], ["round-the-lake"])?.id == "over-and-under"
  expect next_unfinished(all[6], ["first-climb"])?.id == "last-gap"
  expect next_unfinished(all[3], all.map(level => level.id)) is none
}
