import ./levels
import ./track { build }

test "each box has as many answers as the owner counted, and no two are the same" {
  lists = levels.all.map(level => answers_to(level))
  expect lists.map(rows => rows.size) == [22, 192, 26, 89, 120, 835, 10002]
  expect lists.all(rows => Set.of(rows).size == rows.size)
}

test "every answer is a finished railway" {
  set_time_limit(120s)
  level = levels.all[each(0..levels.all.size)]
  for answer in answers_to(level) { expect build(level, answer).is_finished() }
}
