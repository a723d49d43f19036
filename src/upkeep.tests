const noon = Moment.from_seconds(1_800_014_400)

test "a mark is due at first, and then after a minute" {
  saved = Mark { date: noon, time: noon }
  expect is_mark_due(saved, none)
  expect not is_mark_due(Mark { date: noon + 59s, time: noon + 59s }, saved)
  expect is_mark_due(Mark { date: noon + 60s, time: noon + 60s }, saved)
}
