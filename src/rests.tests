const noon = Moment.from_seconds(1_800_014_400)

test "a rest lasts for 5 seconds, is only for its own name, and leaves nothing behind" {
  var rests = Rests()
  rests.note_refresh_start("p")
  rests.note_refresh_end("p", noon)
  rests.forget_ended(noon + 4999ms)
  expect rests.is_resting("p", noon + 4999ms) and not rests.is_resting("q", noon)
  expect not rests.is_resting("p", noon + 5s)

  rests.forget_ended(noon + 5s)
  expect rests.ends.is_empty() and rests.unanswered.is_empty()
}
