const noon = Moment.from_seconds(1_800_014_400)

test "a backoff lasts for 5 seconds, is only for its own name, and leaves nothing behind" {
  var backoffs = Backoffs()
  backoffs.note_failure("p", noon)
  backoffs.forget_ended(noon + 4999ms)
  expect backoffs.holds_back("p", noon + 4999ms) and not backoffs.holds_back("q", noon)
  expect not backoffs.holds_back("p", noon + 5s)

  backoffs.forget_ended(noon + 5s)
  expect backoffs.ends.is_empty()
}
