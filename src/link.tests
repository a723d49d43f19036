const noon = Moment.from_seconds(1_800_014_400)

test "silence counts as an outage until there's a reply, or for half a minute" {
  var link = Link()
  expect not link.seems_down(noon)

  expect link.note_silence(started_at: noon - 3s, now: noon)
  expect link.seems_down(noon + 29s) and not link.seems_down(noon + 30s)

  expect link.note_reply(noon + 1s)
  expect not link.seems_down(noon + 1s)
}

test "a reply from before a refresh began doesn't hide an outage" {
  var link = Link()
  expect not link.note_reply(noon - 3s)
  expect link.note_silence(started_at: noon - 3s, now: noon)
  expect link.seems_down(noon)
}

test "silence about one name isn't an outage while others get replies" {
  var link = Link()
  expect not link.note_reply(noon - 1s)
  expect not link.note_silence(started_at: noon - 3s, now: noon)
  expect not link.seems_down(noon)
}
