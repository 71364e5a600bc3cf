import ./samples { monday }

fn at(text: Str) -> Moment { time.parse(text) else panic("a test's time is valid") }

expect first_free(monday, any_hour, []).switch_at == monday
expect first_free(monday + 1ms, any_hour, [monday + 15m]).switch_at == monday + 30m
expect first_free(monday, [3, 23], []).switch_at == at("2027-03-01T22:00:00Z")
expect first_free(monday + 46m, [10], []).switch_at == monday + 24h

test "hours follow summer time, which skips 02:00 on its first day" {
  eve = at("2027-03-27T12:00:00Z")
  expect first_free(eve, [3], []).switch_at == at("2027-03-28T01:00:00Z")
  expect first_free(eve, [2], []).switch_at == at("2027-03-29T00:00:00Z")
}

test "a slot comes soon, and ends in the hour in which it began" (seconds: u32, hours: Hours) {
  earliest = monday + Duration.from_seconds(seconds)
  slot = first_free(earliest, hours, [])
  expect earliest <= slot.switch_at < earliest + 48h
  expect catalonia.to_local(slot.ends_at()).time.hour == slot.local_hour()
}
