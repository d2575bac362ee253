test "a gulp in second 10 is kept all through second 69, and is gone in second 70" {
  var minute = Minute()
  for _ in 0..10 { minute.begin_next_second() }
  minute.note(20_000, :gulp(false))
  for _ in 10..69 { minute.begin_next_second() }
  expect minute.second == 69
  expect minute.events == [Event { second: 10, rhythm: 20_000, what: :gulp(false) }]
  minute.begin_next_second()
  expect minute.events.is_empty()
}
