import ./samples { at }

test "a story is due when it changes, when its time comes, or when the clock is set back" {
  var schedule = Schedule.new()
  schedule.mark_changed("a")
  expect schedule.due(at("09:00")) == ["a"] and schedule.idle_time(at("09:00"), 1h) == 0s

  schedule.mark_settled("a", at("09:00"))
  schedule.narrow("a", at("09:00"), at("10:00"))
  schedule.narrow("a", at("09:05"), at("11:00"))
  expect schedule.due(at("09:59")).is_empty() and schedule.idle_time(at("09:59"), 1h) == 1m
  expect schedule.due(at("10:00")) == ["a"] and schedule.due(at("09:04")) == ["a"]
}

test "stories are published in turn, and one that's queued again keeps its place" {
  var schedule = Schedule.new()
  for name in ["b", "a", "b"] { schedule.queue_to_publish(name) }
  expect schedule.idle_time(at("09:00"), 1h) == 0s
  expect schedule.next_to_publish() == "b" and schedule.next_to_publish() == "a"
  expect not schedule.has_backlog()
}
