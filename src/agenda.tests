import ./samples { at }

test "a story is due when it changes, when its time comes, or when the clock is set back" {
  var agenda = Agenda.new()
  agenda.mark_changed("a")
  expect agenda.due(at("09:00")) == ["a"] and agenda.idle_time(at("09:00"), 1h) == 0s

  agenda.mark_settled("a", at("09:00"))
  agenda.narrow("a", at("09:00"), at("10:00"))
  agenda.narrow("a", at("09:05"), at("11:00"))
  expect agenda.due(at("09:59")).is_empty() and agenda.idle_time(at("09:59"), 1h) == 1m
  expect agenda.due(at("10:00")) == ["a"] and agenda.due(at("09:04")) == ["a"]
}

test "stories are published in turn, and one that's queued again keeps its place" {
  var agenda = Agenda.new()
  for name in ["b", "a", "b"] { agenda.queue_to_publish(name) }
  expect agenda.idle_time(at("09:00"), 1h) == 0s
  expect agenda.next_to_publish() == "b" and agenda.next_to_publish() == "a"
  expect not agenda.has_backlog()
}
