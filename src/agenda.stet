// Which stories need a look, and when. None of this is saved, since a restart looks at them all.
import ./names { Name }

pub type Agenda {
  settled: Map<Name, Period> = Map(),
  to_publish: Deque<Name> = Deque(),
  queued: Set<Name> = Set(),  // the names in to_publish
}

// A story's public folders stay right for this long. It has a start since a clock can be set back.
type Period { from: Moment, until: Moment? }

fn Period.has(self, now: Moment) -> Bool {
  @from <= now and not (@until is some(end) and end <= now)
}

pub fn Agenda.new() -> Agenda { Agenda {} }

pub fn Agenda.names(self) -> List<Name> { @settled.keys() }

pub fn Agenda.mark_changed(edit self, name: Name) {
  claim is_changed(self, name)
  claim every other: Name {
    if is_changed(old self, other) { is_changed(self, other) }
  }

  @settled[name] = Period { from: Moment.epoch(), until: Moment.epoch() }
}

pub fn Agenda.mark_settled(edit self, name: Name, now: Moment) {
  @settled[name] = Period { from: now, until: none }
}

// Asks for another look at `until` at the latest, or if the clock goes back to before `now`.
pub fn Agenda.narrow(edit self, name: Name, now: Moment, until: Moment?) {
  claim every later: Moment {
    if later < now or (until is some(end) and end <= later) { is_due(self, name, later) }
  }

  claim every other: Name {
    every later: Moment {
      if is_due(old self, other, later) { is_due(self, other, later) }
    }
  }

  edit period = @settled[name]
  period.from = max(period.from, now)
  if until is some(end) { period.until = min(end, period.until else end) }
}

pub fn Agenda.due(self, now: Moment) -> List<Name> {
  claim every name: Name { result.has(name) == is_due(self, name, now) }
  claim every name: Name {
    if is_changed(self, name) { result.has(name) }
  }

  @settled.filter_map((name, period) => if period.has(now) { none } else { some(copy name) })
}

// The story is due whatever the time is.
pub spec fn is_changed(agenda: Agenda, name: Name) -> Bool {
  agenda.settled.get(name) is some(period) and period.until == period.from
}

spec fn is_due(agenda: Agenda, name: Name, now: Moment) -> Bool {
  agenda.settled.get(name) is some(period)
    and (now < period.from or (period.until is some(end) and end <= now))
}

// Returns how long there's nothing to do, or `longest` if that's less.
pub fn Agenda.idle_time(self, now: Moment, longest: Duration) -> Duration {
  if not @to_publish.is_empty() { return 0s }
  var idle = longest
  for _, period in @settled {
    if not period.has(now) { return 0s }
    if period.until is some(end) { idle = min(idle, end - now) }
  }

  idle
}

pub fn Agenda.queue_to_publish(edit self, name: Name) {
  if @queued.add(name) { @to_publish.push_back(name) }
}

pub fn Agenda.next_to_publish(edit self) -> Name? {
  name = try @to_publish.pop_front()
  @queued.swap_remove(name)
  name
}

pub fn Agenda.has_backlog(self) -> Bool { not @to_publish.is_empty() }
