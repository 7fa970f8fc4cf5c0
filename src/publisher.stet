// The publisher works in rounds. Each takes down all that's due, and only then publishes.
import system
import tasks
import unix
import ./editions
import ./names { Name }
import ./output
import ./records { Record }
import ./agenda as agendas { Agenda }
import ./site as sites { Site }
import ./takedowns

// A round publishes for this long at most, so that a backlog can't hold up a takedown.
const publishing_slice = 250ms

// A sleep doesn't notice the clock being set or the machine being suspended, so none is longer.
const longest_sleep = 1s

table Mode | lock_wait: Duration | retry_after: Duration? {
  once     | 10s                 | none
  running  | 250ms               | 2s
}

type Publisher {
  site: Site,
  mode: Mode,
  agenda: Agenda,
  problems: Map<(Name, Step), Text> = Map(),
  has_met_stuck_lock: Bool = false,  // The rest of the round then waits for no lock.
}

type Step = take_down | publish

// Returns false if any story had a problem.
pub fn catch_up(take site: Site) -> Bool {
  claim before editions.publish(_, _) { has_looked_at_every_story() }

  var publisher = Publisher.new(site, :once)
  loop {
    invariant has_looked_at_every_story() or is_all_due(publisher.agenda)

    publisher.run_round()
    if not publisher.agenda.has_backlog() { return publisher.problems.is_empty() }
  }
}

// Catches up, and then follows the clock and the records until the task is canceled. Fails once
// the path leads elsewhere, so that it can be started again there.
pub fn run(path: Path) {
  claim before editions.publish(_, _) { has_looked_at_every_story() }

  // Once it's the site's publisher, it doesn't give up without having tried the takedowns.
  claim if fails {
    Site.lock_publisher never returned _
      or Site.story_names failed
      or Site.check_in_place failed
      or has_looked_at_every_story()
  }

  site = Site.open(path)
  _lock = site.lock_publisher()

  // The watch begins before the records are listed, so that no change can slip between the two.
  var watch = sites.watch_private(path) catch e {
    _ = catch_up(site)
    fail e
  }

  var publisher = Publisher.new(site, :running)
  while not tasks.is_canceled() {
    invariant has_looked_at_every_story() or is_all_due(publisher.agenda)

    tasks.uncanceled(forever, () => publisher.run_round())

    // A wait with no time at all wouldn't read the changes.
    idle = max(publisher.agenda.idle_time(Clock.now(), longest_sleep), 1ms)
    {
      changes = tasks.limit_waits(idle, () => watch.next_skipping(sites.is_unwatched)) else continue
      publisher.notice(changes)
    } catch e {
      publisher.site.check_in_place()  // That would be the cause.
      fail e
    }
  }
}

// Every story that was there at the start has had its takedown step.
spec fn has_looked_at_every_story() -> Bool {
  any Site.story_names(_) returned names {
    every name in names { Publisher.perform(name: name, step: :take_down) called }
  }
}

spec fn is_all_due(agenda: Agenda) -> Bool {
  last Site.story_names returned names and every name in names { agendas.is_changed(agenda, name) }
}

fn Publisher.new(take site: Site, mode: Mode) -> Publisher {
  var publisher = Publisher { site, mode, agenda: Agenda.new() }
  publisher.mark_all_changed()
  publisher
}

fn Publisher.mark_all_changed(edit self) {
  claim if succeeds { is_all_due(@agenda) }

  for name in @site.story_names() { @agenda.mark_changed(name) }
}

fn Publisher.notice(edit self, changes: [unix.Change]) {
  var stems = Set<Text>()
  for change in changes {
    path = system.decode_file_name(change.name)
    if change.kind is :events_lost or path == "records" { return @mark_all_changed() }
    if path.strip_prefix("records/") is some(file) {
      if sites.story_of_record(file) is some(name) { @agenda.mark_changed(name) }
    } else {
      stems.add(path.cut_last('.').0)
    }
  }

  // A withdrawal that's interrupted may have left only its mark.
  if stems.is_empty() { return }
  for name in @agenda.names() {
    if stems.has(sites.withdrawal_mark_stem(name)) { @agenda.mark_changed(name) }
  }
}

fn Publisher.run_round(edit self) {
  // Every story that's due has had its takedown step before anything goes up.
  claim before editions.publish(_, _) { has_looked_at_due(old @agenda) }
  claim before takedowns.take_down(_, _) { editions.publish never called }
  claim if succeeds { has_looked_at_due(old @agenda) } else { Site.check_in_place failed }

  // Even a round with nothing to do looks at the site's path.
  claim if succeeds { Site.check_in_place returned _ }

  @has_met_stuck_lock = false
  for name in @agenda.due(Clock.now()) {
    @agenda.mark_settled(name, Clock.now())
    @attempt(name, :take_down)
  }

  deadline = Clock.monotonic() + publishing_slice
  while @agenda.next_to_publish() is some(name) {
    @attempt(name, :publish)
    if Clock.monotonic() >= deadline { break }
  }

  output.flush()
  @site.check_in_place()
}

spec fn has_looked_at_due(agenda: Agenda) -> Bool {
  last Agenda.due returned names
    and (every name in names { Publisher.perform(name: name, step: :take_down) called })
    and every name: Name {
      if agendas.is_changed(agenda, name) { names.has(name) }
    }
}

// One story's problem doesn't stop the others. It's logged once, however often it's retried.
fn Publisher.attempt(edit self, name: Name, step: Step) {
  @perform(name, step) catch e {
    @site.check_in_place()  // That would be every story's problem.
    problem = "{e}"
    if @problems.get((name, step)) != problem {
      Log.line("embargo: {name}: {system.unquoted_line(problem)}")
      @problems[(name, step)] = problem
    }

    now = Clock.now()
    @agenda.narrow(name, now, @mode.retry_after.map(pause => now + pause))
    return
  }

  @problems.swap_remove((name, step))
}

// Each step reads the record and its marks afresh, so it sees every withdrawal confirmed by then.
fn Publisher.perform(edit self, name: Name, step: Step) {
  claim before takedowns.take_down(_, record) { step is :take_down and record.story.name() == name }

  claim before editions.publish(_, record) { step is :publish and record.story.name() == name }
  claim if succeeds and step is :take_down {
    takedowns.take_down returned _ or Site.load returned none
  }

  // Nothing keeps a takedown step from looking at what the record allows.
  claim if step is :take_down { Site.load(name: name) called }
  claim after Site.load(_, _) failed { takedowns.take_down_everywhere called }

  lock = @site.lock_story(name, if @has_met_stuck_lock { 0s } else { @mode.lock_wait }) catch e {
    if e.reason is :busy { @has_met_stuck_lock = true }
    if step is :take_down { takedowns.take_down_unlocked(@site, name) }
    fail e
  }

  var record = takedowns.load_or_take_down(@site, name, () => Record.load(@site, lock)) else return
  began = Clock.now()
  @agenda.narrow(name, began, record.story.next_change(began))
  match step {
    :take_down => {
      @agenda.queue_to_publish(name)
      takedowns.take_down(@site, edit record)
    }
    :publish => editions.publish(@site, edit record)
  }

  // The step may have begun a head start, which may even be over by now.
  @agenda.narrow(name, Clock.now(), record.story.next_change(began))
}
