// Brings a story's editions, which are its folders in each title, in line with the rules.
import error
import io
import system
import ./names { Name }
import ./output
import ./records { Record }
import ./report
import ./site as sites { Site, StoryLock }
import ./stories

// Removes whatever is public and isn't allowed. That covers titles that the plan doesn't name.
pub fn take_down(site: Site, edit record: Record) {
  var titles = site.titles()
  for title, _ in record.story.plan.titles { titles.push_unique(title) }
  for_each_title(titles, title => {
    // This comes first, since trimming may remove the evidence. But a full disk mustn't keep
    // anything public.
    recover_publication(site, edit record, title) catch e {
      trim_edition(site, record, title)
      fail e
    }

    trim_edition(site, record, title)
  })
}

// A crash can come between publishing a story and saving the time. The present is then the earliest
// time that's sure not to shorten a head start.
fn recover_publication(site: Site, edit record: Record, title: Name) {
  if record.story.publications.has(title) { return }
  terms = record.story.plan.titles.get(title) else return
  if site.current_files(record.story, title).is_empty() { return }

  now = Clock.now()
  if now < terms.embargo { return }  // The clock was set back, so it will be published afresh.
  record_publication(site, edit record, title, now, is_estimate: true)
}

fn record_publication(
  site: Site,
  edit record: Record,
  title: Name,
  now: Moment,
  is_estimate: Bool,
) {
  // A head start mustn't count from a publication that a power cut could still undo.
  site.sync_title(title)
  record.note_public(title, now, is_estimate)

  report_and_save(site, edit record, title, now, report.published(record.story.publications[title]))
}

// Reports an event that the saved record will keep from being noticed again. In this order, a crash
// or a stuck reader may repeat the report, but can't lose it.
fn report_and_save(site: Site, edit record: Record, title: Name, now: Moment, event: Str) {
  line = report.line(now, record.name(), title, event)
  if not output.print(line) { record.note_unreported(line) }
  record.save(site)
}

fn repeat_reports(site: Site, edit record: Record) {
  if record.story.unreported.is_empty() or not output.is_keeping_up() { return }
  for line in record.story.unreported {
    if not output.print(line) { return }
  }

  record.note_reported()
  record.save(site)
}

fn trim_edition(site: Site, record: Record, title: Name) {
  name = record.name()
  if not site.is_public(name, title) { return }

  now = Clock.now()
  kept = site.current_files(record.story, title)
    .intersection(Set.of(record.story.visible_files(title, now)))
  if kept.is_empty() {
    site.remove_edition(name, title)
    report.print(now, name, title, report.taken_down(record.story.verdict(title, now), now))
    return
  }

  for file in site.public_names(name, title) {
    if Name.of(file) is some(known) and kept.has(known) { continue }
    site.remove_from_edition(name, title, file)
    report.print(now, name, title, report.removed(record.story.plan, file, now))
  }
}

// For a story whose record can't be read. Nothing then says that it's still allowed.
pub fn take_down_everywhere(site: Site, lock: StoryLock) {
  name = lock.name
  for_each_title(site.titles(), title => if site.is_public(name, title) {
    site.remove_edition(name, title)
    report.print(Clock.now(), name, title, "taken down, as its record can't be read")
  })
}

// Puts up whatever is allowed and isn't public yet.
pub fn publish(site: Site, edit record: Record) {
  for_each_title(record.story.plan.titles.keys(), title => {
    put_up(site, edit record, title)
    report_absence(site, edit record, title)
  })

  repeat_reports(site, edit record)
}

// An edition that will never come out is the longest delay of all, so it mustn't go unmentioned.
fn report_absence(site: Site, edit record: Record, title: Name) {
  now = Clock.now()
  is_newly_missed = record.story.verdict(title, now) is :expired(_)
    and not record.story.publications.has(title)
    and not record.story.missed.has(title)
  if not is_newly_missed and not record.story.is_stranded(title, now) { return }

  event = "not published: {report.standing(record.story, title, now)}"
  if is_newly_missed {
    record.note_missed(title)
    report_and_save(site, edit record, title, now, event)
  } else {
    report.print(now, record.name(), title, event)
  }
}

// Swaps a new revision in for the editions that are public, so that readers see no gap. Whatever is
// left of the old one comes down even if that fails, since its terms are no longer known.
pub fn correct(site: Site, edit record: Record) {
  for_each_title(record.story.plan.titles.keys(), title => {
    if site.is_public(record.name(), title) { put_up(site, edit record, title) }
  }) catch e {
    take_down(site, edit record)
    fail e
  }

  take_down(site, edit record)
}

fn put_up(site: Site, edit record: Record, title: Name) {
  name = record.name()
  added = complete_edition(site, record, title)
  if added.is_empty() { return }

  now = Clock.now()
  if record.story.publications.has(title) {
    report.print(now, name, title, report.added(record.story.plan, added, now))
    site.sync_title(title)
  } else {
    record_publication(site, edit record, title, now, is_estimate: false)
  }

  site.clear_staging(name)
}

// Replaces the title's edition if it lacks anything, and returns the files that it lacked.
fn complete_edition(site: Site, record: Record, title: Name) -> List<Name> {
  // What goes public is what was just staged, and the rules allow all of it by the latest reading
  // of the clock.
  claim before Site.expose(_, name, target) {
    name == record.story.plan.story
      and last Clock.now returned now
      and stories.may_show(record.story, target, now)
      and last Site.stage(_, staged, files) returned _
      and identical(staged, record.story)
      and every file: Name {
        files.has(file) == stories.may_include(record.story.plan, file, now)
      }
  }

  shown = site.current_files(record.story, title)
  loop {
    files = record.story.visible_files(title, Clock.now())
    lacking = files.filter(file => not shown.has(file))
    if lacking.is_empty() { return lacking }
    site.stage(record.story, files)

    // Staging takes time, in which a license may end or the clock may be set back.
    if record.story.visible_files(title, Clock.now()) == files {
      site.expose(record.name(), title)
      return lacking
    }
  }
}

// Trouble in one title doesn't keep the others from their turns.
fn for_each_title(titles: [Name], work: fn(Name) fails io.Error) {
  var problems = List<Text>()
  for title in titles {
    work(title) catch e { problems.push("{e}") }
  }

  if not problems.is_empty() { fail error.other(system.unquoted_line(problems.join("; "))) }
}
