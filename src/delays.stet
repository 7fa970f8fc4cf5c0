// Reports of late and missing editions, which have to outlast a crash or a stuck reader.
import ./names { Name }
import ./output
import ./records { Record }
import ./report
import ./site as sites { Site }
import ./stories { Role }

// Reports an event that the saved record will keep from being noticed again. In this order, a crash
// or a stuck reader may repeat the report, but can't lose it.
pub fn report_and_save(
  site: Site,
  edit record: Record,
  role: Role,
  title: Name,
  now: Moment,
  event: Str,
) {
  line = report.line(now, record.name(), role, title, event)
  if not output.print(line) { record.note_unreported(line) }
  record.save(site)
}

pub fn repeat_reports(site: Site, edit record: Record) {
  if record.story.unreported.is_empty() or not output.is_keeping_up() { return }
  for line in record.story.unreported {
    if not output.print(line) { return }
  }

  record.note_reported()
  record.save(site)
}

// An edition that will never come out is the longest delay of all, so it mustn't go unmentioned.
pub fn report_absence(site: Site, edit record: Record, role: Role, title: Name) {
  now = Clock.now()
  is_newly_missed = record.story.verdict_on(role, title, now) is :expired(_)
    and record.story.version(role).is_newly_missed(title, now)
  if not is_newly_missed and not record.story.is_stranded(role, title, now) { return }

  event = "not published: {report.standing(record.story, role, title, now)}"
  if is_newly_missed {
    record.note_missed(role, title)
    report_and_save(site, edit record, role, title, now, event)
  } else {
    report.print(now, record.name(), role, title, event)
  }
}
