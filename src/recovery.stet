// Brings a story's record up to date with what its titles have. They can differ after a crash, or
// after a takedown that couldn't be saved.
import ./delays
import ./failures { for_each_title }
import ./names { Name }
import ./plans { Contents }
import ./records { Record }
import ./report
import ./site as sites { Site }
import ./stories { Story }

// Notes whether the title still has the whole story, and returns the files that it has. Only the
// disk can say, since a takedown may not have been saved, as when the record was damaged.
pub fn inspect(site: Site, edit record: Record, title: Name) -> Contents {
  claim stories.has_same_plans(record.story, (old record).story)

  now = Clock.now()
  shown = site.shown_files(record.story.version_in(title), title) catch e {
    record.note_seen(title, is_whole: false, now)
    fail e
  }

  record.note_seen(title, record.story.version_in(title).plan.is_whole(shown), now)
  shown
}

// What the other titles may show depends on this. Returns the leads, if one is now found to have
// had all of its head start.
pub fn inspect_leads(site: Site, edit record: Record) -> List<Name> {
  leads = record.story.unserved_leads()
  for_each_title(leads, lead => {
    recover_switch(site, edit record, lead) catch _ {}  // The title's own turn reports the trouble.
    _ = inspect(site, edit record, lead)
  })

  if record.story.unserved_leads() == leads { [] } else { leads }
}

// Call this before a new plan, since after it no edition is of the latest revision. One that can't
// be inspected counts as down, and `editions.correct` reports the trouble.
pub fn inspect_all(site: Site, edit record: Record) {
  claim every title: Name {
    if stories.is_planned(record.story, title) { recover_publication(title: title) called }
  }

  titles = record.story.planned_titles()
  for at, title in titles {
    invariant every done in titles[..at] { recover_publication(title: done) called }
    invariant stories.has_same_plans(record.story, (old record).story)

    recover_publication(site, edit record, title) catch _ {}
    _ = inspect(site, edit record, title) catch _ { continue }
  }
}

// A crash can come between a switch and its save. It's then saved at once, and apart from its time,
// since a takedown may be about to remove the evidence.
pub fn recover_switch(site: Site, edit record: Record, title: Name) {
  claim stories.has_same_plans(record.story, (old record).story)

  if not site.has_unsaved_switch(record.story, title) { return }
  note_switch(site, edit record, title, Clock.now())
  record.save(site)
}

pub fn note_switch(site: Site, edit record: Record, title: Name, now: Moment) {
  record.note_switched(title, now)
  site.mark_switch(record.story.version(:update), title)
}

// For a command that has no lock, or has to change nothing.
pub fn find_switch(site: Site, edit story: Story, title: Name) {
  if site.has_unsaved_switch(story, title) { story.note_switched(title, Clock.now()) }
}

// A crash can come between putting a story up and saving the time. The present is then the earliest
// time that's sure not to shorten a head start.
pub fn recover_publication(site: Site, edit record: Record, title: Name) {
  claim stories.has_same_plans(record.story, (old record).story)
  claim if succeeds { recover_switch(title: title) returned _ }
  claim before Story.note_public(_, noted, at, _) {
    noted == title
      and last Site.shown_files(_, _, title) returned shown
      and not shown.is_empty()
      and last Clock.now returned now
      and at == now
      and after Site.shown_files(_, _, _) returned _ { is_timed_and_synced(title) }
  }

  recover_switch(site, edit record, title)
  if record.story.is_up(title) { return }
  terms = record.story.version_in(title).plan.titles.get(title) else return
  shown = site.shown_files(record.story.version_in(title), title)
  if shown.is_empty() { return }
  if record.story.is_down(title) and not record.story.version_in(title).plan.is_whole(shown) {
    return
  }

  now = Clock.now()
  if now < terms.embargo { return }  // The clock was set back, so it will be published afresh.
  record_publication(site, edit record, title, now, is_estimate: true)
}

pub spec fn is_timed_and_synced(title: Name) -> Bool {
  Clock.now called and Site.sync_title(title: title) returned _
}

pub fn record_publication(
  site: Site,
  edit record: Record,
  title: Name,
  now: Moment,
  is_estimate: Bool,
) {
  claim stories.has_same_plans(record.story, (old record).story)

  // A head start mustn't count from a publication that a power cut could still undo.
  site.sync_title(title)
  role = record.story.role_in(title)
  is_return = record.story.version(role).publications.has(title)
  record.note_public(title, now, is_estimate)
  if is_return { return record.save(site) }
  delays.report_and_save(
    site,
    edit record,
    role,
    title,
    now,
    report.published(record.story.version(role).publications[title]),
  )
}

// Returns the story with what has happened since its record was saved. This changes nothing.
pub fn outlook(site: Site, take story: Story) -> Story {
  site.read_withdrawal_marks(edit story)
  for title in story.planned_titles() { find_switch(site, edit story, title) }
  story.adopt_update(Clock.now())
  story
}
