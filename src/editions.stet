// Puts up a story's editions, which are its folders in each title, and switches them to its update.
import error
import ./delays
import ./failures { failure_of, for_each_title, pass_on }
import ./names { Name }
import ./plans { Contents }
import ./records { Record }
import ./recovery
import ./report
import ./site as sites { Site }
import ./stories { Role, Story }
import ./takedowns
import ./versions

// Puts up whatever is allowed and isn't public yet.
pub fn publish(site: Site, edit record: Record) {
  // The lock was free after the takedown step, so another command may have published and crashed.
  claim before put_up(_, _, _, title, _) { recovery.recover_publication(title: title) returned _ }

  record.read_withdrawal_marks(site)
  var served = List<Name>()
  failure = failure_of(() => { served = recovery.inspect_leads(site, edit record) })
  put_up_editions(site, edit record)
  pass_on(failure)

  if not served.is_empty() and record.has_news { record.save(site) }
  delays.repeat_reports(site, edit record)
  adopt_update(site, edit record)
  check_stored(site, record.story)
}

// A restored record's files may be gone, and their embargo would be too late to find that out.
fn check_stored(site: Site, story: Story) {
  for role in Role.all {
    if story.needs_files_of(role, Clock.now()) and not site.is_stored(story.version(role)) {
      fail error.other(match role {
        :current => "its files are gone, so submit it again"
        :update => "its update's files are gone, so schedule that again"
      })
    }
  }
}

fn adopt_update(site: Site, edit record: Record) {
  replaced = record.story.current.folder()
  record.adopt_update(Clock.now())
  if record.story.uses_folder(replaced) { return }

  record.save(site)
  site.remove_copy(record.name(), replaced)  // Another may be a submission that's under way.
}

// The switch comes first, so that a title goes straight to the version that's due.
fn put_up_editions(site: Site, edit record: Record) {
  for_each_title(record.story.planned_titles(), title => {
    failure = failure_of(() => switch_if_due(site, edit record, title))
    follow_plan(site, edit record, title)
    pass_on(failure)
  })
}

fn switch_if_due(site: Site, edit record: Record, title: Name) {
  if record.story.update is none { return }
  recovery.recover_publication(site, edit record, title)
  if not record.story.is_due_to_switch(title, Clock.now()) { return }

  _ = recovery.inspect(site, edit record, title)  // The switch mustn't hide a break.
  delays.report_absence(site, edit record, :current, title)
  put_up(site, edit record, :update, title, shown: Map())
}

// Puts up what the title lacks of the version that it follows.
fn follow_plan(site: Site, edit record: Record, title: Name) {
  recovery.recover_publication(site, edit record, title)
  shown = recovery.inspect(site, edit record, title)
  put_up(site, edit record, record.story.role_in(title), title, shown)
  for role in Role.all { delays.report_absence(site, edit record, role, title) }
}

// Swaps a new revision in where that version is public, so that readers see no gap. A title that
// has switched gets it even if it's down. Whatever is left of the old one comes down even if that
// fails, since its terms are no longer known.
pub fn correct(site: Site, edit record: Record, role: Role) {
  // It makes no switch, and undoes none, even one that a crash left unsaved.
  claim before put_up(_, target, version, title, _) {
    (version is :update) == stories.is_switched(target.story, title)
      and recovery.recover_switch(title: title) returned _
  }

  failure = failure_of(() => swap_in_revision(site, edit record, role))
  takedowns.take_down(site, edit record)
  pass_on(failure)
}

fn swap_in_revision(site: Site, edit record: Record, role: Role) {
  for_each_title(record.story.planned_titles(), title => {
    recovery.recover_switch(site, edit record, title)
    if record.story.role_in(title) != role { return }
    if role is :current { site.check_in_place() }
    if role is :update or site.is_public(record.name(), title) {
      put_up(site, edit record, role, title, shown: Map())
    }
  })
}

fn put_up(site: Site, edit record: Record, role: Role, title: Name, shown: Contents) {
  // The time that's noted is read after the move into public.
  claim before Story.note_public(_, noted, at, _) {
    noted == title
      and Site.expose(title: title) returned _
      and last Clock.now returned now
      and at == now
      and after Site.expose(_, _, _) returned _ { recovery.is_timed_and_synced(title) }
  }

  // A title that's put up after a break is noted as back.
  claim if succeeds and Site.expose returned _ { record.story.is_up(title) }

  name = record.name()
  added = complete_edition(site, edit record, role, title, shown) catch e {
    if not site.has_withdrawal_mark(name, title) { fail e }
    return site.clear_staging(name)  // A withdrawal has overtaken it, so there's nothing to put up.
  }

  if added.is_empty() { return }

  now = Clock.now()
  if role != record.story.role_in(title) { recovery.note_switch(site, edit record, title, now) }
  version = record.story.version(role)
  if version.publications.has(title) {
    report.print(now, name, role, title, report.added(version.plan, added, now))
  }

  if record.story.is_up(title) {
    site.sync_title(title)
  } else {
    recovery.record_publication(site, edit record, title, now, is_estimate: false)
  }

  site.clear_staging(name)
}

// Replaces the title's edition if it lacks anything, and returns the files that it lacked.
fn complete_edition(
  site: Site,
  edit record: Record,
  role: Role,
  title: Name,
  shown: Contents,
) -> Contents {
  // What goes public is what was just staged, and the rules allow all of it by the latest reading
  // of the clock.
  claim before Site.expose(_, name, target) {
    name == (old record).story.name()
      and last Clock.now returned now
      and stories.may_show_as((old record).story, role, target, now)
      and last Site.stage(_, staged, staged_for, files) returned _
      and staged_for == target
      and identical(staged, stories.version_of((old record).story, role))
      and every file: Name {
        files.get(file) == versions.due_source(staged.plan, file, now)
      }
  }

  // No mark was found once the folder had been staged. A later withdrawal removes that folder.
  claim before Site.expose(_, name, target) {
    last Site.has_withdrawal_mark(_, marked, from) returned false
      and marked == name
      and from == target
      and after Site.stage(_, _, _, _) returned _ { Site.has_withdrawal_mark called }
  }

  // Once the story is back, only the saved record could show that it was down.
  claim before Site.expose(_, _, target) {
    if (old record).has_news and (old record).story.is_down(target) {
      any Site.save(_, saved) returned _ { identical(saved, (old record).story) }
    }
  }

  loop {
    files = record.story.files_of(role, title, Clock.now())
    lacking = files.filter((file, source) => shown.get(file) != source)
    if lacking.is_empty() { return lacking }
    if record.has_news and record.story.is_down(title) { record.save(site) }
    site.mark_titles(record.name(), [title])  // The takedown step may have failed to.
    site.stage(record.story.version(role), title, files)

    // A withdrawal doesn't wait long for the lock, so there may have been one since the load.
    if site.has_withdrawal_mark(record.name(), title) {
      fail error.other("it has just been withdrawn")
    }

    // Staging takes time, in which a license may end or the clock may be set back.
    if record.story.files_of(role, title, Clock.now()) == files {
      site.expose(record.name(), title)
      return lacking
    }
  }
}
