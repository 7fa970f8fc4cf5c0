// Brings a story's editions, which are its folders in each title, in line with the rules.
import error
import io
import system
import ./names { Name }
import ./output
import ./plans { Contents }
import ./records { Record }
import ./report
import ./site as sites { Site }
import ./stories { Role, Story, Withdrawal }
import ./versions

// Removes whatever is public and isn't allowed. That covers titles that the plan has dropped.
pub fn take_down(site: Site, edit record: Record) {
  claim never uses Site.expose
  claim trim_editions called and if succeeds { trim_editions returned _ }

  record.reconcile_marks(site) catch e {
    inspect_and_trim(site, edit record)
    fail e
  }

  inspect_and_trim(site, edit record)
}

fn inspect_and_trim(site: Site, edit record: Record) {
  served = inspect_leads(site, edit record) catch e {
    trim_editions(site, edit record)
    fail e
  }

  trim_editions(site, edit record)

  // Saving slows the takedowns, so it's left to `publish` unless the evidence has just come down.
  if served.any(lead => not site.is_public(record.name(), lead)) { record.save(site) }
}

fn trim_editions(site: Site, edit record: Record) {
  claim before trim_edition(_, trimmed, title) { sites.is_known_title(trimmed.story, title) }

  // Trouble in one title doesn't cost another its turn.
  claim Site.titles failed
    or (last Site.titles returned listed and every title in listed {
      if stories.was_named((old record).story, title) { trim_edition(title: title) called }
    })

  claim every title: Name {
    if stories.is_planned((old record).story, title) { trim_edition(title: title) called }
  }

  claim if succeeds { Site.titles returned _ and trim_edition never failed }

  var problems = List<Text>()
  listed = site.titles_of(record.story) catch e {
    problems.push("{e}")
    []
  }

  titles = listed + record.story.planned_titles().filter(title => not listed.has(title))
  for at, title in titles {
    invariant stories.has_same_plans(record.story, (old record).story)
    invariant every done in titles[..at] { trim_edition(title: done) called }
    invariant if problems.is_empty() { trim_edition never failed }

    // This comes first, since trimming may remove the evidence. But a full disk mustn't keep
    // anything public.
    recover_publication(site, edit record, title) catch e { problems.push("{e}") }
    trim_edition(site, record, title) catch e { problems.push("{e}") }
  }

  fail_for(problems)
}

// Notes whether the title still has the whole story, and returns the files that it has. Only the
// disk can say, since a takedown may not have been saved, as when the record was damaged.
fn inspect(site: Site, edit record: Record, title: Name) -> Contents {
  claim stories.has_same_plans(record.story, (old record).story)

  now = Clock.now()
  shown = site.shown_files(record.story.version_in(title), title) catch e {
    record.note_seen(title, is_whole: false, now)
    fail e
  }

  record.note_seen(title, record.story.version_in(title).plan.is_whole(shown), now)
  shown
}

// What the other titles may show depends on this. Returns the leads, if one is now found to have
// had all of its head start.
fn inspect_leads(site: Site, edit record: Record) -> List<Name> {
  leads = record.story.unserved_leads()
  for_each_title(leads, lead => {
    recover_switch(site, edit record, lead) catch _ {}  // The title's own turn reports the trouble.
    _ = inspect(site, edit record, lead)
  })

  if record.story.unserved_leads() == leads { [] } else { leads }
}

// Call this before a new plan, since after it no edition is of the latest revision. One that can't
// be inspected counts as down, and `correct` reports the trouble.
pub fn inspect_all(site: Site, edit record: Record) {
  claim every title: Name {
    if stories.is_planned(record.story, title) { recover_publication(title: title) called }
  }

  titles = record.story.planned_titles()
  for at, title in titles {
    invariant every done in titles[..at] { recover_publication(title: done) called }
    invariant stories.has_same_plans(record.story, (old record).story)

    recover_publication(site, edit record, title) catch _ {}
    _ = inspect(site, edit record, title) catch _ { continue }
  }
}

// A crash can come between a switch and its save. It's then saved at once, and apart from its time,
// since a takedown may be about to remove the evidence.
pub fn recover_switch(site: Site, edit record: Record, title: Name) {
  claim stories.has_same_plans(record.story, (old record).story)

  if not site.has_unsaved_switch(record.story, title) { return }
  note_switch(site, edit record, title, Clock.now())
  record.save(site)
}

fn note_switch(site: Site, edit record: Record, title: Name, now: Moment) {
  record.note_switched(title, now)
  site.mark_switch(record.story.version(:update), title)
}

// For a command that has no lock, or has to change nothing.
pub fn find_switch(site: Site, edit story: Story, title: Name) {
  if site.has_unsaved_switch(story, title) { story.note_switched(title, Clock.now()) }
}

// A crash can come between putting a story up and saving the time. The present is then the earliest
// time that's sure not to shorten a head start.
fn recover_publication(site: Site, edit record: Record, title: Name) {
  claim stories.has_same_plans(record.story, (old record).story)
  claim if succeeds { recover_switch(title: title) returned _ }
  claim before Story.note_public(_, noted, at, _) {
    noted == title
      and last Site.shown_files(_, _, title) returned shown
      and not shown.is_empty()
      and last Clock.now returned now
      and at == now
      and after Site.shown_files(_, _, _) returned _ { is_timed_and_synced(title) }
  }

  recover_switch(site, edit record, title)
  if record.story.is_up(title) { return }
  terms = record.story.version_in(title).plan.titles.get(title) else return
  shown = site.shown_files(record.story.version_in(title), title)
  if shown.is_empty() { return }
  if record.story.is_down(title) and not record.story.version_in(title).plan.is_whole(shown) {
    return
  }

  now = Clock.now()
  if now < terms.embargo { return }  // The clock was set back, so it will be published afresh.
  record_publication(site, edit record, title, now, is_estimate: true)
}

spec fn is_timed_and_synced(title: Name) -> Bool {
  Clock.now called and Site.sync_title(title: title) returned _
}

fn record_publication(
  site: Site,
  edit record: Record,
  title: Name,
  now: Moment,
  is_estimate: Bool,
) {
  claim stories.has_same_plans(record.story, (old record).story)

  // A head start mustn't count from a publication that a power cut could still undo.
  site.sync_title(title)
  role = record.story.role_in(title)
  is_return = record.story.version(role).publications.has(title)
  record.note_public(title, now, is_estimate)
  if is_return { return record.save(site) }
  report_and_save(
    site,
    edit record,
    role,
    title,
    now,
    report.published(record.story.version(role).publications[title]),
  )
}

// Reports an event that the saved record will keep from being noticed again. In this order, a crash
// or a stuck reader may repeat the report, but can't lose it.
fn report_and_save(
  site: Site,
  edit record: Record,
  role: Role,
  title: Name,
  now: Moment,
  event: Str,
) {
  line = report.line(now, record.name(), role, title, event)
  if not output.print(line) { record.note_unreported(line) }
  record.save(site)
}

fn repeat_reports(site: Site, edit record: Record) {
  if record.story.unreported.is_empty() or not output.is_keeping_up() { return }
  for line in record.story.unreported {
    if not output.print(line) { return }
  }

  record.note_reported()
  record.save(site)
}

// Leaves only the files that are allowed, and of the latest revision.
fn trim_edition(site: Site, record: Record, title: Name) {
  claim if succeeds {
    Site.is_public(name: record.story.name(), title: title) returned false
      or Site.remove_edition(name: record.story.name(), title: title) returned _
      or (last Clock.now returned now
        and stories.may_show(record.story, title, now)
        and last Site.public_names(_, record.story.name(), title) returned files
        and every file in files {
          Site.remove_from_edition(_, record.story.name(), title, file) returned _
            or is_due_to_stay(record.story, title, file, now)
        })
  }

  // Whatever fails, it tries to remove each file that it finds and that isn't allowed.
  claim Site.public_names never returned _
    or (last Clock.now returned now
      and last Site.public_names(_, record.story.name(), title) returned files
      and every file in files {
        Site.remove_from_edition(_, record.story.name(), title, file) called
          or is_due_to_stay(record.story, title, file, now)
      })

  // Nothing comes down that's allowed, and of the latest revision.
  claim before Site.remove_edition(_, name, target) {
    name == record.story.name()
      and target == title
      and last Clock.now returned now
      and every file: Name { not is_due_to_stay(record.story, title, file, now) }
  }

  claim before Site.remove_from_edition(_, name, target, file) {
    name == record.story.name()
      and target == title
      and last Clock.now returned now
      and not is_due_to_stay(record.story, title, file, now)
  }

  if not site.is_public(record.name(), title) { return }

  now = Clock.now()
  visible = record.story.visible_files(title, now)
  shown = site.shown_files(record.story.version_in(title), title) catch e {
    // What has expired comes down all the same.
    safe = unbarred(record.story, title, visible, shown: Map(), now)
    keep_only(site, record.story, title, safe, shown: Map(), now)
    fail e
  }

  kept = unbarred(record.story, title, visible.filter(file => shown.has(file)), shown, now)
  keep_only(site, record.story, title, kept, shown, now)
}

// Leaves out the files that lack a license. A stand-in may stay until its picture replaces it.
fn unbarred(story: Story, title: Name, files: [Name], shown: Contents, now: Moment) -> Set<Name> {
  claim every file: Name {
    result.has(file)
      == (files.has(file)
        and versions.is_cleared_to_show(
          stories.followed(story, title).plan,
          file,
          shown.get(file),
          now,
        ))
  }

  plan = story.version_in(title).plan
  Set.of(files.filter(file => not plan.bars(file, shown.get(file), now)))
}

spec fn is_allowed(story: Story, title: Name, file: Name, source: Name?, now: Moment) -> Bool {
  plan = stories.followed(story, title).plan
  stories.may_show(story, title, now)
    and versions.due_source(plan, file, now) is not none
    and versions.is_cleared_to_show(plan, file, source, now)
}

spec fn is_due_to_stay(story: Story, title: Name, file: Str, now: Moment) -> Bool {
  Name.of(file) is some(known)
    and if last Site.shown_files returned shown {
      shown.has(known) and is_allowed(story, title, known, shown.get(known), now)
    } else {
      is_allowed(story, title, known, none, now)
    }
}

fn keep_only(site: Site, story: Story, title: Name, kept: Set<Name>, shown: Contents, now: Moment) {
  if kept.is_empty() { return remove_whole(site, story, title, now) }
  remove_others(site, story, title, kept, shown, now)
}

fn remove_whole(site: Site, story: Story, title: Name, now: Moment) {
  site.remove_edition(story.name(), title)
  role = if story.is_cut_short(title, now) { Role.update } else { story.role_in(title) }
  report.print(now, story.name(), role, title, report.taken_down(story.verdict(title, now), now))
}

fn remove_others(
  site: Site,
  story: Story,
  title: Name,
  kept: Set<Name>,
  shown: Contents,
  now: Moment,
) {
  claim Site.public_names never returned _
    or (last Site.public_names(_, story.name(), title) returned files and every file in files {
      Site.remove_from_edition(_, story.name(), title, file) called or is_among(kept, file)
    })

  claim if succeeds {
    last Site.public_names(_, story.name(), title) returned files and every file in files {
      Site.remove_from_edition(_, story.name(), title, file) returned _ or is_among(kept, file)
    }
  }

  name = story.name()
  found = site.public_names(name, title)
  var problems = List<Text>()
  for at, file in found {
    invariant every done in found[..at] {
      Site.remove_from_edition(_, name, title, done) called or is_among(kept, done)
    }

    invariant if problems.is_empty() {
      every done in found[..at] {
        Site.remove_from_edition(_, name, title, done) returned _ or is_among(kept, done)
      }
    }

    if Name.of(file) is some(known) and kept.has(known) { continue }
    site.remove_from_edition(name, title, file) catch e {
      problems.push("{e}")
      continue
    }

    report.print(
      now,
      name,
      story.role_in(title),
      title,
      report.removed(story.version_in(title).plan, shown, file, now),
    )
  }

  fail_for(problems)
}

spec fn is_among(names: Set<Name>, file: Str) -> Bool {
  Name.of(file) is some(known) and names.has(known)
}

// For a story whose lock can't be had. A record is replaced in one step, so it's safe to read.
pub fn take_down_unlocked(site: Site, name: Name) {
  saved = site.load(name) catch e {
    take_down_everywhere(site, name) catch other { fail_for(["{e}", "{other}"]) }
    fail e
  }

  var story = saved else return
  var problems = List<Text>()
  site.reconcile_marks(edit story) catch e { problems.push("{e}") }
  titles = site.titles_of(story)
  for title in titles {
    invariant every known in titles { sites.is_known_title(story, known) }

    find_switch(site, edit story, title) catch e { problems.push("{e}") }
    remove_forbidden(site, story, title) catch e { problems.push("{e}") }
  }

  fail_for(problems)
}

// Unlike a trim, this leaves an older revision. The lock's holder may be about to replace that, and
// wouldn't know that a lead had been down meanwhile.
fn remove_forbidden(site: Site, story: Story, title: Name) {
  claim if succeeds {
    Site.is_public(name: story.name(), title: title) returned false
      or Site.remove_edition(name: story.name(), title: title) returned _
      or (last Clock.now returned now and stories.may_show(story, title, now))
  }

  claim before Site.remove_edition(_, name, target) {
    name == story.name()
      and last Clock.now returned now
      and not stories.may_show(story, target, now)
  }

  claim before Site.remove_from_edition(_, name, target, file) {
    name == story.name()
      and last Clock.now returned now
      and last known_sources returned shown
      and not (Name.of(file) is some(known)
        and is_allowed(story, target, known, shown.get(known), now))
  }

  name = story.name()
  if not site.is_public(name, title) { return }

  now = Clock.now()
  visible = story.visible_files(title, now)
  if visible.is_empty() { return remove_whole(site, story, title, now) }

  found = site.public_names(name, title).filter_map(file => Name.of(file))
  shown = known_sources(site, name, title)
  remove_others(site, story, title, unbarred(story, title, visible + found, shown, now), shown, now)
}

// If nothing can be traced, whatever could be an unlicensed picture comes down. The step fails
// anyway, for want of the lock.
fn known_sources(site: Site, name: Name, title: Name) -> Contents {
  site.trace_files(name, title) catch _ { Map() }
}

// For a story whose record can't be read. Nothing then says that it's still allowed.
pub fn take_down_everywhere(site: Site, name: Name) {
  for_each_title(site.titles_without_record(name), title => if site.is_public(name, title) {
    site.remove_edition(name, title)
    report.print(Clock.now(), name, :current, title, "taken down, as its record can't be read")
  })
}

// For withdrawals that can't be saved in the story's record. This needs no lock and no space.
pub fn take_down_withdrawn(site: Site, name: Name, withdrawals: [Withdrawal]) {
  // It only removes the story where it's withdrawn, and keeps to a readable record's titles.
  claim before Site.remove_edition(_, removed, title) {
    removed == name
      and stories.is_covered(withdrawals, title)
      and (Site.load(name: name) failed
        or (last Site.load(_, name) returned some(story) and sites.is_known_title(story, title)))
  }

  // In this order, whatever a stuck command has staged is either never moved, or is found.
  claim before remove_withdrawn(_, _, title, _) { Site.cancel_staging(_, name, title) called }
  claim if succeeds {
    last possible_titles returned titles and every title in titles {
      if stories.is_covered(withdrawals, title) { is_cleared(name, title) }
    }
  }

  var problems = List<Text>()
  titles = possible_titles(site, name, edit problems)
  for at, title in titles {
    invariant if problems.is_empty() {
      every done in titles[..at] {
        if stories.is_covered(withdrawals, done) { is_cleared(name, done) }
      }
    }

    withdrawal = withdrawals.first_where(asked => asked.covers(title)) else continue
    site.cancel_staging(name, title) catch e { problems.push("{e}") }
    remove_withdrawn(site, name, title, withdrawal.at) catch e { problems.push("{e}") }
  }

  fail_for(problems)
}

spec fn is_cleared(name: Name, title: Name) -> Bool {
  Site.cancel_staging(_, name, title) returned _
    and (Site.is_public(_, name, title) returned false
      or Site.remove_edition(_, name, title) returned _)
}

// Returns the titles that the story may be in, and adds a problem if there could be others.
fn possible_titles(site: Site, name: Name, edit problems: List<Text>) -> List<Name> {
  saved = site.load(name) catch _ { return site.titles_without_record(name) }
  story = saved else fail error.other("the record of {name} has just been deleted")
  site.titles_of(story) catch e {
    problems.push("{e}")
    story.named_titles()
  }
}

fn remove_withdrawn(site: Site, name: Name, title: Name, at: Moment) {
  if site.is_public(name, title) {
    site.remove_edition(name, title)
    now = Clock.now()
    report.print(now, name, :current, title, report.taken_down(:withdrawn(at), now))
  }

  site.sync_title(title)
}

// Puts up whatever is allowed and isn't public yet.
pub fn publish(site: Site, edit record: Record) {
  // The lock was free after the takedown step, so another command may have published and crashed.
  claim before put_up(_, _, _, title, _) { recover_publication(title: title) returned _ }

  record.read_withdrawal_marks(site)
  served = inspect_leads(site, edit record) catch e {
    put_up_editions(site, edit record)
    fail e
  }

  put_up_editions(site, edit record)
  if not served.is_empty() and record.has_news { record.save(site) }
  repeat_reports(site, edit record)
  adopt_update(site, edit record)
  check_stored(site, record.story)
}

// A restored record's files may be gone, and their embargo would be too late to find that out.
fn check_stored(site: Site, story: Story) {
  for role in Role.all {
    if story.needs_files_of(role, Clock.now()) and not site.is_stored(story.version(role)) {
      fail error.other(match role {
        :current => "its files are gone, so submit it again"
        :update => "its update's files are gone, so schedule that again"
      })
    }
  }
}

fn adopt_update(site: Site, edit record: Record) {
  replaced = record.story.current.folder()
  record.adopt_update(Clock.now())
  if record.story.uses_folder(replaced) { return }

  record.save(site)
  site.remove_copy(record.name(), replaced)  // Another may be a submission that's under way.
}

// The switch comes first, so that a title goes straight to the version that's due.
fn put_up_editions(site: Site, edit record: Record) {
  for_each_title(record.story.planned_titles(), title => {
    switch_if_due(site, edit record, title) catch e {
      follow_plan(site, edit record, title)
      fail e
    }

    follow_plan(site, edit record, title)
  })
}

fn switch_if_due(site: Site, edit record: Record, title: Name) {
  if record.story.update is none { return }
  recover_publication(site, edit record, title)
  if not record.story.is_due_to_switch(title, Clock.now()) { return }

  _ = inspect(site, edit record, title)  // The switch mustn't hide a break.
  report_absence(site, edit record, :current, title)
  put_up(site, edit record, :update, title, shown: Map())
}

// Puts up what the title lacks of the version that it follows.
fn follow_plan(site: Site, edit record: Record, title: Name) {
  recover_publication(site, edit record, title)
  shown = inspect(site, edit record, title)
  put_up(site, edit record, record.story.role_in(title), title, shown)
  for role in Role.all { report_absence(site, edit record, role, title) }
}

// An edition that will never come out is the longest delay of all, so it mustn't go unmentioned.
fn report_absence(site: Site, edit record: Record, role: Role, title: Name) {
  now = Clock.now()
  is_newly_missed = record.story.verdict_on(role, title, now) is :expired(_)
    and record.story.version(role).is_newly_missed(title, now)
  if not is_newly_missed and not record.story.is_stranded(role, title, now) { return }

  event = "not published: {report.standing(record.story, role, title, now)}"
  if is_newly_missed {
    record.note_missed(role, title)
    report_and_save(site, edit record, role, title, now, event)
  } else {
    report.print(now, record.name(), role, title, event)
  }
}

// Swaps a new revision in where that version is public, so that readers see no gap. A title that
// has switched gets it even if it's down. Whatever is left of the old one comes down even if that
// fails, since its terms are no longer known.
pub fn correct(site: Site, edit record: Record, role: Role) {
  // It makes no switch, and undoes none, even one that a crash left unsaved.
  claim before put_up(_, target, version, title, _) {
    (version is :update) == stories.is_switched(target.story, title)
      and recover_switch(title: title) returned _
  }

  for_each_title(record.story.planned_titles(), title => {
    recover_switch(site, edit record, title)
    if record.story.role_in(title) != role { return }
    if role is :update or site.is_public(record.name(), title) {
      put_up(site, edit record, role, title, shown: Map())
    }
  }) catch e {
    take_down(site, edit record)
    fail e
  }

  take_down(site, edit record)
}

fn put_up(site: Site, edit record: Record, role: Role, title: Name, shown: Contents) {
  // The time that's noted is read after the move into public.
  claim before Story.note_public(_, noted, at, _) {
    noted == title
      and Site.expose(title: title) returned _
      and last Clock.now returned now
      and at == now
      and after Site.expose(_, _, _) returned _ { is_timed_and_synced(title) }
  }

  // A title that's put up after a break is noted as back.
  claim if succeeds and Site.expose returned _ { record.story.is_up(title) }

  name = record.name()
  added = complete_edition(site, edit record, role, title, shown) catch e {
    if not site.has_withdrawal_mark(name, title) { fail e }
    return site.clear_staging(name)  // A withdrawal has overtaken it, so there's nothing to put up.
  }

  if added.is_empty() { return }

  now = Clock.now()
  if role != record.story.role_in(title) { note_switch(site, edit record, title, now) }
  version = record.story.version(role)
  if version.publications.has(title) {
    report.print(now, name, role, title, report.added(version.plan, added, now))
  }

  if record.story.is_up(title) {
    site.sync_title(title)
  } else {
    record_publication(site, edit record, title, now, is_estimate: false)
  }

  site.clear_staging(name)
}

// Replaces the title's edition if it lacks anything, and returns the files that it lacked.
fn complete_edition(
  site: Site,
  edit record: Record,
  role: Role,
  title: Name,
  shown: Contents,
) -> Contents {
  // What goes public is what was just staged, and the rules allow all of it by the latest reading
  // of the clock.
  claim before Site.expose(_, name, target) {
    name == (old record).story.name()
      and last Clock.now returned now
      and stories.may_show_as((old record).story, role, target, now)
      and last Site.stage(_, staged, staged_for, files) returned _
      and staged_for == target
      and identical(staged, stories.version_of((old record).story, role))
      and every file: Name {
        files.get(file) == versions.due_source(staged.plan, file, now)
      }
  }

  // No mark was found once the folder had been staged. A later withdrawal removes that folder.
  claim before Site.expose(_, name, target) {
    last Site.has_withdrawal_mark(_, marked, from) returned false
      and marked == name
      and from == target
      and after Site.stage(_, _, _, _) returned _ { Site.has_withdrawal_mark called }
  }

  // Once the story is back, only the saved record could show that it was down.
  claim before Site.expose(_, _, target) {
    if (old record).has_news and (old record).story.is_down(target) {
      any Site.save(_, saved) returned _ { identical(saved, (old record).story) }
    }
  }

  loop {
    files = record.story.files_of(role, title, Clock.now())
    lacking = files.filter((file, source) => shown.get(file) != source)
    if lacking.is_empty() { return lacking }
    if record.has_news and record.story.is_down(title) { record.save(site) }
    site.mark_titles(record.name(), [title])  // The takedown step may have failed to.
    site.stage(record.story.version(role), title, files)

    // A withdrawal doesn't wait long for the lock, so there may have been one since the load.
    if site.has_withdrawal_mark(record.name(), title) {
      fail error.other("it has just been withdrawn")
    }

    // Staging takes time, in which a license may end or the clock may be set back.
    if record.story.files_of(role, title, Clock.now()) == files {
      site.expose(record.name(), title)
      return lacking
    }
  }
}

// Trouble in one title doesn't keep the others from their turns.
fn for_each_title(titles: [Name], work: fn(Name) fails io.Error | error.Error) {
  var problems = List<Text>()
  for title in titles {
    work(title) catch e { problems.push("{e}") }
  }

  fail_for(problems)
}

pub fn fail_for(problems: [Text]) {
  if not problems.is_empty() { fail error.other(system.unquoted_line(problems.join("; "))) }
}
