// The `submit`, `schedule` and `cancel` commands. None of them needs the publisher to be running.
import error
import ./drafts { Draft }
import ./editions
import ./failures { no_such_story, no_such_title }
import ./names { Name }
import ./output
import ./plans { Plan }
import ./records { Record }
import ./recovery
import ./site as sites { Site, StoryLock }
import ./stories { Role, Story }
import ./versions { Submission }

// Takes a private copy of a story, a correction or an update. Nothing counts until its record is
// saved.
pub fn submit(site: Site, path: Path, role: Role) {
  draft = Draft.open(path)
  plan = draft.plan
  name = plan.story
  if site.find_withdrawal_mark(name, :every_title) is not none { fail withdrawn_for_good(name) }
  check_titles(site, plan)
  if role is :update { _ = site.load_existing(name) }  // The lock would leave a folder behind.

  _turn = site.lock_copies(name)
  earlier = site.load(name)
  if earlier is some(story) {
    // This is checked again under the lock.
    check_revision(recovery.outlook(site, story) catch _ { story }, role, plan)
  }

  check_name_is_free(site, plan, earlier)

  // The copy may replace a later revision, whose files are all that's known of a title.
  if earlier is some(story) {
    unrecorded = site.titles_of(:record(story)).filter(title => not story.has_named(title))
    site.mark_titles(name, unrecorded)
  }

  revision = earlier?.next_revision() else 1
  for leftover in site.copies_of_revision(name, revision) {
    discard_if_unsaved(site, name, leftover)
  }

  folder = sites.new_copy_folder(revision)
  add_revision(site, draft, role, folder) catch e {
    discard_if_unsaved(site, name, folder) catch _ {}  // The first problem is the one to report.
    fail e
  }
}

fn add_revision(site: Site, draft: Draft, role: Role, folder: Str) {
  // A plan only enters a record with the folder in which its own files were just stored.
  claim before Record.create(_, entered) { is_just_stored(entered) }
  claim before Record.revise(_, _, entered, _) { is_just_stored(entered) }

  name = draft.plan.story
  submission = site.store_copy(draft, folder)

  // The story may have been published or withdrawn during the copy, so it's loaded again.
  lock = site.lock_story(name, forever)
  var record = next_record(site, lock, role, submission)
  record.save(site)
  revision = record.story.version(role).revision
  if role is :update {
    _ = output.print("{name}: scheduled revision {revision}")
  } else {
    _ = output.print("{name}: submitted revision {revision}")
    if record.story.update is not none { _ = output.print("{name}: its update is unchanged") }
  }

  editions.correct(site, edit record, role)
  if revision > 1 { site.sync_titles(record.story) }
  site.remove_unused_copies(record.story)
}

spec fn is_just_stored(submission: Submission) -> Bool {
  last Site.store_copy(_, draft, folder) returned _
    and identical(submission.plan, draft.plan)
    and submission.folder == folder
}

// A copy that's left behind could keep the disk too full to save a record. But a save that
// failed may still have taken effect, so the record decides.
fn discard_if_unsaved(site: Site, name: Name, folder: Str) {
  claim before Site.remove_copy(_, story, removed) {
    last Site.load(_, story) returned saved
      and if saved is some(found) {
        found.current.folder() != removed
          and if found.update is some(update) { update.version.folder() != removed }
      }
  }

  if site.load(name)?.uses_folder(folder) != true { site.remove_copy(name, folder) }
}

// Returns the record that submitting this plan would leave.
fn next_record(site: Site, lock: StoryLock, role: Role, submission: Submission) -> Record {
  from lock

  // A new revision hides any publication that a crash left unrecorded.
  claim before Record.revise(earlier, _, _, _) {
    every title: Name {
      if stories.is_planned(earlier.story, title) {
        recovery.recover_publication(title: title) called
      }
    }
  }

  // A title is only named for the first time if it was found to have nothing of this name.
  claim before Record.revise(earlier, _, next, _) {
    every title, _ in next.plan.titles {
      stories.was_named(earlier.story, title)
        or Site.has_title_mark(_, next.plan.story, title) returned true
        or Site.is_public(_, next.plan.story, title) returned false
    }
  }

  plan = submission.plan
  var record = Record.load(site, lock) else {
    if role is :update { fail no_such_story(plan.story) }
    check_name_is_free(site, plan, earlier: none)
    return Record.create(lock, submission)
  }

  record.read_withdrawal_marks(site)
  if role is :update {
    // Once the update is replaced, nothing could show that a title had switched to it.
    for title in record.story.planned_titles() { recovery.recover_switch(site, edit record, title) }
  }

  recovery.inspect_all(site, edit record)
  record.adopt_update(Clock.now())
  check_revision(record.story, role, plan)
  check_name_is_free(site, plan, record.story)
  record.revise(role, submission, Clock.now())
  record
}

fn check_revision(story: Story, role: Role, plan: Plan) {
  if story.withdrawn is not none { fail withdrawn_for_good(story.name()) }
  if story.left_out(role, plan) is some(title) {
    fail error.other(
      "the update of {story.name()} has to name {title}, like every title of its current plan"
    )
  }
}

fn withdrawn_for_good(name: Name) -> error.Error {
  error.other("{name} has been withdrawn for good")
}

fn check_titles(site: Site, plan: Plan) {
  known = site.titles_for_plans()
  for title, _ in plan.titles {
    if not known.has(title) { fail no_such_title(title) }
    if not site.can_move_to(title) {
      fail error.other("the title {title} isn't on the same file system as private/")
    }
  }
}

// The publisher removes what doesn't belong under a story's name. So a plan can't add a title that
// has something of that name, such as its css folder, and a new story's has to be free everywhere.
fn check_name_is_free(site: Site, plan: Plan, earlier: Story?) {
  claim if succeeds and earlier is some(story) {
    every title, _ in plan.titles {
      stories.was_named(story, title)
        or Site.has_title_mark(_, plan.story, title) returned true
        or Site.is_public(_, plan.story, title) returned false
    }
  }

  titles = if earlier is some(story) {
    plan.titles.keys().filter(title => not story.has_named(title))
  } else {
    site.titles_for_plans()
  }

  for at, title in titles {
    invariant every done in titles[..at] {
      Site.has_title_mark(_, plan.story, done) returned true
        or Site.is_public(_, plan.story, done) returned false
    }

    if earlier is not none and site.has_title_mark(plan.story, title) { continue }
    site.check_in_place()
    if site.is_public(plan.story, title) {
      fail error.other("{title} already has something named {plan.story}")
    }
  }
}

// Discards the story's update.
pub fn cancel(site: Site, name: Name) {
  _ = site.load_existing(name)  // The lock would leave a folder behind.
  lock = site.lock_story(name, forever)
  var record = Record.load(site, lock) else fail no_such_story(name)
  folder = folder_to_cancel(recovery.outlook(site, record.story))
  record.cancel_update(Clock.now())
  record.save(site)
  _ = output.print("{name}: canceled its update")
  site.remove_copy(name, folder)
  site.clear_staging(name)  // A switch that failed may have left links to those files.
}

fn folder_to_cancel(story: Story) -> Text {
  update = story.update else fail error.other("{story.name()} has no update")
  if update.has_been_shown {
    fail error.other(
      "a title has already shown the update of {story.name()}, so it's too late to cancel"
    )
  }

  update.version.folder()
}
