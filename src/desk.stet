// What an editor can do to a story. None of it needs the publisher to be running.
import error
import ./drafts { Draft }
import ./editions
import ./failures { fail_for }
import ./names { Name }
import ./output
import ./plans { Plan }
import ./records { Record }
import ./recovery
import ./report
import ./site as sites { Site, StoryLock }
import ./stories { Role, Story, Withdrawal }
import ./takedowns
import ./versions { Submission }

// A withdrawal has 15 s in all, and may wait twice.
const withdrawal_lock_wait = 3s

// Takes a private copy of a story, a correction or an update. Nothing counts until its record is
// saved.
pub fn submit(site: Site, path: Path, role: Role) {
  draft = Draft.open(path)
  plan = draft.plan
  name = plan.story
  if site.find_withdrawal_mark(name, only: none) is not none { fail withdrawn_for_good(name) }
  check_titles(site, plan)
  if role is :update { _ = load_existing(site, name) }  // The lock would leave a folder behind.

  _turn = site.lock_copies(name)
  earlier = site.load(name)
  if earlier is some(story) {
    // This is checked again under the lock.
    check_revision(outlook(site, story) catch _ { story }, role, plan)
  }

  check_name_is_free(site, plan, earlier)

  // The copy may replace a later revision, whose files are all that's known of a title.
  if earlier is some(story) {
    site.mark_titles(
      name,
      site.titles_of(:record(story)).filter(title => not story.has_named(title)),
    )
  }

  revision = earlier?.next_revision() else 1
  for leftover in site.copies_of_revision(name, revision) {
    discard_if_unsaved(site, name, leftover)
  }

  folder = sites.new_copy_folder(revision)
  add_revision(site, draft, role, folder) catch e {
    discard_if_unsaved(site, name, folder) catch _ {}  // The first problem is the one to report.
    fail e
  }
}

fn add_revision(site: Site, draft: Draft, role: Role, folder: Str) {
  // A plan only enters a record with the folder in which its own files were just stored.
  claim before Record.create(_, entered) { is_just_stored(entered) }
  claim before Record.revise(_, _, entered, _) { is_just_stored(entered) }

  name = draft.plan.story
  submission = site.store_copy(draft, folder)

  // The story may have been published or withdrawn during the copy, so it's loaded again.
  lock = site.lock_story(name, forever)
  var record = next_record(site, lock, role, submission)
  record.save(site)
  revision = record.story.version(role).revision
  if role is :update {
    _ = output.print("{name}: scheduled revision {revision}")
  } else {
    _ = output.print("{name}: submitted revision {revision}")
    if record.story.update is not none { _ = output.print("{name}: its update is unchanged") }
  }

  editions.correct(site, edit record, role)
  if revision > 1 { site.sync_titles(record.story) }
  site.remove_unused_copies(record.story)
}

spec fn is_just_stored(submission: Submission) -> Bool {
  last Site.store_copy(_, draft, folder) returned _
    and identical(submission.plan, draft.plan)
    and submission.folder == folder
}

// A copy that's left behind could keep the disk too full to save a record. But a save that
// failed may still have taken effect, so the record decides.
fn discard_if_unsaved(site: Site, name: Name, folder: Str) {
  claim before Site.remove_copy(_, story, removed) {
    last Site.load(_, story) returned saved
      and if saved is some(found) {
        found.current.folder() != removed
          and if found.update is some(update) { update.version.folder() != removed }
      }
  }

  if site.load(name)?.uses_folder(folder) != true { site.remove_copy(name, folder) }
}

// Returns the record that submitting this plan would leave.
fn next_record(site: Site, lock: StoryLock, role: Role, submission: Submission) -> Record {
  from lock

  // A new revision hides any publication that a crash left unrecorded.
  claim before Record.revise(earlier, _, _, _) {
    every title: Name {
      if stories.is_planned(earlier.story, title) {
        recovery.recover_publication(title: title) called
      }
    }
  }

  // A title is only named for the first time if it was found to have nothing of this name.
  claim before Record.revise(earlier, _, next, _) {
    every title, _ in next.plan.titles {
      stories.was_named(earlier.story, title)
        or Site.has_title_mark(_, next.plan.story, title) returned true
        or Site.is_public(_, next.plan.story, title) returned false
    }
  }

  plan = submission.plan
  var record = Record.load(site, lock) else {
    if role is :update { fail no_such_story(plan.story) }
    check_name_is_free(site, plan, earlier: none)
    return Record.create(lock, submission)
  }

  record.read_withdrawal_marks(site)
  if role is :update {
    // Once the update is replaced, nothing could show that a title had switched to it.
    for title in record.story.planned_titles() { recovery.recover_switch(site, edit record, title) }
  }

  recovery.inspect_all(site, edit record)
  record.adopt_update(Clock.now())
  check_revision(record.story, role, plan)
  check_name_is_free(site, plan, record.story)
  record.revise(role, submission, Clock.now())
  record
}

fn check_revision(story: Story, role: Role, plan: Plan) {
  if story.withdrawn is not none { fail withdrawn_for_good(story.name()) }
  if story.left_out(role, plan) is some(title) {
    fail error.other(
      "the update of {story.name()} has to name {title}, like every title of its current plan"
    )
  }
}

fn withdrawn_for_good(name: Name) -> error.Error {
  error.other("{name} has been withdrawn for good")
}

fn check_titles(site: Site, plan: Plan) {
  known = site.titles_for_plans()
  for title, _ in plan.titles {
    if not known.has(title) { fail no_such_title(title) }
    if not site.can_move_to(title) {
      fail error.other("the title {title} isn't on the same file system as private/")
    }
  }
}

// The publisher removes what doesn't belong under a story's name. So a plan can't add a title that
// has something of that name, such as its css folder, and a new story's has to be free everywhere.
fn check_name_is_free(site: Site, plan: Plan, earlier: Story?) {
  claim if succeeds and earlier is some(story) {
    every title, _ in plan.titles {
      stories.was_named(story, title)
        or Site.has_title_mark(_, plan.story, title) returned true
        or Site.is_public(_, plan.story, title) returned false
    }
  }

  titles = if earlier is some(story) {
    plan.titles.keys().filter(title => not story.has_named(title))
  } else {
    site.titles_for_plans()
  }

  for at, title in titles {
    invariant every done in titles[..at] {
      Site.has_title_mark(_, plan.story, done) returned true
        or Site.is_public(_, plan.story, done) returned false
    }

    if earlier is not none and site.has_title_mark(plan.story, title) { continue }
    site.check_in_place()
    if site.is_public(plan.story, title) {
      fail error.other("{title} already has something named {plan.story}")
    }
  }
}

// Discards the story's update.
pub fn cancel(site: Site, name: Name) {
  _ = load_existing(site, name)  // The lock would leave a folder behind.
  lock = site.lock_story(name, forever)
  var record = Record.load(site, lock) else fail no_such_story(name)
  folder = folder_to_cancel(outlook(site, record.story))
  record.cancel_update(Clock.now())
  record.save(site)
  _ = output.print("{name}: canceled its update")
  site.remove_copy(name, folder)
  site.clear_staging(name)  // A switch that failed may have left links to those files.
}

fn folder_to_cancel(story: Story) -> Text {
  update = story.update else fail error.other("{story.name()} has no update")
  if update.has_been_shown {
    fail error.other(
      "a title has already shown the update of {story.name()}, so it's too late to cancel"
    )
  }

  update.version.folder()
}

// Withdraws the story from these titles, or from all if there are none. The withdrawals are saved
// first, so that if this is interrupted, the publisher finishes them.
pub fn withdraw(site: Site, name: Name, titles: [Name]) {
  claim before Site.save(_, story) {
    story.name() == name and every title: Name {
      if is_asked(titles, title) { stories.is_withdrawn(story, title) }
    }
  }

  claim before Site.lock_story(_, _, wait) {
    wait <= 10s
      and last withdrawals_from(titles) returned asked
      and every withdrawal in asked { Site.mark_withdrawal(_, name, withdrawal) called }
  }

  claim before takedowns.take_down(_, _) { Site.save returned _ }
  claim if succeeds and titles.is_empty() { has_saved_mark(name, none) }
  claim if succeeds {
    every title in titles { has_saved_mark(name, title) }
  }

  claim if succeeds {
    after save_withdrawals(_, _, _) returned _ {
      takedowns.take_down returned _ or takedowns.take_down_withdrawn returned _
    }
  }

  claim before takedowns.take_down_withdrawn(_, story, withdrawals) {
    story == name and every title: Name {
      stories.is_covered(withdrawals, title) == is_asked(titles, title)
    }
  }

  // Unless the story or a title is refused, nothing keeps it from trying the takedown.
  claim check_withdrawal failed
    or takedowns.take_down called
    or takedowns.take_down_withdrawn called

  check_withdrawal(site, name, titles)
  withdrawals = withdrawals_from(titles, Clock.now())
  var problems = save_withdrawals(site, name, withdrawals)
  if problems.size < withdrawals.size {
    carry_out(site, name, withdrawals) catch e { problems.push("{e}") }
  }

  fail_for(problems)
}

spec fn is_asked(titles: [Name], title: Name) -> Bool { titles.is_empty() or titles.has(title) }

spec fn has_saved_mark(name: Name, only: Name?) -> Bool {
  any Site.mark_withdrawal(_, marked, saved) returned _ { marked == name and saved.only == only }
}

fn withdrawals_from(titles: [Name], at: Moment) -> List<Withdrawal> {
  claim if titles.is_empty() { result == [Withdrawal { only: none, at }] }
  claim every title in titles { result.has(Withdrawal { only: title, at }) }
  claim not result.is_empty()
  claim every title: Name { stories.is_covered(result, title) == is_asked(titles, title) }

  if titles.is_empty() { return [Withdrawal { only: none, at }] }
  Set.of(titles).keys().map(title => Withdrawal { only: title, at })
}

// Prints a line for each withdrawal that's saved, and returns a problem for each of the others.
fn save_withdrawals(site: Site, name: Name, withdrawals: [Withdrawal]) -> List<Text> {
  claim if result.is_empty() {
    every withdrawal in withdrawals { has_saved_mark(name, withdrawal.only) }
  }

  unsaved = save_marks(site, name, withdrawals)
  if not unsaved.is_empty() {
    // It comes down all the same, which may even make room for the marks' names.
    carry_out(site, name, withdrawals) catch e { Log.line("embargo: {e}") }
  }

  var problems = List<Text>()
  for at, withdrawal in withdrawals {
    invariant if problems.is_empty() {
      every done in withdrawals[..at] { has_saved_mark(name, done.only) }
    }

    scope = withdrawal.only else "every title"
    if unsaved.has(withdrawal) {
      site.mark_withdrawal(name, withdrawal) catch e {
        problems.push("the withdrawal isn't saved, so {name} may come back in {scope}: {e}")
        continue
      }
    }

    _ = output.print("{name}: withdrawn from {scope}")
  }

  problems
}

// Returns the withdrawals whose marks couldn't be saved.
fn save_marks(site: Site, name: Name, withdrawals: [Withdrawal]) -> List<Withdrawal> {
  claim every withdrawal in withdrawals { Site.mark_withdrawal(_, name, withdrawal) called }
  claim every withdrawal in withdrawals {
    result.has(withdrawal) or has_saved_mark(name, withdrawal.only)
  }

  var unsaved = List<Withdrawal>()
  for at, withdrawal in withdrawals {
    invariant every done in withdrawals[..at] { Site.mark_withdrawal(_, name, done) called }
    invariant every done in withdrawals[..at] {
      unsaved.has(done) or has_saved_mark(name, done.only)
    }

    site.mark_withdrawal(name, withdrawal) catch e {
      Log.line("embargo: the withdrawal isn't saved yet: {e}")
      unsaved.push(withdrawal)
    }
  }

  unsaved
}

// Refuses a mistyped story or title.
fn check_withdrawal(site: Site, name: Name, titles: [Name]) {
  saved = site.load(name) catch e {
    if not site.story_names().has(name) { fail e }
    if titles.is_empty() { return }
    known = site.titles_of(:name_only(name))
    if titles.first_where(title => not known.has(title)) is some(unknown) {
      fail no_such_title(unknown)
    }

    return
  }

  story = saved else fail no_such_story(name)
  for title in titles {
    if not story.plans_for(title) and not is_left_behind(site, story, title) {
      fail error.other("the plan of {name} has no title {title}")
    }
  }
}

// A correction that dropped the title may have been stopped before it took the story down. If
// the title can't be examined, that can't be ruled out.
fn is_left_behind(site: Site, story: Story, title: Name) -> Bool {
  if not site.may_touch(story, title) { return false }
  site.check_in_place() catch _ { return true }
  site.is_public(story.name(), title) catch _ { true }
}

fn carry_out(site: Site, name: Name, withdrawals: [Withdrawal]) {
  lock = site.lock_story(name, withdrawal_lock_wait) catch e {
    return go_on_without_record(site, name, withdrawals, "its lock can't be had: {e}")
  }

  var record = record_withdrawals(site, lock, withdrawals) catch e {
    return go_on_without_record(site, name, withdrawals, "{e}")
  }

  takedowns.take_down(site, edit record) catch e {
    // A takedown may have more to save, so the trouble may just be that the disk has now filled up.
    record.save(site) catch _ { return go_on_without_record(site, name, withdrawals, "{e}") }
    if withdrawals.any(withdrawal => withdrawal.only is none) { fail e }

    // Or it may be in a title that wasn't asked for.
    takedowns.take_down_withdrawn(site, name, withdrawals) catch _ { fail e }
    return Log.line("embargo: {e}")
  }

  site.sync_titles(record.story)
}

fn go_on_without_record(site: Site, name: Name, withdrawals: [Withdrawal], reason: LogLine) {
  Log.line("embargo: going on without the story's record: {reason}")
  takedowns.take_down_withdrawn(site, name, withdrawals)
}

fn record_withdrawals(site: Site, lock: StoryLock, withdrawals: [Withdrawal]) -> Record {
  from lock

  var record = Record.load(site, lock) else fail no_such_story(lock.name)
  record.withdraw(withdrawals)
  record.save(site)
  record
}

// Prints a line for each title of each story. Returns false if any story couldn't be read.
pub fn print_status(site: Site, only: Name?) -> Bool {
  chosen: List<Name> = if only is some(name) { [name] } else { site.story_names() }
  var is_complete = true
  for name in chosen {
    print_story(site, outlook(site, load_existing(site, name))) catch e {
      Log.line("embargo: {e}")
      is_complete = false
    }
  }

  is_complete
}

// Returns the story with what has happened since its record was saved. This changes nothing.
fn outlook(site: Site, take story: Story) -> Story {
  site.read_withdrawal_marks(edit story)
  for title in story.planned_titles() { recovery.find_switch(site, edit story, title) }
  story.adopt_update(Clock.now())
  story
}

fn print_story(site: Site, take story: Story) {
  name = story.name()
  for lead in story.unserved_leads() {
    version = story.version_in(lead)
    story.note_seen(lead, version.plan.is_whole(site.shown_files(version, lead)), Clock.now())
  }

  for title, _ in story.current.plan.titles { print_edition(site, story, :current, title) }
  for title in site.titles().filter(title => not story.current.plan.titles.has(title)) {
    if is_left_behind(site, story, title) {
      print_edition(site, story, :current, title)
    } else if not story.has_named(title) and site.find_withdrawal_mark(name, title) is some(at) {
      Console.print("{title}/{name}: {report.withdrawn(at)}")
    }
  }

  update = story.update else return
  for title, _ in update.version.plan.titles { print_edition(site, story, :update, title) }
}

// What a title's folder holds goes on the line of the version that it follows.
fn print_edition(site: Site, story: Story, role: Role, title: Name) {
  if role is :current and story.has_switched(title) { return }

  name = story.name()
  is_followed = role == story.role_in(title)
  if is_followed { site.check_in_place() }
  is_public = is_followed and site.is_public(name, title)
  shown = if is_public { site.shown_files(story.version(role), title) } else { Map() }
  has_strays = is_public and (shown.is_empty() or site.public_names(name, title).size > shown.size)
  Console.print(report.status(story, role, title, Clock.now(), shown, has_strays))
}

fn load_existing(site: Site, name: Name) -> Story { site.load(name) else fail no_such_story(name) }

fn no_such_story(name: Name) -> error.Error { error.other("there's no story {name}") }
fn no_such_title(title: Name) -> error.Error { error.other("the site has no title {title}") }
