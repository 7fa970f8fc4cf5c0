// The `withdraw` command, which takes a story down for good. Neither a damaged record, a stuck lock
// nor a full disk may stop it, so a withdrawal counts as saved once it has its mark.
import error
import io
import ./failures { fail_for, failure_of, no_such_story, no_such_title }
import ./names { Name }
import ./output
import ./records { Record }
import ./site as sites { Site, StoryLock }
import ./stories { Scope, is_covered }
import ./takedowns

// A withdrawal has 15 s in all, and may wait twice.
const lock_wait = 3s

data Request { name: Name, scopes: [Scope], at: Moment }

// The scopes whose marks couldn't be saved, each with the reason.
type Unsaved = Map<Scope, io.Error>

// The marks are saved first, so that if this is interrupted, the publisher finishes the job.
pub fn withdraw(site: Site, name: Name, scopes: [Scope]) {
  proved require not scopes.is_empty()
  claim before Site.save(_, story) {
    story.name() == name and every title: Name {
      if is_covered(scopes, title) { stories.is_withdrawn(story, title) }
    }
  }

  claim before Site.lock_story(_, _, wait) {
    wait <= 10s and every scope in scopes { Site.mark_withdrawal(_, name, scope) called }
  }

  claim before takedowns.take_down(_, _) { Site.save returned _ }
  claim if succeeds {
    every scope in scopes { has_saved_mark(name, scope) }
  }

  claim if succeeds {
    after save_marks(_, _, _) returned _ {
      takedowns.take_down returned _ or takedowns.take_down_withdrawn returned _
    }
  }

  claim before takedowns.take_down_withdrawn(_, story, cleared, _) {
    story == name and every title: Name { is_covered(cleared, title) == is_covered(scopes, title) }
  }

  // Unless the story or a title is refused, nothing keeps it from trying the takedown.
  claim check_names failed or takedowns.take_down called or takedowns.take_down_withdrawn called

  check_names(site, name, scopes)
  request = Request { name, scopes, at: Clock.now() }
  var unsaved = save_marks(site, request, scopes)
  if not unsaved.is_empty() {
    for _, reason in unsaved {
      Log.line("embargo: the withdrawal isn't saved yet: {reason}")
    }

    // It comes down all the same, which may even make room for the marks' names.
    carry_out(site, request) catch e { Log.line("embargo: {e}") }
    unsaved = save_marks(site, request, unsaved.keys())
  }

  saved = scopes.filter(scope => not unsaved.has(scope))
  for scope in saved { _ = output.print("{name}: withdrawn from {describe(scope)}") }

  var problems = unsaved.map((scope, reason) => {
    "the withdrawal isn't saved, so {name} may come back in {describe(scope)}: {reason}"
  })

  // Until it has a mark the story can be put back, so only a takedown after that is final. If no
  // mark was saved, the one above did all that can be done.
  if not saved.is_empty() {
    carry_out(site, request) catch e { problems.push("{e}") }
  }

  fail_for(problems)
}

spec fn has_saved_mark(name: Name, scope: Scope) -> Bool {
  Site.mark_withdrawal(_, name, scope) returned _
}

fn describe(scope: Scope) -> Text {
  match scope {
    :every_title => "every title"
    :title(title) => title
  }
}

// Refuses a mistyped story or title.
fn check_names(site: Site, name: Name, scopes: [Scope]) {
  titles = scopes.filter_map(scope => if scope is :title(title) { some(copy title) } else { none })
  saved = site.load(name) catch e {
    if not site.story_names().has(name) { fail e }
    return check_without_record(site, name, titles)
  }

  story = saved else fail no_such_story(name)
  for title in titles {
    if not story.plans_for(title) and not site.is_left_behind(story, title) {
      fail error.other("the plan of {name} has no title {title}")
    }
  }
}

fn check_without_record(site: Site, name: Name, titles: [Name]) {
  if titles.is_empty() { return }  // The listing could fail, and there's nothing to check.
  known = site.titles_of(:name_only(name))
  for title in titles {
    if not known.has(title) { fail no_such_title(title) }
  }
}

fn save_marks(site: Site, request: Request, scopes: [Scope]) -> Unsaved {
  claim every scope in scopes { Site.mark_withdrawal(_, request.name, scope) called }
  claim every scope in scopes { result.has(scope) or has_saved_mark(request.name, scope) }

  var unsaved = Map<Scope, io.Error>()
  for at, scope in scopes {
    invariant every done in scopes[..at] { Site.mark_withdrawal(_, request.name, done) called }
    invariant every done in scopes[..at] { unsaved.has(done) or has_saved_mark(request.name, done) }

    site.mark_withdrawal(request.name, scope, request.at) catch e { unsaved[scope] = e }
  }

  unsaved
}

// Saves the withdrawal in the story's record if that can be done, and takes the story down.
fn carry_out(site: Site, request: Request) {
  lock = site.lock_story(request.name, lock_wait) catch e {
    return go_on_without_record(site, request, "its lock can't be had: {e}")
  }

  if try_with_record(site, lock, request) is :no_record(reason) {
    go_on_without_record(site, request, reason)
  }
}

// There's no record to go by if it can't be read or can't be saved.
type Attempt = taken_down | no_record(reason: LogLine)

// Fails if the record is sound, and yet a title that was asked for may still have the story.
fn try_with_record(site: Site, lock: StoryLock, request: Request) -> Attempt {
  var record = save_in_record(site, lock, request) catch e { return :no_record("{e}") }
  failure = failure_of(() => takedowns.take_down(site, edit record)) else {
    site.sync_titles(record.story)
    return :taken_down
  }

  // A takedown may have more to save, so the trouble may just be that the disk has now filled up.
  record.save(site) catch _ { return :no_record("{failure}") }

  // Or it may be in a title that wasn't asked for, if there is one. It's then only logged.
  if request.scopes.has(:every_title) { fail failure }
  clear_titles(site, request) catch _ { fail failure }
  Log.line("embargo: {failure}")
  :taken_down
}

fn save_in_record(site: Site, lock: StoryLock, request: Request) -> Record {
  from lock

  var record = Record.load(site, lock) else fail no_such_story(lock.name)
  record.withdraw(request.scopes, request.at)
  record.save(site)
  record
}

fn go_on_without_record(site: Site, request: Request, reason: LogLine) {
  Log.line("embargo: going on without the story's record: {reason}")
  clear_titles(site, request)
}

fn clear_titles(site: Site, request: Request) {
  takedowns.take_down_withdrawn(site, request.name, request.scopes, request.at)
}
