// The `withdraw` command, which takes a story down for good.
import error
import ./editions
import ./failures { fail_for, no_such_story, no_such_title }
import ./names { Name }
import ./output
import ./records { Record }
import ./recovery
import ./report
import ./site as sites { Site, StoryLock }
import ./stories { Withdrawal }
import ./takedowns

// A withdrawal has 15 s in all, and may wait twice.
const withdrawal_lock_wait = 3s

// Withdraws the story from these titles, or from all if there are none. The withdrawals are saved
// first, so that if this is interrupted, the publisher finishes them.
pub fn withdraw(site: Site, name: Name, titles: [Name]) {
  claim before Site.save(_, story) {
    story.name() == name and every title: Name {
      if is_asked(titles, title) { stories.is_withdrawn(story, title) }
    }
  }

  claim before Site.lock_story(_, _, wait) {
    wait <= 10s
      and last withdrawals_from(titles) returned asked
      and every withdrawal in asked { Site.mark_withdrawal(_, name, withdrawal) called }
  }

  claim before takedowns.take_down(_, _) { Site.save returned _ }
  claim if succeeds and titles.is_empty() { has_saved_mark(name, none) }
  claim if succeeds {
    every title in titles { has_saved_mark(name, title) }
  }

  claim if succeeds {
    after save_withdrawals(_, _, _) returned _ {
      takedowns.take_down returned _ or takedowns.take_down_withdrawn returned _
    }
  }

  claim before takedowns.take_down_withdrawn(_, story, withdrawals) {
    story == name and every title: Name {
      stories.is_covered(withdrawals, title) == is_asked(titles, title)
    }
  }

  // Unless the story or a title is refused, nothing keeps it from trying the takedown.
  claim check_withdrawal failed
    or takedowns.take_down called
    or takedowns.take_down_withdrawn called

  check_withdrawal(site, name, titles)
  withdrawals = withdrawals_from(titles, Clock.now())
  var problems = save_withdrawals(site, name, withdrawals)
  if problems.size < withdrawals.size {
    carry_out(site, name, withdrawals) catch e { problems.push("{e}") }
  }

  fail_for(problems)
}

spec fn is_asked(titles: [Name], title: Name) -> Bool { titles.is_empty() or titles.has(title) }

spec fn has_saved_mark(name: Name, only: Name?) -> Bool {
  any Site.mark_withdrawal(_, marked, saved) returned _ { marked == name and saved.only == only }
}

fn withdrawals_from(titles: [Name], at: Moment) -> List<Withdrawal> {
  claim if titles.is_empty() { result == [Withdrawal { only: none, at }] }
  claim every title in titles { result.has(Withdrawal { only: title, at }) }
  claim not result.is_empty()
  claim every title: Name { stories.is_covered(result, title) == is_asked(titles, title) }

  if titles.is_empty() { return [Withdrawal { only: none, at }] }
  Set.of(titles).keys().map(title => Withdrawal { only: title, at })
}

// Prints a line for each withdrawal that's saved, and returns a problem for each of the others.
fn save_withdrawals(site: Site, name: Name, withdrawals: [Withdrawal]) -> List<Text> {
  claim if result.is_empty() {
    every withdrawal in withdrawals { has_saved_mark(name, withdrawal.only) }
  }

  unsaved = save_marks(site, name, withdrawals)
  if not unsaved.is_empty() {
    // It comes down all the same, which may even make room for the marks' names.
    carry_out(site, name, withdrawals) catch e { Log.line("embargo: {e}") }
  }

  var problems = List<Text>()
  for at, withdrawal in withdrawals {
    invariant if problems.is_empty() {
      every done in withdrawals[..at] { has_saved_mark(name, done.only) }
    }

    scope = withdrawal.only else "every title"
    if unsaved.has(withdrawal) {
      site.mark_withdrawal(name, withdrawal) catch e {
        problems.push("the withdrawal isn't saved, so {name} may come back in {scope}: {e}")
        continue
      }
    }

    _ = output.print("{name}: withdrawn from {scope}")
  }

  problems
}

// Returns the withdrawals whose marks couldn't be saved.
fn save_marks(site: Site, name: Name, withdrawals: [Withdrawal]) -> List<Withdrawal> {
  claim every withdrawal in withdrawals { Site.mark_withdrawal(_, name, withdrawal) called }
  claim every withdrawal in withdrawals {
    result.has(withdrawal) or has_saved_mark(name, withdrawal.only)
  }

  var unsaved = List<Withdrawal>()
  for at, withdrawal in withdrawals {
    invariant every done in withdrawals[..at] { Site.mark_withdrawal(_, name, done) called }
    invariant every done in withdrawals[..at] {
      unsaved.has(done) or has_saved_mark(name, done.only)
    }

    site.mark_withdrawal(name, withdrawal) catch e {
      Log.line("embargo: the withdrawal isn't saved yet: {e}")
      unsaved.push(withdrawal)
    }
  }

  unsaved
}

// Refuses a mistyped story or title.
fn check_withdrawal(site: Site, name: Name, titles: [Name]) {
  saved = site.load(name) catch e {
    if not site.story_names().has(name) { fail e }
    if titles.is_empty() { return }
    known = site.titles_of(:name_only(name))
    if titles.first_where(title => not known.has(title)) is some(unknown) {
      fail no_such_title(unknown)
    }

    return
  }

  story = saved else fail no_such_story(name)
  for title in titles {
    if not story.plans_for(title) and not site.is_left_behind(story, title) {
      fail error.other("the plan of {name} has no title {title}")
    }
  }
}

fn carry_out(site: Site, name: Name, withdrawals: [Withdrawal]) {
  lock = site.lock_story(name, withdrawal_lock_wait) catch e {
    return go_on_without_record(site, name, withdrawals, "its lock can't be had: {e}")
  }

  var record = record_withdrawals(site, lock, withdrawals) catch e {
    return go_on_without_record(site, name, withdrawals, "{e}")
  }

  takedowns.take_down(site, edit record) catch e {
    // A takedown may have more to save, so the trouble may just be that the disk has now filled up.
    record.save(site) catch _ { return go_on_without_record(site, name, withdrawals, "{e}") }
    if withdrawals.any(withdrawal => withdrawal.only is none) { fail e }

    // Or it may be in a title that wasn't asked for.
    takedowns.take_down_withdrawn(site, name, withdrawals) catch _ { fail e }
    return Log.line("embargo: {e}")
  }

  site.sync_titles(record.story)
}

fn go_on_without_record(site: Site, name: Name, withdrawals: [Withdrawal], reason: LogLine) {
  Log.line("embargo: going on without the story's record: {reason}")
  takedowns.take_down_withdrawn(site, name, withdrawals)
}

fn record_withdrawals(site: Site, lock: StoryLock, withdrawals: [Withdrawal]) -> Record {
  from lock

  var record = Record.load(site, lock) else fail no_such_story(lock.name)
  record.withdraw(withdrawals)
  record.save(site)
  record
}
