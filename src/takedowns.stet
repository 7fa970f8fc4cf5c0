// Taking a story down. Which takedown runs depends on what can be had of its lock and its record:
//
//     take_down              With both. The publisher runs it before it publishes, and `submit`,
//                            `schedule` and `withdraw` after they've saved the record. It leaves
//                            only what's allowed, and of the latest revision.
//     take_down_unlocked     The publisher can't get the lock. It removes what the saved record
//                            forbids, but leaves an older revision.
//     take_down_everywhere   The publisher can't read the record, with or without the lock. It
//                            removes the story from every title.
//     take_down_withdrawn    `withdraw` can't get the lock, can't read or save the record, or has
//                            seen `take_down` fail. It removes the story just where it's withdrawn.
part takedowns/one_title

import error
import io
import ./failures { fail_for, failure_of, for_each_title, pass_on }
import ./names { Name }
import ./plans { Contents }
import ./records { Record }
import ./recovery
import ./report
import ./site as sites { Site }
import ./stories { Role, Scope, Story }
import ./versions

// Removes whatever is public and isn't allowed. That covers titles that the plan has dropped.
pub fn take_down(site: Site, edit record: Record) {
  claim never uses Site.expose
  claim trim_editions called and if succeeds { trim_editions returned _ }

  failure = failure_of(() => record.reconcile_marks(site))
  inspect_and_trim(site, edit record)
  pass_on(failure)
}

fn inspect_and_trim(site: Site, edit record: Record) {
  var served = List<Name>()
  failure = failure_of(() => { served = recovery.inspect_leads(site, edit record) })
  trim_editions(site, edit record)
  pass_on(failure)

  // Saving slows the takedowns, so it's left to `publish` unless the evidence has just come down.
  for lead in served {
    site.check_in_place()
    if not site.is_public(record.name(), lead) { return record.save(site) }
  }
}

fn trim_editions(site: Site, edit record: Record) {
  claim before trim_edition(_, trimmed, title) { sites.is_known_title(trimmed.story, title) }

  // Trouble in one title doesn't cost another its turn.
  claim Site.titles failed
    or (last Site.titles returned listed and every title in listed {
      if stories.was_named((old record).story, title) { trim_edition(title: title) called }
    })

  claim every title: Name {
    if stories.is_planned((old record).story, title) { trim_edition(title: title) called }
  }

  claim if succeeds { Site.titles returned _ and trim_edition never failed }

  var problems = List<Text>()
  listed = site.titles_of(:record(record.story)) catch e {
    problems.push("{e}")
    []
  }

  titles = listed + record.story.planned_titles().filter(title => not listed.has(title))
  for at, title in titles {
    invariant stories.has_same_plans(record.story, (old record).story)
    invariant every done in titles[..at] { trim_edition(title: done) called }
    invariant if problems.is_empty() { trim_edition never failed }

    // This comes first, since trimming may remove the evidence. But a full disk mustn't keep
    // anything public.
    recovery.recover_publication(site, edit record, title) catch e { problems.push("{e}") }
    trim_edition(site, record, title) catch e { problems.push("{e}") }
  }

  fail_for(problems)
}

// For a story whose lock can't be had. A record is replaced in one step, so it's safe to read.
pub fn take_down_unlocked(site: Site, name: Name) {
  var story = load_or_take_down(site, name, () => site.load(name)) else return
  var problems = List<Text>()
  site.reconcile_marks(edit story) catch e { problems.push("{e}") }
  titles = site.titles_of(:record(story))
  for title in titles {
    invariant every known in titles { sites.is_known_title(story, known) }

    recovery.find_switch(site, edit story, title) catch e { problems.push("{e}") }
    remove_forbidden(site, story, title) catch e { problems.push("{e}") }
  }

  fail_for(problems)
}

// If the story's record can't be read, nothing says that it's still allowed. So it comes down
// before this fails.
pub fn load_or_take_down<T>(
  site: Site,
  name: Name,
  load: fn() -> T fails io.Error | error.Error,
) -> T {
  load() catch e {
    take_down_everywhere(site, name) catch other { fail_for(["{e}", "{other}"]) }
    fail e
  }
}

fn take_down_everywhere(site: Site, name: Name) {
  for_each_title(site.titles_of(:name_only(name)), title => {
    site.check_in_place()
    if not site.is_public(name, title) { return }
    site.remove_edition(name, title)
    report.print(Clock.now(), name, :current, title, "taken down, as its record can't be read")
  })
}

// For withdrawals that can't be saved in the story's record. This needs no lock and no space.
pub fn take_down_withdrawn(site: Site, name: Name, scopes: [Scope], withdrawn_at: Moment) {
  // It only removes the story where it's withdrawn, and keeps to a readable record's titles.
  claim before Site.remove_edition(_, removed, title) {
    removed == name
      and stories.is_covered(scopes, title)
      and (Site.load(name: name) failed
        or (last Site.load(_, name) returned some(story) and sites.is_known_title(story, title)))
  }

  // In this order, whatever a stuck command has staged is either never moved, or is found.
  claim before remove_withdrawn(_, _, title, _) { Site.cancel_staging(_, name, title) called }
  claim if succeeds {
    last Site.titles_of returned titles and every title in titles {
      if stories.is_covered(scopes, title) { is_cleared(name, title) }
    }
  }

  saved = load_if_readable(site, name)
  evidence: sites.Evidence = if saved is some(story) { :record(story) } else { :name_only(name) }
  var problems = List<Text>()
  titles = site.titles_of(evidence) catch e {
    story = saved else fail e
    problems.push("{e}")  // There could be others.
    story.named_titles()
  }

  for at, title in titles {
    invariant if problems.is_empty() {
      every done in titles[..at] {
        if stories.is_covered(scopes, done) { is_cleared(name, done) }
      }
    }

    if not scopes.any(scope => scope.covers(title)) { continue }
    site.cancel_staging(name, title) catch e { problems.push("{e}") }
    remove_withdrawn(site, name, title, withdrawn_at) catch e { problems.push("{e}") }
  }

  fail_for(problems)
}

spec fn is_cleared(name: Name, title: Name) -> Bool {
  Site.cancel_staging(_, name, title) returned _
    and (Site.is_public(_, name, title) returned false
      or Site.remove_edition(_, name, title) returned _)
}

// Returns none if the record can't be read.
fn load_if_readable(site: Site, name: Name) -> Story? {
  saved = site.load(name) catch _ { return none }
  if saved is none {
    fail error.other("the record of {name} has just been deleted")
  }

  saved
}
