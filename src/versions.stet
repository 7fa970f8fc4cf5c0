// One version of a story: its plan, and when each title showed it.
import json { Json }
import ./names { Name }
import ./plans { Contents, Plan }

pub type Version {
  pub readonly plan: Plan,
  pub readonly revision: Int = 1,  // This may be given out again, if an older record is restored.
  stored_in: Text? = none,         // An earlier release kept the files under the revision's number.
  pub readonly publications: Map<Name, Publication> = Map(),
  pub readonly missed: Set<Name> = Set(),  // titles reported to have expired without publishing
}

pub Version is Json

// A plan, and the folder in which its files were stored. No other plan ever gets that folder.
pub data Submission { plan: Plan, folder: Text }

// A title's first publication of a story, the terms that applied then, and any break since.
pub data Publication {
  at: Moment,  // This is read after the story is public, so it's never too early.
  embargo: Moment,
  head_start_end: Moment?,
  // The time wasn't saved, as after a crash, so `at` is when the story was found to be public.
  is_estimate: Bool,
  is_down: Bool = false,     // It was found without the whole story, and isn't known to be back.
  returned: Moment? = none,  // when it last came back, which is read as `at` is
  served: Stretch? = none,   // This is noted once it has had all of a head start.
}

// The title showed the story for all of this time, without a break.
pub data Stretch { from: Moment, until: Moment }

fn Publication.unbroken_since(self) -> Moment { max(@at, @returned else @at) }

// Returns when a head start of this length began, if the title is known to have had all of it.
fn Publication.served_from(self, length: Duration) -> Moment? {
  stretch = try @served
  if stretch.until - stretch.from >= length { max(@at, stretch.from) } else { none }
}

// A head start that was broken off begins again.
fn Publication.head_start_from(self, length: Duration) -> Moment {
  @served_from(length) else @unbroken_since()
}

pub type Verdict =
  | allowed
  | not_planned
  | withdrawn(at: Moment)
  | expired(at: Moment)
  | embargoed(until: Moment)
  | waiting_for(lead: Name)  // The head start hasn't begun, or has to begin again.
  | behind(lead: Name, until: Moment)

pub fn Version.new(take submission: Submission, revision: Int) -> Version {
  Submission { plan, folder } = take submission
  Version { plan, revision, stored_in: folder }
}

// For a record in its first format.
pub fn Version.restore(
  take plan: Plan,
  revision: Int,
  take publications: Map<Name, Publication>,
  take missed: Set<Name>,
) -> Version {
  Version { plan, revision, publications, missed }
}

// Returns the name of the folder that has the private copy of its files.
pub fn Version.folder(self) -> Text { @stored_in else "{@revision}" }

// Returns when it expired in the title, if it has.
pub fn Version.expiry(self, title: Name, now: Moment) -> Moment? {
  end = try @plan.titles.get(title)?.expires
  if end <= now { end } else { none }
}

// Returns true if it expired in the title unpublished, and that has yet to be reported.
pub fn Version.is_newly_missed(self, title: Name, now: Moment) -> Bool {
  @expiry(title, now) is not none and not @publications.has(title) and not @missed.has(title)
}

// Says whether the head start holds the title back. Once the story is over in the lead, a head
// start that has begun runs out by the clock.
pub fn Version.head_start_verdict(self, title: Name, now: Moment, is_lead_over: Bool) -> Verdict {
  claim (result is :allowed) == keeps_head_start(self, title, now, is_lead_over)

  lead = @plan.head_start else return :allowed
  if lead.title == title { return :allowed }
  first = @publications.get(lead.title) else return :waiting_for(lead.title)
  length = lead.length.duration()
  if first.is_down and first.served_from(length) is none and not is_lead_over {
    return :waiting_for(lead.title)
  }

  began = first.head_start_from(length)
  if now - began < length { :behind(lead.title, began + length) } else { :allowed }
}

// Returns none if there's no head start, or if it hasn't begun.
pub fn Version.head_start_end(self) -> Moment? {
  lead = try @plan.head_start
  first = try @publications.get(lead.title)
  length = lead.length.duration()
  first.head_start_from(length) + length
}

// Returns the lead if it has published, but isn't known to have had all of its head start.
pub fn Version.unserved_lead(self) -> Name? {
  lead = try @plan.head_start
  first = try @publications.get(lead.title)
  if first.served_from(lead.length.duration()) is none { lead.title } else { none }
}

// Returns true if the title has published the story, and it hasn't been found down since.
pub fn Version.is_up(self, title: Name) -> Bool { @publications.get(title)?.is_down == false }

pub fn Version.is_down(self, title: Name) -> Bool { @publications.get(title)?.is_down == true }

// Returns what a title that may show it should have.
pub fn Version.files_at(self, now: Moment) -> Contents {
  claim not result.is_empty()
  claim every file: Name { result.get(file) == due_source(@plan, file, now) }

  var files = Map<Name, Name>()
  for at, file in @plan.files {
    invariant every name: Name {
      files.get(name) == if @plan.files[..at].has(name) { some(name) } else { none }
    }

    files[file] = file
  }

  for picture, license in @plan.pictures {
    invariant every name: Name {
      files.get(name) == if _rest.has(name) { none } else { due_source(@plan, name, now) }
    }

    if not @plan.is_unlicensed(picture, now) {
      files[picture] = picture
    } else if license.stand_in is some(stand_in) and not @plan.is_unlicensed(stand_in, now) {
      files[picture] = stand_in
    }
  }

  files
}

// Returns the next time at which any title's files may have to change.
pub fn Version.next_change(self, now: Moment) -> Moment? {
  claim if result is some(next) { next > now }

  claim every later: Moment {
    if now <= later and (if result is some(next) { later < next }) { is_steady(self, now, later) }
  }

  var soonest = sooner(none, @head_start_end(), now)
  for _, terms in @plan.titles {
    invariant wakes_for(soonest, @head_start_end(), now)
    invariant every title, done in @plan.titles {
      _rest.has(title)
        or (wakes_for(soonest, done.embargo, now) and wakes_for(soonest, done.expires, now))
    }

    soonest = sooner(sooner(soonest, terms.embargo, now), terms.expires, now)
  }

  for _, license in @plan.pictures {
    invariant wakes_for(soonest, @head_start_end(), now)
    invariant every _, done in @plan.titles {
      wakes_for(soonest, done.embargo, now) and wakes_for(soonest, done.expires, now)
    }

    invariant every picture, done in @plan.pictures {
      _rest.has(picture)
        or (wakes_for(soonest, done.from, now) and wakes_for(soonest, done.until, now))
    }

    soonest = sooner(sooner(soonest, license.from, now), license.until, now)
  }

  soonest
}

// Returns the earlier of two times, but ignores a candidate that has come already.
pub fn sooner(best: Moment?, candidate: Moment?, now: Moment) -> Moment? {
  if candidate is some(at) and at > now { min(at, best else at) } else { best }
}

spec fn wakes_for(alarm: Moment?, event: Moment?, now: Moment) -> Bool {
  if event is some(at) and at > now { alarm is some(rings) and rings <= at } else { true }
}

// Notes that the title has begun to show it, for the first time or after a break.
pub fn Version.note_public(edit self, title: Name, latest: Publication) {
  claim every other: Name {
    other == title or @publications.get(other) == (old @publications).get(other)
  }

  claim if (old @publications).get(title) is some(was) {
    @publications.get(title) == some(
      if was.is_down { Publication { ..was, is_down: false, returned: latest.at } } else { was }
    )
  } else {
    @publications.get(title) == latest
  }

  if edit @publications.get(title) is some(first) {
    if first.is_down { first.returned = latest.at }
    first.is_down = false
    return
  }

  @publications[title] = latest
}

// Notes whether a title that has published the story still has all of it.
pub fn Version.note_seen(edit self, title: Name, is_whole: Bool, now: Moment) {
  claim is_seen(old self, self, title, is_whole, now)

  edit first = @publications.get(title) else return
  if not is_whole { first.is_down = true }
  if first.is_down { return }

  lead = @plan.head_start else return
  (since, length) = (first.unbroken_since(), lead.length.duration())
  if lead.title == title and first.served_from(length) is none and now - since >= length {
    first.served = Stretch { from: since, until: now }
  }
}

pub spec fn is_seen(
  earlier: Version,
  version: Version,
  title: Name,
  is_whole: Bool,
  now: Moment,
) -> Bool {
  (every other: Name {
    other == title or version.publications.get(other) == earlier.publications.get(other)
  })
    and if earlier.publications.get(title) is some(was) {
      version.publications.get(title) is some(first)
        and first.at == was.at
        and first.returned == was.returned
        and first.is_down == (was.is_down or not is_whole)
        and (first.served == was.served
          or (not first.is_down
            and first.served is some(seen)
            and seen.until == now
            and seen.from >= was.at
            and if was.returned is some(back) { seen.from >= back }))
    } else {
      not version.publications.has(title)
    }
}

// Notes the head start as served if its length has passed, even if the lead has been down.
// stories/head_starts.stet says when that's right.
pub fn Version.note_served_by_clock(edit self, now: Moment) {
  lead = @plan.head_start else return
  edit first = @publications.get(lead.title) else return
  (since, length) = (first.unbroken_since(), lead.length.duration())
  if now - since >= length {
    first.served = Stretch { from: since, until: since + length }
  }
}

// Notes the title as up, but not as having returned, so its head start keeps the start that it had.
pub fn Version.forgive_break(edit self, title: Name) {
  if edit @publications.get(title) is some(first) { first.is_down = false }
}

pub fn Version.keep_publications_in(edit self, plan: Plan) {
  claim every title, _ in plan.titles { @publications.get(title) == (old @publications).get(title) }

  @publications.retain((title, _) => plan.titles.has(title))
}

pub fn Version.note_missed(edit self, title: Name) { @missed.add(title) }

// Replaces the plan. A title that's dropped or embargoed again starts afresh, or else a postponed
// lead would find its head start used up. The plan doesn't reach the spared titles.
pub fn Version.revise(
  edit self,
  take submission: Submission,
  revision: Int,
  now: Moment,
  spared: Set<Name>,
) {
  claim is_from(self, old submission) and @revision == revision
  claim every title: Name {
    if spared.has(title) or (@plan.titles.get(title) is some(terms) and terms.embargo <= now) {
      @publications.get(title) == (old @publications).get(title)
    } else {
      not @publications.has(title)
    }
  }

  // A missed edition is only forgotten if it's dropped or has a new chance.
  claim every title, terms in @plan.titles {
    @missed.has(title) == ((old @missed).has(title) and terms.expires is some(end) and end <= now)
  }

  Submission { plan, folder } = take submission
  @publications.retain((title, _) => spared.has(title) or plan.is_past_embargo(title, now))
  @missed.retain(title => plan.titles.get(title)?.expires is some(end) and end <= now)
  @plan = plan
  @revision = revision
  @stored_in = folder
}

// The rules in the spec's words, for claims. They call none of the code above.
pub spec fn is_from(version: Version, submission: Submission) -> Bool {
  identical(version.plan, submission.plan) and version.stored_in == submission.folder
}

pub spec fn has_begun(version: Version, title: Name, now: Moment) -> Bool {
  version.plan.titles.get(title) is some(terms) and terms.embargo <= now
}

pub spec fn has_expired(version: Version, title: Name, now: Moment) -> Bool {
  version.plan.titles.get(title) is some(terms) and terms.expires is some(end) and end <= now
}

pub spec fn keeps_head_start(
  version: Version,
  title: Name,
  now: Moment,
  is_lead_over: Bool,
) -> Bool {
  lead = version.plan.head_start else return true
  length = lead.length.duration()
  title == lead.title
    or (version.publications.get(lead.title) is some(first)
      and now - first.at >= length
      and if first.served is some(seen) and seen.until - seen.from >= length {
        now - seen.from >= length
      } else {
        (not first.is_down or is_lead_over)
          and if first.returned is some(back) { now - back >= length }
      })
}

pub spec fn may_include(plan: Plan, file: Name, now: Moment) -> Bool {
  plan.files.has(file)
    or (plan.pictures.get(file) is some(license) and license.from <= now < license.until)
}

pub spec fn lacks_license(plan: Plan, file: Name, now: Moment) -> Bool {
  plan.pictures.get(file) is some(license) and (now < license.from or license.until <= now)
}

// The submitted file whose bytes the name should hold, if any.
pub spec fn due_source(plan: Plan, file: Name, now: Moment) -> Name? {
  if may_include(plan, file, now) { return file }
  stand_in = try plan.pictures.get(file)?.stand_in
  if lacks_license(plan, stand_in, now) { none } else { stand_in }
}

// The name holds no unlicensed picture. If its source isn't known, it couldn't hold one.
pub spec fn is_cleared_to_show(plan: Plan, file: Name, source: Name?, now: Moment) -> Bool {
  if source is some(known) { return not lacks_license(plan, known, now) }
  not lacks_license(plan, file, now)
    and if plan.pictures.get(file)?.stand_in is some(stand_in) {
      not lacks_license(plan, stand_in, now)
    }
}

// The version's terms say the same at both times.
pub spec fn is_steady(version: Version, now: Moment, later: Moment) -> Bool {
  (every title: Name {
    has_begun(version, title, later) == has_begun(version, title, now)
      and has_expired(version, title, later) == has_expired(version, title, now)
      and keeps_head_start(version, title, later, true)
        == keeps_head_start(version, title, now, true)
      and keeps_head_start(version, title, later, false)
        == keeps_head_start(version, title, now, false)
  })
    and every file: Name {
      due_source(version.plan, file, later) == due_source(version.plan, file, now)
        and lacks_license(version.plan, file, later) == lacks_license(version.plan, file, now)
    }
}
