// The rules: what a title may show of a story at a given time. They depend only on the saved record
// and the time, so catching up after downtime is the same as any other look at a story, and no
// missed event is ever replayed.
import json { Json }
import ./names { Name }
import ./plans { HeadStart, Plan }

pub type Story {
  pub readonly plan: Plan,
  pub readonly revision: Int = 1,  // Each submission's files are kept under its own number.
  pub readonly publications: Map<Name, Publication> = Map(),
  pub readonly missed: Set<Name> = Set(),    // titles reported to have expired without publishing
  pub readonly unreported: List<Text> = [],  // reports of delays that may not have been delivered
  pub readonly withdrawn: Moment? = none,    // from every title, even one that a later plan adds
  withdrawn_from: Map<Name, Moment> = Map(),
  earlier_titles: Set<Name> = Set(),  // those that the plans before this one named
}
  // A title comes to be named only by a plan, and then stays so.
  claim every method {
    every title: Name {
      was_named(self, title) == (was_named(old self, title) or @plan.titles.has(title))
    }
  }

  // Nothing undoes a withdrawal.
  claim every method {
    every title: Name {
      if is_withdrawn(old self, title) { is_withdrawn(self, title) }
    }
  }

pub Story is Json { is_saved = true }

// It's from one title, or from all if that's none.
pub data Withdrawal { only: Name?, at: Moment }

pub fn Withdrawal.covers(self, title: Name) -> Bool { @only is none or @only == title }

// A title's first publication of a story, the terms that applied then, and any break since.
pub data Publication {
  at: Moment,  // This is read after the story is public, so it's never too early.
  embargo: Moment,
  head_start_end: Moment?,
  // The time wasn't saved, as after a crash, so `at` is when the story was found to be public.
  is_estimate: Bool,
  is_down: Bool = false,     // It was found without the whole story, and isn't known to be back.
  returned: Moment? = none,  // when it last came back, which is read as `at` is
  served: Stretch? = none,   // This is noted once it has had all of a head start.
}

// The title showed the story for all of this time, without a break.
pub data Stretch { from: Moment, until: Moment }

fn Publication.unbroken_since(self) -> Moment { max(@at, @returned else @at) }

// Returns when a head start of this length began, if the title is known to have had all of it.
fn Publication.served_from(self, length: Duration) -> Moment? {
  stretch = try @served
  if stretch.until - stretch.from >= length { max(@at, stretch.from) } else { none }
}

// A head start that was broken off begins again.
fn Publication.head_start_from(self, length: Duration) -> Moment {
  @served_from(length) else @unbroken_since()
}

pub type Verdict =
  | allowed
  | not_planned
  | withdrawn(at: Moment)
  | expired(at: Moment)
  | embargoed(until: Moment)
  | waiting_for(lead: Name)  // The head start hasn't begun, or has to begin again.
  | behind(lead: Name, until: Moment)

pub fn Story.new(take plan: Plan) -> Story {
  claim result.publications.is_empty() and result.earlier_titles.is_empty()

  Story { plan }
}

// In any other title, whatever has the story's name is the title's own.
pub fn Story.has_named(self, title: Name) -> Bool {
  @plan.titles.has(title) or @earlier_titles.has(title)
}

pub fn Story.named_titles(self) -> List<Name> {
  Set.of(@plan.titles.keys()).union(@earlier_titles).keys()
}

pub fn Story.withdrawals(self) -> List<Withdrawal> {
  var all = @withdrawn_from.map((title, at) => Withdrawal { only: title, at })
  if @withdrawn is some(at) { all.push(Withdrawal { only: none, at }) }
  all
}

pub fn Story.verdict(self, title: Name, now: Moment) -> Verdict {
  claim (result is :allowed) == may_show(self, title, now)

  terms = @plan.titles.get(title) else return :not_planned
  if (@withdrawn_from.get(title) else @withdrawn) is some(at) { return :withdrawn(at) }
  if terms.expires is some(end) and now >= end { return :expired(end) }
  if now < terms.embargo { return :embargoed(terms.embargo) }
  if @plan.head_start is some(lead) and lead.title != title {
    first = @publications.get(lead.title) else return :waiting_for(lead.title)
    length = lead.length.duration()
    if first.is_down and first.served_from(length) is none and not @is_over(lead.title, now) {
      return :waiting_for(lead.title)
    }

    began = first.head_start_from(length)
    if now - began < length { return :behind(lead.title, began + length) }
  }

  :allowed
}

// Returns true if the story has been withdrawn from the title, or has expired there.
fn Story.is_over(self, title: Name, now: Moment) -> Bool {
  @withdrawn is not none
    or @withdrawn_from.has(title)
    or (@plan.titles.get(title)?.expires is some(end) and now >= end)
}

// Returns true if the title is waiting for a lead that can no longer publish.
pub fn Story.is_stranded(self, title: Name, now: Moment) -> Bool {
  @verdict(title, now) is :waiting_for(lead) and @is_over(lead, now)
}

// Returns none if there's no head start, or if it hasn't begun.
fn Story.head_start_end(self) -> Moment? {
  lead = try @plan.head_start
  first = try @publications.get(lead.title)
  length = lead.length.duration()
  first.head_start_from(length) + length
}

// Returns the lead if it has published, but isn't known to have had all of its head start.
pub fn Story.unserved_lead(self) -> Name? {
  lead = try @plan.head_start
  first = try @publications.get(lead.title)
  if first.served_from(lead.length.duration()) is none { lead.title } else { none }
}

// Returns true if the title has published the story, and it hasn't been found down since.
pub fn Story.is_up(self, title: Name) -> Bool { @publications.get(title)?.is_down == false }

pub fn Story.is_down(self, title: Name) -> Bool { @publications.get(title)?.is_down == true }

// Returns what the story's folder in this title should hold.
pub fn Story.visible_files(self, title: Name, now: Moment) -> List<Name> {
  claim result.is_empty() == not may_show(self, title, now)
  claim every file: Name {
    result.has(file) == (may_show(self, title, now) and may_include(@plan, file, now))
  }

  if @verdict(title, now) is not :allowed { return [] }
  var files = copy @plan.files
  for picture, license in @plan.pictures {
    if license.from <= now < license.until { files.push(picture) }
  }

  files
}

// Returns the next time at which any title's files may have to change.
pub fn Story.next_change(self, now: Moment) -> Moment? {
  claim if result is some(next) { next > now }

  // A publisher that sleeps until then misses nothing.
  claim every later: Moment {
    if now <= later and (if result is some(next) { later < next }) {
      every title: Name { may_show(self, title, later) == may_show(self, title, now) }
        and every file: Name {
          may_include(@plan, file, later) == may_include(@plan, file, now)
        }
    }
  }

  var soonest = sooner(none, @head_start_end(), now)
  for _, terms in @plan.titles {
    invariant wakes_for(soonest, @head_start_end(), now)
    invariant every title, done in @plan.titles {
      _rest.has(title)
        or (wakes_for(soonest, done.embargo, now) and wakes_for(soonest, done.expires, now))
    }

    soonest = sooner(sooner(soonest, terms.embargo, now), terms.expires, now)
  }

  for _, license in @plan.pictures {
    invariant wakes_for(soonest, @head_start_end(), now)
    invariant every _, done in @plan.titles {
      wakes_for(soonest, done.embargo, now) and wakes_for(soonest, done.expires, now)
    }

    invariant every picture, done in @plan.pictures {
      _rest.has(picture)
        or (wakes_for(soonest, done.from, now) and wakes_for(soonest, done.until, now))
    }

    soonest = sooner(sooner(soonest, license.from, now), license.until, now)
  }

  soonest
}

// Returns the earlier of two times, but ignores a candidate that has come already.
fn sooner(best: Moment?, candidate: Moment?, now: Moment) -> Moment? {
  if candidate is some(at) and at > now { min(at, best else at) } else { best }
}

spec fn wakes_for(alarm: Moment?, event: Moment?, now: Moment) -> Bool {
  if event is some(at) and at > now { alarm is some(rings) and rings <= at } else { true }
}

// Notes that the title has begun to show the story, for the first time or after a break.
pub fn Story.note_public(edit self, title: Name, now: Moment, is_estimate: Bool) {
  require @plan.titles.has(title)
  claim @publications.get(title)?.at == ((old @publications).get(title)?.at else now)
  claim every other: Name {
    other == title or @publications.get(other) == (old @publications).get(other)
  }

  claim if (old @publications).get(title) is some(was) {
    @publications.get(title)
      == some(if was.is_down { Publication { ..was, is_down: false, returned: now } } else { was })
  } else {
    @publications.get(title) is some(first) and not first.is_down and first.served is none
  }

  if edit @publications.get(title) is some(first) {
    if first.is_down { first.returned = now }
    first.is_down = false
    return
  }

  @publications[title] = Publication {
    at: now,
    embargo: @plan.titles[title].embargo,
    head_start_end: @head_start_end(),
    is_estimate,
  }
}

// Notes whether a title that has published the story still has all of it.
pub fn Story.note_seen(edit self, title: Name, is_whole: Bool, now: Moment) {
  claim every other: Name {
    other == title or @publications.get(other) == (old @publications).get(other)
  }

  claim if (old @publications).get(title) is some(was) {
    @publications.get(title) is some(first)
      and first.at == was.at
      and first.returned == was.returned
      and first.is_down == (was.is_down or not is_whole)
      and (first.served == was.served
        or (not first.is_down
          and first.served is some(seen)
          and seen.until == now
          and seen.from >= was.at
          and if was.returned is some(back) { seen.from >= back }))
  } else {
    not @publications.has(title)
  }

  edit first = @publications.get(title) else return
  if not is_whole { first.is_down = true }
  if first.is_down { return }

  lead = @plan.head_start else return
  (since, length) = (first.unbroken_since(), lead.length.duration())
  if lead.title == title and first.served_from(length) is none and now - since >= length {
    first.served = Stretch { from: since, until: now }
  }
}

pub fn Story.note_missed(edit self, title: Name) { @missed.add(title) }

pub fn Story.note_unreported(edit self, line: Str) { @unreported.push(line) }
pub fn Story.note_reported(edit self) { @unreported.clear() }

// Replaces the plan. A title that's dropped or embargoed again starts afresh, or else a postponed
// lead would find its head start used up.
pub fn Story.revise(edit self, take plan: Plan, now: Moment) {
  claim identical(@plan, old plan)
  claim every title: Name {
    if @plan.titles.get(title) is some(terms) and terms.embargo <= now {
      @publications.get(title) == (old @publications).get(title)
    } else {
      not @publications.has(title)
    }
  }

  // A missed edition is only forgotten if it's dropped or has a new chance.
  claim every title, terms in @plan.titles {
    @missed.has(title) == ((old @missed).has(title) and terms.expires is some(end) and end <= now)
  }

  @publications.retain((title, _) => plan.titles.get(title) is some(terms) and terms.embargo <= now)
  @missed.retain(title => plan.titles.get(title)?.expires is some(end) and end <= now)
  @earlier_titles.extend(@plan.titles.keys())
  @plan = plan
  @revision += 1
}

// Withdraws the story from one title, or from all if that's none.
pub fn Story.withdraw(edit self, only: Name?, now: Moment) {
  claim every title: Name {
    is_withdrawn(self, title) == (only is none or only == title or is_withdrawn(old self, title))
  }

  if only is some(title) {
    if not @withdrawn_from.has(title) { @withdrawn_from[title] = now }
  } else if @withdrawn is none {
    @withdrawn = now
  }
}

// The rules in the spec's words, for claims. They call none of the code above.
pub spec fn may_show(story: Story, title: Name, now: Moment) -> Bool {
  story.plan.titles.get(title) is some(terms)
    and not is_withdrawn(story, title)
    and terms.embargo <= now
    and (if terms.expires is some(end) { now < end })
    and keeps_head_start(story, title, now)
}

pub spec fn is_withdrawn(story: Story, title: Name) -> Bool {
  story.withdrawn is not none or story.withdrawn_from.has(title)
}

pub spec fn was_named(story: Story, title: Name) -> Bool {
  story.plan.titles.has(title) or story.earlier_titles.has(title)
}

spec fn keeps_head_start(story: Story, title: Name, now: Moment) -> Bool {
  lead = story.plan.head_start else return true
  length = lead.length.duration()
  title == lead.title
    or (story.publications.get(lead.title) is some(first)
      and now - first.at >= length
      and if first.served is some(seen) and seen.until - seen.from >= length {
        now - seen.from >= length
      } else {
        (not first.is_down or has_ended(story, lead.title, now))
          and if first.returned is some(back) { now - back >= length }
      })
}

spec fn has_ended(story: Story, title: Name, now: Moment) -> Bool {
  is_withdrawn(story, title)
    or (story.plan.titles.get(title) is some(terms) and terms.expires is some(end) and end <= now)
}

pub spec fn may_include(plan: Plan, file: Name, now: Moment) -> Bool {
  plan.files.has(file)
    or (plan.pictures.get(file) is some(license) and license.from <= now < license.until)
}

// No picture gets around its license, as it could by being listed as an ordinary file too.
pub proof fn no_unlicensed_picture(story: Story, title: Name, picture: Name, now: Moment) {
  claim if story.plan.pictures.get(picture) is some(license) {
    if story.visible_files(title, now).has(picture) { license.from <= now < license.until }
  }
}

// However late the lead is, no other title has the story before it does, or at the same moment.
pub proof fn lead_is_never_scooped(story: Story, title: Name, now: Moment) {
  claim if story.plan.head_start is some(lead) and title != lead.title {
    story.visible_files(title, now).is_empty()
      or (story.publications.get(lead.title) is some(first)
        and first.at < now
        and first.at + lead.length.duration() <= now)
  }
}

// A lead that's found down before it has had its head start holds the others back, however much
// time passes.
pub proof fn break_holds_others(
  story: Story,
  lead: HeadStart,
  title: Name,
  at: Moment,
  now: Moment,
) {
  require is_yet_to_serve(story, lead) and title != lead.title
  claim has_ended(story, lead.title, now)
    or not may_show(after_break(story, lead.title, at), title, now)
}

// Once it's back, they wait for the whole length again.
pub proof fn return_restarts(story: Story, lead: HeadStart, title: Name, at: Moment, now: Moment) {
  require is_yet_to_serve(story, lead) and title != lead.title and story.is_down(lead.title)
  claim now - at >= lead.length.duration()
    or not may_show(after_return(story, lead.title, at), title, now)
}

spec fn is_yet_to_serve(story: Story, lead: HeadStart) -> Bool {
  story.plan.head_start == lead
    and story.publications.get(lead.title) is some(first)
    and not (first.served is some(seen) and seen.until - seen.from >= lead.length.duration())
}

fn after_break(take story: Story, title: Name, now: Moment) -> Story {
  story.note_seen(title, is_whole: false, now)
  story
}

fn after_return(take story: Story, title: Name, now: Moment) -> Story {
  story.note_public(title, now, is_estimate: false)
  story
}
