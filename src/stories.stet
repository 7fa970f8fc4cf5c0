// The rules: what a title may show of a story at a given time. They depend only on the saved record
// and the time, so catching up after downtime is the same as any other look at a story, and no
// missed event is ever replayed.
import json { Json }
import ./names { Name }
import ./plans { HeadStart, Plan }
import ./versions {
  Publication, Verdict, Version, has_begun, has_expired, keeps_head_start, may_include,
}

pub type Story {
  pub readonly current: Version,
  pub readonly update: Update? = none,
  last_revision: Int = 1,  // the last number that was given out, even to an update that's gone
  pub readonly unreported: List<Text> = [],  // reports of delays that may not have been delivered
  pub readonly withdrawn: Moment? = none,  // from every title, even one that a later plan adds
  withdrawn_from: Map<Name, Moment> = Map(),
  earlier_titles: Set<Name> = Set(),  // those that its replaced or canceled plans named
}
  // The update names every title of the current plan.
  claim if @update is some(update) {
    update.version.plan.story == @current.plan.story
      and every title, _ in @current.plan.titles { update.version.plan.titles.has(title) }
  }

  // A title comes to be named only by a plan, and then stays so.
  claim every method {
    every title: Name {
      was_named(self, title) == (was_named(old self, title) or is_planned(self, title))
    }
  }

  // Nothing undoes a withdrawal.
  claim every method {
    every title: Name {
      if is_withdrawn(old self, title) { is_withdrawn(self, title) }
    }
  }

pub Story is Json {
  is_saved = true
  version = 2

  fn upgrade(take old: StoryV1) -> Story {
    StoryV1 {
      plan,
      revision,
      publications,
      missed,
      unreported,
      withdrawn,
      withdrawn_from,
      earlier_titles,
    } = take old

    current = Version.restore(plan, revision, publications, missed)
    Story {
      current,
      last_revision: revision,
      unreported,
      withdrawn,
      withdrawn_from,
      earlier_titles,
    }
  }
}

// A record as it was saved before a story could have an update.
data StoryV1 {
  plan: Plan,
  revision: Int = 1,
  publications: Map<Name, Publication> = Map(),
  missed: Set<Name> = Set(),
  unreported: List<Text> = [],
  withdrawn: Moment? = none,
  withdrawn_from: Map<Name, Moment> = Map(),
  earlier_titles: Set<Name> = Set(),
}

pub StoryV1 is Json

// The story's next version.
pub type Update { pub readonly version: Version }

pub Update is Json

pub type Role = current | update

// It's from one title, or from all if that's none.
pub data Withdrawal { only: Name?, at: Moment }

pub fn Withdrawal.covers(self, title: Name) -> Bool { @only is none or @only == title }

pub fn Story.new(take plan: Plan) -> Story {
  claim result.current.publications.is_empty()
    and result.update is none
    and result.earlier_titles.is_empty()

  Story { current: Version.new(plan, revision: 1) }
}

pub fn Story.name(self) -> Name { @current.plan.story }

// In any other title, whatever has the story's name is the title's own.
pub fn Story.has_named(self, title: Name) -> Bool {
  @plans_for(title) or @earlier_titles.has(title)
}

pub fn Story.plans_for(self, title: Name) -> Bool {
  @current.plan.titles.has(title)
    or (@update is some(update) and update.version.plan.titles.has(title))
}

// Returns the current plan's titles, and then those that the update adds.
pub fn Story.planned_titles(self) -> List<Name> {
  var titles = @current.plan.titles.keys()
  if @update is some(update) {
    titles.append(
      update.version.plan.titles.keys().filter(title => not @current.plan.titles.has(title))
    )
  }

  titles
}

pub fn Story.named_titles(self) -> List<Name> {
  Set.of(@planned_titles()).union(@earlier_titles).keys()
}

pub fn Story.next_revision(self) -> Int { @last_revision + 1 }

pub fn Story.has_revision(self, revision: Int) -> Bool {
  @current.revision == revision or @update?.version.revision == revision
}

// Returns a title of the current plan that the update wouldn't name, if this plan took the role.
pub fn Story.left_out(self, role: Role, plan: Plan) -> Name? {
  match role {
    :current => (try @update).version.plan.first_missing(plan)
    :update => plan.first_missing(@current.plan)
  }
}

pub fn Story.withdrawals(self) -> List<Withdrawal> {
  var all = @withdrawn_from.map((title, at) => Withdrawal { only: title, at })
  if @withdrawn is some(at) { all.push(Withdrawal { only: none, at }) }
  all
}

pub fn Story.verdict(self, title: Name, now: Moment) -> Verdict {
  claim (result is :allowed) == may_show(self, title, now)

  terms = @current.plan.titles.get(title) else return :not_planned
  if (@withdrawn_from.get(title) else @withdrawn) is some(at) { return :withdrawn(at) }
  if @current.expiry(title, now) is some(end) { return :expired(end) }
  if now < terms.embargo { return :embargoed(terms.embargo) }
  lead = @current.plan.head_start else return :allowed
  @current.head_start_verdict(title, now, @is_over(lead.title, now))
}

// Returns true if the story has been withdrawn from the title, or has expired there.
fn Story.is_over(self, title: Name, now: Moment) -> Bool {
  @withdrawn is not none or @withdrawn_from.has(title) or @current.expiry(title, now) is not none
}

// Returns true if the title is waiting for a lead that can no longer publish.
pub fn Story.is_stranded(self, title: Name, now: Moment) -> Bool {
  @verdict(title, now) is :waiting_for(lead) and @is_over(lead, now)
}

// Returns what the story's folder in this title should hold.
pub fn Story.visible_files(self, title: Name, now: Moment) -> List<Name> {
  claim result.is_empty() == not may_show(self, title, now)
  claim every file: Name {
    result.has(file) == (may_show(self, title, now) and may_include(@current.plan, file, now))
  }

  if @verdict(title, now) is :allowed { @current.files_at(now) } else { [] }
}

// Returns the next time at which any title's files may have to change.
pub fn Story.next_change(self, now: Moment) -> Moment? {
  claim if result is some(next) { next > now }

  // A publisher that sleeps until then misses nothing.
  claim every later: Moment {
    if now <= later and (if result is some(next) { later < next }) {
      every title: Name { may_show(self, title, later) == may_show(self, title, now) }
        and every file: Name {
          may_include(@current.plan, file, later) == may_include(@current.plan, file, now)
        }
    }
  }

  @current.next_change(now)
}

// Notes that the title has begun to show the story, for the first time or after a break.
pub fn Story.note_public(edit self, title: Name, now: Moment, is_estimate: Bool) {
  require @current.plan.titles.has(title)
  claim @current.publications.get(title)?.at
    == ((old @current).publications.get(title)?.at else now)
  claim if not (old @current).publications.has(title) {
    @current.publications.get(title) is some(first) and not first.is_down and first.served is none
  }

  latest = Publication {
    at: now,
    embargo: @current.plan.titles[title].embargo,
    head_start_end: @current.head_start_end(),
    is_estimate,
  }

  @current.note_public(title, latest)
}

// Notes whether a title that has published the story still has all of it.
pub fn Story.note_seen(edit self, title: Name, is_whole: Bool, now: Moment) {
  @current.note_seen(title, is_whole, now)
}

pub fn Story.note_missed(edit self, title: Name) { @current.note_missed(title) }

pub fn Story.note_unreported(edit self, line: Str) { @unreported.push(line) }
pub fn Story.note_reported(edit self) { @unreported.clear() }

// Corrects the current version, or schedules an update in place of any other.
pub fn Story.revise(edit self, role: Role, take plan: Plan, now: Moment) {
  require plan.story == @name() and @left_out(role, plan) is none

  @last_revision = @next_revision()
  if role is :current {
    @earlier_titles.extend(@current.plan.titles.keys())
    @current.revise(plan, @last_revision, now)
  } else if edit @update is some(update) {
    @earlier_titles.extend(update.version.plan.titles.keys())
    update.version.revise(plan, @last_revision, now)
  } else {
    @update = Update { version: Version.new(plan, @last_revision) }
  }
}

pub fn Story.cancel_update(edit self) {
  update = @update.take() else return
  @earlier_titles.extend(update.version.plan.titles.keys())
}

// Withdraws the story from one title, or from all if that's none.
pub fn Story.withdraw(edit self, only: Name?, now: Moment) {
  claim every title: Name {
    is_withdrawn(self, title) == (only is none or only == title or is_withdrawn(old self, title))
  }

  if only is some(title) {
    if not @withdrawn_from.has(title) { @withdrawn_from[title] = now }
  } else if @withdrawn is none {
    @withdrawn = now
  }
}

// The rules in the spec's words, for claims. They call none of the code above.
pub spec fn may_show(story: Story, title: Name, now: Moment) -> Bool {
  has_begun(story.current, title, now)
    and not has_ended(story, title, now)
    and if story.current.plan.head_start is some(lead) {
      keeps_head_start(story.current, title, now, has_ended(story, lead.title, now))
    }
}

pub spec fn is_withdrawn(story: Story, title: Name) -> Bool {
  story.withdrawn is not none or story.withdrawn_from.has(title)
}

pub spec fn was_named(story: Story, title: Name) -> Bool {
  is_planned(story, title) or story.earlier_titles.has(title)
}

pub spec fn is_planned(story: Story, title: Name) -> Bool {
  story.current.plan.titles.has(title)
    or (story.update is some(update) and update.version.plan.titles.has(title))
}

spec fn has_ended(story: Story, title: Name, now: Moment) -> Bool {
  is_withdrawn(story, title) or has_expired(story.current, title, now)
}

// No picture gets around its license, as it could by being listed as an ordinary file too.
pub proof fn no_unlicensed_picture(story: Story, title: Name, picture: Name, now: Moment) {
  claim if story.current.plan.pictures.get(picture) is some(license) {
    if story.visible_files(title, now).has(picture) { license.from <= now < license.until }
  }
}

// However late the lead is, no other title has the story before it does, or at the same moment.
pub proof fn lead_is_never_scooped(story: Story, title: Name, now: Moment) {
  claim if story.current.plan.head_start is some(lead) and title != lead.title {
    story.visible_files(title, now).is_empty()
      or (story.current.publications.get(lead.title) is some(first)
        and first.at < now
        and first.at + lead.length.duration() <= now)
  }
}

// A lead that's found down before it has had its head start holds the others back, however much
// time passes.
pub proof fn break_holds_others(
  story: Story,
  lead: HeadStart,
  title: Name,
  at: Moment,
  now: Moment,
) {
  require is_yet_to_serve(story, lead) and title != lead.title
  claim has_ended(story, lead.title, now)
    or not may_show(after_break(story, lead.title, at), title, now)
}

// Once it's back, they wait for the whole length again.
pub proof fn return_restarts(story: Story, lead: HeadStart, title: Name, at: Moment, now: Moment) {
  require is_yet_to_serve(story, lead) and title != lead.title and story.current.is_down(lead.title)
  claim now - at >= lead.length.duration()
    or not may_show(after_return(story, lead.title, at), title, now)
}

spec fn is_yet_to_serve(story: Story, lead: HeadStart) -> Bool {
  story.current.plan.head_start == lead
    and story.current.publications.get(lead.title) is some(first)
    and not (first.served is some(seen) and seen.until - seen.from >= lead.length.duration())
}

fn after_break(take story: Story, title: Name, now: Moment) -> Story {
  story.note_seen(title, is_whole: false, now)
  story
}

fn after_return(take story: Story, title: Name, now: Moment) -> Story {
  story.note_public(title, now, is_estimate: false)
  story
}
