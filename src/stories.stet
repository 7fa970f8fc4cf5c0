// The rules: what a title may show of a story at a given time. They depend only on the saved record
// and the time, so catching up after downtime is the same as any other look at a story, and no
// missed event is ever replayed.
import json { Json }
import ./names { Name }
import ./plans { Contents, HeadStart, Plan }
import ./versions {
  Publication, Submission, Verdict, Version, due_source, has_begun, has_expired, is_from, is_steady,
  keeps_head_start,
}

pub type Story {
  pub readonly current: Version,
  pub readonly update: Update? = none,
  // Each title's first publication, if that was of a version that an update has replaced.
  pub readonly originals: Map<Name, Publication> = Map(),
  last_revision: Int = 1,  // the last number that was given out, even to an update that's gone
  pub readonly unreported: List<Text> = [],  // reports of delays that may not have been delivered
  pub readonly withdrawn: Moment? = none,  // from every title, even one that a later plan adds
  withdrawn_from: Map<Name, Moment> = Map(),
  earlier_titles: Set<Name> = Set(),  // those that its replaced or canceled plans named
}
  // The update names every title of the current plan.
  claim if @update is some(update) {
    update.version.plan.story == @current.plan.story
      and every title, _ in @current.plan.titles { update.version.plan.titles.has(title) }
  }

  // A title comes to be named only by a plan, and then stays so.
  claim every method {
    every title: Name {
      was_named(self, title) == (was_named(old self, title) or is_planned(self, title))
    }
  }

  // Nothing undoes a withdrawal.
  claim every method {
    every title: Name {
      if is_withdrawn(old self, title) { is_withdrawn(self, title) }
    }
  }

  // A title that has switched never goes back. It keeps the update, or that becomes the current
  // plan.
  claim every method {
    every title: Name {
      if is_switched(old self, title) and is_planned(self, title) {
        is_switched(self, title)
          or (@update is none and identical(@current, followed(old self, title)))
      }
    }
  }

pub Story is Json {
  is_saved = true
  version = 2

  fn upgrade(take old: StoryV1) -> Story {
    StoryV1 {
      plan,
      revision,
      publications,
      missed,
      unreported,
      withdrawn,
      withdrawn_from,
      earlier_titles,
    } = take old

    current = Version.restore(plan, revision, publications, missed)
    Story {
      current,
      last_revision: revision,
      unreported,
      withdrawn,
      withdrawn_from,
      earlier_titles,
    }
  }
}

// A record as it was saved before a story could have an update.
data StoryV1 {
  plan: Plan,
  revision: Int = 1,
  publications: Map<Name, Publication> = Map(),
  missed: Set<Name> = Set(),
  unreported: List<Text> = [],
  withdrawn: Moment? = none,
  withdrawn_from: Map<Name, Moment> = Map(),
  earlier_titles: Set<Name> = Set(),
}

pub StoryV1 is Json

// The story's next version.
pub type Update {
  pub readonly version: Version,
  // These follow the update for good. The current version's publications go on tracking them, as
  // showing either version counts toward its head start.
  pub readonly switched: Set<Name> = Set(),
  pub readonly has_been_shown: Bool = false,  // even by a title that it has since dropped
}
  claim @switched.is_empty() or @has_been_shown

pub Update is Json

pub type Role = current | update

// It's from one title, or from all if that's none.
pub data Withdrawal { only: Name?, at: Moment }

pub fn Withdrawal.covers(self, title: Name) -> Bool { @only is none or @only == title }

pub fn Story.new(take submission: Submission) -> Story {
  claim is_from(result.current, old submission)
  claim result.current.publications.is_empty()
    and result.update is none
    and result.earlier_titles.is_empty()

  Story { current: Version.new(submission, revision: 1) }
}

pub fn Story.name(self) -> Name { @current.plan.story }

// In any other title, whatever has the story's name is the title's own.
pub fn Story.has_named(self, title: Name) -> Bool {
  @plans_for(title) or @earlier_titles.has(title)
}

pub fn Story.plans_for(self, title: Name) -> Bool {
  @current.plan.titles.has(title)
    or (@update is some(update) and update.version.plan.titles.has(title))
}

// Returns the current plan's titles, and then those that the update adds.
pub fn Story.planned_titles(self) -> List<Name> {
  claim every title: Name { result.has(title) == is_planned(self, title) }

  var titles = @current.plan.titles.keys()
  if @update is some(update) {
    titles.append(
      update.version.plan.titles.keys().filter(title => not @current.plan.titles.has(title))
    )
  }

  titles
}

pub fn Story.named_titles(self) -> List<Name> {
  claim every title: Name { result.has(title) == was_named(self, title) }

  Set.of(@planned_titles()).union(@earlier_titles).keys()
}

pub fn Story.next_revision(self) -> Int { @last_revision + 1 }

pub fn Story.uses_folder(self, folder: Str) -> Bool {
  @current.folder() == folder or (@update is some(update) and update.version.folder() == folder)
}

// Returns a title of the current plan that the update wouldn't name, if this plan took the role.
pub fn Story.left_out(self, role: Role, plan: Plan) -> Name? {
  match role {
    :current => (try @update).version.plan.first_missing(plan)
    :update => plan.first_missing(@current.plan)
  }
}

pub fn Story.withdrawals(self) -> List<Withdrawal> {
  var all = @withdrawn_from.map((title, at) => Withdrawal { only: title, at })
  if @withdrawn is some(at) { all.push(Withdrawal { only: none, at }) }
  all
}

pub fn Story.has_switched(self, title: Name) -> Bool {
  @update is some(update) and update.switched.has(title)
}

// Returns the version that the title follows.
pub fn Story.role_in(self, title: Name) -> Role {
  if @has_switched(title) { :update } else { :current }
}

pub fn Story.version(self, role: Role) -> read Version {
  if role is :current { return @current }
  update = @update else panic("the story has no update")
  update.version
}

pub fn Story.version_in(self, title: Name) -> read Version {
  from self

  @version(@role_in(title))
}

// Returns true if the title has published the version that it follows, and hasn't been found down
// since.
pub fn Story.is_up(self, title: Name) -> Bool {
  @current.is_up(title) and @version_in(title).is_up(title)
}

pub fn Story.is_down(self, title: Name) -> Bool {
  @current.is_down(title) or (@update is some(update) and update.version.is_down(title))
}

// Returns each version's lead that has published, but isn't known to have had all of its head
// start.
pub fn Story.unserved_leads(self) -> List<Name> {
  var leads = List<Name>()
  if @current.unserved_lead() is some(lead) { leads.push(lead) }
  if @update is some(update) and update.version.unserved_lead() is some(lead) { leads.push(lead) }
  leads
}

// For the version that the title follows.
pub fn Story.verdict(self, title: Name, now: Moment) -> Verdict {
  claim (result is :allowed) == may_show(self, title, now)

  @verdict_on(@role_in(title), title, now)
}

pub fn Story.is_due_to_switch(self, title: Name, now: Moment) -> Bool {
  not @has_switched(title) and @verdict_on(:update, title, now) is :allowed
}

// Returns true if the story is over in the title just because the update has expired there.
pub fn Story.is_cut_short(self, title: Name, now: Moment) -> Bool {
  @verdict(title, now) is :expired(_) and @current.expiry(title, now) is none
}

pub fn Story.verdict_on(self, role: Role, title: Name, now: Moment) -> Verdict {
  claim (result is :allowed) == may_show_as(self, role, title, now)

  if role is :current { @current_verdict(title, now) } else { @update_verdict(title, now) }
}

fn Story.current_verdict(self, title: Name, now: Moment) -> Verdict {
  claim (result is :allowed) == may_show_current(self, title, now)

  if @has_switched(title) { return :not_planned }
  terms = @current.plan.titles.get(title) else return :not_planned
  if @ending(title, now) is some(ending) { return ending }
  if now < terms.embargo { return :embargoed(terms.embargo) }
  @current_head_start(title, now)
}

fn Story.update_verdict(self, title: Name, now: Moment) -> Verdict {
  claim (result is :allowed) == may_show_update(self, title, now)

  update = @update else return :not_planned
  terms = update.version.plan.titles.get(title) else return :not_planned
  if @update_ending(title, now) is some(ending) { return ending }

  is_waiting = not update.switched.has(title)
  var embargo = terms.embargo
  if is_waiting and @current.plan.titles.get(title) is some(earlier) {
    embargo = max(embargo, earlier.embargo)
  }

  if now < embargo { return :embargoed(embargo) }

  is_lead_over =
    update.version.plan.head_start is some(lead) and @update_ending(lead.title, now) is not none
  own = update.version.head_start_verdict(title, now, is_lead_over)
  if is_waiting { longer_wait(own, @current_head_start(title, now)) } else { own }
}

fn longer_wait(take one: Verdict, take other: Verdict) -> Verdict {
  is_other_longer = match one {
    :behind(_, until) => other is :waiting_for(_) or (other is :behind(_, later) and later > until)
    else => one is :allowed
  }

  if is_other_longer { other } else { one }
}

fn Story.current_head_start(self, title: Name, now: Moment) -> Verdict {
  claim (result is :allowed) == keeps_current_head_start(self, title, now)

  lead = @current.plan.head_start else return :allowed
  @current.head_start_verdict(title, now, @ending(lead.title, now) is not none)
}

// Says why the version that the title follows is over there, if it is. The update's expiry ends the
// current version too.
fn Story.ending(self, title: Name, now: Moment) -> Verdict? {
  claim (result is not none) == has_ended(self, title, now) and result != :allowed

  if @withdrawal_time(title) is none
      and not @has_switched(title)
      and @current.expiry(title, now) is some(end) {
    return :expired(end)
  }

  @update_ending(title, now)
}

fn Story.update_ending(self, title: Name, now: Moment) -> Verdict? {
  claim (result is not none) == has_update_ended(self, title, now) and result != :allowed

  if @withdrawal_time(title) is some(at) { return :withdrawn(at) }
  update = try @update
  :expired(try update.version.expiry(title, now))
}

fn Story.withdrawal_time(self, title: Name) -> Moment? {
  @withdrawn_from.get(title) else @withdrawn
}

// Returns true if any title may show this version, now or later.
pub fn Story.needs_files_of(self, role: Role, now: Moment) -> Bool {
  @planned_titles()
    .any(title => @verdict_on(role, title, now) is not :not_planned | :withdrawn(_) | :expired(_))
}

// Returns true if the title is waiting for a lead that can no longer publish either version.
pub fn Story.is_stranded(self, role: Role, title: Name, now: Moment) -> Bool {
  @verdict_on(role, title, now) is :waiting_for(lead)
    and (@has_switched(lead) or @ending(lead, now) is not none)
    and not @may_yet_show_update(lead, now)
}

// It can't if the update has another lead that has yet to switch, as that's waiting for it in turn.
fn Story.may_yet_show_update(self, lead: Name, now: Moment) -> Bool {
  update = @update else return false
  @update_ending(lead, now) is none
    and not (update.version.plan.head_start is some(other)
      and other.title != lead
      and not update.switched.has(other.title))
}

// Returns the names that the story's folder in this title should have, until it switches or since
// it has.
pub fn Story.visible_files(self, title: Name, now: Moment) -> List<Name> {
  claim result.is_empty() == not may_show(self, title, now)
  claim every file: Name {
    result.has(file)
      == (may_show(self, title, now)
        and due_source(followed(self, title).plan, file, now) is not none)
  }

  @files_of(@role_in(title), title, now).keys()
}

// Returns the files of this version that the title may show.
pub fn Story.files_of(self, role: Role, title: Name, now: Moment) -> Contents {
  claim result.is_empty() == not may_show_as(self, role, title, now)
  claim every file: Name {
    if may_show_as(self, role, title, now) {
      result.get(file) == due_source(version_of(self, role).plan, file, now)
    }
  }

  if @verdict_on(role, title, now) is :allowed { @version(role).files_at(now) } else { Map() }
}

// Returns the next time at which any title's files may have to change.
pub fn Story.next_change(self, now: Moment) -> Moment? {
  claim if result is some(next) { next > now }

  // A publisher that sleeps until then misses nothing.
  claim every later: Moment {
    if now <= later and (if result is some(next) { later < next }) {
      (every title: Name {
        may_show_current(self, title, later) == may_show_current(self, title, now)
          and may_show_update(self, title, later) == may_show_update(self, title, now)
      })
        and is_steady(@current, now, later)
        and if @update is some(update) { is_steady(update.version, now, later) }
    }
  }

  next = @current.next_change(now)
  update = @update else return next
  versions.sooner(next, update.version.next_change(now), now)
}

// Notes that the title has shown the update, whether or not the time is known.
pub fn Story.note_switched(edit self, title: Name, now: Moment) {
  require @update is some(update) and update.version.plan.titles.has(title)
  claim has_same_plans(self, old self)
  claim every other: Name {
    is_switched(self, other) == (other == title or is_switched(old self, other))
  }

  // One title's switch doesn't take the current version down in another.
  claim every other: Name {
    if other != title and may_show_current(old self, other, now) {
      may_show_current(self, other, now)
    }
  }

  // If the lead's current version expired first, its head start is running out by the clock. To
  // begin that again could take the others' editions down.
  if not @has_switched(title) and @current.expiry(title, now) is not none {
    @settle_head_start(now)
    if @current.unserved_lead() == title { @current.overlook_break(title) }
  }

  if edit @update is some(update) {
    update.switched.add(title)
    update.has_been_shown = true
  }
}

// Keeps a current head start that has run out by the clock from being given again.
fn Story.settle_head_start(edit self, now: Moment) {
  claim identical(self, Story { ..old self, current: @current })
    and identical(@current.plan, (old @current).plan)
  claim every title: Name {
    if keeps_current_head_start(old self, title, now) {
      keeps_head_start(@current, title, now, false)
    }
  }

  if @current.unserved_lead() is some(lead) and @ending(lead, now) is not none {
    @current.note_run_out(now)
  }
}

// Notes that the title has begun to show the version that it follows, for the first time or after a
// break.
pub fn Story.note_public(edit self, title: Name, now: Moment, is_estimate: Bool) {
  require @version_in(title).plan.titles.has(title)
  claim has_same_plans(self, old self)
  claim if not is_switched(self, title) { identical(@update, old @update) }
  claim every role: Role {
    every other: Name {
      other == title
        or version_of(self, role).publications.get(other)
          == version_of(old self, role).publications.get(other)
    }
  }

  claim is_noted(old @current, @current, title, now)
  claim is_noted(followed(old self, title), followed(self, title), title, now)
  claim every other: Name { is_switched(self, other) == is_switched(old self, other) }

  latest = Publication {
    at: now,
    embargo: @version_in(title).plan.titles[title].embargo,
    head_start_end: @held_until(title, now),
    is_estimate,
  }

  @current.note_public(title, latest)
  if edit @update is some(update) and update.switched.has(title) {
    update.version.note_public(title, latest)
  }
}

spec fn is_noted(was: Version, version: Version, title: Name, now: Moment) -> Bool {
  identical(version.plan, was.plan)
    and version.publications.get(title) is some(first)
    and not first.is_down
    and if was.publications.get(title) is some(earlier) {
      first.at == earlier.at
        and first.served == earlier.served
        and if earlier.is_down { first.returned == now }
    } else {
      first.at == now and first.served is none
    }
}

// Returns the end of the last head start that a title had to wait out.
fn Story.held_until(self, title: Name, now: Moment) -> Moment? {
  own = @version_in(title).head_start_end()
  if @has_switched(title)
      and @current.plan.head_start?.title != title
      and @current.head_start_end() is some(end)
      and end <= now {
    return max(end, own else end)
  }

  own
}

// Notes whether a title that has published the story still has all of the version that it follows.
pub fn Story.note_seen(edit self, title: Name, is_whole: Bool, now: Moment) {
  claim every role: Role {
    versions.is_seen(version_of(old self, role), version_of(self, role), title, is_whole, now)
  }

  @current.note_seen(title, is_whole, now)
  if edit @update is some(update) { update.version.note_seen(title, is_whole, now) }
}

pub fn Story.note_missed(edit self, role: Role, title: Name) {
  if role is :update and edit @update is some(update) {
    update.version.note_missed(title)
  } else {
    @current.note_missed(title)
  }
}

pub fn Story.note_unreported(edit self, line: Str) { @unreported.push(line) }
pub fn Story.note_reported(edit self) { @unreported.clear() }

// Replaces the current plan, in the titles that haven't switched.
pub fn Story.correct(edit self, take submission: Submission, now: Moment) {
  require submission.plan.story == @name() and @left_out(:current, submission.plan) is none
  claim is_from(@current, old submission) and identical(@update, old @update)
  claim every title: Name {
    if is_switched(self, title) or has_begun(@current, title, now) {
      @current.publications.get(title) == (old @current).publications.get(title)
    } else {
      not @current.publications.has(title)
    }
  }

  @last_revision = @next_revision()
  @earlier_titles.extend(@current.plan.titles.keys())
  spared = copy (@update?.switched else Set())
  @originals.retain((title, _) => spared.has(title) or submission.plan.is_past_embargo(title, now))
  @current.revise(submission, @last_revision, now, spared)
}

// Gives the story an update, in place of any other.
pub fn Story.schedule(edit self, take submission: Submission, now: Moment) {
  require submission.plan.story == @name() and @left_out(:update, submission.plan) is none
  claim @update is some(update) and is_from(update.version, old submission)

  // The update's head start only counts from a time when its lead showed it.
  claim every title: Name {
    if old @update is some(replaced) and has_begun(version_of(self, :update), title, now) {
      version_of(self, :update).publications.get(title) == replaced.version.publications.get(title)
    } else {
      not version_of(self, :update).publications.has(title)
    }
  }

  // This takes the current version down nowhere, unless the update has expired there.
  claim every title: Name {
    if may_show_current(old self, title, now) {
      may_show_current(self, title, now) or has_expired(version_of(self, :update), title, now)
    }
  }

  @settle_head_start(now)
  @last_revision = @next_revision()
  edit update = @update else {
    @update = Update { version: Version.new(submission, @last_revision) }
    return
  }

  plan = submission.plan
  @earlier_titles.extend(update.version.plan.titles.keys())
  update.switched.retain(title => plan.titles.has(title))
  @current.keep_publications_in(plan)
  @originals.retain((title, _) => plan.titles.has(title))
  update.version.revise(submission, @last_revision, now, spared: Set())
}

pub fn Story.cancel_update(edit self, now: Moment) {
  require @update is some(update) and not update.has_been_shown
  claim every title: Name {
    if may_show_current(old self, title, now) { may_show_current(self, title, now) }
  }

  @settle_head_start(now)
  if @update.take() is some(canceled) {
    @earlier_titles.extend(canceled.version.plan.titles.keys())
  }
}

// Makes the update the current plan, if no title is still waiting for it.
pub fn Story.adopt_update(edit self, now: Moment) {
  claim every title: Name { is_planned(self, title) == is_planned(old self, title) }
  claim if old @update is some(update) and every title, _ in update.version.plan.titles {
    update.switched.has(title) or has_update_ended(old self, title, now)
  } {
    @update is none and identical(@current, update.version)
  } else {
    identical(self, old self)
  }

  if not @is_update_done(now) { return }
  update = @update.take() else return
  for title, first in @current.publications {
    // A title that went straight to the update has the same publication in both versions.
    if not @originals.has(title) and update.version.publications.get(title)?.at != first.at {
      @originals[title] = first
    }
  }

  @current = update.version
}

fn Story.is_update_done(self, now: Moment) -> Bool {
  update = @update else return false
  update.version.plan.titles.all(
    (title, _) => update.switched.has(title) or @update_ending(title, now) is not none
  )
}

// Withdraws the story from one title, or from all if that's none.
pub fn Story.withdraw(edit self, only: Name?, now: Moment) {
  claim every title: Name {
    is_withdrawn(self, title) == (only is none or only == title or is_withdrawn(old self, title))
  }

  if only is some(title) {
    if not @withdrawn_from.has(title) { @withdrawn_from[title] = now }
  } else if @withdrawn is none {
    @withdrawn = now
  }
}

// The rules in the spec's words, for claims. They call none of the code above.
pub spec fn may_show(story: Story, title: Name, now: Moment) -> Bool {
  if is_switched(story, title) {
    may_show_update(story, title, now)
  } else {
    may_show_current(story, title, now)
  }
}

pub spec fn may_show_as(story: Story, role: Role, title: Name, now: Moment) -> Bool {
  if role is :update {
    may_show_update(story, title, now)
  } else {
    may_show_current(story, title, now)
  }
}

spec fn may_show_current(story: Story, title: Name, now: Moment) -> Bool {
  not is_switched(story, title)
    and has_begun(story.current, title, now)
    and not has_ended(story, title, now)
    and keeps_current_head_start(story, title, now)
}

spec fn may_show_update(story: Story, title: Name, now: Moment) -> Bool {
  update = story.update else return false
  has_begun(update.version, title, now)
    and not has_update_ended(story, title, now)
    and (if update.version.plan.head_start is some(lead) {
      keeps_head_start(update.version, title, now, has_update_ended(story, lead.title, now))
    })
    and if not update.switched.has(title) {
      (if story.current.plan.titles.has(title) { has_begun(story.current, title, now) })
        and keeps_current_head_start(story, title, now)
    }
}

spec fn keeps_current_head_start(story: Story, title: Name, now: Moment) -> Bool {
  lead = story.current.plan.head_start else return true
  keeps_head_start(story.current, title, now, has_ended(story, lead.title, now))
}

pub spec fn is_switched(story: Story, title: Name) -> Bool {
  story.update is some(update) and update.switched.has(title)
}

pub spec fn version_of(story: Story, role: Role) -> Version {
  if role is :update and story.update is some(update) { update.version } else { story.current }
}

pub spec fn followed(story: Story, title: Name) -> Version {
  if story.update is some(update) and update.switched.has(title) {
    update.version
  } else {
    story.current
  }
}

pub spec fn is_withdrawn(story: Story, title: Name) -> Bool {
  story.withdrawn is not none or story.withdrawn_from.has(title)
}

pub spec fn is_covered(withdrawals: [Withdrawal], title: Name) -> Bool {
  any withdrawal in withdrawals { withdrawal.only is none or withdrawal.only == title }
}

pub spec fn was_named(story: Story, title: Name) -> Bool {
  is_planned(story, title) or story.earlier_titles.has(title)
}

pub spec fn is_planned(story: Story, title: Name) -> Bool {
  story.current.plan.titles.has(title)
    or (story.update is some(update) and update.version.plan.titles.has(title))
}

pub spec fn has_same_plans(story: Story, other: Story) -> Bool {
  identical(story.current.plan, other.current.plan)
    and (story.update is none) == (other.update is none)
    and identical(version_of(story, :update).plan, version_of(other, :update).plan)
    and identical(story.earlier_titles, other.earlier_titles)
}

spec fn has_ended(story: Story, title: Name, now: Moment) -> Bool {
  has_update_ended(story, title, now) or has_expired(followed(story, title), title, now)
}

spec fn has_update_ended(story: Story, title: Name, now: Moment) -> Bool {
  is_withdrawn(story, title)
    or (story.update is some(update) and has_expired(update.version, title, now))
}

// No picture gets around its license, as it could by being listed as an ordinary file too, or by
// standing in for another.
pub proof fn no_unlicensed_picture(
  story: Story,
  role: Role,
  title: Name,
  file: Name,
  picture: Name,
  now: Moment,
) {
  claim if version_of(story, role).plan.pictures.get(picture) is some(license) {
    if story.files_of(role, title, now).get(file) == picture { license.from <= now < license.until }
  }
}

// Wherever the story may be shown, a licensed picture is due under its own name.
pub proof fn stand_in_hides_nothing(
  story: Story,
  role: Role,
  title: Name,
  picture: Name,
  now: Moment,
) {
  require may_show_as(story, role, title, now)
  claim if version_of(story, role).plan.pictures.get(picture) is some(license) {
    if license.from <= now < license.until {
      story.files_of(role, title, now).get(picture) == picture
    }
  }
}

// There, a picture's name is never left empty if its stand-in needs no license.
pub proof fn no_broken_image(story: Story, role: Role, title: Name, picture: Name, now: Moment) {
  require may_show_as(story, role, title, now)
  claim if version_of(story, role).plan.pictures.get(picture)?.stand_in is some(stand_in) {
    version_of(story, role).plan.pictures.has(stand_in)
      or story.files_of(role, title, now).has(picture)
  }
}

// A stand-in goes only where its story may, and only under a name that the plan lists.
pub proof fn stand_in_never_leaks(story: Story, role: Role, title: Name, file: Name, now: Moment) {
  claim if story.files_of(role, title, now).has(file) {
    may_show_as(story, role, title, now)
      and (version_of(story, role).plan.files.has(file)
        or version_of(story, role).plan.pictures.has(file))
  }
}

// Whatever the current plan allows, no file of the update is allowed before its own embargo.
pub proof fn update_is_never_early(story: Story, title: Name, now: Moment) {
  claim story.files_of(:update, title, now).is_empty()
    or (story.update is some(update)
      and update.version.plan.titles.get(title) is some(terms)
      and terms.embargo <= now)
}

// A title that has yet to switch keeps the current version for as long as that would allow it with
// no update, or else until the update expires there.
pub proof fn waiting_takes_nothing_down(story: Story, title: Name, now: Moment) {
  require story.update is some(update) and not has_expired(update.version, title, now)
  require not is_switched(story, title) and not is_withdrawn(story, title)
  require has_begun(story.current, title, now) and not has_expired(story.current, title, now)
  require keeps_head_start(story.current, title, now, false)
  claim every file in story.current.plan.files { story.visible_files(title, now).has(file) }
}

// However late a version's lead is, no other title has the story before it does, or at the same
// moment.
pub proof fn lead_is_never_scooped(story: Story, led: Role, shown: Role, title: Name, now: Moment) {
  require is_bound(story, led, shown, title)
  claim if version_of(story, led).plan.head_start is some(lead) and title != lead.title {
    story.files_of(shown, title, now).is_empty()
      or (version_of(story, led).publications.get(lead.title) is some(first)
        and first.at < now
        and first.at + lead.length.duration() <= now)
  }
}

// A version's head start holds that version back. The current one holds up a switch too.
spec fn is_bound(story: Story, led: Role, shown: Role, title: Name) -> Bool {
  led == shown or (led is :current and not is_switched(story, title))
}

// A lead that's found down before it has had its head start holds the others back, however much
// time passes.
pub proof fn break_holds_others(
  story: Story,
  led: Role,
  shown: Role,
  lead: HeadStart,
  title: Name,
  at: Moment,
  now: Moment,
) {
  require is_yet_to_serve(version_of(story, led), lead)
    and title != lead.title
    and is_bound(story, led, shown, title)
  claim (if led is :current {
    has_ended(story, lead.title, now)
  } else {
    has_update_ended(story, lead.title, now)
  }) or not may_show_as(after_break(story, lead.title, at), shown, title, now)
}

// Once it's back, they wait for the whole length again.
pub proof fn return_restarts(
  story: Story,
  led: Role,
  shown: Role,
  lead: HeadStart,
  title: Name,
  at: Moment,
  now: Moment,
) {
  require is_yet_to_serve(version_of(story, led), lead)
    and title != lead.title
    and is_bound(story, led, shown, title)
  require version_of(story, led).is_down(lead.title)
    and (led is :current or is_switched(story, lead.title))
  claim if after_return(story, lead.title, at) returns after {
    is_noted(version_of(story, led), version_of(after, led), lead.title, at)
      and is_bound(after, led, shown, title)
      and (now - at >= lead.length.duration() or not may_show_as(after, shown, title, now))
  }
}

spec fn is_yet_to_serve(version: Version, lead: HeadStart) -> Bool {
  version.plan.head_start == lead
    and version.publications.get(lead.title) is some(first)
    and not (first.served is some(seen) and seen.until - seen.from >= lead.length.duration())
}

fn after_break(take story: Story, title: Name, now: Moment) -> Story {
  story.note_seen(title, is_whole: false, now)
  story
}

fn after_return(take story: Story, title: Name, now: Moment) -> Story {
  story.note_public(title, now, is_estimate: false)
  story
}
