// What a story's record holds: its versions, its withdrawals and the titles that it has named. The
// rules are in the parts, beginning with stories/verdicts.
part stories/verdicts, stories/head_starts, stories/changes
part stories/formats, stories/spec, stories/harms

import json { Json }
import ./names { Name }
import ./plans { Contents, HeadStart, Plan }
import ./versions {
  Publication, Submission, Verdict, Version, due_source, has_begun, has_expired, is_from, is_steady,
  keeps_head_start,
}

pub type Story {
  pub readonly current: Version,
  pub readonly update: Update? = none,
  // Each title's first publication, if that was of a version that an update has replaced.
  pub readonly originals: Map<Name, Publication> = Map(),
  last_revision: Int = 1,  // the last number that was given out, even to an update that's gone
  pub readonly unreported: List<Text> = [],  // reports of delays that may not have been delivered
  pub readonly withdrawn: Moment? = none,  // from every title, even one that a later plan adds
  withdrawn_from: Map<Name, Moment> = Map(),
  earlier_titles: Set<Name> = Set(),  // those that its replaced or canceled plans named
}
  // The update names every title of the current plan.
  claim if @update is some(update) {
    update.version.plan.story == @current.plan.story
      and every title, _ in @current.plan.titles { update.version.plan.titles.has(title) }
  }

  // A title comes to be named only by a plan, and then stays so.
  claim every method {
    every title: Name {
      was_named(self, title) == (was_named(old self, title) or is_planned(self, title))
    }
  }

  // Nothing undoes a withdrawal.
  claim every method {
    every title: Name {
      if is_withdrawn(old self, title) { is_withdrawn(self, title) }
    }
  }

  // A title that has switched never goes back. It keeps the update, or that becomes the current
  // plan.
  claim every method {
    every title: Name {
      if is_switched(old self, title) and is_planned(self, title) {
        is_switched(self, title)
          or (@update is none and identical(@current, followed(old self, title)))
      }
    }
  }

// The story's next version.
pub type Update {
  pub readonly version: Version,
  // These follow the update for good. The current version's publications go on tracking them, as
  // showing either version counts toward its head start.
  pub readonly switched: Set<Name> = Set(),
  pub readonly has_been_shown: Bool = false,  // even by a title that it has since dropped
}
  claim @switched.is_empty() or @has_been_shown

pub Update is Json

pub type Role = current | update

// Where a story is withdrawn from. Every title includes any that a later plan adds.
pub type Scope = every_title | title(Name)

pub fn Scope.covers(self, title: Name) -> Bool {
  self is :every_title or (self is :title(only) and only == title)
}

pub data Withdrawal { scope: Scope, at: Moment }

pub fn Story.new(take submission: Submission) -> Story {
  claim is_from(result.current, old submission)
  claim result.current.publications.is_empty()
    and result.update is none
    and result.earlier_titles.is_empty()

  Story { current: Version.new(submission, revision: 1) }
}

pub fn Story.name(self) -> Name { @current.plan.story }

// In any other title, whatever has the story's name is the title's own.
pub fn Story.has_named(self, title: Name) -> Bool {
  @plans_for(title) or @earlier_titles.has(title)
}

pub fn Story.plans_for(self, title: Name) -> Bool {
  @current.plan.titles.has(title)
    or (@update is some(update) and update.version.plan.titles.has(title))
}

// Returns the current plan's titles, and then those that the update adds.
pub fn Story.planned_titles(self) -> List<Name> {
  claim every title: Name { result.has(title) == is_planned(self, title) }

  var titles = @current.plan.titles.keys()
  if @update is some(update) {
    titles.append(
      update.version.plan.titles.keys().filter(title => not @current.plan.titles.has(title))
    )
  }

  titles
}

pub fn Story.named_titles(self) -> List<Name> {
  claim every title: Name { result.has(title) == was_named(self, title) }

  Set.of(@planned_titles()).union(@earlier_titles).keys()
}

pub fn Story.next_revision(self) -> Int { @last_revision + 1 }

pub fn Story.uses_folder(self, folder: Str) -> Bool {
  @current.folder() == folder or (@update is some(update) and update.version.folder() == folder)
}

// Returns a title of the current plan that the update wouldn't name, if this plan took the role.
pub fn Story.left_out(self, role: Role, plan: Plan) -> Name? {
  match role {
    :current => (try @update).version.plan.first_missing(plan)
    :update => plan.first_missing(@current.plan)
  }
}

pub fn Story.withdrawals(self) -> List<Withdrawal> {
  var all = @withdrawn_from.map((title, at) => Withdrawal { scope: :title(title), at })
  if @withdrawn is some(at) { all.push(Withdrawal { scope: :every_title, at }) }
  all
}

pub fn Story.has_switched(self, title: Name) -> Bool {
  @update is some(update) and update.switched.has(title)
}

// Returns the version that the title follows.
pub fn Story.role_in(self, title: Name) -> Role {
  if @has_switched(title) { :update } else { :current }
}

pub fn Story.version(self, role: Role) -> read Version {
  if role is :current { return @current }
  update = @update else panic("the story has no update")
  update.version
}

pub fn Story.version_in(self, title: Name) -> read Version {
  from self

  @version(@role_in(title))
}

// Returns true if the title has published the version that it follows, and hasn't been found down
// since.
pub fn Story.is_up(self, title: Name) -> Bool {
  @current.is_up(title) and @version_in(title).is_up(title)
}

pub fn Story.is_down(self, title: Name) -> Bool {
  @current.is_down(title) or (@update is some(update) and update.version.is_down(title))
}
