// How a record changes: first by what the publisher notes, and then by the editors' commands.
part of stories

// Notes that the title has shown the update, whether or not the time is known.
pub fn Story.note_switched(edit self, title: Name, now: Moment) {
  require @update is some(update) and update.version.plan.titles.has(title)
  claim has_same_plans(self, old self)
  claim every other: Name {
    is_switched(self, other) == (other == title or is_switched(old self, other))
  }

  // One title's switch doesn't take the current version down in another.
  claim every other: Name {
    if other != title and may_show_current(old self, other, now) {
      may_show_current(self, other, now)
    }
  }

  if not @has_switched(title) { @keep_clock_through_switch(title, now) }
  if edit @update is some(update) {
    update.switched.add(title)
    update.has_been_shown = true
  }
}

// Notes that the title has begun to show the version that it follows, for the first time or after a
// break.
pub fn Story.note_public(edit self, title: Name, now: Moment, is_estimate: Bool) {
  require @version_in(title).plan.titles.has(title)
  claim has_same_plans(self, old self)
  claim if not is_switched(self, title) { identical(@update, old @update) }
  claim every role: Role {
    every other: Name {
      other == title
        or version_of(self, role).publications.get(other)
          == version_of(old self, role).publications.get(other)
    }
  }

  claim is_noted(old @current, @current, title, now)
  claim is_noted(followed(old self, title), followed(self, title), title, now)
  claim every other: Name { is_switched(self, other) == is_switched(old self, other) }

  latest = Publication {
    at: now,
    embargo: @version_in(title).plan.titles[title].embargo,
    head_start_end: @held_until(title, now),
    is_estimate,
  }

  @current.note_public(title, latest)
  if edit @update is some(update) and update.switched.has(title) {
    update.version.note_public(title, latest)
  }
}

spec fn is_noted(was: Version, version: Version, title: Name, now: Moment) -> Bool {
  identical(version.plan, was.plan)
    and version.publications.get(title) is some(first)
    and not first.is_down
    and if was.publications.get(title) is some(earlier) {
      first.at == earlier.at
        and first.served == earlier.served
        and if earlier.is_down { first.returned == now }
    } else {
      first.at == now and first.served is none
    }
}

// Notes whether a title that has published the story still has all of the version that it follows.
pub fn Story.note_seen(edit self, title: Name, is_whole: Bool, now: Moment) {
  claim every role: Role {
    versions.is_seen(version_of(old self, role), version_of(self, role), title, is_whole, now)
  }

  @current.note_seen(title, is_whole, now)
  if edit @update is some(update) { update.version.note_seen(title, is_whole, now) }
}

pub fn Story.note_missed(edit self, role: Role, title: Name) {
  if role is :update and edit @update is some(update) {
    update.version.note_missed(title)
  } else {
    @current.note_missed(title)
  }
}

pub fn Story.note_unreported(edit self, line: Str) { @unreported.push(line) }
pub fn Story.note_reported(edit self) { @unreported.clear() }

// Replaces the current plan, in the titles that haven't switched.
pub fn Story.correct(edit self, take submission: Submission, now: Moment) {
  require submission.plan.story == @name() and @left_out(:current, submission.plan) is none
  claim is_from(@current, old submission) and identical(@update, old @update)
  claim every title: Name {
    if is_switched(self, title) or has_begun(@current, title, now) {
      @current.publications.get(title) == (old @current).publications.get(title)
    } else {
      not @current.publications.has(title)
    }
  }

  @last_revision = @next_revision()
  @earlier_titles.extend(@current.plan.titles.keys())
  spared = copy (@update?.switched else Set())
  @originals.retain((title, _) => spared.has(title) or submission.plan.is_past_embargo(title, now))
  @current.revise(submission, @last_revision, now, spared)
}

// Gives the story an update, in place of any other.
pub fn Story.schedule(edit self, take submission: Submission, now: Moment) {
  require submission.plan.story == @name() and @left_out(:update, submission.plan) is none
  claim @update is some(update) and is_from(update.version, old submission)

  // The update's head start only counts from a time when its lead showed it.
  claim every title: Name {
    if old @update is some(replaced) and has_begun(version_of(self, :update), title, now) {
      version_of(self, :update).publications.get(title) == replaced.version.publications.get(title)
    } else {
      not version_of(self, :update).publications.has(title)
    }
  }

  // This takes the current version down nowhere, unless the update has expired there.
  claim every title: Name {
    if may_show_current(old self, title, now) {
      may_show_current(self, title, now) or has_expired(version_of(self, :update), title, now)
    }
  }

  @settle_head_start(now)
  @last_revision = @next_revision()
  edit update = @update else {
    @update = Update { version: Version.new(submission, @last_revision) }
    return
  }

  plan = submission.plan
  @earlier_titles.extend(update.version.plan.titles.keys())
  update.switched.retain(title => plan.titles.has(title))
  @current.keep_publications_in(plan)
  @originals.retain((title, _) => plan.titles.has(title))
  update.version.revise(submission, @last_revision, now, spared: Set())
}

pub fn Story.cancel_update(edit self, now: Moment) {
  require @update is some(update) and not update.has_been_shown
  claim every title: Name {
    if may_show_current(old self, title, now) { may_show_current(self, title, now) }
  }

  @settle_head_start(now)
  if @update.take() is some(canceled) {
    @earlier_titles.extend(canceled.version.plan.titles.keys())
  }
}

// Makes the update the current plan, if no title is still waiting for it.
pub fn Story.adopt_update(edit self, now: Moment) {
  claim every title: Name { is_planned(self, title) == is_planned(old self, title) }
  claim if old @update is some(update) and every title, _ in update.version.plan.titles {
    update.switched.has(title) or has_update_ended(old self, title, now)
  } {
    @update is none and identical(@current, update.version)
  } else {
    identical(self, old self)
  }

  if not @is_update_done(now) { return }
  update = @update.take() else return
  for title, first in @current.publications {
    // A title that went straight to the update has the same publication in both versions.
    if not @originals.has(title) and update.version.publications.get(title)?.at != first.at {
      @originals[title] = first
    }
  }

  @current = update.version
}

fn Story.is_update_done(self, now: Moment) -> Bool {
  update = @update else return false
  update.version.plan.titles.all(
    (title, _) => update.switched.has(title) or @update_ending(title, now) is not none
  )
}

pub fn Story.withdraw(edit self, scope: Scope, now: Moment) {
  claim every title: Name {
    is_withdrawn(self, title) == (is_in_scope(scope, title) or is_withdrawn(old self, title))
  }

  match scope {
    :every_title => if @withdrawn is none { @withdrawn = now }
    :title(title) => if not @withdrawn_from.has(title) { @withdrawn_from[title] = now }
  }
}
