// The rules: what a title may show of a story at a given time. They depend only on the saved record
// and the time, so catching up after downtime is the same as any other look at a story, and no
// missed event is ever replayed.
part of stories

// For the version that the title follows.
pub fn Story.verdict(self, title: Name, now: Moment) -> Verdict {
  claim (result is :allowed) == may_show(self, title, now)

  @verdict_on(@role_in(title), title, now)
}

pub fn Story.is_due_to_switch(self, title: Name, now: Moment) -> Bool {
  not @has_switched(title) and @verdict_on(:update, title, now) is :allowed
}

// Returns true if the story is over in the title just because the update has expired there.
pub fn Story.is_cut_short(self, title: Name, now: Moment) -> Bool {
  @verdict(title, now) is :expired(_) and @current.expiry(title, now) is none
}

pub fn Story.verdict_on(self, role: Role, title: Name, now: Moment) -> Verdict {
  claim (result is :allowed) == may_show_as(self, role, title, now)

  if role is :current { @current_verdict(title, now) } else { @update_verdict(title, now) }
}

fn Story.current_verdict(self, title: Name, now: Moment) -> Verdict {
  claim (result is :allowed) == may_show_current(self, title, now)

  if @has_switched(title) { return :not_planned }
  terms = @current.plan.titles.get(title) else return :not_planned
  if @ending(title, now) is some(ending) { return ending }
  if now < terms.embargo { return :embargoed(terms.embargo) }
  @current_head_start(title, now)
}

fn Story.update_verdict(self, title: Name, now: Moment) -> Verdict {
  claim (result is :allowed) == may_show_update(self, title, now)

  update = @update else return :not_planned
  terms = update.version.plan.titles.get(title) else return :not_planned
  if @update_ending(title, now) is some(ending) { return ending }

  is_waiting = not update.switched.has(title)
  var embargo = terms.embargo
  if is_waiting and @current.plan.titles.get(title) is some(earlier) {
    embargo = max(embargo, earlier.embargo)
  }

  if now < embargo { return :embargoed(embargo) }

  own = @update_head_start(title, now)
  if is_waiting { longer_wait(own, @current_head_start(title, now)) } else { own }
}

fn longer_wait(take one: Verdict, take other: Verdict) -> Verdict {
  is_other_longer = match one {
    :behind(_, until) => other is :waiting_for(_) or (other is :behind(_, later) and later > until)
    else => one is :allowed
  }

  if is_other_longer { other } else { one }
}

// Says why the version that the title follows is over there, if it is. The update's expiry ends the
// current version too.
fn Story.ending(self, title: Name, now: Moment) -> Verdict? {
  claim (result is not none) == has_ended(self, title, now) and result != :allowed

  if @withdrawal_time(title) is none
      and not @has_switched(title)
      and @current.expiry(title, now) is some(end) {
    return :expired(end)
  }

  @update_ending(title, now)
}

fn Story.update_ending(self, title: Name, now: Moment) -> Verdict? {
  claim (result is not none) == has_update_ended(self, title, now) and result != :allowed

  if @withdrawal_time(title) is some(at) { return :withdrawn(at) }
  update = try @update
  :expired(try update.version.expiry(title, now))
}

fn Story.withdrawal_time(self, title: Name) -> Moment? {
  @withdrawn_from.get(title) else @withdrawn
}

// Returns true if any title may show this version, now or later.
pub fn Story.needs_files_of(self, role: Role, now: Moment) -> Bool {
  @planned_titles()
    .any(title => @verdict_on(role, title, now) is not :not_planned | :withdrawn(_) | :expired(_))
}

// Returns the names that the story's folder in this title should have, until it switches or since
// it has.
pub fn Story.visible_files(self, title: Name, now: Moment) -> List<Name> {
  claim result.is_empty() == not may_show(self, title, now)
  claim every file: Name {
    result.has(file)
      == (may_show(self, title, now)
        and due_source(followed(self, title).plan, file, now) is not none)
  }

  @files_of(@role_in(title), title, now).keys()
}

// Returns the files of this version that the title may show.
pub fn Story.files_of(self, role: Role, title: Name, now: Moment) -> Contents {
  claim result.is_empty() == not may_show_as(self, role, title, now)
  claim every file: Name {
    if may_show_as(self, role, title, now) {
      result.get(file) == due_source(version_of(self, role).plan, file, now)
    }
  }

  if @verdict_on(role, title, now) is :allowed { @version(role).files_at(now) } else { Map() }
}

// Returns the next time at which any title's files may have to change.
pub fn Story.next_change(self, now: Moment) -> Moment? {
  claim if result is some(next) { next > now }

  // A publisher that sleeps until then misses nothing.
  claim every later: Moment {
    if now <= later and (if result is some(next) { later < next }) {
      (every title: Name {
        may_show_current(self, title, later) == may_show_current(self, title, now)
          and may_show_update(self, title, later) == may_show_update(self, title, now)
      })
        and is_steady(@current, now, later)
        and if @update is some(update) { is_steady(update.version, now, later) }
    }
  }

  next = @current.next_change(now)
  update = @update else return next
  versions.sooner(next, update.version.next_change(now), now)
}
