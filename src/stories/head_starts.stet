// When a head start holds the other titles back.
//
// The lead, which is the title that has it, normally has to serve it: to show the whole story for
// its length, without a break. After a break, it begins again from the lead's return.
//
// But a lead can't return where the story is over, having been withdrawn or expired. A head start
// that has begun then runs out by the clock: it ends when it would have if the lead had stayed up.
// That's `is_lead_over` below, and it needs nothing to be noted.
//
// An update complicates this, since it can revive a story that had expired in the current plan's
// lead. To begin that head start again could take the others' editions down, so:
//
//     what revives the story   if it has run out by then   if it's still running out
//     `schedule` or `cancel`   it's noted as served        a break counts, as it normally does
//     the lead's switch        it's noted as served        a break is forgiven, so it runs on
//
// A correction can revive the story too. It notes nothing, so after a break the head start begins
// again, even if it had run out.
part of stories

fn Story.current_head_start(self, title: Name, now: Moment) -> Verdict {
  claim (result is :allowed) == keeps_current_head_start(self, title, now)

  lead = @current.plan.head_start else return :allowed
  is_lead_over = @ending(lead.title, now) is not none
  @current.head_start_verdict(title, now, is_lead_over)
}

fn Story.update_head_start(self, title: Name, now: Moment) -> Verdict {
  update = @update else return :allowed
  lead = update.version.plan.head_start else return :allowed
  is_lead_over = @update_ending(lead.title, now) is not none
  update.version.head_start_verdict(title, now, is_lead_over)
}

// Notes the current head start as served, if it has run out by the clock. Call this before a change
// to the update, since the lead's story may no longer be over afterward.
fn Story.settle_head_start(edit self, now: Moment) {
  claim identical(self, Story { ..old self, current: @current })
    and identical(@current.plan, (old @current).plan)
  claim every title: Name {
    if keeps_current_head_start(old self, title, now) {
      keeps_head_start(@current, title, now, false)
    }
  }

  if @current.unserved_lead() is some(lead) and @ending(lead, now) is not none {
    @current.note_served_by_clock(now)
  }
}

// Call this before a title's switch is noted, while its current version's expiry still applies.
fn Story.keep_clock_through_switch(edit self, title: Name, now: Moment) {
  if @current.expiry(title, now) is none { return }
  @settle_head_start(now)
  if @current.unserved_lead() == title { @current.forgive_break(title) }
}

// Returns each version's lead that has published, but isn't known to have had all of its head
// start.
pub fn Story.unserved_leads(self) -> List<Name> {
  var leads = List<Name>()
  if @current.unserved_lead() is some(lead) { leads.push(lead) }
  if @update is some(update) and update.version.unserved_lead() is some(lead) { leads.push(lead) }
  leads
}

// Returns true if the title is waiting for a lead that can no longer publish either version.
pub fn Story.is_stranded(self, role: Role, title: Name, now: Moment) -> Bool {
  @verdict_on(role, title, now) is :waiting_for(lead)
    and (@has_switched(lead) or @ending(lead, now) is not none)
    and not @may_yet_show_update(lead, now)
}

// It can't if the update has another lead that has yet to switch, as that's waiting for it in turn.
fn Story.may_yet_show_update(self, lead: Name, now: Moment) -> Bool {
  update = @update else return false
  @update_ending(lead, now) is none
    and not (update.version.plan.head_start is some(other)
      and other.title != lead
      and not update.switched.has(other.title))
}

// Returns the end of the last head start that a title had to wait out.
fn Story.held_until(self, title: Name, now: Moment) -> Moment? {
  own = @version_in(title).head_start_end()
  if @has_switched(title)
      and @current.plan.head_start?.title != title
      and @current.head_start_end() is some(end)
      and end <= now {
    return max(end, own else end)
  }

  own
}
