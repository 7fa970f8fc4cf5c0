// The rules in the spec's words, for claims. They call none of the code that they check.
part of stories

pub spec fn may_show(story: Story, title: Name, now: Moment) -> Bool {
  if is_switched(story, title) {
    may_show_update(story, title, now)
  } else {
    may_show_current(story, title, now)
  }
}

pub spec fn may_show_as(story: Story, role: Role, title: Name, now: Moment) -> Bool {
  if role is :update {
    may_show_update(story, title, now)
  } else {
    may_show_current(story, title, now)
  }
}

spec fn may_show_current(story: Story, title: Name, now: Moment) -> Bool {
  not is_switched(story, title)
    and has_begun(story.current, title, now)
    and not has_ended(story, title, now)
    and keeps_current_head_start(story, title, now)
}

spec fn may_show_update(story: Story, title: Name, now: Moment) -> Bool {
  update = story.update else return false
  has_begun(update.version, title, now)
    and not has_update_ended(story, title, now)
    and (if update.version.plan.head_start is some(lead) {
      keeps_head_start(update.version, title, now, has_update_ended(story, lead.title, now))
    })
    and if not update.switched.has(title) {
      (if story.current.plan.titles.has(title) { has_begun(story.current, title, now) })
        and keeps_current_head_start(story, title, now)
    }
}

spec fn keeps_current_head_start(story: Story, title: Name, now: Moment) -> Bool {
  lead = story.current.plan.head_start else return true
  keeps_head_start(story.current, title, now, has_ended(story, lead.title, now))
}

pub spec fn is_switched(story: Story, title: Name) -> Bool {
  story.update is some(update) and update.switched.has(title)
}

pub spec fn version_of(story: Story, role: Role) -> Version {
  if role is :update and story.update is some(update) { update.version } else { story.current }
}

pub spec fn followed(story: Story, title: Name) -> Version {
  if story.update is some(update) and update.switched.has(title) {
    update.version
  } else {
    story.current
  }
}

pub spec fn is_withdrawn(story: Story, title: Name) -> Bool {
  story.withdrawn is not none or story.withdrawn_from.has(title)
}

spec fn is_in_scope(scope: Scope, title: Name) -> Bool {
  scope == :every_title or scope == :title(title)
}

pub spec fn is_covered(scopes: [Scope], title: Name) -> Bool {
  any scope in scopes { is_in_scope(scope, title) }
}

pub spec fn was_named(story: Story, title: Name) -> Bool {
  is_planned(story, title) or story.earlier_titles.has(title)
}

pub spec fn is_planned(story: Story, title: Name) -> Bool {
  story.current.plan.titles.has(title)
    or (story.update is some(update) and update.version.plan.titles.has(title))
}

pub spec fn has_same_plans(story: Story, other: Story) -> Bool {
  identical(story.current.plan, other.current.plan)
    and (story.update is none) == (other.update is none)
    and identical(version_of(story, :update).plan, version_of(other, :update).plan)
    and identical(story.earlier_titles, other.earlier_titles)
}

spec fn has_ended(story: Story, title: Name, now: Moment) -> Bool {
  has_update_ended(story, title, now) or has_expired(followed(story, title), title, now)
}

spec fn has_update_ended(story: Story, title: Name, now: Moment) -> Bool {
  is_withdrawn(story, title)
    or (story.update is some(update) and has_expired(update.version, title, now))
}
