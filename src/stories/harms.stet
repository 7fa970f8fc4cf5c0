// Proofs that the verdicts never allow what would hurt a title or a picture's owner.
part of stories

// No picture gets around its license, as it could by being listed as an ordinary file too, or by
// standing in for another.
pub proof fn no_unlicensed_picture(
  story: Story,
  role: Role,
  title: Name,
  file: Name,
  picture: Name,
  now: Moment,
) {
  claim if version_of(story, role).plan.pictures.get(picture) is some(license) {
    if story.files_of(role, title, now).get(file) == picture { license.from <= now < license.until }
  }
}

// Wherever the story may be shown, a licensed picture is due under its own name.
pub proof fn stand_in_hides_nothing(
  story: Story,
  role: Role,
  title: Name,
  picture: Name,
  now: Moment,
) {
  require may_show_as(story, role, title, now)
  claim if version_of(story, role).plan.pictures.get(picture) is some(license) {
    if license.from <= now < license.until {
      story.files_of(role, title, now).get(picture) == picture
    }
  }
}

// There, a picture's name is never left empty if its stand-in needs no license.
pub proof fn no_broken_image(story: Story, role: Role, title: Name, picture: Name, now: Moment) {
  require may_show_as(story, role, title, now)
  claim if version_of(story, role).plan.pictures.get(picture)?.stand_in is some(stand_in) {
    version_of(story, role).plan.pictures.has(stand_in)
      or story.files_of(role, title, now).has(picture)
  }
}

// A stand-in goes only where its story may, and only under a name that the plan lists.
pub proof fn stand_in_never_leaks(story: Story, role: Role, title: Name, file: Name, now: Moment) {
  claim if story.files_of(role, title, now).has(file) {
    may_show_as(story, role, title, now)
      and (version_of(story, role).plan.files.has(file)
        or version_of(story, role).plan.pictures.has(file))
  }
}

// Whatever the current plan allows, no file of the update is allowed before its own embargo.
pub proof fn update_is_never_early(story: Story, title: Name, now: Moment) {
  claim story.files_of(:update, title, now).is_empty()
    or (story.update is some(update)
      and update.version.plan.titles.get(title) is some(terms)
      and terms.embargo <= now)
}

// A title that has yet to switch keeps the current version for as long as that would allow it with
// no update, or else until the update expires there.
pub proof fn waiting_takes_nothing_down(story: Story, title: Name, now: Moment) {
  require story.update is some(update) and not has_expired(update.version, title, now)
  require not is_switched(story, title) and not is_withdrawn(story, title)
  require has_begun(story.current, title, now) and not has_expired(story.current, title, now)
  require keeps_head_start(story.current, title, now, false)
  claim every file in story.current.plan.files { story.visible_files(title, now).has(file) }
}

// However late a version's lead is, no other title has the story before it does, or at the same
// moment.
pub proof fn lead_is_never_scooped(story: Story, led: Role, shown: Role, title: Name, now: Moment) {
  require is_bound(story, led, shown, title)
  claim if version_of(story, led).plan.head_start is some(lead) and title != lead.title {
    story.files_of(shown, title, now).is_empty()
      or (version_of(story, led).publications.get(lead.title) is some(first)
        and first.at < now
        and first.at + lead.length.duration() <= now)
  }
}

// A version's head start holds that version back. The current one holds up a switch too.
spec fn is_bound(story: Story, led: Role, shown: Role, title: Name) -> Bool {
  led == shown or (led is :current and not is_switched(story, title))
}

// A lead that's found down before it has had its head start holds the others back, however much
// time passes.
pub proof fn break_holds_others(
  story: Story,
  led: Role,
  shown: Role,
  lead: HeadStart,
  title: Name,
  at: Moment,
  now: Moment,
) {
  require is_yet_to_serve(version_of(story, led), lead)
    and title != lead.title
    and is_bound(story, led, shown, title)
  claim (if led is :current {
    has_ended(story, lead.title, now)
  } else {
    has_update_ended(story, lead.title, now)
  }) or not may_show_as(after_break(story, lead.title, at), shown, title, now)
}

// Once it's back, they wait for the whole length again.
pub proof fn return_restarts(
  story: Story,
  led: Role,
  shown: Role,
  lead: HeadStart,
  title: Name,
  at: Moment,
  now: Moment,
) {
  require is_yet_to_serve(version_of(story, led), lead)
    and title != lead.title
    and is_bound(story, led, shown, title)
  require version_of(story, led).is_down(lead.title)
    and (led is :current or is_switched(story, lead.title))
  claim if after_return(story, lead.title, at) returns after {
    is_noted(version_of(story, led), version_of(after, led), lead.title, at)
      and is_bound(after, led, shown, title)
      and (now - at >= lead.length.duration() or not may_show_as(after, shown, title, now))
  }
}

spec fn is_yet_to_serve(version: Version, lead: HeadStart) -> Bool {
  version.plan.head_start == lead
    and version.publications.get(lead.title) is some(first)
    and not (first.served is some(seen) and seen.until - seen.from >= lead.length.duration())
}

fn after_break(take story: Story, title: Name, now: Moment) -> Story {
  story.note_seen(title, is_whole: false, now)
  story
}

fn after_return(take story: Story, title: Name, now: Moment) -> Story {
  story.note_public(title, now, is_estimate: false)
  story
}
