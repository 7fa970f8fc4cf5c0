// What each kind of takedown removes from one title.
part of takedowns

// Leaves only the files that are allowed, and of the latest revision.
fn trim_edition(site: Site, record: Record, title: Name) {
  claim if succeeds {
    Site.is_public(name: record.story.name(), title: title) returned false
      or Site.remove_edition(name: record.story.name(), title: title) returned _
      or (last Clock.now returned now
        and stories.may_show(record.story, title, now)
        and last Site.public_names(_, record.story.name(), title) returned files
        and every file in files {
          Site.remove_from_edition(_, record.story.name(), title, file) returned _
            or is_due_to_stay(record.story, title, file, now)
        })
  }

  // Whatever fails, it tries to remove each file that it finds and that isn't allowed.
  claim Site.public_names never returned _
    or (last Clock.now returned now
      and last Site.public_names(_, record.story.name(), title) returned files
      and every file in files {
        Site.remove_from_edition(_, record.story.name(), title, file) called
          or is_due_to_stay(record.story, title, file, now)
      })

  // Nothing comes down that's allowed, and of the latest revision.
  claim before Site.remove_edition(_, name, target) {
    name == record.story.name()
      and target == title
      and last Clock.now returned now
      and every file: Name { not is_due_to_stay(record.story, title, file, now) }
  }

  claim before Site.remove_from_edition(_, name, target, file) {
    name == record.story.name()
      and target == title
      and last Clock.now returned now
      and not is_due_to_stay(record.story, title, file, now)
  }

  site.check_in_place()
  if not site.is_public(record.name(), title) { return }

  now = Clock.now()
  visible = record.story.visible_files(title, now)
  shown = site.shown_files(record.story.version_in(title), title) catch e {
    // What has expired comes down all the same.
    safe = unbarred(record.story, title, visible, shown: Map(), now)
    keep_only(site, record.story, title, safe, shown: Map(), now)
    fail e
  }

  kept = unbarred(record.story, title, visible.filter(file => shown.has(file)), shown, now)
  keep_only(site, record.story, title, kept, shown, now)
}

// Unlike a trim, this leaves an older revision. The lock's holder may be about to replace that, and
// wouldn't know that a lead had been down meanwhile.
fn remove_forbidden(site: Site, story: Story, title: Name) {
  claim if succeeds {
    Site.is_public(name: story.name(), title: title) returned false
      or Site.remove_edition(name: story.name(), title: title) returned _
      or (last Clock.now returned now and stories.may_show(story, title, now))
  }

  claim before Site.remove_edition(_, name, target) {
    name == story.name()
      and last Clock.now returned now
      and not stories.may_show(story, target, now)
  }

  claim before Site.remove_from_edition(_, name, target, file) {
    name == story.name()
      and last Clock.now returned now
      and last known_sources returned shown
      and not (Name.of(file) is some(known)
        and is_allowed(story, target, known, shown.get(known), now))
  }

  name = story.name()
  site.check_in_place()
  if not site.is_public(name, title) { return }

  now = Clock.now()
  visible = story.visible_files(title, now)
  if visible.is_empty() { return remove_whole(site, story, title, now) }

  found = site.public_names(name, title).filter_map(file => Name.of(file))
  shown = known_sources(site, name, title)
  remove_others(site, story, title, unbarred(story, title, visible + found, shown, now), shown, now)
}

// If nothing can be traced, whatever could be an unlicensed picture comes down. The step fails
// anyway, for want of the lock.
fn known_sources(site: Site, name: Name, title: Name) -> Contents {
  site.trace_files(name, title) catch _ { Map() }
}

fn remove_withdrawn(site: Site, name: Name, title: Name, at: Moment) {
  site.check_in_place()
  if site.is_public(name, title) {
    site.remove_edition(name, title)
    now = Clock.now()
    report.print(now, name, :current, title, report.taken_down(:withdrawn(at), now))
  }

  site.sync_title(title)
}

// Leaves out the files that lack a license. A stand-in may stay until its picture replaces it.
fn unbarred(story: Story, title: Name, files: [Name], shown: Contents, now: Moment) -> Set<Name> {
  claim every file: Name {
    result.has(file)
      == (files.has(file)
        and versions.is_cleared_to_show(
          stories.followed(story, title).plan,
          file,
          shown.get(file),
          now,
        ))
  }

  plan = story.version_in(title).plan
  Set.of(files.filter(file => not plan.bars(file, shown.get(file), now)))
}

fn keep_only(site: Site, story: Story, title: Name, kept: Set<Name>, shown: Contents, now: Moment) {
  if kept.is_empty() { return remove_whole(site, story, title, now) }
  remove_others(site, story, title, kept, shown, now)
}

fn remove_whole(site: Site, story: Story, title: Name, now: Moment) {
  site.remove_edition(story.name(), title)
  role = if story.is_cut_short(title, now) { Role.update } else { story.role_in(title) }
  report.print(now, story.name(), role, title, report.taken_down(story.verdict(title, now), now))
}

fn remove_others(
  site: Site,
  story: Story,
  title: Name,
  kept: Set<Name>,
  shown: Contents,
  now: Moment,
) {
  claim Site.public_names never returned _
    or (last Site.public_names(_, story.name(), title) returned files and every file in files {
      Site.remove_from_edition(_, story.name(), title, file) called or is_among(kept, file)
    })

  claim if succeeds {
    last Site.public_names(_, story.name(), title) returned files and every file in files {
      Site.remove_from_edition(_, story.name(), title, file) returned _ or is_among(kept, file)
    }
  }

  name = story.name()
  found = site.public_names(name, title)
  var problems = List<Text>()
  for at, file in found {
    invariant every done in found[..at] {
      Site.remove_from_edition(_, name, title, done) called or is_among(kept, done)
    }

    invariant if problems.is_empty() {
      every done in found[..at] {
        Site.remove_from_edition(_, name, title, done) returned _ or is_among(kept, done)
      }
    }

    if Name.of(file) is some(known) and kept.has(known) { continue }
    site.remove_from_edition(name, title, file) catch e {
      problems.push("{e}")
      continue
    }

    report.print(
      now,
      name,
      story.role_in(title),
      title,
      report.removed(story.version_in(title).plan, shown, file, now),
    )
  }

  fail_for(problems)
}

spec fn is_allowed(story: Story, title: Name, file: Name, source: Name?, now: Moment) -> Bool {
  plan = stories.followed(story, title).plan
  stories.may_show(story, title, now)
    and versions.due_source(plan, file, now) is not none
    and versions.is_cleared_to_show(plan, file, source, now)
}

spec fn is_due_to_stay(story: Story, title: Name, file: Str, now: Moment) -> Bool {
  Name.of(file) is some(known)
    and if last Site.shown_files returned shown {
      shown.has(known) and is_allowed(story, title, known, shown.get(known), now)
    } else {
      is_allowed(story, title, known, none, now)
    }
}

spec fn is_among(names: Set<Name>, file: Str) -> Bool {
  Name.of(file) is some(known) and names.has(known)
}
