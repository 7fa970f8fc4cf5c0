// Which titles the site has (`titles`), which of them a new plan may name (`titles_for_plans`), and
// which of them a story may be in (`titles_of`).
part of site

// Each folder in public/ is a title. A name that can't be examined counts as one, so that whoever
// uses it reports the trouble. So does a link, which a web server may follow, though we don't.
pub fn Site.titles(self) -> List<Name> {
  // Trouble with one of them doesn't hide the others.
  claim if fails { io.Folder.list_names failed }

  names = @top.list_names("public").filter_map(name => Name.of(name))
  names.filter(name => (@top.stat("public/{name}")?.kind is some(:folder | :link)) catch _ { true })
}

// Returns the titles that a new plan may name.
pub fn Site.titles_for_plans(self) -> List<Name> {
  @titles().filter(title => not @is_linked(title))
}

fn Site.is_linked(self, title: Name) -> Bool {
  (@top.stat("public/{title}")?.kind == :link) catch _ { false }
}

// What there is to go by: a story's record, or just its name if that can't be read.
pub type Evidence = record(read Story) | name_only(Name)

// Returns the site's titles that the story may touch.
pub fn Site.titles_of(self, evidence: Evidence) -> List<Name> {
  claim if succeeds and evidence is :record(story) {
    every title in result { is_known_title(story, title) }
  }

  claim if succeeds and evidence is :record(story) {
    last Site.titles returned all and every title in all {
      if stories.was_named(story, title) { result.has(title) }
    }
  }

  match evidence {
    :record(story) => @titles_by_record(story)
    :name_only(name) => @titles_by_name(name)
  }
}

// It may be in any title. A link is left out if the story's marks show that it was never there, but
// an earlier release may have left no marks.
fn Site.titles_by_name(self, name: Name) -> List<Name> {
  titles = @titles()
  marked = titles.filter(title => @has_title_mark(name, title) catch _ { true })
  titles.filter(title => not @is_linked(title) or marked.is_empty() or marked.has(title))
}

fn Site.titles_by_record(self, story: Story) -> List<Name> {
  listed = @titles()
  var known = List<Name>()
  for at, title in listed {
    invariant every kept in known { is_known_title(story, kept) }
    invariant every done in listed[..at] {
      if stories.was_named(story, done) { known.has(done) }
    }

    if @may_touch(story, title) { known.push(title) }
  }

  known
}

// Returns true if one of the story's plans is known to have named the title.
pub fn Site.may_touch(self, story: Story, title: Name) -> Bool {
  story.has_named(title)
    or (@has_title_mark(story.name(), title) catch _ { false })
    or (@shows_later_revision(story, title) catch _ { false })
}

// An earlier release didn't mark the titles that it added. But only a plan that named this one
// could have linked the story's private files into it.
fn Site.shows_later_revision(self, story: Story, title: Name) -> Bool {
  name = story.name()
  @check_in_place()
  if not @is_public(name, title) { return false }
  for folder in @copies(name) {
    if not (revision_of(folder) is some(revision) and revision > story.current.revision) {
      continue
    }

    for original in @top.list(copy_path(name, folder)) {
      shown = @top.stat("{public_path(name, title)}/{original.name}") else continue
      if shown.is_same_file(original.stat) { return true }
    }
  }

  false
}

pub spec fn is_known_title(story: Story, title: Name) -> Bool {
  stories.was_named(story, title)
    or Site.has_title_mark(_, story.name(), title) returned true
    or Site.shows_later_revision(title: title) returned true
}

// A move to another file system would need a copy, with a temporary file in the public folder.
pub fn Site.can_move_to(self, title: Name) -> Bool {
  @top.stat("public/{title}")?.device == @top.stat("private/stories")?.device
}
