// Looking at what a title has of a story, and removing it.
part of site

fn public_path(name: Name, title: Name) -> Text { "public/{title}/{name}" }

pub fn Site.is_public(self, name: Name, title: Name) -> Bool {
  @top.exists(public_path(name, title))
}

// A correction that dropped the title may have been stopped before it took the story down. If
// the title can't be examined, that can't be ruled out.
pub fn Site.is_left_behind(self, story: Story, title: Name) -> Bool {
  if not @may_touch(story, title) { return false }
  @check_in_place() catch _ { return true }
  @is_public(story.name(), title) catch _ { true }
}

// For a caller without the story's lock, the folder may have just been removed.
pub fn Site.public_names(self, name: Name, title: Name) -> List<Text> {
  @top.list_names(public_path(name, title)) catch io.Error { reason: :missing, .. } { [] }
}

// Returns the files of this version's latest revision that a title is showing. A public file is a
// hard link to the submitted one, so the disk itself says which version is out, and whether it's a
// picture or its stand-in, even after a crash.
pub fn Site.shown_files(self, version: Version, title: Name) -> Contents {
  claim if succeeds {
    every file, source in result {
      source == file or version.plan.pictures.get(file)?.stand_in == source
    }
  }

  edition = public_path(version.plan.story, title)
  var shown = Map<Name, Name>()
  if @top.stat(edition)?.kind != :folder { return shown }

  originals = version_path(version)
  for file in version.plan.all_files() {
    found = @top.stat("{edition}/{file}") else continue
    if @is_link_to(found, "{originals}/{file}") {
      shown[file] = file
    } else if version.plan.stand_in_for(file) is some(stand_in)
        and @is_link_to(found, "{originals}/{stand_in}") {
      shown[file] = stand_in
    }
  }

  shown
}

fn Site.is_link_to(self, found: io.Stat, path: Str) -> Bool {
  @top.stat(path) is some(original) and original.is_same_file(found)
}

// Like shown_files, but for the files of any revision that's still kept.
pub fn Site.trace_files(self, name: Name, title: Name) -> Contents {
  var sources = Map<(Int, Int), Name>()
  for folder in @copies(name) {
    for file, identity in @identities(copy_path(name, folder)) { sources[identity] = file }
  }

  var shown = Map<Name, Name>()
  for file, identity in @identities(public_path(name, title)) {
    if sources.get(identity) is some(source) { shown[file] = source }
  }

  shown
}

// Returns the device and inode of each file in a folder, which another command may be removing.
fn Site.identities(self, folder: Str) -> Map<Name, (Int, Int)> {
  entries = @top.list(folder) catch io.Error { reason: :missing, .. } { [] }
  Map.of_pairs(
    entries.filter_map(
      entry => some((try Name.of(entry.name), (entry.stat.device, entry.stat.inode)))
    )
  )
}

// Returns true if the title has shown the update, though the record doesn't say that it has
// switched.
pub fn Site.has_unsaved_switch(self, story: Story, title: Name) -> Bool {
  update = story.update else return false
  update.version.plan.titles.has(title)
    and not update.switched.has(title)
    and @shown_files(story.current, title).is_empty()
    and (not @shown_files(update.version, title).is_empty()
      or @has_switch_mark(update.version, title))
}

// These two need no free space, so they work on a full disk.
pub fn Site.remove_edition(self, name: Name, title: Name) {
  claim before io.Folder.remove_tree(_, _, _) { io.Folder.sync(path: "private/records") called }
  claim io.Folder.remove_tree(path: public_path(name, title)) called

  @remove_public(public_path(name, title))
}

pub fn Site.remove_from_edition(self, name: Name, title: Name, file: Str) {
  claim before io.Folder.remove_tree(_, _, _) { io.Folder.sync(path: "private/records") called }
  claim io.Folder.remove_tree(path: "{public_path(name, title)}/{file}") called

  @remove_public("{public_path(name, title)}/{file}")
}

fn Site.remove_public(self, path: Str) {
  failure = failure_of(() => @sync_records())
  @top.remove_tree(path)
  pass_on(failure)
}

pub fn Site.sync_title(self, title: Name) { @top.sync("public/{title}") }

// A story that's found to be gone may have been removed by a command that was killed before its
// sync. So call this before confirming a takedown.
pub fn Site.sync_titles(self, story: Story) {
  for title in @titles_of(:record(story)) { @sync_title(title) }
}
