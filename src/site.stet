// The folders of a site. They're on one file system, so one rename takes a story from private to
// public.
//
//     public/TITLE/STORY/FILE                what a title's web server shows
//     private/records/STORY.json             the story's plan, and what has happened to it
//     private/stories/STORY/revisions/N-ID/  its files, as they were submitted, and a mark for each
//                                            title that switched to them
//     private/stories/STORY/staging/TITLE/   where a public folder is put together
//     private/withdrawn.STORY.DIGEST         the mark of a withdrawal, which is an empty file
//     private/named.STORY.DIGEST             the mark of a title that a plan has named, likewise
import codec
import error
import file_details
import file_watch
import io
import json
import sha256
import system
import ./drafts { Draft }
import ./names { Name }
import ./plans { Contents }
import ./stories { Story, Withdrawal }
import ./versions { Submission, Version }

pub type Site { top: io.Folder, path: Path }

// Makes a site, or adds titles to one.
pub fn create(path: Path, titles: [Name]) {
  top = io.Folder.open_or_create(path)
  top.make_folders("public")
  for title in titles { top.make_folders("public/{title}") }
  top.make_folders("private", mode: 0o700)
  file_details.set_metadata(top, "private", mode: 0o700)  // It may have been there already.
  top.make_folders("private/stories")
  top.make_folders("private/records")  // This comes last, since it marks a finished site.
}

pub fn Site.open(path: Path) -> Site {
  top = io.Folder.open_to_edit(path)
  if not top.exists("private/records") {
    fail error.other("{top.name} isn't a site yet, so run init first")
  }

  Site { top, path }
}

// An open folder stays open if it's moved away, but readers then get whatever took its place.
pub fn Site.check_in_place(self) {
  found = io.stat(@path) catch e {
    fail error.other("{@top.name} no longer leads to the folder that was opened: {e}")
  }

  if not (found is some(there) and @top.stat() is some(opened) and there.is_same_file(opened)) {
    fail error.other("{@top.name} no longer leads to the folder that was opened")
  }
}

// The system releases this however the process ends, so it's never stale.
pub fn Site.lock_publisher(self) -> io.Lock {
  @top.subfolder("private").lock(0s) catch io.Error { reason: :busy, .. } {
    fail error.other("another publisher is running on {@top.name}")
  }
}

// Watches the records and the marks. A change is named by its path in private/.
pub fn watch_private(path: Path) -> file_watch.TreeWatch {
  file_watch.watch_tree_filtered("{path}/private", [], is_unwatched) catch e {
    fail error.other("can't watch private and private/records: {e}")
  }
}

pub fn is_unwatched(path: [u8], is_folder: Bool) -> Bool { is_folder and path != "records" }

// Each folder in public/ is a title. A name that can't be examined counts as one, so that whoever
// uses it reports the trouble. So does a link, which a web server may follow, though we don't.
pub fn Site.titles(self) -> List<Name> {
  // Trouble with one of them doesn't hide the others.
  claim if fails { io.Folder.list_names failed }

  names = @top.list_names("public").filter_map(name => Name.of(name))
  names.filter(name => (@top.stat("public/{name}")?.kind is some(:folder | :link)) catch _ { true })
}

// Returns the titles that a new plan may name.
pub fn Site.usable_titles(self) -> List<Name> { @titles().filter(title => not @is_linked(title)) }

// For a story whose record can't be read. A link is left out if the story's marks show that it was
// never there, but an earlier release may have left no marks.
pub fn Site.titles_without_record(self, name: Name) -> List<Name> {
  titles = @titles()
  marked = titles.filter(title => @has_title_mark(name, title) catch _ { true })
  titles.filter(title => not @is_linked(title) or marked.is_empty() or marked.has(title))
}

fn Site.is_linked(self, title: Name) -> Bool {
  (@top.stat("public/{title}")?.kind == :link) catch _ { false }
}

// Returns the site's titles that the story may touch.
pub fn Site.titles_of(self, story: Story) -> List<Name> {
  claim if succeeds {
    every title in result { is_known_title(story, title) }
  }

  claim if succeeds {
    last Site.titles returned all and every title in all {
      if stories.was_named(story, title) { result.has(title) }
    }
  }

  listed = @titles()
  var known = List<Name>()
  for at, title in listed {
    invariant every kept in known { is_known_title(story, kept) }
    invariant every done in listed[..at] {
      if stories.was_named(story, done) { known.has(done) }
    }

    if @may_touch(story, title) { known.push(title) }
  }

  known
}

// Returns true if one of the story's plans is known to have named the title.
pub fn Site.may_touch(self, story: Story, title: Name) -> Bool {
  story.has_named(title)
    or (@has_title_mark(story.name(), title) catch _ { false })
    or (@shows_later_revision(story, title) catch _ { false })
}

// An earlier release didn't mark the titles that it added. But only a plan that named this one
// could have linked the story's private files into it.
fn Site.shows_later_revision(self, story: Story, title: Name) -> Bool {
  name = story.name()
  if not @is_public(name, title) { return false }
  for folder in @copies(name) {
    if not (revision_of(folder) is some(revision) and revision > story.current.revision) {
      continue
    }

    for original in @top.list(copy_path(name, folder)) {
      shown = @top.stat("{public_path(name, title)}/{original.name}") else continue
      if shown.is_same_file(original.stat) { return true }
    }
  }

  false
}

pub spec fn is_known_title(story: Story, title: Name) -> Bool {
  stories.was_named(story, title)
    or Site.has_title_mark(_, story.name(), title) returned true
    or Site.shows_later_revision(title: title) returned true
}

// A move to another file system would need a copy, with a temporary file in the public folder.
pub fn Site.can_move_to(self, title: Name) -> Bool {
  @top.stat("public/{title}")?.device == @top.stat("private/stories")?.device
}

pub fn Site.story_names(self) -> List<Name> {
  @top.list_names("private/records").filter_map(file => story_of_record(file))
}

// Returns none for any other file, such as a save's temporary one.
pub fn story_of_record(file: Str) -> Name? { Name.of(try file.strip_suffix(".json")) }

// Returns none if there's no such story. To act on a record, use Record.load.
pub fn Site.load(self, name: Name) -> Story? {
  path = record_path(name)
  saved = @top.read(path) catch io.Error { reason: :missing, .. } { return none }
  story = json.decode_saved<Story>(saved) catch e {
    fail error.other("{@top.name_of(path)} is damaged: {e}")
  }

  if story.name() != name {
    fail error.other("{@top.name_of(path)} is another story's record")
  }

  story
}

pub fn Site.save(self, story: Story) {
  @top.save(record_path(story.name()), json.pretty(json.encode(story)) + "\n")
}

fn record_path(name: Name) -> Text { "private/records/{name}.json" }

// Returns the time of the withdrawal from this title, or from all if that's none.
pub fn Site.find_mark(self, name: Name, only: Name?) -> Moment? {
  @top.stat(mark_path(name, only)).map(mark => mark.modified.moment())
}

pub fn Site.is_marked(self, name: Name, title: Name) -> Bool {
  claim if succeeds and not result {
    Site.find_mark(_, name, none) returned none
      and Site.find_mark(_, name, some(title)) returned none
  }

  (@find_mark(name, only: none) else @find_mark(name, title)) is not none
}

// A mark that's there already keeps its time, and is only synced.
pub fn Site.save_mark(self, name: Name, withdrawal: Withdrawal) {
  path = mark_path(name, withdrawal.only)
  if not @top.exists(path) {
    mark = @top.open_to_write(path, durable: false)
    file_details.set_metadata(mark, modified: system.FileTime.of(withdrawal.at))
  }

  @top.sync(path)
  @top.sync("private")
}

pub fn Site.has_title_mark(self, name: Name, title: Name) -> Bool {
  @top.exists(title_mark_path(name, title))
}

// A record that's replaced by an older copy doesn't know the titles that were added since, so each
// has a mark too. Only pass titles that a saved plan has named, or a title could lose its own page.
pub fn Site.mark_titles(self, name: Name, titles: [Name]) {
  unmarked = titles.filter(title => not @has_title_mark(name, title))
  if unmarked.is_empty() { return }

  @sync_records()
  for title in unmarked {
    _ = @top.open_to_write(title_mark_path(name, title), durable: false)
  }

  @top.sync("private")
}

// Marks have no folder of their own, since a full disk has no room to make one.
fn mark_path(name: Name, only: Name?) -> Text { "private/{mark_stem(name)}.{digest(name, only)}" }

fn title_mark_path(name: Name, title: Name) -> Text {
  "private/named.{name.first_bytes(200)}.{digest(name, title)}"
}

// Two names may not fit in a file's, so this stands for them.
fn digest(name: Name, title: Name?) -> Text {
  codec.hex(sha256.sha256("{name}/{title else ""}")[..16])
}

// Returns the name of the story's marks, up to the last dot. Stories with long names may share it.
pub fn mark_stem(name: Name) -> Text { "withdrawn.{name.first_bytes(200)}" }

// A story is locked until this is dropped.
pub type StoryLock { pub readonly name: Name, lock: io.Lock }

// Each story has its own lock, so that a command that's stuck can't hold up the other stories.
pub fn Site.lock_story(self, name: Name, wait: Duration) -> StoryLock {
  claim before io.Folder.lock(_, _, shared) {
    not shared and last io.Folder.subfolder(_, path) returned _ and path == "private/stories/{name}"
  }

  claim if succeeds { result.name == name and io.Folder.lock returned _ }

  folder = "private/stories/{name}"
  @top.make_folders(folder, durable: false)
  StoryLock { name, lock: @top.subfolder(folder).lock(wait) }
}

// Submissions of one story take turns by this lock, so they needn't hold the story's own while they
// copy files.
pub fn Site.lock_copies(self, name: Name) -> io.Lock {
  @top.make_folders("private/stories/{name}")  // lock_story may have made it without a sync.
  @top.make_folders(copies_path(name))
  @top.subfolder(copies_path(name)).lock()
}

// A revision's number is given out again if its record is rolled back or deleted. The random part
// keeps any backup of the record from taking the new files for its own.
pub fn new_copy_folder(revision: Int) -> Text { "{revision}-{codec.hex(Random.bytes(8))}" }

fn revision_of(folder: Str) -> Int? { folder.cut('-').0.to_int() }

// Returns the names of the folders.
fn Site.copies(self, name: Name) -> List<Text> { @top.list_names(copies_path(name)) }

pub fn Site.copies_of_revision(self, name: Name, revision: Int) -> List<Text> {
  @copies(name).filter(folder => revision_of(folder) == revision)
}

// Copies the files in, durably.
pub fn Site.store_copy(self, draft: Draft, folder: Str) -> Submission {
  path = copy_path(draft.plan.story, folder)
  @top.make_folders(path)
  for file in draft.plan.sources() {
    @top.save_with("{path}/{file}", mode: 0o444, add => draft.read_with(file, add))
  }

  draft.check_plan()
  Submission { plan: draft.plan, folder }
}

pub fn Site.is_stored(self, version: Version) -> Bool { @top.exists(version_path(version)) }

pub fn Site.remove_copy(self, name: Name, folder: Str) {
  @top.remove_tree(copy_path(name, folder), durable: false)
}

pub fn Site.remove_unused_copies(self, story: Story) {
  for folder in @copies(story.name()) {
    if not story.uses_folder(folder) { @remove_copy(story.name(), folder) }
  }
}

fn copies_path(name: Name) -> Text { "private/stories/{name}/revisions" }
fn copy_path(name: Name, folder: Str) -> Text { "{copies_path(name)}/{folder}" }
fn version_path(version: Version) -> Text { copy_path(version.plan.story, version.folder()) }

// Only the folder that's at the site's path can say. Each title's takedown begins with this.
pub fn Site.is_public(self, name: Name, title: Name) -> Bool {
  @check_in_place()
  @top.exists(public_path(name, title))
}

fn public_path(name: Name, title: Name) -> Text { "public/{title}/{name}" }

// Returns the files of this version's latest revision that a title is showing. A public file is a
// hard link to the submitted one, so the disk itself says which version is out, and whether it's a
// picture or its stand-in, even after a crash.
pub fn Site.shown_files(self, version: Version, title: Name) -> Contents {
  claim if succeeds {
    every file, source in result {
      source == file or version.plan.pictures.get(file)?.stand_in == source
    }
  }

  name = version.plan.story
  var shown = Map<Name, Name>()
  if @top.stat(public_path(name, title))?.kind != :folder { return shown }
  for file in version.plan.all_files() {
    found = @top.stat("{public_path(name, title)}/{file}") else continue
    if @is_link_to(found, version, file) {
      shown[file] = file
    } else if version.plan.stand_in_for(file) is some(stand_in)
        and @is_link_to(found, version, stand_in) {
      shown[file] = stand_in
    }
  }

  shown
}

fn Site.is_link_to(self, found: io.Stat, version: Version, source: Name) -> Bool {
  @top.stat(original_path(version, source)) is some(original) and original.is_same_file(found)
}

// Like shown_files, but for the files of any revision that's still kept.
pub fn Site.trace_files(self, name: Name, title: Name) -> Contents {
  var sources = Map<(Int, Int), Name>()
  for folder in @copies(name) {
    for file, identity in @identities(copy_path(name, folder)) { sources[identity] = file }
  }

  var shown = Map<Name, Name>()
  for file, identity in @identities(public_path(name, title)) {
    if sources.get(identity) is some(source) { shown[file] = source }
  }

  shown
}

// Returns the device and inode of each file in a folder, which another command may be removing.
fn Site.identities(self, folder: Str) -> Map<Name, (Int, Int)> {
  entries = @top.list(folder) catch io.Error { reason: :missing, .. } { [] }
  Map.of_pairs(
    entries.filter_map(
      entry => some((try Name.of(entry.name), (entry.stat.device, entry.stat.inode)))
    )
  )
}

// Returns true if the title has shown the update, though the record doesn't say that it has
// switched.
pub fn Site.has_unsaved_switch(self, story: Story, title: Name) -> Bool {
  update = story.update else return false
  update.version.plan.titles.has(title)
    and not update.switched.has(title)
    and @shown_files(story.current, title).is_empty()
    and (not @shown_files(update.version, title).is_empty()
      or @top.exists(switch_mark_path(update.version, title)))
}

// A switch has to be known even if its record is lost, and its files have come down.
pub fn Site.mark_switch(self, update: Version, title: Name) {
  _ = @top.open_to_write(switch_mark_path(update, title))
}

// The mark is kept with the update's files, so that it can't be taken for another update's.
fn switch_mark_path(update: Version, title: Name) -> Text {
  "{version_path(update)}/.shown.{digest(update.plan.story, title)}"
}

fn original_path(version: Version, file: Name) -> Text { "{version_path(version)}/{file}" }

// For a caller without the story's lock, the folder may have just been removed.
pub fn Site.public_names(self, name: Name, title: Name) -> List<Text> {
  @top.list_names(public_path(name, title)) catch io.Error { reason: :missing, .. } { [] }
}

// These two need no free space, so they work on a full disk.
pub fn Site.remove_edition(self, name: Name, title: Name) {
  claim before io.Folder.remove_tree(_, _, _) { io.Folder.sync(path: "private/records") called }
  claim io.Folder.remove_tree(path: public_path(name, title)) called

  @remove_public(public_path(name, title))
}

pub fn Site.remove_from_edition(self, name: Name, title: Name, file: Str) {
  claim before io.Folder.remove_tree(_, _, _) { io.Folder.sync(path: "private/records") called }
  claim io.Folder.remove_tree(path: "{public_path(name, title)}/{file}") called

  @remove_public("{public_path(name, title)}/{file}")
}

fn Site.remove_public(self, path: Str) {
  @sync_records() catch e {
    @top.remove_tree(path)  // It comes down all the same.
    fail e
  }

  @top.remove_tree(path)
}

// Whoever saved a record may have been killed before syncing it. A power cut mustn't undo one that
// has been acted on, or a story could be public with no record, or return after its withdrawal.
fn Site.sync_records(self) { @top.sync("private/records") }

// Puts a folder with just these files together, in private.
pub fn Site.stage(self, version: Version, title: Name, files: Contents) {
  // It starts from nothing, and links each of the files, of the latest revision, and no other.
  claim before io.Folder.make_folders(_, path, _, _) {
    path == staged_folder(version.plan.story, title)
      and Site.clear_staging(name: version.plan.story) returned _
  }

  claim before file_details.make_hard_link_in(_, original, link) {
    any file, source in files {
      original == original_path(version, source) and link == staged_path(version, title, file)
    }
  }

  claim before file_details.make_hard_link_in(_, _, _) { Site.clear_staging returned _ }
  claim before Site.clear_staging(_, _) { file_details.make_hard_link_in never called }
  claim if succeeds {
    every file, _ in files {
      file_details.make_hard_link_in(at: staged_path(version, title, file)) returned _
    }
  }

  @check_in_place()
  @sync_records()
  staging = staged_folder(version.plan.story, title)
  @clear_staging(version.plan.story)
  @top.make_folders(staging, durable: false)
  for file, source in files {
    original = original_path(version, source)
    if not @top.exists(original) { fail @top.error(original, :missing) }
    file_details.make_hard_link_in(@top, original, staged_path(version, title, file))
  }

  @top.sync(staging)
}

// Makes the staged folder public in one step, in place of any that's there. It doesn't sync, so no
// slow disk comes between the caller's look at the clock and the move. Call sync_title next.
pub fn Site.expose(self, name: Name, title: Name) {
  (staging, target) = (staged_folder(name, title), public_path(name, title))
  if not @top.exists(target) {
    @top.rename_new(staging, target, durable: false)
  } else if not @top.swap(staging, target, durable: false) {
    fail @top.error(target, :unsupported)
  }
}

pub fn Site.sync_title(self, title: Name) { @top.sync("public/{title}") }

// A story that's found to be gone may have been removed by a command that was killed before its
// sync. So call this before confirming a takedown.
pub fn Site.sync_titles(self, titles: [Name]) {
  for title in titles { @sync_title(title) }
}

// Removes the folder that `expose` replaced, if any.
pub fn Site.clear_staging(self, name: Name) { @discard_staged(name, staging_path(name)) }

// Leaves a command that's about to put the story in this title with nothing to move.
pub fn Site.cancel_staging(self, name: Name, title: Name) {
  staging = staged_folder(name, title)

  // That command couldn't follow a path that this one can't.
  is_staged = @top.exists(staging) catch io.Error { reason: :link | :denied, .. } { false }
  if is_staged { @discard_staged(name, staging) }
}

// The folder may have been public, so others may have put things in it that can't be removed. It's
// then set aside, or it would block every later edition.
fn Site.discard_staged(self, name: Name, staging: Str) {
  @top.remove_tree(staging, durable: false) catch e {
    left = @top.stat(staging) else fail e
    aside = "private/stories/{name}/leftover-{left.inode}"
    @top.rename_new(staging, aside, durable: false)
    Log.line("embargo: {e}, so what's left is now {@top.name_of(aside)}")
  }
}

fn staging_path(name: Name) -> Text { "private/stories/{name}/staging" }
fn staged_folder(name: Name, title: Name) -> Text { "{staging_path(name)}/{title}" }

fn staged_path(version: Version, title: Name, file: Name) -> Text {
  "{staged_folder(version.plan.story, title)}/{file}"
}
