// The folders of a site. They're on one file system, so one rename takes a story from private to
// public.
//
//     public/TITLE/STORY/FILE                what a title's web server shows
//     private/records/STORY.json             the story's plan, and what has happened to it
//     private/stories/STORY/revisions/N-ID/  a private copy of its files, as they were submitted
//     private/stories/STORY/staging/TITLE/   where a public folder is put together
//
// There are also marks, which site/marks.stet lists. This file has the records and the locks.
part site/titles, site/marks, site/copies, site/public, site/staging

import codec
import error
import file_details
import file_watch
import io
import json
import sha256
import system
import ./drafts { Draft }
import ./failures { failure_of, no_such_story, pass_on }
import ./names { Name }
import ./plans { Contents }
import ./stories { Scope, Story }
import ./versions { Submission, Version }

pub type Site { top: io.Folder, path: Path }

// Makes a site, or adds titles to one.
pub fn create(path: Path, titles: [Name]) {
  top = io.Folder.open_or_create(path)
  top.make_folders("public")
  for title in titles { top.make_folders("public/{title}") }
  top.make_folders("private", mode: 0o700)
  file_details.set_metadata(top, "private", mode: 0o700)  // It may have been there already.
  top.make_folders("private/stories")
  top.make_folders("private/records")  // This comes last, since it marks a finished site.
}

pub fn Site.open(path: Path) -> Site {
  top = io.Folder.open_to_edit(path)
  if not top.exists("private/records") {
    fail error.other("{top.name} isn't a site yet, so run init first")
  }

  Site { top, path }
}

// An open folder stays open if it's moved away, but readers then get whatever took its place. So
// call this before relying on `is_public`. That also stops a long takedown at its next title.
pub fn Site.check_in_place(self) {
  found = io.stat(@path) catch e {
    fail error.other("{@top.name} no longer leads to the folder that was opened: {e}")
  }

  if not (found is some(there) and @top.stat() is some(opened) and there.is_same_file(opened)) {
    fail error.other("{@top.name} no longer leads to the folder that was opened")
  }
}

// The system releases this however the process ends, so it's never stale.
pub fn Site.lock_publisher(self) -> io.Lock {
  @top.subfolder("private").lock(0s) catch io.Error { reason: :busy, .. } {
    fail error.other("another publisher is running on {@top.name}")
  }
}

// Watches the records and the marks. A change is named by its path in private/.
pub fn watch_private(path: Path) -> file_watch.TreeWatch {
  file_watch.watch_tree_filtered("{path}/private", [], is_unwatched) catch e {
    fail error.other("can't watch private and private/records: {e}")
  }
}

pub fn is_unwatched(path: [u8], is_folder: Bool) -> Bool { is_folder and path != "records" }

pub fn Site.story_names(self) -> List<Name> {
  @top.list_names("private/records").filter_map(file => story_of_record(file))
}

// Returns none for any other file, such as a save's temporary one.
pub fn story_of_record(file: Str) -> Name? { Name.of(try file.strip_suffix(".json")) }

// Returns none if there's no such story. To act on a record, use Record.load.
pub fn Site.load(self, name: Name) -> Story? {
  path = record_path(name)
  saved = @top.read(path) catch io.Error { reason: :missing, .. } { return none }
  story = json.decode_saved<Story>(saved) catch e {
    fail error.other("{@top.name_of(path)} is damaged: {e}")
  }

  if story.name() != name {
    fail error.other("{@top.name_of(path)} is another story's record")
  }

  story
}

pub fn Site.load_existing(self, name: Name) -> Story { @load(name) else fail no_such_story(name) }

pub fn Site.save(self, story: Story) {
  @top.save(record_path(story.name()), json.pretty(json.encode(story)) + "\n")
}

fn record_path(name: Name) -> Text { "private/records/{name}.json" }
fn story_path(name: Name) -> Text { "private/stories/{name}" }

// A story is locked until this is dropped.
pub type StoryLock { pub readonly name: Name, lock: io.Lock }

// Each story has its own lock, so that a command that's stuck can't hold up the other stories.
pub fn Site.lock_story(self, name: Name, wait: Duration) -> StoryLock {
  claim before io.Folder.lock(_, _, shared) {
    not shared and last io.Folder.subfolder(_, path) returned _ and path == "private/stories/{name}"
  }

  claim if succeeds { result.name == name and io.Folder.lock returned _ }

  folder = story_path(name)
  @top.make_folders(folder, durable: false)
  StoryLock { name, lock: @top.subfolder(folder).lock(wait) }
}

// Whoever saved a record may have been killed before syncing it. A power cut mustn't undo one that
// has been acted on, or a story could be public with no record, or return after its withdrawal.
fn Site.sync_records(self) { @top.sync("private/records") }
