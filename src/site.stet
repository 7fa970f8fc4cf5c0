// The folders of a site. They're on one file system, so one rename takes a story from private to
// public.
//
//     public/TITLE/STORY/FILE                what a title's web server shows
//     private/records/STORY.json             the story's plan, and what has happened to it
//     private/stories/STORY/revisions/N/     its files, as they were submitted
//     private/stories/STORY/staging/         where a public folder is put together
import error
import io
import json
import ./names { Name }
import ./stories { Story }

pub type Site { top: io.Folder }

// Makes a site, or adds titles to one.
pub fn create(path: Path, titles: [Name]) {
  top = io.Folder.open_or_create(path)
  top.make_folders("public")
  for title in titles { top.make_folders("public/{title}") }
  top.make_folders("private", mode: 0o700)
  top.make_folders("private/stories")
  top.make_folders("private/records")  // This comes last, since it marks a finished site.
}

pub fn Site.open(path: Path) -> Site {
  top = io.Folder.open_to_edit(path)
  if not top.exists("private/records") {
    fail error.other("{top.name} isn't a site yet, so run init first")
  }

  Site { top }
}

// Each folder in public/ is a title.
pub fn Site.titles(self) -> List<Name> {
  folders = @top.list("public").filter(entry => entry.stat.kind is :folder)
  folders.filter_map(entry => Name.of(entry.name))
}

// Returns none if there's no such story.
pub fn Site.load(self, name: Name) -> Story? {
  path = record_path(name)
  saved = @top.read(path) catch io.Error { reason: :missing, .. } { return none }
  story = json.decode_saved<Story>(saved) catch e {
    fail error.other("{@top.name_of(path)} is damaged: {e}")
  }

  if story.plan.story != name {
    fail error.other("{@top.name_of(path)} is another story's record")
  }

  story
}

pub fn Site.save(self, story: Story) {
  @top.save(record_path(story.plan.story), json.pretty(json.encode(story)) + "\n")
}

fn record_path(name: Name) -> Text { "private/records/{name}.json" }

// Hold this from loading a record until you've saved it or acted on it. Each story has its own
// lock, so that a command that's stuck can't hold up the other stories.
pub fn Site.lock_story(self, name: Name, wait: Duration) -> io.Lock {
  folder = "private/stories/{name}"
  @top.make_folders(folder, durable: false)
  @top.subfolder(folder).lock(wait)
}

// Submissions of one story take turns by this lock, so they needn't hold the story's own while they
// copy files.
pub fn Site.lock_revisions(self, name: Name) -> io.Lock {
  @top.make_folders("private/stories/{name}")  // lock_story may have made it without a sync.
  @top.make_folders(revisions_path(name))
  @top.subfolder(revisions_path(name)).lock()
}

// Copies files in, durably, in place of any that an interrupted submission left.
pub fn Site.store_revision(self, name: Name, revision: Int, source: io.Folder, files: [Name]) {
  folder = "{revisions_path(name)}/{revision}"
  @top.remove_tree(folder, durable: false)
  @top.make_folders(folder)
  for file in files {
    original = source.open(file)
    @top.save_with("{folder}/{file}", mode: 0o444, add => {
      original.fail_if_changed(() => original.read_with(chunk => add(chunk)))
    })
  }
}

fn revisions_path(name: Name) -> Text { "private/stories/{name}/revisions" }

pub fn Site.is_public(self, name: Name, title: Name) -> Bool {
  @top.exists(public_path(name, title))
}

fn public_path(name: Name, title: Name) -> Text { "public/{title}/{name}" }
