// The private copies of a story's files. Each submission has one, in a folder of its own, and a
// revision, which is its number.
part of site

fn copies_path(name: Name) -> Text { "{story_path(name)}/revisions" }

fn copy_path(name: Name, folder: Str) -> Text { "{copies_path(name)}/{folder}" }

fn version_path(version: Version) -> Text { copy_path(version.plan.story, version.folder()) }

fn original_path(version: Version, file: Name) -> Text { "{version_path(version)}/{file}" }

// A revision's number is given out again if its record is rolled back or deleted. The random part
// keeps any backup of the record from taking the new files for its own.
pub fn new_copy_folder(revision: Int) -> Text { "{revision}-{codec.hex(Random.bytes(8))}" }

fn revision_of(folder: Str) -> Int? { folder.cut('-').0.to_int() }

// Submissions of one story take turns by this lock, so they needn't hold the story's own while they
// copy files.
pub fn Site.lock_copies(self, name: Name) -> io.Lock {
  @top.make_folders(story_path(name))  // lock_story may have made it without a sync.
  @top.make_folders(copies_path(name))
  @top.subfolder(copies_path(name)).lock()
}

// Returns the names of the folders.
fn Site.copies(self, name: Name) -> List<Text> { @top.list_names(copies_path(name)) }

pub fn Site.copies_of_revision(self, name: Name, revision: Int) -> List<Text> {
  @copies(name).filter(folder => revision_of(folder) == revision)
}

// Copies the files in, durably.
pub fn Site.store_copy(self, draft: Draft, folder: Str) -> Submission {
  path = copy_path(draft.plan.story, folder)
  @top.make_folders(path)
  for file in draft.plan.sources() {
    @top.save_with("{path}/{file}", mode: 0o444, add => draft.read_with(file, add))
  }

  draft.check_plan()
  Submission { plan: draft.plan, folder }
}

pub fn Site.is_stored(self, version: Version) -> Bool { @top.exists(version_path(version)) }

pub fn Site.remove_copy(self, name: Name, folder: Str) {
  @top.remove_tree(copy_path(name, folder), durable: false)
}

pub fn Site.remove_unused_copies(self, story: Story) {
  for folder in @copies(story.name()) {
    if not story.uses_folder(folder) { @remove_copy(story.name(), folder) }
  }
}
