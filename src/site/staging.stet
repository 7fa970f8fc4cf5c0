// Putting a story's folder together in private, and moving it into a title.
part of site

// Puts a folder with just these files together, in private.
pub fn Site.stage(self, version: Version, title: Name, files: Contents) {
  // It starts from nothing, and links each of the files, of the latest revision, and no other.
  claim before io.Folder.make_folders(_, path, _, _) {
    path == staged_folder(version.plan.story, title)
      and Site.clear_staging(name: version.plan.story) returned _
  }

  claim before file_details.make_hard_link_in(_, original, link) {
    any file, source in files {
      original == original_path(version, source) and link == staged_path(version, title, file)
    }
  }

  claim before file_details.make_hard_link_in(_, _, _) { Site.clear_staging returned _ }
  claim before Site.clear_staging(_, _) { file_details.make_hard_link_in never called }
  claim if succeeds {
    every file, _ in files {
      file_details.make_hard_link_in(at: staged_path(version, title, file)) returned _
    }
  }

  @check_in_place()
  @sync_records()
  staging = staged_folder(version.plan.story, title)
  @clear_staging(version.plan.story)
  @top.make_folders(staging, durable: false)
  for file, source in files {
    original = original_path(version, source)
    if not @top.exists(original) { fail @top.error(original, :missing) }
    file_details.make_hard_link_in(@top, original, staged_path(version, title, file))
  }

  @top.sync(staging)
}

// Makes the staged folder public in one step, in place of any that's there. It doesn't sync, so no
// slow disk comes between the caller's look at the clock and the move. Call sync_title next.
pub fn Site.expose(self, name: Name, title: Name) {
  (staging, target) = (staged_folder(name, title), public_path(name, title))
  if not @top.exists(target) {
    @top.rename_new(staging, target, durable: false)
  } else if not @top.swap(staging, target, durable: false) {
    fail @top.error(target, :unsupported)
  }
}

// Removes the folder that `expose` replaced, if any.
pub fn Site.clear_staging(self, name: Name) { @discard_staged(name, staging_path(name)) }

// Leaves a command that's about to put the story in this title with nothing to move.
pub fn Site.cancel_staging(self, name: Name, title: Name) {
  staging = staged_folder(name, title)

  // That command couldn't follow a path that this one can't.
  is_staged = @top.exists(staging) catch io.Error { reason: :link | :denied, .. } { false }
  if is_staged { @discard_staged(name, staging) }
}

// The folder may have been public, so others may have put things in it that can't be removed. It's
// then set aside, or it would block every later edition.
fn Site.discard_staged(self, name: Name, staging: Str) {
  @top.remove_tree(staging, durable: false) catch e {
    left = @top.stat(staging) else fail e
    aside = "{story_path(name)}/leftover-{left.inode}"
    @top.rename_new(staging, aside, durable: false)
    Log.line("embargo: {e}, so what's left is now {@top.name_of(aside)}")
  }
}

fn staging_path(name: Name) -> Text { "{story_path(name)}/staging" }

fn staged_folder(name: Name, title: Name) -> Text { "{staging_path(name)}/{title}" }

fn staged_path(version: Version, title: Name, file: Name) -> Text {
  "{staged_folder(version.plan.story, title)}/{file}"
}
