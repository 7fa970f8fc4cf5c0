// The folders of a site. They're on one file system, so one rename takes a story from private to
// public.
//
//     public/TITLE/STORY/FILE                what a title's web server shows
//     private/records/STORY.json             the story's plan, and what has happened to it
//     private/stories/STORY/revisions/N/     its files, as they were submitted
//     private/stories/STORY/staging/         where a public folder is put together
import error
import io
import ./names { Name }

pub type Site { top: io.Folder }

// Makes a site, or adds titles to one.
pub fn create(path: Path, titles: [Name]) {
  top = io.Folder.open_or_create(path)
  top.make_folders("public")
  for title in titles { top.make_folders("public/{title}") }
  top.make_folders("private", mode: 0o700)
  top.make_folders("private/stories")
  top.make_folders("private/records")  // This comes last, since it marks a finished site.
}

pub fn Site.open(path: Path) -> Site {
  top = io.Folder.open_to_edit(path)
  if not top.exists("private/records") {
    fail error.other("{top.name} isn't a site yet, so run init first")
  }

  Site { top }
}

// Each folder in public/ is a title.
pub fn Site.titles(self) -> List<Name> {
  folders = @top.list("public").filter(entry => entry.stat.kind is :folder)
  folders.filter_map(entry => Name.of(entry.name))
}
