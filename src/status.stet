// The `status` command, which changes nothing.
import ./names { Name }
import ./recovery
import ./report
import ./site as sites { Site }
import ./stories { Role, Story }

// Prints a line for each title of each story. Returns false if any story couldn't be read.
pub fn print(site: Site, only: Name?) -> Bool {
  chosen: List<Name> = if only is some(name) { [name] } else { site.story_names() }
  var is_complete = true
  for name in chosen {
    print_story(site, recovery.outlook(site, site.load_existing(name))) catch e {
      Log.line("embargo: {e}")
      is_complete = false
    }
  }

  is_complete
}

fn print_story(site: Site, take story: Story) {
  name = story.name()
  for lead in story.unserved_leads() {
    version = story.version_in(lead)
    story.note_seen(lead, version.plan.is_whole(site.shown_files(version, lead)), Clock.now())
  }

  for title, _ in story.current.plan.titles { print_edition(site, story, :current, title) }
  for title in site.titles().filter(title => not story.current.plan.titles.has(title)) {
    if site.is_left_behind(story, title) {
      print_edition(site, story, :current, title)
    } else if not story.has_named(title)
        and site.find_withdrawal_mark(name, :title(title)) is some(at) {
      Console.print("{title}/{name}: {report.withdrawn(at)}")
    }
  }

  update = story.update else return
  for title, _ in update.version.plan.titles { print_edition(site, story, :update, title) }
}

// What a title's folder holds goes on the line of the version that it follows.
fn print_edition(site: Site, story: Story, role: Role, title: Name) {
  if role is :current and story.has_switched(title) { return }

  name = story.name()
  is_followed = role == story.role_in(title)
  if is_followed { site.check_in_place() }
  is_public = is_followed and site.is_public(name, title)
  shown = if is_public { site.shown_files(story.version(role), title) } else { Map() }
  has_strays = is_public and (shown.is_empty() or site.public_names(name, title).size > shown.size)
  Console.print(report.status(story, role, title, Clock.now(), shown, has_strays))
}
