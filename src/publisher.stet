// Decides which story to look at next.
import ./editions
import ./names { Name }
import ./site as sites { Site }

// Returns false if any story had a problem.
pub fn catch_up(site: Site) -> Bool {
  var is_clean = true
  for name in site.story_names() {
    publish(site, name) catch e {
      Log.line("embargo: {name}: {e}")
      is_clean = false
    }
  }

  is_clean
}

fn publish(site: Site, name: Name) {
  _lock = site.lock_story(name, forever)
  var story = site.load(name) else return
  editions.publish(site, edit story)
}
