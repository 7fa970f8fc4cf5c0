// Decides which story to look at next.
import system
import ./editions
import ./names { Name }
import ./site as sites { Site }

type Publisher { site: Site, has_problems: Bool = false }

// Returns false if any story had a problem.
pub fn catch_up(take site: Site) -> Bool {
  all_names = site.story_names()
  var publisher = Publisher { site }
  for name in all_names {
    take_down(publisher.site, name) catch e { publisher.note_problem(name, "{e}") }
  }

  for name in all_names {
    publish(publisher.site, name) catch e { publisher.note_problem(name, "{e}") }
  }

  not publisher.has_problems
}

fn Publisher.note_problem(edit self, name: Name, problem: Str) {
  Log.line("embargo: {name}: {system.unquoted_line(problem)}")
  @has_problems = true
}

fn take_down(site: Site, name: Name) {
  _lock = site.lock_story(name, forever)
  record = site.load(name) catch e {
    editions.take_down_everywhere(site, name)
    fail e
  }

  var story = record else return
  editions.take_down(site, edit story)
}

fn publish(site: Site, name: Name) {
  _lock = site.lock_story(name, forever)
  var story = site.load(name) else return
  editions.publish(site, edit story)
}
