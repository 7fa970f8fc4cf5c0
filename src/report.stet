// The wording of what the publisher did, and of how late it was.
import printf
import time
import ./names { Name }
import ./output
import ./plans { Contents, Plan }
import ./stories { Role, Story }
import ./versions { Publication, Verdict }

pub fn print(now: Moment, name: Name, role: Role, title: Name, event: Str) {
  _ = output.print(line(now, name, role, title, event))
}

pub fn line(now: Moment, name: Name, role: Role, title: Name, event: Str) -> Text {
  "{moment(now)} {subject(name, role, title)}: {event}"
}

fn subject(name: Name, role: Role, title: Name) -> Text {
  if role is :update { "{title}/{name} update" } else { "{title}/{name}" }
}

pub fn published(publication: Publication) -> Text {
  delay = publication.at - publication.embargo
  event = if publication.is_estimate { "found published, at most" } else { "published" }
  var text = "{event} {length(delay)} after its embargo"
  if publication.head_start_end is some(end) and end > publication.embargo {
    text += ", {length(end - publication.embargo)} of that for the head start"
  }

  text
}

pub fn added(plan: Plan, files: Contents, now: Moment) -> Text {
  parts = files.map((file, source) => {
    if source != file { return "{file} (stand-in)" }
    license = plan.pictures.get(file) else return "{file}"
    "{file} ({length(now - license.from)} into its license)"
  })

  "put up {parts.join(", ")}"
}

pub fn taken_down(verdict: Verdict, now: Moment) -> Text {
  match verdict {
    :allowed => "taken down, as it wasn't the latest revision"
    :not_planned => "taken down, as the plan doesn't name this title"
    :withdrawn(at) => "taken down {length(now - at)} after it was withdrawn"
    :expired(at) => "taken down {length(now - at)} after it expired"
    :embargoed(until) => "taken down, as it's embargoed until {moment(until)}"
    :waiting_for(lead) | :behind(lead, _) => "taken down, as {lead} has a head start"
  }
}

// A picture that was standing in comes down by its own license.
pub fn removed(plan: Plan, shown: Contents, file: Str, now: Moment) -> Text {
  if Name.of(file) is some(picture)
      and plan.pictures.get(shown.get(picture) else picture) is some(license)
      and now >= license.until {
    return "took down {file} {length(now - license.until)} after its license ended"
  }

  "took down {printf.replace_control_chars(file)}, which the plan doesn't allow"
}

pub fn standing(story: Story, role: Role, title: Name, now: Moment) -> Text {
  match story.verdict_on(role, title, now) {
    :allowed => "released"
    :not_planned => "not in the plan"
    :withdrawn(at) => withdrawn(at)
    :expired(at) => "expired at {moment(at)}"
    :embargoed(until) => "embargoed until {moment(until)}"
    :waiting_for(lead) if story.is_stranded(role, title, now) => {
      "needs a new plan, as {lead} can no longer use its head start"
    }
    :waiting_for(lead) => "waiting for {lead} to publish"
    :behind(lead, until) => "behind {lead} until {moment(until)}"
  }
}

pub fn withdrawn(at: Moment) -> Text { "withdrawn at {moment(at)}" }

// Sets what the rules say beside what's on the disk. A stray is anything under the story's name
// that isn't a file of its latest revision.
pub fn status(
  story: Story,
  role: Role,
  title: Name,
  now: Moment,
  shown: Contents,
  has_strays: Bool,
) -> Text {
  var text = "{subject(story.name(), role, title)}: {standing(story, role, title, now)}"
  wanted = story.files_of(role, title, now)
  plan = story.version(role).plan
  if has_strays
      or shown.any((file, source) => not wanted.has(file) or plan.is_unlicensed(source, now)) {
    text += ", OVERDUE for a takedown"
  } else if shown != wanted {
    text += ", OVERDUE for publishing"
  }

  original = if role is :current { story.originals.get(title) } else { none }
  latest = story.version(role).publications.get(title)
  if (original else latest) is some(first) { text += "; at {moment(first.at)} {published(first)}" }
  if original is not none and latest is some(update) { text += "; updated at {moment(update.at)}" }

  text
}

fn moment(at: Moment) -> Text { time.Timestamp.of(at.round_down(1s)).text() }
fn length(duration: Duration) -> Text { time.format_duration(duration.round_down(1s)) }
