// The wording of what the publisher did, and of how late it was.
import time
import ./names { Name }
import ./plans { Plan }
import ./stories { Publication }

pub fn print(now: Moment, name: Name, title: Name, event: Str) {
  Console.print("{moment(now)} {title}/{name}: {event}")
  _ = Stdout.flush()  // A kill would lose what's buffered.
}

pub fn published(publication: Publication) -> Text {
  delay = publication.at - publication.embargo
  var text = "published {length(delay)} after its embargo"
  if publication.head_start_end is some(end) and end > publication.embargo {
    text += ", {length(end - publication.embargo)} of that for the head start"
  }

  text
}

pub fn added(plan: Plan, files: [Name], now: Moment) -> Text {
  parts = files.map(file => {
    license = plan.pictures.get(file) else return "{file}"
    "{file} ({length(now - license.from)} into its license)"
  })

  "put up {parts.join(", ")}"
}

fn moment(at: Moment) -> Text { time.Timestamp.of(at.round_down(1s)).text() }
fn length(duration: Duration) -> Text { time.format_duration(duration.round_down(1s)) }
