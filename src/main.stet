// embargo --site FOLDER COMMAND
import cli
import io
import sockets
import ./desk
import ./editions
import ./names { Name }
import ./output { Outbox }
import ./publisher
import ./records { Record }
import ./recovery
import ./site as sites { Site, is_known_title }
import ./status
import ./stories { Scope, Story }
import ./takedowns
import ./withdrawals

// Only complete_edition moves a staged folder into public, and its claim says when it may.
claim never uses Site.expose except [editions.complete_edition]

// Likewise, these functions' claims say what may come down, unless the story's record can't be
// read.
claim never uses Site.remove_edition except [
  takedowns.trim_edition,
  takedowns.remove_forbidden,
  takedowns.remove_withdrawn,
  takedowns.take_down_everywhere,
]

claim never uses Site.remove_from_edition except [
  takedowns.trim_edition,
  takedowns.remove_forbidden,
]

// They keep to the titles that the story's plans have named.
claim before takedowns.trim_edition(_, record, title) { is_known_title(record.story, title) }
claim before takedowns.remove_forbidden(_, story, title) { is_known_title(story, title) }
claim before takedowns.take_down_everywhere(_, name) { Site.load(name: name) failed }
claim never uses takedowns.remove_withdrawn except [takedowns.take_down_withdrawn]

// These two have claims on the time that they note, which is what a head start counts from.
claim never uses Story.note_public except [editions.put_up, recovery.recover_publication]

// A record is only saved under its lock, and a new one never replaces one that's there.
claim never uses Site.save except [Record.save]
claim before Record.create(lock, _) { last Site.load(_, name) returned none and name == lock.name }

// Only the folder that's at the site's path can say what's public, so each look has its own check.
claim before Site.is_public(_, _, _) {
  last Site.check_in_place returned _
    and after Site.is_public(_, _, _) returned _ { Site.check_in_place called }
}

// Releases and withdraws stories that several titles share.
data Options {
  site: cli.File,  // the folder that holds private/ and public/
  command: Command,
}

type Command =
  | init(titles: Titles)             // make the site, or add titles to it
  | submit(folder: cli.File)         // copy in a story, from a folder with its plan.json and files
  | schedule(folder: cli.File)       // copy in a story's next version, to replace it at its embargo
  | cancel(story: Name)              // discard a story's update, if no title has shown it
  | withdraw(story: Name, Withdraw)  // take a story down for good
  | catch_up                         // bring the public folders up to date once
  | run                              // catch up, and then keep them up to date
  | status(story: Name?)             // say where each story stands, and how late it was

data Withdraw {
  titles: List<Name>,  // only from this title, and any others that are given
}

type Titles = List<Name> where it.size > 0

Options is cli.Cli { site as "--site FOLDER", command as "COMMAND" }
Withdraw is cli.Cli { titles as "--title TITLE" }

// Returns each title once, in the order given.
fn Withdraw.scopes(self) -> List<Scope> {
  claim if @titles.is_empty() { result == [Scope.every_title] }
  claim every title in @titles { result.has(Scope.title(title)) }
  claim not result.is_empty()
  claim every title: Name {
    stories.is_covered(result, title) == (@titles.is_empty() or @titles.has(title))
  }

  if @titles.is_empty() { return [:every_title] }
  Set.of(@titles).keys().map(title => Scope.title(title))
}

fn init(path: Path, titles: Titles) {
  sites.create(path, titles)
  Console.print("titles: {Site.open(path).titles_for_plans().join(", ")}")
}

// A change doesn't count if another folder has taken the site's place meanwhile.
fn change<E>(path: Path, work: fn(Site) fails E) {
  site = Site.open(path)
  work(site)
  site.check_in_place()
}

fn execute(path: Path, command: Command) -> u8 {
  // An ordinary print waits for its reader, and ends the program if there's none.
  claim never uses Stdout except [output.print, init, status.print]

  match command {
    :init(titles) => init(path, titles)
    :submit(folder) => change(path, site => desk.submit(site, folder.path(), :current))
    :schedule(folder) => change(path, site => desk.submit(site, folder.path(), :update))
    :cancel(story) => change(path, site => desk.cancel(site, story))
    :withdraw(story, from) => change(path, site => withdrawals.withdraw(site, story, from.scopes()))
    :catch_up => if not publisher.catch_up(Site.open(path)) { return 1 }
    :status(story) => if not status.print(Site.open(path), story) { return 1 }
    :run => {
      _ = sockets.until_signal([:int, :term, :hup], 30s, () => publisher.run(path))
    }
  }

  0
}

pub fn main() -> u8 {
  options = cli.read<Options>("embargo", reject_repeats: true) catch e { return cli.report(e) }
  with Outbox = output.Streams.open(), Log = output.Problems {} {
    code = execute(options.site.path(), options.command) catch e { io.report(1, "embargo: {e}") }

    // The work is done and no lock is held. But a publisher that was told to stop mustn't linger.
    patience = if options.command is :run { 2s } else { forever }
    if output.finish(patience) { code } else { 1 }
  }
}
