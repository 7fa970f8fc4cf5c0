// Helpers for tests that run the real main on a simulated machine.
import file_details
import io
import sim
import tasks
import server/scenarios {
  CommandResult, checkpoint, kill, move_clock, main_host, run_command, wait, write_file,
}
import ./main
import ./samples { at, budget_plan, preview_plan, update_plan }

// Runs a scene on a site with two titles, and with the sample story's files in draft/.
pub fn with_site(scene: fn()) {
  scenarios.run(main.main, autostart: false, () => {
    _ = succeed("init herald post")
    write_draft("draft", budget_plan, [
      "index.html", "table.csv", "early.jpg", "late.jpg", "notes.txt",
    ])
    scene()
  })
}

pub fn embargo(arguments: Str) -> CommandResult { run_command("--site site {arguments}") }

// Runs a command that has to succeed, and returns what it printed.
pub fn succeed(arguments: Str) -> Text {
  outcome = embargo(arguments)
  expect outcome.stderr == "" and outcome.exit_code == 0
  outcome.stdout
}

// Runs a command that has to be refused, and returns why it was.
pub fn refusal(arguments: Str) -> Text {
  outcome = embargo(arguments)
  expect outcome.exit_code == 1
  outcome.stderr
}

// It has to print no report, either.
pub fn expect_refused(arguments: Str, reason: Str) {
  outcome = embargo(arguments)
  expect outcome.exit_code == 1 and outcome.stdout == "" and outcome.stderr.contains(reason)
}

// Stops the command before this file operation until `meanwhile` has run. Returns both results, but
// none for `meanwhile` if the command ended first.
pub fn pause_at<T>(
  operation: Int,
  arguments: Str,
  meanwhile: concurrent fn() -> T,
) -> (CommandResult, T?) {
  sim.pause_at_file_operation(operation, 5m, () => embargo(arguments), _ => meanwhile())
}

// Like pause_at, but the test is run again for each of the command's file operations.
pub fn pause_at_each_point<T>(
  arguments: Str,
  most_operations: Int,
  meanwhile: concurrent fn() -> T,
) -> (CommandResult, T?) {
  operation = each(1..=most_operations)
  (outcome, seen) = pause_at(operation, arguments, meanwhile)
  if operation == most_operations { expect seen is none }  // So no operation was left out.
  (outcome, seen)
}

pub fn kill_at_each_point(arguments: Str, most_operations: Int) -> CommandResult {
  pause_at_each_point(arguments, most_operations, () => kill()).0
}

// Holds the stories' locks for 20 s, as commands that are stuck would.
pub fn while_locked(stories: [Text], scene: concurrent fn()) {
  _ = tasks.all(
    () => tasks.map(stories, story => main_host().run_function(() => {
      _lock = io.lock("site/private/stories/{story}/") catch e { panic("{e}") }
      tasks.sleep(20s)
    })),
    () => {
      wait(1s)
      scene()
    },
  )
}

pub fn submit_plan(plan: Str = budget_plan) {
  write_file("draft/plan.json", plan)
  _ = succeed("submit draft")
}

// Each file holds the word and its own name, as in "first index.html".
pub fn write_draft(folder: Str, plan: Str, files: [Str] = ["index.html"], word: Str = "first") {
  write_file("{folder}/plan.json", plan)
  for file in files { write_file("{folder}/{file}", "{word} {file}") }
}

pub fn write_update(plan: Str = update_plan, word: Str = "full") {
  write_draft("update", plan, ["index.html", "speech.txt", "early.jpg", "late.jpg"], word)
}

pub fn schedule_plan(plan: Str = update_plan, word: Str = "full") {
  write_update(plan, word)
  _ = succeed("schedule update")
}

// Runs a scene in which the Sun has joined the site, and nothing is public yet.
pub fn with_update(current: Str = preview_plan, update: Str = update_plan, scene: fn()) {
  with_site(() => {
    _ = succeed("init sun")
    submit_plan(current)
    schedule_plan(update)
    scene()
  })
}

// Runs a scene at 10:00, just after the story has come out wherever its plan allows.
pub fn with_story_out(plan: Str = budget_plan, added_titles: [Str] = [], scene: fn()) {
  with_site(() => {
    for title in added_titles { _ = succeed("init {title}") }
    submit_plan(plan)
    _ = catch_up_at("10:00")
    scene()
  })
}

// The story is in the Herald and the Post. Only an earlier plan named the Globe.
pub fn with_globe_dropped(scene: fn()) {
  with_site(() => {
    _ = succeed("init globe")
    submit_plan(budget_plan.replace("post", "globe"))
    submit_plan()
    for time in ["10:00", "11:01"] { _ = catch_up_at(time) }
    scene()
  })
}

// Like with_story_out, but the draft has a logo too.
pub fn with_stand_ins(plan: Str, scene: fn()) {
  with_site(() => {
    write_file("draft/logo.jpg", "first logo.jpg")
    submit_plan(plan)
    _ = catch_up_at("10:00")
    scene()
  })
}

pub fn set_clock(time_of_day: Str) {
  move_clock(at(time_of_day) - Moment.from_ms(checkpoint().at))
}

pub fn catch_up_at(time_of_day: Str) -> List<Text> {
  set_clock(time_of_day)
  succeed("catch-up").lines().map(line => copy line)
}

pub fn record_path(story: Str = "budget") -> Path { "site/private/records/{story}.json" }
pub fn saved_record() -> Text { contents(record_path()) }

pub fn put_record(text: Str, story: Str = "budget") {
  write_file(record_path(story).display(), text)
}

pub fn damage_record(story: Str = "budget") { put_record("", story) }
pub fn delete_record() { delete(record_path()) }

// The record is restored afterward.
pub fn catch_up_with_damaged_record() {
  saved = saved_record()
  damage_record()
  expect refusal("catch-up").contains("is damaged")
  put_record(saved)
}

// Returns everything in a title's public folder, even what's hidden, as in "a a/index.html".
pub fn shown_in(title: Str) -> Text { listing("site/public/{title}") }

// Returns the first word of the story in each title, as in "full first -", and checks that every
// file is of that version.
pub fn versions_shown() -> Text {
  words = ["herald", "post", "sun"].map(title => {
    shown = shown_in(title)
    files = shown.words().filter_map(path => path.strip_prefix("budget/"))
    found = files.map(file => copy contents("site/public/{title}/budget/{file}").cut(' ').0)
    expect found.all(word => word == found[0])
    copy (found.first() else "-")
  })

  words.join(" ")
}

pub fn versions_at(time_of_day: Str) -> Text {
  _ = catch_up_at(time_of_day)
  versions_shown()
}

// Returns what early.jpg and late.jpg hold in the title, as in "first logo.jpg, -".
pub fn pictures_in(title: Str) -> Text {
  shown = shown_in(title)
  held = ["early.jpg", "late.jpg"].map(picture => {
    if shown.contains(picture) { contents("site/public/{title}/budget/{picture}") } else { "-" }
  })

  held.join(", ")
}

pub fn listing(folder: Path) -> Text {
  main_host().run_function(() => {
    entries = io.walk(folder, _ => true) catch e { panic("{e}") }
    entries.map(entry => copy entry.name).join(" ")
  })
}

// Lists the story's private copies by their revisions' numbers, as in "1 1/index.html".
pub fn stored_files() -> Text {
  stored = listing("site/private/stories/budget/revisions")
  paths = stored.words().map(path => {
    (folder, file) = path.cut('/')
    folder.cut('-').0 + (file.map(name => "/{name}") else "")
  })

  paths.join(" ")
}

pub fn revision_path(revision: Int) -> Path {
  stored = listing("site/private/stories/budget/revisions")
  folder = stored.words().first_where(path => path.cut('-').0 == "{revision}")
  "site/private/stories/budget/revisions/{folder else panic("there's no such revision")}"
}

// A scene's own read_file and remove_file see a hard-linked file under only one of its names.
pub fn contents(path: Path) -> Text {
  main_host().run_function(() => io.read_text(path) catch e { panic("{e}") })
}

pub fn move(from: Path, to: Path) {
  main_host().run_function(() => io.rename(from, to) catch e { panic("{e}") })
}

pub fn delete(path: Path) {
  main_host().run_function(() => io.remove_tree(path) catch e { panic("{e}") })
}

// Leaves the site as an earlier release would have, with withdrawals and titles only in the
// records.
pub fn delete_marks() {
  names = main_host().run_function(() => io.list_names("site/private") catch e { panic("{e}") })
  for name in names.filter(name => name.contains(".budget.")) { delete("site/private/{name}") }
}

// The program follows no link, so whatever is below this path can't be examined.
pub fn put_link(path: Path) {
  main_host()
    .run_function(() => file_details.make_symlink("nowhere", path) catch e { panic("{e}") })
}

// Moves the title's folder out of the site, and leaves a link by which readers still reach it.
pub fn link_title(title: Str) {
  move("site/public/{title}", "./www-{title}")
  main_host().run_function(() => {
    (link, target) = ("site/public/{title}", "../../www-{title}")
    file_details.make_symlink_below(io.Folder.open_to_edit("."), link, target) catch e {
      panic("{e}")
    }
  })
}

pub fn set_mode(path: Path, mode: Int) {
  main_host().run_function(() => file_details.chmod(path, mode) catch e { panic("{e}") })
}

// Leaves a folder that the program can't remove, as a web server's cache might be.
pub fn put_unremovable(path: Path) {
  main_host().run_function(() => io.make_folders("{path}/kept") catch e { panic("{e}") })
  set_mode(path, 0o555)
}

pub const no_picture = "budget budget/index.html budget/table.csv"
pub const early_picture = "budget budget/early.jpg budget/index.html budget/table.csv"
pub const late_picture = "budget budget/index.html budget/late.jpg budget/table.csv"
