// A record that's restored from a backup only shows the files that came with it.
import server/scenarios { write_file }
import ./newsroom {
  damage_record, delete_record, embargo, listing, move, pause_at_each_point, put_record, refusal,
  revision_path, saved_record, set_clock, succeed, versions_shown, with_story_out, write_update,
}
import ./samples { expiring, preview_plan }

with scenarios

fn damage_and_delete_record() {
  damage_record()
  _ = refusal("catch-up")
  delete_record()
}

const due_plan: Text = preview_plan.replace("table.csv", "speech.txt")
const secret_plan: Text = due_plan.replace("2027", "2090")

fn hand_in(command: Str, plan: Str, word: Str) {
  write_update(plan, word)
  _ = succeed("{command} update")
}

fn expect_down_until_submitted() {
  outcome = embargo("catch-up")
  expect versions_shown() == "- - -"
  expect outcome.exit_code == 1 and outcome.stderr.starts_with("embargo: budget: ")
  hand_in("submit", due_plan, "D")
  _ = succeed("catch-up")
  expect versions_shown() == "D D -"
}

test "a record doesn't publish an update that was scheduled while an older one was in its place" {
  with_story_out(preview_plan, ["sun"], () => {
    monday = saved_record()
    hand_in("submit", due_plan, "B")
    tuesday = saved_record()
    put_record(monday)
    _ = refusal("catch-up")
    hand_in("schedule", secret_plan, "C")
    put_record(tuesday)
    expect_down_until_submitted()
  })
}

test "nor a story that was submitted while it was deleted" {
  with_story_out(preview_plan, ["sun"], () => {
    backup = saved_record()
    damage_and_delete_record()
    hand_in("submit", secret_plan, "C")
    put_record(backup)
    expect_down_until_submitted()
  })
}

test "files that are gone are reported before their embargo, and until the story is over" {
  with_story_out(preview_plan, ["sun"], () => {
    plan = expiring(expiring(due_plan, "09:30", "12:00"), "09:45", "13:00")
    hand_in("submit", plan.replace("T09", "T11"), "B")
    backup = saved_record()
    hand_in("submit", secret_plan, "C")
    put_record(backup)
    expect refusal("catch-up") == "embargo: budget: its files are gone, so submit it again\n"
    if each(true, false) { set_clock("13:00") } else { _ = succeed("withdraw budget") }
    _ = succeed("catch-up")
  })
}

test "an update whose files are gone is reported, and the current version stays up" {
  with_story_out(preview_plan, ["sun"], () => {
    hand_in("schedule", secret_plan, "B")
    backup = saved_record()
    hand_in("schedule", secret_plan, "C")
    put_record(backup)
    expect refusal("catch-up").starts_with("embargo: budget: its update's files are gone")
    _ = succeed(each("schedule update", "cancel budget"))
    expect succeed("catch-up") == "" and versions_shown() == "first first -"
  })
}

// Leaves the story as an earlier release would have, with its files under the revision's number.
fn store_by_number() {
  move(revision_path(1), "site/private/stories/budget/revisions/1")
  saved = saved_record()
  put_record(saved.lines().filter(line => not line.contains("stored_in")).join("\n"))
}

test "an earlier release's story stays up, and its backup publishes nothing that came later" {
  with_story_out(preview_plan, ["sun"], () => {
    store_by_number()
    backup = saved_record()
    expect succeed("catch-up") == "" and versions_shown() == "first first -"
    hand_in("schedule", secret_plan, "B")
    expect succeed("catch-up") == "" and versions_shown() == "first first -"
    damage_and_delete_record()
    hand_in("submit", secret_plan, "C")
    put_record(backup)
    expect_down_until_submitted()
  })
}

test "whenever a record is restored during a submission, no plan gets another's files" {
  set_time_limit(120s)
  with_story_out(preview_plan, ["sun"], () => {
    backup = saved_record()
    hand_in("submit", secret_plan, "C")
    write_update(due_plan, "D")
    _ = pause_at_each_point("submit update", 200, () => put_record(backup))
    _ = embargo("catch-up")
    expect versions_shown() is "D D -" | "- - -"
  })
}

type Delay = Int where 0 <= it <= 3

type Mishap = restore(backup: u8) | damage_and_delete | cancel | an_hour

// A version is handed in, with its embargo this many hours away, between two mishaps.
data Round { first: Mishap?, is_update: Bool, delay: Delay, second: Mishap? }

data History {
  hour: Int = 10,
  backups: List<Text> = [],
  embargoes: Map<Text, Int> = Map.of_pairs([("first", 9)]),  // each version's word, and its hour
}

fn History.back_up(edit self) {
  if listing("site/private/records") != "" { @backups.push_unique(saved_record()) }
}

// The plan has a picture that's never licensed, whose name shows which version it came with.
fn History.hand_in(edit self, is_update: Bool, delay: Delay) {
  word = "v{@embargoes.size}"
  @embargoes[word] = @hour + delay
  license = `{"from": "2020-01-01T00:00:00Z", "until": "2021-01-01T00:00:00Z"}`
  plan = due_plan.replace(`"titles"`, "\"pictures\": \{\"{word}.jpg\": {license}}, \"titles\"")
  time = "T{@hour + delay}:00"
  write_update(plan.replace("T09:30", time).replace("T09:45", time), word)
  write_file("update/{word}.jpg", word)
  _ = embargo(if is_update { "schedule update" } else { "submit update" })
}

fn History.suffer(edit self, mishap: Mishap?) {
  @back_up()
  match mishap {
    some(:restore(backup)) => put_record(@backups[Int(backup) % @backups.size])
    some(:damage_and_delete) => damage_and_delete_record()
    some(:cancel) => _ = embargo("cancel budget")
    some(:an_hour) => {
      @hour += 1
      set_clock("{@hour}:00")
    }
    none => {}
  }

  @check_catch_up()
}

fn History.check_catch_up(self) {
  _ = embargo("catch-up")  // It fails if the record's files are gone.
  shown = versions_shown()
  for word in shown.words() {
    if word == "-" { continue }
    expect @embargoes[word] <= @hour
    expect saved_record().contains(if word == "first" { "T09:30" } else { "{word}.jpg" })
  }
}

test "whatever happens to its record, a version is only public on its own plan's terms" (
  rounds: [Round; 5],
) {
  set_time_limit(120s)
  with_story_out(preview_plan, ["sun"], () => {
    var history = History {}
    for round in rounds {
      history.suffer(round.first)
      history.hand_in(round.is_update, round.delay)
      history.suffer(round.second)
    }
  })
}
