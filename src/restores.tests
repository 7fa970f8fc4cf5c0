// A record that's restored from a backup only shows the files that came with it.
import server/scenarios { write_file }
import ./newsroom {
  contents, delete, embargo, refusal, set_clock, succeed, versions_shown, with_site, write_update,
}
import ./samples { preview_plan }

with scenarios

const record = "site/private/records/budget.json"

fn saved_record() -> Text { contents("site/private/records/budget.json") }
fn delete_record() { delete("site/private/records/budget.json") }

const due_plan: Text = preview_plan.replace("table.csv", "speech.txt")
const secret_plan: Text = due_plan.replace("2027", "2090")

fn hand_in(command: Str, plan: Str, word: Str) {
  write_update(plan, word)
  _ = succeed("{command} update")
}

// Version A is in the Herald and the Post.
fn with_story_out(scene: fn()) {
  with_site(() => {
    _ = succeed("init sun")
    set_clock("10:00")
    hand_in("submit", due_plan, "A")
    _ = succeed("catch-up")
    scene()
  })
}

fn expect_down_until_submitted() {
  outcome = embargo("catch-up")
  expect versions_shown() == "- - -"
  expect outcome.exit_code == 1 and outcome.stderr.starts_with("embargo: budget: ")
  hand_in("submit", due_plan, "D")
  _ = succeed("catch-up")
  expect versions_shown() == "D D -"
}

test "a record doesn't publish an update that was scheduled while an older one was in its place" {
  with_story_out(() => {
    monday = saved_record()
    hand_in("submit", due_plan, "B")
    tuesday = saved_record()
    write_file(record, monday)
    _ = refusal("catch-up")
    hand_in("schedule", secret_plan, "C")
    write_file(record, tuesday)
    expect_down_until_submitted()
  })
}

test "nor a story that was submitted while it was deleted" {
  with_story_out(() => {
    backup = saved_record()
    write_file(record, "")
    _ = refusal("catch-up")
    delete_record()
    hand_in("submit", secret_plan, "C")
    write_file(record, backup)
    expect_down_until_submitted()
  })
}
