// Submitting a story again.
import server/scenarios { power_loss, write_file }
import ./newsroom {
  catch_up_at, contents, early_picture, embargo, no_picture, pause_at_each_point, refusal, set_mode,
  shown_in, stored_files, submit_plan, succeed, with_story_out,
}
import ./samples { budget_plan }

with scenarios

// Publishes the story in the Herald, and then rewrites its draft.
fn with_correction(scene: fn()) {
  with_story_out(scene: () => {
    for file in ["index.html", "table.csv"] { write_file("draft/{file}", "second {file}") }
    scene()
  })
}

fn herald_shows(version: Str) -> Bool {
  contents("site/public/herald/budget/index.html") == "{version} index.html"
    and contents("site/public/herald/budget/table.csv") == "{version} table.csv"
}

test "a correction replaces what's public, and doesn't restart the head start" {
  with_correction(() => {
    expect succeed("submit draft").starts_with("budget: submitted revision 2\n")
    expect herald_shows("second") and shown_in("post") == ""
    expect not stored_files().contains("1/late.jpg")
    _ = catch_up_at("11:01")
    expect contents("site/public/post/budget/index.html") == "second index.html"
  })
}

test "readers see one whole version at every point of a correction" {
  with_correction(() => {
    (_, seen) = pause_at_each_point("submit draft", 300, () => {
      shown_in("herald") == early_picture and (herald_shows("first") or herald_shows("second"))
    })

    expect seen != false
  })
}

test "whatever fails in a correction, catch-up leaves one whole version" {
  with_correction(() => {
    outcome = simulate(() => embargo("submit draft"))
    power_loss()
    _ = catch_up_at("10:30")
    expect shown_in("herald") == early_picture
    expect herald_shows("second") or (outcome.exit_code != 0 and herald_shows("first"))
  })
}

test "a correction that's saved keeps its files, though its swap into a title fails" {
  with_correction(() => {
    set_mode("site/public/herald", 0o555)
    outcome = embargo("submit draft")
    expect outcome.exit_code == 1 and outcome.stdout.starts_with("budget: submitted revision 2\n")
    set_mode("site/public/herald", 0o755)
    _ = catch_up_at("10:30")
    expect shown_in("herald") == early_picture and herald_shows("second")
  })
}

test "a lead that's embargoed again comes down, and later gets its full head start" {
  with_correction(() => {
    submit_plan(budget_plan.replace("T10:00", "T12:00"))
    expect shown_in("herald") == "" and catch_up_at("11:30").is_empty()
    for time in ["12:00", "12:59"] { _ = catch_up_at(time) }
    expect shown_in("herald") == early_picture and shown_in("post") == ""
  })
}

test "a license can be cut short or renewed" {
  with_correction(() => {
    submit_plan(budget_plan.replace("T13:00", "T09:00"))
    expect shown_in("herald") == no_picture
    submit_plan()
    expect shown_in("herald") == early_picture
  })
}

test "a title that's dropped from the plan loses the story" {
  with_correction(() => {
    _ = succeed("init sun")
    submit_plan(budget_plan.replace("herald", "sun"))
    expect shown_in("herald") == ""
  })
}

test "submitting again doesn't undo a withdrawal" {
  with_correction(() => {
    _ = succeed("withdraw budget --title herald")
    submit_plan()
    _ = catch_up_at("10:30")
    expect shown_in("herald") == ""
    _ = succeed("withdraw budget")
    expect refusal("submit draft").contains("has been withdrawn for good")
  })
}
