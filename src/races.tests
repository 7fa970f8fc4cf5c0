// Commands that run at the same moment.
import tasks
import server/scenarios { start_command, wait }
import ./newsroom {
  contents, early_picture, embargo, set_clock, shown_in, submit_plan, succeed, with_site,
  write_draft,
}
import ./samples { budget_plan }

with scenarios

test "a withdrawal holds against a publisher and a correction at the same moment" {
  with_site(() => {
    submit_plan()
    set_clock("10:00")
    simulate(only: [], () => {
      _ = start_command("--site site run")
      _ = tasks.all(
        () => embargo("submit draft"),
        () => embargo("catch-up"),
        () => {
          // The simulator may hold the lock's holder back for longer than a withdrawal waits.
          outcome = embargo("withdraw budget")
          expect outcome.exit_code == 0
          expect outcome.stderr.lines().all(line => line.ends_with(`stories/budget": it's busy`))
          expect shown_in("herald") == ""
        },
      )
    })

    wait(5s)
    expect shown_in("herald") == "" and succeed("status").contains("herald/budget: withdrawn")
  })
}

test "two submissions at once beside a publisher are never mixed" {
  with_site(() => {
    write_draft("other", budget_plan, ["index.html", "table.csv", "early.jpg", "late.jpg"], "other")
    set_clock("10:00")
    _ = start_command("--site site run")
    _ = simulate(
      only: [],
      () => tasks.all(() => succeed("submit draft"), () => succeed("submit other")),
    )
    wait(5s)
    expect shown_in("herald") == early_picture
    expect contents("site/public/herald/budget/index.html").starts_with("other")
      == contents("site/public/herald/budget/early.jpg").starts_with("other")
  })
}
