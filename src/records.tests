import io
import tasks
import server/scenarios { main_host, wait, write_file }
import ./newsroom { contents, embargo, set_clock, shown_in, submit_plan, succeed, with_site }

with scenarios

test "a command that waits for a story's lock sees a withdrawal that was saved meanwhile" {
  with_site(() => {
    submit_plan()
    submitted = contents("site/private/records/budget.json")
    _ = succeed("withdraw budget")
    withdrawn = contents("site/private/records/budget.json")
    write_file("site/private/records/budget.json", submitted)
    set_clock("10:00")

    command = each("catch-up", "submit draft", "withdraw budget --title post")
    _ = tasks.all(
      () => main_host().run_function(() => {
        _lock = io.lock("site/private/stories/budget/") catch e { panic("{e}") }
        _ = tasks.sleep(3s)
        io.save("site/private/records/budget.json", withdrawn) catch e { panic("{e}") }
      }),
      () => {
        wait(1s)
        embargo(command)
      },
    )
    expect shown_in("herald") == "" and succeed("status").contains("herald/budget: withdrawn")
  })
}
