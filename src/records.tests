import io
import tasks
import server/scenarios { main_host, wait }
import ./newsroom {
  embargo, put_record, record_path, saved_record, set_clock, shown_in, submit_plan, succeed,
  with_site,
}

with scenarios

test "a command that waits for a story's lock sees a withdrawal that was saved meanwhile" {
  with_site(() => {
    submit_plan()
    submitted = saved_record()
    _ = succeed("withdraw budget")
    withdrawn = saved_record()
    put_record(submitted)
    set_clock("10:00")

    command = each("catch-up", "submit draft", "withdraw budget --title post")
    _ = tasks.all(
      () => main_host().run_function(() => {
        _lock = io.lock("site/private/stories/budget/") catch e { panic("{e}") }
        _ = tasks.sleep(3s)
        io.save(record_path(), withdrawn) catch e { panic("{e}") }
      }),
      () => {
        wait(1s)
        embargo(command)
      },
    )
    expect shown_in("herald") == "" and succeed("status").contains("herald/budget: withdrawn")
  })
}
