import io
import tasks
import server/scenarios {
  HostProcess, becomes_true, consistently, main_host, power_loss, start_command, wait,
}
import ./newsroom {
  delete, early_picture, late_picture, no_picture, refusal, set_clock, shown_in, submit_plan,
  succeed, with_site,
}
import ./samples { budget_plan }

with scenarios

fn start_at(time_of_day: Str) -> HostProcess {
  set_clock(time_of_day)
  process = start_command("--site site run")
  wait(1s)
  process
}

// Expects the title to change between 2 s before the minute's end and 1 s after it.
fn expect_change_after(minute: Str, title: Str, before: Str, after: Str) {
  set_clock(minute)
  wait(58s)
  expect shown_in(title) == before
  wait(3s)
  expect shown_in(title) == after
}

test "a story that's submitted while the publisher runs follows its plan" {
  with_site(() => {
    process = start_at("09:00")
    submit_plan()
    expect_change_after("09:59", "herald", "", early_picture)
    expect_change_after("10:59", "post", "", early_picture)
    expect_change_after("12:59", "post", early_picture, no_picture)
    expect_change_after("13:59", "herald", no_picture, late_picture)
    expect_change_after("16:59", "herald", late_picture, "")
    process.signal(:term)
    expect process.wait_for_exit(1s) == 0 and process.stderr() == ""
  })
}

test "after a power cut across the embargo, the lead still gets its hour" {
  with_site(() => {
    submit_plan()
    _ = start_at("09:30")
    power_loss()
    _ = start_at("11:30")
    expect shown_in("herald") == early_picture
    expect_change_after("12:29", "post", "", early_picture)
  })
}

test "a lead that can't publish is retried, and the others wait for it" {
  with_site(() => {
    submit_plan()
    delete("site/public/herald")
    process = start_at("11:30")
    wait(10s)
    expect shown_in("post") == "" and process.stderr().lines().size == 1
    set_clock("11:45")
    _ = succeed("init herald")
    expect becomes_true(3s, () => shown_in("herald") == early_picture)
    set_clock("12:44")
    expect consistently(59s, () => shown_in("post") == "")
    expect becomes_true(5s, () => shown_in("post") == early_picture)
  })
}

test "a story comes down if the clock is set back to before its embargo" {
  with_site(() => {
    submit_plan()
    _ = start_at("10:05")
    expect shown_in("herald") == early_picture
    expect_change_after("09:59", "herald", "", early_picture)
  })
}

test "a story that a stuck command has locked doesn't hold up the others" {
  with_site(() => {
    submit_plan(budget_plan.replace("budget", "arts"))
    submit_plan()
    _ = tasks.all(
      () => main_host().run_function(() => {
        _lock = io.lock("site/private/stories/arts/") catch e { panic("{e}") }
        tasks.sleep(5s)
      }),
      () => {
        _ = start_at("10:00")
        expect shown_in("herald") == early_picture
      },
    )
    expect becomes_true(3s, () => shown_in("herald").contains("arts/index.html"))
  })
}

test "a second publisher refuses to start" {
  with_site(() => {
    _ = start_at("09:00")
    expect refusal("run").contains("another publisher is running")
  })
}
