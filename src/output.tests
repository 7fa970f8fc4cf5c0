// A simulated pipe never fills up, so test/readers.py has the readers that are slow or stuck.
import server/scenarios { HostProcess, becomes_true, start_command, write_file }
import ./newsroom { catch_up_at, early_picture, set_clock, shown_in, submit_plan, with_site }
import ./samples { budget_plan }

with scenarios

const complaint = "embargo: some reports couldn't be delivered\n"

fn start_unheard(command: Str) -> HostProcess {
  process = start_command("--site site {command}")
  process.close_output()
  process
}

fn expect_complaint(process: HostProcess) {
  expect process.wait_for_exit(5s) == 1 and process.stderr() == complaint
}

test "with its output closed, a command still takes a story down from every title" {
  with_site(() => {
    submit_plan()
    for time in ["10:00", "11:01"] { _ = catch_up_at(time) }
    write_file("draft/plan.json", budget_plan.replace("T10:", "T12:"))
    expect_complaint(start_unheard(each("withdraw budget", "submit draft")))
    expect shown_in("herald") == "" and shown_in("post") == ""
  })
}

test "with its output closed, catch-up takes down every expired story" {
  with_site(() => {
    for name in ["a", "b", "c", "d", "e"] { submit_plan(budget_plan.replace("budget", name)) }
    for time in ["10:00", "11:01"] { _ = catch_up_at(time) }
    set_clock("18:00")
    expect_complaint(start_unheard("catch-up"))
    expect shown_in("herald") == "" and shown_in("post") == ""
  })
}

test "with its output closed, the publisher carries on, and says so once" {
  with_site(() => {
    submit_plan()
    process = start_unheard("run")
    set_clock("10:00")
    expect becomes_true(3s, () => shown_in("herald") == early_picture)
    set_clock("17:00")
    expect becomes_true(3s, () => shown_in("herald") == "" and shown_in("post") != "")
    expect process.stderr() == complaint
    process.signal(:term)
    expect_complaint(process)
  })
}

test "a delay that couldn't be reported is kept for the next catch-up, even past a new plan" {
  with_site(() => {
    submit_plan()
    (time, expected) = each(
      ("10:20", "2027-03-01T10:20:00Z herald/budget: published 20m0s after its embargo"),
      (
        "17:30",
        "2027-03-01T17:30:00Z herald/budget: not published: expired at 2027-03-01T17:00:00Z",
      ),
    )
    set_clock(time)
    expect_complaint(start_unheard("catch-up"))
    submit_plan(budget_plan.replace("03-01T1", "03-02T1"))
    expect catch_up_at("20:00") == [expected] and catch_up_at("20:01").is_empty()
  })
}
