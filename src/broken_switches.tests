// Kills, power cuts, failing disks and other commands in the middle of a switch.
import tasks
import server/scenarios { power_loss, set_disk_fault, start_command, wait, write_file }
import ./newsroom {
  catch_up_at, catch_up_with_damaged_record, embargo, kill_at_each_point, pause_at_each_point,
  put_record, refusal, saved_record, schedule_plan, set_clock, shown_in, submit_plan, succeed,
  versions_at, versions_shown, with_update, write_update,
}
import ./samples { budget_plan, expiring, preview_plan, update_plan }

with scenarios

const most_operations = 330

// The preview is out, and the Herald's switch is due.
fn with_switch_due(current: Str = preview_plan, scene: fn()) {
  with_update(current, scene: () => {
    _ = catch_up_at("10:00")
    set_clock("12:30")
    scene()
  })
}

// Leaves what a catch-up does if it's killed between the Herald's switch and its save.
fn switch_unrecorded() {
  saved = saved_record()
  _ = succeed("catch-up")
  put_record(saved)
}

// Stops the catch-up before each of its file operations in turn, and looks at the site meanwhile.
fn meanwhile(look: concurrent fn() -> Bool) -> Bool? {
  (stuck, seen) = pause_at_each_point("catch-up", most_operations, look)

  // A swap fails if the folder comes down just before it, and is left to the next look.
  expect stuck.exit_code == 0
    or (shown_in("herald") == ""
      and stuck.stderr.ends_with(`herald/budget": no such file or folder` + "\n"))
  seen
}

test "readers see one whole version at every point of a switch" {
  set_time_limit(120s)
  with_switch_due(scene: () => {
    expect meanwhile(() => {
      (versions_shown(), shown_in("herald")) is (
        "first first -",
        "budget budget/index.html budget/table.csv",
      ) | ("full first -", "budget budget/index.html budget/speech.txt")
    }) != false
  })
}

test "wherever a switch is killed, the title never goes back, and the head start is kept" {
  set_time_limit(120s)
  with_switch_due(scene: () => {
    _ = kill_at_each_point("catch-up", most_operations)
    has_switched = versions_shown() == "full first -"
    expect succeed("status").contains("herald/budget: ") != has_switched
    match each(0..3) {
      0 => expect (embargo("cancel budget").exit_code == 1) == has_switched
      1 => submit_plan(preview_plan.replace("T09:30", "T12:45"))
      else => schedule_plan(update_plan.replace("T12:30", "T12:45"))
    }

    expect not (has_switched and versions_at("12:40").starts_with("first"))
    for time in ["13:00", "14:29"] { expect versions_at(time).ends_with(" first -") }
    if has_switched { expect versions_at("15:01") == "full full full" }
  })
}

// A date that jumps is left out, since no program can tell that from an embargo that has ended.
test "whatever fails in a switch, each title has a whole version, and the head start is kept" {
  with_switch_due(scene: () => {
    set_clock("13:30")
    outcome = simulate(except: [:clock_jump], () => embargo("catch-up"))
    power_loss()
    has_switched = versions_shown().starts_with("full")
    if not outcome.stdout.contains("as its record can't be read") {
      expect versions_shown() == if has_switched { "full first -" } else { "first first -" }
    }

    for time in ["14:00", if has_switched { "15:29" } else { "15:59" }] {
      expect versions_at(time) == "full first -"
    }

    expect versions_at("16:01") == "full full full"
  })
}

test "whatever fails in scheduling, the story stays up, and its update is whole or isn't there" {
  with_update(scene: () => {
    _ = catch_up_at("10:00")
    write_update(word: "better")
    outcome = simulate(except: [:clock_jump], () => embargo("schedule update"))
    power_loss()
    expect versions_shown() == "first first -"
    shown = versions_at("12:30")
    expect shown == "better first -" or (outcome.exit_code != 0 and shown == "full first -")
  })
}

test "a switch that wasn't saved is reported, and is no break in the current head start" {
  with_switch_due(budget_plan.replace("1h", "3h"), () => {
    switch_unrecorded()
    expect catch_up_at("12:40") == [
      "2027-03-01T12:40:00Z herald/budget update: found published, at most 10m0s after its embargo",
    ]
    expect versions_at("13:01") == "full first -" and versions_at("14:39") == "full first -"
  })
}

test "nor does the title go back if the clock does" {
  with_switch_due(scene: () => {
    switch_unrecorded()
    for time in ["12:00", "12:01"] { expect versions_at(time) == "- first -" }
  })
}

test "nor if the story comes down for a damaged record, and an older one is restored" {
  with_update(scene: () => {
    older = saved_record()
    for time in ["12:30", "14:31"] { _ = catch_up_at(time) }
    catch_up_with_damaged_record()
    put_record(older)
    expect refusal("cancel budget").contains("already shown")
    expect versions_at("14:32") == "full - -" and versions_at("16:33") == "full full full"
  })
}

test "a switch that can't be saved outlasts the current version's expiry" {
  with_switch_due(expiring(preview_plan, "09:30", "12:45"), () => {
    switch_unrecorded()
    set_disk_fault(:full)
    set_clock("13:00")
    _ = refusal("catch-up")
    expect versions_shown() == "full first -"
    expect refusal("cancel budget").contains("already shown")
  })
}

test "wherever a switch is stuck, the current version expires and the update doesn't" {
  set_time_limit(120s)
  with_switch_due(expiring(preview_plan, "09:30", "12:45"), () => {
    expect meanwhile(() => {
      has_switched = versions_shown() == "full first -"
      set_clock("12:45")
      _ = embargo("catch-up")
      if has_switched {
        versions_shown() == "full first -"
      } else {
        not versions_shown().starts_with("first")
      }
    }) != false

    expect versions_at("12:46") == "full first -"
  })
}

test "wherever a switch is stuck, a withdrawal succeeds, and holds when the switch goes on" {
  set_time_limit(120s)
  with_switch_due(scene: () => {
    seen = meanwhile(
      () => embargo("withdraw budget --title herald").exit_code == 0 and shown_in("herald") == ""
    )
    if seen is not none { expect seen == true and versions_shown() == "- first -" }
  })
}

test "a withdrawal from an added title holds, though the record is damaged or older" {
  with_update(scene: () => {
    older = saved_record()
    for time in ["12:30", "15:00"] { _ = catch_up_at(time) }
    put_record(each("", older))
    expect embargo("withdraw budget --title sun").exit_code == 0 and shown_in("sun") == ""
    put_record(older)

    // The head start begins again, since the record doesn't have its time.
    _ = catch_up_at("15:01")
    expect versions_at("17:02") == "full full -"
  })
}

test "a cancel, a correction and a switch at the same moment agree on what happened" {
  with_switch_due(scene: () => {
    for file in ["index.html", "table.csv"] { write_file("draft/{file}", "second {file}") }
    (canceled, _) = simulate(only: [], () => {
      _ = start_command("--site site run")
      tasks.all(() => embargo("cancel budget"), () => embargo("submit draft"))
    })

    wait(5s)
    expect versions_shown()
      == if canceled.exit_code == 0 { "second second -" } else { "full second -" }
  })
}
