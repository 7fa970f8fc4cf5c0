// Stuck commands, kills and failing disks while a picture and its stand-in change places.
import tasks
import server/scenarios {
  becomes_true, power_loss, set_disk_fault, start_command, wait, write_file,
}
import ./newsroom {
  catch_up_at, delete, embargo, kill_at_each_point, pause_at_each_point, pictures_in, put_link,
  refusal, set_clock, shown_in, succeed, while_locked, with_stand_ins,
}
import ./samples { budget_plan, logo_plan, mutual_plan }

with scenarios

test "under a stuck lock, an expired picture comes down under any name, and a logo stays" {
  (plan, left, afterward) = each(
    (logo_plan, "-, first logo.jpg", "first logo.jpg, first logo.jpg"),
    (mutual_plan, "-, -", "-, -"),
  )
  with_stand_ins(plan, () => {
    while_locked(["budget"], () => {
      _ = start_command("--site site run")
      set_clock("13:00")
      wait(3s)
      expect pictures_in("herald") == left
    })

    expect becomes_true(3s, () => pictures_in("herald") == afterward)
  })
}

const most_operations = 350

// Stops the correction before each of its file operations in turn, and catches up meanwhile.
fn pictures_during_correction(plan: Str, time_of_day: Str) -> Text? {
  write_file("draft/plan.json", plan)
  (_, seen) = pause_at_each_point("submit draft", most_operations, () => {
    set_clock(time_of_day)
    _ = embargo("catch-up")
    pictures_in("herald")
  })

  seen
}

test "wherever a correction is stuck, the old version keeps its stand-in" {
  set_time_limit(120s)
  with_stand_ins(logo_plan, () => {
    seen = pictures_during_correction(logo_plan, "10:30") else return
    expect seen == "first early.jpg, first logo.jpg"
  })
}

test "but not past that one's license, even if the correction no longer has it stand in" {
  set_time_limit(120s)
  with_stand_ins(mutual_plan, () => {
    seen = pictures_during_correction(budget_plan, "14:00") else return
    expect not seen.contains("early.jpg")
  })
}

test "if the private copies can't be examined, whatever could be unlicensed comes down" {
  (plan, left) = each((logo_plan, "-, first logo.jpg"), (mutual_plan, "-, -"))
  with_stand_ins(plan, () => {
    folder: Path = if each(true, false) {
      "site/private/stories/budget"
    } else {
      "site/private/stories/budget/revisions"
    }

    delete(folder)
    put_link(folder)
    set_clock("14:00")
    _ = refusal("catch-up")
    expect pictures_in("herald") == left and shown_in("herald").contains("index.html")
  })
}

test "a picture with a stand-in comes down on a full or failing disk" {
  with_stand_ins(logo_plan, () => {
    set_disk_fault(each(:full, :error))
    set_clock("13:00")
    _ = refusal("catch-up")
    expect not pictures_in("herald").contains("early.jpg")
  })
}

test "wherever the change is killed, the story stays up, and catch-up finishes it" {
  set_time_limit(120s)
  with_stand_ins(logo_plan, () => {
    set_clock("14:00")
    _ = kill_at_each_point("catch-up", most_operations)
    expect shown_in("herald").contains("index.html")
    expect succeed("status").contains("herald/budget: released, OVERDUE")
      == (pictures_in("herald") != "first logo.jpg, first late.jpg")
    _ = catch_up_at("14:01")
    for title in ["herald", "post"] {
      expect pictures_in(title) == "first logo.jpg, first late.jpg"
    }
  })
}

test "whatever fails in the change, the next catch-up finishes it" {
  with_stand_ins(logo_plan, () => {
    set_clock("14:00")
    _ = simulate(() => embargo("catch-up"))
    power_loss()
    _ = catch_up_at("14:30")
    expect pictures_in("herald") == "first logo.jpg, first late.jpg"
  })
}

test "two publishers and a correction at the same moment leave the latest stand-in" {
  with_stand_ins(logo_plan, () => {
    write_file("draft/logo.jpg", "second logo.jpg")
    set_clock("14:00")
    _ = simulate(only: [], () => {
      _ = start_command("--site site run")
      tasks.all(() => embargo("catch-up"), () => succeed("submit draft"))
    })

    wait(5s)
    expect pictures_in("herald") == "second logo.jpg, first late.jpg"
  })
}
