// Trouble in one place, which mustn't keep the rules from holding everywhere else.
import io
import server/scenarios {
  becomes_true, checkpoint, main_host, power_loss, set_disk_fault, start_command, wait, write_file,
}
import ./newsroom {
  catch_up_at, contents, damage_record, delete, early_picture, embargo, kill_at_each_point,
  late_picture, move, no_picture, pause_at_each_point, put_link, put_record, put_unremovable,
  refusal, saved_record, set_clock, set_mode, shown_in, submit_plan, succeed, while_locked,
  with_globe_dropped, with_site,
}
import ./samples { budget_plan }

with scenarios

fn deny(path: Str) { main_host().edit_disk(disk => disk.denied.push(path)) }

test "an expired picture comes down beside something that can't be removed" {
  with_globe_dropped(() => {
    put_unremovable("site/public/herald/budget/.cache")
    set_clock("13:00")
    expect refusal("catch-up").contains(".cache")
    expect not shown_in("herald").contains("early.jpg")
  })
}

test "a title that can't be examined doesn't keep a withdrawn story in the others" {
  with_globe_dropped(() => {
    deny("site/public/globe")
    expect refusal("withdraw budget").contains("globe")
    expect shown_in("herald") == "" and shown_in("post") == ""
  })
}

test "an expired story comes down even if the titles can't be listed" {
  with_globe_dropped(() => {
    set_mode("site/public", 0o311)
    set_clock("18:00")
    _ = refusal("catch-up")
    expect shown_in("herald") == "" and shown_in("post") == ""
  })
}

test "a picture and a story expire on time while a stuck command has their lock" {
  with_globe_dropped(() => while_locked(["budget"], () => {
    process = start_command("--site site run")
    set_clock("13:00")
    expect becomes_true(3s, () => shown_in("herald") == no_picture)
    set_clock("17:00")
    expect becomes_true(3s, () => shown_in("herald") == "")
    expect shown_in("post") == no_picture and process.stderr().lines().size == 1
  }))
}

test "an expired story comes down even if its lock can't be made" {
  with_globe_dropped(() => {
    delete("site/private/stories/budget")
    put_link("site/private/stories/budget")
    set_clock("18:00")
    _ = refusal("catch-up")
    expect shown_in("herald") == "" and shown_in("post") == ""
  })
}

test "many stuck commands delay the other stories no longer than one does" {
  with_site(() => {
    stuck = List.filled_by(8, number => "arts-{number}")
    for story in stuck { submit_plan(budget_plan.replace("budget", story)) }
    submit_plan()
    set_clock("10:00")
    while_locked(stuck, () => {
      _ = start_command("--site site run")
      expect becomes_true(1s, () => shown_in("herald") == early_picture)
    })

    expect becomes_true(5s, () => stuck.all(story => shown_in("herald").contains(story)))
  })
}

test "wherever a command is stuck, what has expired comes down and the rest stays" {
  set_time_limit(120s)
  with_globe_dropped(() => {
    command = each("submit draft", "withdraw budget --title post", "catch-up")
    (_, seen) = pause_at_each_point(command, 400, () => {
      ["12:00", "13:00", "17:00"].map(time => {
        set_clock(time)
        _ = embargo("catch-up")
        shown_in("herald")
      })
    })

    if seen is some(shown) { expect shown == [early_picture, no_picture, ""] }
  })
}

test "a publisher that can't watch for changes catches up before it gives up" {
  with_globe_dropped(() => {
    main_host().edit_disk(disk => { disk.max_watches = 0 })
    set_clock("18:00")
    expect refusal("run").contains("private/records")
    expect shown_in("herald") == "" and shown_in("post") == ""
  })
}

test "an old edition that can't be deleted doesn't block the story in every title" {
  with_globe_dropped(() => {
    put_unremovable("site/public/post/budget/.cache")
    expect embargo("submit draft").stderr.contains("access is denied")
    expect shown_in("herald") == early_picture and shown_in("post") == early_picture
    _ = catch_up_at("14:00")
    expect shown_in("herald") == late_picture and shown_in("post") == late_picture
  })
}

test "wherever its replacement is killed, an undeletable edition doesn't block the story" {
  set_time_limit(120s)
  with_globe_dropped(() => {
    put_unremovable("site/public/post/budget/.cache")
    set_clock("14:00")
    _ = kill_at_each_point(each("submit draft", "catch-up"), 500)
    _ = embargo("catch-up")  // It may still have the folder to complain of.
    expect shown_in("herald") == late_picture and shown_in("post") == late_picture
    expect catch_up_at("14:01").is_empty()
  })
}

table Scope  | command: Str                     | line: Str                            | left_in_post: Str {
  everywhere | "withdraw budget"                | "budget: withdrawn from every title" | ""
  herald     | "withdraw budget --title herald" | "budget: withdrawn from herald"      | early_picture
}

fn withdraw_in_time(scope: Scope) {
  began = checkpoint().since
  outcome = embargo(scope.command)
  expect checkpoint().since - began < 15_000
  expect outcome.exit_code == 0 and outcome.stdout.starts_with("{scope.line}\n")
  expect shown_in("herald") == ""
}

fn expect_to_last(scope: Scope) {
  power_loss()
  expect shown_in("herald") == ""
  _ = catch_up_at("12:00")
  expect shown_in("herald") == "" and shown_in("post") == scope.left_in_post
  expect succeed("status").contains("herald/budget: withdrawn at 2027-03-01T11:01")
}

test "a story is withdrawn though its record is damaged" {
  with_globe_dropped(() => {
    scope = each(Scope.all)
    saved = saved_record()
    damage_record()
    withdraw_in_time(scope)
    expect shown_in("post") == scope.left_in_post
    put_record(saved)
    expect_to_last(scope)
  })
}

test "a story is withdrawn though the disk is full" {
  with_globe_dropped(() => {
    scope = each(Scope.all)
    set_disk_fault(:full)
    withdraw_in_time(scope)
    set_disk_fault(:ok)
    expect_to_last(scope)
  })
}

test "a story is withdrawn though its lock is stuck" {
  with_globe_dropped(() => {
    scope = each(Scope.all)
    while_locked(["budget"], () => withdraw_in_time(scope))
    expect_to_last(scope)
  })
}

test "a story is withdrawn though its lock can't be made" {
  with_globe_dropped(() => {
    scope = each(Scope.all)
    move("site/private/stories/budget", "site/aside")
    if each(true, false) {
      put_link("site/private/stories/budget")
    } else {
      write_file("site/private/stories/budget", "")
    }

    withdraw_in_time(scope)
    delete("site/private/stories/budget")
    move("site/aside", "site/private/stories/budget")
    expect_to_last(scope)
  })
}

test "with a damaged record, any title of the site is accepted, and no other" {
  with_globe_dropped(() => {
    _ = succeed("init sun")
    saved = saved_record()
    damage_record()
    expect refusal("withdraw budget --title psot").contains("the site has no title psot")
    expect embargo("withdraw budget --title sun").exit_code == 0
    put_record(saved)
    expect succeed("status").ends_with("sun/budget: withdrawn at 2027-03-01T11:01:00Z\n")
    submit_plan(budget_plan.replace("post", "sun"))
    _ = catch_up_at("12:00")
    expect shown_in("sun") == "" and shown_in("herald") == early_picture
  })
}

test "if nothing can be stored, the story comes down and withdraw says that it isn't saved" {
  with_globe_dropped(() => {
    set_mode("site/private/records", 0o500)
    set_mode("site/private", 0o500)
    outcome = embargo("withdraw budget")
    expect outcome.exit_code == 1 and outcome.stderr.contains("the withdrawal isn't saved, so")
    expect not outcome.stdout.contains("withdrawn from")
    expect shown_in("herald") == "" and shown_in("post") == ""
  })
}

test "a story can be withdrawn from a dropped title that still has it" {
  with_globe_dropped(() => {
    expect refusal("withdraw budget --title globe").contains("has no title")
    write_file("site/public/globe/budget/index.html", "")
    _ = succeed("withdraw budget --title globe")
    expect shown_in("globe") == ""
  })
}

// Each of these would put the story up in the Herald at 14:00.
table Work    | command: Str   | is_out: Bool | most_operations: Int {
  publication | "catch-up"     | false        | 160
  new_picture | "catch-up"     | true         | 300
  correction  | "submit draft" | true         | 320
}

test "wherever a command is stuck, a withdrawal succeeds, and holds when the command goes on" {
  set_time_limit(120s)
  with_site(() => {
    (work, scope) = (each(Work.all), each(Scope.all))
    submit_plan()
    if work.is_out { _ = catch_up_at("13:30") }
    set_clock("14:00")
    (stuck, seen) = pause_at_each_point(work.command, work.most_operations, () => {
      withdraw_in_time(scope)
      wait(1s)
      last_change_in("herald")
    })

    expect stuck.exit_code == 0 or stuck.stderr.ends_with("has been withdrawn for good\n")
    if seen is some(time) {
      expect shown_in("herald") == "" and last_change_in("herald") == time
    }
  })
}

test "a withdrawal from one title doesn't spoil a stuck correction in another" {
  set_time_limit(120s)
  with_globe_dropped(() => {
    write_file("draft/index.html", "second")
    (stuck, seen) = pause_at_each_point("submit draft", 400, () => {
      withdraw_in_time(:herald)
      shown_in("post")
    })

    expect stuck.stderr == "" and stuck.exit_code == 0
    expect (seen else early_picture) == early_picture and shown_in("post") == early_picture
    expect contents("site/public/post/budget/index.html") == "second"
  })
}

// This shows even a story that was there for an instant.
fn last_change_in(title: Str) -> Text {
  main_host().run_function(() => {
    found = io.stat("site/public/{title}") catch e { panic("{e}") }
    "{found?.modified else panic("there's no such title")}"
  })
}
