// Damaged records, full disks and stuck commands, none of which may stop a withdrawal.
import io
import server/scenarios { main_host, power_loss, set_disk_fault, wait, write_file }
import ./newsroom {
  catch_up_at, contents, damage_record, delete, early_picture, embargo, move, pause_at_each_point,
  put_link, put_record, refusal, saved_record, set_clock, set_mode, shown_in, submit_plan, succeed,
  while_locked, with_globe_dropped, with_site, write_draft,
}
import ./samples { budget_plan, plain_plan }
import ./troubles { Title, withdraw_in_time }

with scenarios

table Scope  | titles: List<Title> | line: Str                            | left_in_post: Str {
  everywhere | []                  | "budget: withdrawn from every title" | ""
  herald     | [:herald]           | "budget: withdrawn from herald"      | early_picture
}

fn expect_to_withdraw(scope: Scope) {
  outcome = withdraw_in_time(scope.titles)
  expect outcome.exit_code == 0 and outcome.stdout.starts_with("{scope.line}\n")
  expect shown_in("herald") == ""
}

fn expect_to_last(scope: Scope) {
  power_loss()
  expect shown_in("herald") == ""
  _ = catch_up_at("12:00")
  expect shown_in("herald") == "" and shown_in("post") == scope.left_in_post
  expect succeed("status").contains("herald/budget: withdrawn at 2027-03-01T11:01")
}

test "a story is withdrawn though its record is damaged" {
  with_globe_dropped(() => {
    scope = each(Scope.all)
    saved = saved_record()
    damage_record()
    expect_to_withdraw(scope)
    expect shown_in("post") == scope.left_in_post
    put_record(saved)
    expect_to_last(scope)
  })
}

test "a story that isn't out yet is withdrawn for good, though its record is damaged" {
  with_site(() => {
    write_draft("trial", plain_plan("trial", ["herald"]))
    expect succeed("submit trial") == "trial: submitted revision 1\n"
    put_record("\{", "trial")
    outcome = embargo("withdraw trial")
    expect outcome.exit_code == 0 and outcome.stdout == "trial: withdrawn from every title\n"
    expect refusal("submit trial").contains("withdrawn")
  })
}

test "a story is withdrawn though the disk is full" {
  with_globe_dropped(() => {
    scope = each(Scope.all)
    set_disk_fault(:full)
    expect_to_withdraw(scope)
    set_disk_fault(:ok)
    expect_to_last(scope)
  })
}

test "a story is withdrawn though its lock is stuck" {
  with_globe_dropped(() => {
    scope = each(Scope.all)
    while_locked(["budget"], () => expect_to_withdraw(scope))
    expect_to_last(scope)
  })
}

test "a story is withdrawn though its lock can't be made" {
  with_globe_dropped(() => {
    scope = each(Scope.all)
    move("site/private/stories/budget", "site/aside")
    if each(true, false) {
      put_link("site/private/stories/budget")
    } else {
      write_file("site/private/stories/budget", "")
    }

    expect_to_withdraw(scope)
    delete("site/private/stories/budget")
    move("site/aside", "site/private/stories/budget")
    expect_to_last(scope)
  })
}

test "with a damaged record, any title of the site is accepted, and no other" {
  with_globe_dropped(() => {
    _ = succeed("init sun")
    saved = saved_record()
    damage_record()
    expect refusal("withdraw budget --title psot").contains("the site has no title psot")
    expect embargo("withdraw budget --title sun").exit_code == 0
    put_record(saved)
    expect succeed("status").ends_with("sun/budget: withdrawn at 2027-03-01T11:01:00Z\n")
    submit_plan(budget_plan.replace("post", "sun"))
    _ = catch_up_at("12:00")
    expect shown_in("sun") == "" and shown_in("herald") == early_picture
  })
}

test "if nothing can be stored, the story comes down and withdraw says that it isn't saved" {
  with_globe_dropped(() => {
    set_mode("site/private/records", 0o500)
    set_mode("site/private", 0o500)
    outcome = embargo("withdraw budget")
    expect outcome.exit_code == 1 and outcome.stderr.contains("the withdrawal isn't saved, so")
    expect not outcome.stdout.contains("withdrawn from")
    expect shown_in("herald") == "" and shown_in("post") == ""
  })
}

// Each of these would put the story up in the Herald at 14:00.
table Work    | command: Str   | is_out: Bool | most_operations: Int {
  publication | "catch-up"     | false        | 160
  new_picture | "catch-up"     | true         | 300
  correction  | "submit draft" | true         | 320
}

test "wherever a command is stuck, a withdrawal succeeds, and holds when the command goes on" {
  set_time_limit(120s)
  with_site(() => {
    (work, scope) = (each(Work.all), each(Scope.all))
    submit_plan()
    if work.is_out { _ = catch_up_at("13:30") }
    set_clock("14:00")
    (stuck, seen) = pause_at_each_point(work.command, work.most_operations, () => {
      expect_to_withdraw(scope)
      wait(1s)
      last_change_in("herald")
    })

    expect stuck.exit_code == 0 or stuck.stderr.ends_with("has been withdrawn for good\n")
    if seen is some(time) {
      expect shown_in("herald") == "" and last_change_in("herald") == time
    }
  })
}

test "a withdrawal from one title doesn't spoil a stuck correction in another" {
  set_time_limit(120s)
  with_globe_dropped(() => {
    write_file("draft/index.html", "second")
    (stuck, seen) = pause_at_each_point("submit draft", 400, () => {
      expect_to_withdraw(:herald)
      shown_in("post")
    })

    expect stuck.stderr == "" and stuck.exit_code == 0
    expect (seen else early_picture) == early_picture and shown_in("post") == early_picture
    expect contents("site/public/post/budget/index.html") == "second"
  })
}

// This shows even a story that was there for an instant.
fn last_change_in(title: Str) -> Text {
  main_host().run_function(() => {
    found = io.stat("site/public/{title}") catch e { panic("{e}") }
    "{found?.modified else panic("there's no such title")}"
  })
}
