// Scheduling, replacing and canceling an update, and correcting the current version meanwhile.
import server/scenarios { main_host, write_file }
import ./newsroom {
  catch_up_at, contents, embargo, expect_refused, listing, no_picture, revision_path, saved_record,
  schedule_plan, set_clock, shown_in, stored_files, submit_plan, succeed, versions_at,
  versions_shown, with_site, with_update, write_draft, write_update,
}
import ./samples { budget_plan, expiring, plan_of, preview_plan, update_plan }

with scenarios

fn expect_no_change(arguments: Str, reason: Str) {
  before = (listing("site"), saved_record())
  expect_refused(arguments, reason)
  expect (listing("site"), saved_record()) == before
}

test "updates are numbered along with submissions, and only the two versions are kept" {
  with_update(scene: () => {
    expect succeed("submit draft")
      == "budget: submitted revision 3\nbudget: its update is unchanged\n"
    expect succeed("schedule update") == "budget: scheduled revision 4\n"
    expect stored_files() == "3 3/index.html 3/table.csv 4 4/index.html 4/speech.txt"
    expect succeed("cancel budget") == "budget: canceled its update\n"
    expect stored_files() == "3 3/index.html 3/table.csv"
    expect succeed("submit draft") == "budget: submitted revision 5\n"
  })
}

test "scheduling and canceling leave a live story as it is" {
  with_update(scene: () => {
    _ = catch_up_at("10:00")
    expect succeed(each("schedule update", "cancel budget")).lines().size == 1
    expect catch_up_at("12:29").is_empty() and shown_in("sun") == ""
    expect shown_in("herald") == no_picture and shown_in("post") == no_picture
  })
}

test "the update has to name every title of the current plan" {
  with_update(scene: () => {
    _ = succeed("init globe")
    write_update(update_plan.replace("post", "globe"))
    expect_no_change("schedule update", "post")
    write_file("draft/plan.json", preview_plan.replace("post", "globe"))
    expect_no_change("submit draft", "globe")
    submit_plan(preview_plan.replace("post", "sun"))
  })
}

test "an update is checked like a submission, and needs a story" {
  with_update(scene: () => {
    write_file("site/public/globe/budget/index.html", "the Globe's own")
    (was, now, reason) = each(
      ("budget", "arts", "there's no story arts"),
      ("sun", "psot", "the site has no title psot"),
      ("sun", "globe", "already has something named budget"),
      ("speech.txt", "missing.txt", "missing.txt"),
      ("2h", "0s", "longer than 0s"),
    )
    write_update(update_plan.replace(was, now))
    expect_no_change("schedule update", reason)
  })
}

test "a withdrawn story gets no update" {
  with_update(scene: () => {
    _ = succeed("withdraw budget")
    expect_no_change("schedule update", "withdrawn for good")
  })
}

test "there's nothing to cancel without an update" {
  with_update(scene: () => {
    _ = succeed("cancel budget")
    expect_no_change("cancel budget", "no update")
    expect_no_change("cancel arts", "there's no story arts")
  })
}

test "wherever the disk fills up, an update that isn't saved takes no space and replaces nothing" {
  with_update(scene: () => {
    write_update(word: "other")
    room = each(0..80) * 25
    main_host().edit_disk(disk => { disk.free_bytes = room })
    if embargo("schedule update").exit_code != 0 {
      expect room < 1975 and main_host().edit_disk(disk => disk.free_bytes) == room
      expect contents("{revision_path(2)}/index.html") == "full index.html"
    }
  })
}

// The Herald has switched at 12:30, and the Post has the preview.
fn with_lead_switched(scene: fn()) {
  with_update(scene: () => {
    expect versions_at("12:30") == "full first -"
    for file in ["index.html", "table.csv"] { write_file("draft/{file}", "second {file}") }
    scene()
  })
}

test "an update that a title has shown can't be canceled, even once that title has lost it" {
  with_lead_switched(() => {
    if each(false, true) { schedule_plan(update_plan.replace("T12:30", "T16:00")) }
    expect_no_change("cancel budget", "already shown")
  })
}

test "a correction only reaches the titles that haven't switched" {
  with_lead_switched(() => {
    submit_plan(preview_plan)
    expect versions_shown() == "full second -"
    submit_plan(preview_plan.replace("T09", "T16"))
    expect versions_shown() == "full - -"
    expect versions_at("15:59") == "full - full"
  })
}

test "a correction doesn't begin a switched lead's head start again" {
  with_update(budget_plan, scene: () => {
    expect versions_at("12:30") == "full - -"
    submit_plan(budget_plan.replace("T10:00", "T16:00"))
    expect versions_at("13:31") == "full first -"
  })
}

test "only the publisher makes a switch, even one that's overdue" {
  with_update(scene: () => {
    _ = catch_up_at("10:00")
    set_clock("13:00")
    _ = succeed(each("submit draft", "schedule update"))
    expect versions_shown() == "first first -"
    _ = succeed("cancel budget")
  })
}

test "a title that has switched gets a replacement at once, and keeps its head start" {
  with_lead_switched(() => {
    set_clock("13:30")
    schedule_plan(word: "better")
    expect versions_shown() == "better first -"
    expect versions_at("14:31") == "better better -"
  })
}

test "a replacement that isn't allowed takes a switched title down, and it never goes back" {
  with_lead_switched(() => {
    schedule_plan(update_plan.replace("T12:30", "T16:00"), "later")
    expect versions_shown() == "- first -" and versions_at("15:59") == "- first -"
    submit_plan(preview_plan)
    schedule_plan(word: "better")
    expect versions_shown() == "better second -"
    expect versions_at("17:58") == "better second -"
      and versions_at("18:00") == "better better better"
  })
}

test "a replacement may drop a title that it added, which then loses the story" {
  with_update(update: update_plan.replace(`"herald", "length"`, `"sun", "length"`), scene: () => {
    expect versions_at("15:00") == "first first full"
    _ = succeed("init globe")
    schedule_plan(update_plan.replace("sun", "globe"))
    expect versions_shown() == "first first -"
    expect_no_change("cancel budget", "already shown")
  })
}

test "a replacement that leaves each lead waiting for the other is reported" {
  with_update(budget_plan, scene: () => {
    expect versions_at("12:30") == "full - -"
    schedule_plan(update_plan.replace(`"herald", "length"`, `"post", "length"`))
    expect catch_up_at("14:00").has(
      "2027-03-01T14:00:00Z post/budget update: not published: "
        + "needs a new plan, as herald can no longer use its head start"
    )
  })
}

test "renewing or canceling an expired update doesn't repeat a head start that has run out" {
  with_update(budget_plan, expiring(update_plan, "12:30", "12:45"), () => {
    expect versions_at("12:29") == "first - -"
    expect versions_at("13:30") == "- first -"
    submit_plan(budget_plan.replace("1h", "2h"))
    expect versions_at("14:30") == "- first -"
    write_update(update_plan.replace("T12:30", "T16:00"))
    _ = succeed(each("schedule update", "cancel budget"))
    expect versions_shown() == "- first -" and versions_at("14:31") == "first first -"
  })
}

test "status has a line for each title of the update, after the current plan's" {
  with_site(() => {
    preview = "'titles': \{'herald': \{'embargo': '2098-03-01T06:00:00Z'}, "
      + "'post': \{'embargo': '2098-03-01T07:00:00Z'}}"
    full = "'titles': \{'herald': \{'embargo': '2099-03-03T12:30:00Z'}, "
      + "'post': \{'embargo': '2099-03-03T14:00:00+01:00'}, "
      + "'sun': \{'embargo': '2099-03-03T15:00:00Z'}}, "
      + "'head_start': \{'title': 'herald', 'length': '2h'}"
    write_draft("preview", plan_of("budget", preview))
    write_draft("full", plan_of("budget", full))
    write_draft(
      "narrow",
      plan_of("budget", "'titles': \{'herald': \{'embargo': '2099-04-01T00:00:00Z'}}"),
    )

    expect succeed("init herald post sun") == "titles: herald, post, sun\n"
    expect succeed("submit preview") == "budget: submitted revision 1\n"
    expect succeed("schedule full") == "budget: scheduled revision 2\n"
    expect_no_change("schedule narrow", "post")
    write_file("preview/index.html", "What to expect on Wednesday\n")
    expect succeed("submit preview")
      == "budget: submitted revision 3\nbudget: its update is unchanged\n"
    expect succeed("status budget").lines() == [
      "herald/budget: embargoed until 2098-03-01T06:00:00Z",
      "post/budget: embargoed until 2098-03-01T07:00:00Z",
      "herald/budget update: embargoed until 2099-03-03T12:30:00Z",
      "post/budget update: embargoed until 2099-03-03T13:00:00Z",
      "sun/budget update: embargoed until 2099-03-03T15:00:00Z",
    ]
    expect succeed("cancel budget") == "budget: canceled its update\n"
    expect_no_change("cancel budget", "no update")
  })
}
