// Trouble in one place, which mustn't keep the rules from holding everywhere else.
import server/scenarios { becomes_true, main_host, start_command }
import ./newsroom {
  catch_up_at, delete, early_picture, embargo, kill_at_each_point, late_picture, no_picture,
  pause_at_each_point, put_link, put_unremovable, refusal, set_clock, set_mode, shown_in,
  submit_plan, while_locked, with_globe_dropped, with_site,
}
import ./samples { budget_plan }

with scenarios

fn deny(path: Str) { main_host().edit_disk(disk => disk.denied.push(path)) }

test "an expired picture comes down beside something that can't be removed" {
  with_globe_dropped(() => {
    put_unremovable("site/public/herald/budget/.cache")
    set_clock("13:00")
    expect refusal("catch-up").contains(".cache")
    expect not shown_in("herald").contains("early.jpg")
  })
}

test "a title that can't be examined doesn't keep a withdrawn story in the others" {
  with_globe_dropped(() => {
    deny("site/public/globe")
    expect refusal("withdraw budget").contains("globe")
    expect shown_in("herald") == "" and shown_in("post") == ""
  })
}

test "an expired story comes down even if the titles can't be listed" {
  with_globe_dropped(() => {
    set_mode("site/public", 0o311)
    set_clock("18:00")
    _ = refusal("catch-up")
    expect shown_in("herald") == "" and shown_in("post") == ""
  })
}

test "a picture and a story expire on time while a stuck command has their lock" {
  with_globe_dropped(() => while_locked(["budget"], () => {
    process = start_command("--site site run")
    set_clock("13:00")
    expect becomes_true(3s, () => shown_in("herald") == no_picture)
    set_clock("17:00")
    expect becomes_true(3s, () => shown_in("herald") == "")
    expect shown_in("post") == no_picture and process.stderr().lines().size == 1
  }))
}

test "an expired story comes down even if its lock can't be made" {
  with_globe_dropped(() => {
    delete("site/private/stories/budget")
    put_link("site/private/stories/budget")
    set_clock("18:00")
    _ = refusal("catch-up")
    expect shown_in("herald") == "" and shown_in("post") == ""
  })
}

test "many stuck commands delay the other stories no longer than one does" {
  with_site(() => {
    stuck = List.filled_by(8, number => "arts-{number}")
    for story in stuck { submit_plan(budget_plan.replace("budget", story)) }
    submit_plan()
    set_clock("10:00")
    while_locked(stuck, () => {
      _ = start_command("--site site run")
      expect becomes_true(1s, () => shown_in("herald") == early_picture)
    })

    expect becomes_true(5s, () => stuck.all(story => shown_in("herald").contains(story)))
  })
}

test "wherever a command is stuck, what has expired comes down and the rest stays" {
  set_time_limit(120s)
  with_globe_dropped(() => {
    command = each("submit draft", "withdraw budget --title post", "catch-up")
    (_, seen) = pause_at_each_point(command, 400, () => {
      ["12:00", "13:00", "17:00"].map(time => {
        set_clock(time)
        _ = embargo("catch-up")
        shown_in("herald")
      })
    })

    if seen is some(shown) { expect shown == [early_picture, no_picture, ""] }
  })
}

test "a publisher that can't watch for changes catches up before it gives up" {
  with_globe_dropped(() => {
    main_host().edit_disk(disk => { disk.max_watches = 0 })
    set_clock("18:00")
    expect refusal("run").contains("private/records")
    expect shown_in("herald") == "" and shown_in("post") == ""
  })
}

test "an old edition that can't be deleted doesn't block the story in every title" {
  with_globe_dropped(() => {
    put_unremovable("site/public/post/budget/.cache")
    expect embargo("submit draft").stderr.contains("access is denied")
    expect shown_in("herald") == early_picture and shown_in("post") == early_picture
    _ = catch_up_at("14:00")
    expect shown_in("herald") == late_picture and shown_in("post") == late_picture
  })
}

test "wherever its replacement is killed, an undeletable edition doesn't block the story" {
  set_time_limit(120s)
  with_globe_dropped(() => {
    put_unremovable("site/public/post/budget/.cache")
    set_clock("14:00")
    _ = kill_at_each_point(each("submit draft", "catch-up"), 500)
    _ = embargo("catch-up")  // It may still have the folder to complain of.
    expect shown_in("herald") == late_picture and shown_in("post") == late_picture
    expect catch_up_at("14:01").is_empty()
  })
}
