// Kills, power cuts and failing disks in the middle of a command.
import server/scenarios { power_loss, set_disk_fault, write_file }
import ./newsroom {
  catch_up_at, contents, early_picture, embargo, kill_at_each_point, no_picture, refusal, set_clock,
  shown_in, submit_plan, succeed, with_site, with_story_out,
}
import ./samples { budget_plan }

with scenarios

const most_operations = 110

test "a kill at any point shows no part of a story, and loses neither head start nor report" {
  with_site(() => {
    submit_plan()
    set_clock("11:00")
    killed = kill_at_each_point("catch-up", most_operations)
    expect shown_in("herald") == "" or shown_in("herald") == early_picture
    expect shown_in("post") == ""

    recovery = catch_up_at("11:30")
    expect shown_in("herald") == early_picture
    _ = catch_up_at("11:59")
    expect shown_in("post") == ""

    // The head start counts from the recovery, unless the first run had saved its time.
    _ = catch_up_at("12:29")
    if recovery.is_empty() {
      expect killed.stdout.contains("published 1h0m0s after") and shown_in("post") == early_picture
    } else {
      expect recovery[0].ends_with("1h30m0s after its embargo") and shown_in("post") == ""
    }

    _ = catch_up_at("12:31")
    expect shown_in("post") == early_picture
  })
}

// A date that jumps is left out, since no program can tell that from an embargo that has ended.
test "whatever fails in a late publication, the head start is kept and the story comes out" {
  with_site(() => {
    submit_plan()
    set_clock("11:00")
    _ = simulate(except: [:clock_jump], () => embargo("catch-up"))
    power_loss()
    was_published = shown_in("herald") != ""
    if was_published { expect shown_in("herald") == early_picture }

    for time in ["11:30", if was_published { "11:59" } else { "12:29" }] {
      _ = catch_up_at(time)
      expect shown_in("herald") == early_picture and shown_in("post") == ""
    }

    _ = catch_up_at("12:31")
    expect contents("site/public/post/budget/index.html") == "first index.html"
  })
}

test "whatever fails, a submission is published whole or not at all" {
  with_site(() => {
    outcome = simulate(() => embargo("submit draft"))
    power_loss()
    expect shown_in("herald") == ""
    _ = catch_up_at("10:00")
    if outcome.exit_code == 0 or shown_in("herald") != "" {
      expect shown_in("herald") == early_picture
      expect contents("site/public/herald/budget/table.csv") == "first table.csv"
    }
  })
}

test "whatever fails, a withdrawal that was confirmed is carried out" {
  with_story_out(scene: () => {
    outcome = simulate(() => embargo("withdraw budget"))
    power_loss()
    if outcome.exit_code == 0 { expect shown_in("herald") == "" }
    came_down = shown_in("herald") != early_picture
    has_begun = outcome.stdout.contains("withdrawn from")
      or (came_down and not outcome.stderr.contains("isn't saved"))
    _ = catch_up_at("12:00")
    if has_begun { expect shown_in("herald") == "" }
    expect shown_in("post") == if came_down { "" } else { shown_in("herald") }
  })
}

test "a picture comes down on a full disk" {
  with_story_out(scene: () => {
    set_disk_fault(:full)
    set_clock("13:00")
    expect embargo("catch-up").exit_code == 1  // The Post's publication can't be saved.
    expect shown_in("herald") == no_picture
  })
}

test "what has expired comes down though every sync fails" {
  with_story_out(scene: () => {
    set_disk_fault(:error)
    (time, left) = each(("13:00", no_picture), ("17:00", ""))
    set_clock(time)
    expect refusal("catch-up").contains("private/records")
    expect shown_in("herald") == left
  })
}

test "a killed withdrawal that catch-up has finished isn't undone by a power cut" {
  with_story_out(scene: () => {
    _ = kill_at_each_point("withdraw budget", 120)
    _ = catch_up_at("10:01")
    was_down = shown_in("herald") == ""
    power_loss()
    _ = catch_up_at("12:00")
    if was_down { expect shown_in("herald") == "" and shown_in("post") == "" }
  })
}

test "a killed withdrawal that was run again isn't undone by a power cut" {
  with_story_out(scene: () => {
    _ = kill_at_each_point("withdraw budget", 120)
    _ = succeed("withdraw budget")
    power_loss()
    expect shown_in("herald") == ""
  })
}

test "whatever finishes a killed change of terms, a power cut doesn't undo it" {
  set_time_limit(120s)
  with_story_out(scene: () => {
    write_file("draft/plan.json", budget_plan.replace("T10:00", "T12:00"))
    (command, length) = each(("withdraw budget --title herald", 120), ("submit draft", 260))
    _ = kill_at_each_point(command, length)
    finisher = each(command, "catch-up")
    _ = succeed(finisher)
    settled = shown_in("herald")
    power_loss()
    if finisher == command { expect shown_in("herald") == "" }
    _ = catch_up_at("10:10")
    expect shown_in("herald") == settled
  })
}
