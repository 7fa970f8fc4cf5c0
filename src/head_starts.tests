// A lead that comes down during its head start.
import server/scenarios { becomes_true, consistently, start_command }
import ./newsroom {
  catch_up_at, catch_up_with_damaged_record, delete, early_picture, kill_at_each_point, put_link,
  refusal, revision_path, saved_record, set_clock, shown_in, submit_plan, succeed, with_story_out,
}
import ./samples { budget_plan }

with scenarios

const most_operations = 200

fn led_by(title: Str, length: Str = "1h") -> Text {
  budget_plan.replace(`"herald", "length": "1h"`, "\"{title}\", \"length\": \"{length}\"")
}

fn damage_record_at(time_of_day: Str) {
  set_clock(time_of_day)
  catch_up_with_damaged_record()
  expect shown_in("herald") == ""
}

// Catches up at each time. The Herald has the story at all of them, and the Post only at the last.
fn expect_post_to_wait(times: [Str]) {
  for at, time in times {
    _ = catch_up_at(time)
    expect shown_in("herald").contains("budget/index.html")
    expect shown_in("post") == if at == times.size - 1 { shown_in("herald") } else { "" }
  }
}

test "a lead that came down for a damaged record gets its head start again" {
  with_story_out(scene: () => {
    damage_record_at("10:01")
    set_clock("11:30")
    expect succeed("status").starts_with("post/budget: waiting for herald to publish\n")
    expect_post_to_wait(["11:30", "12:29", "12:31"])

    status = succeed("status")
    expect status.contains("published 2h1m0s after its embargo, 2h0m0s of that for the head start")
    expect status.contains("at 2027-03-01T10:00:00Z published 0s after its embargo")
  })
}

test "a lead that came down for another title's head start gets its own again" {
  with_story_out(scene: () => {
    submit_plan(led_by("post"))
    expect shown_in("herald") == ""
    if each(false, true) {
      expect catch_up_at("11:20").size == 1 and shown_in("post") != ""
    }

    set_clock("11:30")
    submit_plan()
    expect shown_in("post") == ""
    expect_post_to_wait(["11:30", "12:29", "12:31"])
  })
}

test "time that a title spent down doesn't count toward a head start that it's given later" {
  with_story_out(scene: () => {
    submit_plan(led_by("post"))
    for time in ["10:30", "11:40"] { _ = catch_up_at(time) }
    submit_plan()
    expect_post_to_wait(["11:41", "12:39", "12:41"])
  })
}

test "a lead that came down because the clock was set back gets its head start again" {
  with_story_out(scene: () => {
    _ = catch_up_at("09:50")
    expect shown_in("herald") == ""
    expect_post_to_wait(["11:30", "12:29", "12:31"])
  })
}

test "a lead that lost one of its own files gets its head start again" {
  with_story_out(scene: () => {
    delete("site/public/herald/budget/table.csv")
    set_clock("11:30")
    if each(false, true) { submit_plan() }  // A correction mends the folder too.
    expect_post_to_wait(["11:30", "12:29", "12:31"])
  })
}

test "the others wait for as long as the lead can't be put back" {
  with_story_out(scene: () => {
    delete("site/public/herald")
    set_clock("11:30")
    _ = start_command("--site site run")
    expect consistently(10s, () => shown_in("post") == "")
    _ = succeed("init herald")
    expect becomes_true(3s, () => shown_in("herald") == early_picture)
    set_clock("12:29")
    expect consistently(60s, () => shown_in("post") == "")
    expect becomes_true(20s, () => shown_in("post") == early_picture)
  })
}

test "the others wait while the lead's folder can't be examined" {
  with_story_out(scene: () => {
    delete("site/public/herald")
    put_link("site/public/herald")
    set_clock("11:30")
    _ = refusal("catch-up")
    expect shown_in("post") == ""
  })
}

// Each save wakes the publisher, so one at every look would keep it busy for good.
test "a break that can't be mended is only saved once" {
  with_story_out(scene: () => {
    delete("{revision_path(1)}/table.csv")
    _ = refusal("catch-up")
    saved = saved_record()
    set_clock("11:30")
    _ = refusal("catch-up")
    expect saved_record() == saved and shown_in("post") == ""
  })
}

test "a kill at any point of the lead's return doesn't hide that it was down" {
  with_story_out(scene: () => {
    damage_record_at("10:01")
    set_clock("11:00")
    _ = kill_at_each_point("catch-up", most_operations)
    expect_post_to_wait(["11:10", "11:59", "12:11"])
  })
}

test "a head start that was had in full isn't given again" {
  // The Post's embargo may come after the head start, so that only the Herald shows it was over.
  with_story_out(budget_plan.replace("T10:30", each("T10:30", "T11:30")), () => {
    _ = catch_up_at("11:01")
    damage_record_at("11:02")
    _ = catch_up_at("11:30")
    expect shown_in("herald") == early_picture and shown_in("post") == early_picture
  })
}

test "a lead that had its head start during downtime can be renewed without holding the others" {
  with_story_out(scene: () => {
    _ = catch_up_at("17:30")
    submit_plan(budget_plan.replace("T17:00", "T19:00"))
    _ = catch_up_at("17:31")
    expect shown_in("post") != "" and shown_in("herald") == shown_in("post")
  })
}

test "if the lead can't return, its head start runs out by the clock" {
  with_story_out(scene: () => {
    if each(false, true) { damage_record_at("10:01") }
    _ = succeed("withdraw budget --title herald")
    expect catch_up_at("10:59").is_empty()
    _ = catch_up_at("11:01")
    expect shown_in("post") == early_picture
  })
}
