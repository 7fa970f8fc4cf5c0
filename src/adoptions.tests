// An update becomes the current plan.
import server/scenarios { power_loss }
import ./newsroom {
  catch_up_at, kill_at_each_point, listing, refusal, schedule_plan, set_clock, shown_in, succeed,
  versions_at, versions_shown, with_update, write_update,
}
import ./samples { expiring, update_plan }

with scenarios

fn with_update_adopted(scene: fn()) {
  with_update(scene: () => {
    for time in ["09:45", "12:30", "15:00"] { _ = catch_up_at(time) }
    scene()
  })
}

test "once every title has switched, each keeps its first publication, and says when it was updated" {
  with_update_adopted(() => {
    expect succeed("status").lines() == [
      "herald/budget: released; at 2027-03-01T09:45:00Z published 15m0s after its embargo; "
        + "updated at 2027-03-01T12:30:00Z",
      "post/budget: released; at 2027-03-01T09:45:00Z published 0s after its embargo; "
        + "updated at 2027-03-01T15:00:00Z",
      "sun/budget: released; at 2027-03-01T15:00:00Z published 0s after its embargo",
    ]
    expect refusal("cancel budget").contains("no update")
    expect listing("site/private/stories/budget/revisions")
      .words()
      .all(path => path.starts_with("2"))
  })
}

test "a correction then reaches every title, and keeps those times" {
  with_update_adopted(() => {
    status = succeed("status")
    write_update(word: "better")
    expect succeed("submit update").starts_with("budget: submitted revision 3\n2027")
    expect versions_shown() == "better better better" and succeed("status") == status
  })
}

test "another update can then be scheduled, which has a head start of its own" {
  with_update_adopted(() => {
    schedule_plan(word: "next")
    expect versions_shown() == "full full full"
    for time in ["16:00", "17:59"] { expect versions_at(time) == "next full full" }
    expect versions_at("18:01") == "next next next"
    expect succeed("status")
      .contains("published 15m0s after its embargo; updated at 2027-03-01T16:00:00Z")
  })
}

test "its head start still counts from the switch, for a title that's added later" {
  with_update(scene: () => {
    for time in ["09:45", "13:00"] { _ = catch_up_at(time) }
    for title in ["post", "sun"] { _ = succeed("withdraw budget --title {title}") }
    expect not succeed("status").contains("update:")

    _ = succeed("init globe")
    write_update(update_plan.replace("post", "globe"))
    _ = succeed("submit update")
    expect catch_up_at("14:59").is_empty() and shown_in("globe") == ""
    expect catch_up_at("15:01").size == 1 and shown_in("globe") != ""
  })
}

test "an update that has expired everywhere is the current plan, with or without a publisher" {
  brief =
    expiring(expiring(expiring(update_plan, "12:30", "16:00"), "13:00", "16:00"), "15:00", "16:00")
  with_update(update: brief, scene: () => {
    _ = catch_up_at("09:45")
    set_clock("17:00")
    if each(false, true) {
      expect succeed("catch-up").count("update: not published: expired") == 3
    }

    expect refusal("cancel budget").contains("no update")
    expect succeed("status").contains("sun/budget: expired at 2027-03-01T16:00:00Z\n")

    schedule_plan(update_plan.replace("T12:30", "T19:00"), "next")
    expect versions_at("18:00") == "- - -" and versions_at("19:00") == "next - -"
  })
}

test "wherever the last switch is killed, the update becomes the current plan" {
  set_time_limit(120s)
  with_update(scene: () => {
    for time in ["12:30", "14:31"] { _ = catch_up_at(time) }
    set_clock("15:00")
    _ = kill_at_each_point("catch-up", 350)
    if each(false, true) { power_loss() }
    expect versions_at("15:10") == "full full full"
    expect not succeed("status").contains("update:")
  })
}
