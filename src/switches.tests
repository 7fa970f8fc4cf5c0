// Titles switch to an update.
import server/scenarios { becomes_true, consistently, start_command, wait }
import ./newsroom {
  catch_up_at, delete, early_picture, no_picture, refusal, revision_path, set_clock, set_mode,
  shown_in, succeed, versions_at, versions_shown, with_update,
}
import ./samples { budget_plan, expiring, preview_plan, update_plan }

with scenarios

test "each title switches at its embargo, once a late lead has had its head start" {
  with_update(scene: () => {
    expect versions_at("12:29") == "first first -"
    expect catch_up_at("13:15")
      == ["2027-03-01T13:15:00Z herald/budget update: published 45m0s after its embargo"]
    expect shown_in("herald") == "budget budget/index.html budget/speech.txt"
    expect versions_at("15:14") == "full first -"
    expect catch_up_at("15:16") == [
      "2027-03-01T15:16:00Z post/budget update: published 2h16m0s after its embargo, "
        + "2h15m0s of that for the head start",
      "2027-03-01T15:16:00Z sun/budget update: published 16m0s after its embargo, "
        + "15m0s of that for the head start",
    ]
    expect versions_shown() == "full full full"
  })
}

test "a running publisher switches on time" {
  with_update(scene: () => {
    process = start_command("--site site run")
    for (minute, before, after) in [
      ("12:29", "first first -", "full first -"),
      ("14:29", "full first -", "full full -"),
      ("14:59", "full full -", "full full full"),
    ] {
      set_clock(minute)
      wait(2s)
      expect consistently(55s, () => versions_shown() == before)
      expect becomes_true(5s, () => versions_shown() == after)
    }

    expect process.stderr() == ""
  })
}

test "status marks an overdue switch, and leaves a switched title out of the current plan's lines" {
  with_update(scene: () => {
    _ = catch_up_at("12:30")
    set_clock("14:45")
    expect succeed("status").lines() == [
      "post/budget: released; at 2027-03-01T12:30:00Z published 2h45m0s after its embargo",
      "herald/budget update: released; at 2027-03-01T12:30:00Z published 0s after its embargo",
      "post/budget update: released, OVERDUE for publishing",
      "sun/budget update: embargoed until 2027-03-01T15:00:00Z",
    ]
  })
}

test "a lead goes straight to the update after downtime, which begins both head starts" {
  with_update(budget_plan, scene: () => {
    expect catch_up_at("14:00")
      == ["2027-03-01T14:00:00Z herald/budget update: published 1h30m0s after its embargo"]
    expect versions_at("14:59") == "full - -"
    expect versions_at("15:01") == "full first -"
    expect versions_at("16:01") == "full full full"
  })
}

test "switching is no break in the current head start, which an added title waits out too" {
  with_update(budget_plan.replace("1h", "6h"), scene: () => {
    for time in ["10:00", "12:30"] { _ = catch_up_at(time) }
    expect versions_at("15:59") == "full - -"
    expect catch_up_at("16:01")[0].ends_with("after its embargo, 3h0m0s of that for the head start")
    expect versions_shown() == "full full full"
  })
}

test "a switch doesn't hide a break in the current head start" {
  with_update(budget_plan.replace("1h", "3h"), scene: () => {
    _ = catch_up_at("10:00")
    delete("site/public/herald/budget/table.csv")
    for time in ["12:30", "15:29"] { expect versions_at(time) == "full - -" }
    expect versions_at("15:31") == "full full full"
  })
}

test "a lead whose current version expired doesn't hold the others back again by switching" {
  with_update(
    budget_plan.replace("T17:00", "T10:20").replace("1h", each("1h", "2h45m")),
    scene: () => {
      for time in ["10:00", "10:30", "12:29", "12:30"] { _ = catch_up_at(time) }
      expect versions_at("12:46") == "full first -"
    },
  )
}

test "a title follows the current licenses and expiry until it switches, and then the update's" {
  picture =
    `"pictures": {"late.jpg": {"from": "2027-03-01T13:30:00Z", "until": "2027-03-01T14:00:00Z"}}`
  with_update(
    budget_plan,
    update_plan.replace(`"titles"`, "{picture}, \"titles\"").replace("2h", "8h"),
    () => {
      for time in ["10:00", "12:30"] { _ = catch_up_at(time) }
      expect shown_in("post") == early_picture
      expect catch_up_at("13:30") == [
        "2027-03-01T13:30:00Z post/budget: took down early.jpg 30m0s after its license ended",
        "2027-03-01T13:30:00Z herald/budget update: put up late.jpg (0s into its license)",
      ]
      expect catch_up_at("14:00")[0]
        .ends_with("herald/budget update: took down late.jpg 0s after its license ended")
      expect versions_at("18:00") == "full - -"
      expect versions_at("20:31") == "full full full"
    },
  )
}

test "where the update has expired the story comes down, and one that was never shown is reported" {
  with_update(
    update: expiring(expiring(update_plan, "12:30", "14:00"), "13:00", "14:00"),
    scene: () => {
      _ = catch_up_at("12:30")
      expect catch_up_at("14:10") == [
        "2027-03-01T14:10:00Z herald/budget update: taken down 10m0s after it expired",
        "2027-03-01T14:10:00Z post/budget update: taken down 10m0s after it expired",
        "2027-03-01T14:10:00Z post/budget update: not published: expired at 2027-03-01T14:00:00Z",
      ]
      expect catch_up_at("14:11").is_empty() and versions_shown() == "- - -"
    },
  )
}

test "a current version that expired unpublished is reported, and doesn't stop the switch" {
  with_update(expiring(preview_plan, "09:30", "12:00"), scene: () => {
    expect catch_up_at("12:30")[..2] == [
      "2027-03-01T12:30:00Z herald/budget: not published: expired at 2027-03-01T12:00:00Z",
      "2027-03-01T12:30:00Z herald/budget update: published 0s after its embargo",
    ]
  })
}

test "a switch that fails leaves the current version under its own terms, and the others wait" {
  with_update(budget_plan, scene: () => {
    if each(true, false) { _ = catch_up_at("10:00") }
    delete("{revision_path(2)}/speech.txt")
    for (time, left) in [("12:30", early_picture), ("13:00", no_picture), ("17:00", "")] {
      set_clock(time)
      expect refusal("catch-up").contains("speech.txt")
      expect shown_in("herald") == left and not versions_shown().contains("full")
    }
  })
}

test "a head start counts from the switch that succeeds" {
  with_update(scene: () => {
    _ = catch_up_at("10:00")
    set_mode("site/public/herald", 0o555)
    set_clock("12:30")
    _ = refusal("catch-up")
    expect versions_shown() == "first first -"
    set_mode("site/public/herald", 0o755)
    for time in ["14:00", "15:59"] { expect versions_at(time) == "full first -" }
  })
}

test "a lead that comes down gets the update's head start again, while the others keep the story" {
  with_update(scene: () => {
    _ = catch_up_at("12:30")
    delete("site/public/herald/budget")
    for time in ["14:00", "15:59"] { expect versions_at(time) == "full first -" }
    expect versions_at("16:01") == "full full full"
  })
}

test "a withdrawal covers both versions, and may name a title that only the update has" {
  with_update(scene: () => {
    _ = catch_up_at("12:30")
    (option, left) = each(
      ("", "- - -"),
      ("--title herald", "- full full"),
      ("--title post", "full - full"),
      ("--title sun", "full full -"),
    )
    _ = succeed("withdraw budget {option}")
    expect versions_at("15:00") == left
  })
}

test "if the update's lead is withdrawn first, that's reported, and the others keep the story" {
  with_update(scene: () => {
    _ = catch_up_at("10:00")
    _ = succeed("withdraw budget --title herald")
    expect catch_up_at("14:00") == [
      "2027-03-01T14:00:00Z post/budget update: not published: "
        + "needs a new plan, as herald can no longer use its head start",
    ]
    expect versions_shown() == "- first -"
  })
}

test "a version that expires at its update's embargo comes down first, unlike one that expires later" {
  (expiry, has_gap) = each(("12:30", true), ("12:45", false))
  with_update(expiring(preview_plan, "09:30", expiry), scene: () => {
    _ = catch_up_at("10:00")
    expect catch_up_at("12:30")[0].contains("taken down") == has_gap
    expect versions_shown() == "full first -" and versions_at("12:45") == "full first -"
  })
}
