// Pictures that have stand-ins.
import server/scenarios { start_command, wait, write_file }
import ./main
import ./newsroom {
  catch_up_at, contents, expect_refused, pictures_in, schedule_plan, set_clock, shown_in,
  stored_files, submit_plan, succeed, with_stand_ins, write_draft,
}
import ./samples { budget_plan, logo_plan, mutual_plan, plan_of, standing_in }

with scenarios

// Each of the pictures has this stand-in.
fn plan_with(pictures: [Str], stand_in: Str, files: [Str] = ["index.html"]) -> Text {
  license =
    "'from': '2098-03-01T00:00:00Z', 'until': '2098-04-01T00:00:00Z', 'stand_in': '{stand_in}'"
  licenses = pictures.map(picture => "'{picture}': \{{license}}").join(", ")
  titles = "'herald': \{'embargo': '2098-03-01T06:00:00Z'}"
  plan_of("budget", "'pictures': \{{licenses}}, 'titles': \{{titles}}", files)
}

test "submit and schedule copy a stand-in, and refuse one that's missing or elsewhere" {
  scenarios.run(main.main, autostart: false, () => {
    files: List<Str> = ["index.html", "minister.jpg", "box.jpg", "logo.jpg"]
    write_draft("preview", plan_with(["minister.jpg", "box.jpg"], "logo.jpg"), files)
    write_draft("lacking", plan_with(["minister.jpg"], "crest.jpg"), files)
    write_draft("outside", plan_with(["minister.jpg"], "../preview/logo.jpg"), files)
    full = plan_with(["minister.jpg"], "logo.jpg", ["index.html", "logo.jpg"])
    write_draft("full", full.replace("01T06:00", "03T12:30"), files)

    expect succeed("init herald") == "titles: herald\n"
    expect succeed("submit preview") == "budget: submitted revision 1\n"
    for (command, reason) in [
      ("submit lacking", "crest.jpg"),
      ("submit outside", "slash"),
      ("schedule lacking", "crest.jpg"),
    ] {
      expect_refused(command, reason)
    }

    expect succeed("schedule full") == "budget: scheduled revision 2\n"
    expect succeed("catch-up") == ""
    expect succeed("status budget").lines() == [
      "herald/budget: embargoed until 2098-03-01T06:00:00Z",
      "herald/budget update: embargoed until 2098-03-03T12:30:00Z",
    ]
    expect stored_files()
      == "1 1/box.jpg 1/index.html 1/logo.jpg 1/minister.jpg "
        + "2 2/index.html 2/logo.jpg 2/minister.jpg"
  })
}

test "a stand-in is shown before and after a license, and only with its story" {
  with_stand_ins(logo_plan, () => {
    expect pictures_in("herald") == "first early.jpg, first logo.jpg" and shown_in("post") == ""
    expect catch_up_at("10:59").is_empty() and catch_up_at("11:01").size == 1
    _ = succeed("withdraw budget --title post")
    expect catch_up_at("13:00") == [
      "2027-03-01T13:00:00Z herald/budget: took down early.jpg 0s after its license ended",
      "2027-03-01T13:00:00Z herald/budget: put up early.jpg (stand-in)",
    ]
    expect pictures_in("herald") == "first logo.jpg, first logo.jpg" and shown_in("post") == ""
    expect catch_up_at("14:00")
      == ["2027-03-01T14:00:00Z herald/budget: put up late.jpg (0s into its license)"]
    expect pictures_in("herald") == "first logo.jpg, first late.jpg"
    expect catch_up_at("17:00").size == 1 and shown_in("herald") == ""
  })
}

test "a stand-in is only public under its own name if the plan lists it" {
  listed = each("table.csv", "logo.jpg")
  with_stand_ins(logo_plan.replace("table.csv", listed), () => {
    expect shown_in("herald")
      == "budget budget/early.jpg budget/index.html budget/late.jpg budget/{listed}"
    expect contents("site/public/herald/budget/{listed}") == "first {listed}"
    expect pictures_in("herald") == "first early.jpg, first logo.jpg"
  })
}

test "status says OVERDUE until each change is made" {
  with_stand_ins(logo_plan, () => {
    for (time, change) in [("13:00", "a takedown"), ("14:00", "publishing")] {
      set_clock(time)
      expect succeed("status").contains("herald/budget: released, OVERDUE for {change}")
      _ = succeed("catch-up")
      expect not succeed("status").contains("OVERDUE")
    }
  })
}

test "run makes each change, even after the clock is set back" {
  with_stand_ins(logo_plan, () => {
    process = start_command("--site site run")
    for (minute, before, after) in [
      ("13:59", "first logo.jpg, first logo.jpg", "first logo.jpg, first late.jpg"),
      ("12:59", "first early.jpg, first logo.jpg", "first logo.jpg, first logo.jpg"),
    ] {
      set_clock(minute)
      wait(58s)
      expect pictures_in("herald") == before
      wait(3s)
      expect pictures_in("herald") == after and process.stderr() == ""
    }
  })
}

test "a picture only stands in during its own license" {
  with_stand_ins(mutual_plan, () => {
    _ = succeed("withdraw budget --title post")
    expect pictures_in("herald") == "first early.jpg, first early.jpg"
    expect catch_up_at("13:05") == [
      "2027-03-01T13:05:00Z herald/budget: took down early.jpg 5m0s after its license ended",
      "2027-03-01T13:05:00Z herald/budget: took down late.jpg 5m0s after its license ended",
    ]
    expect pictures_in("herald") == "-, -" and not succeed("status").contains("OVERDUE")
    _ = catch_up_at("14:00")
    expect pictures_in("herald") == "first late.jpg, first late.jpg"
  })
}

test "a stand-in's own stand-in isn't passed on" {
  plan = standing_in(standing_in(budget_plan, "early.jpg", "late.jpg"), "late.jpg", "logo.jpg")
  with_stand_ins(plan, () => {
    _ = catch_up_at("13:00")
    expect pictures_in("herald") == "-, first logo.jpg"
  })
}

test "a correction adds, changes and removes a stand-in" {
  with_stand_ins(budget_plan, () => {
    write_file("draft/plan.json", logo_plan)
    expect succeed("submit draft").ends_with(
      "put up index.html, table.csv, early.jpg (2h0m0s into its license), late.jpg (stand-in)\n"
    )
    expect pictures_in("herald") == "first early.jpg, first logo.jpg"
    write_file("draft/logo.jpg", "second logo.jpg")
    submit_plan(logo_plan)
    expect pictures_in("herald") == "first early.jpg, second logo.jpg"
    submit_plan(standing_in(budget_plan, "late.jpg", "notes.txt"))
    expect pictures_in("herald") == "first early.jpg, first notes.txt"
    submit_plan(budget_plan)
    expect pictures_in("herald") == "first early.jpg, -"
  })
}

test "each version uses its own stand-ins" {
  with_stand_ins(logo_plan, () => {
    write_file("update/logo.jpg", "full logo.jpg")
    schedule_plan(logo_plan.replace("table.csv", "speech.txt").replace("T10:00", "T13:30"))
    _ = catch_up_at("13:29")
    expect pictures_in("herald") == "first logo.jpg, first logo.jpg"
    _ = catch_up_at("13:30")
    expect pictures_in("herald") == "full logo.jpg, full logo.jpg"
    expect pictures_in("post") == "first logo.jpg, first logo.jpg"
    _ = catch_up_at("14:31")
    expect pictures_in("post") == "full logo.jpg, full late.jpg"
  })
}
