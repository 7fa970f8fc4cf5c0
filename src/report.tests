import server/scenarios { write_file }
import ./newsroom {
  catch_up_at, delete, late_picture, refusal, set_clock, shown_in, submit_plan, succeed, with_site,
  with_story_out,
}
import ./samples { budget_plan }

with scenarios

test "status says where each title stands, what's overdue and how late it was" {
  with_site(() => {
    submit_plan()
    set_clock("10:15")
    expect succeed("status").lines() == [
      "post/budget: embargoed until 2027-03-01T10:30:00Z",
      "herald/budget: released, OVERDUE for publishing",
    ]
    _ = catch_up_at("12:30")
    set_clock("13:00")
    expect succeed("status budget").lines() == [
      "post/budget: behind herald until 2027-03-01T13:30:00Z",
      "herald/budget: released, OVERDUE for a takedown; "
        + "at 2027-03-01T12:30:00Z published 2h30m0s after its embargo",
    ]
    expect refusal("status arts").contains("there's no story arts")
  })
}

test "a story that expired during downtime never appears, and is reported once" {
  with_site(() => {
    submit_plan()
    expect catch_up_at("19:00") == [
      "2027-03-01T19:00:00Z post/budget: not published: expired at 2027-03-01T18:00:00Z",
      "2027-03-01T19:00:00Z herald/budget: not published: expired at 2027-03-01T17:00:00Z",
    ]
    expect catch_up_at("19:01").is_empty() and shown_in("herald") == ""
  })
}

test "a title whose lead can't publish is reported, and a new plan frees it" {
  with_site(() => {
    submit_plan()
    _ = succeed("withdraw budget --title herald")
    expect catch_up_at("15:00") == [
      "2027-03-01T15:00:00Z post/budget: not published: "
        + "needs a new plan, as herald can no longer use its head start",
    ]
    submit_plan(budget_plan.replace(`{"title": "herald", "length": "1h"}`, "null"))
    _ = catch_up_at("15:01")
    expect shown_in("post") == late_picture and shown_in("herald") == ""
  })
}

test "status names a title that has the story though its plan has dropped it" {
  with_site(() => {
    _ = succeed("init sun")
    submit_plan(budget_plan.replace("post", "sun"))
    submit_plan()
    write_file("site/public/sun/budget/index.html", "")
    expect succeed("status").ends_with("sun/budget: not in the plan, OVERDUE for a takedown\n")
  })
}

test "status notices an unlicensed picture that isn't the submitted copy" {
  with_story_out(scene: () => {
    write_file("site/public/herald/budget/late.jpg", "")
    expect succeed("status").contains("herald/budget: released, OVERDUE for a takedown")
  })
}

type Title = herald | post | sun

table File | file: Str {
  own      | "index.html"
  early    | "early.jpg"
  late     | "late.jpg"
  unlisted | ".draft"
}

type Hour = Int where 10 <= it <= 18

test "status calls a takedown overdue just where catch-up makes one" (
  planted: (Title, File)?,
  hour: Hour,
) {
  with_story_out(scene: () => {
    if planted is some((title, file)) {
      delete("site/public/{title.name}/budget/{file.file}")
      write_file("site/public/{title.name}/budget/{file.file}", "by hand")
    }

    set_clock("{hour}:30")
    status = succeed("status")
    reports = catch_up_at("{hour}:31")
    for title in Title.all {
      edition = "{title.name}/budget: "
      expect status.lines().any(line => line.starts_with(edition) and line.contains("takedown"))
        == reports.any(
          line => line.contains("{edition}took down") or line.contains("{edition}taken down")
        )
    }
  })
}

test "a correction doesn't report a missed edition again, unless it gave it a new chance" {
  with_site(() => {
    submit_plan()
    _ = catch_up_at("19:00")
    submit_plan(budget_plan.replace("T17:00", "T20:00"))
    expect catch_up_at("21:00")
      == ["2027-03-01T21:00:00Z herald/budget: not published: expired at 2027-03-01T20:00:00Z"]
  })
}
