import server/scenarios { write_file }
import ./newsroom {
  catch_up_at, contents, damage_record, delete, early_picture, late_picture, no_picture, put_link,
  refusal, set_clock, shown_in, submit_plan, with_site, with_story_out,
}
import ./samples { budget_plan }

with scenarios

test "nothing is public before the embargo, and all of the story is after it" {
  with_site(() => {
    submit_plan()
    expect catch_up_at("09:59").is_empty() and shown_in("herald") == ""
    expect catch_up_at("10:00")
      == ["2027-03-01T10:00:00Z herald/budget: published 0s after its embargo"]
    expect shown_in("herald") == early_picture and shown_in("post") == ""
    expect contents("site/public/herald/budget/index.html") == "first index.html"
    expect catch_up_at("10:01").is_empty()
  })
}

test "a late first publication delays the other titles, and both delays are reported" {
  with_site(() => {
    submit_plan()
    expect catch_up_at("11:45")
      == ["2027-03-01T11:45:00Z herald/budget: published 1h45m0s after its embargo"]
    expect catch_up_at("12:44").is_empty() and shown_in("post") == ""
    expect catch_up_at("12:46") == [
      "2027-03-01T12:46:00Z post/budget: published 2h16m0s after its embargo, "
        + "2h15m0s of that for the head start",
    ]
    expect shown_in("post") == early_picture
  })
}

test "a picture joins its story when its license begins" {
  with_site(() => {
    submit_plan()
    _ = catch_up_at("13:30")
    expect shown_in("herald") == no_picture
    expect catch_up_at("14:05")
      == ["2027-03-01T14:05:00Z herald/budget: put up late.jpg (5m0s into its license)"]
    expect shown_in("herald") == late_picture
  })
}

test "a picture comes down when its license ends, and a story when it expires" {
  with_site(() => {
    submit_plan()
    _ = catch_up_at("12:30")
    expect catch_up_at("13:20")
      == ["2027-03-01T13:20:00Z herald/budget: took down early.jpg 20m0s after its license ended"]
    expect shown_in("herald") == no_picture
    expect catch_up_at("17:30")[0]
      == "2027-03-01T17:30:00Z herald/budget: taken down 30m0s after it expired"
    expect shown_in("herald") == "" and shown_in("post") == late_picture
  })
}

test "everything that has expired comes down before anything goes up" {
  with_site(() => {
    submit_plan(budget_plan.replace("budget", "zoo"))
    _ = catch_up_at("12:30")
    submit_plan()
    expect catch_up_at("13:10") == [
      "2027-03-01T13:10:00Z herald/zoo: took down early.jpg 10m0s after its license ended",
      "2027-03-01T13:10:00Z herald/budget: published 3h10m0s after its embargo",
    ]
  })
}

test "a story's folder is repaired, and a title's own files are left alone" {
  with_story_out(scene: () => {
    delete("site/public/herald/budget/index.html")
    for path in ["budget/index.html", "budget/.draft", "style.css"] {
      write_file("site/public/herald/{path}", "by hand")
    }

    _ = catch_up_at("10:01")
    expect shown_in("herald") == "{early_picture} style.css"
    expect contents("site/public/herald/budget/index.html") == "first index.html"
  })
}

test "what has expired comes down even if the private copies can't be examined" {
  with_site(() => {
    submit_plan()
    for time in ["10:00", "11:01"] { _ = catch_up_at(time) }
    delete("site/private/stories/budget/revisions")
    put_link("site/private/stories/budget/revisions")
    set_clock("17:00")
    _ = refusal("catch-up")
    expect shown_in("herald") == "" and shown_in("post") == no_picture
  })
}

test "a story with a damaged record comes down, and doesn't hold up the others" {
  with_site(() => {
    submit_plan(budget_plan.replace("budget", "arts"))
    _ = catch_up_at("10:00")
    damage_record("arts")
    submit_plan()
    expect refusal("catch-up").contains("is damaged")
    expect shown_in("herald") == early_picture
  })
}
