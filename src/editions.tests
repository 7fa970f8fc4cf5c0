import server/scenarios { read_file }
import ./newsroom {
  catch_up_at, early_picture, late_picture, no_picture, shown_in, submit_plan, with_site,
}

with scenarios

test "nothing is public before the embargo, and all of the story is after it" {
  with_site(() => {
    submit_plan()
    expect catch_up_at("09:59").is_empty() and shown_in("herald") == ""
    expect catch_up_at("10:00")
      == ["2027-03-01T10:00:00Z herald/budget: published 0s after its embargo"]
    expect shown_in("herald") == early_picture and shown_in("post") == ""
    expect read_file("site/public/herald/budget/index.html") == "first index.html"
    expect catch_up_at("10:01").is_empty()
  })
}

test "a late first publication delays the other titles, and both delays are reported" {
  with_site(() => {
    submit_plan()
    expect catch_up_at("11:45")
      == ["2027-03-01T11:45:00Z herald/budget: published 1h45m0s after its embargo"]
    expect catch_up_at("12:44").is_empty() and shown_in("post") == ""
    expect catch_up_at("12:46") == [
      "2027-03-01T12:46:00Z post/budget: published 2h16m0s after its embargo, "
        + "2h15m0s of that for the head start",
    ]
    expect shown_in("post") == early_picture
  })
}

test "a picture joins its story when its license begins" {
  with_site(() => {
    submit_plan()
    _ = catch_up_at("13:30")
    expect shown_in("herald") == no_picture
    expect catch_up_at("14:05")
      == ["2027-03-01T14:05:00Z herald/budget: put up late.jpg (5m0s into its license)"]
    expect shown_in("herald") == late_picture
  })
}
