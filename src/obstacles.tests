// Trouble in one place, which mustn't keep the rules from holding everywhere else.
import server/scenarios { main_host }
import ./newsroom {
  catch_up_at, put_unremovable, refusal, set_clock, set_mode, shown_in, submit_plan, succeed,
  with_site,
}

with scenarios

// The story is in the Herald and the Post. Its plan doesn't name the Globe.
fn with_story_out(scene: fn()) {
  with_site(() => {
    _ = succeed("init globe")
    submit_plan()
    for time in ["10:00", "11:01"] { _ = catch_up_at(time) }
    scene()
  })
}

fn deny(path: Str) { main_host().edit_disk(disk => disk.denied.push(path)) }

test "an expired picture comes down beside something that can't be removed" {
  with_story_out(() => {
    put_unremovable("site/public/herald/budget/.cache")
    set_clock("13:00")
    expect refusal("catch-up").contains(".cache")
    expect not shown_in("herald").contains("early.jpg")
  })
}

test "a title that can't be examined doesn't keep a withdrawn story in the others" {
  with_story_out(() => {
    deny("site/public/globe")
    expect refusal("withdraw budget").contains("globe")
    expect shown_in("herald") == "" and shown_in("post") == ""
  })
}

test "an expired story comes down even if the titles can't be listed" {
  with_story_out(() => {
    set_mode("site/public", 0o311)
    set_clock("18:00")
    _ = refusal("catch-up")
    expect shown_in("herald") == "" and shown_in("post") == ""
  })
}
