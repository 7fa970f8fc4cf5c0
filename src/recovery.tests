// A story that went up just before a crash, so that its record doesn't say so.
import server/scenarios { main_host }
import ./newsroom {
  catch_up_at, embargo, pause_at_each_point, put_record, saved_record, set_clock, shown_in,
  submit_plan, succeed, with_site,
}

with scenarios

// Leaves what a catch-up does if it's killed between putting the story up and saving the time.
fn publish_unrecorded() {
  saved = saved_record()
  if embargo("catch-up").exit_code == 0 { put_record(saved) }
}

test "a correction doesn't lose a publication whose time wasn't saved" {
  with_site(() => {
    submit_plan()
    set_clock("10:00")
    publish_unrecorded()
    set_clock("17:30")
    expect succeed("submit draft").contains("herald/budget: found published, at most 7h30m")
    _ = catch_up_at("17:31")
    expect succeed("status").starts_with("post/budget: behind herald until 2027-03-01T18:30")
  })
}

test "a catch-up notices a publication by another that was killed meanwhile" {
  with_site(() => {
    submit_plan()
    set_clock("10:00")
    _ = pause_at_each_point("catch-up", 130, publish_unrecorded)
    _ = catch_up_at("11:01")
    expect shown_in("post") != ""
  })
}

test "a withdrawal succeeds wherever the disk fills up, though it finds a publication to save" {
  with_site(() => {
    submit_plan()
    set_clock("10:00")
    publish_unrecorded()
    room = each(0..60) * 25
    main_host().edit_disk(disk => { disk.free_bytes = room })
    outcome = embargo("withdraw budget")
    expect outcome.exit_code == 0 and shown_in("herald") == ""
    expect room < 1475 or outcome.stderr == ""  // So every point was tried.
  })
}
