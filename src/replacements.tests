// The site's path comes to lead elsewhere while a command has its folder open.
import server/scenarios { move_clock, set_disk_fault, start_command, wait }
import ./newsroom {
  delete, move, pause_at, set_clock, submit_plan, succeed, with_site, with_update, write_draft,
}
import ./samples { plain_plan }

with scenarios

type Fate = moved | replaced | deleted

fn befall(fate: Fate) {
  if fate is :deleted { delete("site") } else { move("site", "old") }
  if fate is :replaced { _ = succeed("init herald post") }
}

test "a publisher exits within 5 s of losing its site, whether or not anything is due" {
  with_site(() => {
    if each(true, false) { submit_plan() }
    set_clock(each("09:00", "09:59"))
    process = start_command("--site site run")
    wait(58s + 500ms * each(0..6))
    fate = each(Fate.all)
    befall(fate)

    // A deletion may be noticed by the loss of the records, before the folder itself has gone.
    reason = if fate is :deleted { `embargo: "site` } else { "no longer leads to" }
    expect process.wait_for_exit(5s) == 1 and process.stderr().contains(reason)
  })
}

test "nor does it finish a long round first, of many stories or of one in many titles" {
  with_site(() => {
    (story_count, title_count) = each((20, 1), (1, 20))
    titles = List.filled_by(title_count, number => "title-{number}")
    _ = succeed("init {titles.join(" ")}")
    for number in 0..story_count {
      write_draft("draft", plain_plan("arts-{number}", [], released: titles))
      _ = succeed("submit draft")
    }

    if each(true, false) {
      _ = succeed("catch-up")
      move_clock(24h * -3650)  // Everything is embargoed again, and has to come down.
    }

    set_disk_fault(:slow(300ms))
    process = start_command("--site site run")
    wait(1s)
    befall(:moved)
    expect process.wait_for_exit(5s) == 1 and process.stderr().contains("no longer leads to")
  })
}

test "no command succeeds with its work done in a folder that's no longer the site" {
  with_update(scene: () => {
    set_clock("10:00")
    command =
      each("submit draft", "schedule update", "cancel budget", "withdraw budget", "catch-up")
    fate = each(Fate.moved, :replaced)
    (outcome, _) = pause_at(10, command, () => befall(fate))
    expect outcome.exit_code == 1 and outcome.stderr.contains("no longer leads to")
  })
}
