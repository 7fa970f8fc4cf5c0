import server/scenarios { main_host, read_file, remove_file, run_command, write_file }
import ./newsroom {
  contents, embargo, record_path, refusal, revision_path, stored_files, submit_plan, succeed,
  with_site,
}
import ./samples { budget_plan }

with scenarios

test "submit copies just the files that the plan lists" {
  with_site(() => {
    expect succeed("submit draft") == "budget: submitted revision 1\n"
    expect contents("{revision_path(1)}/late.jpg") == "first late.jpg"
    expect not stored_files().contains("notes.txt")
  })
}

test "submit refuses a missing file, a wrong plan or an unknown title, and saves no record" {
  with_site(() => {
    remove_file("draft/late.jpg")
    expect refusal("submit draft").contains("late.jpg")
    write_file("draft/plan.json", budget_plan.replace("1h", "0s"))
    expect refusal("submit draft").contains("a head start has to be longer than 0s")
    write_file("draft/plan.json", budget_plan.replace("post", "psot"))
    expect refusal("submit draft").contains("the site has no title psot")
    expect read_file(record_path().display()) is none
  })
}

test "a story can't take the name of a title's own folder" {
  with_site(() => {
    write_file("site/public/post/budget/index.html", "the Post's own page")
    expect refusal("submit draft").contains(`"post" already has something named budget`)
  })
}

test "a folder that isn't a site is refused" {
  with_site(() => {
    expect run_command("--site draft submit draft").stderr.contains("run init first")
  })
}

test "a title on another file system is refused at once, and not at the embargo" {
  with_site(() => {
    main_host().edit_disk(disk => disk.mount("site/public/post"))
    expect refusal("submit draft").contains("isn't on the same file system")
  })
}

test "a story that's too large for the disk doesn't leave it too full for a withdrawal" {
  with_site(() => {
    submit_plan()
    write_file("draft/plan.json", budget_plan.replace("budget", "arts"))
    write_file("draft/index.html", "x".repeat(9_900))
    main_host().edit_disk(disk => { disk.free_bytes = 10_000 })
    _ = refusal("submit draft")
    _ = succeed("withdraw budget")
  })
}

test "wherever the disk fills up, a submission that isn't saved takes no space" {
  with_site(() => {
    if each(false, true) { submit_plan() }
    room = each(0..140) * 10
    main_host().edit_disk(disk => { disk.free_bytes = room })
    if embargo("submit draft").exit_code != 0 {
      expect room < 1390 and main_host().edit_disk(disk => disk.free_bytes) == room
    }
  })
}
