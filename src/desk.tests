import server/scenarios { main_host, read_file, remove_file, run_command, write_file }
import ./main
import ./newsroom {
  catch_up_at, contents, early_picture, embargo, put_record, record_path, refusal, revision_path,
  shown_in, stored_files, submit_plan, succeed, with_site, write_draft,
}
import ./samples { budget_plan, plain_plan }

with scenarios

test "submit copies just the files that the plan lists" {
  with_site(() => {
    expect succeed("submit draft") == "budget: submitted revision 1\n"
    expect contents("{revision_path(1)}/late.jpg") == "first late.jpg"
    expect not stored_files().contains("notes.txt")
  })
}

test "submit refuses a missing file, a wrong plan or an unknown title, and saves no record" {
  with_site(() => {
    remove_file("draft/late.jpg")
    expect refusal("submit draft").contains("late.jpg")
    write_file("draft/plan.json", budget_plan.replace("1h", "0s"))
    expect refusal("submit draft").contains("a head start has to be longer than 0s")
    write_file("draft/plan.json", budget_plan.replace("post", "psot"))
    expect refusal("submit draft").contains("the site has no title psot")
    expect read_file(record_path().display()) is none
  })
}

test "a story can't take the name of a title's own folder" {
  with_site(() => {
    write_file("site/public/post/budget/index.html", "the Post's own page")
    expect refusal("submit draft").contains(`"post" already has something named budget`)
  })
}

test "a folder that isn't a site is refused" {
  with_site(() => {
    expect run_command("--site draft submit draft").stderr.contains("run init first")
  })
}

test "a story withdrawn during downtime doesn't appear in catch-up" {
  with_site(() => {
    submit_plan()
    expect succeed("withdraw budget") == "budget: withdrawn from every title\n"
    expect catch_up_at("12:00").is_empty() and shown_in("herald") == ""
  })
}

test "withdraw takes a story down at once, from one title or from all" {
  with_site(() => {
    submit_plan()
    for time in ["10:00", "11:01"] { _ = catch_up_at(time) }
    expect succeed("withdraw budget --title post").contains("post/budget: taken down")
    expect catch_up_at("11:02").is_empty()
    expect shown_in("post") == "" and shown_in("herald") == early_picture
    _ = succeed("withdraw budget")
    expect shown_in("herald") == ""
  })
}

test "a mistyped withdrawal is refused" {
  with_site(() => {
    submit_plan()
    expect refusal("withdraw bugdet").contains("there's no story bugdet")
    expect refusal("withdraw budget --title psot").contains("has no title psot")
  })
}

test "a title on another file system is refused at once, and not at the embargo" {
  with_site(() => {
    main_host().edit_disk(disk => disk.mount("site/public/post"))
    expect refusal("submit draft").contains("isn't on the same file system")
  })
}

test "a story that's too large for the disk doesn't leave it too full for a withdrawal" {
  with_site(() => {
    submit_plan()
    write_file("draft/plan.json", budget_plan.replace("budget", "arts"))
    write_file("draft/index.html", "x".repeat(9_900))
    main_host().edit_disk(disk => { disk.free_bytes = 10_000 })
    _ = refusal("submit draft")
    _ = succeed("withdraw budget")
  })
}

test "wherever the disk fills up, a submission that isn't saved takes no space" {
  with_site(() => {
    if each(false, true) { submit_plan() }
    room = each(0..140) * 10
    main_host().edit_disk(disk => { disk.free_bytes = room })
    if embargo("submit draft").exit_code != 0 {
      expect room < 1390 and main_host().edit_disk(disk => disk.free_bytes) == room
    }
  })
}

test "a story that isn't out yet can't be widened over a title's own page" {
  scenarios.run(main.main, autostart: false, () => {
    write_draft("about", plain_plan("about", ["herald"]))
    write_draft("wider", plain_plan("about", ["herald", "post"]))
    expect succeed("init herald") == "titles: herald\n"
    expect succeed("submit about") == "about: submitted revision 1\n"
    write_file("site/public/post/about/index.html", "About the Post\n")
    expect succeed("catch-up") == ""
    refused = embargo("submit wider")
    expect refused.exit_code == 1 and refused.stdout == "" and refused.stderr.contains("already")
    expect succeed("status about") == "herald/about: embargoed until 2099-01-01T00:00:00Z\n"
  })
}

test "a story that isn't out yet is withdrawn for good, though its record is damaged" {
  with_site(() => {
    write_draft("trial", plain_plan("trial", ["herald"]))
    expect succeed("submit trial") == "trial: submitted revision 1\n"
    put_record("\{", "trial")
    outcome = embargo("withdraw trial")
    expect outcome.exit_code == 0 and outcome.stdout == "trial: withdrawn from every title\n"
    expect refusal("submit trial").contains("withdrawn")
  })
}
