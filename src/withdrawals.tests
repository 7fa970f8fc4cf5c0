// When `withdraw` exits with 0, the story is gone from every title that was asked for.
import server/scenarios { power_loss, run_command, write_file }
import ./newsroom {
  catch_up_at, early_picture, embargo, listing, put_record, refusal, saved_record, set_mode,
  shown_in, submit_plan, succeed, with_globe_dropped, with_site, write_draft,
}
import ./samples { plain_plan }
import ./troubles {
  Title, Trouble, covers, despite, expect_confirmed, with_six_titles, withdraw_in_time,
}

with scenarios

test "a story withdrawn during downtime doesn't appear in catch-up" {
  with_site(() => {
    submit_plan()
    expect succeed("withdraw budget") == "budget: withdrawn from every title\n"
    expect catch_up_at("12:00").is_empty() and shown_in("herald") == ""
  })
}

test "withdraw takes a story down at once, from one title or from all" {
  with_site(() => {
    submit_plan()
    for time in ["10:00", "11:01"] { _ = catch_up_at(time) }
    expect succeed("withdraw budget --title post").contains("post/budget: taken down")
    expect catch_up_at("11:02").is_empty()
    expect shown_in("post") == "" and shown_in("herald") == early_picture
    _ = succeed("withdraw budget")
    expect shown_in("herald") == ""
  })
}

test "a mistyped withdrawal is refused" {
  with_site(() => {
    submit_plan()
    expect refusal("withdraw bugdet").contains("there's no story bugdet")
    expect refusal("withdraw budget --title psot").contains("has no title psot")
  })
}

test "a story can be withdrawn from a dropped title that still has it" {
  with_globe_dropped(() => {
    expect refusal("withdraw budget --title globe").contains("has no title")
    write_file("site/public/globe/budget/index.html", "")
    _ = succeed("withdraw budget --title globe")
    expect shown_in("globe") == ""
  })
}

test "withdraw takes each title once, in order, and none if one is refused" {
  with_site(() => {
    expect succeed("init herald mail post") == "titles: herald, mail, post\n"
    write_draft("trial", plain_plan("trial", ["mail"], released: ["herald", "post"]))
    write_draft("verdict", plain_plan("verdict", ["herald", "post"]))
    expect succeed("submit trial") == "trial: submitted revision 1\n"
    expect succeed("submit verdict") == "verdict: submitted revision 1\n"
    expect succeed("withdraw trial --title post --title herald --title post")
      == "trial: withdrawn from post\ntrial: withdrawn from herald\n"
    expect succeed("catch-up") == ""

    mistyped = embargo("withdraw verdict --title herald --title psot --title post")
    expect mistyped.exit_code == 1 and mistyped.stdout == "" and mistyped.stderr.contains("psot")
    two_sites = run_command("--site other --site site withdraw verdict")
    expect two_sites.exit_code == 2 and two_sites.stdout == "" and two_sites.stderr.contains("site")
    expect succeed("status verdict").lines() == [
      "herald/verdict: embargoed until 2099-01-01T00:00:00Z",
      "post/verdict: embargoed until 2099-01-01T00:00:00Z",
    ]
  })
}

fn expect_gone_from(asked: [Title]) {
  for title in Title.all { expect (shown_in(title.name) == "") == covers(asked, title) }
}

test "whatever the trouble, the story goes for good from just the titles that are asked for" (
  asked: List<Title>,
  trouble: Trouble?,
) {
  set_time_limit(120s)
  with_six_titles(() => {
    older = saved_record()
    despite(trouble, () => {
      outcome = withdraw_in_time(asked)
      expect outcome.exit_code == 0
      expect_gone_from(asked)
      expect_confirmed(outcome, asked)
    })

    power_loss()
    put_record(older)
    expect succeed("catch-up") == ""
    expect_gone_from(asked)
  })
}

test "whatever the trouble, a title that's refused leaves everything as it was" {
  with_six_titles(() => {
    before = (listing("site"), succeed("status"))
    options = each("--title psot", "--title psot --title post")
    despite(each(none, some(:damaged_record), some(:stuck_lock)), () => {
      outcome = withdraw_in_time([:herald], options)
      expect outcome.exit_code == 1 and outcome.stdout == "" and outcome.stderr.contains("psot")
    })

    expect (listing("site"), succeed("status")) == before
  })
}

test "if only some withdrawals can be saved, just those are confirmed, and all are carried out" {
  with_six_titles(() => {
    _ = succeed("withdraw budget --title post")
    set_mode("site/private", 0o500)
    despite(each(none, some(:damaged_record), some(:stuck_lock)), () => {
      outcome = withdraw_in_time(Title.all)
      expect outcome.exit_code == 1 and outcome.stderr.contains("the withdrawal isn't saved, so")
      expect_gone_from(Title.all)
      expect_confirmed(outcome, [:post])
    })
  })
}
