// When `withdraw` exits with 0, the story is gone from every title that was asked for.
import server/scenarios { power_loss, run_command }
import ./newsroom {
  embargo, listing, put_record, saved_record, set_mode, shown_in, submit_plan, succeed, with_site,
  write_draft,
}
import ./samples { plain_plan }
import ./troubles {
  Title, Trouble, covers, despite, expect_confirmed, with_six_titles, withdraw_in_time,
}

with scenarios

test "withdraw takes each title once, in order, and none if one is refused" {
  with_site(() => {
    expect succeed("init herald mail post") == "titles: herald, mail, post\n"
    write_draft("trial", plain_plan("trial", ["mail"], released: ["herald", "post"]))
    write_draft("verdict", plain_plan("verdict", ["herald", "post"]))
    expect succeed("submit trial") == "trial: submitted revision 1\n"
    expect succeed("submit verdict") == "verdict: submitted revision 1\n"
    expect succeed("withdraw trial --title post --title herald --title post")
      == "trial: withdrawn from post\ntrial: withdrawn from herald\n"
    expect succeed("catch-up") == ""

    mistyped = embargo("withdraw verdict --title herald --title psot --title post")
    expect mistyped.exit_code == 1 and mistyped.stdout == "" and mistyped.stderr.contains("psot")
    two_sites = run_command("--site other --site site withdraw verdict")
    expect two_sites.exit_code == 2 and two_sites.stdout == "" and two_sites.stderr.contains("site")
    expect succeed("status verdict").lines() == [
      "herald/verdict: embargoed until 2099-01-01T00:00:00Z",
      "post/verdict: embargoed until 2099-01-01T00:00:00Z",
    ]
  })
}

test "no command takes two sites" {
  with_site(() => {
    submit_plan()
    before = listing("site")
    command = each(
      "init sun",
      "submit draft",
      "schedule draft",
      "cancel budget",
      "withdraw budget",
      "catch-up",
      "run",
      "status",
    )
    outcome = embargo(each("--site site {command}", "{command} --site=other"))
    expect outcome.exit_code == 2 and outcome.stderr.contains("--site")
    expect listing("site") == before
  })
}

fn expect_gone_from(asked: [Title]) {
  for title in Title.all { expect (shown_in(title.name) == "") == covers(asked, title) }
}

test "whatever the trouble, the story goes for good from just the titles that are asked for" (
  asked: List<Title>,
  trouble: Trouble?,
) {
  set_time_limit(120s)
  with_six_titles(() => {
    older = saved_record()
    despite(trouble, () => {
      outcome = withdraw_in_time(asked)
      expect outcome.exit_code == 0
      expect_gone_from(asked)
      expect_confirmed(outcome, asked)
    })

    power_loss()
    put_record(older)
    expect succeed("catch-up") == ""
    expect_gone_from(asked)
  })
}

test "whatever the trouble, a title that's refused leaves everything as it was" {
  with_six_titles(() => {
    before = (listing("site"), succeed("status"))
    options = each("--title psot", "--title psot --title post")
    despite(each(none, some(:damaged_record), some(:stuck_lock)), () => {
      outcome = withdraw_in_time([:herald], options)
      expect outcome.exit_code == 1 and outcome.stdout == "" and outcome.stderr.contains("psot")
    })

    expect (listing("site"), succeed("status")) == before
  })
}

test "if only some withdrawals can be saved, just those are confirmed, and all are carried out" {
  with_six_titles(() => {
    _ = succeed("withdraw budget --title post")
    set_mode("site/private", 0o500)
    despite(each(none, some(:damaged_record), some(:stuck_lock)), () => {
      outcome = withdraw_in_time(Title.all)
      expect outcome.exit_code == 1 and outcome.stderr.contains("the withdrawal isn't saved, so")
      expect_gone_from(Title.all)
      expect_confirmed(outcome, [:post])
    })
  })
}
