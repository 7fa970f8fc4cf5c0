// The command line, and making a site.
import server/scenarios { CommandResult, run_command, write_file }
import ./newsroom {
  embargo, expect_refused, listing, put_record, submit_plan, succeed, with_site, write_draft,
}
import ./samples { plan_of }

with scenarios

test "init makes a site, and later adds titles to it" {
  scenarios.run(main, autostart: false, () => {
    expect run_command("--site site init post") == CommandResult { stdout: "titles: post\n" }
    expect run_command("--site site init herald").stdout == "titles: herald, post\n"
    expect run_command("--site site init ../private").exit_code == 2
    expect run_command("--site site init").exit_code == 2
  })
}

test "no command takes two sites" {
  with_site(() => {
    submit_plan()
    before = listing("site")
    command = each(
      "init sun",
      "submit draft",
      "schedule draft",
      "cancel budget",
      "withdraw budget",
      "catch-up",
      "run",
      "status",
    )
    outcome = embargo(each("--site site {command}", "{command} --site=other"))
    expect outcome.exit_code == 2 and outcome.stderr.contains("--site")
    expect listing("site") == before
  })
}

test "a new user's first commands, with their mistakes" {
  scenarios.run(main, autostart: false, () => {
    write_file("site/public/post/index.html", "The Post\n")
    expect_refused("catch-up", "init")
    expect succeed("init herald") == "titles: herald, post\n"

    past = "'embargo': '2020-01-01T00:00:00Z'"
    lead = "'head_start': \{'title': 'herald', 'length': '2h'}"
    typo = "'titles': \{'herald': \{{past}, 'expiry': '2099-01-01T00:00:00Z'}}"
    write_draft("typo", plan_of("scoop", typo))
    expect_refused("submit typo", "allowed")

    scoop = "'titles': \{'post': \{{past}}, 'herald': \{{past}}}, {lead}"
    write_draft("scoop", plan_of("scoop", scoop))
    expect_refused("schedule scoop", "no story")
    expect succeed("submit scoop") == "scoop: submitted revision 1\n"

    expired = "{past}, 'expires': '2020-02-01T01:00:00+01:00'"
    poll = "'titles': \{'herald': \{{expired}}, 'post': \{{past}}}, {lead}"
    write_draft("poll", plan_of("poll", poll))
    expect succeed("submit poll") == "poll: submitted revision 1\n"

    poll_status = "herald/poll: expired at 2020-02-01T00:00:00Z\n"
      + "post/poll: needs a new plan, as herald can no longer use its head start\n"
    scoop_status = "post/scoop: waiting for herald to publish\n"
      + "herald/scoop: released, OVERDUE for publishing\n"
    expect succeed("status") == poll_status + scoop_status

    put_record("\{", "poll")
    outcome = embargo("status")
    expect outcome.exit_code == 1 and outcome.stdout == scoop_status
    expect outcome.stderr.contains("damaged")
  })
}
