// The command line, and making a site.
import server/scenarios { CommandResult, run_command }
import ./newsroom { embargo, listing, submit_plan, with_site }

with scenarios

test "init makes a site, and later adds titles to it" {
  scenarios.run(main, autostart: false, () => {
    expect run_command("--site site init post") == CommandResult { stdout: "titles: post\n" }
    expect run_command("--site site init herald").stdout == "titles: herald, post\n"
    expect run_command("--site site init ../private").exit_code == 2
    expect run_command("--site site init").exit_code == 2
  })
}

test "no command takes two sites" {
  with_site(() => {
    submit_plan()
    before = listing("site")
    command = each(
      "init sun",
      "submit draft",
      "schedule draft",
      "cancel budget",
      "withdraw budget",
      "catch-up",
      "run",
      "status",
    )
    outcome = embargo(each("--site site {command}", "{command} --site=other"))
    expect outcome.exit_code == 2 and outcome.stderr.contains("--site")
    expect listing("site") == before
  })
}
