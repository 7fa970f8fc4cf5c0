// These tests run the real main on a simulated machine.
import server/scenarios { CommandResult, run_command }

test "init makes a site, and later adds titles to it" with scenarios {
  scenarios.run(main, autostart: false, () => {
    expect run_command("--site site init post") == CommandResult { stdout: "titles: post\n" }
    expect run_command("--site site init herald").stdout == "titles: herald, post\n"
    expect run_command("--site site init ../private").exit_code == 2
    expect run_command("--site site init").exit_code == 2
  })
}
