// Helpers for tests that run the real main on a simulated machine.
import server/scenarios { CommandResult, run_command, write_file }
import ./main
import ./samples { budget_plan }

// Runs a scene on a site with two titles, and with the sample story's files in draft/.
pub fn with_site(scene: fn()) {
  scenarios.run(main.main, autostart: false, () => {
    _ = succeed("init herald post")
    for file in ["index.html", "table.csv", "early.jpg", "late.jpg", "notes.txt"] {
      write_file("draft/{file}", "first {file}")
    }

    write_file("draft/plan.json", budget_plan)
    scene()
  })
}

pub fn embargo(arguments: Str) -> CommandResult { run_command("--site site {arguments}") }

// Runs a command that has to succeed, and returns what it printed.
pub fn succeed(arguments: Str) -> Text {
  outcome = embargo(arguments)
  expect outcome.stderr == "" and outcome.exit_code == 0
  outcome.stdout
}

// Runs a command that has to be refused, and returns why it was.
pub fn refusal(arguments: Str) -> Text {
  outcome = embargo(arguments)
  expect outcome.exit_code == 1
  outcome.stderr
}

pub fn submit_plan(plan: Str = budget_plan) {
  write_file("draft/plan.json", plan)
  _ = succeed("submit draft")
}
