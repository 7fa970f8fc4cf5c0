// When `withdraw` exits with 0, the story is gone from every title that was asked for.
import server/scenarios { run_command }
import ./newsroom { embargo, succeed, with_site, write_draft }

with scenarios

test "withdraw takes each title once, in order, and none if one is refused" {
  with_site(() => {
    expect succeed("init herald mail post") == "titles: herald, mail, post\n"
    write_draft("trial", "trial", ["mail"], released: ["herald", "post"])
    write_draft("verdict", "verdict", ["herald", "post"])
    expect succeed("submit trial") == "trial: submitted revision 1\n"
    expect succeed("submit verdict") == "verdict: submitted revision 1\n"
    expect succeed("withdraw trial --title post --title herald --title post")
      == "trial: withdrawn from post\ntrial: withdrawn from herald\n"
    expect succeed("catch-up") == ""

    mistyped = embargo("withdraw verdict --title herald --title psot --title post")
    expect mistyped.exit_code == 1 and mistyped.stdout == "" and mistyped.stderr.contains("psot")
    two_sites = run_command("--site other --site site withdraw verdict")
    expect two_sites.exit_code == 2 and two_sites.stdout == "" and two_sites.stderr.contains("site")
    expect succeed("status verdict").lines() == [
      "herald/verdict: embargoed until 2099-01-01T00:00:00Z",
      "post/verdict: embargoed until 2099-01-01T00:00:00Z",
    ]
  })
}
