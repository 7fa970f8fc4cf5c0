// When `withdraw` exits with 0, the story is gone from every title that was asked for.
import server/scenarios { CommandResult, checkpoint, power_loss, run_command, set_disk_fault }
import ./newsroom {
  damage_record, delete, delete_marks, embargo, link_title, listing, move, put_record, saved_record,
  set_mode, shown_in, submit_plan, succeed, while_locked, with_site, with_story_out, write_draft,
}
import ./samples { plain_plan }

with scenarios

test "withdraw takes each title once, in order, and none if one is refused" {
  with_site(() => {
    expect succeed("init herald mail post") == "titles: herald, mail, post\n"
    write_draft("trial", plain_plan("trial", ["mail"], released: ["herald", "post"]))
    write_draft("verdict", plain_plan("verdict", ["herald", "post"]))
    expect succeed("submit trial") == "trial: submitted revision 1\n"
    expect succeed("submit verdict") == "verdict: submitted revision 1\n"
    expect succeed("withdraw trial --title post --title herald --title post")
      == "trial: withdrawn from post\ntrial: withdrawn from herald\n"
    expect succeed("catch-up") == ""

    mistyped = embargo("withdraw verdict --title herald --title psot --title post")
    expect mistyped.exit_code == 1 and mistyped.stdout == "" and mistyped.stderr.contains("psot")
    two_sites = run_command("--site other --site site withdraw verdict")
    expect two_sites.exit_code == 2 and two_sites.stdout == "" and two_sites.stderr.contains("site")
    expect succeed("status verdict").lines() == [
      "herald/verdict: embargoed until 2099-01-01T00:00:00Z",
      "post/verdict: embargoed until 2099-01-01T00:00:00Z",
    ]
  })
}

test "no command takes two sites" {
  with_site(() => {
    submit_plan()
    before = listing("site")
    command = each(
      "init sun",
      "submit draft",
      "schedule draft",
      "cancel budget",
      "withdraw budget",
      "catch-up",
      "run",
      "status",
    )
    outcome = embargo(each("--site site {command}", "{command} --site=other"))
    expect outcome.exit_code == 2 and outcome.stderr.contains("--site")
    expect listing("site") == before
  })
}

type Title = herald | post | sun | mail | globe | star
type Trouble = damaged_record | stuck_lock | full_disk

// The story is out in so many titles that a wait for the lock in each would take too long.
fn with_six_titles(scene: fn()) {
  titles = Title.all.map(title => title.name)
  with_story_out(plain_plan("budget", [], released: titles), titles, scene)
}

fn withdraw_in_time(asked: [Title], options: Str = "") -> CommandResult {
  began = checkpoint().since
  outcome =
    embargo("withdraw budget {asked.map(title => "--title {title.name} ").join("")}{options}")
  expect checkpoint().since - began < 15_000
  outcome
}

// The trouble is over when this returns.
fn despite(trouble: Trouble?, scene: concurrent fn()) {
  match trouble {
    none => scene()
    some(:stuck_lock) => while_locked(["budget"], scene)
    some(:damaged_record) => {
      saved = saved_record()
      damage_record()
      scene()
      put_record(saved)
    }
    some(:full_disk) => {
      set_disk_fault(:full, optional: true)
      scene()
      set_disk_fault(:ok)
    }
  }
}

fn covers(asked: [Title], title: Title) -> Bool { asked.is_empty() or asked.has(title) }

fn expect_confirmed(outcome: CommandResult, asked: [Title]) {
  var scopes: List<Str> = if asked.is_empty() { ["every title"] } else { [] }
  for title in asked { scopes.push_unique(title.name) }
  expect outcome.stdout.lines().filter_map(line => line.strip_prefix("budget: withdrawn from "))
    == scopes
}

fn expect_gone_from(asked: [Title]) {
  for title in Title.all { expect (shown_in(title.name) == "") == covers(asked, title) }
}

test "whatever the trouble, the story goes for good from just the titles that are asked for" (
  asked: List<Title>,
  trouble: Trouble?,
) {
  set_time_limit(120s)
  with_six_titles(() => {
    older = saved_record()
    despite(trouble, () => {
      outcome = withdraw_in_time(asked)
      expect outcome.exit_code == 0
      expect_gone_from(asked)
      expect_confirmed(outcome, asked)
    })

    power_loss()
    put_record(older)
    expect succeed("catch-up") == ""
    expect_gone_from(asked)
  })
}

test "whatever the trouble, a title that's refused leaves everything as it was" {
  with_six_titles(() => {
    before = (listing("site"), succeed("status"))
    options = each("--title psot", "--title psot --title post")
    despite(each(none, some(:damaged_record), some(:stuck_lock)), () => {
      outcome = withdraw_in_time([:herald], options)
      expect outcome.exit_code == 1 and outcome.stdout == "" and outcome.stderr.contains("psot")
    })

    expect (listing("site"), succeed("status")) == before
  })
}

test "if only some withdrawals can be saved, just those are confirmed, and all are carried out" {
  with_six_titles(() => {
    _ = succeed("withdraw budget --title post")
    set_mode("site/private", 0o500)
    despite(each(none, some(:damaged_record), some(:stuck_lock)), () => {
      outcome = withdraw_in_time(Title.all)
      expect outcome.exit_code == 1 and outcome.stderr.contains("the withdrawal isn't saved, so")
      expect_gone_from(Title.all)
      expect_confirmed(outcome, [:post])
    })
  })
}

// What the story has had to do with a title whose folder is now a link.
type Past = planned | dropped | unmarked | never_named

fn link_a_title(past: Past) {
  link_title(if past is :never_named { "other" } else { "post" })
  if past is :unmarked { delete_marks() }
  if past is :dropped {
    kept = Title.all.filter(title => title != :post).map(title => title.name)
    write_draft("draft", plain_plan("budget", [], released: kept))
    expect embargo("submit draft").stdout.starts_with("budget: submitted")
  }
}

fn is_readable(title: Title, past: Past) -> Bool {
  if title is :post and past != :never_named { return listing("www-post") != "" }
  shown_in(title.name) != ""
}

test "whatever the trouble, withdraw fails just if a title that's asked for keeps the story" {
  set_time_limit(120s)
  with_six_titles(() => {
    _ = succeed("init other")
    past = each(Past.all)
    link_a_title(past)
    choices: List<List<Title>> = [[], [:herald], [:post], [:post, :herald]]
    asked = each(choices)
    despite(each(none, some(:damaged_record), some(:stuck_lock), some(:full_disk)), () => {
      outcome = withdraw_in_time(asked)
      left = Title.all.filter(title => covers(asked, title) and is_readable(title, past))
      expect outcome.exit_code == if left.is_empty() { 0 } else { 1 }
      if not left.is_empty() {
        expect left == [:post] and past != :never_named and outcome.stderr.contains("public/post")
      }

      expect_confirmed(outcome, asked)
    })

    if past is :never_named { return }
    delete("site/public/post")
    move("www-post", "site/public/post")
    _ = succeed("catch-up")
    expect Title.all.all(title => not covers(asked, title) or shown_in(title.name) == "")
  })
}
