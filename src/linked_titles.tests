// A title's folder that has been moved elsewhere, with a link in its place.
import server/scenarios
import ./newsroom {
  damage_record, delete, delete_marks, embargo, link_title, listing, move, refusal, shown_in,
  succeed, while_locked, with_story_out, write_draft,
}
import ./samples { plain_plan, preview_plan }
import ./troubles { Title, covers, despite, expect_confirmed, with_six_titles, withdraw_in_time }

with scenarios

fn with_post_linked(scene: fn()) {
  with_story_out(preview_plan, scene: () => {
    link_title("post")
    scene()
  })
}

test "withdraw names a linked title, though the record is damaged" {
  with_post_linked(() => {
    damage_record()
    expect refusal("withdraw budget").contains("public/post") and shown_in("herald") == ""
    expect refusal("submit draft").contains("withdrawn for good")
  })
}

test "withdraw names a linked title, though the lock is stuck" {
  with_post_linked(() => {
    while_locked(["budget"], () => {
      expect refusal("withdraw budget").contains("public/post") and shown_in("herald") == ""
    })

    expect refusal("submit draft").contains("withdrawn for good")
  })
}

test "catch-up names both a damaged record and a linked title" {
  with_post_linked(() => {
    damage_record()
    problems = refusal("catch-up")
    expect problems.contains("is damaged") and problems.contains("public/post")
    expect shown_in("herald") == ""
  })
}

test "a new story can't name a linked title, and is otherwise not held up by it" {
  with_post_linked(() => {
    write_draft("arts", plain_plan("arts", [], released: ["herald", "post"]))
    expect refusal("submit arts").contains("the site has no title post")
    write_draft("arts", plain_plan("arts", [], released: ["herald"]))
    for command in ["submit arts", "status arts", "withdraw arts"] { _ = succeed(command) }
    expect succeed("init sun") == "titles: herald, sun\n"
  })
}

// What the story has had to do with a title whose folder is now a link.
type Past = planned | dropped | unmarked | never_named

fn link_a_title(past: Past) {
  link_title(if past is :never_named { "other" } else { "post" })
  if past is :unmarked { delete_marks() }
  if past is :dropped {
    kept = Title.all.filter(title => title != :post).map(title => title.name)
    write_draft("draft", plain_plan("budget", [], released: kept))
    expect embargo("submit draft").stdout.starts_with("budget: submitted")
  }
}

fn is_readable(title: Title, past: Past) -> Bool {
  if title is :post and past != :never_named { return listing("www-post") != "" }
  shown_in(title.name) != ""
}

test "whatever the trouble, withdraw fails just if a title that's asked for keeps the story" {
  set_time_limit(120s)
  with_six_titles(() => {
    _ = succeed("init other")
    past = each(Past.all)
    link_a_title(past)
    choices: List<List<Title>> = [[], [:herald], [:post], [:post, :herald]]
    asked = each(choices)
    despite(each(none, some(:damaged_record), some(:stuck_lock), some(:full_disk)), () => {
      outcome = withdraw_in_time(asked)
      left = Title.all.filter(title => covers(asked, title) and is_readable(title, past))
      expect outcome.exit_code == if left.is_empty() { 0 } else { 1 }
      if not left.is_empty() {
        expect left == [:post] and past != :never_named and outcome.stderr.contains("public/post")
      }

      expect_confirmed(outcome, asked)
    })

    if past is :never_named { return }
    delete("site/public/post")
    move("www-post", "site/public/post")
    _ = succeed("catch-up")
    expect Title.all.all(title => not covers(asked, title) or shown_in(title.name) == "")
  })
}
