// A title's folder that has been moved elsewhere, with a link in its place.
import server/scenarios
import ./newsroom {
  damage_record, link_title, refusal, shown_in, succeed, while_locked, with_story_out, write_draft,
}
import ./samples { plain_plan, preview_plan }

with scenarios

fn with_post_linked(scene: fn()) {
  with_story_out(preview_plan, scene: () => {
    link_title("post")
    scene()
  })
}

test "withdraw names a linked title, though the record is damaged" {
  with_post_linked(() => {
    damage_record()
    expect refusal("withdraw budget").contains("public/post") and shown_in("herald") == ""
    expect refusal("submit draft").contains("withdrawn for good")
  })
}

test "withdraw names a linked title, though the lock is stuck" {
  with_post_linked(() => {
    while_locked(["budget"], () => {
      expect refusal("withdraw budget").contains("public/post") and shown_in("herald") == ""
    })

    expect refusal("submit draft").contains("withdrawn for good")
  })
}

test "catch-up names both a damaged record and a linked title" {
  with_post_linked(() => {
    damage_record()
    problems = refusal("catch-up")
    expect problems.contains("is damaged") and problems.contains("public/post")
    expect shown_in("herald") == ""
  })
}

test "a new story can't name a linked title, and is otherwise not held up by it" {
  with_post_linked(() => {
    write_draft("arts", plain_plan("arts", [], released: ["herald", "post"]))
    expect refusal("submit arts").contains("the site has no title post")
    write_draft("arts", plain_plan("arts", [], released: ["herald"]))
    for command in ["submit arts", "status arts", "withdraw arts"] { _ = succeed(command) }
    expect succeed("init sun") == "titles: herald, sun\n"
  })
}
