// A title that no plan of a story has named, and that has a page of the same name.
import server/scenarios { read_file, write_file }
import ./main
import ./newsroom {
  catch_up_at, delete, early_picture, embargo, expect_refused, kill_at_each_point, put_link,
  refusal, saved_record, shown_in, stored_files, submit_plan, succeed, with_site, with_story_out,
  write_draft,
}
import ./samples { budget_plan, plain_plan }

with scenarios

const own_page = "site/public/sun/budget/index.html"

fn with_own_page(scene: fn()) {
  with_story_out(scene: () => {
    write_file(own_page, "the Sun's own")
    scene()
    expect read_file(own_page) == "the Sun's own"
  })
}

test "a title that joins the site keeps its page, and nothing reports it" {
  with_own_page(() => {
    command = each("catch-up", "status", "submit draft", "withdraw budget")
    expect not succeed(command).contains("sun")
  })
}

test "a correction can't add a title that has a page of the story's name" {
  with_own_page(() => {
    record = saved_record()
    write_file("draft/plan.json", budget_plan.replace("herald", "sun"))
    expect refusal("submit draft").contains(`"sun" already has something named budget`)
    expect saved_record() == record
    expect not stored_files().contains("2/index.html")
  })
}

test "a takedown without the lock spares it too" {
  with_own_page(() => {
    delete("site/private/stories/budget")
    put_link("site/private/stories/budget")
    expect not embargo(each("catch-up", "withdraw budget")).stdout.contains("sun")
  })
}

test "a new story's name has to be free even in a title that it doesn't name" {
  with_site(() => {
    write_file(own_page, "the Sun's own")
    expect refusal("submit draft").contains(`"sun" already has something named budget`)
  })
}

test "wherever a correction is killed, a title that it drops doesn't keep the story" {
  set_time_limit(120s)
  with_site(() => {
    _ = succeed("init sun")
    submit_plan()
    _ = catch_up_at("10:00")
    write_file("draft/plan.json", budget_plan.replace("herald", "sun"))
    _ = kill_at_each_point("submit draft", 300)
    _ = catch_up_at("10:01")
    expect [shown_in("herald"), shown_in("sun")].sorted() == ["", early_picture]
  })
}

test "a correction that isn't saved doesn't name its titles" {
  with_site(() => {
    _ = succeed("init sun")
    submit_plan()
    write_file("draft/plan.json", budget_plan.replace("herald", "sun"))
    _ = kill_at_each_point("submit draft", 300)
    if saved_record().contains("sun") { return }
    write_file(own_page, "the Sun's own")
    _ = succeed("withdraw budget")
    expect read_file(own_page) == "the Sun's own"
  })
}

test "a story that isn't out yet can't be widened over a title's own page" {
  scenarios.run(main.main, autostart: false, () => {
    write_draft("about", plain_plan("about", ["herald"]))
    write_draft("wider", plain_plan("about", ["herald", "post"]))
    expect succeed("init herald") == "titles: herald\n"
    expect succeed("submit about") == "about: submitted revision 1\n"
    write_file("site/public/post/about/index.html", "About the Post\n")
    expect succeed("catch-up") == ""
    expect_refused("submit wider", "already")
    expect succeed("status about") == "herald/about: embargoed until 2099-01-01T00:00:00Z\n"
  })
}
