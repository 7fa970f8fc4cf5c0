// A title that no plan of a story has named, and that has a page of the same name.
import server/scenarios { read_file, write_file }
import ./newsroom { catch_up_at, contents, refusal, submit_plan, succeed, with_site }
import ./samples { budget_plan }

with scenarios

const own_page = "site/public/sun/budget/index.html"

fn with_own_page(scene: fn()) {
  with_site(() => {
    submit_plan()
    _ = catch_up_at("10:00")
    write_file(own_page, "the Sun's own")
    scene()
    expect read_file(own_page) == "the Sun's own"
  })
}

test "a title that joins the site keeps its page, and nothing reports it" {
  with_own_page(() => {
    command = each("catch-up", "status", "submit draft", "withdraw budget")
    expect not succeed(command).contains("sun")
  })
}

test "a correction can't add a title that has a page of the story's name" {
  with_own_page(() => {
    record = contents("site/private/records/budget.json")
    write_file("draft/plan.json", budget_plan.replace("herald", "sun"))
    expect refusal("submit draft").contains(`"sun" already has something named budget`)
    expect contents("site/private/records/budget.json") == record
    expect read_file("site/private/stories/budget/revisions/2/index.html") is none
  })
}
