// A withdrawal holds, whatever happens to the story's record.
import server/scenarios { write_file }
import ./newsroom {
  catch_up_at, contents, delete, refusal, shown_in, submit_plan, succeed, with_site,
}

with scenarios

const record = "site/private/records/budget.json"

fn saved_record() -> Text { contents("site/private/records/budget.json") }
fn delete_record() { delete("site/private/records/budget.json") }

test "an older copy of its record doesn't bring a withdrawn story back" {
  with_site(() => {
    submit_plan()
    _ = catch_up_at("10:00")
    older = saved_record()
    _ = succeed("withdraw budget")
    write_file(record, older)
    expect catch_up_at("12:00").is_empty() and shown_in("herald") == ""
    expect succeed("status").contains("herald/budget: withdrawn at 2027-03-01T10:00:00Z")
  })
}

test "a withdrawn story can't be submitted once its record is deleted or damaged" {
  with_site(() => {
    submit_plan()
    _ = succeed("withdraw budget")
    if each(true, false) { delete_record() } else { write_file(record, "") }
    expect refusal("submit draft").contains("has been withdrawn for good")
  })
}
