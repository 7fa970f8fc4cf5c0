// A story's folder that changes while it's being handed in.
import io
import server/scenarios { main_host, write_file }
import ./newsroom {
  contents, listing, pause_at, pause_at_each_point, revision_path, saved_record, submit_plan,
  with_site,
}
import ./samples { logo_plan }

with scenarios

const sources: List<Text> = ["index.html", "table.csv", "early.jpg", "late.jpg", "logo.jpg"]

type Way = overwrite | replace

// Each file keeps its size.
fn save_next(file: Str, way: Way) {
  path: Path = "draft/{file}"
  text = contents(path).replace("first", "later").replace("T10:00", "T16:00")
  main_host().run_function(() => {
    match way {
      :overwrite => io.open_to_write(path).write_at(0, text) catch e { panic("{e}") }
      :replace => io.save(path, text) catch e { panic("{e}") }
    }
  })
}

// Returns the files that were stored as `save_next` left them. The plan is in the record.
fn stored_as_next() -> List<Text> {
  var files = List<Text>()
  if saved_record().contains("T16:00") { files.push("plan.json") }
  folder = revision_path(2)
  files + sources.filter(file => contents("{folder}/{file}") == "later {file}")
}

fn site_state() -> (Text, Text) { (listing("site"), saved_record()) }

test "whenever its folder changes, a story is stored as it was at one moment, or not at all" {
  set_time_limit(120s)
  with_site(() => {
    write_file("draft/logo.jpg", "first logo.jpg")
    submit_plan(logo_plan)
    before = site_state()
    (command, way) = (each("submit draft", "schedule draft"), each(Way.all))
    changed =
      each("plan.json table.csv", "index.html late.jpg", "early.jpg logo.jpg").words().list()
    most_operations = 150
    operation = each(1..=most_operations)
    (outcome, was_saved) = pause_at(operation, command, () => {
      for file in changed { save_next(file, way) }
      site_state().1 != before.1
    })

    if operation == most_operations { expect was_saved == true }  // So all of the copy was tried.
    if outcome.exit_code == 0 {
      expect stored_as_next().is_empty() or stored_as_next().join(" ") == changed.join(" ")
    } else {
      expect outcome.exit_code == 1 and outcome.stdout == "" and site_state() == before
      expect outcome.stderr.contains("changed")
        and changed.any(file => outcome.stderr.contains(file))
    }
  })
}

test "a change to a file that the plan doesn't name is no reason to refuse a story" {
  with_site(() => {
    (outcome, _) = pause_at_each_point("submit draft", 220, () => save_next("notes.txt", :replace))
    expect outcome.exit_code == 0
  })
}
