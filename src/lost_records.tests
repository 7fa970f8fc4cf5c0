// A withdrawal holds, whatever happens to the story's record.
import server/scenarios {
  becomes_true, main_host, move_clock, power_loss, start_command, wait, write_file,
}
import ./newsroom {
  catch_up_at, damage_record, delete, delete_marks, delete_record, early_picture, embargo,
  kill_at_each_point, put_link, put_record, refusal, saved_record, set_mode, shown_in, submit_plan,
  succeed, while_locked, with_site, with_story_out,
}
import ./samples { at, budget_plan }
import ./site { Site }

with scenarios

test "an older copy of its record doesn't bring a withdrawn story back" {
  with_story_out(scene: () => {
    older = saved_record()
    _ = succeed("withdraw budget")
    put_record(older)
    expect catch_up_at("12:00").is_empty() and shown_in("herald") == ""
    expect succeed("status").contains("herald/budget: withdrawn at 2027-03-01T10:00:00Z")
  })
}

test "a withdrawn story can't be submitted once its record is deleted or damaged" {
  with_site(() => {
    submit_plan()
    _ = succeed("withdraw budget")
    if each(true, false) { delete_record() } else { damage_record() }
    expect refusal("submit draft").contains("has been withdrawn for good")
  })
}

// The next submission of the draft names the Post for the first time.
fn submit_without_post() {
  _ = succeed("init sun")
  submit_plan(budget_plan.replace("post", "sun"))
  write_file("draft/plan.json", budget_plan)
}

test "a record from before a title was added doesn't leave the story up there" {
  with_site(() => {
    submit_without_post()
    older = saved_record()
    submit_plan()
    for time in ["10:00", "11:01"] { _ = catch_up_at(time) }
    write_file("site/public/globe/budget/index.html", "first index.html")  // This is its own.
    put_record(older)
    expect succeed("status").ends_with("post/budget: not in the plan, OVERDUE for a takedown\n")
    _ = embargo(each("withdraw budget", "withdraw budget --title post", "catch-up"))
    expect shown_in("post") == "" and shown_in("globe") == "budget budget/index.html"
  })
}

// The Post is showing the story, and its record is from before the Post was added.
fn restore_record_without_post(has_marks: Bool) {
  submit_without_post()
  older = saved_record()
  submit_plan()
  for time in ["10:00", "11:01"] { _ = catch_up_at(time) }
  if not has_marks { delete_marks() }
  power_loss()
  put_record(older)
}

test "nor does submitting it again without that title, wherever that's killed" {
  set_time_limit(120s)
  with_site(() => {
    restore_record_without_post(has_marks: each(true, false))
    write_file("site/public/globe/budget/index.html", "first index.html")  // This is its own.
    write_file("draft/plan.json", budget_plan.replace("post", "sun"))
    _ = kill_at_each_point("submit draft", 400)
    _ = succeed("withdraw budget")
    expect shown_in("post") == "" and shown_in("globe") == "budget budget/index.html"
  })
}

test "if the titles can't be listed, withdraw doesn't overlook one that an older record lacks" {
  with_site(() => {
    restore_record_without_post(has_marks: true)
    set_mode("site/public", 0o311)
    command = each("withdraw budget", "withdraw budget --title herald --title post")
    while_locked(if each(true, false) { ["budget"] } else { [] }, () => {
      expect refusal(command).contains("site/public") and shown_in("herald") == ""
    })
  })
}

test "a title that an older record lacks can be named again" {
  with_site(() => {
    restore_record_without_post(has_marks: true)
    submit_plan()
    expect succeed("status").contains("post/budget: ")
  })
}

test "a catch-up marks the titles that only the record has" {
  with_site(() => {
    submit_without_post()
    older = saved_record()
    submit_plan()
    delete_marks()
    _ = succeed("catch-up")
    put_record(older)
    write_file("site/public/post/budget/index.html", "")
    _ = succeed("withdraw budget --title post")
    expect shown_in("post") == ""
  })
}

test "a catch-up protects a withdrawal that's only in the record, even without the lock" {
  with_site(() => {
    submit_plan()
    older = saved_record()
    _ = succeed(each("withdraw budget", "withdraw budget --title herald"))
    delete_marks()
    if each(false, true) {
      delete("site/private/stories/budget")
      put_link("site/private/stories/budget")
    }

    move_clock(3h)
    _ = embargo("catch-up")
    power_loss()
    put_record(older)
    expect succeed("status").contains("herald/budget: withdrawn at 2027-03-01T09:00:00Z")
  })
}

test "a running publisher finishes a withdrawal that left only its mark" {
  with_site(() => {
    submit_plan()
    move_clock(1h)
    _ = start_command("--site site run")
    wait(5s)
    expect shown_in("herald") == early_picture
    main_host().run_function(() => {
      Site.open("site").mark_withdrawal("budget", :every_title, at("10:00")) catch e {
        panic("{e}")
      }
    })

    expect becomes_true(2s, () => shown_in("herald") == "")
  })
}

type Title = herald | post
type Hours = Int where 0 <= it <= 2

type Step =
  | withdraw(Title?)
  | catch_up(after: Hours)
  | submit
  | restore_record(version: u8)
  | damage_record
  | delete_record
  | cut_power

type RecordState = readable | damaged | deleted

data History {
  state: RecordState = :readable,
  versions: List<Text> = [],
  confirmed: List<Title?> = [],  // None stands for every title.
}

fn History.take_step(edit self, step: Step) {
  if @state is :readable { @versions.push(saved_record()) }
  match step {
    :withdraw(only) => {
      option = only.map(title => "--title {title.name}") else ""
      is_known = match @state {
        :readable => only != :post or saved_record().contains("post") or shown_in("post") != ""
        :damaged => true
        :deleted => false
      }

      is_confirmed = embargo("withdraw budget {option}").exit_code == 0
      expect is_confirmed == is_known
      if is_confirmed { @confirmed.push(only) }
    }
    :catch_up(hours) => {
      move_clock(1h * hours)
      _ = embargo("catch-up")  // It fails for a damaged record, or one whose files are gone.
    }
    :submit if @confirmed.has(none) => expect refusal("submit draft").contains("withdrawn for good")
    :submit => if embargo("submit draft").exit_code == 0 { @state = :readable }
    :restore_record(version) => {
      put_record(@versions[Int(version) % @versions.size])
      @state = :readable
    }
    :damage_record => {
      damage_record()
      @state = :damaged
    }
    :delete_record => {
      delete_record()
      @state = :deleted
    }
    :cut_power => power_loss()
  }
}

fn History.check_withdrawals(self) {
  for title in Title.all {
    if not @confirmed.has(none) and not @confirmed.has(title) { continue }
    expect shown_in(title.name) == ""
    if @state is :readable and (saved_record().contains(title.name) or @confirmed.has(title)) {
      expect succeed("status").contains("{title.name}/budget: withdrawn")
    }
  }
}

test "whatever happens to its record, a confirmed withdrawal holds" (
  is_out: Bool,
  steps: [Step; 12],
) {
  set_time_limit(120s)
  with_site(() => {
    submit_without_post()
    var history = History { versions: [saved_record()] }
    submit_plan()
    if is_out {
      for time in ["10:00", "11:01"] { _ = catch_up_at(time) }
    }

    for step in steps {
      history.take_step(step)
      history.check_withdrawals()
    }
  })
}
