import ./samples { at, budget_plan, update_plan }

fn submitted(plan: Str) -> Submission { Submission { plan: plans.parse(plan), folder: "files" } }
fn budget() -> Story { Story.new(submitted(budget_plan)) }

fn led_at(time_of_day: Str) -> Story {
  var story = budget()
  story.note_public("herald", at(time_of_day), is_estimate: false)
  story
}

test "a story is allowed from its embargo until it expires" {
  story = budget()
  expect story.verdict("herald", at("10:00") - 1us) == :embargoed(at("10:00"))
  expect story.verdict("herald", at("10:00")) == :allowed
  expect story.verdict("herald", at("17:00") - 1us) == :allowed
  expect story.verdict("herald", at("17:00")) == :expired(at("17:00"))
  expect story.verdict("sun", at("12:00")) == :not_planned
}

test "a head start counts from the first publication, however late that is" {
  expect budget().verdict("post", at("15:00")) == :waiting_for("herald")
  var story = led_at("15:00")
  story.note_public("herald", at("15:30"), is_estimate: false)
  expect story.verdict("post", at("16:00") - 1us) == :behind("herald", at("16:00"))
  expect story.verdict("post", at("16:00")) == :allowed
}

test "the end of a head start doesn't lift another title's embargo" {
  var story = Story.new(submitted(budget_plan.replace(`"1h"`, `"1m"`)))
  story.note_public("herald", at("10:00"), is_estimate: false)
  expect story.verdict("post", at("10:29")) == :embargoed(at("10:30"))
}

test "a picture is visible during its license, and only with its story" {
  story = budget()
  expect story.visible_files("herald", at("09:00")).is_empty()
  expect story.visible_files("herald", at("13:00") - 1us).has("early.jpg")
  expect story.visible_files("herald", at("13:00")) == ["index.html", "table.csv"]
  expect story.visible_files("herald", at("14:00")) == ["index.html", "table.csv", "late.jpg"]
}

test "each embargo, expiry, license and head start is a time to look again" {
  story = led_at("10:15")
  var now = at("09:00")
  for time in ["10:00", "10:30", "11:15", "13:00", "14:00", "17:00", "18:00"] {
    expect story.next_change(now) == at(time)
    now = at(time)
  }
}

// The update is embargoed until 12:30, 13:00 and 15:00, and gives the Herald two hours.
fn updated(take story: Story, plan: Str = update_plan) -> Story {
  story.schedule(submitted(plan), at("09:00"))
  story
}

fn Story.switch_at(edit self, title: Name, time_of_day: Str) {
  @note_switched(title, at(time_of_day))
  @note_public(title, at(time_of_day), is_estimate: false)
}

test "an update's head start counts from its lead's switch, and the others keep what they have" {
  var story = updated(led_at("10:00"))
  expect story.verdict_on(:update, "herald", at("12:30") - 1us) == :embargoed(at("12:30"))
  expect story.verdict_on(:update, "herald", at("12:30")) == :allowed
  expect story.verdict_on(:update, "post", at("14:00")) == :waiting_for("herald")
  story.switch_at("herald", "14:00")
  expect story.verdict_on(:update, "post", at("16:00") - 1us) == :behind("herald", at("16:00"))
  expect story.verdict_on(:update, "post", at("16:00")) == :allowed
  expect story.visible_files("post", at("15:00")) == ["index.html", "table.csv", "late.jpg"]
  expect story.visible_files("herald", at("17:00")) == ["index.html", "speech.txt"]
}

test "a switch waits for the current embargo and head start too, even in an added title" {
  var story = updated(budget(), update_plan.replace("T1", "T0").replace("2h", "1m"))
  expect story.verdict_on(:update, "herald", at("09:00")) == :embargoed(at("10:00"))
  story.switch_at("herald", "10:15")
  title: Name = each("post", "sun")
  expect story.verdict_on(:update, title, at("11:15") - 1us) == :behind("herald", at("11:15"))
  expect story.verdict_on(:update, title, at("11:15")) == :allowed
}

test "where the update has expired, the current version has too" {
  story = updated(
    budget(),
    update_plan.replace(`12:30:00Z"`, `12:30:00Z", "expires": "2027-03-01T14:00:00Z"`),
  )
  expect story.verdict("herald", at("14:00") - 1us) == :allowed
  expect story.verdict("herald", at("14:00")) == :expired(at("14:00"))
}

test "a lead that can still show the update strands nobody, unless each lead waits for the other" {
  expect not updated(budget()).is_stranded(:current, "post", at("17:30"))
  story = updated(budget(), update_plan.replace(`"herald", "length"`, `"post", "length"`))
  expect story.is_stranded(each(Role.all), "post", at("17:30"))
}

test "a record in its first format still opens" {
  story = json.decode_saved<Story>("""
    \{
      "plan": {budget_plan},
      "revision": 2,
      "publications": \{
        "herald": \{"at": "2027-03-01T10:15:00Z", "embargo": "2027-03-01T10:00:00Z", "is_estimate": false}
      },
      "missed": ["post"],
      "unreported": ["a report"],
      "withdrawn_from": \{"herald": "2027-03-01T10:20:00Z"},
      "earlier_titles": ["sun"]
    }
    """)
  expect story.verdict("post", at("11:00")) == :behind("herald", at("11:15"))
  expect story.verdict("herald", at("11:00")) == :withdrawn(at("10:20"))
  expect story.current.revision == 2 and story.current.missed.has("post")
  expect story.unreported == ["a report"] and story.has_named("sun")
}
