// The story that most tests use. A test's clock starts at 09:00 on its day.
import time

pub const budget_plan = """
  \{
    "story": "budget",
    "files": ["index.html", "table.csv"],
    "pictures": \{
      "early.jpg": \{"from": "2027-03-01T08:00:00Z", "until": "2027-03-01T13:00:00Z"},
      "late.jpg": \{"from": "2027-03-01T14:00:00Z", "until": "9999-12-31T00:00:00Z"}
    },
    "titles": \{
      "post": \{"embargo": "2027-03-01T10:30:00Z", "expires": "2027-03-01T18:00:00Z"},
      "herald": \{"embargo": "2027-03-01T10:00:00Z", "expires": "2027-03-01T17:00:00Z"}
    },
    "head_start": \{"title": "herald", "length": "1h"}
  }
  """

// The logo stands in for both pictures, or each does for the other.
pub const logo_plan: Text =
  standing_in(standing_in(budget_plan, "early.jpg", "logo.jpg"), "late.jpg", "logo.jpg")

pub const mutual_plan: Text =
  standing_in(standing_in(budget_plan, "early.jpg", "late.jpg"), "late.jpg", "early.jpg")

// A preview, and the full story that's to replace it.
pub const preview_plan = """
  \{
    "story": "budget",
    "files": ["index.html", "table.csv"],
    "titles": \{
      "herald": \{"embargo": "2027-03-01T09:30:00Z"},
      "post": \{"embargo": "2027-03-01T09:45:00Z"}
    }
  }
  """

pub const update_plan = """
  \{
    "story": "budget",
    "files": ["index.html", "speech.txt"],
    "titles": \{
      "herald": \{"embargo": "2027-03-01T12:30:00Z"},
      "post": \{"embargo": "2027-03-01T13:00:00Z"},
      "sun": \{"embargo": "2027-03-01T15:00:00Z"}
    },
    "head_start": \{"title": "herald", "length": "2h"}
  }
  """

// The terms are the plan's other fields, with single quotes for double ones.
pub fn plan_of(story: Str, terms: Str, files: [Str] = ["index.html"]) -> Text {
  "\{'story': '{story}', 'files': ['{files.join("', '")}'], {terms}}".replace("'", `"`)
}

// The story is embargoed until 2099 in some titles, and until 2020 in the others.
pub fn plain_plan(story: Str, embargoed: [Str], released: [Str] = []) -> Text {
  terms = released.map(title => "'{title}': \{'embargo': '2020-01-01T00:00:00Z'}")
    + embargoed.map(title => "'{title}': \{'embargo': '2099-01-01T00:00:00Z'}")
  plan_of(story, "'titles': \{{terms.join(", ")}}")
}

// Has the story expire in the title whose embargo is at this time.
pub fn expiring(plan: Str, embargo: Str, expiry: Str) -> Text {
  plan.replace("T{embargo}:00Z\"", "T{embargo}:00Z\", \"expires\": \"2027-03-01T{expiry}:00Z\"")
}

pub fn standing_in(plan: Str, picture: Str, stand_in: Str) -> Text {
  plan.replace("\"{picture}\": \{", "\"{picture}\": \{\"stand_in\": \"{stand_in}\", ")
}

// Takes a time such as "10:30".
pub fn at(time_of_day: Str) -> Moment {
  time.parse("2027-03-01T{time_of_day}:00Z") else panic("{time_of_day} isn't a time")
}
