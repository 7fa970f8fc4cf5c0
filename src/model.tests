// Compares the whole program with a plain model of the spec, and runs its commands side by side.
import tasks
import time
import server/scenarios { checkpoint, move_clock, power_loss, start_command, wait, write_file }
import ./newsroom {
  contents, early_picture, embargo, set_clock, shown_in, submit_plan, succeed, with_site,
}
import ./samples { at, budget_plan }

with scenarios

// Times are whole hours after 10:00, so that they often tie.
type Hour = Int where 0 <= it <= 3
type Title = herald | post | sun
data Window { begins: Hour, extra: Hour }
data Draft { herald: Window, post: Window, sun: Window, license: Window, lead: Title?, ahead: Hour }
type Step = an_hour_up | an_hour_down | catch_up | submit(Draft) | withdraw(Title)

fn Window.ends(self) -> Int { @begins + 1 + @extra * 2 }
fn Window.has(self, hour: Int) -> Bool { @begins <= hour < @ends() }

fn Draft.window(self, title: Title) -> Window {
  match title {
    :herald => @herald
    :post => @post
    :sun => @sun
  }
}

fn moment_of(hour: Int) -> Moment { at("10:00") + 1h * hour }

fn Window.json(self, start: Str, end: Str) -> Text {
  "\{'{start}': '{time.format(moment_of(@begins))}', '{end}': '{time.format(moment_of(@ends()))}'}"
}

// A head start is half an hour over `ahead`, so the time that a command takes doesn't matter.
fn Draft.json(self) -> Text {
  titles = Title.all.map(title => "'{title.name}': {@window(title).json("embargo", "expires")}")
  var plan = "\{'story': 'budget', 'files': ['index.html'], 'titles': \{{titles.join(", ")}}"
  plan += ", 'pictures': \{'late.jpg': {@license.json("from", "until")}}"
  if @lead is some(lead) {
    plan += ", 'head_start': \{'title': '{lead.name}', 'length': '{@ahead}h30m'}"
  }

  (plan + "}").replace("'", `"`)
}

data Model {
  draft: Draft,
  hour: Int = 0,
  first_shown: Map<Title, Int> = Map(),
  withdrawn: Set<Title> = Set(),
}

fn Model.folder(self, title: Title) -> Text {
  if @withdrawn.has(title) or not @draft.window(title).has(@hour) { return "" }
  if @draft.lead is some(lead) and lead != title {
    first = @first_shown.get(lead) else return ""
    if @hour <= first + @draft.ahead { return "" }
  }

  "budget budget/index.html{if @draft.license.has(@hour) { " budget/late.jpg" } else { "" }}"
}

fn Model.check_catch_up(edit self) {
  _ = succeed("catch-up")
  for title in Title.all {
    expect shown_in(title.name) == @folder(title)
    if @folder(title) != "" and not @first_shown.has(title) { @first_shown[title] = @hour }
  }
}

fn Model.set_hour(edit self, hour: Int) {
  @hour = hour
  move_clock(moment_of(hour) - Moment.from_ms(checkpoint().at))
}

test "the public folders match a plain model" (draft: Draft, steps: [Step; 10]) {
  set_time_limit(120s)
  with_site(() => {
    _ = succeed("init sun")
    var model = Model { draft }
    model.set_hour(0)
    submit_plan(draft.json())
    for step in steps {
      match step {
        :an_hour_up => {
          model.set_hour(model.hour + 1)
          model.check_catch_up()
        }
        :an_hour_down => {
          power_loss()
          model.set_hour(model.hour + 1)
        }
        :catch_up => model.check_catch_up()
        :submit(next) => {
          submit_plan(next.json())
          model.draft = next
          hour = model.hour
          model.first_shown.retain((title, _) => next.window(title).begins <= hour)
        }
        :withdraw(title) => {
          _ = succeed("withdraw budget --title {title.name}")
          model.withdrawn.add(title)
        }
      }
    }

    model.check_catch_up()
  })
}

test "a withdrawal holds against a publisher and a correction at the same moment" {
  with_site(() => {
    submit_plan()
    set_clock("10:00")
    simulate(only: [], () => {
      _ = start_command("--site site run")
      _ = tasks.all(
        () => embargo("submit draft"),
        () => embargo("catch-up"),
        () => {
          _ = succeed("withdraw budget")
          expect shown_in("herald") == ""
        },
      )
    })

    wait(5s)
    expect shown_in("herald") == "" and succeed("status").contains("herald/budget: withdrawn")
  })
}

test "two submissions at once beside a publisher are never mixed" {
  with_site(() => {
    write_file("other/plan.json", budget_plan)
    for file in ["index.html", "table.csv", "early.jpg", "late.jpg"] {
      write_file("other/{file}", "other {file}")
    }

    set_clock("10:00")
    _ = start_command("--site site run")
    _ = simulate(
      only: [],
      () => tasks.all(() => succeed("submit draft"), () => succeed("submit other")),
    )
    wait(5s)
    expect shown_in("herald") == early_picture
    expect contents("site/public/herald/budget/index.html").starts_with("other")
      == contents("site/public/herald/budget/early.jpg").starts_with("other")
  })
}
