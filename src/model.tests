// Compares the whole program with a plain model of the spec, and runs its commands side by side.
import tasks
import time
import server/scenarios { checkpoint, move_clock, power_loss, start_command, wait, write_file }
import ./newsroom {
  catch_up_with_damaged_record, contents, early_picture, embargo, refusal, set_clock, shown_in,
  submit_plan, succeed, with_site,
}
import ./samples { at, budget_plan }

with scenarios

// Times are whole hours after 10:00, so that they often tie.
type Hour = Int where 0 <= it <= 3
type Title = herald | post | sun
data Window { begins: Hour, extra: Hour }

data Draft {
  herald: Window,
  post: Window,
  sun: Window,
  license: Window,
  lead: Title?,
  ahead: Hour,
  skips_sun: Bool = false,
}

type Step =
  | an_hour_up
  | an_hour_down
  | catch_up
  | submit(Draft)
  | withdraw(Title)
  | damage
  | own_page

fn Window.ends(self) -> Int { @begins + 1 + @extra * 2 }
fn Window.has(self, hour: Int) -> Bool { @begins <= hour < @ends() }

fn Draft.window(self, title: Title) -> Window {
  match title {
    :herald => @herald
    :post => @post
    :sun => @sun
  }
}

fn Draft.titles(self) -> List<Title> {
  Title.all.filter(title => title != :sun or not @skips_sun or @lead == :sun)
}

fn moment_of(hour: Int) -> Moment { at("10:00") + 1h * hour }

fn Window.json(self, start: Str, end: Str) -> Text {
  "\{'{start}': '{time.format(moment_of(@begins))}', '{end}': '{time.format(moment_of(@ends()))}'}"
}

// A head start is half an hour over `ahead`, so the time that a command takes doesn't matter.
fn Draft.json(self) -> Text {
  titles = @titles().map(title => "'{title.name}': {@window(title).json("embargo", "expires")}")
  var plan = "\{'story': 'budget', 'files': ['index.html'], 'titles': \{{titles.join(", ")}}"
  plan += ", 'pictures': \{'late.jpg': {@license.json("from", "until")}}"
  if @lead is some(lead) {
    plan += ", 'head_start': \{'title': '{lead.name}', 'length': '{@ahead}h30m'}"
  }

  (plan + "}").replace("'", `"`)
}

// A title's latest time with the story, and the most hours that it was seen to have had as the
// lead.
data Showing { since: Int, is_up: Bool = true, hours_led: Int = 0 }

data Model {
  draft: Draft,
  named: Set<Title>,
  has_own_page: Bool = false,  // The Sun has one, of the story's name.
  hour: Int = 0,
  showings: Map<Title, Showing> = Map(),
  withdrawn: Set<Title> = Set(),
}

fn Model.is_up(self, title: Title) -> Bool { @showings.get(title)?.is_up == true }

fn Model.is_over(self, title: Title) -> Bool {
  @withdrawn.has(title) or @hour >= @draft.window(title).ends()
}

fn Model.may_show(self, title: Title) -> Bool {
  if not @draft.titles().has(title) { return false }
  if @withdrawn.has(title) or not @draft.window(title).has(@hour) { return false }
  lead = @draft.lead else return true
  if lead == title { return true }
  led = @showings.get(lead) else return false
  led.hours_led > @draft.ahead
    or (@hour > led.since + @draft.ahead and (led.is_up or @is_over(lead)))
}

fn Model.folder(self, title: Title) -> Text {
  if title == :sun and @has_own_page { return "budget budget/own.html" }
  if not @may_show(title) { return "" }
  "budget budget/index.html{if @draft.license.has(@hour) { " budget/late.jpg" } else { "" }}"
}

fn Model.look_at_lead(edit self) {
  lead = @draft.lead else return
  edit led = @showings.get(lead) else return
  if led.is_up and led.hours_led <= @draft.ahead < @hour - led.since {
    led.hours_led = @hour - led.since
  }
}

// Every command takes down what isn't allowed, though only a catch-up publishes.
fn Model.check_takedowns(edit self) {
  for title in Title.all {
    if not @may_show(title) and edit @showings.get(title) is some(showing) { showing.is_up = false }
    expect (shown_in(title.name) != "") == (@is_up(title) or (title == :sun and @has_own_page))
  }
}

fn Model.check_catch_up(edit self) {
  _ = succeed("catch-up")
  @look_at_lead()
  for title in Title.all {
    expect shown_in(title.name) == @folder(title)
    if @may_show(title) and not @is_up(title) {
      @showings[title] = Showing { since: @hour, hours_led: @showings.get(title)?.hours_led else 0 }
    }
  }

  @check_takedowns()
}

fn Model.set_hour(edit self, hour: Int) {
  @hour = hour
  move_clock(moment_of(hour) - Moment.from_ms(checkpoint().at))
}

fn Model.take_step(edit self, step: Step) {
  match step {
    :an_hour_up => {
      @set_hour(@hour + 1)
      @check_catch_up()
    }
    :an_hour_down => {
      power_loss()
      @set_hour(@hour + 1)
    }
    :catch_up => @check_catch_up()
    :own_page => if not @named.has(:sun) {
      write_file("site/public/sun/budget/own.html", "")
      @has_own_page = true
    }
    :submit(next) if @has_own_page and next.titles().has(:sun) => {
      write_file("draft/plan.json", next.json())
      expect refusal("submit draft").contains("already has something named")
    }
    :submit(next) => {
      submit_plan(next.json())
      @look_at_lead()
      @draft = next
      @named.extend(next.titles())
      hour = @hour
      @showings.retain((title, _) => next.titles().has(title) and next.window(title).begins <= hour)
      @check_takedowns()
    }
    :withdraw(title) if not @draft.titles().has(title) => {
      expect refusal("withdraw budget --title {title.name}").contains("has no title")
    }
    :withdraw(title) => {
      _ = succeed("withdraw budget --title {title.name}")
      @withdrawn.add(title)
      if @draft.lead is some(lead) and @is_over(lead) { @look_at_lead() }
      @check_takedowns()
    }
    :damage => {
      catch_up_with_damaged_record()
      @has_own_page = false
      for _, edit showing in @showings { showing.is_up = false }
      @check_takedowns()
    }
  }
}

fn compare_with_model(draft: Draft, steps: [Step]) {
  with_site(() => {
    _ = succeed("init sun")
    var model = Model { draft, named: Set.of(draft.titles()) }
    model.set_hour(0)
    submit_plan(draft.json())
    for step in steps { model.take_step(step) }
    model.check_catch_up()
  })
}

test "the public folders match a plain model" (draft: Draft, steps: [Step; 10]) {
  set_time_limit(120s)
  compare_with_model(draft, steps)
}

// Generated plans seldom let a lead publish and then return, so here every title has seven hours.
fn long_draft(lead: Title?, ahead: Hour) -> Draft {
  window = Window { begins: 0, extra: 3 }
  Draft { herald: window, post: window, sun: window, license: window, lead, ahead }
}

test "head starts that are broken off match the model" (steps: [Step; 10]) {
  set_time_limit(120s)
  long_steps = steps.map(step => match step {
    :submit(draft) => Step.submit(long_draft(draft.lead, draft.ahead))
    else => step
  })

  compare_with_model(long_draft(:herald, 0), [Step.catch_up] + long_steps)
}

test "a withdrawal holds against a publisher and a correction at the same moment" {
  with_site(() => {
    submit_plan()
    set_clock("10:00")
    simulate(only: [], () => {
      _ = start_command("--site site run")
      _ = tasks.all(
        () => embargo("submit draft"),
        () => embargo("catch-up"),
        () => {
          // The simulator may hold the lock's holder back for longer than a withdrawal waits.
          outcome = embargo("withdraw budget")
          expect outcome.exit_code == 0
          expect outcome.stderr.lines().all(line => line.ends_with(`stories/budget": it's busy`))
          expect shown_in("herald") == ""
        },
      )
    })

    wait(5s)
    expect shown_in("herald") == "" and succeed("status").contains("herald/budget: withdrawn")
  })
}

test "two submissions at once beside a publisher are never mixed" {
  with_site(() => {
    write_file("other/plan.json", budget_plan)
    for file in ["index.html", "table.csv", "early.jpg", "late.jpg"] {
      write_file("other/{file}", "other {file}")
    }

    set_clock("10:00")
    _ = start_command("--site site run")
    _ = simulate(
      only: [],
      () => tasks.all(() => succeed("submit draft"), () => succeed("submit other")),
    )
    wait(5s)
    expect shown_in("herald") == early_picture
    expect contents("site/public/herald/budget/index.html").starts_with("other")
      == contents("site/public/herald/budget/early.jpg").starts_with("other")
  })
}
