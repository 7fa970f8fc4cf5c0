// Compares the whole program with a plain model of the spec.
import time
import server/scenarios { checkpoint, move_clock, power_loss, write_file }
import ./newsroom {
  catch_up_with_damaged_record, contents, refusal, shown_in, submit_plan, succeed, with_site,
}
import ./samples { at, standing_in }

with scenarios

// Times are whole hours after 10:00, so that they often tie.
type Hour = Int where 0 <= it <= 3
type Title = herald | post | sun
data Window { begins: Hour, extra: Hour }

// What stands in for late.jpg. The picture is early.jpg, which has a license of its own.
type StandIn = unlisted | listed | picture(Window)

data Draft {
  herald: Window,
  post: Window,
  sun: Window,
  license: Window,
  lead: Title?,
  ahead: Hour,
  skips_sun: Bool = false,
  stand_in: StandIn? = none,
}

type Step =
  | an_hour_up
  | an_hour_down
  | catch_up
  | submit(Draft)
  | schedule(Draft)
  | cancel
  | withdraw(Title)
  | damage
  | own_page

fn Window.ends(self) -> Int { @begins + 1 + @extra * 2 }
fn Window.has(self, hour: Int) -> Bool { @begins <= hour < @ends() }

fn Draft.window(self, title: Title) -> Window {
  match title {
    :herald => @herald
    :post => @post
    :sun => @sun
  }
}

fn Draft.titles(self) -> List<Title> {
  Title.all.filter(title => title != :sun or not @skips_sun or @lead == :sun)
}

table stand_in_file(stand_in: StandIn) -> Str {
  :unlisted   => "notes.txt"
  :listed     => "index.html"
  :picture(_) => "early.jpg"
}

// Returns each public name, in order, with the file whose bytes it holds.
fn Draft.files(self, hour: Int) -> Map<Text, Text> {
  var files = Map<Text, Text>()
  if @stand_in is some(:picture(license)) and license.has(hour) { files["early.jpg"] = "early.jpg" }
  files["index.html"] = "index.html"
  if @license.has(hour) {
    files["late.jpg"] = "late.jpg"
  } else if @stand_in is some(stand_in)
      and (stand_in is not :picture(_) or files.has("early.jpg")) {
    files["late.jpg"] = stand_in_file(stand_in)
  }

  files
}

fn moment_of(hour: Int) -> Moment { at("10:00") + 1h * hour }

fn Window.json(self, start: Str, end: Str) -> Text {
  "\{'{start}': '{time.format(moment_of(@begins))}', '{end}': '{time.format(moment_of(@ends()))}'}"
}

// A head start is half an hour over `ahead`, so the time that a command takes doesn't matter.
fn Draft.json(self) -> Text {
  titles = @titles().map(title => "'{title.name}': {@window(title).json("embargo", "expires")}")
  var plan = "\{'story': 'budget', 'files': ['index.html'], 'titles': \{{titles.join(", ")}}"
  plan += ", 'pictures': \{'late.jpg': {@license.json("from", "until")}"
  if @stand_in is some(:picture(license)) {
    plan += ", 'early.jpg': {license.json("from", "until")}"
  }

  plan += "}"
  if @lead is some(lead) {
    plan += ", 'head_start': \{'title': '{lead.name}', 'length': '{@ahead}h30m'}"
  }

  plan = (plan + "}").replace("'", `"`)
  if @stand_in is some(stand_in) {
    standing_in(plan, "late.jpg", stand_in_file(stand_in))
  } else {
    plan
  }
}

// A title's latest time with the story, and the most hours that it was seen to have had as the
// lead.
data Showing { since: Int, is_up: Bool = true, hours_led: Int = 0 }

data Edition { draft: Draft, text: Text, showings: Map<Title, Showing> = Map() }

fn Edition.names(self, title: Title) -> Bool { @draft.titles().has(title) }
fn Edition.is_up(self, title: Title) -> Bool { @showings.get(title)?.is_up == true }

fn Edition.is_embargoed(self, title: Title, hour: Int) -> Bool {
  @names(title) and hour < @draft.window(title).begins
}

fn Edition.has_expired(self, title: Title, hour: Int) -> Bool {
  @names(title) and hour >= @draft.window(title).ends()
}

fn Edition.holds_back(self, title: Title, hour: Int, is_over: fn(Title) -> Bool) -> Bool {
  lead = @draft.lead else return false
  if lead == title { return false }
  led = @showings.get(lead) else return true
  not (led.hours_led > @draft.ahead
    or (hour > led.since + @draft.ahead and (led.is_up or is_over(lead))))
}

fn Edition.unserved_lead(self) -> Title? {
  lead = try @draft.lead
  if (try @showings.get(lead)).hours_led <= @draft.ahead { lead } else { none }
}

fn Edition.look_at_lead(edit self, hour: Int) {
  edit led = @showings[@unserved_lead() else return]
  if led.is_up and @draft.ahead < hour - led.since { led.hours_led = hour - led.since }
}

fn Edition.put_up(edit self, title: Title, hour: Int) {
  if @is_up(title) { return }
  @showings[title] = Showing { since: hour, hours_led: @showings.get(title)?.hours_led else 0 }
}

fn Edition.take_down(edit self, title: Title) {
  if edit @showings.get(title) is some(showing) { showing.is_up = false }
}

fn Edition.replace(edit self, draft: Draft, text: Str, hour: Int, spared: Set<Title>) {
  @draft = draft
  @text = text
  @showings.retain(
    (title, _) => spared.has(title)
      or (draft.titles().has(title) and draft.window(title).begins <= hour)
  )
}

data Model {
  current: Edition,  // Its showings are of either version.
  update: Edition? = none,
  switched: Set<Title> = Set(),
  was_update_shown: Bool = false,
  named: Set<Title>,
  has_own_page: Bool = false,  // The Sun has one, of the story's name.
  hour: Int = 0,
  withdrawn: Set<Title> = Set(),
  drafts: Int = 0,
}

fn Model.edition(self, title: Title) -> Edition {
  if @switched.has(title) { @update else panic("there's no update") } else { @current }
}

fn Model.is_update_over(self, title: Title) -> Bool {
  @withdrawn.has(title) or @update?.has_expired(title, @hour) == true
}

fn Model.is_over(self, title: Title) -> Bool {
  @is_update_over(title) or @edition(title).has_expired(title, @hour)
}

fn Model.current_holds_back(self, title: Title) -> Bool {
  @current.is_embargoed(title, @hour) or @current.holds_back(title, @hour, lead => @is_over(lead))
}

fn Model.update_allows(self, title: Title) -> Bool {
  update = @update else return false
  update.names(title)
    and not @is_update_over(title)
    and not update.is_embargoed(title, @hour)
    and not update.holds_back(title, @hour, lead => @is_update_over(lead))
}

fn Model.may_show(self, title: Title) -> Bool {
  if @switched.has(title) { return @update_allows(title) }
  @current.names(title) and not @is_over(title) and not @current_holds_back(title)
}

fn Model.folder(self, title: Title) -> Text {
  if title == :sun and @has_own_page { return "budget budget/own.html" }
  if not @may_show(title) { return "" }
  "budget " + @edition(title).draft.files(@hour).map((file, _) => "budget/{file}").join(" ")
}

fn Model.look_at_leads(edit self) {
  @current.look_at_lead(@hour)
  if edit @update is some(update) { update.look_at_lead(@hour) }
}

// A head start that has run out by the clock stays so.
fn Model.settle_head_start(edit self) {
  lead = @current.unserved_lead() else return
  ahead = @current.draft.ahead
  if @is_over(lead) and @hour > @current.showings[lead].since + ahead {
    @current.showings[lead].hours_led = ahead + 1
  }
}

fn Model.switch(edit self, title: Title) {
  if @current.has_expired(title, @hour) {
    @settle_head_start()
    if @current.unserved_lead() == title { @current.showings[title].is_up = true }
  }

  @switched.add(title)
  @was_update_shown = true
}

fn Model.put_up(edit self, title: Title) {
  @current.put_up(title, @hour)
  if @switched.has(title) and edit @update is some(update) { update.put_up(title, @hour) }
}

fn Model.take_down(edit self, title: Title) {
  @current.take_down(title)
  if edit @update is some(update) { update.take_down(title) }
}

fn Model.adopt_update(edit self) {
  update = copy (@update else return)
  if not update.draft.titles().all(title => @switched.has(title) or @is_update_over(title)) {
    return
  }

  @current = update
  @update = none
  @switched.clear()
  @was_update_shown = false
}

fn Model.take_down_forbidden(edit self) {
  for title in Title.all {
    if not @may_show(title) { @take_down(title) }
  }
}

// Every command takes down what isn't allowed, though only a catch-up publishes.
fn Model.check_takedowns(edit self) {
  @take_down_forbidden()
  for title in Title.all {
    edition = @edition(title)
    expect (shown_in(title.name) != "")
      == (edition.is_up(title) or (title == :sun and @has_own_page))
    if edition.is_up(title) {
      expect contents("site/public/{title.name}/budget/index.html") == "{edition.text} index.html"
    }
  }
}

fn Model.check_catch_up(edit self) {
  _ = succeed("catch-up")
  @look_at_leads()
  @take_down_forbidden()
  for title in Title.all {
    if not @switched.has(title) and @update_allows(title) and not @current_holds_back(title) {
      @switch(title)
    }

    expect shown_in(title.name) == @folder(title)
    if not @may_show(title) { continue }
    @put_up(title)
    edition = @edition(title)
    for file, source in edition.draft.files(@hour) {
      expect contents("site/public/{title.name}/budget/{file}") == "{edition.text} {source}"
    }
  }

  @check_takedowns()
  @adopt_update()
  status = succeed("status")
  expect not status.contains("OVERDUE") and status.contains("update:") == (@update is not none)
}

fn Model.set_hour(edit self, hour: Int) {
  @hour = hour
  move_clock(moment_of(hour) - Moment.from_ms(checkpoint().at))
}

// What a command would find, if it's refused and so changes nothing.
fn Model.outlook(self) -> Model {
  var model = copy self
  model.adopt_update()
  model
}

fn Model.hand_in(edit self, next: Draft, is_update: Bool) {
  @drafts += 1
  text = "draft {@drafts}"
  write_file("draft/plan.json", next.json())
  for file in ["index.html", "early.jpg", "late.jpg", "notes.txt"] {
    write_file("draft/{file}", "{text} {file}")
  }

  command = if is_update { "schedule draft" } else { "submit draft" }
  has_sun = next.titles().has(:sun)
  found = @outlook()
  is_sun_left_out = if is_update {
    found.current.names(:sun) and not has_sun
  } else {
    has_sun and found.update?.names(:sun) == false
  }

  if is_sun_left_out {
    expect refusal(command).contains("has to name sun")
    return
  }

  if @has_own_page and has_sun {
    expect refusal(command).contains("already has something named")
    return
  }

  _ = succeed(command)
  @look_at_leads()
  @adopt_update()
  @named.extend(next.titles())
  if is_update {
    @schedule(next, text)
  } else {
    @current.replace(next, text, @hour, spared: @switched)
  }

  @check_takedowns()
}

fn Model.schedule(edit self, next: Draft, text: Str) {
  @settle_head_start()
  if edit @update is some(update) {
    update.replace(next, text, @hour, spared: Set())
  } else {
    @update = Edition { draft: next, text }
  }

  @switched.retain(title => next.titles().has(title))
  @current.showings.retain((title, _) => next.titles().has(title))
  for title in @switched.keys() {
    if @may_show(title) { @put_up(title) }
  }
}

fn Model.take_step(edit self, step: Step) {
  match step {
    :an_hour_up => {
      @set_hour(@hour + 1)
      @check_catch_up()
    }
    :an_hour_down => {
      power_loss()
      @set_hour(@hour + 1)
    }
    :catch_up => @check_catch_up()
    :own_page => if not @named.has(:sun) {
      write_file("site/public/sun/budget/own.html", "")
      @has_own_page = true
    }
    :submit(next) => @hand_in(next, is_update: false)
    :schedule(next) => @hand_in(next, is_update: true)
    :cancel if @outlook().update is none => expect refusal("cancel budget").contains("no update")
    :cancel if @was_update_shown => expect refusal("cancel budget").contains("already shown")
    :cancel => {
      _ = succeed("cancel budget")
      @settle_head_start()
      @update = none
    }
    :withdraw(title) if not @current.names(title) and @update?.names(title) != true => {
      expect refusal("withdraw budget --title {title.name}").contains("has no title")
    }
    :withdraw(title) => {
      _ = succeed("withdraw budget --title {title.name}")
      @withdrawn.add(title)
      leads = [@current.unserved_lead(), @update?.unserved_lead()].filter_map(lead => lead)
      if leads.any(lead => not @may_show(lead) or not @current.is_up(lead)) { @look_at_leads() }
      @check_takedowns()
    }
    :damage => {
      catch_up_with_damaged_record()
      @has_own_page = false
      for title in Title.all { @take_down(title) }
      @check_takedowns()
    }
  }
}

fn compare_with_model(draft: Draft, steps: [Step]) {
  with_site(() => {
    _ = succeed("init sun")
    var model = Model { current: Edition { draft, text: "first" }, named: Set.of(draft.titles()) }

    model.set_hour(0)
    submit_plan(draft.json())
    for step in steps { model.take_step(step) }
    model.check_catch_up()
  })
}

test "the public folders match a plain model" (draft: Draft, steps: [Step; 10]) {
  set_time_limit(120s)
  compare_with_model(draft, steps)
}

// Generated plans seldom let a lead publish and then return, so here every title has seven hours.
fn long_draft(lead: Title?, ahead: Hour) -> Draft {
  window = Window { begins: 0, extra: 3 }
  Draft { herald: window, post: window, sun: window, license: window, lead, ahead }
}

test "head starts that are broken off match the model" (steps: [Step; 10]) {
  set_time_limit(120s)
  long_steps = steps.map(step => match step {
    :submit(draft) => Step.submit(long_draft(draft.lead, draft.ahead))
    :schedule(draft) => Step.schedule(long_draft(draft.lead, draft.ahead))
    else => step
  })

  compare_with_model(long_draft(:herald, 0), [Step.catch_up] + long_steps)
}

// Time passes after each step, so that titles come to switch.
test "an update's progress matches the model" (
  draft: Draft,
  update: Draft,
  steps: [Step; 6],
  is_long: Bool,
) {
  set_time_limit(120s)
  current = if is_long { long_draft(draft.lead, draft.ahead) } else { draft }
  next = Draft { ..update, skips_sun: false }
  compare_with_model(
    current,
    [Step.schedule(next), :catch_up] + steps.flat_map(step => [step, Step.an_hour_up]),
  )
}
