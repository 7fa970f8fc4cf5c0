// Helpers for tests of `withdraw` in the face of trouble.
import server/scenarios { CommandResult, checkpoint, set_disk_fault }
import ./newsroom { damage_record, embargo, put_record, saved_record, while_locked, with_story_out }
import ./samples { plain_plan }

pub type Title = herald | post | sun | mail | globe | star
pub type Trouble = damaged_record | stuck_lock | full_disk

// The story is out in so many titles that a wait for the lock in each would take too long.
pub fn with_six_titles(scene: fn()) {
  titles = Title.all.map(title => title.name)
  with_story_out(plain_plan("budget", [], released: titles), titles, scene)
}

pub fn withdraw_in_time(asked: [Title], options: Str = "") -> CommandResult {
  began = checkpoint().since
  outcome =
    embargo("withdraw budget {asked.map(title => "--title {title.name} ").join("")}{options}")
  expect checkpoint().since - began < 15_000
  outcome
}

// The trouble is over when this returns.
pub fn despite(trouble: Trouble?, scene: concurrent fn()) {
  match trouble {
    none => scene()
    some(:stuck_lock) => while_locked(["budget"], scene)
    some(:damaged_record) => {
      saved = saved_record()
      damage_record()
      scene()
      put_record(saved)
    }
    some(:full_disk) => {
      set_disk_fault(:full, optional: true)
      scene()
      set_disk_fault(:ok)
    }
  }
}

pub fn covers(asked: [Title], title: Title) -> Bool { asked.is_empty() or asked.has(title) }

pub fn expect_confirmed(outcome: CommandResult, asked: [Title]) {
  var scopes: List<Str> = if asked.is_empty() { ["every title"] } else { [] }
  for title in asked { scopes.push_unique(title.name) }
  expect outcome.stdout.lines().filter_map(line => line.strip_prefix("budget: withdrawn from "))
    == scopes
}
