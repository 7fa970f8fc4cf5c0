// A story's record, as it was loaded under the story's lock. Only this module can make a Record,
// and each borrows the lock, so none outlasts it.
import ./names { Name }
import ./site as sites { Site, StoryLock }
import ./stories { Role, Scope, Story }
import ./versions { Submission }

pub type Record {
  lock: read StoryLock,
  pub readonly story: Story,
  // A break or the end of a head start has been noted since the last save.
  pub readonly has_news: Bool = false,
}
  // It's the locked story's record, and not another's.
  claim @story.name() == @lock.name

  claim every method {
    every title: Name {
      if stories.is_withdrawn((old self).story, title) { stories.is_withdrawn(@story, title) }
    }
  }

  // News stays news until it has been saved.
  claim every method {
    if (old self).has_news and not @has_news { Site.save returned _ }
  }

// Returns none if there's no such story.
pub fn Record.load(site: Site, lock: StoryLock) -> Record? {
  from lock
  claim if succeeds {
    last Site.load(_, name) returned saved
      and name == lock.name
      and if result is some(record) { identical(saved, some(record.story)) } else { saved is none }
  }

  Record { lock, story: try site.load(lock.name) }
}

// For a story that has no record yet.
pub fn Record.create(lock: StoryLock, take submission: Submission) -> Record {
  require submission.plan.story == lock.name

  Record { lock, story: Story.new(submission) }
}

pub fn Record.name(self) -> Name { @story.name() }

pub fn Record.save(edit self, site: Site) {
  claim before Site.save(_, story) { identical(story, (old self).story) }
  claim if succeeds { Site.save returned _ }

  site.save(@story)
  @has_news = false
}

pub fn Record.note_public(edit self, title: Name, now: Moment, is_estimate: Bool) {
  claim @story.is_up(title)

  @story.note_public(title, now, is_estimate)
}

pub fn Record.note_switched(edit self, title: Name, now: Moment) {
  @story.note_switched(title, now)
}

pub fn Record.note_seen(edit self, title: Name, is_whole: Bool, now: Moment) {
  claim if not is_whole and (old self).story.current.publications.has(title) {
    @story.current.is_down(title)
  }

  claim if not is_whole and stories.followed((old self).story, title).publications.has(title) {
    stories.followed(@story, title).is_down(title)
  }

  claim if (old self).has_news or @story.is_down(title) != (old self).story.is_down(title) {
    @has_news
  }

  earlier = (@story.is_down(title), @story.unserved_leads())
  @story.note_seen(title, is_whole, now)
  if (@story.is_down(title), @story.unserved_leads()) != earlier { @has_news = true }
}

pub fn Record.note_missed(edit self, role: Role, title: Name) { @story.note_missed(role, title) }
pub fn Record.note_unreported(edit self, line: Str) { @story.note_unreported(line) }
pub fn Record.note_reported(edit self) { @story.note_reported() }

pub fn Record.revise(edit self, role: Role, take submission: Submission, now: Moment) {
  // allow(slow-guard): the titles are compared once for each submission.
  if role is :update { @story.schedule(submission, now) } else { @story.correct(submission, now) }
}

pub fn Record.adopt_update(edit self, now: Moment) { @story.adopt_update(now) }
pub fn Record.cancel_update(edit self, now: Moment) { @story.cancel_update(now) }

pub fn Record.withdraw(edit self, scopes: [Scope], now: Moment) {
  claim every title: Name {
    if stories.is_covered(scopes, title) { stories.is_withdrawn(@story, title) }
  }

  for at, scope in scopes {
    invariant @story.name() == @lock.name
    invariant every title: Name {
      if stories.is_covered(scopes[..at], title) or stories.is_withdrawn((old self).story, title) {
        stories.is_withdrawn(@story, title)
      }
    }

    @story.withdraw(scope, now)
  }
}

pub fn Record.read_withdrawal_marks(edit self, site: Site) {
  site.read_withdrawal_marks(edit @story)
}

pub fn Record.reconcile_marks(edit self, site: Site) { site.reconcile_marks(edit @story) }
