// A mark is an empty file that keeps one fact about a story, even if its record is damaged, deleted
// or replaced by an older copy. The fact holds if either says so. There are three kinds:
//
//     withdrawal   private/withdrawn.STORY.DIGEST        it's withdrawn from one title, or from all
//     title        private/named.STORY.DIGEST            one of its plans has named the title
//     switch       .shown.DIGEST, in the update's copy   the title has shown that update
part of site

// Gives the story the withdrawals that only have marks, and marks the withdrawals and titles that
// only its record has.
pub fn Site.reconcile_marks(self, edit story: Story) {
  name = story.name()
  recorded = story.withdrawals()
  @read_withdrawal_marks(edit story)
  for withdrawal in story.withdrawals() {
    // If the record lacks it, whoever made its mark may have been killed before the sync.
    if not recorded.has(withdrawal) or @find_withdrawal_mark(name, withdrawal.scope) is none {
      @mark_withdrawal(name, withdrawal.scope, withdrawal.at)
    }
  }

  @mark_titles(name, story.named_titles())
}

// Adds the withdrawals that are marked for every title, or for one that the story has named.
pub fn Site.read_withdrawal_marks(self, edit story: Story) {
  @read_withdrawal_mark(edit story, :every_title)
  for title in story.named_titles() { @read_withdrawal_mark(edit story, :title(title)) }
}

fn Site.read_withdrawal_mark(self, edit story: Story, scope: Scope) {
  if @find_withdrawal_mark(story.name(), scope) is some(at) { story.withdraw(scope, at) }
}

// Returns the time of the withdrawal, if it has a mark.
pub fn Site.find_withdrawal_mark(self, name: Name, scope: Scope) -> Moment? {
  @top.stat(withdrawal_mark_path(name, scope)).map(mark => mark.modified.moment())
}

pub fn Site.has_withdrawal_mark(self, name: Name, title: Name) -> Bool {
  claim if succeeds and not result {
    Site.find_withdrawal_mark(_, name, Scope.every_title) returned none
      and Site.find_withdrawal_mark(_, name, Scope.title(title)) returned none
  }

  (@find_withdrawal_mark(name, :every_title) else @find_withdrawal_mark(name, :title(title)))
    is not none
}

// A mark that's there already keeps its time, and is only synced.
pub fn Site.mark_withdrawal(self, name: Name, scope: Scope, at: Moment) {
  path = withdrawal_mark_path(name, scope)
  if not @top.exists(path) {
    mark = @top.open_to_write(path, durable: false)
    file_details.set_metadata(mark, modified: system.FileTime.of(at))
  }

  @top.sync(path)
  @top.sync("private")
}

pub fn Site.has_title_mark(self, name: Name, title: Name) -> Bool {
  @top.exists(title_mark_path(name, title))
}

// Only pass titles that a saved plan has named, or a title could lose its own page.
pub fn Site.mark_titles(self, name: Name, titles: [Name]) {
  unmarked = titles.filter(title => not @has_title_mark(name, title))
  if unmarked.is_empty() { return }

  @sync_records()
  for title in unmarked {
    _ = @top.open_to_write(title_mark_path(name, title), durable: false)
  }

  @top.sync("private")
}

fn Site.has_switch_mark(self, update: Version, title: Name) -> Bool {
  @top.exists(switch_mark_path(update, title))
}

pub fn Site.mark_switch(self, update: Version, title: Name) {
  _ = @top.open_to_write(switch_mark_path(update, title))
}

// These have no folder of their own, since a full disk has no room to make one.
fn withdrawal_mark_path(name: Name, scope: Scope) -> Text {
  only = if scope is :title(title) { some(title) } else { none }
  "private/{withdrawal_mark_stem(name)}.{digest(name, only)}"
}

// Returns the name of those marks, up to the last dot. Stories with long names may share it.
pub fn withdrawal_mark_stem(name: Name) -> Text { "withdrawn.{name.first_bytes(200)}" }

fn title_mark_path(name: Name, title: Name) -> Text {
  "private/named.{name.first_bytes(200)}.{digest(name, title)}"
}

// The mark is kept with the update's files, so that it can't be taken for another update's.
fn switch_mark_path(update: Version, title: Name) -> Text {
  "{version_path(update)}/.shown.{digest(update.plan.story, title)}"
}

// Two names may not fit in a file's, so this stands for them.
fn digest(name: Name, title: Name?) -> Text {
  codec.hex(sha256.sha256("{name}/{title else ""}")[..16])
}
