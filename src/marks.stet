// Each withdrawal has a mark, which is kept apart from the story's record so as to outlast it. A
// story is withdrawn if either says so. The same goes for each title that it has named.
import ./names { Name }
import ./site as sites { Site }
import ./stories { Story, Withdrawal, is_withdrawn }

// Adds the withdrawals that are marked for every title, or for one of these.
pub fn read(site: Site, edit story: Story, titles: [Name]) {
  read_one(site, edit story, only: none)
  for title in titles { read_one(site, edit story, title) }
}

fn read_one(site: Site, edit story: Story, only: Name?) {
  if site.find_mark(story.name(), only) is some(at) { story.withdraw(only, at) }
}

// Gives the story the withdrawals that only have marks, and marks whatever only its record has.
pub fn reconcile(site: Site, edit story: Story) {
  name = story.name()
  recorded = story.withdrawals()
  read(site, edit story, story.named_titles())
  for withdrawal in story.withdrawals() {
    // If the record lacks it, whoever made its mark may have been killed before the sync.
    if not recorded.has(withdrawal) or site.find_mark(name, withdrawal.only) is none {
      site.save_mark(name, withdrawal)
    }
  }

  site.mark_titles(name, story.named_titles())
}
