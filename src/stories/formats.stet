// How a record is saved, and how one from an earlier release is read.
part of stories

pub Story is Json {
  is_saved = true
  version = 2

  fn upgrade(take old: StoryV1) -> Story {
    StoryV1 {
      plan,
      revision,
      publications,
      missed,
      unreported,
      withdrawn,
      withdrawn_from,
      earlier_titles,
    } = take old

    current = Version.restore(plan, revision, publications, missed)
    Story {
      current,
      last_revision: revision,
      unreported,
      withdrawn,
      withdrawn_from,
      earlier_titles,
    }
  }
}

// A record as it was saved before a story could have an update.
data StoryV1 {
  plan: Plan,
  revision: Int = 1,
  publications: Map<Name, Publication> = Map(),
  missed: Set<Name> = Set(),
  unreported: List<Text> = [],
  withdrawn: Moment? = none,
  withdrawn_from: Map<Name, Moment> = Map(),
  earlier_titles: Set<Name> = Set(),
}

pub StoryV1 is Json
