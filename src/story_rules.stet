// What every save checks of the stories that it changes. These read only the saved rows, and share
// no code or constants with a review, so that a slip in one can't get past them.
import ./state { Filing, State }
import ./story { StoryId }

// Nothing else gives a story a bar, but for absorbing one that has it.
fn is_split(before: State, after: State, id: StoryId) -> Bool {
  was = before.stories.read(id, story => (story.bars.size, story.absorbed.size)) else return false
  after.stories.read(id, story => {
    story.edited?.kind == :split and (story.bars.size - 1, story.absorbed.size) == was
  }) == true
}

// Unless it's split, a headline leaves a story only when the story is merged or removed, and then
// they all do.
pub fn stories_keep_headlines(before: State, after: State) -> Bool {
  none_strays = after.filings.all_changes(before.filings, (_, old_row, new_row) => {
    was = old_row else return true
    was.story == new_row?.story
      or not after.stories.has(was.story)
      or is_split(before, after, was.story)
  })

  none_is_left_behind = after.stories.all_changes(before.stories, (id, _, story) => {
    story is not none or after.filings.count_by(it => it.story, id) == 0
  })

  are_all_kept = after.filings.all_changes(before.filings, (key, _, filing) => {
    filing is none or after.headlines.has(key)
  })
    and after.headlines.all_changes(before.headlines, (key, _, headline) => {
      headline is not none or not after.filings.has(key)
    })

  none_strays and none_is_left_behind and are_all_kept
}

// A headline's key begins with the time that it appeared.
pub fn stories_begin_rightly(before: State, after: State) -> Bool {
  begin_at_first = after.stories.all_changes(before.stories, (id, _, new_row) => {
    story = new_row else return true
    after.filings.all_with_key(it => it.story, id).limit(1).keys().first()?.0 == story.began
  })

  none_is_earlier = after.filings.all_changes(before.filings, (key, _, new_row) => {
    filing = new_row else return true
    after.stories.read(filing.story, story => story.began <= key.0) == true
  })

  begin_at_first and none_is_earlier
}

pub fn rises_have_voices(before: State, after: State) -> Bool {
  after.stories.all_changes(before.stories, (id, old_row, new_row) => {
    story = new_row else return true
    (story.last_rise == old_row?.last_rise and not is_split(before, after, id))
      or has_three_voices(after, id, story.last_rise)
  })
}

pub fn peaks_are_kept(before: State, after: State) -> Bool {
  after.stories.all_changes(before.stories, (id, old_row, _) => {
    was = old_row else return true
    (kept_id, story) = after.find_story(id) else return true
    story.peak_pace >= was.peak_pace
      or is_split(before, after, id)
      or (story.peak_pace >= 3 and has_new_copy(before, after, kept_id))
  })
}

// Whether one of the story's headlines was an original, and is now marked as a copy.
fn has_new_copy(before: State, after: State, id: StoryId) -> Bool {
  not after.filings.all_changes(before.filings, (_, old_row, new_row) => {
    not (old_row?.is_copy == false and new_row == Filing { story: id, is_copy: true })
  })
}

// Whether the story's timely headlines, in the hour up to `time`, have three outlets and three
// texts. These are compared as they were sent, since the tables aren't saved.
fn has_three_voices(state: State, id: StoryId, time: Moment) -> Bool {
  var outlets = Set<Text>(), texts = Set<Text>()
  for row in state.filings.all_with_key(it => it.story, id).after(time - 1h).through(time) {
    headline = state.headlines.get(row.key()) else return false
    if -2m <= headline.timing.received - headline.timing.published <= 20m {
      outlets.add(headline.outlet)
      texts.add(headline.text)
      if outlets.size >= 3 and texts.size >= 3 { return true }
    }
  }

  false
}
