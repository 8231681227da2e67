// Works out what an editor's edit changes. As with a review, that's an Update to the saved State.
import ./rejection { Rejection }
import ./state { Corrections, State, Update }
import ./story { Edited, Story, StoryId }

pub type Edit = dismiss(StoryId) | restore(StoryId)

// What the editor is told.
pub type Outcome = story(StoryId)

// `editor` is the name that pages show.
pub fn plan(state: State, request: Edit, editor: Str, now: Moment) -> (Update, Outcome) {
  match request {
    :dismiss(number) => dismiss(state, number, Edited { time: now, editor, kind: :dismiss })
    :restore(number) => restore(state, number, Edited { time: now, editor, kind: :restore })
  }
}

fn open_story(state: State, number: StoryId, now: Moment) -> (StoryId, Story) {
  (id, story) = state.find_story(number) else fail Rejection.missing
  if story.status(now) is :over { fail Rejection.over }
  (id, story)
}

fn update_of(state: State, stories: List<(StoryId, Story)>) -> Update {
  Update {
    revision: state.revision,
    corrections: Corrections {},
    next_story_id: state.next_story_id,
    history_days: state.history_days,
    stories: Map.of_pairs(stories),
    filings: [],
  }
}

// ## Dismissing and restoring

fn dismiss(state: State, number: StoryId, edited: Edited) -> (Update, Outcome) {
  (id, story) = open_story(state, number, edited.time)
  if story.is_dismissed() { return (update_of(state, []), :story(id)) }

  dismissed = Story { ..story, peak_when_dismissed: story.peak_pace, edited }
  (update_of(state, [(id, dismissed)]), :story(id))
}

fn restore(state: State, number: StoryId, edited: Edited) -> (Update, Outcome) {
  (id, story) = open_story(state, number, edited.time)
  if not story.is_dismissed() { return (update_of(state, []), :story(id)) }

  restored = Story { ..story, peak_when_dismissed: none, edited }
  (update_of(state, [(id, restored)]), :story(id))
}
