// Works out what an editor's edit changes. As with a review, that's an Update to the saved State.
import ./rejection { Rejection }
import ./state { Corrections, State, Update }
import ./story { Edited, Story, StoryId }

pub type Edit = join(StoryId, StoryId) | dismiss(StoryId) | restore(StoryId)

// What the editor is told.
pub type Outcome = story(StoryId)

// `editor` is the name that pages show.
pub fn plan(state: State, request: Edit, editor: Str, now: Moment) -> (Update, Outcome) {
  match request {
    :join(one, other) => join(state, one, other, Edited { time: now, editor, kind: :join })
    :dismiss(number) => dismiss(state, number, Edited { time: now, editor, kind: :dismiss })
    :restore(number) => restore(state, number, Edited { time: now, editor, kind: :restore })
  }
}

fn open_story(state: State, number: StoryId, now: Moment) -> (StoryId, Story) {
  (id, story) = state.find_story(number) else fail Rejection.missing
  if story.status(now) is :over { fail Rejection.over }
  (id, story)
}

fn update_of(state: State, stories: List<(StoryId, Story)>) -> Update {
  Update {
    revision: state.revision,
    corrections: Corrections {},
    next_story_id: state.next_story_id,
    history_days: state.history_days,
    stories: Map.of_pairs(stories),
    filings: [],
  }
}

// ## Joining

// The next review measures the joined story, as it does a merged one.
fn join(state: State, one: StoryId, other: StoryId, edited: Edited) -> (Update, Outcome) {
  ids = [one, other].map(number => state.find_story(number)?.0 else fail Rejection.missing)
  (into, kept) = open_story(state, min(ids[0], ids[1]), edited.time)
  (from, absorbed) = open_story(state, max(ids[0], ids[1]), edited.time)
  if into == from { return (update_of(state, []), :story(into)) }

  var joined = kept
  joined.absorb(from, absorbed)
  for phrase, role in absorbed.phrases { joined.keep_phrase(phrase, role) }

  (update_of(state, [(into, Story { ..joined, is_joined: true, edited })]), :story(into))
}

// ## Dismissing and restoring

fn dismiss(state: State, number: StoryId, edited: Edited) -> (Update, Outcome) {
  (id, story) = open_story(state, number, edited.time)
  if story.is_dismissed() { return (update_of(state, []), :story(id)) }

  dismissed = Story { ..story, peak_when_dismissed: story.peak_pace, edited }
  (update_of(state, [(id, dismissed)]), :story(id))
}

fn restore(state: State, number: StoryId, edited: Edited) -> (Update, Outcome) {
  (id, story) = open_story(state, number, edited.time)
  if not story.is_dismissed() { return (update_of(state, []), :story(id)) }

  restored = Story { ..story, peak_when_dismissed: none, edited }
  (update_of(state, [(id, restored)]), :story(id))
}
