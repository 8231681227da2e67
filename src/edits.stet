// Works out what an editor's edit changes. As with a review, that's an Update to the saved State.
import ./bar { Bar }
import ./folding { Folding }
import ./rejection { Rejection }
import ./report { Report }
import ./state { Corrections, State, Update }
import ./story { Edited, Story, StoryId }

pub type Edit = join(StoryId, StoryId) | dismiss(StoryId) | restore(StoryId)

// What the editor is told.
pub type Outcome = story(StoryId)

// `editor` is the name that pages show.
pub fn plan(
  state: State,
  request: Edit,
  editor: Str,
  folding: Folding,
  now: Moment,
) -> (Update, Outcome) {
  match request {
    :join(one, other) => join(state, one, other, folding, Edited { time: now, editor, kind: :join })
    :dismiss(number) => dismiss(state, number, Edited { time: now, editor, kind: :dismiss })
    :restore(number) => restore(state, number, Edited { time: now, editor, kind: :restore })
  }
}

fn open_story(state: State, number: StoryId, now: Moment) -> (StoryId, Story) {
  (id, story) = state.find_story(number) else fail Rejection.missing
  if story.status(now) is :over { fail Rejection.over }
  (id, story)
}

fn update_of(state: State, stories: List<(StoryId, Story)>) -> Update {
  Update {
    revision: state.revision,
    corrections: Corrections {},
    next_story_id: state.next_story_id,
    history_days: state.history_days,
    stories: Map.of_pairs(stories),
    filings: [],
  }
}

// ## Joining

// The next review measures the joined story, as it does a merged one.
fn join(
  state: State,
  one: StoryId,
  other: StoryId,
  folding: Folding,
  edited: Edited,
) -> (Update, Outcome) {
  ids = [one, other].map(number => state.find_story(number)?.0 else fail Rejection.missing)
  (into, kept) = open_story(state, min(ids[0], ids[1]), edited.time)
  (from, absorbed) = open_story(state, max(ids[0], ids[1]), edited.time)
  if into == from { return (update_of(state, []), :story(into)) }

  var joined = kept
  joined.absorb(from, absorbed)
  for phrase, role in absorbed.phrases { joined.keep_phrase(phrase, role) }

  joined.bars = bars_left(state, kept, from, folding) + bars_left(state, absorbed, into, folding)
  joined.is_joined = true
  joined.edited = edited
  (update_of(state, [(into, joined)]), :story(into))
}

// Returns the story's bars, without those whose phrases the other story's headlines bring in.
fn bars_left(state: State, story: Story, other: StoryId, folding: Folding) -> List<Bar> {
  var bars = story.with_bars_folded(folding).bars
  for key in state.filings.all_with_key(it => it.story, other).keys() {
    if bars.is_empty() { break }
    report = Report(state.filed_headline(key), folding)
    phrases = report.phrases()
    bars.retain(bar => not phrases.has(bar.phrase))
  }

  bars
}

// ## Dismissing and restoring

fn dismiss(state: State, number: StoryId, edited: Edited) -> (Update, Outcome) {
  (id, story) = open_story(state, number, edited.time)
  if story.is_dismissed() { return (update_of(state, []), :story(id)) }

  dismissed = Story { ..story, peak_when_dismissed: story.peak_pace, edited }
  (update_of(state, [(id, dismissed)]), :story(id))
}

fn restore(state: State, number: StoryId, edited: Edited) -> (Update, Outcome) {
  (id, story) = open_story(state, number, edited.time)
  if not story.is_dismissed() { return (update_of(state, []), :story(id)) }

  restored = Story { ..story, peak_when_dismissed: none, edited }
  (update_of(state, [(id, restored)]), :story(id))
}
