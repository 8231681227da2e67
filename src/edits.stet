// Works out what an editor's edit changes. As with a review, that's an Update to the saved State.
import ./bar { Bar }
import ./folding { Folding }
import ./peaks
import ./rejection { Rejection }
import ./repairs
import ./report { Report }
import ./roles { Role, is_word_of, keep_phrase }
import ./standing { Voice }
import ./state { Filing, HeadlineKey, State, Update }
import ./story { Edited, Story, StoryId }
import ./usual { Usual }

pub type Edit =
  | join(StoryId, StoryId)
  | split(StoryId, typed: Text)
  | dismiss(StoryId)
  | restore(StoryId)

// What the editor is told.
pub type Outcome = story(StoryId) | removed(Size)

// `editor` is the name that pages show.
pub fn plan(
  state: State,
  request: Edit,
  editor: Str,
  folding: Folding,
  usual: Usual,
  now: Moment,
) -> (Update, Outcome) {
  match request {
    :join(one, other) => join(state, one, other, folding, Edited { time: now, editor, kind: :join })
    :split(number, typed) =>
      split(state, number, typed, folding, usual, Edited { time: now, editor, kind: :split })
    :dismiss(number) => dismiss(state, number, Edited { time: now, editor, kind: :dismiss })
    :restore(number) => restore(state, number, Edited { time: now, editor, kind: :restore })
  }
}

fn open_story(state: State, number: StoryId, now: Moment) -> (StoryId, Story) {
  (id, story) = state.find_story(number) else fail Rejection.missing
  if story.status(now) is :over { fail Rejection.over }
  (id, story)
}

// ## Joining

// The next review measures the joined story, as it does a merged one.
fn join(
  state: State,
  one: StoryId,
  other: StoryId,
  folding: Folding,
  edited: Edited,
) -> (Update, Outcome) {
  ids = [one, other].map(number => state.find_story(number)?.0 else fail Rejection.missing)
  (into, kept) = open_story(state, min(ids[0], ids[1]), edited.time)
  (from, absorbed) = open_story(state, max(ids[0], ids[1]), edited.time)
  if into == from { return (Update(state), :story(into)) }

  var joined = kept
  joined.absorb(from, absorbed)
  for phrase, role in absorbed.phrases { _ = keep_phrase(edit joined.phrases, phrase, role) }

  joined.bars = bars_left(state, kept, from, folding) + bars_left(state, absorbed, into, folding)
  joined.is_joined = true
  joined.edited = edited
  (Update(state, [(into, joined)]), :story(into))
}

// Returns the story's bars, without those whose phrases the other story's headlines bring in.
fn bars_left(state: State, story: Story, other: StoryId, folding: Folding) -> List<Bar> {
  var bars = repairs.refolded_bars(story, folding)
  for key in state.filings.all_with_key(it => it.story, other).keys() {
    if bars.is_empty() { break }
    report = Report(state.filed_headline(key), folding)
    phrases = report.phrases()
    bars.retain(bar => not phrases.has(bar.phrase))
  }

  bars
}

// ## Splitting

fn split(
  state: State,
  number: StoryId,
  typed: Str,
  folding: Folding,
  usual: Usual,
  edited: Edited,
) -> (Update, Outcome) {
  bar = Bar(typed, folding)
  if bar.phrase.words().count() is not 1 | 2 { fail Rejection.usage }

  (id, story) = open_story(state, number, edited.time)
  (taken, rest) = divide(state, id, story, bar.phrase, folding)
  if taken.filings.is_empty() { fail Rejection.nothing }

  var remaining = rest.standing_alone(story, edited) else fail Rejection.thin
  remaining.bars.push(bar)
  var update = Update(state, [(id, remaining)])

  fresh = Story { ..story, noticed: edited.time, absorbed: [], bars: [] }
  var made = taken.standing_alone(fresh, edited) else {
    update.unfiled = taken.filings.map(((key, _)) => key)
    return (update, :removed(taken.filings.size))
  }

  lead_with(edit made, bar.phrase, usual)
  made_id = state.next_story_id
  update.next_story_id += 1
  update.stories[made_id] = made
  update.filings = taken.filings.map(((key, filing)) => (key, Filing { ..filing, story: made_id }))
  (update, :story(made_id))
}

// Some of a story's headlines, earliest first, and those of its phrases that they have.
type Side {
  filings: List<(HeadlineKey, Filing)> = [],
  voices: List<Voice> = [],
  phrases: Set<Text> = Set(),
}

// Returns the story's headlines that have the phrase, and the rest.
fn divide(state: State, id: StoryId, story: Story, phrase: Str, folding: Folding) -> (Side, Side) {
  var taken = Side {}, rest = Side {}
  for (key, filing) in state.filings.all_with_key(it => it.story, id).to_list() {
    report = Report(state.filed_headline(key), folding)
    phrases = report.phrases()
    edit side = if phrases.has(phrase) { taken } else { rest }
    side.filings.push((key, filing))
    for used in phrases {
      if story.phrases.has(used) { side.phrases.add(used) }
    }

    if Voice.of(report.timing, filing.is_copy, () => report.outlet) is some(voice) {
      side.voices.push(voice)
    }
  }

  (taken, rest)
}

// Returns the story as it is with just these headlines, or none if they can't stand alone.
fn Side.standing_alone(self, story: Story, edited: Edited) -> Story? {
  last_rise = try standing.latest_rise(@voices)
  ((began, _), _) = @filings[0]
  phrases = story.phrases.filter((phrase, _) => @phrases.has(phrase))
  var alone = Story { ..story, phrases, began, news_began: began, last_rise, edited }
  peaks.measure_afresh(edit alone, @voices, edited.time)
  alone
}

// Gives a new story the split phrase, first, so that pages show it. All its headlines have it, but
// an everyday word such as "Dubai" mustn't draw in the whole day's news.
fn lead_with(edit story: Story, phrase: Str, usual: Usual) {
  role: Role = if usual.rate(phrase).is_rare() {
    :telling
  } else if story.phrases.all((other, _) => other == phrase or is_word_of(other, phrase)) {
    :sufficient
  } else {
    :supporting
  }

  inherited = replace(edit story.phrases, Map())
  _ = keep_phrase(edit story.phrases, phrase, role)
  for other, its_role in inherited { _ = keep_phrase(edit story.phrases, other, its_role) }
}

// ## Dismissing and restoring

fn dismiss(state: State, number: StoryId, edited: Edited) -> (Update, Outcome) {
  (id, story) = open_story(state, number, edited.time)
  if story.is_dismissed() { return (Update(state), :story(id)) }

  dismissed = Story { ..story, peak_when_dismissed: story.peak_pace, edited }
  (Update(state, [(id, dismissed)]), :story(id))
}

fn restore(state: State, number: StoryId, edited: Edited) -> (Update, Outcome) {
  (id, story) = open_story(state, number, edited.time)
  if not story.is_dismissed() { return (Update(state), :story(id)) }

  restored = Story { ..story, peak_when_dismissed: none, edited }
  (Update(state, [(id, restored)]), :story(id))
}
