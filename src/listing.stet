// The lines that editors read.
import time
import ./headline { Headline }
import ./rejection { Rejection }
import ./report { is_pair }
import ./state { HeadlineKey, State }
import ./story { Story, StoryId, pace_span }

const listed_for = 24h  // from a story's last rise
const stories_per_page = 25
const headlines_per_page = 100
const phrases_shown = 10

const dubai_offset_minutes = 4 * 60  // There's no summer time.

// Breaking stories come first, then developing, fading and over, each with the busiest first.
// Those that are over go by the last pace that they had. Dismissed ones follow, in the same order.
pub fn list_stories(state: State, skip: Size, now: Moment) -> List<Text> {
  claim every line in result { quotes_exactly(line, state) }

  stories = state.stories_risen_after(now - listed_for)
    .map(((id, saved)) => (id, saved.pace, as_of(state, id, saved, now)))
    .sorted_by(((id, saved_pace, story)) => {
      status = story.status(now)
      pace = if status is :over { saved_pace } else { story.pace }
      (story.is_dismissed(), Int(status), -pace, -story.peak_pace, -id)
    })

  var lines: List<Text> = ["history {state.history_days.with_noun("day", "days")}"]
  rest = stories[min(skip, stories.size)..]
  for (id, _, story) in rest.first_items(stories_per_page) {
    lines.append(summary(state, id, story, now))
  }

  if rest.size > stories_per_page { lines.push("more STORIES {skip + stories_per_page}") }
  lines
}

// Lists a story's headlines, earliest first.
pub fn show_story(state: State, number: StoryId, skip: Size, now: Moment) -> List<Text> {
  claim if succeeds {
    every line in result { quotes_exactly(line, state) }
  }

  (id, saved) = state.find_story(number) else fail Rejection.missing
  story = as_of(state, id, saved, now)
  var lines = summary(state, id, story, now)
  lines.push("  noticed {local_time(story.noticed)}")
  if story.edited is some(edited) {
    lines.push("  edited {local_time(edited.time)} {edited.editor} {edited.kind.command}")
  }

  filings =
    state.filings.all_with_key(it => it.story, id).limit(skip + headlines_per_page + 1).to_list()
  rest = filings[min(skip, filings.size)..]
  for (key, filing) in rest.first_items(headlines_per_page) {
    headline = state.filed_headline(key)
    kind = if filing.is_copy { "copy" } else { "original" }
    lines.push("  {kind} {headline.timing.delivery().name} {quote(headline)}")
  }

  if rest.size > headlines_per_page { lines.push("more STORY {id} {skip + headlines_per_page}") }
  lines
}

// Returns the story as it's shown, with no pace if its saved one is out of date. Reviews don't
// measure a story that's over, and if they stop, a saved pace mustn't keep one developing.
fn as_of(state: State, id: StoryId, take story: Story, now: Moment) -> Story {
  is_out_of_date = match story.status(now) {
    :over => true
    :developing => not has_headline_after(state, id, now - pace_span)
    :breaking | :fading => false
  }

  if is_out_of_date { Story { ..story, pace: 0 } } else { story }
}

fn has_headline_after(state: State, id: StoryId, time: Moment) -> Bool {
  not state.filings.all_with_key(it => it.story, id).after(time).limit(1).keys().is_empty()
}

fn summary(state: State, id: StoryId, story: Story, now: Moment) -> List<Text> {
  claim every line in result { quotes_exactly(line, state) }

  first = first_to_carry(state, id)
  status = if story.is_dismissed() { "dismissed" } else { story.status(now).name }
  headlines = state.filings.count_by(it => it.story, id)
  counts = "pace {story.pace} peak {story.peak_pace} headlines {headlines}"
  [
    "story {id} {status} began {local_time(story.began)} {counts}",
    "  phrases {main_phrases(story).join(", ")}",
    "  first {quote(state.filed_headline(first))}",
  ]
}

// Returns the story's earliest headline that isn't a copy, or its earliest if they all are.
fn first_to_carry(state: State, id: StoryId) -> HeadlineKey {
  state.filings.all_with_key(it => it.original_in, id).limit(1).keys().first()
    else state.filings.all_with_key(it => it.story, id).limit(1).keys().first()
    else panic("a story has headlines")
}

// Leaves out a word if it's shown as part of a pair.
fn main_phrases(story: Story) -> List<Text> {
  phrases = story.phrases.keys()
  paired = Set.of(phrases.filter(is_pair).flat_map(pair => pair.words().map(word => copy word)))
  copy phrases.filter(phrase => not paired.has(phrase)).first_items(phrases_shown)
}

// A line is one of the kinds that quote nothing, or else it ends with a saved headline, exactly.
spec fn quotes_exactly(line: Str, state: State) -> Bool {
  line.starts_with("history ")
    or line.starts_with("story ")
    or line.starts_with("  phrases ")
    or line.starts_with("  noticed ")
    or line.starts_with("  edited ")
    or line.starts_with("more ")
    or any key: HeadlineKey {
      state.headlines.row(key) is some(headline)
        and line.ends_with(" {headline.outlet} | {headline.text}")
    }
}

// The headline comes last, so that whatever characters it has, it's all the rest of the line.
fn quote(headline: Headline) -> Text {
  claim result.ends_with(" {headline.outlet} | {headline.text}")

  "{local_time(headline.timing.appeared())} {headline.outlet} | {headline.text}"
}

fn local_time(moment: Moment) -> Text {
  time.Timestamp.of(moment.round_down(1s)).format_with_offset(dubai_offset_minutes)
}
