// How a story's peak moves. It's the most voices that the story has had in any half hour, so a
// merged story has at least the higher of the two. Otherwise it changes in just three ways:
// - Each review can raise it (`measure`).
// - A SPLIT counts it again for both sides (`measure_afresh`).
// - It falls when its voices turn out to be copies (`fallen_peaks`).
import ./bursts { min_voices }
import ./folding { Folding }
import ./standing { Voice, has_outlets }
import ./state { HeadlineKey, State, Update }
import ./story { Story, StoryId }

// Sets the story's pace, and raises its peak if these voices beat it. They may be only its latest.
pub fn measure(edit story: Story, voices: [Voice], now: Moment) {
  claim story.peak_pace == (old story).peak_pace or has_outlets(voices, story.peak_pace)

  story.pace = standing.pace(voices, now)
  story.peak_pace = max(story.peak_pace, standing.peak(voices))

  // A dismissed story comes back by the peak that it had then, even if that has fallen since.
  if story.peak_when_dismissed is some(peak) and story.pace >= 2 * peak {
    story.peak_when_dismissed = none
  }
}

// These are all of the story's voices, and it forgets any peak that it had.
pub fn measure_afresh(edit story: Story, voices: [Voice], now: Moment) {
  story.peak_pace = 0
  story.peak_when_dismissed = none
  measure(edit story, voices, now)
}

// Returns each peak that falls because of the copies that the update marks. This goes by the saved
// headlines, since the busiest half hour may be too old for a review to see, or the story may be
// over.
pub fn fallen_peaks(saved: State, update: Update, folding: Folding) -> List<(StoryId, Size)> {
  // A story that's left with one voice or none is then still fading.
  claim every (_, peak) in result { peak >= 3 }

  var new_copies = Map<StoryId, Set<HeadlineKey>>()
  for (key, filing) in update.filings {
    if filing.is_copy and saved.filings.get(key)?.is_copy == false {
      new_copies.get_or_insert(filing.story, Set()).add(key)
    }
  }

  if new_copies.is_empty() { return [] }
  var updated = copy saved

  // allow(lost-edit): This only looks at what the update will leave.
  updated.apply(update)
  new_copies.filter_map((id, keys) => (id, try fallen_peak(updated, id, keys, folding)))
}

fn fallen_peak(state: State, id: StoryId, new_copies: Set<HeadlineKey>, folding: Folding) -> Size? {
  claim if result is some(peak) { peak >= 3 }

  var before = List<Voice>(), after = List<Voice>()
  for (key, filing) in state.filings.all_with_key(it => it.story, id).to_list() {
    was_copy = filing.is_copy and not new_copies.has(key)
    headline = state.filed_headline(key)
    voice = Voice.of(headline.timing, was_copy, () => folding.outlet(headline.outlet)) else continue
    before.push(voice)
    if not filing.is_copy { after.push(voice) }
  }

  // New tables that make two outlets one also lower the count, and that alone lowers no peak.
  story = state.stories.get(id) else panic("a filed headline's story is kept")
  peak = max(standing.peak(after), min_voices)
  if peak < min(standing.peak(before), story.peak_pace) { peak } else { none }
}
