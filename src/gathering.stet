// Gathers the phrases that rise together into stories, and files each headline under one of them.
// `gather` has the steps in order, and each step is a part in the folder gathering/.
part gathering/filing, gathering/growing, gathering/opening, gathering/merging, gathering/measuring
part gathering/terms, proofs/gathering

import ./bar { Bar, is_barred, is_clear_of }
import ./bursts { Burst, burst_among, make_a_burst, min_voices, window }
import ./peaks
import ./report { is_pair }
import ./roles { Role, fit_of, has_room_for, keep_phrase, used_by }
import ./routine { Routine }
import ./standing { Voice, are_outlets_of, has_outlets }
import ./story { Story, StoryId }
import ./usual { Usual }
import ./voices { Timeline }

// Older headlines are neither filed nor measured, since the timeline may not have their originals.
pub const horizon = 24h

// The stories that aren't over, and the story that each of the timeline's headlines is filed under.
// A headline stays with its story, even once that story is over.
pub data Stories { open: Map<StoryId, Story>, filed: List<StoryId?>, next_id: StoryId }

type Gathering {
  timeline: read Timeline,
  now: Moment,
  bursts: Map<Text, Burst>,
  routine: Routine,
  stories: Stories,
  members: Map<StoryId, List<Size>> = Map(),    // each story's headlines
  by_phrase: Map<Text, List<StoryId>> = Map(),  // the open stories that have each phrase
  usual: ProofOnly<Usual>,
  start: ProofOnly<Stories>,  // as they were given to `gather`
}

// Brings the stories up to date with the timeline. `has_older_barred` says whether a story has a
// headline from before the timeline with any of those phrases.
pub fn gather(
  timeline: Timeline,
  usual: Usual,
  edit routine: Routine,
  take stories: Stories,
  now: Moment,
  has_older_barred: fn(StoryId, [Bar]) -> Bool,
) -> Stories {
  from timeline
  require stories.filed.size == timeline.reports.size
  require stories.has_next_id_free()

  claim result.filed.size == timeline.reports.size

  // A story's last rise is one that it had already, or else it comes from a burst. So does a new
  // story's, unless an older one was merged into it.
  claim every id, story in result.open {
    had_rise(id, story, old stories)
      or result.rose_with_burst(id, story.last_rise, timeline, usual, now)
  }

  // A story's beginning is one that it had already, or else the time of one of its headlines. No
  // headline that joins it is earlier than that.
  claim every id, story in result.open {
    had_beginning(id, story, old stories) or result.has_headline_at(id, story.began, timeline)
  }

  claim result.begin_before_new_headlines(old stories, timeline)

  // No story is lost, and none has its beginning moved later or loses a bar, even by a merge.
  claim result.continue_all_of(old stories)

  // No headline comes under a bar on one of its phrases, whether it joins a story or is merged.
  claim result.admit_nothing_barred(old stories, timeline)

  // A pair of words is more specific than one, so it gets the first chance to open a story. Two
  // fires at once are then two stories, and not one about "fire".
  found = bursts.find(timeline, usual, now)
    .sorted_by(burst => (not is_pair(burst.phrase), -burst.voices.size))

  var gathering = Gathering(timeline, proof_only(usual), found, routine, stories, now)
  last_day = timeline.positions().filter(at => now - timeline.reports[at].appeared() <= horizon)
  gathering.file(last_day)
  for id in gathering.stories.open.keys() { gathering.grow(id) }

  for id in gathering.stories.open.keys() { gathering.try_to_wake(id) }

  gathering.open_all(found)

  for id in gathering.stories.open.keys() { gathering.try_to_merge(id, has_older_barred) }

  gathering.file(last_day)
  for id in gathering.stories.open.keys() { gathering.measure(id) }

  routine = gathering.routine
  gathering.stories
}

// No story has the number that the next one will get, or a later one.
fn Stories.has_next_id_free(self) -> Bool {
  claim result == @are_below_next_id()

  @open.all((id, _) => id < @next_id) and @filed.all(filing => (filing else 0) < @next_id)
}

fn Gathering.new(
  timeline: Timeline,
  usual: ProofOnly<Usual>,
  found: [Burst],
  take routine: Routine,
  take stories: Stories,
  now: Moment,
) -> Gathering {
  from timeline, routine

  proved require stories.filed.size == timeline.reports.size and stories.are_below_next_id()
  proved require every burst in found { burst.usual == usual.rate(burst.phrase) }

  claim result.is_sound()
  claim identical(result.timeline, timeline)
    and identical(result.usual, usual)
    and result.now == now
    and identical(result.start, old stories)

  var members = Map<StoryId, List<Size>>(), by_phrase = Map<Text, List<StoryId>>()
  for at, filing in stories.filed {
    if filing is some(id) { members.get_or_insert(id, []).push(at) }
  }

  for id, story in stories.open {
    for phrase, _ in story.phrases { by_phrase.get_or_insert(phrase, []).push(id) }
  }

  by_name = Map.of(found, burst => (burst.phrase, burst))
  spec start = stories
  Gathering {
    timeline,
    now,
    bursts: by_name,
    routine,
    stories,
    members,
    by_phrase,
    usual,
    start: proof_only(start),
  }
}

// ## What the steps look up

// The open stories that have any of the headline's phrases.
fn Gathering.stories_near(self, at: Size) -> List<StoryId> {
  var near = Set<StoryId>()
  for phrase in @timeline.reports[at].phrases() {
    if @by_phrase.get(phrase) is some(ids) { near.extend(ids) }
  }

  near.keys()
}

// The story's headlines from the last hour, in order.
fn Gathering.recent_members(self, id: StoryId) -> List<Size> {
  members = @members.get(id) else return []
  members.filter(at => @now - @timeline.reports[at].appeared() < window).sorted()
}

// Counts the timely voices from the last hour.
fn Gathering.count_voices(self, positions: [Size]) -> Size {
  @timeline.fresh_voices(positions, window, @now).size
}
