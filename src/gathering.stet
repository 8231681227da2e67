// Gathers the phrases that rise together into stories, and files each headline under one of them.
part proofs/gathering

import ./bar { Bar, is_barred, is_clear_of }
import ./bursts { Burst, burst_among, make_a_burst, min_voices, window }
import ./report { is_pair }
import ./standing { Voice }
import ./story { Role, Story, StoryId, pace_span, routine_reach }
import ./usual { Usual }
import ./voices { Timeline }

const max_phrases_per_story = 40

// Older headlines are neither filed nor measured, since the timeline may not have their originals.
pub const horizon = 24h

// The stories that aren't over, and the story that each of the timeline's headlines is filed under.
// A headline stays with its story, even once that story is over.
pub data Stories { open: Map<StoryId, Story>, filed: List<StoryId?>, next_id: StoryId }

type Gathering {
  timeline: read Timeline,
  now: Moment,
  bursts: Map<Text, Burst>,
  stories: Stories,
  members: Map<StoryId, List<Size>> = Map(),    // each story's headlines
  by_phrase: Map<Text, List<StoryId>> = Map(),  // the open stories that have each phrase
  usual: ProofOnly<Usual>,
  start: ProofOnly<Stories>,  // as they were given to `gather`
}

// Brings the stories up to date with the timeline. `has_older_barred` says whether a story has a
// headline from before the timeline with any of those phrases, and `is_routine` whether a phrase is
// said at that hour day after day.
pub fn gather(
  timeline: Timeline,
  usual: Usual,
  take stories: Stories,
  now: Moment,
  has_older_barred: fn(StoryId, [Bar]) -> Bool,
  is_routine: fn(Str, Moment) -> Bool,
) -> Stories {
  require stories.filed.size == timeline.reports.size
  require stories.has_next_id_free()

  claim result.filed.size == timeline.reports.size

  // A story's last rise is one that it had already, or else it comes from a burst. So does a new
  // story's, unless an older one was merged into it.
  claim every id, story in result.open {
    had_rise(id, story, old stories)
      or result.rose_with_burst(id, story.last_rise, timeline, usual, now)
  }

  // A story's beginning is one that it had already, or else the time of one of its headlines. No
  // headline that joins it is earlier than that.
  claim every id, story in result.open {
    had_beginning(id, story, old stories) or result.has_headline_at(id, story.began, timeline)
  }

  claim result.begin_before_new_headlines(old stories, timeline)

  // No story is lost, and none has its beginning moved later or loses a bar, even by a merge.
  claim result.continue_all_of(old stories)

  // No headline comes under a bar on one of its phrases, whether it joins a story or is merged.
  claim result.admit_nothing_barred(old stories, timeline)

  // A pair of words is more specific than one, so it gets the first chance to open a story. Two
  // fires at once are then two stories, and not one about "fire".
  found = bursts.find(timeline, usual, now)
    .sorted_by(burst => (not is_pair(burst.phrase), -burst.voices.size))

  var gathering = Gathering(timeline, proof_only(usual), found, stories, now)
  last_day = timeline.positions().filter(at => now - timeline.reports[at].appeared() <= horizon)
  gathering.file(last_day, is_routine)
  for id in gathering.stories.open.keys() { gathering.grow(id, is_routine) }

  for id in gathering.stories.open.keys() { gathering.try_to_wake(id, is_routine) }

  gathering.open_all(found, is_routine)

  for id in gathering.stories.open.keys() { gathering.try_to_merge(id, has_older_barred) }

  gathering.file(last_day, is_routine)
  for id in gathering.stories.open.keys() { gathering.measure(id) }

  gathering.stories
}

// No story has the number that the next one will get, or a later one.
fn Stories.has_next_id_free(self) -> Bool {
  claim result == @are_below_next_id()

  @open.all((id, _) => id < @next_id) and @filed.all(filing => (filing else 0) < @next_id)
}

fn Gathering.new(
  timeline: Timeline,
  usual: ProofOnly<Usual>,
  found: [Burst],
  take stories: Stories,
  now: Moment,
) -> Gathering {
  proved require stories.filed.size == timeline.reports.size and stories.are_below_next_id()
  proved require every burst in found { burst.usual == usual.rate(burst.phrase) }

  claim result.is_sound()
  claim identical(result.timeline, timeline)
    and identical(result.usual, usual)
    and result.now == now
    and identical(result.start, old stories)

  var members = Map<StoryId, List<Size>>(), by_phrase = Map<Text, List<StoryId>>()
  for at, filing in stories.filed {
    if filing is some(id) { members.get_or_insert(id, []).push(at) }
  }

  for id, story in stories.open {
    for phrase, _ in story.phrases { by_phrase.get_or_insert(phrase, []).push(id) }
  }

  by_name = Map.of(found, burst => (burst.phrase, burst))
  spec start = stories
  Gathering {
    timeline,
    now,
    bursts: by_name,
    stories,
    members,
    by_phrase,
    usual,
    start: proof_only(start),
  }
}

// ## Filing headlines

// Goes from the latest to the earliest, so that a story is followed back to where it began.
fn Gathering.file(edit self, positions: [Size], is_routine: fn(Str, Moment) -> Bool) {
  proved require @is_sound()
  claim @is_sound() and @has_inputs_of(old self)

  for _, at in reverse positions {
    invariant @is_sound() and @has_inputs_of(old self)

    if @stories.filed[at] is none and @best_story(at, is_routine) is some(id) {
      @trace_news(id, at, is_routine)
      @file_under(id, at)
    }
  }
}

// Moves the start of the story's news back to this headline, unless it's routine.
fn Gathering.trace_news(edit self, id: StoryId, at: Size, is_routine: fn(Str, Moment) -> Bool) {
  claim @differs_only_in_phrases(old self)
  claim if (old self).is_sound() { @is_sound() }

  report = @timeline.reports[at]
  edit story = @stories.open[id]
  start = story.start_of_news()
  is_earlier_news = report.appeared() < start and not story.takes_as_routine(report, is_routine)
  story.news_began = if is_earlier_news { report.appeared() } else { start }
}

fn Gathering.file_under(edit self, id: StoryId, at: Size) {
  @stories.filed[at] = id
  @members.get_or_insert(id, []).push(at)
  edit story = @stories.open[id]
  story.began = min(story.began, @timeline.reports[at].appeared())
}

fn Gathering.file_all_under(edit self, id: StoryId, positions: [Size]) {
  claim @has_filed_under(id, positions, old self)

  for done, at in positions {
    invariant @has_filed_under(id, positions[..done], old self)

    // Without this, the invariant takes a long search.
    prove positions[..done + 1] == positions[..done] + [at]
    @file_under(id, at)
  }
}

// Of two stories that fit equally well, the newer one gets the headline.
fn Gathering.best_story(self, at: Size, is_routine: fn(Str, Moment) -> Bool) -> StoryId? {
  claim if result is some(id) {
    @stories.open.get(id) is some(story) and is_clear_of(@timeline.reports[at], story.bars)
  }

  report = @timeline.reports[at]
  scored = @stories_near(at).filter_map(id => {
    story = @stories.open[id]
    score = try story.score(report)
    is_long_before = story.start_of_news() - report.appeared() > routine_reach
    if is_long_before and story.takes_as_routine(report, is_routine) { none } else { (score, id) }
  })

  (try scored.max()).1
}

// The open stories that have any of the headline's phrases.
fn Gathering.stories_near(self, at: Size) -> List<StoryId> {
  var near = Set<StoryId>()
  for phrase in @timeline.reports[at].phrases() {
    if @by_phrase.get(phrase) is some(ids) { near.extend(ids) }
  }

  near.keys()
}

// The story's headlines from the last hour, in order.
fn Gathering.recent_members(self, id: StoryId) -> List<Size> {
  members = @members.get(id) else return []
  members.filter(at => @now - @timeline.reports[at].appeared() < window).sorted()
}

// Counts the timely voices from the last hour.
fn Gathering.count_voices(self, positions: [Size]) -> Size {
  @timeline.fresh_voices(positions, window, @now).size
}

// ## Gathering phrases

// Returns the bursting phrases that rise together with these headlines, most used first. Either at
// least half of the phrase's voices are among them, or at least half of their voices use it.
fn Gathering.companions(self, positions: [Size], least_voices: Size) -> List<(Text, Role)> {
  all_voices = @count_voices(positions)
  var found = List<(Size, Text, Role)>()
  for phrase, carriers in @timeline.carriers(positions) {
    burst = @bursts.get(phrase) else continue
    voices = @count_voices(carriers)
    is_typical = voices * 2 >= all_voices
    if voices >= least_voices and (is_typical or voices * 2 >= burst.voices.size) {
      role: Role = if is_typical and burst.usual.is_rare() { :telling } else { :supporting }
      found.push((voices, phrase, role))
    }
  }

  found.sorted_by(((voices, _, _)) => -voices).map(((_, phrase, role)) => (phrase, role))
}

// Adds the story's companions to it, and then their headlines, until there are no more. Each
// takes three voices, since two may be roundups that would bring in another event.
fn Gathering.grow(edit self, id: StoryId, is_routine: fn(Str, Moment) -> Bool) {
  proved require @is_sound()
  claim @is_sound() and @has_inputs_of(old self)

  loop {
    var carriers = Set<Size>()
    for (phrase, role) in @companions(@recent_members(id), least_voices: min_voices) {
      if @add_phrase(id, phrase, role) { carriers.extend(@bursts[phrase].carriers) }
    }

    if carriers.is_empty() { return }
    @file(carriers.keys().sorted(), is_routine)
  }
}

// Files the headlines that use the story's bursting phrases, and grows it from those.
fn Gathering.follow(edit self, id: StoryId, is_routine: fn(Str, Moment) -> Bool) {
  proved require @is_sound()
  claim @is_sound() and @has_inputs_of(old self)

  var carriers = Set<Size>()
  for phrase, _ in @stories.open[id].phrases {
    if @bursts.get(phrase) is some(burst) { carriers.extend(burst.carriers) }
  }

  @file(carriers.keys().sorted(), is_routine)
  @grow(id, is_routine)
}

// Returns whether the story gained anything. A phrase's role can get stronger, but never weaker.
fn Gathering.add_phrase(
  edit self,
  id: StoryId,
  phrase: Str,
  role: Role,
  is_limited: Bool = true,
) -> Bool {
  claim @differs_only_in_phrases(old self)
  claim if (old self).is_sound() { @is_sound() }

  edit phrases = @stories.open[id].phrases
  if phrases.get(phrase) is some(old_role) {
    if Int(role) >= Int(old_role) { return false }
  } else {
    if is_limited and phrases.size >= max_phrases_per_story { return false }
    @by_phrase.get_or_insert(phrase, []).push(id)
  }

  phrases[phrase] = role
  true
}

// ## Opening stories

// A new story may leave out enough of its burst's voices to open another, so this goes on until
// none opens.
fn Gathering.open_all(edit self, found: [Burst], is_routine: fn(Str, Moment) -> Bool) {
  proved require every burst in found {
    burst.usual == @usual.rate(burst.phrase)
      and every at in burst.carriers { @timeline.carries(at, burst.phrase) }
  }

  proved require @is_sound()
  claim @is_sound() and @has_inputs_of(old self)

  loop {
    next_id = @stories.next_id
    for burst in found { @try_to_open(burst, is_routine) }

    if @stories.next_id == next_id { return }
  }
}

// Opens a story if the phrase is bursting even without the headlines that other stories have.
fn Gathering.try_to_open(edit self, candidate: Burst, is_routine: fn(Str, Moment) -> Bool) {
  proved require candidate.usual == @usual.rate(candidate.phrase)
  proved require every at in candidate.carriers { @timeline.carries(at, candidate.phrase) }
  proved require @is_sound()
  claim @is_sound() and @has_inputs_of(old self)

  unfiled = candidate.carriers.filter(at => @stories.filed[at] is none)
  seed = burst_among(@timeline, unfiled, candidate.phrase, candidate.usual, @now) else return

  // Among thousands of words, some always burst by chance, but hardly ever two together.
  companions = @companions(seed.voices, least_voices: 2)
  if companions.size >= 2 or seed.is_strong() { @open(seed, companions, is_routine) }
}

// The seed's own phrase is one of the companions.
fn Gathering.open(
  edit self,
  seed: Burst,
  companions: [(Text, Role)],
  is_routine: fn(Str, Moment) -> Bool,
) {
  proved require make_a_burst(seed.voices, seed.phrase, @timeline, @usual, @now)
  proved require every at in seed.voices { @stories.filed.get(at) is some(none) }
  proved require @is_sound()
  claim @is_sound() and @has_inputs_of(old self)

  id = @stories.next_id
  @stories.next_id += 1
  times = seed.voices.map(at => @timeline.reports[at].appeared())
  @stories.open[id] = Story {
    phrases: Map(),
    noticed: @now,
    began: times[0],
    last_rise: times[times.size - 1],
  }

  spec opened = self
  _ = @add_phrase(id, seed.phrase, :supporting)
  for (phrase, role) in companions {
    invariant @differs_only_in_phrases(opened)

    _ = @add_phrase(id, phrase, role)
  }

  // Some of a routine phrase's voices are just routine. They're left out if the rest stand out.
  var founders =
    seed.voices.filter(at => @stories.open[id].score(@timeline.reports[at]) is not none)
  if founders.size < min_voices or founders.size * 2 <= seed.voices.size {
    _ = @add_phrase(id, seed.phrase, :sufficient)
    founders = seed.voices
  }

  // So are routine ones from long before the rest.
  news_began = @start_of_news(id, founders, is_routine)
  founders.retain(at => news_began - @timeline.reports[at].appeared() <= routine_reach)

  @stories.open[id].news_began = news_began
  @stories.open[id].began = @timeline.reports[founders[0]].appeared()
  spec unfiled = self
  prove every at in founders { seed.voices.has(at) }
  @file_all_under(id, founders)

  proof opening_is_sound(old self, unfiled, self, seed, founders)
  @follow(id, is_routine)
}

// When the first of the founders that aren't routine appeared, if those are enough for a story.
fn Gathering.start_of_news(
  self,
  id: StoryId,
  founders: [Size],
  is_routine: fn(Str, Moment) -> Bool,
) -> Moment {
  story = @stories.open[id]
  news = founders.filter(at => not story.takes_as_routine(@timeline.reports[at], is_routine))
  @timeline.reports[if news.size >= min_voices { news[0] } else { founders[0] }].appeared()
}

// ## Merging stories

// The first headlines about an event may have so little in common that they open two stories. Those
// become one when enough of their voices are clearly about both.
fn Gathering.try_to_merge(edit self, id: StoryId, has_older_barred: fn(StoryId, [Bar]) -> Bool) {
  proved require @is_sound()
  claim @is_sound() and @has_inputs_of(old self)

  recent = @recent_members(id)
  var links = Map<StoryId, List<Size>>()
  for at in recent {
    invariant not links.has(id)

    for other in @stories_near(at) {
      if other != id and @stories.open[other].is_clearly_about(@timeline.reports[at]) {
        links.get_or_insert(other, []).push(at)
      }
    }
  }

  votes = links.map((story, linking) => (@count_voices(linking), story))
  for _, (count, other) in reverse votes.sorted() {
    // Of any three links, one of the stories has two.
    if count < 2 { return }
    if not @are_linked(id, other, recent, links[other]) { continue }
    if @is_barred_from(id, other) or @is_barred_from(other, id) { continue }

    // This comes last, since it has to fold the headlines again.
    is_older_barred = [(id, other), (other, id)].any(((from, into)) => {
      // A story that has just been absorbed is still saved under its own number.
      numbers = @stories.open[from].absorbed + [from]
      bars = @stories.open[into].bars
      not bars.is_empty() and numbers.any(number => has_older_barred(number, bars))
    })

    if not is_older_barred { return @merge(min(id, other), max(id, other)) }
  }
}

// `links` are those of the story's `recent` headlines that are clearly about the other too. The
// other's links back count with them, since it's chance which story gets such a headline.
fn Gathering.are_linked(self, id: StoryId, other: StoryId, recent: [Size], links: [Size]) -> Bool {
  story = @stories.open[id]
  links_back = @recent_members(other).filter(at => story.is_clearly_about(@timeline.reports[at]))

  needed = max(min_voices, @count_voices(recent + links_back).ceil_div(2))

  // The first test only saves the work of the second.
  @count_voices(links + links_back) >= needed
    and @count_voices(@backed_by(other, links) + @backed_by(id, links_back)) >= needed
}

// Keeps the headlines that have a phrase which three of the story's own voices use. A story may
// have its other phrases from two roundups.
fn Gathering.backed_by(self, id: StoryId, positions: [Size]) -> List<Size> {
  var carriers = Map<Text, List<Size>>()
  for at in @members.get(id) else return [] {
    for phrase in @timeline.reports[at].phrases() {
      if @stories.open[id].phrases.has(phrase) { carriers.get_or_insert(phrase, []).push(at) }
    }
  }

  carriers.retain((_, using) => @timeline.voices(using).size >= min_voices)
  positions.filter(at => @timeline.reports[at].phrases().any(phrase => carriers.has(phrase)))
}

// Whether any of the story's headlines on the timeline has a phrase that's barred from the other.
fn Gathering.is_barred_from(self, id: StoryId, other: StoryId) -> Bool {
  proved require lists_all_filed(@members, @stories.filed)
  claim result or @is_clear_for(id, other)

  members = @members.get(id) else return false
  members.any(at => is_barred(@timeline.reports[at], @stories.open[other].bars))
}

fn Gathering.merge(edit self, into: StoryId, from: StoryId) {
  proved require into != from
  proved require @is_clear_for(into, from) and @is_clear_for(from, into)
  proved require @is_sound()
  claim @is_sound() and @has_inputs_of(old self)

  absorbed = @stories.open.swap_remove(from) else panic("only open stories are merged")
  spec removed = self
  for phrase, role in absorbed.phrases {
    invariant @differs_only_in_phrases(removed)

    @by_phrase[phrase].retain(id => id != from)

    // Otherwise a merge could undo a JOIN, by dropping all the phrases of one of its halves.
    _ = @add_phrase(into, phrase, role, is_limited: not absorbed.is_joined)
  }

  moved = @members.swap_remove(from) else []
  @file_all_under(into, moved)

  spec refiled = self
  @stories.open[into].absorb(from, absorbed)

  prove every at, filing in @stories.filed {
    filing == if (old @stories).filed[at] == from { some(into) } else { (old @stories).filed[at] }
  }

  prove lists_only_filed(@members, @stories.filed)
  prove lists_all_filed(@members, @stories.filed)
  prove every id: StoryId {
    id == into
      or id == from
      or (@rise_of(id) == (old self).rise_of(id)
        and @beginning_of(id) == (old self).beginning_of(id))
  }

  prove @stories.open[into].began <= (old @stories).open[into].began
  prove refiled.rise_of(into) == (old self).rise_of(into)
  proof merging_is_sound(old self, self, into, from)
}

// ## Rising and fading

// A quiet story that rises again takes its one-word follow-ups before they can open another.
fn Gathering.try_to_wake(edit self, id: StoryId, is_routine: fn(Str, Moment) -> Bool) {
  proved require @is_sound()
  claim @is_sound() and @has_inputs_of(old self)

  if not @stories.open[id].is_quiet_at(@now) { return }
  last_rise = @last_rise(id, @recent_members(id))
  if last_rise == @stories.open[id].last_rise { return }

  @stories.open[id].last_rise = last_rise
  @follow(id, is_routine)
}

fn Gathering.measure(edit self, id: StoryId) {
  proved require @is_sound()
  claim @is_sound() and @has_inputs_of(old self)

  // A peak is only raised to a number of timely voices that the story has.
  claim @stories.open[id].peak_pace == (old @stories).open[id].peak_pace
    or @stories.has_timely_voices(id, @stories.open[id].peak_pace, @timeline)

  // A dismissed story comes back just when its pace is twice the peak that it had then.
  claim if (old @stories).open[id].peak_when_dismissed is some(peak) {
    @stories.open[id].is_dismissed() == (@stories.open[id].pace < 2 * peak)
  }

  recent = @recent_members(id)
  last_rise = @last_rise(id, recent)
  pace = @timeline.fresh_voices(recent, pace_span, @now).size
  busiest = @busiest_span(id)

  edit story = @stories.open[id]
  story.last_rise = last_rise
  story.pace = pace
  story.peak_pace = max(story.peak_pace, busiest)
  if story.peak_when_dismissed is some(peak) and pace >= 2 * peak {
    story.peak_when_dismissed = none
  }
}

// A story is rising while one of its phrases is bursting among its own headlines.
fn Gathering.last_rise(self, id: StoryId, recent_members: [Size]) -> Moment {
  proved require @knows_usual_rates()
  proved require every at in recent_members { @stories.filed.get(at) == some(some(id)) }
  claim result == @stories.open[id].last_rise
    or @stories.rose_with_burst(id, result, @timeline, @usual, @now)

  story = @stories.open[id]
  var latest = story.last_rise
  for phrase, carriers in @timeline.carriers(recent_members) {
    invariant latest == story.last_rise
      or @stories.rose_with_burst(id, latest, @timeline, @usual, @now)

    if not story.phrases.has(phrase) { continue }
    overall = @bursts.get(phrase) else continue
    burst = burst_among(@timeline, carriers, phrase, overall.usual, @now) else continue
    for at in burst.voices {
      invariant latest == story.last_rise
        or @stories.rose_with_burst(id, latest, @timeline, @usual, @now)

      latest = max(latest, @timeline.reports[at].appeared())
    }
  }

  latest
}

// Only timely voices count, as in the pace, or a story with slow feeds could never match its peak.
fn Gathering.busiest_span(self, id: StoryId) -> Size {
  proved require lists_only_filed(@members, @stories.filed)
  claim result == 0 or @stories.has_timely_voices(id, result, @timeline)

  members = @members.get(id) else return 0
  counted = members.filter(at => {
    report = @timeline.reports[at]
    @now - report.appeared() <= horizon
      and report.timing.delivery() is :timely
      and not @timeline.is_copy[at]
  })

  voices = counted.sorted().map(at => {
    Voice { time: @timeline.reports[at].appeared(), outlet: @timeline.reports[at].outlet }
  })

  busiest = standing.busiest_span(voices) else return 0
  @timeline.fresh_voices(counted, pace_span, busiest.end).size
}

// ## What the claims mean

// `story` is the one that had the number `earlier`, or that one has been merged into it.
pub spec fn continues(id: StoryId, story: Story, earlier: StoryId) -> Bool {
  id == earlier or story.absorbed.has(earlier)
}

pub spec fn had_rise(id: StoryId, story: Story, before: Stories) -> Bool {
  any earlier, was in before.open {
    continues(id, story, earlier) and was.last_rise == story.last_rise
  }
}

pub spec fn Stories.rose_with_burst(
  self,
  id: StoryId,
  time: Moment,
  timeline: Timeline,
  usual: Usual,
  now: Moment,
) -> Bool {
  any burst: Burst { @shows_rise(id, time, burst, timeline, usual, now) }
}

// The burst is a real one, it shares a voice with the story, and one of its voices came at `time`.
pub spec fn Stories.shows_rise(
  self,
  id: StoryId,
  time: Moment,
  burst: Burst,
  timeline: Timeline,
  usual: Usual,
  now: Moment,
) -> Bool {
  make_a_burst(burst.voices, burst.phrase, timeline, usual, now)
    and (any at in burst.voices { @filed.get(at) == some(some(id)) })
    and any at in burst.voices { timeline.reports[at].appeared() == time }
}

// That many of the story's headlines arrived on time, aren't copies and are from different outlets.
spec fn Stories.has_timely_voices(self, id: StoryId, count: Int, timeline: Timeline) -> Bool {
  any voices: List<Size> {
    voices.size == count and @are_timely_voices(id, voices, timeline)
  }
}

spec fn Stories.are_timely_voices(self, id: StoryId, voices: [Size], timeline: Timeline) -> Bool {
  (every at in voices {
    @has_timely_headline(id, at, timeline) and not timeline.is_copy[at]
  }) and voices.all_distinct(at => timeline.reports[at].outlet)
}

spec fn Stories.has_timely_headline(self, id: StoryId, at: Int, timeline: Timeline) -> Bool {
  @filed.get(at) == some(some(id))
    and timeline.reports.get(at) is some(report)
    and -2m <= report.timing.received - report.timing.published <= 20m
}

pub spec fn had_beginning(id: StoryId, story: Story, before: Stories) -> Bool {
  any earlier, was in before.open { continues(id, story, earlier) and was.began == story.began }
}

pub spec fn Stories.has_headline_at(self, id: StoryId, time: Moment, timeline: Timeline) -> Bool {
  any at, report in timeline.reports {
    @filed.get(at) == some(some(id)) and report.appeared() == time
  }
}

pub spec fn Stories.begin_before_new_headlines(self, before: Stories, timeline: Timeline) -> Bool {
  every at, report in timeline.reports {
    if @filed.get(at) is some(some(id)) and before.filed.get(at) != some(some(id)) {
      @open.get(id) is some(story) and story.began <= report.appeared()
    }
  }
}

pub spec fn Stories.continue_all_of(self, before: Stories) -> Bool {
  every earlier, was in before.open {
    any id, story in @open {
      continues(id, story, earlier) and story.began <= was.began and has_bars_of(story, was)
    }
  }
}

pub spec fn has_bars_of(story: Story, was: Story) -> Bool {
  every bar in was.bars { story.bars.has(bar) }
}

// A headline can be under such a bar from the start, since new tables may give it the phrase.
pub spec fn Stories.admit_nothing_barred(self, before: Stories, timeline: Timeline) -> Bool {
  every at, report in timeline.reports {
    every bar: Bar {
      if @is_under(at, bar) and report.has_phrase(bar.phrase) { before.is_under(at, bar) }
    }
  }
}

pub spec fn Stories.is_under(self, at: Int, bar: Bar) -> Bool {
  @filed.get(at) is some(some(id)) and @open.get(id) is some(story) and story.bars.has(bar)
}
