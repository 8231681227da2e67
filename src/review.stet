// A review reads the saved headlines, and works out what has changed in the stories.
//
// A phrase's counts are never saved. So a restart with new tables compares like with like, and
// backlog adds to the usual rate of the hour in which it was published.
part proofs/review

import ./bar { Bar, is_barred }
import ./bursts { Burst, make_a_burst }
import ./folding { Folding }
import ./gathering { Stories, continues, gather, horizon }
import ./headline { Headline }
import ./peaks { fallen_peaks }
import ./report { Report, have_same_key_words, news_words }
import ./routine { KnownHours, Routine }
import ./state { Corrections, Filing, HeadlineKey, State, Update }
import ./story { Story, StoryId, over_after }
import ./usual { Span, Usual }
import ./voices { Timeline, copy_span }

// The headlines since the horizon, and those that they could be copies of.
const recent_span = horizon + copy_span

data Recent { keys: List<HeadlineKey> = [], timeline: Timeline = Timeline([]) }

// Headlines are never edited, so the usual rates hold until a span moves or its count changes.
data History { counts: List<(Span, Size)> = [], usual: Usual = Usual([]) }

// What one review passes to the next, only to save it work.
pub type Cache { recent: Frozen<Recent>, history: Frozen<History>, routine_hours: KnownHours }

pub fn Cache.new() -> Cache {
  Cache {
    recent: Frozen.of(Recent {}),
    history: Frozen.of(History {}),
    routine_hours: KnownHours(),
  }
}

pub fn Cache.usual(self) -> read Usual { @history.usual }

pub fn review(saved: State, cache: Cache, folding: Folding, now: Moment) -> (Update, Cache) {
  // It looks at the last two days' saved headlines, and passes them on in the cache.
  claim if cache.recent.agrees_with(saved, folding) {
    result.1.recent.is_last_two_days_of(saved, folding, now)
  }

  // It opens a story, or gives one a new rise, only for a burst among those.
  claim every id, story in result.0.stories {
    had_saved_rise(id, story, saved) or result.1.has_burst_at(story.last_rise, now)
  }

  // It corrects only credits.
  claim every (id, phrase) in result.0.corrections.credit_phrases {
    is_only_a_credit(phrase, id, saved, folding)
  }

  recent = read_recent(saved, cache.recent, folding, now)
  history = read_history(saved, cache.history, folding, now)

  // The tables only change at a restart, which empties the cache.
  corrections = if cache.recent.keys.is_empty() {
    find_corrections(saved, folding, now)
  } else {
    Corrections {}
  }

  var state = copy saved

  // allow(lost-edit): The Update makes the same corrections to the saved State.
  state.correct(corrections)

  filings = recent.keys.map(key => state.filings.get(key))
  before = Stories {
    open: Map.of(
      state.stories_risen_after(now - over_after),
      ((id, story)) => (id, story.with_bars_folded(folding).without_prefixes(folding)),
    ),
    filed: filings.map(filing => filing?.story),
    next_id: state.next_story_id,
  }

  prove every id, story in before.open { saved.stories.row(id)?.last_rise == story.last_rise }

  var routine = Routine(saved, folding, cache.routine_hours.still_true(saved, now - horizon))
  after = gather(
    recent.timeline,
    history.usual,
    edit routine,
    before,
    now,
    (id, bars) => has_older_barred(state, id, bars, folding, now),
  )

  var update = Update {
    revision: saved.revision,
    corrections,
    next_story_id: after.next_id,
    history_days: history.usual.days,
    stories: after.open.filter((id, story) => state.stories.get(id) != story),
    filings: changed_filings(recent, filings, after.filed, now),
  }

  update.fallen_peaks = fallen_peaks(saved, update, folding)

  next_cache = Cache { recent: Frozen.of(recent), history, routine_hours: routine.known }

  (update, next_cache)
}

// A story that has run for days has headlines that aren't Recent, and a merge would move those too.
fn has_older_barred(state: State, id: StoryId, bars: [Bar], folding: Folding, now: Moment) -> Bool {
  keys = state.filings.all_with_key(it => it.story, id).before(now - recent_span).keys()
  keys.any(key => is_barred(Report(state.filed_headline(key), folding), bars))
}

fn changed_filings(
  recent: Recent,
  saved: [Filing?],
  filed: [StoryId?],
  now: Moment,
) -> List<(HeadlineKey, Filing)> {
  var changed = List<(HeadlineKey, Filing)>()
  for at, key in recent.keys {
    if key.0 < now - horizon { continue }
    story = filed[at] else continue
    filing = Filing { story, is_copy: recent.timeline.is_copy[at] }
    if saved[at] != filing { changed.push((key, filing)) }
  }

  changed
}

fn read_recent(state: State, cached: Recent, folding: Folding, now: Moment) -> Recent {
  claim if cached.agrees_with(state, folding) { result.is_last_two_days_of(state, folding, now) }

  since = now - recent_span
  var keys = List<HeadlineKey>(), reports = List<Report>(), cached_at = 0
  for row in state.headlines.all().from(since) {
    invariant keys.size == reports.size
    invariant every key in keys { state.headlines.row(key) is not none }
    invariant if cached.agrees_with(state, folding) {
      are_reports_of(keys, reports, state, folding)
    }

    invariant every key: HeadlineKey {
      if state.headlines.row(key) is not none and key.0 >= since {
        keys.has(key) or _rest.rows_left().has(key)
      }
    }

    key = row.key()
    while cached_at < cached.keys.size and cached.keys[cached_at] < key { cached_at += 1 }

    is_cached = cached.keys.get(cached_at) == key
    reports.push(
      if is_cached { cached.timeline.reports[cached_at] } else { Report(row.value(), folding) }
    )
    keys.push(key)
  }

  Recent { keys, timeline: Timeline(reports) }
}

fn read_history(
  state: State,
  cached: Frozen<History>,
  folding: Folding,
  now: Moment,
) -> Frozen<History> {
  spans = usual.spans(now)
  counts =
    spans.map(span => (span, state.headlines.all().from(span.from).before(span.before).count()))
  if counts == cached.counts { return cached }

  days = spans.map(span => {
    rows = state.headlines.all().from(span.from).before(span.before)
    Timeline(rows.map(row => Report(row.value(), folding)))
  })

  Frozen.of(History { counts, usual: Usual(days) })
}

// ## Correcting what was saved under other tables

fn find_corrections(state: State, folding: Folding, now: Moment) -> Corrections {
  claim every (id, phrase) in result.credit_phrases { is_only_a_credit(phrase, id, state, folding) }

  Corrections {
    credit_phrases: state.stories_risen_after(now - horizon).flat_map(((id, story)) => {
      credit_phrases(state, id, story, folding).map(phrase => (id, phrase))
    }),
  }
}

// Returns the story's phrases that its headlines have only when their credits are counted.
fn credit_phrases(state: State, id: StoryId, story: Story, folding: Folding) -> List<Text> {
  claim every phrase in result { is_only_a_credit(phrase, id, state, folding) }

  var unused = story.phrases.keys(), with_credits = Set<Text>()
  keys = state.filings.all_with_key(it => it.story, id).keys()
  prove every key: HeadlineKey { keys.has(key) == (state.filings.row(key)?.story == id) }
  for done, key in keys {
    invariant every phrase in unused {
      every seen in keys[..done] { lacks_in_news(phrase, seen, state, folding) }
    }

    invariant every phrase in with_credits {
      any seen in keys { has_with_credits(phrase, seen, state, folding) }
    }

    if unused.is_empty() { break }
    text = state.filed_headline(key).text
    news = news_line(text, folding)
    unused.retain(phrase => not has_phrase(news, phrase))

    whole = whole_line(text, folding)
    with_credits.extend(unused.filter(phrase => has_phrase(whole, phrase)))
  }

  unused.filter(phrase => with_credits.has(phrase))
}

// None of the story's headlines has the phrase outside its credits, and one has it with them.
spec fn is_only_a_credit(phrase: Str, id: StoryId, state: State, folding: Folding) -> Bool {
  (every key: HeadlineKey {
    state.filings.row(key)?.story != id or lacks_in_news(phrase, key, state, folding)
  })
    and any key: HeadlineKey {
      state.filings.row(key)?.story == id and has_with_credits(phrase, key, state, folding)
    }
}

spec fn lacks_in_news(phrase: Str, key: HeadlineKey, state: State, folding: Folding) -> Bool {
  text = state.headlines.row(key)?.text else return false
  news_line(text, folding) returns _ and not news_line(text, folding).contains(" {phrase} ")
}

spec fn has_with_credits(phrase: Str, key: HeadlineKey, state: State, folding: Folding) -> Bool {
  text = state.headlines.row(key)?.text else return false
  whole_line(text, folding) returns _ and whole_line(text, folding).contains(" {phrase} ")
}

// A headline's key words without its credits, and with them. Unlike a Report's, neither is cut
// short, or a phrase that comes late in a long headline would pass for a credit.
fn news_line(text: Str, folding: Folding) -> Text { line_of(news_words(text, folding).join([])) }

fn whole_line(text: Str, folding: Folding) -> Text { line_of(folding.key_words(text)) }

fn line_of(words: [Text]) -> Text { " {words.join(" ")} " }

fn has_phrase(line: Str, phrase: Str) -> Bool { line.contains(" {phrase} ") }

// ## What the claims mean

spec fn are_reports_of(
  keys: [HeadlineKey],
  reports: [Report],
  saved: State,
  folding: Folding,
) -> Bool {
  keys.size == reports.size and every at, key in keys {
    if saved.headlines.row(key) is some(headline) { reports[at].is_of(headline, folding) }
  }
}

// This is true of a new Cache, and stays true of the one that a review returns, since headlines are
// never edited.
spec fn Recent.agrees_with(self, saved: State, folding: Folding) -> Bool {
  are_reports_of(@keys, @timeline.reports, saved, folding)
}

spec fn Recent.is_last_two_days_of(self, saved: State, folding: Folding, now: Moment) -> Bool {
  @agrees_with(saved, folding)
    and (every key in @keys { saved.headlines.row(key) is not none })
    and every key: HeadlineKey {
      if saved.headlines.row(key) is not none and key.0 >= now - 48h { @keys.has(key) }
    }
}

spec fn had_saved_rise(id: StoryId, story: Story, saved: State) -> Bool {
  any earlier: StoryId {
    continues(id, story, earlier) and saved.stories.row(earlier)?.last_rise == story.last_rise
  }
}

spec fn Cache.has_burst_at(self, time: Moment, now: Moment) -> Bool {
  any burst: Burst {
    make_a_burst(burst.voices, burst.phrase, @recent.timeline, @history.usual, now)
      and any at in burst.voices { @recent.timeline.reports[at].appeared() == time }
  }
}

// ## The harm that must never happen

// One outlet, even with others reprinting it, one syndicated text, however it's split into parts,
// or a backlog never opens a story or makes one rise. That holds whatever the usual rates are, and
// so whichever days they came from.
pub proof fn a_rise_takes_three_voices(saved: State, cache: Cache, folding: Folding, now: Moment) {
  require cache.recent.agrees_with(saved, folding)

  claim if review(saved, cache, folding, now) returns reviewed {
    every id, story in reviewed.0.stories {
      had_saved_rise(id, story, saved) or has_three_voices(saved, folding, now)
    }
  }

  prove if review(saved, cache, folding, now) returns reviewed {
    every burst: Burst {
      if make_a_burst(
        burst.voices, burst.phrase, reviewed.1.recent.timeline, reviewed.1.history.usual, now,
      ) {
        has_three_voices(saved, folding, now)
      }
    }
  } by {
    every_burst_has_three_voices(review(saved, cache, folding, now).1, saved, folding, now)
  }
}

spec fn has_three_voices(saved: State, folding: Folding, now: Moment) -> Bool {
  any keys: [HeadlineKey; 3] {
    are_two_voices(keys[0], keys[1], saved, folding, now)
      and are_two_voices(keys[0], keys[2], saved, folding, now)
      and are_two_voices(keys[1], keys[2], saved, folding, now)
  }
}

spec fn are_two_voices(
  one_key: HeadlineKey,
  other_key: HeadlineKey,
  saved: State,
  folding: Folding,
  now: Moment,
) -> Bool {
  one = saved.headlines.row(one_key) else return false
  other = saved.headlines.row(other_key) else return false
  is_fresh(one, now)
    and is_fresh(other, now)
    and not is_reprint(one, saved)
    and not is_reprint(other, saved)
    and folding.outlet(one.outlet) != folding.outlet(other.outlet)
    and one.text != other.text
    and not have_same_key_words(one.text, other.text, folding)
}

spec fn is_fresh(headline: Headline, now: Moment) -> Bool {
  timing = headline.timing
  timing.received - timing.published <= 20m and now - timing.published < 1h
}

// Its text was out in the day before it. The store keeps a headline under the time that it
// appeared.
spec fn is_reprint(headline: Headline, saved: State) -> Bool {
  any key: HeadlineKey {
    saved.headlines.row(key) is some(earlier)
      and earlier.text == headline.text
      and key.0 == min(earlier.timing.published, earlier.timing.received)
      and 0s < min(headline.timing.published, headline.timing.received) - key.0 <= 24h
  }
}
