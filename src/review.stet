// A review reads the saved headlines, and works out what has changed in the stories.
//
// A phrase's counts are never saved. So a restart with new tables compares like with like, and
// backlog adds to the usual rate of the hour in which it was published.
part proofs/review

import ./bar { Bar, is_barred }
import ./bursts { Burst, make_a_burst }
import ./folding { Folding }
import ./gathering { Stories, continues, gather, horizon }
import ./headline { Headline }
import ./peaks { fallen_peaks }
import ./repairs { is_only_a_credit }
import ./report { Report, have_same_key_words }
import ./routine { KnownHours, Routine }
import ./state { Corrections, Filing, HeadlineKey, State, Update }
import ./story { Story, StoryId, over_after }
import ./usual { Span, Usual }
import ./voices { Timeline, copy_span }

// The headlines since the horizon, and those that they could be copies of.
const recent_span = horizon + copy_span

data Recent { keys: List<HeadlineKey> = [], timeline: Timeline = Timeline([]) }

// Headlines are never edited, so the usual rates hold until a span moves or its count changes.
data History { counts: List<(Span, Size)> = [], usual: Usual = Usual([]) }

// What one review passes to the next, only to save it work. A restart begins with a new one.
pub type Cache {
  recent: Frozen<Recent> = Frozen.of(Recent {}),
  history: Frozen<History> = Frozen.of(History {}),
  routine_hours: KnownHours = KnownHours(),
  needs_corrections: Bool = true,  // whether the saved stories may be from other tables
}

pub fn Cache.new() -> Cache { Cache {} }

pub fn Cache.usual(self) -> read Usual { @history.usual }

pub fn review(saved: State, cache: Cache, folding: Folding, now: Moment) -> (Update, Cache) {
  // It looks at the last two days' saved headlines, and passes them on in the cache.
  claim if cache.recent.agrees_with(saved, folding) {
    result.1.recent.is_last_two_days_of(saved, folding, now)
  }

  // It opens a story, or gives one a new rise, only for a burst among those.
  claim every id, story in result.0.stories {
    had_saved_rise(id, story, saved) or result.1.has_burst_at(story.last_rise, now)
  }

  // It corrects only credits.
  claim every (id, phrase) in result.0.corrections.credit_phrases {
    is_only_a_credit(phrase, id, saved, folding)
  }

  recent = read_recent(saved, cache.recent, folding, now)
  history = read_history(saved, cache.history, folding, now)

  corrections = if cache.needs_corrections {
    repairs.find_corrections(saved, folding, now - horizon)
  } else {
    Corrections {}
  }

  var state = copy saved

  // allow(lost-edit): The Update makes the same corrections to the saved State.
  state.correct(corrections)

  filings = recent.keys.map(key => state.filings.get(key))
  before = Stories {
    open: Map.of(
      state.stories_risen_after(now - over_after),
      ((id, story)) => (id, repairs.refolded(story, folding)),
    ),
    filed: filings.map(filing => filing?.story),
    next_id: state.next_story_id,
  }

  prove every id, story in before.open { saved.stories.row(id)?.last_rise == story.last_rise }

  var routine = Routine(saved, folding, cache.routine_hours.still_true(saved, now - horizon))
  after = gather(
    recent.timeline,
    history.usual,
    edit routine,
    before,
    now,
    (id, bars) => has_older_barred(state, id, bars, folding, now),
  )

  var update = Update {
    revision: saved.revision,
    corrections,
    next_story_id: after.next_id,
    history_days: history.usual.days,
    stories: after.open.filter((id, story) => state.stories.get(id) != story),
    filings: changed_filings(recent, filings, after.filed, now),
  }

  update.fallen_peaks = fallen_peaks(saved, update, folding)

  // A review that sees no headlines, as when the clock is days ahead, has had nothing to correct.
  needs_corrections = recent.keys.is_empty()
  next_cache = Cache {
    recent: Frozen.of(recent),
    history,
    routine_hours: routine.known,
    needs_corrections,
  }

  (update, next_cache)
}

// A story that has run for days has headlines that aren't Recent, and a merge would move those too.
fn has_older_barred(state: State, id: StoryId, bars: [Bar], folding: Folding, now: Moment) -> Bool {
  keys = state.filings.all_with_key(it => it.story, id).before(now - recent_span).keys()
  keys.any(key => is_barred(Report(state.filed_headline(key), folding), bars))
}

fn changed_filings(
  recent: Recent,
  saved: [Filing?],
  filed: [StoryId?],
  now: Moment,
) -> List<(HeadlineKey, Filing)> {
  var changed = List<(HeadlineKey, Filing)>()
  for at, key in recent.keys {
    if key.0 < now - horizon { continue }
    story = filed[at] else continue
    filing = Filing { story, is_copy: recent.timeline.is_copy[at] }
    if saved[at] != filing { changed.push((key, filing)) }
  }

  changed
}

fn read_recent(state: State, cached: Recent, folding: Folding, now: Moment) -> Recent {
  claim if cached.agrees_with(state, folding) { result.is_last_two_days_of(state, folding, now) }

  since = now - recent_span
  var keys = List<HeadlineKey>(), reports = List<Report>(), cached_at = 0
  for row in state.headlines.all().from(since) {
    invariant keys.size == reports.size
    invariant every key in keys { state.headlines.row(key) is not none }
    invariant if cached.agrees_with(state, folding) {
      are_reports_of(keys, reports, state, folding)
    }

    invariant every key: HeadlineKey {
      if state.headlines.row(key) is not none and key.0 >= since {
        keys.has(key) or _rest.rows_left().has(key)
      }
    }

    key = row.key()
    while cached_at < cached.keys.size and cached.keys[cached_at] < key { cached_at += 1 }

    is_cached = cached.keys.get(cached_at) == key
    reports.push(
      if is_cached { cached.timeline.reports[cached_at] } else { Report(row.value(), folding) }
    )
    keys.push(key)
  }

  Recent { keys, timeline: Timeline(reports) }
}

fn read_history(
  state: State,
  cached: Frozen<History>,
  folding: Folding,
  now: Moment,
) -> Frozen<History> {
  spans = usual.spans(now)
  counts =
    spans.map(span => (span, state.headlines.all().from(span.from).before(span.before).count()))
  if counts == cached.counts { return cached }

  days = spans.map(span => {
    rows = state.headlines.all().from(span.from).before(span.before)
    Timeline(rows.map(row => Report(row.value(), folding)))
  })

  Frozen.of(History { counts, usual: Usual(days) })
}

// ## What the claims mean

spec fn are_reports_of(
  keys: [HeadlineKey],
  reports: [Report],
  saved: State,
  folding: Folding,
) -> Bool {
  keys.size == reports.size and every at, key in keys {
    if saved.headlines.row(key) is some(headline) { reports[at].is_of(headline, folding) }
  }
}

// This is true of a new Cache, and stays true of the one that a review returns, since headlines are
// never edited.
spec fn Recent.agrees_with(self, saved: State, folding: Folding) -> Bool {
  are_reports_of(@keys, @timeline.reports, saved, folding)
}

spec fn Recent.is_last_two_days_of(self, saved: State, folding: Folding, now: Moment) -> Bool {
  @agrees_with(saved, folding)
    and (every key in @keys { saved.headlines.row(key) is not none })
    and every key: HeadlineKey {
      if saved.headlines.row(key) is not none and key.0 >= now - 48h { @keys.has(key) }
    }
}

spec fn had_saved_rise(id: StoryId, story: Story, saved: State) -> Bool {
  any earlier: StoryId {
    continues(id, story, earlier) and saved.stories.row(earlier)?.last_rise == story.last_rise
  }
}

spec fn Cache.has_burst_at(self, time: Moment, now: Moment) -> Bool {
  any burst: Burst {
    make_a_burst(burst.voices, burst.phrase, @recent.timeline, @history.usual, now)
      and any at in burst.voices { @recent.timeline.reports[at].appeared() == time }
  }
}

// ## The harm that must never happen

// One outlet, even with others reprinting it, one syndicated text, however it's split into parts,
// or a backlog never opens a story or makes one rise. That holds whatever the usual rates are, and
// so whichever days they came from.
pub proof fn a_rise_takes_three_voices(saved: State, cache: Cache, folding: Folding, now: Moment) {
  require cache.recent.agrees_with(saved, folding)

  claim if review(saved, cache, folding, now) returns reviewed {
    every id, story in reviewed.0.stories {
      had_saved_rise(id, story, saved) or has_three_voices(saved, folding, now)
    }
  }

  prove if review(saved, cache, folding, now) returns reviewed {
    every burst: Burst {
      if make_a_burst(
        burst.voices, burst.phrase, reviewed.1.recent.timeline, reviewed.1.history.usual, now,
      ) {
        has_three_voices(saved, folding, now)
      }
    }
  } by {
    every_burst_has_three_voices(review(saved, cache, folding, now).1, saved, folding, now)
  }
}

spec fn has_three_voices(saved: State, folding: Folding, now: Moment) -> Bool {
  any keys: [HeadlineKey; 3] {
    are_two_voices(keys[0], keys[1], saved, folding, now)
      and are_two_voices(keys[0], keys[2], saved, folding, now)
      and are_two_voices(keys[1], keys[2], saved, folding, now)
  }
}

spec fn are_two_voices(
  one_key: HeadlineKey,
  other_key: HeadlineKey,
  saved: State,
  folding: Folding,
  now: Moment,
) -> Bool {
  one = saved.headlines.row(one_key) else return false
  other = saved.headlines.row(other_key) else return false
  is_fresh(one, now)
    and is_fresh(other, now)
    and not is_reprint(one, saved)
    and not is_reprint(other, saved)
    and folding.outlet(one.outlet) != folding.outlet(other.outlet)
    and one.text != other.text
    and not have_same_key_words(one.text, other.text, folding)
}

spec fn is_fresh(headline: Headline, now: Moment) -> Bool {
  timing = headline.timing
  timing.received - timing.published <= 20m and now - timing.published < 1h
}

// Its text was out in the day before it. The store keeps a headline under the time that it
// appeared.
spec fn is_reprint(headline: Headline, saved: State) -> Bool {
  any key: HeadlineKey {
    saved.headlines.row(key) is some(earlier)
      and earlier.text == headline.text
      and key.0 == min(earlier.timing.published, earlier.timing.received)
      and 0s < min(headline.timing.published, headline.timing.received) - key.0 <= 24h
  }
}
