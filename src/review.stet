// A review reads the saved headlines, and works out what has changed in the stories.
//
// A phrase's counts are never saved. So a restart with new tables compares like with like, and
// backlog adds to the usual rate of the hour in which it was published.
import ./folding { Folding }
import ./gathering { Stories, gather }
import ./report { Report }
import ./state { Filing, HeadlineKey, State, Update }
import ./story { StoryId, over_after }
import ./usual { Span, Usual }
import ./voices { Timeline }

// How far back a review looks, for the original of a copy or the start of a story.
const horizon = 24h

data Recent { keys: List<HeadlineKey> = [], timeline: Timeline = Timeline([]) }

// Headlines are never edited, so the usual rates hold until a span moves or its count changes.
data History { counts: List<(Span, Size)> = [], usual: Usual = Usual([]) }

// What one review passes to the next, only to save it work.
pub type Cache { recent: Frozen<Recent>, history: Frozen<History> }

pub fn Cache.new() -> Cache {
  Cache { recent: Frozen.of(Recent {}), history: Frozen.of(History {}) }
}

pub fn review(state: State, cache: Cache, folding: Folding, now: Moment) -> (Update, Cache) {
  recent = read_recent(state, cache.recent, folding, now)
  history = read_history(state, cache.history, folding, now)

  filings = recent.keys.map(key => state.filings.get(key))
  before = Stories {
    open: Map.of_pairs(state.stories_risen_after(now - over_after)),
    filed: filings.map(filing => filing?.story),
    next_id: state.next_story_id,
  }

  after = gather(recent.timeline, history.usual, before, now)
  update = Update {
    revision: state.revision,
    next_story_id: after.next_id,
    history_days: history.usual.days,
    stories: after.open.filter((id, story) => before.open.get(id) != story),
    filings: changed_filings(recent, filings, after.filed),
  }

  (update, Cache { recent: Frozen.of(recent), history })
}

fn changed_filings(
  recent: Recent,
  saved: [Filing?],
  filed: [StoryId?],
) -> List<(HeadlineKey, Filing)> {
  var changed = List<(HeadlineKey, Filing)>()
  for at, key in recent.keys {
    story = filed[at] else continue

    // A copy stays a copy once its original is over the horizon.
    filing = Filing { story, is_copy: recent.timeline.is_copy[at] or saved[at]?.is_copy == true }
    if saved[at] != filing { changed.push((key, filing)) }
  }

  changed
}

fn read_recent(state: State, cached: Recent, folding: Folding, now: Moment) -> Recent {
  var keys = List<HeadlineKey>(), reports = List<Report>(), cached_at = 0
  for row in state.headlines.all().from(now - horizon) {
    key = row.key()
    while cached_at < cached.keys.size and cached.keys[cached_at] < key { cached_at += 1 }

    is_cached = cached.keys.get(cached_at) == key
    reports.push(
      if is_cached { cached.timeline.reports[cached_at] } else { Report(row.value(), folding) }
    )
    keys.push(key)
  }

  Recent { keys, timeline: Timeline(reports) }
}

fn read_history(
  state: State,
  cached: Frozen<History>,
  folding: Folding,
  now: Moment,
) -> Frozen<History> {
  spans = usual.spans(now)
  counts =
    spans.map(span => (span, state.headlines.all().from(span.from).before(span.before).count()))
  if counts == cached.counts { return cached }

  days = spans.map(span => {
    rows = state.headlines.all().from(span.from).before(span.before)
    Timeline(rows.map(row => Report(row.value(), folding)))
  })

  Frozen.of(History { counts, usual: Usual(days) })
}
