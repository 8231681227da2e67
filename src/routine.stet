// Keeps routine items out of a story that began long after them.
//
// A headline is routine to a story if all that they share is said at its own hour day after day.
// The usual rates only say that of the present hour, and a story can reach back to any hour of the
// last day.
import ./bursts { min_voices }
import ./folding { Folding }
import ./report { Report }
import ./roles { Role }
import ./state { State }
import ./story { Story }
import ./usual { Span }
import ./voices { Timeline }

// A routine headline may come this long before a story's news began.
const reach = 30m

// A phrase is routine at an hour if it was used then on this many days of the week before.
const routine_days = 3
const days_in_week = 7

// What an hour's phrases depend on. Headlines are never edited, so counting them is enough.
data Basis { counts: List<Size>, days_needed: Size }

data Hour { basis: Basis, phrases: Set<Text> }

// The hours that have been worked out, which one review passes to the next.
pub type KnownHours { by_start: Map<Moment, Frozen<Hour>> = Map() }

pub fn KnownHours.new() -> KnownHours { KnownHours {} }

// Keeps the hours from `since` on that backlog hasn't changed.
pub fn KnownHours.still_true(self, state: State, since: Moment) -> KnownHours {
  KnownHours {
    by_start: @by_start.filter(
      (start, hour) => start + 1h > since and hour.basis == basis(state, start)
    ),
  }
}

// Working out an hour means folding a week of its headlines, so that waits until it's asked about.
pub type Routine { state: read State, folding: read Folding, pub readonly known: KnownHours }

pub fn Routine.new(
  state: State,
  folding: Folding,
  take known: KnownHours = KnownHours(),
) -> Routine {
  Routine { state, folding, known }
}

// ## The rule

// Returns when the story's news began if this headline joins it, or none if it may not.
pub fn Routine.news_began_with(edit self, story: Story, report: Report) -> Moment? {
  news_began = story.start_of_news()
  if report.appeared() >= news_began { return news_began }
  if not @is_routine_to(story.phrases, report) { return report.appeared() }
  if is_in_reach(report, news_began) { news_began } else { none }
}

// Returns those of a burst's voices that may found a story with these phrases, and when its news
// began. That's with the first that isn't routine, if there are enough such voices for a story.
pub fn Routine.founders_among(
  edit self,
  voices: [Size],
  phrases: Map<Text, Role>,
  timeline: Timeline,
) -> (List<Size>, Moment) {
  claim every at in result.0 { voices.has(at) }

  news = voices.filter(at => not @is_routine_to(phrases, timeline.reports[at]))
  news_began =
    timeline.reports[if news.size >= min_voices { news[0] } else { voices[0] }].appeared()
  (voices.filter(at => is_in_reach(timeline.reports[at], news_began)), news_began)
}

fn is_in_reach(report: Report, news_began: Moment) -> Bool {
  news_began - report.appeared() <= reach
}

fn Routine.is_routine_to(edit self, phrases: Map<Text, Role>, report: Report) -> Bool {
  report.phrases().all(phrase => not phrases.has(phrase) or @has(phrase, report.appeared()))
}

// ## Each hour's routine phrases

fn Routine.has(edit self, phrase: Str, time: Moment) -> Bool {
  start = time.round_down(1h)
  @known.by_start
    .get_or_insert_by(start, () => Frozen.of(read_hour(@state, start, @folding))).phrases
    .has(phrase)
}

// Each has half an hour to spare at both ends, for a daily item that's a little early or late.
fn past_spans(start: Moment) -> List<Span> {
  List.filled_by(days_in_week, i => {
    same_time = start - 24h * (i + 1)
    Span { from: same_time - 30m, before: same_time + 90m }
  })
}

// A new desk needs only as many days as its headlines go back.
fn basis(state: State, start: Moment) -> Basis {
  spans = past_spans(start)
  days_known = spans.count(span => state.headlines.all().before(span.before).count() > 0)
  Basis {
    counts: spans.map(span => state.headlines.all().from(span.from).before(span.before).count()),
    days_needed: min(days_known, routine_days),
  }
}

fn read_hour(state: State, start: Moment, folding: Folding) -> Hour {
  found = basis(state, start)
  var days_used = Map<Text, u8>()  // with a bit for each day
  for day, span in past_spans(start) {
    // A phrase that's new by now can't be used on enough days.
    is_too_late = days_in_week - day < found.days_needed
    for row in state.headlines.all().from(span.from).before(span.before) {
      report = Report(row.value(), folding)
      for phrase in report.phrases() {
        if is_too_late and not days_used.has(phrase) { continue }
        days_used.get_or_insert(phrase, 0) |= 1 << day
      }
    }
  }

  often_used = days_used.filter((_, days) => days.count_ones() >= found.days_needed)
  Hour { basis: found, phrases: Set.of(often_used.keys()) }
}
