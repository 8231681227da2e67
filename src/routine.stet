// Which phrases are said at the same hour day after day. The usual rates only say that of the
// present hour, and a story can reach back to any hour of the last day.
import ./folding { Folding }
import ./report { Report }
import ./state { State }
import ./usual { Span }

// A phrase is routine at an hour if it was used then on this many days of the week before.
const routine_days = 3
const days_in_week = 7

// What an hour's phrases depend on. Headlines are never edited, so counting them is enough.
data Basis { counts: List<Size>, days_needed: Size }

data Hour { basis: Basis, phrases: Set<Text> }

// Working out an hour means folding a week of its headlines, so that waits until it's asked about.
pub type Routine { hours: Map<Moment, Frozen<Hour>> = Map() }

pub fn Routine.new() -> Routine { Routine {} }

// Keeps the hours from `since` on that backlog hasn't changed.
pub fn Routine.still_true(self, state: State, since: Moment) -> Routine {
  Routine {
    hours: @hours.filter((start, hour) => start + 1h > since and hour.basis == basis(state, start)),
  }
}

pub fn Routine.has(edit self, phrase: Str, time: Moment, state: State, folding: Folding) -> Bool {
  start = time.round_down(1h)
  @hours
    .get_or_insert_by(start, () => Frozen.of(read_hour(state, start, folding))).phrases
    .has(phrase)
}

// Each has half an hour to spare at both ends, for a daily item that's a little early or late.
fn past_spans(start: Moment) -> List<Span> {
  List.filled_by(days_in_week, i => {
    same_time = start - 24h * (i + 1)
    Span { from: same_time - 30m, before: same_time + 90m }
  })
}

// A new desk needs only as many days as its headlines go back.
fn basis(state: State, start: Moment) -> Basis {
  spans = past_spans(start)
  days_known = spans.count(span => state.headlines.all().before(span.before).count() > 0)
  Basis {
    counts: spans.map(span => state.headlines.all().from(span.from).before(span.before).count()),
    days_needed: min(days_known, routine_days),
  }
}

fn read_hour(state: State, start: Moment, folding: Folding) -> Hour {
  found = basis(state, start)
  var days_used = Map<Text, u8>()  // with a bit for each day
  for day, span in past_spans(start) {
    // A phrase that's new by now can't be used on enough days.
    is_too_late = days_in_week - day < found.days_needed
    for row in state.headlines.all().from(span.from).before(span.before) {
      report = Report(row.value(), folding)
      for phrase in report.phrases() {
        if is_too_late and not days_used.has(phrase) { continue }
        days_used.get_or_insert(phrase, 0) |= 1 << day
      }
    }
  }

  often_used = days_used.filter((_, days) => days.count_ones() >= found.days_needed)
  Hour { basis: found, phrases: Set.of(often_used.keys()) }
}
