// How many voices usually use each phrase at this time of day.
import ./voices { Timeline }

pub const days_compared = 14

// The spans move on in steps of this length, so that they needn't be counted again at each review.
const step = 10m

pub data Span { from: Moment, before: Moment }

// The same time of day as the last hour, on each earlier day. A span is two hours long, so that a
// daily item isn't news just because it's a little early or late today.
pub fn spans(now: Moment) -> List<Span> {
  List.filled_by(days_compared, i => {
    same_time = now.round_down(step) - 24h * (i + 1)
    Span { from: same_time - 80m, before: same_time + 40m }
  })
}

// An average, kept as a fraction so that comparisons are exact.
pub data Rate { voices: Size, days: Int } where 1 <= days <= days_compared

pub fn Rate.is_rare(self) -> Bool { @voices * 7 <= @days }

pub type Usual { pub readonly days: Size = 0, voices: Map<Text, Size> = Map() }
  claim @days <= days_compared

// Takes the headlines of each span.
pub fn Usual.new(history: [Timeline]) -> Usual {
  require history.size <= days_compared

  outlet_counts = history.map(day => Set.of(day.reports.map(report => report.outlet)).size)
  most_outlets = outlet_counts.max() else 0
  var usual = Usual {}
  for i, day in history {
    // A day when most feeds were down, or that only one feed's backlog covers, would pass for a
    // quiet one. It would pull the averages down until routine phrases looked like news.
    if day.reports.is_empty() or outlet_counts[i] * 2 < most_outlets { continue }
    usual.add_day(day)
  }

  usual
}

fn Usual.add_day(edit self, day: Timeline) {
  require @days < days_compared

  @days += 1
  for phrase, carriers in day.carriers(day.positions()) {
    @voices.get_or_insert(phrase, 0) += day.voices(carriers).size
  }
}

// With no history, no phrase has ever been used.
pub fn Usual.rate(self, phrase: Str) -> Rate {
  Rate { voices: @voices.get(phrase) else 0, days: max(@days, 1) }
}
