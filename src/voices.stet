// Tells original headlines from copies, and counts the independent voices among them.
//
// A wording belongs to the outlet that carried it first. So when a wire service sends out five
// headlines and twenty papers print them all, that's still one voice.
import ./report { Report }

// Reports in the order in which they appeared. Other modules refer to them by position.
pub type Timeline { pub readonly reports: List<Report> = [], pub readonly is_copy: List<Bool> = [] }

pub fn Timeline.new(take reports: List<Report>) -> Timeline {
  var seen = Set<Text>(), is_copy = List<Bool>()
  for report in reports { is_copy.push(not seen.add(report.wording)) }

  Timeline { reports, is_copy }
}

// Returns one of the positions for each outlet that has an original headline among them.
pub fn Timeline.voices(self, positions: [Size]) -> List<Size> {
  var voices = List<Size>(), heard = Set<Text>()
  for at in positions {
    if not @is_copy[at] and heard.add(@reports[at].outlet) { voices.push(at) }
  }

  voices
}

// The same, for just the headlines that appeared in the last `span` and arrived on time.
pub fn Timeline.fresh_voices(self, positions: [Size], span: Duration, now: Moment) -> List<Size> {
  @voices(positions.filter(at => is_fresh(@reports[at], span, now)))
}

fn is_fresh(report: Report, span: Duration, now: Moment) -> Bool {
  report.timing.delivery() is :timely and 0s <= now - report.appeared() < span
}

// Returns each phrase that these reports use, with the positions of the ones that use it.
pub fn Timeline.carriers(self, positions: [Size]) -> Map<Text, List<Size>> {
  var carriers = Map<Text, List<Size>>()
  for at in positions {
    for phrase in @reports[at].phrases() {
      edit found = carriers.get_or_insert(phrase, [])
      if found.last() != at { found.push(at) }
    }
  }

  carriers
}

pub fn Timeline.positions(self) -> List<Size> { List.filled_by(@reports.size, at => at) }
