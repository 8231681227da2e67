// Tells original headlines from copies, and counts the independent voices among them.
//
// A wording belongs to the outlet that carried it first. So when a wire service sends out five
// headlines and twenty papers print them all, that's still one voice.
import ./headline { Fingerprint }
import ./report { Report }

// A headline is only a copy of one that appeared at most this long before it.
pub const copy_span = 24h

// Other modules refer to its reports by position.
pub type Timeline { pub readonly reports: List<Report> = [], pub readonly is_copy: List<Bool> = [] }
  // The reports are in the order in which they appeared.
  claim every j in 0..@reports.size {
    every i in 0..j { @reports[i].appeared() <= @reports[j].appeared() }
  }
  // A headline is a copy exactly when an earlier one, from the day before it, has the key words of
  // its main part, or those of the whole.
  claim @is_copy.size == @reports.size
  claim every i in 0..@reports.size {
    @is_copy[i] == any j in 0..i { repeats(@reports[i], @reports[j]) }
  }

pub spec fn repeats(report: Report, earlier: Report) -> Bool {
  (report.wording == earlier.wording or report.whole == earlier.whole)
    and report.appeared() - earlier.appeared() <= 24h
}

pub fn Timeline.new(take reports: List<Report>) -> Timeline {
  require every at in 1..reports.size { reports[at - 1].appeared() <= reports[at].appeared() }

  claim result.reports == old reports

  var wordings = Map<Str, Moment>(), wholes = Map<Fingerprint, Moment>()  // when each was last seen
  var is_copy = List<Bool>()
  for at, report in reports {
    invariant every wording, time in wordings {
      any j in 0..at {
        reports[j].wording == wording and reports[j].appeared() == time
      }
    }

    invariant every j in 0..at {
      wordings.get(reports[j].wording) is some(time) and reports[j].appeared() <= time
    }

    invariant every whole, time in wholes {
      any j in 0..at { reports[j].whole == whole and reports[j].appeared() == time }
    }

    invariant every j in 0..at {
      wholes.get(reports[j].whole) is some(time) and reports[j].appeared() <= time
    }

    appeared = report.appeared()
    is_copy.push(
      (wordings.get(report.wording) is some(time) and appeared - time <= copy_span)
        or (wholes.get(report.whole) is some(time) and appeared - time <= copy_span)
    )
    wordings[report.wording] = appeared
    wholes[report.whole] = appeared
  }

  Timeline { reports, is_copy }
}

// Returns one of the positions for each outlet that has an original headline among them.
pub fn Timeline.voices(self, positions: [Size]) -> List<Size> {
  claim every at in result {
    positions.has(at) and at < @reports.size and not @is_copy[at]
  }

  claim result.all_distinct(at => @reports[at].outlet)
  claim every at in positions {
    @is_copy[at] or any voice in result { @reports[voice].outlet == @reports[at].outlet }
  }

  var voices = List<Size>(), heard = Set<Text>()
  for done, at in positions {
    invariant every outlet in heard {
      any voice in voices { @reports[voice].outlet == outlet }
    }

    invariant every seen in positions[..done] { @is_copy[seen] or heard.has(@reports[seen].outlet) }

    if not @is_copy[at] and heard.add(@reports[at].outlet) { voices.push(at) }
  }

  voices
}

// The same, for just the headlines that appeared in the last `span` and arrived on time.
pub fn Timeline.fresh_voices(self, positions: [Size], span: Duration, now: Moment) -> List<Size> {
  @voices(positions.filter(at => is_fresh(@reports[at], span, now)))
}

fn is_fresh(report: Report, span: Duration, now: Moment) -> Bool {
  report.timing.delivery() is :timely and 0s <= now - report.appeared() < span
}

pub spec fn Timeline.carries(self, at: Int, phrase: Str) -> Bool {
  @reports.get(at) is some(report) and report.has_phrase(phrase)
}

// Returns each phrase that these reports use, with the positions of the ones that use it.
pub fn Timeline.carriers(self, positions: [Size]) -> Map<Text, List<Size>> {
  claim every phrase, found in result {
    every at in found { positions.has(at) and @carries(at, phrase) }
  }

  claim every at in positions {
    every phrase: Text {
      if @carries(at, phrase) { result.get(phrase) is some(found) and found.has(at) }
    }
  }

  var carriers = Map<Text, List<Size>>()
  for done, at in positions {
    invariant every phrase, found in carriers {
      every seen in found { positions.has(seen) and @carries(seen, phrase) }
    }

    invariant every seen in positions[..done] {
      every phrase: Text {
        if @carries(seen, phrase) { carriers.get(phrase) is some(found) and found.has(seen) }
      }
    }

    phrases = @reports[at].phrases()
    for phrases_done, phrase in phrases {
      invariant every other, found in carriers {
        every seen in found { positions.has(seen) and @carries(seen, other) }
      }

      invariant every seen in positions[..done] {
        every other: Text {
          if @carries(seen, other) { carriers.get(other) is some(found) and found.has(seen) }
        }
      }

      invariant every other in phrases[..phrases_done] {
        carriers.get(other) is some(found) and found.has(at)
      }

      edit found = carriers.get_or_insert(phrase, [])
      if found.last() != at { found.push(at) }
    }
  }

  carriers
}

pub fn Timeline.positions(self) -> List<Size> { List.filled_by(@reports.size, at => at) }
