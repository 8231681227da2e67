// Decides which phrases are bursting.
import ./usual { Rate, Usual }
import ./voices { Timeline, repeats }

pub const window = 1h
pub const min_voices = 3

// Only `burst_among` makes one of these, and a story can't open without one.
pub type Burst {
  pub readonly phrase: Text,
  pub readonly usual: Rate,
  pub readonly carriers: List<Size>,  // the headlines that were looked at
  pub readonly voices: List<Size>,    // those of them that counted
}

// A phrase bursts when its voices are more than twice the usual number, plus two.
fn is_unusual(voices: Size, usual: Rate) -> Bool {
  (voices - (min_voices - 1)) * usual.days > 2 * usual.voices
}

// Whether half of its voices would still make a burst.
pub fn Burst.is_strong(self) -> Bool { is_unusual(@voices.size.ceil_div(2), @usual) }

// The headline is the first in a day with its wording, is from the last hour, and arrived on time.
spec fn counts(timeline: Timeline, at: Int, now: Moment) -> Bool {
  report = timeline.reports.get(at) else return false
  published = report.timing.published
  received = report.timing.received
  (every earlier in 0..at { not repeats(report, timeline.reports[earlier]) })
    and -2m <= received - published <= 20m
    and 0s <= now - min(published, received) < 1h
}

// `carriers` are headlines that use the phrase.
pub fn burst_among(
  timeline: Timeline,
  carriers: [Size],
  phrase: Str,
  usual: Rate,
  now: Moment,
) -> Burst? {
  require every at in carriers { at < timeline.reports.size }

  spec reports = timeline.reports

  // A burst has at least three voices, each from a different outlet and with a different wording.
  claim if result is some(burst) {
    burst.voices.size >= 3
      and burst.voices.all_distinct(at => reports[at].outlet)
      and burst.voices.all_distinct(at => reports[at].wording)
  }

  // Its voices are the carriers that count, and no outlet that has one of those is left out.
  claim if result is some(burst) {
    (every at in burst.voices { carriers.has(at) and counts(timeline, at, now) })
      and every at in carriers {
        not counts(timeline, at, now)
          or any voice in burst.voices { reports[voice].outlet == reports[at].outlet }
      }
  }

  // No headline with a voice's wording was out in the day before it.
  claim if result is some(burst) {
    every at in burst.voices {
      every other in reports {
        lead = reports[at].appeared() - min(other.timing.published, other.timing.received)
        other.wording != reports[at].wording or lead <= 0s or lead > 24h
      }
    }
  }

  claim if result is some(burst) {
    burst.phrase == phrase and burst.usual == usual and burst.carriers == carriers
  }

  // It's well over the usual rate.
  claim if result is some(burst) {
    burst.voices.size * usual.days > 2 * usual.voices + 2 * usual.days
  }

  voices = timeline.fresh_voices(carriers, window, now)
  if not is_unusual(voices.size, usual) { return none }
  Burst { phrase, usual, carriers, voices }
}

// At least three headlines that count and use the phrase, from different outlets, and well over the
// phrase's usual rate.
pub spec fn make_a_burst(
  voices: [Size],
  phrase: Str,
  timeline: Timeline,
  usual: Usual,
  now: Moment,
) -> Bool {
  rate = usual.rate(phrase)
  voices.size >= 3
    and (every at in voices { counts(timeline, at, now) and timeline.carries(at, phrase) })
    and voices.all_distinct(at => timeline.reports[at].outlet)
    and voices.size * rate.days > 2 * rate.voices + 2 * rate.days
}

pub fn find(timeline: Timeline, usual: Usual, now: Moment) -> List<Burst> {
  claim every burst in result {
    make_a_burst(burst.voices, burst.phrase, timeline, usual, now)
  }

  claim every burst in result {
    burst.usual == usual.rate(burst.phrase)
      and every at in burst.carriers { timeline.carries(at, burst.phrase) }
  }

  // What several outlets suddenly say is always found.
  claim every phrase: Text {
    every voices: List<Size> {
      if make_a_burst(voices, phrase, timeline, usual, now) {
        result.any(burst => burst.phrase == phrase)
      }
    }
  }

  in_window = timeline.positions().filter(at => now - timeline.reports[at].appeared() < window)
  by_phrase = timeline.carriers(in_window)
  prove every phrase: Text {
    every voices: List<Size> {
      if make_a_burst(voices, phrase, timeline, usual, now) {
        by_phrase.get(phrase) is some(carriers)
          and if burst_among(timeline, carriers, phrase, usual.rate(phrase), now) returns burst {
            burst is not none
          }
      }
    }
  } by {
    prove every at in voices { timeline.positions()[at] == at and in_window.has(at) }
    prove by_phrase.has(phrase) by { prove timeline.carries(voices[0], phrase) }
    no_burst_is_missed(timeline, by_phrase[phrase], phrase, usual.rate(phrase), now, voices)
  }

  by_phrase.filter_map((phrase, carriers) => {
    burst_among(timeline, carriers, phrase, usual.rate(phrase), now)
  })
}

// `witnesses` are carriers that count, from different outlets.
pub proof fn no_burst_is_missed(
  timeline: Timeline,
  carriers: [Size],
  phrase: Str,
  usual: Rate,
  now: Moment,
  witnesses: [Size],
) {
  require every at in carriers { at < timeline.reports.size }
  require every at in witnesses { carriers.has(at) and counts(timeline, at, now) }
  require witnesses.all_distinct(at => timeline.reports[at].outlet)
  require witnesses.size * usual.days > 2 * usual.voices + 2 * usual.days

  claim burst_among(timeline, carriers, phrase, usual, now) is not none

  // Each witness has a different outlet among the voices, so there are at least as many voices.
  voices = timeline.fresh_voices(carriers, window, now)
  outlets = voices.map(at => timeline.reports[at].outlet)
  pigeonhole(witnesses, at => timeline.reports[at].outlet, outlets)
}
