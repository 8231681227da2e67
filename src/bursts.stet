// Decides which phrases are bursting.
import ./usual { Rate, Usual }
import ./voices { Timeline }

pub const window = 1h
pub const min_voices = 3

// Only `burst_among` makes one of these, and a story can't open without one.
pub type Burst {
  pub readonly phrase: Text,
  pub readonly usual: Rate,
  pub readonly carriers: List<Size>,  // the headlines that were looked at
  pub readonly voices: List<Size>,    // those of them that counted
}

// A phrase bursts when its voices are more than twice the usual number, plus two.
fn is_unusual(voices: Size, usual: Rate) -> Bool {
  (voices - (min_voices - 1)) * usual.days > 2 * usual.voices
}

// Whether half of its voices would still make a burst.
pub fn Burst.is_strong(self) -> Bool { is_unusual(@voices.size.ceil_div(2), @usual) }

// `carriers` are headlines that use the phrase.
pub fn burst_among(
  timeline: Timeline,
  carriers: [Size],
  phrase: Str,
  usual: Rate,
  now: Moment,
) -> Burst? {
  voices = timeline.fresh_voices(carriers, window, now)
  if not is_unusual(voices.size, usual) { return none }
  Burst { phrase, usual, carriers, voices }
}

pub fn find(timeline: Timeline, usual: Usual, now: Moment) -> List<Burst> {
  in_window = timeline.positions().filter(at => now - timeline.reports[at].appeared() < window)
  timeline.carriers(in_window).filter_map((phrase, carriers) => {
    burst_among(timeline, carriers, phrase, usual.rate(phrase), now)
  })
}
