// Measures some of a story's headlines by themselves, for a split. Unlike a review, this looks at
// their whole past, and doesn't ask whether anything was bursting.
import ./bursts { min_voices, window }
import ./story { pace_span }

// A timely headline that isn't a copy, and its folded outlet. Lists of these are earliest first.
pub data Voice { time: Moment, outlet: Text }

// Returns the latest time at which three outlets had been heard within an hour, or none if these
// headlines can't stand alone.
pub fn latest_rise(voices: [Voice]) -> Moment? {
  var rise: Moment? = none
  var latest = List<Voice>()  // of the last three outlets to be heard
  for voice in voices {
    latest.retain(earlier => earlier.outlet != voice.outlet)
    latest.push(voice)
    if latest.size > min_voices { _ = latest.remove(0) }
    if latest.size == min_voices and voice.time - latest[0].time < window { rise = voice.time }
  }

  rise
}

pub fn pace(voices: [Voice], now: Moment) -> Size {
  recent = voices.filter(voice => 0s <= now - voice.time < pace_span)
  Set.of(recent.map(voice => voice.outlet)).size
}

pub fn peak(voices: [Voice]) -> Size {
  var heard = Map<Text, Moment>(), oldest = 0, most: Size = 0
  for voice in voices {
    while voice.time - voices[oldest].time >= pace_span {
      if heard.get(voices[oldest].outlet) == voices[oldest].time {
        _ = heard.swap_remove(voices[oldest].outlet)
      }

      oldest += 1
    }

    heard[voice.outlet] = voice.time
    most = max(most, heard.size)
  }

  most
}
