// A story's timely voices, and what they add up to. Reviews and splits both count them here. This
// doesn't ask whether anything was bursting, which is a matter of one phrase's voices.
import ./bursts { min_voices, window }
import ./headline { Timing }
import ./story { pace_span }

// A timely headline that isn't a copy, and its folded outlet. Lists of these are earliest first.
pub data Voice { time: Moment, outlet: Text }

// Backlog is no voice, or a story with slow feeds could never match its peak. `outlet` is only
// called for a voice, since it may have to fold a name.
pub fn Voice.of(timing: Timing, is_copy: Bool, outlet: fn() -> Text) -> Voice? {
  if is_copy or timing.delivery() is not :timely { return none }
  Voice { time: timing.appeared(), outlet: outlet() }
}

// Returns the latest time at which three outlets had been heard within an hour, or none if these
// headlines can't stand alone.
pub fn latest_rise(voices: [Voice]) -> Moment? {
  require every at in 1..voices.size { voices[at - 1].time <= voices[at].time }

  claim if result is some(time) { has_three_outlets(voices, time) }

  var rise: Moment? = none
  var latest = List<Voice>()  // of the last three outlets to be heard
  for done, voice in voices {
    invariant every seen in latest { voices[..done].has(seen) }
    invariant every j in 0..latest.size {
      every i in 0..j {
        latest[i].outlet != latest[j].outlet and latest[i].time <= latest[j].time
      }
    }

    latest.retain(earlier => earlier.outlet != voice.outlet)
    latest.push(voice)
    if latest.size > min_voices { _ = latest.remove(0) }
    if latest.size == min_voices and voice.time - latest[0].time < window {
      prove are_three_outlets(latest[0], latest[1], voice)
      rise = voice.time
    }
  }

  rise
}

// Three different outlets are heard in the hour up to `time`.
pub spec fn has_three_outlets(voices: [Voice], time: Moment) -> Bool {
  any a in voices {
    any b in voices {
      any c in voices { are_three_outlets(a, b, c) and c.time == time }
    }
  }
}

spec fn are_three_outlets(a: Voice, b: Voice, c: Voice) -> Bool {
  a.outlet != b.outlet
    and a.outlet != c.outlet
    and b.outlet != c.outlet
    and a.time <= b.time <= c.time
    and c.time - a.time < 1h
}

pub fn pace(voices: [Voice], now: Moment) -> Size {
  recent = voices.filter(voice => 0s <= now - voice.time < pace_span)
  Set.of(recent.map(voice => voice.outlet)).size
}

// Returns the most outlets that were heard in any half hour.
pub fn peak(voices: [Voice]) -> Size {
  claim has_outlets(voices, result)

  var heard = Map<Text, Moment>(), oldest = 0, most: Size = 0
  for voice in voices {
    invariant every outlet, _ in heard { is_heard(outlet, voices) }

    while voice.time - voices[oldest].time >= pace_span {
      if heard.get(voices[oldest].outlet) == voices[oldest].time {
        _ = heard.swap_remove(voices[oldest].outlet)
      }

      oldest += 1
    }

    heard[voice.outlet] = voice.time
    prove are_outlets_of(heard.keys(), voices)
    most = max(most, heard.size)
  }

  most
}

// That many different outlets are heard.
pub spec fn has_outlets(voices: [Voice], count: Int) -> Bool {
  any outlets: List<Text> { outlets.size == count and are_outlets_of(outlets, voices) }
}

pub spec fn are_outlets_of(outlets: [Text], voices: [Voice]) -> Bool {
  outlets.all_distinct(outlet => outlet) and every outlet in outlets { is_heard(outlet, voices) }
}

spec fn is_heard(outlet: Text, voices: [Voice]) -> Bool {
  any voice in voices { voice.outlet == outlet }
}
