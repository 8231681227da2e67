// The lemmas that review.stet's proofs use.
part of review

proof fn every_burst_has_three_voices(cache: Cache, saved: State, folding: Folding, now: Moment) {
  require cache.recent.is_last_day_of(saved, folding, now)

  claim every burst: Burst {
    if make_a_burst(burst.voices, burst.phrase, cache.recent.timeline, cache.history.usual, now) {
      has_three_voices(saved, folding, now)
    }
  } by {
    voices_are_independent(cache, burst, 0, 1, saved, folding, now)
    voices_are_independent(cache, burst, 0, 2, saved, folding, now)
    voices_are_independent(cache, burst, 1, 2, saved, folding, now)
    keys = cache.recent.keys
    three_voices_are(
      [keys[burst.voices[0]], keys[burst.voices[1]], keys[burst.voices[2]]],
      saved,
      folding,
      now,
    )
  }
}

proof fn three_voices_are(keys: [HeadlineKey; 3], saved: State, folding: Folding, now: Moment) {
  require are_two_voices(keys[0], keys[1], saved, folding, now)
  require are_two_voices(keys[0], keys[2], saved, folding, now)
  require are_two_voices(keys[1], keys[2], saved, folding, now)

  claim has_three_voices(saved, folding, now)
}

proof fn voices_are_independent(
  cache: Cache,
  burst: Burst,
  i: Int,
  j: Int,
  saved: State,
  folding: Folding,
  now: Moment,
) {
  require cache.recent.is_last_day_of(saved, folding, now)
  require make_a_burst(burst.voices, burst.phrase, cache.recent.timeline, cache.history.usual, now)
  require 0 <= i < j < burst.voices.size

  keys = cache.recent.keys
  claim are_two_voices(keys[burst.voices[i]], keys[burst.voices[j]], saved, folding, now)

  reports = cache.recent.timeline.reports
  prove reports[burst.voices[i]].wording != reports[burst.voices[j]].wording
  if saved.headlines.row(keys[burst.voices[i]]) is some(one)
      and saved.headlines.row(keys[burst.voices[j]]) is some(other) {
    prove reports[burst.voices[i]].is_of(one, folding)
      and reports[burst.voices[j]].is_of(other, folding)
    if one.text == other.text { wording_depends_only_on_text(one, other, folding) }
  }
}
