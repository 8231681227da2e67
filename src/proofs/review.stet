// The lemmas that review.stet's proofs use.
part of review

proof fn every_burst_has_three_voices(cache: Cache, saved: State, folding: Folding, now: Moment) {
  require cache.recent.is_last_two_days_of(saved, folding, now)

  claim every burst: Burst {
    if make_a_burst(burst.voices, burst.phrase, cache.recent.timeline, cache.history.usual, now) {
      has_three_voices(saved, folding, now)
    }
  } by {
    keys = cache.recent.keys
    three_voices_are(
      [keys[burst.voices[0]], keys[burst.voices[1]], keys[burst.voices[2]]],
      saved,
      folding,
      now,
    )
  }
}

proof fn three_voices_are(keys: [HeadlineKey; 3], saved: State, folding: Folding, now: Moment) {
  require are_two_voices(keys[0], keys[1], saved, folding, now)
  require are_two_voices(keys[0], keys[2], saved, folding, now)
  require are_two_voices(keys[1], keys[2], saved, folding, now)

  claim has_three_voices(saved, folding, now)
}
