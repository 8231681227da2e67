// Opens a story for each burst among the headlines that no story has.
part of gathering

// A new story may leave out enough of its burst's voices to open another, so this goes on until
// none opens.
fn Gathering.open_all(edit self, found: [Burst]) {
  proved require every burst in found {
    burst.usual == @usual.rate(burst.phrase)
      and every at in burst.carriers { @timeline.carries(at, burst.phrase) }
  }

  proved require @is_sound()
  claim @is_sound() and @has_inputs_of(old self)

  loop {
    next_id = @stories.next_id
    for burst in found { @try_to_open(burst) }

    if @stories.next_id == next_id { return }
  }
}

// Opens a story if the phrase is bursting even without the headlines that other stories have.
fn Gathering.try_to_open(edit self, candidate: Burst) {
  proved require candidate.usual == @usual.rate(candidate.phrase)
  proved require every at in candidate.carriers { @timeline.carries(at, candidate.phrase) }
  proved require @is_sound()
  claim @is_sound() and @has_inputs_of(old self)

  unfiled = candidate.carriers.filter(at => @stories.filed[at] is none)
  seed = burst_among(@timeline, unfiled, candidate.phrase, candidate.usual, @now) else return

  // Among thousands of words, some always burst by chance, but hardly ever two together.
  companions = @companions(seed.voices, least_voices: 2)
  if companions.size >= 2 or seed.is_strong() { @open(seed, companions) }
}

// The seed's own phrase is one of the companions.
fn Gathering.open(edit self, seed: Burst, companions: [(Text, Role)]) {
  proved require make_a_burst(seed.voices, seed.phrase, @timeline, @usual, @now)
  proved require every at in seed.voices { @stories.filed.get(at) is some(none) }
  proved require @is_sound()
  claim @is_sound() and @has_inputs_of(old self)

  id = @stories.next_id
  @stories.next_id += 1
  times = seed.voices.map(at => @timeline.reports[at].appeared())
  @stories.open[id] = Story {
    phrases: Map(),
    noticed: @now,
    began: times[0],
    last_rise: times[times.size - 1],
  }

  spec opened = self
  _ = @add_phrase(id, seed.phrase, :supporting)
  for (phrase, role) in companions {
    invariant @differs_only_in_phrases(opened)

    _ = @add_phrase(id, phrase, role)
  }

  // Some of a routine phrase's voices are just routine. They're left out if the rest stand out.
  var founders =
    seed.voices.filter(at => @stories.open[id].score(@timeline.reports[at]) is not none)
  if founders.size < min_voices or founders.size * 2 <= seed.voices.size {
    _ = @add_phrase(id, seed.phrase, :sufficient)
    founders = seed.voices
  }

  // So are routine ones from long before the rest.
  (in_reach, news_began) = @routine.founders_among(founders, @stories.open[id].phrases, @timeline)
  founders = in_reach

  @stories.open[id].news_began = news_began
  @stories.open[id].began = @timeline.reports[founders[0]].appeared()
  spec unfiled = self
  prove every at in founders { seed.voices.has(at) }
  @file_all_under(id, founders)

  proof opening_is_sound(old self, unfiled, self, seed, founders)
  @follow(id)
}
