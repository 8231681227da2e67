// Opens a story for each burst among the headlines that no story has.
part of gathering

// A new story may leave out enough of its burst's voices to open another, so this goes on until
// none opens.
fn Gathering.open_all(edit self, found: [Burst]) {
  proved require every burst in found {
    burst.usual == @usual.rate(burst.phrase)
      and every at in burst.carriers { @timeline.carries(at, burst.phrase) }
  }

  proved require @is_sound()
  claim @is_sound() and @has_inputs_of(old self)

  loop {
    next_id = @stories.next_id
    for burst in found { @try_to_open(burst) }

    if @stories.next_id == next_id { return }
  }
}

// Opens a story if the phrase is bursting even without the headlines that other stories have.
fn Gathering.try_to_open(edit self, candidate: Burst) {
  proved require candidate.usual == @usual.rate(candidate.phrase)
  proved require every at in candidate.carriers { @timeline.carries(at, candidate.phrase) }
  proved require @is_sound()
  claim @is_sound() and @has_inputs_of(old self)

  unfiled = candidate.carriers.filter(at => @stories.filed[at] is none)
  seed = burst_among(@timeline, unfiled, candidate.phrase, candidate.usual, @now) else return

  // Among thousands of words, some always burst by chance, but hardly ever two together.
  companions = @companions(seed.voices, least_voices: 2)
  if companions.size >= 2 or seed.is_strong() { @open(seed, companions) }
}

// The seed's own phrase is one of the companions.
fn Gathering.open(edit self, seed: Burst, companions: [(Text, Role)]) {
  proved require make_a_burst(seed.voices, seed.phrase, @timeline, @usual, @now)
  proved require every at in seed.voices { @stories.filed.get(at) is some(none) }
  proved require @is_sound()
  claim @is_sound() and @has_inputs_of(old self)

  (phrases, voices) = @first_phrases(seed, companions)
  (founders, news_began) = @routine.founders_among(voices, phrases, @timeline)

  id = @stories.next_id
  @stories.next_id += 1
  for phrase, _ in phrases { @by_phrase.get_or_insert(phrase, []).push(id) }

  @stories.open[id] = Story {
    phrases,
    noticed: @now,
    began: @timeline.reports[founders[0]].appeared(),
    news_began,
    last_rise: @timeline.reports[seed.voices[seed.voices.size - 1]].appeared(),
  }

  spec unfiled = self
  prove every at in founders { seed.voices.has(at) }
  @file_all_under(id, founders)

  proof opening_is_sound(old self, unfiled, self, seed, founders)
  @follow(id)
}

// Returns a new story's phrases, and those of the seed's voices that fit them. An everyday phrase
// has some voices that aren't about the news, and they're left out if the rest stand out.
fn Gathering.first_phrases(
  self,
  seed: Burst,
  companions: [(Text, Role)],
) -> (Map<Text, Role>, List<Size>) {
  claim every at in result.1 { seed.voices.has(at) }

  var phrases = Map.of_pairs([(seed.phrase, Role.supporting)])
  for (phrase, role) in companions {
    if has_room_for(phrases, phrase) { _ = keep_phrase(edit phrases, phrase, role) }
  }

  fitting =
    seed.voices.filter(at => fit_of(used_by(@timeline.reports[at], phrases), phrases) is not none)
  if fitting.size >= min_voices and fitting.size * 2 > seed.voices.size {
    return (phrases, fitting)
  }

  _ = keep_phrase(edit phrases, seed.phrase, :sufficient)
  (phrases, seed.voices)
}
