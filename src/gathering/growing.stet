// Gives a story the phrases that rise together with its headlines.
part of gathering

// Returns the bursting phrases that rise together with these headlines, most used first. Either at
// least half of the phrase's voices are among them, or at least half of their voices use it.
fn Gathering.companions(self, positions: [Size], least_voices: Size) -> List<(Text, Role)> {
  all_voices = @count_voices(positions)
  var found = List<(Size, Text, Role)>()
  for phrase, carriers in @timeline.carriers(positions) {
    burst = @bursts.get(phrase) else continue
    voices = @count_voices(carriers)
    is_typical = voices * 2 >= all_voices
    if voices >= least_voices and (is_typical or voices * 2 >= burst.voices.size) {
      role: Role = if is_typical and burst.usual.is_rare() { :telling } else { :supporting }
      found.push((voices, phrase, role))
    }
  }

  found.sorted_by(((voices, _, _)) => -voices).map(((_, phrase, role)) => (phrase, role))
}

// Adds the story's companions to it, and then their headlines, until there are no more. Each
// takes three voices, since two may be roundups that would bring in another event.
fn Gathering.grow(edit self, id: StoryId) {
  proved require @is_sound()
  claim @is_sound() and @has_inputs_of(old self)

  loop {
    var carriers = Set<Size>()
    for (phrase, role) in @companions(@recent_members(id), least_voices: min_voices) {
      if @add_phrase(id, phrase, role) { carriers.extend(@bursts[phrase].carriers) }
    }

    if carriers.is_empty() { return }
    @file(carriers.keys().sorted())
  }
}

// Files the headlines that use the story's bursting phrases, and grows it from those.
fn Gathering.follow(edit self, id: StoryId) {
  proved require @is_sound()
  claim @is_sound() and @has_inputs_of(old self)

  var carriers = Set<Size>()
  for phrase, _ in @stories.open[id].phrases {
    if @bursts.get(phrase) is some(burst) { carriers.extend(burst.carriers) }
  }

  @file(carriers.keys().sorted())
  @grow(id)
}

// Returns whether the story gained anything.
fn Gathering.add_phrase(
  edit self,
  id: StoryId,
  phrase: Str,
  role: Role,
  is_limited: Bool = true,
) -> Bool {
  claim @has_filings_and_outlines_of(old self)
  claim if (old self).is_sound() { @is_sound() }

  edit phrases = @stories.open[id].phrases
  if is_limited and not has_room_for(phrases, phrase) { return false }
  if not phrases.has(phrase) { @by_phrase.get_or_insert(phrase, []).push(id) }
  keep_phrase(edit phrases, phrase, role)
}
