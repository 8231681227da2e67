// Merges stories that turn out to be one.
part of gathering

// The first headlines about an event may have so little in common that they open two stories. Those
// become one when enough of their voices are clearly about both.
fn Gathering.try_to_merge(edit self, id: StoryId, has_older_barred: fn(StoryId, [Bar]) -> Bool) {
  proved require @is_sound()
  claim @is_sound() and @has_inputs_of(old self)

  recent = @recent_members(id)
  links = @links_from(id, recent)
  votes = links.map((story, linking) => (@count_voices(linking), story))
  for _, (count, other) in reverse votes.sorted() {
    // Of any three links, one of the stories has two.
    if count < 2 { return }
    if @are_linked(id, other, recent, links[other])
        and @bars_allow_merge(id, other, has_older_barred) {
      return @merge(min(id, other), max(id, other))
    }
  }
}

// ## Links

// For each other story, returns those of this one's `recent` headlines that are clearly about it.
fn Gathering.links_from(self, id: StoryId, recent: [Size]) -> Map<StoryId, List<Size>> {
  claim not result.has(id)

  var links = Map<StoryId, List<Size>>()
  for at in recent {
    invariant not links.has(id)

    for other in @stories_near(at) {
      if other != id and @stories.open[other].is_clearly_about(@timeline.reports[at]) {
        links.get_or_insert(other, []).push(at)
      }
    }
  }

  links
}

// `links` are those of the story's `recent` headlines that are clearly about the other too. The
// other's links back count with them, since it's chance which story gets such a headline.
fn Gathering.are_linked(self, id: StoryId, other: StoryId, recent: [Size], links: [Size]) -> Bool {
  story = @stories.open[id]
  links_back = @recent_members(other).filter(at => story.is_clearly_about(@timeline.reports[at]))

  needed = max(min_voices, @count_voices(recent + links_back).ceil_div(2))

  // The first test only saves the work of the second.
  @count_voices(links + links_back) >= needed
    and @count_voices(@backed_by(other, links) + @backed_by(id, links_back)) >= needed
}

// Keeps the headlines that have a phrase which three of the story's own voices use. A story may
// have its other phrases from two roundups.
fn Gathering.backed_by(self, id: StoryId, positions: [Size]) -> List<Size> {
  var carriers = Map<Text, List<Size>>()
  for at in @members.get(id) else return [] {
    for phrase in @timeline.reports[at].phrases() {
      if @stories.open[id].phrases.has(phrase) { carriers.get_or_insert(phrase, []).push(at) }
    }
  }

  carriers.retain((_, using) => @timeline.voices(using).size >= min_voices)
  positions.filter(at => @timeline.reports[at].phrases().any(phrase => carriers.has(phrase)))
}

// ## Bars

// Whether neither story has a headline that's barred from the other.
fn Gathering.bars_allow_merge(
  self,
  id: StoryId,
  other: StoryId,
  has_older_barred: fn(StoryId, [Bar]) -> Bool,
) -> Bool {
  proved require lists_all_filed(@members, @stories.filed)
  claim if result { @is_clear_for(id, other) and @is_clear_for(other, id) }

  if @is_barred_from(id, other) or @is_barred_from(other, id) { return false }

  // This comes last, since it has to fold the headlines again.
  not [(id, other), (other, id)].any(((from, into)) => {
    // A story that has just been absorbed is still saved under its own number.
    numbers = @stories.open[from].absorbed + [from]
    bars = @stories.open[into].bars
    not bars.is_empty() and numbers.any(number => has_older_barred(number, bars))
  })
}

// Whether any of the story's headlines on the timeline has a phrase that's barred from the other.
fn Gathering.is_barred_from(self, id: StoryId, other: StoryId) -> Bool {
  proved require lists_all_filed(@members, @stories.filed)
  claim result or @is_clear_for(id, other)

  members = @members.get(id) else return false
  members.any(at => is_barred(@timeline.reports[at], @stories.open[other].bars))
}

// ## Making two stories one

fn Gathering.merge(edit self, into: StoryId, from: StoryId) {
  proved require into != from
  proved require @is_clear_for(into, from) and @is_clear_for(from, into)
  proved require @is_sound()
  claim @is_sound() and @has_inputs_of(old self)

  absorbed = @stories.open.swap_remove(from) else panic("only open stories are merged")
  spec removed = self
  for phrase, role in absorbed.phrases {
    invariant @has_filings_and_outlines_of(removed)

    @by_phrase[phrase].retain(id => id != from)

    // Otherwise a merge could undo a JOIN, by dropping all the phrases of one of its halves.
    _ = @add_phrase(into, phrase, role, is_limited: not absorbed.is_joined)
  }

  moved = @members.swap_remove(from) else []
  @file_all_under(into, moved)

  spec refiled = self
  @stories.open[into].absorb(from, absorbed)

  prove every at, filing in @stories.filed {
    filing == if (old @stories).filed[at] == from { some(into) } else { (old @stories).filed[at] }
  }

  prove lists_only_filed(@members, @stories.filed)
  prove lists_all_filed(@members, @stories.filed)
  prove every id: StoryId {
    id == into
      or id == from
      or (@rise_of(id) == (old self).rise_of(id)
        and @beginning_of(id) == (old self).beginning_of(id))
  }

  prove @stories.open[into].began <= (old @stories).open[into].began
  prove refiled.rise_of(into) == (old self).rise_of(into)
  proof merging_is_sound(old self, self, into, from)
}
