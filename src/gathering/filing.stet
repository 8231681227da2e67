// Files each headline under the story that it fits best.
part of gathering

// Goes from the latest to the earliest, so that a story is followed back to where it began.
fn Gathering.file(edit self, positions: [Size]) {
  proved require @is_sound()
  claim @is_sound() and @has_inputs_of(old self)

  for _, at in reverse positions {
    if @stories.filed[at] is none and @admit(at) is some(id) { @file_admitted(id, at) }
  }
}

fn Gathering.file_admitted(edit self, id: StoryId, at: Size) {
  proved require @is_sound() and @stories.filed.get(at) is some(none)
  proved require @stories.open.get(id) is some(story)
    and is_clear_of(@timeline.reports[at], story.bars)
  claim @is_sound() and @has_inputs_of(old self)

  @file_under(id, at)
  proof rises_keep_their_causes(old self, self)
  prove lists_only_filed(@members, @stories.filed)
  prove lists_all_filed(@members, @stories.filed)
  prove @has_cause_of_rises()
  prove @stories.continue_all_of(@start)
}

// Returns the best story that doesn't turn the headline away as routine, and brings the start of
// that story's news up to date.
fn Gathering.admit(edit self, at: Size) -> StoryId? {
  claim @has_filings_and_outlines_of(old self)
  claim if (old self).is_sound() { @is_sound() }
  claim if result is some(id) {
    @stories.open.get(id) is some(story) and is_clear_of(@timeline.reports[at], story.bars)
  }

  for id in @fitting_stories(at) {
    news_began = @routine.news_began_with(@stories.open[id], @timeline.reports[at]) else continue
    @stories.open[id].news_began = news_began
    return id
  }

  none
}

// The best fit comes first. Of two stories that fit equally well, that's the newer.
fn Gathering.fitting_stories(self, at: Size) -> List<StoryId> {
  claim every id in result {
    @stories.open.get(id) is some(story) and is_clear_of(@timeline.reports[at], story.bars)
  }

  scored =
    @stories_near(at).filter_map(id => (try @stories.open[id].score(@timeline.reports[at]), id))
  scored.sorted_by((((fit, shared), id)) => (-fit, -shared, -id)).map(((_, id)) => id)
}

fn Gathering.file_under(edit self, id: StoryId, at: Size) {
  @stories.filed[at] = id
  @members.get_or_insert(id, []).push(at)
  edit story = @stories.open[id]
  story.began = min(story.began, @timeline.reports[at].appeared())
}

fn Gathering.file_all_under(edit self, id: StoryId, positions: [Size]) {
  claim @has_filed_under(id, positions, old self)

  for done, at in positions {
    invariant @has_filed_under(id, positions[..done], old self)

    // Without this, the invariant takes a long search.
    prove positions[..done + 1] == positions[..done] + [at]
    @file_under(id, at)
  }
}
