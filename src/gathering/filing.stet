// Files each headline under the story that it fits best.
part of gathering

// Goes from the latest to the earliest, so that a story is followed back to where it began.
fn Gathering.file(edit self, positions: [Size], is_routine: fn(Str, Moment) -> Bool) {
  proved require @is_sound()
  claim @is_sound() and @has_inputs_of(old self)

  for _, at in reverse positions {
    invariant @is_sound() and @has_inputs_of(old self)

    if @stories.filed[at] is none and @best_story(at, is_routine) is some(id) {
      @trace_news(id, at, is_routine)
      @file_under(id, at)
    }
  }
}

// Moves the start of the story's news back to this headline, unless it's routine.
fn Gathering.trace_news(edit self, id: StoryId, at: Size, is_routine: fn(Str, Moment) -> Bool) {
  claim @differs_only_in_phrases(old self)
  claim if (old self).is_sound() { @is_sound() }

  report = @timeline.reports[at]
  edit story = @stories.open[id]
  start = story.start_of_news()
  is_earlier_news = report.appeared() < start and not story.takes_as_routine(report, is_routine)
  story.news_began = if is_earlier_news { report.appeared() } else { start }
}

fn Gathering.file_under(edit self, id: StoryId, at: Size) {
  @stories.filed[at] = id
  @members.get_or_insert(id, []).push(at)
  edit story = @stories.open[id]
  story.began = min(story.began, @timeline.reports[at].appeared())
}

fn Gathering.file_all_under(edit self, id: StoryId, positions: [Size]) {
  claim @has_filed_under(id, positions, old self)

  for done, at in positions {
    invariant @has_filed_under(id, positions[..done], old self)

    // Without this, the invariant takes a long search.
    prove positions[..done + 1] == positions[..done] + [at]
    @file_under(id, at)
  }
}

// Of two stories that fit equally well, the newer one gets the headline.
fn Gathering.best_story(self, at: Size, is_routine: fn(Str, Moment) -> Bool) -> StoryId? {
  claim if result is some(id) {
    @stories.open.get(id) is some(story) and is_clear_of(@timeline.reports[at], story.bars)
  }

  report = @timeline.reports[at]
  scored = @stories_near(at).filter_map(id => {
    story = @stories.open[id]
    score = try story.score(report)
    is_long_before = story.start_of_news() - report.appeared() > routine_reach
    if is_long_before and story.takes_as_routine(report, is_routine) { none } else { (score, id) }
  })

  (try scored.max()).1
}
