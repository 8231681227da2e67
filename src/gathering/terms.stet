// What the claims on a Gathering mean.
part of gathering

// `story` is the one that had the number `earlier`, or that one has been merged into it.
pub spec fn continues(id: StoryId, story: Story, earlier: StoryId) -> Bool {
  id == earlier or story.absorbed.has(earlier)
}

pub spec fn had_rise(id: StoryId, story: Story, before: Stories) -> Bool {
  any earlier, was in before.open {
    continues(id, story, earlier) and was.last_rise == story.last_rise
  }
}

pub spec fn Stories.rose_with_burst(
  self,
  id: StoryId,
  time: Moment,
  timeline: Timeline,
  usual: Usual,
  now: Moment,
) -> Bool {
  any burst: Burst { @shows_rise(id, time, burst, timeline, usual, now) }
}

// The burst is a real one, it shares a voice with the story, and one of its voices came at `time`.
pub spec fn Stories.shows_rise(
  self,
  id: StoryId,
  time: Moment,
  burst: Burst,
  timeline: Timeline,
  usual: Usual,
  now: Moment,
) -> Bool {
  make_a_burst(burst.voices, burst.phrase, timeline, usual, now)
    and (any at in burst.voices { @filed.get(at) == some(some(id)) })
    and any at in burst.voices { timeline.reports[at].appeared() == time }
}

// That many of the story's headlines arrived on time, aren't copies and are from different outlets.
spec fn Stories.has_timely_voices(self, id: StoryId, count: Int, timeline: Timeline) -> Bool {
  any voices: List<Size> {
    voices.size == count and @are_timely_voices(id, voices, timeline)
  }
}

spec fn Stories.are_timely_voices(self, id: StoryId, voices: [Size], timeline: Timeline) -> Bool {
  (every at in voices {
    @has_timely_headline(id, at, timeline) and not timeline.is_copy[at]
  }) and voices.all_distinct(at => timeline.reports[at].outlet)
}

spec fn Stories.has_timely_headline(self, id: StoryId, at: Int, timeline: Timeline) -> Bool {
  @filed.get(at) == some(some(id))
    and timeline.reports.get(at) is some(report)
    and -2m <= report.timing.received - report.timing.published <= 20m
}

pub spec fn had_beginning(id: StoryId, story: Story, before: Stories) -> Bool {
  any earlier, was in before.open { continues(id, story, earlier) and was.began == story.began }
}

pub spec fn Stories.has_headline_at(self, id: StoryId, time: Moment, timeline: Timeline) -> Bool {
  any at, report in timeline.reports {
    @filed.get(at) == some(some(id)) and report.appeared() == time
  }
}

pub spec fn Stories.begin_before_new_headlines(self, before: Stories, timeline: Timeline) -> Bool {
  every at, report in timeline.reports {
    if @filed.get(at) is some(some(id)) and before.filed.get(at) != some(some(id)) {
      @open.get(id) is some(story) and story.began <= report.appeared()
    }
  }
}

pub spec fn Stories.continue_all_of(self, before: Stories) -> Bool {
  every earlier, was in before.open {
    any id, story in @open {
      continues(id, story, earlier) and story.began <= was.began and has_bars_of(story, was)
    }
  }
}

pub spec fn has_bars_of(story: Story, was: Story) -> Bool {
  every bar in was.bars { story.bars.has(bar) }
}

// A headline can be under such a bar from the start, since new tables may give it the phrase.
pub spec fn Stories.admit_nothing_barred(self, before: Stories, timeline: Timeline) -> Bool {
  every at, report in timeline.reports {
    every bar: Bar {
      if @is_under(at, bar) and report.has_phrase(bar.phrase) { before.is_under(at, bar) }
    }
  }
}

pub spec fn Stories.is_under(self, at: Int, bar: Bar) -> Bool {
  @filed.get(at) is some(some(id)) and @open.get(id) is some(story) and story.bars.has(bar)
}
