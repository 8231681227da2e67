// What holds between the steps of a Gathering, for the proofs of the claims on `gather`.
part of gathering

spec fn Gathering.is_sound(self) -> Bool {
  @stories.filed.size == @timeline.reports.size
    and @stories.are_below_next_id()
    and @knows_usual_rates()
    and lists_only_filed(@members, @stories.filed)
    and lists_all_filed(@members, @stories.filed)
    and @has_cause_of_rises()
    and @has_cause_of_beginnings()
    and @stories.begin_before_new_headlines(@start, @timeline)
    and @stories.continue_all_of(@start)
    and @stories.admit_nothing_barred(@start, @timeline)
}

// None of the story's headlines on the timeline has a phrase that's barred from the other story.
spec fn Gathering.is_clear_for(self, id: StoryId, other: StoryId) -> Bool {
  every at, report in @timeline.reports {
    if @stories.filed.get(at) == some(some(id)) and @stories.open.get(other) is some(story) {
      is_clear_of(report, story.bars)
    }
  }
}

spec fn Stories.are_below_next_id(self) -> Bool {
  (every id, _ in @open { id < @next_id }) and every filing in @filed { (filing else 0) < @next_id }
}

spec fn Gathering.knows_usual_rates(self) -> Bool {
  every phrase, burst in @bursts { burst.usual == @usual.rate(phrase) }
}

spec fn lists_only_filed(members: Map<StoryId, List<Size>>, filed: [StoryId?]) -> Bool {
  every id, positions in members {
    every at in positions { filed.get(at) == some(some(id)) }
  }
}

spec fn lists_all_filed(members: Map<StoryId, List<Size>>, filed: [StoryId?]) -> Bool {
  every at, filing in filed {
    if filing is some(id) { members.get(id) is some(positions) and positions.has(at) }
  }
}

spec fn Gathering.has_cause_of_rises(self) -> Bool {
  every id, story in @stories.open {
    had_rise(id, story, @start)
      or @stories.rose_with_burst(id, story.last_rise, @timeline, @usual, @now)
  }
}

spec fn Gathering.has_cause_of_beginnings(self) -> Bool {
  every id, story in @stories.open {
    had_beginning(id, story, @start) or @stories.has_headline_at(id, story.began, @timeline)
  }
}

spec fn Gathering.beginning_of(self, id: StoryId) -> Moment? { @stories.open.get(id)?.began }

spec fn Gathering.has_inputs_of(self, earlier: Gathering) -> Bool {
  identical(@timeline, earlier.timeline)
    and identical(@usual, earlier.usual)
    and identical(@bursts, earlier.bursts)
    and identical(@start, earlier.start)
    and @now == earlier.now
}

spec fn Gathering.rise_of(self, id: StoryId) -> (Moment, List<StoryId>, List<Bar>)? {
  @stories.open.get(id).map(story => (story.last_rise, story.absorbed, story.bars))
}

spec fn Gathering.has_rises_of(self, earlier: Gathering) -> Bool {
  @has_inputs_of(earlier)
    and @stories.next_id == earlier.stories.next_id
    and every id: StoryId { @rise_of(id) == earlier.rise_of(id) }
}

// Since `earlier`, no headline has moved, and no story has changed in outline: when it began and
// last rose, what it has absorbed, and its bars.
spec fn Gathering.has_filings_and_outlines_of(self, earlier: Gathering) -> Bool {
  @has_rises_of(earlier)
    and identical(@stories.filed, earlier.stories.filed)
    and identical(@members, earlier.members)
    and every id: StoryId { @beginning_of(id) == earlier.beginning_of(id) }
}

// Since `earlier`, just these headlines have been filed under the story.
spec fn Gathering.has_filed_under(
  self,
  id: StoryId,
  positions: [Size],
  earlier: Gathering,
) -> Bool {
  @has_rises_of(earlier)
    and @stories.filed.size == earlier.stories.filed.size
    and (every at, filing in @stories.filed {
      filing == if positions.has(at) { some(id) } else { earlier.stories.filed[at] }
    })
    and (every other: StoryId {
      other == id or @members.get(other) == earlier.members.get(other)
    })
    and (@members.get(id) else []) == (earlier.members.get(id) else []) + positions
    and (every other: StoryId {
      other == id or @beginning_of(other) == earlier.beginning_of(other)
    })
    and @begins_at_earliest(id, positions, earlier)
}

// The story begins where it did, or at the earliest of these headlines if that's sooner.
spec fn Gathering.begins_at_earliest(
  self,
  id: StoryId,
  positions: [Size],
  earlier: Gathering,
) -> Bool {
  began = @beginning_of(id) else return positions.is_empty()
  was = earlier.beginning_of(id) else return false
  began <= was
    and (every at in positions {
      @timeline.reports.get(at) is some(report) and began <= report.appeared()
    })
    and (began == was or any at in positions { @timeline.reports[at].appeared() == began })
}

// A rise still has its burst after more headlines are filed.
proof fn rises_keep_their_causes(earlier: Gathering, later: Gathering) {
  require later.has_inputs_of(earlier)
  require every at, filing in earlier.stories.filed {
    filing is none or later.stories.filed.get(at) == some(filing)
  }

  claim every id: StoryId {
    every time: Moment {
      if earlier.stories.rose_with_burst(id, time, earlier.timeline, earlier.usual, earlier.now) {
        later.stories.rose_with_burst(id, time, later.timeline, later.usual, later.now)
      }
    }
  }
}

// `unfiled` has the new story, and `after` has its founders too.
proof fn opening_is_sound(
  before: Gathering,
  unfiled: Gathering,
  after: Gathering,
  seed: Burst,
  founders: [Size],
) {
  id = before.stories.next_id

  require before.is_sound()
  require make_a_burst(seed.voices, seed.phrase, before.timeline, before.usual, before.now)
  require founders.size > 0 and every at in founders {
    seed.voices.has(at) and before.stories.filed.get(at) is some(none)
  }

  require unfiled.has_inputs_of(before) and unfiled.stories.next_id == id + 1
  require identical(unfiled.stories.filed, before.stories.filed)
    and identical(unfiled.members, before.members)
  require every other: StoryId {
    other == id or unfiled.rise_of(other) == before.rise_of(other)
  }

  require unfiled.stories.open.get(id) is some(story)
    and story.bars.is_empty()
    and story.last_rise == before.timeline.reports[seed.voices[seed.voices.size - 1]].appeared()
  require every other: StoryId {
    other == id or unfiled.beginning_of(other) == before.beginning_of(other)
  }

  require unfiled.beginning_of(id) == before.timeline.reports[founders[0]].appeared()
  require after.has_filed_under(id, founders, unfiled)

  claim after.is_sound()

  prove after.stories.filed[founders[0]] == id
  prove after.stories.shows_rise(
    id,
    after.stories.open[id].last_rise,
    seed,
    after.timeline,
    after.usual,
    after.now,
  )
  prove every other, _ in after.stories.open {
    other == id or before.rise_of(other) == after.rise_of(other)
  }

  prove after.stories.are_below_next_id()
  prove lists_only_filed(after.members, after.stories.filed)
  prove lists_all_filed(after.members, after.stories.filed)
  rises_keep_their_causes(before, after)
  prove after.has_cause_of_rises()
  prove every other, _ in after.stories.open {
    other == id or before.beginning_of(other) == after.beginning_of(other)
  }

  prove every other, _ in before.stories.open {
    before.beginning_of(other) == after.beginning_of(other)
      and before.rise_of(other) == after.rise_of(other)
  }

  prove after.stories.has_headline_at(id, after.stories.open[id].began, after.timeline)
  prove every other, story in before.stories.open {
    if before.stories.has_headline_at(other, story.began, before.timeline) {
      after.stories.has_headline_at(other, story.began, after.timeline)
    }
  }

  prove every other, story in after.stories.open {
    other == id
      or (before.stories.open.get(other) is some(was)
        and was.began == story.began
        and was.absorbed == story.absorbed
        and was.bars == story.bars)
  }

  prove after.has_cause_of_beginnings()
  prove after.stories.admit_nothing_barred(after.start, after.timeline)
  prove after.stories.begin_before_new_headlines(after.start, after.timeline)
  prove after.stories.continue_all_of(after.start)
}

proof fn merging_is_sound(before: Gathering, after: Gathering, into: StoryId, from: StoryId) {
  require before.is_sound() and into != from and after.has_inputs_of(before)
  require before.stories.open.has(into) and before.stories.open.has(from)
  require after.stories.open.has(into) and not after.stories.open.has(from)
  require after.stories.next_id == before.stories.next_id
    and after.stories.filed.size == before.stories.filed.size
  require every at, filing in after.stories.filed {
    filing == if before.stories.filed[at] == from { some(into) } else { before.stories.filed[at] }
  }

  require lists_only_filed(after.members, after.stories.filed)
    and lists_all_filed(after.members, after.stories.filed)
  require every id: StoryId {
    id == into
      or id == from
      or (after.rise_of(id) == before.rise_of(id)
        and after.beginning_of(id) == before.beginning_of(id))
  }

  kept = before.stories.open[into]
  absorbed = before.stories.open[from]
  merged = after.stories.open[into]

  require merged.absorbed == kept.absorbed + [from] + absorbed.absorbed
  require merged.bars == kept.bars + absorbed.bars
  require before.is_clear_for(into, from) and before.is_clear_for(from, into)
  require merged.last_rise == max(kept.last_rise, absorbed.last_rise)
  require merged.began <= min(kept.began, absorbed.began)
  require merged.began == kept.began
    or merged.began == absorbed.began
    or after.stories.has_headline_at(into, merged.began, after.timeline)
  require every at, report in before.timeline.reports {
    if before.stories.filed[at] == from { merged.began <= report.appeared() }
  }

  claim after.is_sound()

  prove every id, story in after.stories.open {
    id == into
      or (before.stories.open.get(id) is some(was)
        and was.began == story.began
        and was.last_rise == story.last_rise
        and was.absorbed == story.absorbed
        and was.bars == story.bars)
  } by {
    prove id == into
      or (after.rise_of(id) == before.rise_of(id)
        and after.beginning_of(id) == before.beginning_of(id))
  }

  prove every id, was in before.stories.open {
    id == into
      or id == from
      or (after.stories.open.get(id) is some(story)
        and was.began == story.began
        and was.absorbed == story.absorbed
        and was.bars == story.bars)
  } by {
    prove id == into
      or id == from
      or (after.rise_of(id) == before.rise_of(id)
        and after.beginning_of(id) == before.beginning_of(id))
  }

  prove every earlier: StoryId {
    if continues(into, kept, earlier) or continues(from, absorbed, earlier) {
      continues(into, merged, earlier)
    }
  }

  prove every id, story in before.stories.open {
    if before.stories.has_headline_at(id, story.began, before.timeline) {
      after.stories.has_headline_at(if id == from { into } else { id }, story.began, after.timeline)
    }
  }

  prove every id, story in before.stories.open {
    if before.stories.rose_with_burst(
      id, story.last_rise, before.timeline, before.usual, before.now,
    ) {
      after.stories.rose_with_burst(
        if id == from { into } else { id },
        story.last_rise,
        after.timeline,
        after.usual,
        after.now,
      )
    }
  }

  prove has_bars_of(merged, kept) and has_bars_of(merged, absorbed)
  prove after.stories.admit_nothing_barred(after.start, after.timeline)
  prove after.stories.are_below_next_id()
  prove after.has_cause_of_rises()
  prove after.has_cause_of_beginnings()
  prove after.stories.begin_before_new_headlines(after.start, after.timeline)
  prove after.stories.continue_all_of(after.start)
}

spec fn Stories.is_timely_voice_of(
  self,
  id: StoryId,
  at: Int,
  outlet: Text,
  timeline: Timeline,
) -> Bool {
  @has_timely_headline(id, at, timeline)
    and not timeline.is_copy[at]
    and timeline.reports[at].outlet == outlet
}

spec fn Stories.has_timely_outlet(self, id: StoryId, outlet: Text, timeline: Timeline) -> Bool {
  any at in 0..timeline.reports.size { @is_timely_voice_of(id, at, outlet, timeline) }
}

// However many outlets are heard, the story has a timely headline from each.
proof fn outlets_are_timely_voices(
  stories: Stories,
  id: StoryId,
  voices: [Voice],
  timeline: Timeline,
) {
  require every voice in voices { stories.has_timely_outlet(id, voice.outlet, timeline) }

  claim every count: Int {
    if has_outlets(voices, count) { stories.has_timely_voices(id, count, timeline) }
  }

  prove every outlets: List<Text> {
    if are_outlets_of(outlets, voices) { stories.has_timely_voices(id, outlets.size, timeline) }
  } by {
    positions = outlets.map(outlet => {
      Size(
        range_list(0, timeline.reports.size)
            .find_where(at => stories.is_timely_voice_of(id, at, outlet, timeline))
          else 0
      )
    })

    prove every i, at in positions { stories.is_timely_voice_of(id, at, outlets[i], timeline) }
  }
}
