// What holds between the steps of a Gathering, for the proofs of the claims on `gather`.
part of gathering

spec fn Gathering.is_sound(self) -> Bool {
  @stories.filed.size == @timeline.reports.size
    and @stories.are_below_next_id()
    and @knows_usual_rates()
    and lists_only_filed(@members, @stories.filed)
    and lists_all_filed(@members, @stories.filed)
    and @has_cause_of_rises()
}

spec fn Stories.are_below_next_id(self) -> Bool {
  (every id, _ in @open { id < @next_id }) and every filing in @filed { (filing else 0) < @next_id }
}

spec fn Gathering.knows_usual_rates(self) -> Bool {
  every phrase, burst in @bursts { burst.usual == @usual.rate(phrase) }
}

spec fn lists_only_filed(members: Map<StoryId, List<Size>>, filed: [StoryId?]) -> Bool {
  every id, positions in members {
    every at in positions { filed.get(at) == some(some(id)) }
  }
}

spec fn lists_all_filed(members: Map<StoryId, List<Size>>, filed: [StoryId?]) -> Bool {
  every at, filing in filed {
    if filing is some(id) { members.get(id) is some(positions) and positions.has(at) }
  }
}

spec fn Gathering.has_cause_of_rises(self) -> Bool {
  every id, story in @stories.open {
    had_rise(id, story, @start)
      or @stories.rose_with_burst(id, story.last_rise, @timeline, @usual, @now)
  }
}

spec fn Gathering.has_inputs_of(self, earlier: Gathering) -> Bool {
  identical(@timeline, earlier.timeline)
    and identical(@usual, earlier.usual)
    and identical(@bursts, earlier.bursts)
    and identical(@start, earlier.start)
    and @now == earlier.now
}

spec fn Gathering.rise_of(self, id: StoryId) -> (Moment, List<StoryId>)? {
  @stories.open.get(id).map(story => (story.last_rise, story.absorbed))
}

spec fn Gathering.has_rises_of(self, earlier: Gathering) -> Bool {
  @has_inputs_of(earlier)
    and @stories.next_id == earlier.stories.next_id
    and every id: StoryId { @rise_of(id) == earlier.rise_of(id) }
}

spec fn Gathering.differs_only_in_phrases(self, earlier: Gathering) -> Bool {
  @has_rises_of(earlier)
    and identical(@stories.filed, earlier.stories.filed)
    and identical(@members, earlier.members)
}

// Since `earlier`, just these headlines have been filed under the story.
spec fn Gathering.has_filed_under(
  self,
  id: StoryId,
  positions: [Size],
  earlier: Gathering,
) -> Bool {
  @has_rises_of(earlier)
    and @stories.filed.size == earlier.stories.filed.size
    and (every at, filing in @stories.filed {
      filing == if positions.has(at) { some(id) } else { earlier.stories.filed[at] }
    })
    and (every other: StoryId {
      other == id or @members.get(other) == earlier.members.get(other)
    })
    and (@members.get(id) else []) == (earlier.members.get(id) else []) + positions
}

// A rise still has its burst after more headlines are filed.
proof fn rises_keep_their_causes(earlier: Gathering, later: Gathering) {
  require later.has_inputs_of(earlier)
  require every at, filing in earlier.stories.filed {
    filing is none or later.stories.filed.get(at) == some(filing)
  }

  claim every id: StoryId {
    every time: Moment {
      if earlier.stories.rose_with_burst(id, time, earlier.timeline, earlier.usual, earlier.now) {
        later.stories.rose_with_burst(id, time, later.timeline, later.usual, later.now)
      }
    }
  }
}

// `unfiled` has the new story, and `after` has its founders too.
proof fn opening_is_sound(
  before: Gathering,
  unfiled: Gathering,
  after: Gathering,
  seed: Burst,
  founders: [Size],
) {
  id = before.stories.next_id

  require before.is_sound()
  require make_a_burst(seed.voices, seed.phrase, before.timeline, before.usual, before.now)
  require founders.size > 0 and every at in founders {
    seed.voices.has(at) and before.stories.filed.get(at) is some(none)
  }

  require unfiled.has_inputs_of(before) and unfiled.stories.next_id == id + 1
  require identical(unfiled.stories.filed, before.stories.filed)
    and identical(unfiled.members, before.members)
  require every other: StoryId {
    other == id or unfiled.rise_of(other) == before.rise_of(other)
  }

  require unfiled.stories.open.get(id) is some(story)
    and story.last_rise == before.timeline.reports[seed.voices[seed.voices.size - 1]].appeared()
  require after.has_filed_under(id, founders, unfiled)

  claim after.is_sound()

  prove after.stories.filed[founders[0]] == id
  prove after.stories.shows_rise(
    id,
    after.stories.open[id].last_rise,
    seed,
    after.timeline,
    after.usual,
    after.now,
  )
  prove every other, _ in after.stories.open {
    other == id or before.rise_of(other) == after.rise_of(other)
  }

  prove after.stories.are_below_next_id()
  prove lists_only_filed(after.members, after.stories.filed)
  prove lists_all_filed(after.members, after.stories.filed)
  rises_keep_their_causes(before, after)
  prove after.has_cause_of_rises()
}
