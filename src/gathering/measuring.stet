// Finds when each story last rose, and measures its pace and peak.
part of gathering

// A quiet story that rises again takes its one-word follow-ups before they can open another.
fn Gathering.try_to_wake(edit self, id: StoryId) {
  proved require @is_sound()
  claim @is_sound() and @has_inputs_of(old self)

  if not @stories.open[id].is_quiet_at(@now) { return }
  last_rise = @last_rise(id, @recent_members(id))
  if last_rise == @stories.open[id].last_rise { return }

  @stories.open[id].last_rise = last_rise
  @follow(id)
}

fn Gathering.measure(edit self, id: StoryId) {
  proved require @is_sound()
  claim @is_sound() and @has_inputs_of(old self)

  // A peak is only raised to a number of timely voices that the story has.
  claim @stories.open[id].peak_pace == (old @stories).open[id].peak_pace
    or @stories.has_timely_voices(id, @stories.open[id].peak_pace, @timeline)

  // A dismissed story comes back just when its pace is twice the peak that it had then.
  claim if (old @stories).open[id].peak_when_dismissed is some(peak) {
    @stories.open[id].is_dismissed() == (@stories.open[id].pace < 2 * peak)
  }

  last_rise = @last_rise(id, @recent_members(id))
  voices = @voices_of(id)
  proof outlets_are_timely_voices(@stories, id, voices, @timeline)

  edit story = @stories.open[id]
  story.last_rise = last_rise
  peaks.measure(edit story, voices, @now)
}

// A story is rising while one of its phrases is bursting among its own headlines.
fn Gathering.last_rise(self, id: StoryId, recent_members: [Size]) -> Moment {
  proved require @knows_usual_rates()
  proved require every at in recent_members { @stories.filed.get(at) == some(some(id)) }
  claim result == @stories.open[id].last_rise
    or @stories.rose_with_burst(id, result, @timeline, @usual, @now)

  story = @stories.open[id]
  var latest = story.last_rise
  for phrase, carriers in @timeline.carriers(recent_members) {
    invariant latest == story.last_rise
      or @stories.rose_with_burst(id, latest, @timeline, @usual, @now)

    if not story.phrases.has(phrase) { continue }
    overall = @bursts.get(phrase) else continue
    burst = burst_among(@timeline, carriers, phrase, overall.usual, @now) else continue
    for at in burst.voices {
      invariant latest == story.last_rise
        or @stories.rose_with_burst(id, latest, @timeline, @usual, @now)

      latest = max(latest, @timeline.reports[at].appeared())
    }
  }

  latest
}

// The story's voices since the horizon.
fn Gathering.voices_of(self, id: StoryId) -> List<Voice> {
  proved require lists_only_filed(@members, @stories.filed)
  claim every voice in result { @stories.has_timely_outlet(id, voice.outlet, @timeline) }

  members = @members.get(id) else return []
  in_view = members.filter(at => @now - @timeline.reports[at].appeared() <= horizon)
  in_view.sorted().filter_map(at => {
    report = @timeline.reports[at]
    Voice.of(report.timing, @timeline.is_copy[at], () => report.outlet)
  })
}
