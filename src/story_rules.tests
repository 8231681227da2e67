import ./bar { Bar }
import ./headline { Headline }
import ./samples { add_and_review, broken_rule, marina_fire, noon, sample_folding, sent }
import ./state { HeadlineKey, Update }
import ./story { Edited, Story }

fn story_from(began: Moment, last_rise: Moment) -> Story {
  Story {
    phrases: Map.of_pairs([("fire", :telling)]),
    noticed: last_rise,
    began,
    last_rise,
    peak_pace: 3,
  }
}

// Returns the rule that's broken by saving these rows, as a review that had a bug might.
fn rule_broken_by(
  before: State,
  stories: List<(StoryId, Story)>,
  filed: [(HeadlineKey, StoryId)],
) -> Text? {
  var after = copy before
  filings = filed.map(((key, story)) => (key, Filing { story, is_copy: false }))
  after.apply(Update { ..Update(before, stories), next_story_id: 9, filings })
  broken_rule(before, after, noon + 1h)
}

// Opens a story that has just these headlines, and last rose at noon.
fn rule_broken_by_opening(headlines: [Headline]) -> Text? {
  var state = State.new()
  for item in headlines {
    _ = state.add_headline(item, sample_folding()) catch e { panic(e.name) }
  }

  keys = state.headlines.all().keys()
  rule_broken_by(state, [(1, story_from(keys[0].0, noon))], keys.map(key => (key, 1)))
}

test "a story isn't saved without three timely outlets and texts in the hour before its rise" {
  two = [sent(noon, "A", "Fire one"), sent(noon, "B", "Fire two")]
  for third in [
    sent(noon - 59m, "C", "Fire three", delay: 20m),
    sent(noon + 2m, "C", "Fire three", delay: -2m),
  ] {
    expect rule_broken_by_opening(two + [third]) is none
  }

  for third in [
    sent(noon, "B", "Fire three"),
    sent(noon, "C", "Fire two"),
    sent(noon, "C", "Fire three", delay: 21m),
    sent(noon + 3m, "C", "Fire three", delay: -3m),
    sent(noon - 1h, "C", "Fire three"),
    sent(noon + 1s, "C", "Fire three"),
  ] {
    expect rule_broken_by_opening(two + [third]) == "a story opens or rises only with three voices"
  }
}

const first_of_fire: HeadlineKey = (noon, 1)
const earlier_item: HeadlineKey = (noon - 1h, 4)

// Story 1 is the fire, and one earlier headline belongs to no story.
fn saved_fire() -> State {
  var state = State.new()
  add_and_review(edit state, marina_fire() + [sent(noon - 1h, "E", "Rain")], noon + 5m)
  state
}

test "a saved story can't rise without new voices" {
  expect rule_broken_by(saved_fire(), [(1, story_from(noon, noon + 1h))], [])
    == "a story opens or rises only with three voices"
}

test "a story isn't saved unless it began when its first headline appeared" {
  state = saved_fire()
  last_rise = noon + 4m
  expect rule_broken_by(state, [(1, story_from(noon - 1h, last_rise))], [(earlier_item, 1)]) is none
  for broken in [
    rule_broken_by(state, [(1, story_from(noon + 1s, last_rise))], []),
    rule_broken_by(state, [(1, story_from(noon - 1s, last_rise))], []),
    rule_broken_by(state, [], [(earlier_item, 1)]),
    rule_broken_by(state, [], [(earlier_item, 2)]),
  ] {
    expect broken == "a story begins with its first headline"
  }
}

test "a story's headlines go to another only by a merge, and have to exist" {
  state = saved_fire()
  other = story_from(noon, noon + 4m)
  expect rule_broken_by(state, [(2, Story { ..other, absorbed: [1] })], []) is none
  expect rule_broken_by(state, [(2, other)], [(first_of_fire, 2)]) == "a story keeps its headlines"
  expect rule_broken_by(state, [], [((noon + 1m, 99), 1)]) == "a story keeps its headlines"
}

// Returns the rule that's broken by giving story 1 this row, and taking out its latest headlines.
fn rule_broken_by_taking(count: Size, change: fn(Story) -> Story) -> Text? {
  var before = State.new()
  add_and_review(edit before, marina_fire() + [sent(noon + 4m, "E", "Marina tower")], noon + 5m)

  var after = copy before
  story = change(before.stories.get(1) else panic("there's no story"))
  unfiled = before.filings.all().reversed().limit(count).keys()
  after.apply(Update { ..Update(before, [(1, story)]), unfiled })
  broken_rule(before, after, noon + 5m)
}

fn as_split(story: Story) -> Story {
  edited = Edited { time: noon + 5m, editor: "desk", kind: :split }
  Story { ..story, peak_pace: 3, edited, bars: [Bar { typed: "x", phrase: "x" }] }
}

test "a split may take a headline and lower a peak, and it has to leave three voices" {
  expect rule_broken_by_taking(1, as_split) is none
  expect rule_broken_by_taking(2, as_split) == "a story opens or rises only with three voices"
  expect rule_broken_by_taking(1, story => Story { ..as_split(story), bars: [] })
    == "a story keeps its headlines"
  expect rule_broken_by_taking(0, story => Story { ..as_split(story), edited: none })
    == "only a split or a new copy lowers a peak"
}

// Returns the rule that's broken by lowering story 1's peak from 4, as this headline becomes a
// copy.
fn rule_broken_by_lowering(peak: Size, copied: HeadlineKey, its_story: StoryId) -> Text? {
  var before = State.new()
  road = List.filled_by(3, i => sent(noon, "N{i}", "Beach road {i}"))
  add_and_review(
    edit before,
    marina_fire() + [sent(noon + 4m, "E", "Marina tower")] + road,
    noon + 5m,
  )

  var after = copy before
  filings = [(copied, Filing { story: its_story, is_copy: true })]
  after.apply(Update { ..Update(before), filings, fallen_peaks: [(1, peak)] })
  broken_rule(before, after, noon + 5m)
}

test "a new copy may lower the peak of its own story, but not below three" {
  expect rule_broken_by_lowering(3, first_of_fire, 1) is none
  for broken in [
    rule_broken_by_lowering(2, first_of_fire, 1),
    rule_broken_by_lowering(3, (noon, 5), 2),
  ] {
    expect broken == "only a split or a new copy lowers a peak"
  }
}
