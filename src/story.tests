import ./samples { noon, sample_folding, sent }

fn story_with(phrases: [(Text, Role)]) -> Story {
  Story { phrases: Map.of_pairs(copy phrases), noticed: noon, began: noon, last_rise: noon }
}

fn belongs(story: Story, time: Moment, text: Str) -> Bool {
  story.score(Report(sent(time, "WAM", text), sample_folding())) is not none
}

test "a headline belongs if it has a telling phrase, or two separate ones" {
  story = story_with([
    ("marina tower", :telling),
    ("fire", :supporting),
    ("civil", :supporting),
    ("defence", :supporting),
    ("civil defence", :supporting),
  ])
  expect belongs(story, noon, "Smoke over Marina tower")
  expect belongs(story, noon, "Civil Defence tackles the fire")
  expect not belongs(story, noon, "Fire after fire in Ajman")
  expect not belongs(story, noon, "Civil Defence holds a drill")
}

test "the better a headline fits, the earlier it may be" {
  story = story_with([
    ("hormuz", :telling),
    ("tanker seized", :telling),
    ("oil", :sufficient),
    ("ship", :supporting),
  ])
  for (text, reach) in [
    ("Tanker seized", 3h),
    ("Ship in Hormuz", 3h),
    ("Hormuz", 30m),
    ("Oil on a ship", 30m),
    ("Oil", 10m),
  ] {
    expect belongs(story, noon - reach, text) and belongs(story, noon + 2h - 1s, text)
    expect not belongs(story, noon - reach - 1s, text)
  }
}

test "a quiet story takes a pair or two words, but not one word, however often it's said" {
  story = story_with([
    ("hormuz", :telling),
    ("abu-dhabi", :telling),
    ("tanker seized", :telling),
    ("oil", :sufficient),
    ("ship", :supporting),
  ])
  time = noon + each(2h, 9h)
  for text in ["Tanker seized", "Ship in Hormuz", "Oil on a ship"] {
    expect belongs(story, time, text)
  }

  for text in ["Hormuz", "Oil", "Hormuz, Hormuz", "Abu Dhabi"] {
    expect not belongs(story, time, text)
  }
}

test "a story breaks, develops, fades and is over" {
  story = Story { ..story_with([]), last_rise: noon + 20m, pace: 4, peak_pace: 8 }
  expect story.status(noon + 29m) is :breaking
  expect story.status(noon + 30m) is :developing
  expect Story { ..story, pace: 3 }.status(noon + 29m) is :fading
  expect story.status(noon + 50m) is :developing

  thin = Story { ..story, pace: 2, peak_pace: 4 }
  expect thin.status(noon + 49m) is :developing and thin.status(noon + 50m) is :fading
  expect Story { ..thin, pace: 3 }.status(noon + 6h) is :developing
  expect story.status(noon + 20m + 6h) is :over
}
