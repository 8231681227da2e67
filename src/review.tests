import ./samples { add_and_review, copy_marks, marina_fire, noon, sample_folding, save, sent }

test "a review that finds nothing new changes nothing" {
  var state = State.new()
  add_and_review(edit state, marina_fire(), noon + 5m)
  expect state.stories.size() == 1 and state.filings.size() == 3
  expect not state.is_changed_by(review(state, Cache(), sample_folding(), noon + 6m).0)
}

test "a story that's over stays as it was, and its phrases can open a new one" {
  var state = State.new()
  add_and_review(edit state, marina_fire(), noon + 5m)
  first = state.stories.get(1)

  later = List.filled_by(3, i => sent(noon + 7h, "N{i}", "Marina tower {i}"))
  add_and_review(edit state, later, noon + 7h)
  expect state.stories.get(1) == first
  expect state.filings.all().values().map(filing => filing.story) == [1, 1, 1, 2, 2, 2]
}

test "a headline becomes a copy when backlog brings its original" {
  var state = State.new()
  add_and_review(edit state, marina_fire(), noon + 5m)
  original = sent(noon - 1h, "wire", "Fire breaks out in Marina tower", delay: 70m)
  add_and_review(edit state, [original], noon + 10m)
  expect state.filings.all().values().map(filing => filing.is_copy) == [false, true, false, false]
}

test "a copy is a story's earliest headline if its original is out of reach" {
  var state = State.new()
  smoke = "Smoke over Marina tower"
  earlier = [sent(noon - 4h, "wire", smoke), sent(noon - 5m, "A", smoke)]
  add_and_review(edit state, earlier + marina_fire(), noon + 5m)
  expect copy_marks(state) == [true, false, false, false]
}

test "one outlet's copies make no story, even once their originals are a day old" {
  var state = State.new()
  wire = List.filled_by(5, i => sent(noon - 24h + 10m, "wire", "Marina tower {i}"))
  reprints = List.filled_by(5, i => sent(noon, "N{i}", "Marina tower {i}"))
  add_and_review(edit state, wire + reprints, noon + 10m)
  expect state.stories.size() == 0

  add_and_review(edit state, [], noon + 11m)
  expect state.stories.size() == 0
}

type HoursBefore = Int where 1 <= it <= 26
type WireAges = List<HoursBefore> where it.size <= 12

test "a reprint is a voice just if its original is over a day before it, at every review" (
  ages: WireAges,
) {
  var headlines = List.filled_by(5, i => sent(noon, "M{i}", "Marina tower own{i}"))
  for i, hours in ages {
    headlines.push(sent(noon - 1h * hours, "wire", "Marina tower {i}"))
    headlines.push(sent(noon, "N{i}", "Marina tower {i}"))
  }

  var state = State.new()
  for since_noon in [1m, 2h, 5h, 23h] {
    add_and_review(edit state, headlines, noon + since_noon)
    marks = state.filings.all().from(noon).values().map(filing => filing.is_copy)
    expect marks == List.filled(5, false) + ages.map(hours => hours <= 24)
    expect state.stories.get(1)?.peak_pace == 5 + ages.count(hours => hours > 24)
  }
}

test "a story is followed back for a day at most" {
  var state = State.new()

  // None of these is at this time yesterday, so the phrase stays rare.
  earlier = List.filled_by(12, i => sent(noon - 170m * (i + 1), "A", "Marina tower {i}"))
  latest = List.filled_by(5, i => sent(noon, "N{i}", "Marina tower own{i}"))
  add_and_review(edit state, earlier + latest, noon)
  expect state.stories.get(1)?.began == noon - 22h - 40m
}

test "an update from an out-of-date State is dropped" {
  var state = State.new()
  for item in marina_fire() { _ = state.add_headline(item, sample_folding()) }

  (stale, _) = review(state, Cache(), sample_folding(), noon + 5m)
  add_and_review(edit state, [], noon + 6m)
  state.apply(stale)
  expect state.stories.get(1)?.noticed == noon + 6m
}

type Few = Int where 0 <= it < 5

table Delay | span: Duration {
  prompt    | 0s
  hours     | 2h
  yesterday | 24h
}

type Step = push(outlet: Few, topic: Few, delay: Delay) | pause | sleep
type Steps = List<Step> where it.size <= 40

test "the cache never changes what a review finds, and a story begins with its first headline" (
  steps: Steps,
) {
  folding = sample_folding()
  var state = State.new(), cache = Cache(), now = noon + 5m
  add_and_review(edit state, marina_fire(), now)
  for i, step in steps {
    match step {
      :push(outlet, topic, delay) => {
        text = "{["Marina tower", "Fire", "Gold"][topic % 3]} {i}"
        _ = state.add_headline(
          sent(now - delay.span, "N{outlet}", text, delay: delay.span),
          folding,
        )
      }
      :pause => now += 7m
      :sleep => now += 8h
    }

    (update, next_cache) = review(state, cache, folding, now)
    expect update == review(state, Cache(), folding, now).0
    cache = next_cache
    save(edit state, update, now)
    for (id, story) in state.stories.all().to_list() {
      expect state.filings.all_with_key(it => it.story, id).keys()[0].0 == story.began
    }
  }
}

test "two stories that turn out to be one are merged, and either number finds it" {
  var state = State.new()
  road = List.filled_by(3, i => sent(noon - 5m, "N{i}", "Beach road {i} sealed"))
  add_and_review(edit state, marina_fire() + road, noon + 5m)
  expect state.stories.size() == 2

  both = List.filled_by(3, i => sent(noon + 6m, "M{i}", "Marina tower {i} shuts beach road"))
  add_and_review(edit state, both[..2], noon + 6m)
  expect state.stories.size() == 2

  add_and_review(edit state, both[2..], noon + 7m)
  [(1, story)] = state.stories.all().to_list() else panic("they weren't merged")
  expect story.began == noon - 5m and story.pace == 9
  expect state.filings.count_by(it => it.story, 1) == 9
  expect state.find_story(2) == (1, story) and state.next_story_id == 3
}
