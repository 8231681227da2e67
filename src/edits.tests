import ./listing { show_story }
import ./review { Cache, review }
import ./samples { add_and_review, noon, sample_folding, save, say, sent }

// Makes the edit with the usual rates of the moment, as the server does.
fn make(edit state: State, request: Edit, now: Moment) -> Outcome {
  folding = sample_folding()
  (_, cache) = review(state, Cache(), folding, now)
  (update, outcome) = plan(state, request, "desk", folding, cache.usual(), now)
  save(edit state, update, now)
  outcome
}

fn size_of(state: State, id: StoryId) -> Int { state.filings.count_by(it => it.story, id) }

test "the split phrase draws a headline in by itself only if it's rare" {
  (yesterday, size): (Text, Int) = each(("Rain", 4), ("Dubai", 3))
  var state = State.new()
  history = [sent(noon - 24h, "Y", yesterday)]
  add_and_review(edit state, history + say(noon, 9, "Earthquake"), noon)
  add_and_review(edit state, say(noon, 3, "Dubai earthquake", "M"), noon)
  expect make(edit state, :split(1, "Dubai"), noon) == :story(2)
  expect state.stories.get(2)?.phrases.keys().first() == "dubai"

  // By now the word isn't bursting, so only the split says what it's worth.
  add_and_review(edit state, [sent(noon + 90m, "D", "Dubai schools shut")], noon + 90m)
  expect size_of(state, 2) == size
}

test "an everyday split phrase draws headlines in if it's all that the story has" {
  var state = State.new()
  history = [sent(noon - 24h, "Y", "Gold")]
  add_and_review(edit state, history + say(noon, 9, "Gold") + say(noon, 3, "Oil spill", "M"), noon)
  expect make(edit state, :join(1, 2), noon) == :story(1)
  expect make(edit state, :split(1, "gold"), noon) == :story(3)
  expect state.stories.get(3)?.phrases == Map.of_pairs([("gold", Role.sufficient)])

  // The number that was joined stays with the old story.
  expect state.find_story(2)?.0 == 1
}

test "headlines that are removed are free to open another story" {
  var state = State.new()
  add_and_review(edit state, say(noon, 5, "Japan earthquake"), noon)
  add_and_review(edit state, say(noon, 2, "Chile earthquake", "M"), noon)
  expect make(edit state, :split(1, "Chile"), noon) == :removed(2)

  add_and_review(edit state, say(noon + 1m, 1, "Chile earthquake", "P"), noon + 1m)
  expect size_of(state, 1) == 5 and size_of(state, 2) == 3
}

test "a split takes headlines that are too old for a review to see, and their story is over" {
  var state = State.new(), now = noon
  add_and_review(edit state, say(noon, 4, "Marina tower smoke"), noon)
  for _ in 0..9 {
    now += 330m
    add_and_review(edit state, say(now, 3, "Marina tower"), now)
  }

  expect make(edit state, :dismiss(1), now) == :story(1)
  expect make(edit state, :split(1, "smoke"), now) == :story(2)
  expect show_story(state, 1, 0, now)[0]
    == "story 1 developing began 2027-03-01T17:30:00+04:00 pace 3 peak 3 headlines 27"
  expect show_story(state, 2, 0, now)[0]
    == "story 2 over began 2027-03-01T12:00:00+04:00 pace 0 peak 4 headlines 4"
}
