import ./edits
import ./folding { Tables }
import ./review { Cache, review }
import ./samples { add_and_review, marina_fire, noon, sample_folding, save, say, sent }
import ./state { State, Update }
import ./story { Story }
import ./usual { Usual }

fn add_bar(edit state: State, id: Int, typed: Str) {
  story = state.stories.get(id) else panic("there's no story")
  bars = story.bars + [Bar(typed, sample_folding())]
  state.apply(Update(state, [(id, Story { ..story, bars })]))
}

fn sizes(state: State) -> List<Int> {
  state.stories.all().keys().map(id => state.filings.count_by(it => it.story, id))
}

test "a headline stays out if it has a barred phrase in any spelling, but not as a credit" {
  (typed, text, size): (Text, Text, Int) = each(
    ("Sharjah", "Marina tower fire seen from الشارقة", 3),
    ("Gulf News", "Marina tower fire hits Gulf News office", 3),
    ("Gulf News", "Marina tower fire is out - Gulf News", 4),
    ("Gulf News", "News of Marina tower fire crosses Gulf", 4),
  )
  var state = State.new()
  add_and_review(edit state, marina_fire(), noon + 5m)
  add_bar(edit state, 1, typed)
  add_and_review(edit state, [sent(noon + 6m, "E", text)], noon + 6m)
  expect sizes(state) == [size]
}

test "a bar still holds when new tables fold its phrase differently" {
  var state = State.new()
  add_and_review(edit state, marina_fire(), noon + 5m)
  add_bar(edit state, 1, "عجمان")

  folding = Folding(Tables { spellings: Map.of_pairs([("ajman", ["عجمان"])]) })
  _ = state.add_headline(
    sent(noon + 6m, "E", "Marina tower fire {each("عجمان", "Ajman")}"),
    folding,
  )
  save(edit state, review(state, Cache(), folding, noon + 6m).0, noon + 6m)
  expect sizes(state) == [3]
}

// Story 1 has a headline about smoke, and story 2 one about a crane.
fn two_stories() -> State {
  var state = State.new()
  add_and_review(
    edit state,
    say(noon, 3, "Marina tower") + [sent(noon, "A", "Marina tower smoke")],
    noon,
  )
  add_and_review(
    edit state,
    say(noon, 3, "Beach road", "M") + [sent(noon, "B", "Beach road crane")],
    noon,
  )
  state
}

fn report_both(edit state: State, now: Moment) {
  both = "Marina tower shuts beach road"
  add_and_review(edit state, say(now, 3, both, "P") + say(now, 3, both, "Q"), now)
}

test "two stories aren't merged if either has a headline that's barred from the other" {
  (id, typed): (Int, Text) = each((1, "crane"), (2, "smoke"))
  var state = two_stories()
  add_bar(edit state, id, typed)
  report_both(edit state, noon + 1m)
  expect sizes(state) == [4, 10]
}

test "a bar on either story outlasts a merge" {
  var state = two_stories()
  add_bar(edit state, each(1, 2), "flats")
  report_both(edit state, noon + 1m)
  add_and_review(edit state, [sent(noon + 2m, "E", "Marina tower flats")], noon + 2m)
  expect sizes(state) == [14]
}

test "a barred headline stops a merge even when it's too old for a review to see" {
  (typed, stories): (Text, Size) = each(("smoke", 2), ("flats", 1))
  var state = State.new(), now = noon
  add_and_review(
    edit state,
    [sent(noon, "A", "Marina tower smoke")] + say(noon, 3, "Marina tower"),
    noon,
  )

  // No two of these are at the same time of day, so each makes the story rise.
  for _ in 0..9 {
    now += 330m
    add_and_review(edit state, say(now, 3, "Marina tower"), now)
  }

  add_and_review(edit state, say(now, 3, "Beach road", "M"), now)
  expect sizes(state) == [31, 3]

  add_bar(edit state, 2, typed)
  report_both(edit state, now + 1m)
  expect state.stories.size() == stories
}

test "a join lifts just the bars whose headlines it brings in" {
  var state = two_stories()
  for (id, typed) in [(1, "crane"), (1, "flats"), (2, "smoke"), (2, "villas")] {
    add_bar(edit state, id, typed)
  }

  save(
    edit state,
    edits.plan(state, :join(1, 2), "desk", sample_folding(), Usual([]), noon).0,
    noon,
  )
  expect state.stories.get(1)?.bars.map(bar => bar.phrase) == ["flats", "villas"]
}
