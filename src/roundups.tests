// Two events that have no word in common, and the headlines that mention both.
import random
import server/scenarios { move_clock }
import ./headline { Headline }
import ./samples { add_and_review, japan_seven, noon, sent }
import ./server {
  arrive, arrive_in_turn, line_of, move_clock_to, now, outlets, tomorrow_at, with_server,
}
import ./state { State }
import ./story { StoryId }

// Each of an event's own headlines has the first two of these, and maybe some of the rest.
const quake: List<Text> = ["japan", "earthquake", "tokyo", "toll"]
const fire: List<Text> = ["marina", "tower", "fire", "smoke"]

const gaps: List<Duration> = [0s, 17m, 50m, 90m, 5h]

// There are few outlets, so a roundup often comes from one that has covered an event.
fn drawn_reports(event: [Text], count: Size, time: Moment, edit rng: random.Rng) -> List<Headline> {
  first_outlet = rng.below(4)
  var headlines = List<Headline>()
  for i in 0..count {
    var words = copy event[..2]
    for word in event[2..] {
      if rng.below(2) == 0 { words.push(word) }
    }

    own_word = "{event[0]}{time.seconds()}x{i}"
    headlines.push(sent(time, "N{first_outlet + i}", "{words.join(" ")} {own_word}"))
  }

  headlines
}

fn mention(event: [Text], edit rng: random.Rng) -> Text {
  var words = copy event
  if rng.below(2) == 0 { rng.shuffle(edit words) }
  words[..1 + rng.below(words.size)].join(" ")
}

fn review_each(edit state: State, headlines: [Headline]) {
  for item in headlines { add_and_review(edit state, [item], item.timing.received) }
}

// The story of each of these headlines, without repeats.
fn stories_of(state: State, headlines: [Headline]) -> List<StoryId?> {
  keys = state.headlines.all().keys().filter(key => headlines.has(state.filed_headline(key)))
  Set.of(keys.map(key => state.filings.get(key)?.story)).keys()
}

// The roundups come at any point after the fire's second headline.
fn expect_two_stories(seed: u64) {
  var rng = random.new(seed), state = State.new()
  time = noon + gaps[rng.below(gaps.size)]
  quakes = drawn_reports(quake, 3 + rng.below(4), noon, edit rng)
  fires = drawn_reports(fire, 3 + rng.below(4), time, edit rng)
  var arrivals = copy fires
  for i in 0..2 {
    text = "{mention(quake, edit rng)} {mention(fire, edit rng)} roundup{i}"
    arrivals.insert(2 + rng.below(arrivals.size - 1), sent(time, "N{rng.below(10)}", text))
  }

  review_each(edit state, quakes)
  if rng.below(3) == 0 {
    add_and_review(edit state, arrivals, time)
  } else {
    review_each(edit state, arrivals)
  }

  later = time + gaps[rng.below(3)] + 1m
  more_quakes = drawn_reports(quake, rng.below(5), later, edit rng)
  more_fires = drawn_reports(fire, rng.below(5), later, edit rng)
  review_each(edit state, more_quakes + more_fires)
  expect (stories_of(state, quakes + more_quakes), stories_of(state, fires + more_fires))
    == ([1], [2])
}

test "after any two roundups, each event is still one story of its own" (seeds: [u64; 5]) {
  for seed in seeds { expect_two_stories(seed) }
}

test "the third voice to link two stories merges them, whichever story each one joins" {
  var state = State.new()
  time = noon + each(gaps)
  review_each(edit state, List.filled_by(3, i => sent(noon, "N{i}", "Japan earthquake Tokyo q{i}")))
  review_each(edit state, List.filled_by(3, i => sent(time, "N{i}", "Marina tower fire f{i}")))

  // A headline joins the story that has more of its phrases. N0 to N2 have covered both.
  first_outlet = each(0, 7)
  for i in 0..3 {
    expect state.stories.size() == 2
    text = each("Japan earthquake Tokyo, Marina tower", "Japan earthquake, Marina tower fire")
    review_each(edit state, [sent(time, "N{first_outlet + i}", "{text} link{i}")])
  }

  expect state.stories.size() == 1
}

test "a story that took its phrases from two roundups isn't merged by them" {
  var state = State.new()
  time = noon + 3h
  review_each(edit state, List.filled_by(3, i => sent(noon, "N{i}", "Marina tower {i}")))
  review_each(edit state, [
    sent(time, "A", "Marina tower inquiry opens"),
    sent(time, "Y", "Japan earthquake toll, Marina inquiry"),
    sent(time, "Z", "Japan earthquake aid, Marina inquiry"),
    sent(time, "B", "Japan earthquake shakes Tokyo"),
    sent(time, "C", "Inquiry visits Marina tower"),
    sent(time, "D", "Marina tower owner faces inquiry"),
  ])
  expect state.stories.size() == 2
}

// ## At the real server

const marina_five: List<Text> = [
  "D | Fire breaks out in Marina tower",
  "E | Marina tower evacuated as fire spreads",
  "F | Crews battle Marina tower fire",
  "G | Blaze guts Marina tower",
  "H | Residents flee Marina tower",
]

test "two roundups don't merge two stories, and each keeps its own follow-ups" with scenarios {
  (quake_time, one, other): (Moment, Text, Text) =
    each((tomorrow_at(12), "Y", "Z"), (tomorrow_at(16, 43), "A", "B"))
  with_server(() => {
    move_clock(quake_time - now())
    arrive_in_turn(japan_seven[..3])
    move_clock_to(17)
    arrive_in_turn(marina_five)
    move_clock_to(17, 2)
    arrive(["{one} | Briefing: Japan earthquake toll, Marina fire"])
    arrive(["{other} | Top stories: Japan earthquake and Marina fire"])
    move_clock_to(17, 3)
    arrive(["K | Marina fire injures two"])
    arrive(["L | Japan earthquake toll rises"])
    expect outlets(1) == "A B C {one} {other} L" and outlets(2) == "D E F G H K"
    expect line_of(1, "first")?.ends_with(" A | Japan earthquake shakes Tokyo") == true
    expect line_of(2, "story") == "2 breaking began 17:00 pace 6 peak 6 headlines 6"
    expect line_of(2, "first") == "17:00 D | Fire breaks out in Marina tower"
  })
}
