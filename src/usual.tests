import server/scenarios
import ./folding { Folding, Tables }
import ./headline { Headline }
import ./review { Cache, review }
import ./samples { add_and_review, as_item, noon, say, sent, timeline_of }
import ./server { now, push, read_stories, with_server }
import ./state { State }

// A day on which each of these outlets has a headline of its own with the phrase in it.
fn day_of(outlets: [Str], phrase: Str) -> Timeline {
  timeline_of(outlets.map(outlet => sent(noon, outlet, "{phrase} by {outlet}x")))
}

test "a rate is the average number of voices in a day's span" {
  usual = Usual([day_of(["b", "c", "d"], "Gold price"), day_of(["b", "c", "c"], "Gold rush")])
  expect usual.rate("gold") == Rate { voices: 5, days: 2 }
  expect usual.rate("gold price") == Rate { voices: 3, days: 2 }
  expect usual.rate("silver") == Rate { voices: 0, days: 2 }
}

test "copies don't add to the rate" {
  day = timeline_of([sent(noon, "b", "Gold price"), sent(noon, "c", "Gold price")])
  expect Usual([day]).rate("gold") == Rate { voices: 1, days: 1 }
}

test "nor do copies that are split into parts differently" {
  day = timeline_of([sent(noon, "b", "Dubai: Gold price"), sent(noon, "c", "Dubai - Gold price")])
  expect Usual([day]).rate("gold") == Rate { voices: 1, days: 1 }
}

test "days that are empty, or that only one feed's backlog covers, don't lower the rate" {
  usual = Usual([day_of(["b", "c", "d"], "Gold"), day_of(["e"], "Rain"), timeline_of([])])
  expect usual.rate("gold") == Rate { voices: 3, days: 1 }
  expect Usual([timeline_of([])]).days == 0
}

// Takes each day's number of outlets, and returns those of the days that count.
fn days_counted(outlet_counts: [Size]) -> List<Size> {
  usual = Usual(outlet_counts.map(count => {
    timeline_of(List.filled_by(count, i => sent(noon, "N{i}", "Size{count} {i}")))
  }))

  counted = outlet_counts.filter(count => usual.rate("size{count}").voices > 0)
  expect usual.days == counted.size
  counted
}

test days_counted {
  // The yardstick is the third fullest day, in any order, and days that tie each take a place.
  [6, 40, 5, 12, 20]    => [6, 40, 12, 20]
  [13, 6, 13, 7, 13]    => [13, 13, 7, 13]
  [30, 30, 6, 3, 2]     => [30, 30, 6, 3]

  // It ignores days with under three outlets.
  [30, 5, 2, 2, 2]      => [30, 5]
  [1, 2, 3, 0]          => [2, 3]
  [1, 2, 0]             => [1, 2]

  // These are limits that the owner accepts.
  [6, 6, 6, 13, 13, 13] => [13, 13, 13]
  [30, 30, 3, 3]        => [30, 30, 3, 3]

  // So is this, at an hour that only ever has one or two outlets.
  [2, 2, 2, 5]          => [5]
}

test "each span holds the last hour's time of day, with 20 minutes to spare" (seconds: u16) {
  now = noon + 1s * Int(seconds)
  expect spans(now).size == 14
  for i, span in spans(now) {
    same_time = now - 24h * (i + 1)
    expect span.from <= same_time - 80m and same_time + 20m <= span.before
    expect span.before - span.from == 2h
  }
}

// ## In a review

fn gold_prices(time: Moment) -> List<Headline> { say(time, 4, "Gold price") }

test "what's routine at one hour is news at another" {
  var state = State.new()
  add_and_review(edit state, gold_prices(noon - 48h) + gold_prices(noon - 24h + 15m), noon - 1h)
  add_and_review(edit state, gold_prices(noon), noon)
  expect state.stories.size() == 0 and state.history_days == 2

  add_and_review(edit state, gold_prices(noon + 9h), noon + 9h)
  expect state.stories.size() == 1
}

test "new tables apply to the history too, so they don't make a routine phrase look new" {
  var state = State.new()
  add_and_review(edit state, gold_prices(noon - 24h) + gold_prices(noon), noon)
  renamed = Folding(Tables { spellings: Map.of_pairs([("bullion", ["gold"])]) })
  expect review(state, Cache(), renamed, noon).0.stories.is_empty()
}

test "a credit in the saved history doesn't make an outlet's name routine" {
  var state = State.new()
  credited = List.filled_by(4, i => sent(noon - 24h, "N{i}", "Old item {i} - Al Jazeera"))
  raid = List.filled_by(3, i => sent(noon, "N{i}", "Al Jazeera {i}"))
  add_and_review(edit state, credited + raid, noon)
  expect state.stories.size() == 1 and state.history_days == 1
}

// Backlog from that many outlets for noon on an earlier day, which has nothing about gold.
fn backlog_for(days_ago: Int, outlets: Size) -> List<Headline> {
  age = 24h * days_ago
  List.filled_by(outlets, i => sent(noon - age, "M{i}", "Item {days_ago}x{i}", delay: age))
}

// The days of history and the stories, when four outlets give the gold price as they did yesterday.
fn routine_day_with(backlog: [Headline]) -> (Size, Size) {
  var state = State.new()
  add_and_review(edit state, gold_prices(noon - 24h) + gold_prices(noon) + backlog, noon)
  (state.history_days, state.stories.size())
}

test "one feed's backlog for two empty weeks doesn't make a routine phrase news" {
  two_weeks = List.filled_by(13, i => backlog_for(i + 2, 1)).join([])
  expect routine_day_with(two_weeks) == (1, 0)
}

test "backlog from several outlets adds its day, and doesn't put the ordinary one out" {
  expect routine_day_with(backlog_for(2, 2)) == (2, 0)
  expect routine_day_with(backlog_for(2, 8)) == (2, 0)
  expect routine_day_with(backlog_for(2, 9)) == (2, 0)
}

type OrdinaryDays = Int where 3 <= it <= 12
type OrdinaryOutlets = Int where 3 <= it <= 15
data BigNight { place: u8, extra_outlets: u8 }

test "after one or two big nights, what's routine is still no story, and what's new still is one" (
  ordinary_days: OrdinaryDays,
  outlets: OrdinaryOutlets,
  first: BigNight,
  second: BigNight?,
) {
  var days = List.filled(ordinary_days, (Size(outlets), "Gold prices")), strike_voices = 0
  for drawn in [some(first), second] {
    night = drawn else continue
    voices = outlets + 1 + Int(night.extra_outlets)
    days.insert(Int(night.place) % (days.size + 1), (voices, "Missile strike"))
    strike_voices += voices
  }

  var history = List<Headline>()
  for i, (voices, phrase) in days {
    age = 24h * (i + 1)
    history.append(say(noon - age, voices, phrase, delay: age))
  }

  var state = State.new()
  add_and_review(edit state, history + say(noon, outlets, "Gold prices"), noon)
  expect state.history_days == days.size and state.stories.size() == 0

  // These are the fewest voices that are more than twice the average over all the days, plus two.
  add_and_review(edit state, say(noon, 2 * strike_voices / days.size + 3, "Missile strike"), noon)
  [story] = state.stories.all().values() else panic("not one story")
  expect story.phrases.has("missile strike") and not story.phrases.has("gold prices")
}

// This is a limit that the owner accepts.
test "a past day's copies are voices if their originals came before its two hours" {
  (wire_lead, stories): (Duration, Size) = each((1h, 1), (3h, 0))
  wire = List.filled_by(5, i => sent(noon - 24h - wire_lead, "wire", "Missile strike {i}"))
  reprints = List.filled_by(5, i => sent(noon - 24h, "N{i}", "Missile strike {i}"))
  var state = State.new()
  add_and_review(edit state, wire + reprints + say(noon, 10, "Missile strike"), noon)
  expect state.stories.size() == stories
}

// ## At the real server

// Pushes what that many outlets say at this time of day. Day 1 is yesterday, and day 0 is today.
fn push_for_day(day: Int, outlets: Size, phrase: Str) {
  published = now() - 24h * day - 5m
  reply = if day == 0 { "OK timely" } else { "OK late" }
  for headline in say(published, outlets, phrase) {
    expect push("feed", published, as_item(headline)) == reply
  }
}

test "one or two big nights don't make a routine item a story" with scenarios {
  (big_days, outlets): (List<Int>, Size) = each(([3], 13), ([3, 5], 30))
  with_server(() => {
    for day in 1..=7 {
      if big_days.has(day) {
        push_for_day(day, outlets, "Election")
      } else {
        push_for_day(day, 6, "Gold prices")
      }
    }

    push_for_day(0, 6, "Gold prices")
    expect read_stories() == "OK 1\nhistory 7 days"
  })
}

test "a big night doesn't hide a new story in the same words" with scenarios {
  with_server(() => {
    for day in 1..=14 { push_for_day(day, 6, "Gold prices") }

    push_for_day(3, 30, "Missile strike")
    push_for_day(0, 14, "Missile strike")
    [_, history, heading, phrases, _] = read_stories().lines() else panic("not one story")
    expect history == "history 14 days" and phrases == "  phrases missile strike"
    expect heading.starts_with("story 1 breaking ") and heading.contains(" pace 14 ")
  })
}

test "days that few feeds cover don't count beside three full days, however many they are"
    with scenarios {
  with_server(() => {
    for day in 1..=3 { push_for_day(day, 12, "Gold prices") }
    for day in 4..=14 { push_for_day(day, 4, "Election") }

    push_for_day(0, 12, "Gold prices")
    expect read_stories() == "OK 1\nhistory 3 days"
  })
}

test "days that one feed covers don't count beside one full day" with scenarios {
  with_server(() => {
    push_for_day(1, 6, "Gold prices")
    for day in 2..=14 { push_for_day(day, 1, "Election") }

    push_for_day(0, 6, "Gold prices")
    expect read_stories() == "OK 1\nhistory 1 day"
  })
}

test "a day counts if it has at least half the yardstick's outlets" with scenarios {
  (outlets_by_day, counted): (List<Size>, Int) =
    each(([40, 20, 12, 6, 5], 4), ([20, 4, 2, 1], 3), ([2, 1], 2))
  with_server(() => {
    for i, outlets in outlets_by_day { push_for_day(i + 1, outlets, "Gold prices") }

    expect read_stories() == "OK 1\nhistory {counted} days"
  })
}
