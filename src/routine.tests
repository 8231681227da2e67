import server/scenarios
import ./headline { Headline }
import ./review { Cache, review }
import ./samples { add_and_review, japan_seven, lettered, noon, sample_folding, sent }
import ./server {
  arrive, arrive_in_turn, headings, line_of, move_clock_to, tomorrow_at, with_server,
}

// Whether "gold" is routine from noon to one, if it was said that long before noon. The desk's
// oldest headline is from that many days ago.
fn is_gold_routine(ages: [Duration], days: Int) -> Bool {
  var state = State.new()
  gold = ages.map(age => sent(noon - age, "A", "Gold"))
  add_and_review(edit state, gold + [sent(noon - 24h * days, "B", "Rain")], noon)

  folding = sample_folding()
  var routine = Routine(state, folding)
  answer = routine.has("gold", noon)
  expect routine.has("gold", noon + 1h - 1s) == answer
  answer
}

test is_gold_routine {
  // It takes three days of the last seven, however often it was said on them.
  [24h, 96h, 168h], 14            => true
  [24h, 96h, 192h], 14            => false
  [24h, 24h - 1m, 48h], 14        => false

  // There's half an hour to spare on each side.
  [24h + 30m, 47h - 29m, 72h], 14 => true
  [24h + 31m, 48h, 72h], 14       => false
  [24h, 47h - 30m, 72h], 14       => false

  // A new desk goes by the days that it has.
  [24h], 1                        => true
  [24h], 2                        => false
  [24h, 48h], 2                   => true
  [0s], 0                         => false
}

// What a daily item has in common with the news.
table Overlap | words: Str {
  one_word    | "Airport"
  pair        | "Dubai airport"
  two_words   | "Airport in central Dubai"
  two_phrases | "Dubai airport adds flights"
}

type Days = Int where 1 <= it <= 4
type Steps = Int where 1 <= it <= 36  // of five minutes
type Outlets = Int where 3 <= it <= 15

// Eight items come every day, that far apart, and the last is that long before noon.
data Schedule { overlap: Overlap, days: Days, apart: Steps, last: Steps }

fn Schedule.items(self) -> List<Headline> {
  List.filled_by(8 * (@days + 1), n => {
    time = noon - 24h * (n / 8) - 5m * (@last + @apart * (n % 8))
    sent(time, "R{n % 8}", "{@overlap.words} item{n}")
  })
}

fn drone_report(time: Moment, i: Int) -> Headline {
  sent(time, "N{i}", "Dubai airport drone strike {i} flights")
}

test "a story has all its news, and no daily item from over half an hour before that" (
  schedule: Schedule,
  outlets: Outlets,
  scoop_lead: Steps?,
  are_items_backlog: Bool,
) {
  var news = List.filled_by(outlets, i => drone_report(noon, i))
  if scoop_lead is some(steps) { news.insert(0, drone_report(noon - 5m * steps, outlets)) }

  var state = State.new()
  earliest = news[0].timing.published - 30m
  items = schedule.items()
  late = items.filter(item => are_items_backlog and noon - item.timing.published < 20h)
  add_and_review(edit state, items.filter(item => not late.has(item)) + news, noon)
  for item in late {
    time = item.timing.published
    add_and_review(edit state, [sent(time, item.outlet, item.text, delay: noon - time)], noon)
  }

  add_and_review(edit state, [], noon + 5s)
  filed = state.filings.all().keys().map(key => state.filed_headline(key))
  expect state.stories.size() == 1 and news.all(item => filed.has(item))
  expect filed.filter(item => item.timing.published < earliest).map(item => item.text) == []
}

test "a routine voice of the burst doesn't begin its story if it's long before the rest" {
  (last, began): (Steps, Moment) = each((6, noon - 30m), (7, noon))
  var state = State.new()
  items = Schedule { overlap: :two_phrases, days: 3, apart: 36, last }.items()
  add_and_review(edit state, items + List.filled_by(5, i => drone_report(noon, i)), noon)
  expect state.stories.get(1)?.began == began
}

test "backlog that changes what's routine isn't hidden by the cache" {
  folding = sample_folding()
  var state = State.new()
  items = Schedule { overlap: :pair, days: 3, apart: 12, last: 30 }.items()
  for item in items[..24] + [sent(noon - 96h, "B", "Rain")] {
    _ = state.add_headline(item, folding)
  }

  for i in 0..3 { _ = state.add_headline(drone_report(noon, i), folding) }

  (update, cache) = review(state, Cache(), folding, noon)
  expect update.stories[1].began < noon

  for item in items[24..] { _ = state.add_headline(item, folding) }

  expect review(state, cache, folding, noon).0.stories[1].began == noon
}

// ## At the real server

const airport_items: List<Text> = [
  "opens lounge", "wins award", "adds route", "hires staff", "tests gates",
]

// R0 to R4 have an item on the airport every morning, and on past days an unrelated one at noon.
fn airport_week() {
  move_clock_to(1)
  for day in 1..=7 {
    for i, item in airport_items {
      arrive(
        ["R{i} | Dubai airport {item} day{day}"],
        tomorrow_at(1 + 2 * i, 30) - 24h * day,
        "OK late",
      )
      arrive(["R{i} | Other{i}x{day}"], tomorrow_at(12) - 24h * day, "OK late")
    }
  }

  for i, item in airport_items {
    move_clock_to(1 + 2 * i, 30)
    arrive(["R{i} | Dubai airport {item} day0"])
  }
}

const drone_three: List<Text> = [
  "Drone shuts Dubai airport",
  "Dubai airport halts flights after drone sighting",
  "Drone diverts planes from Dubai airport",
]

test "a breaking story doesn't take in the morning's routine items" with scenarios {
  with_server(() => {
    airport_week()
    move_clock_to(12)
    arrive_in_turn(lettered(drone_three))
    expect headings() == ["story 1 breaking began 12:00 pace 3 peak 3 headlines 3"]
    expect line_of(1, "first") == "12:00 A | Drone shuts Dubai airport"
  })
}

test "a scoop among routine items joins without them" with scenarios {
  with_server(() => {
    airport_week()
    move_clock_to(10, 45)
    arrive(["S | Drone seen near Dubai airport"])
    move_clock_to(12)
    arrive_in_turn(lettered(drone_three))
    expect headings() == ["story 1 developing began 10:45 pace 3 peak 3 headlines 4"]
    expect line_of(1, "first") == "10:45 S | Drone seen near Dubai airport"
  })
}

test "with no history, no scoop is taken for a routine item" with scenarios {
  with_server(() => {
    move_clock_to(10)
    arrive(["S | Japan earthquake felt offshore"])
    move_clock_to(12)
    arrive_in_turn(japan_seven[..3])
    expect line_of(1, "first") == "10:00 S | Japan earthquake felt offshore"
  })
}
