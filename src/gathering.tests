import server/scenarios
import ./headline { Headline }
import ./samples {
  gather_unsaved, items_saying, lettered, marina_fire, noon, say, sent, timeline_of,
}
import ./server { arrive, arrive_in_turn, headings, move_clock_to, outlets, with_server }

// Reviews every five minutes with the headlines that have arrived by then, as the server would.
// Returns each story with its headlines' outlets, in order.
fn stories_at(end: Moment, headlines: [Headline], usual: Usual) -> List<(Story, Text)> {
  var stories = Stories { open: Map(), filed: [], next_id: 1 }, known = List<Headline>()
  for minutes_left in reverse 0..25 {
    now = end - 5m * minutes_left
    arrived = headlines
      .filter(item => item.timing.received <= now)
      .sorted_by(item => item.timing.appeared())
    stories.filed = arrived.map(item => stories.filed[try known.find(item)])
    stories = gather_unsaved(timeline_of(arrived), usual, stories, now)
    known = arrived
  }

  stories.open.map((id, story) => {
    var outlets = List<Text>()
    for at, item in known {
      if stories.filed[at] == id { outlets.push(item.outlet) }
    }

    (story, outlets.join(" "))
  })
}

fn outlets_at(end: Moment, headlines: [Headline], usual: Usual) -> List<Text> {
  stories_at(end, headlines, usual).map(((_, outlets)) => outlets)
}

// The usual rates of a history in which one outlet uses these words every day.
fn daily_use_of(text: Str) -> Usual { Usual([timeline_of([sent(noon, "z", text)])]) }

test "phrases that rise together are one story, in Arabic and English" {
  headlines = marina_fire() + [
    sent(noon + 6m, "E", "حريق ضخم ببرج في المارينا"),
    sent(noon + 7m, "F", "Oil steady"),
    sent(noon + 8m, "G", "Crews battle Marina tower fire - G"),
  ]
  [(story, outlets)] = stories_at(noon + 10m, headlines, Usual([])) else panic("not one story")
  expect outlets == "B C D E G"
  expect story.phrases.keys().sorted() == ["fire", "marina", "marina tower", "tower"]
  expect story.began == noon and story.noticed == noon + 5m
  expect story.pace == 4 and story.status(noon + 10m) is :breaking
}

test "two events that share a routine word are two stories" {
  delay = each(0m, 20m)
  headlines = marina_fire() + [
    sent(noon + delay, "P", "Sharjah warehouse gutted by fire"),
    sent(noon + delay, "Q", "Fire at Sharjah warehouse"),
    sent(noon + delay, "R", "Huge Sharjah warehouse fire seen for miles"),
  ]
  expect outlets_at(noon + 25m, headlines, daily_use_of("fire")).sorted() == ["B C D", "P Q R"]
}

test "a scoop is found, and an earlier routine item isn't taken for one" {
  earlier = [
    sent(noon - 2h, "A", "Smoke seen over Marina tower"),
    sent(noon - 150m, "X", "Fire drill at office tower"),
  ]
  [(story, outlets)] = stories_at(noon + 5m, earlier + marina_fire(), daily_use_of("fire, a tower"))
    else panic("not one story")
  expect outlets == "A B C D"
  expect story.began == noon - 2h and story.status(noon + 5m) is :developing
}

test "a routine phrase that bursts is a story, without its routine headlines" {
  before = sent(noon - 40m, "X", "Dubai airport opens lounge")
  closure = List.filled_by(4, i => sent(noon, "N{i}", "Dubai airport {i} closed"))
  expect outlets_at(noon, [before] + closure, daily_use_of("Dubai airport")) == ["N0 N1 N2 N3"]
}

test "a phrase that rises alone makes a story only if half of its voices would burst" {
  headlines = List.filled_by(5, i => sent(noon, "N{i}", "Earthquake {i}"))
  expect outlets_at(noon, headlines[..4], Usual([])).is_empty()
  expect outlets_at(noon, headlines, Usual([])) == ["N0 N1 N2 N3 N4"]
}

test "an everyday phrase that bursts alone is a story, and later headlines join by it" {
  rush = List.filled_by(9, i => sent(noon, "N{i}", "Gold {i}"))
  expect outlets_at(noon, rush[..8], daily_use_of("gold")).is_empty()

  others = [sent(noon - 11m, "X", "Gold steady", delay: 16m), sent(noon + 5m, "Y", "Gold soars")]
  expect outlets_at(noon + 5m, rush + others, daily_use_of("gold"))
    == ["N0 N1 N2 N3 N4 N5 N6 N7 N8 Y"]
}

test "the voices that a new story leaves out open their own, if they're a burst without it" {
  crash = List.filled_by(10, i => sent(noon, "N{i}", "Gold {i} crash"))
  rush = List.filled_by(9, i => sent(noon, "M{i}", "Gold m{i}"))
  expect outlets_at(noon, crash + rush, daily_use_of("gold"))
      .map(outlets => outlets.words().count())
    == [10, 9]
}

test "a story has at most 40 phrases" {
  shared = List.filled_by(30, i => "w{i}").join(" ")
  headlines = List.filled_by(3, i => sent(noon, "N{i}", "{shared} {i}"))
  [(story, _)] = stories_at(noon, headlines, Usual([])) else panic("not one story")
  expect story.phrases.size == 40
}

test "a story fades when its voices fall away, and can rise again" {
  again = List.filled_by(3, i => sent(noon + 90m, "N{i}", "Marina tower {i} collapses"))
  for (minutes, expected) in [(25, story.Status.breaking), (35, :fading), (90, :developing)] {
    now = noon + 1m * minutes
    [(found, _)] = stories_at(now, marina_fire() + again, Usual([])) else panic("not one story")
    expect found.status(now) == expected
  }
}

test "one outlet can't keep a story rising" {
  updates = List.filled_by(20, i => sent(noon + 5m * (i + 1), "B", "Marina tower latest {i}"))
  [(story, _)] =
    stories_at(noon + 100m, marina_fire() + updates, Usual([])) else panic("not one story")
  expect story.last_rise < noon + 1h and story.status(noon + 100m) is :fading
}

test "the timely end of a backlog belongs to an old story, and isn't breaking" {
  // The feeds were down for five hours, and the story broke as they failed.
  backlog = List.filled_by(60, i => {
    age = 5m * i
    sent(noon - age, "N{i}", "Marina tower {i}", delay: age)
  })

  [(story, _)] = stories_at(noon, backlog, Usual([])) else panic("not one story")
  expect story.began == noon - 295m and story.status(noon) is :developing
}

test "backlog can show who was first, but doesn't add to a story's pace" {
  backlog = List.filled_by(9, i => sent(noon - 15m, "N{i}", "Marina tower {i}", delay: 25m))
  [(story, outlets)] =
    stories_at(noon + 10m, marina_fire() + backlog, Usual([])) else panic("not one story")
  expect outlets.starts_with("N0 ") and story.began == noon - 15m
  expect story.pace == 3 and story.last_rise == noon + 4m
}

// ## Fading

type Minute = Int where 0 <= it < 30
type Arrival = on_time | slow | misdated

// More headlines about the fire, each from its own outlet, that many minutes after it began.
fn follow_ups(drawn: [(Minute, Arrival)]) -> List<Headline> {
  List.filled_by(drawn.size, i => {
    (minutes, arrival) = drawn[i]
    (ahead, delay) = match arrival {
      :on_time => (0s, 0s)
      :slow => (0s, 21m)
      :misdated => (4h, -4h)
    }

    sent(noon + 1m * minutes + ahead, "N{i}", "Marina tower {i}", delay: delay)
  })
}

type FollowUps = List<(Minute, Arrival)> where it.size <= 20

test "a story whose headlines are all from the last half hour is breaking" (drawn: FollowUps) {
  now = noon + 29m
  [(story, _)] =
    stories_at(now, marina_fire() + follow_ups(drawn), Usual([])) else panic("not one story")
  expect story.status(now) is :breaking and story.peak_pace == story.pace
}

test "late and early headlines change no story's pace or peak, however old they get" (
  drawn: FollowUps,
) {
  now = noon + each(20m, 45m, 90m)
  all = follow_ups(drawn)
  timely = all.filter(item => item.timing.delivery() is :timely)
  [(story, _)] = stories_at(now, marina_fire() + all, Usual([])) else panic("not one story")
  [(without, _)] = stories_at(now, marina_fire() + timely, Usual([])) else panic("not one story")
  expect story == without
}

type Regulars = Int where 3 <= it <= 8
type Interval = Int where 5 <= it <= 30

test "a story isn't fading while the same three or more outlets update it every half hour" (
  outlets: Regulars,
  minutes: Interval,
  elapsed: u8,
) {
  updates = List.filled_by(120 / minutes + 1, round => {
    List.filled_by(
      outlets,
      i => sent(noon + 1m * minutes * round, "N{i}", "Marina tower {round}x{i}"),
    )
  })

  now = noon + 1m * (Int(elapsed) % 120)
  [(story, _)] = stories_at(now, updates.join([]), Usual([])) else panic("not one story")
  expect story.pace == outlets and story.status(now) is :breaking | :developing
}

test "backlog from over half an hour ago moves a story's beginning, but not its peak" {
  backlog = List.filled_by(9, i => sent(noon - 40m, "N{i}", "Marina tower {i}", delay: 45m))
  [(story, _)] =
    stories_at(noon + 5m, marina_fire() + backlog, Usual([])) else panic("not one story")
  expect story.began == noon - 40m and story.peak_pace == 3
  expect story.status(noon + 5m) is :developing
}

// ## Bars

test "a merge heeds the older headlines of a story that was absorbed in the same review" {
  (has_barred, left): (Int, List<StoryId>) = each((3, [1, 2]), (9, [1]))
  var headlines =
    say(noon, 3, "Marina tower") + say(noon, 3, "Beach road", "M") + say(noon, 3, "Oil spill", "P")
  var stories = Stories { open: Map(), filed: List.filled(9, none), next_id: 1 }
  stories = gather_unsaved(timeline_of(headlines), Usual([]), stories, noon)
  expect stories.open[2].phrases.has("beach road") and stories.open[3].phrases.has("oil spill")

  // Story 1 fits both the others, and absorbs the newer one first.
  stories.open[2].bars.push(Bar { typed: "smoke", phrase: "smoke" })
  headlines.append(say(noon, 4, "Marina tower in beach road", "Q"))
  headlines.append(say(noon, 4, "Oil spill by Marina tower", "R"))
  stories.filed.grow_by(8, none)
  stories = gather_unsaved(timeline_of(headlines), Usual([]), stories, noon, has_barred)
  expect stories.open.keys().sorted() == left
}

// ## At the real server

test "eight outlets' burst is a story, though a rising one has its phrase" with scenarios {
  with_server(() => {
    move_clock_to(12)
    arrive_in_turn(lettered([
      "Japan earthquake shakes Tokyo",
      "Japan earthquake halts trains",
      "Japan earthquake cuts power",
      "Japan earthquake injures five",
      "Japan earthquake triggers tsunami warning",
      "Japan earthquake prompts tsunami warning",
      "Japan earthquake brings tsunami warning",
    ]))

    move_clock_to(12, 5)
    arrive_in_turn([
      "I | Tsunami warning for Oman",
      "J | Fujairah on tsunami warning",
      "K | Tsunami warning clears beaches",
      "L | UAE issues tsunami warning",
      "M | Sirens sound tsunami warning",
      "N | Tsunami warning shuts schools",
      "O | Ships told of tsunami warning",
      "P | Tsunami warning in Muscat",
    ])
    expect headings() == [
      "story 2 breaking began 12:05 pace 8 peak 8 headlines 8",
      "story 1 breaking began 12:00 pace 7 peak 7 headlines 7",
    ]
    expect outlets(2) == "I J K L M N O P"
  })
}

test "a headline that fits two stories equally goes to the newer" with scenarios {
  with_server(() => {
    move_clock_to(12)
    arrive_in_turn(items_saying(3, "Marina tower") + items_saying(3, "Beach road", "M"))
    move_clock_to(12, 1)
    arrive(["Z | Marina tower seen from Beach road"])
    expect headings() == [
      "story 2 breaking began 12:00 pace 4 peak 4 headlines 4",
      "story 1 breaking began 12:00 pace 3 peak 3 headlines 3",
    ]
  })
}
