// Drawn days at a busy desk. There are so few words and outlets that stories keep opening, sharing
// headlines and merging, amid copies, backlog and restarts.
import random
import ./folding { Folding }
import ./headline { Headline }
import ./listing { show_story }
import ./review { Cache, review }
import ./samples { noon, sample_folding, save, sent }
import ./state { State }

const topics: List<Text> = ["marina tower", "beach road", "oil spill", "gulf", "إخلاء المدرسة"]
const delays: List<Duration> = [0s, 0s, 0s, 0s, 0s, 0s, 15m, 20m, 21m, 2h, -2m, -3m, 24h, 48h]
const pauses: List<Duration> = [5s, 5s, 5s, 1m, 1m, 1m, 5m, 5m, 5m, 25m, 25m, 7h]

const credits: List<(Text, Text)> = [
  ("Gulf News: ", ""),
  ("South China Morning Post | ", ""),
  ("", " - Middle East Eye"),
  ("(البيان) ", " — Associated Press"),
]

// The headlines that arrive before a review, and whether the server restarts first.
data Round { now: Moment, headlines: List<Headline>, is_restart: Bool }

fn drawn_day(seed: u64) -> List<Round> {
  var rng = random.new(seed), rounds = List<Round>(), now = noon

  // The last two delays make a history, in which no topic is rare.
  delay_count = delays.size - 2 * rng.below(2)
  for number in 0..20 {
    var headlines = List<Headline>()
    is_linking = number % 8 >= 5
    now += pauses[rng.below(pauses.size)]
    for _ in 0..rng.below(16) {
      now += 1s
      var text = "{topics[rng.below(topics.size)]} {rng.below(30)}"
      if is_linking { text.add(" {topics[rng.below(2)]}") }

      delay = delays[rng.below(delay_count)]
      outlet = if rng.below(2) == 0 { "N{rng.below(6)}" } else { "n-{rng.below(6)}" }
      headlines.push(sent(now - delay, outlet, text, delay: delay))
    }

    rounds.push(Round { now, headlines, is_restart: rng.below(6) == 0 })
  }

  rounds
}

type Desk {
  folding: Folding = sample_folding(),
  state: State = State.new(),
  cache: Cache = Cache(),
}

// Each review has to pass the checks that the store makes.
fn Desk.play(edit self, round: Round) {
  for item in round.headlines {
    _ = @state.add_headline(item, @folding) catch e { panic("{e.name}") }
  }

  (update, cache) =
    review(@state, if round.is_restart { Cache() } else { @cache }, @folding, round.now)
  save(edit @state, update, round.now)
  @cache = cache
}

test "credits change no story, no filing and no copy mark, all day" (seed: u64) {
  var plain = Desk {}, credited = Desk {}, rng = random.new(seed)
  for round in drawn_day(seed) {
    headlines = round.headlines.map(item => {
      (before, after) = credits[rng.below(credits.size)]
      Headline { ..item, text: "{before}{item.text}{after}" }
    })

    plain.play(round)
    credited.play(Round { ..round, headlines })
    expect credited.state.stories.all().to_list() == plain.state.stories.all().to_list()
    expect credited.state.filings.all().to_list() == plain.state.filings.all().to_list()
  }
}

test "no story is lost, names a reprinter first, or is breaking once it's half an hour old" (
  seed: u64,
) {
  var desk = Desk {}
  for round in drawn_day(seed) {
    desk.play(round)
    for number in 1..desk.state.next_story_id {
      page = show_story(desk.state, number, 0, round.now)
      [_, id, status, _, began, ..] = page[0].words().list() else panic("there's no heading")
      filings = desk.state.filings.all().to_list().filter(((_, it)) => it.story == id.to_int())
      headline = desk.state.filed_headline(filings[0].0)
      expect page[4].ends_with(" {began} {headline.outlet} | {headline.text}")
      expect status != "breaking" or round.now - headline.timing.published < 30m

      first = page[4 + (filings.find_where(((_, it)) => not it.is_copy) else 0)]
      expect page[2] == "  first {first.words().list()[2..].join(" ")}"
    }
  }
}

type Flood = one_outlet | one_text | backlog

test "after any day, a flood from one outlet, of one text or of backlog raises no story" (
  seed: u64,
  flood: Flood,
) {
  var desk = Desk {}
  rounds = drawn_day(seed)
  for round in rounds { desk.play(round) }

  now = rounds[rounds.size - 1].now + 1h
  rises = desk.state.stories.all().map(row => row.value().last_rise)
  headlines = List.filled_by(30, i => {
    text = "{topics[i % topics.size]} flood {i}"
    match flood {
      :one_outlet => sent(now, if i % 2 == 0 { "WAM" } else { "وام" }, text)
      :one_text => sent(now, "M{i}", topics.join(" "))
      :backlog => sent(now - 21m, "M{i}", text, delay: 21m)
    }
  })

  desk.play(Round { now, headlines, is_restart: false })
  expect desk.state.stories.all().map(row => row.value().last_rise) == rises
}

test "the drawn days have stories that merge, and stories that begin with backlog" {
  var merges = 0, late_beginnings = 0
  for seed in 0..20 {
    var desk = Desk {}
    for round in drawn_day(u64(seed)) { desk.play(round) }

    for (id, story) in desk.state.stories.all().to_list() {
      merges += story.absorbed.size
      if show_story(desk.state, id, 0, noon)[4].contains(" late ") { late_beginnings += 1 }
    }
  }

  expect merges > 0 and late_beginnings > 0
}

// ## Days with long lulls

const lulls: List<Duration> = [5s, 10m, 30m, 1h, 2h - 1s, 2h, 3h]

// A round's headlines share one or two words. Yesterday's make "gold" an everyday word.
fn day_with_lulls(seed: u64) -> List<Round> {
  var rng = random.new(seed), now = noon
  var words: List<Text> = ["earthquake", "japan", "toll", "gold"]
  history = List.filled_by(24, i => sent(noon - 24h + 1h * i, "Y", "gold y{i}"))
  var rounds: List<Round> = [Round { now, headlines: history, is_restart: false }]
  for number in 0..10 {
    now += lulls[rng.below(lulls.size)]
    rng.shuffle(edit words)
    topic = words[..1 + rng.below(2)].join(" ")
    headlines = List.filled_by([1, 2, 4, 10][rng.below(4)], i => {
      delay = delays[rng.below(delays.size - 2)]
      sent(now - delay, "N{i}", "{topic} {number}x{i}", delay: delay)
    })

    rounds.push(Round { now, headlines, is_restart: rng.below(6) == 0 })
  }

  rounds
}

test "a headline from two hours or more after a story's last rise shares two words with it" (
  seed: u64,
) {
  var desk = Desk {}
  for round in day_with_lulls(seed) {
    desk.play(round)
    for (key, filing) in desk.state.filings.all().to_list() {
      story = desk.state.stories.get(filing.story) else panic("there's no story")
      headline = desk.state.filed_headline(key)
      story_words = story.phrases.keys().join(" ")
      shared = headline.text.words().filter(word => story_words.words().has(word))
      expect headline.timing.appeared() - story.last_rise < 2h or shared.size >= 2
    }
  }
}
