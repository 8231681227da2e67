// Drawn days at a busy desk. There are so few words and outlets that stories keep opening, sharing
// headlines and merging, amid copies, backlog and restarts.
import random
import ./edits { Edit, Outcome }
import ./folding { Folding }
import ./gathering { Stories }
import ./headline { Headline }
import ./listing { show_story }
import ./rejection { Rejection }
import ./report { Report }
import ./review { Cache, review }
import ./samples { escaped, gather_unsaved, noon, sample_folding, save, sent, timeline_of }
import ./state { HeadlineKey, State }
import ./story { StoryId }
import ./voices { Timeline }

const topics: List<Text> = ["marina tower", "beach road", "oil spill", "gulf", "إخلاء المدرسة"]
const delays: List<Duration> = [0s, 0s, 0s, 0s, 0s, 0s, 15m, 20m, 21m, 2h, -2m, -3m, 24h, 48h]
const pauses: List<Duration> = [5s, 5s, 5s, 1m, 1m, 1m, 5m, 5m, 5m, 25m, 25m, 7h]

const credits: List<(Text, Text)> = [
  ("Gulf News: ", ""),
  ("South China Morning Post | ", ""),
  ("", " - Middle East Eye"),
  ("(البيان) ", " — Associated Press"),
]

// The headlines that arrive before a review, and whether the server restarts first.
data Round { now: Moment, headlines: List<Headline>, is_restart: Bool }

fn drawn_day(seed: u64) -> List<Round> {
  var rng = random.new(seed), rounds = List<Round>(), now = noon

  // The last two delays make a history, in which no topic is rare.
  delay_count = delays.size - 2 * rng.below(2)
  for number in 0..20 {
    var headlines = List<Headline>()
    is_linking = number % 8 >= 5
    now += pauses[rng.below(pauses.size)]
    for _ in 0..rng.below(16) {
      now += 1s
      var text = "{topics[rng.below(topics.size)]} {rng.below(30)}"
      if is_linking { text.add(" {topics[rng.below(2)]}") }

      delay = delays[rng.below(delay_count)]
      outlet = if rng.below(2) == 0 { "N{rng.below(6)}" } else { "n-{rng.below(6)}" }
      headlines.push(sent(now - delay, outlet, text, delay: delay))
    }

    rounds.push(Round { now, headlines, is_restart: rng.below(6) == 0 })
  }

  rounds
}

type Desk {
  folding: Folding = sample_folding(),
  state: State = State.new(),
  cache: Cache = Cache(),
}

// Each review has to pass the checks that the store makes.
fn Desk.play(edit self, round: Round) {
  for item in round.headlines {
    _ = @state.add_headline(item, @folding) catch e { panic("{e.name}") }
  }

  (update, cache) =
    review(@state, if round.is_restart { Cache() } else { @cache }, @folding, round.now)
  save(edit @state, update, round.now)
  @cache = cache
}

test "credits change no story, no filing and no copy mark, all day" (seed: u64) {
  var plain = Desk {}, credited = Desk {}, rng = random.new(seed)
  for round in drawn_day(seed) {
    headlines = round.headlines.map(item => {
      (before, after) = credits[rng.below(credits.size)]
      Headline { ..item, text: "{before}{item.text}{after}" }
    })

    plain.play(round)
    credited.play(Round { ..round, headlines })
    expect credited.state.stories.all().to_list() == plain.state.stories.all().to_list()
    expect credited.state.filings.all().to_list() == plain.state.filings.all().to_list()
  }
}

test "escapes change no story, no filing and no copy mark, all day" (seed: u64) {
  var plain = Desk {}, disguised = Desk {}, rng = random.new(seed)
  for round in drawn_day(seed) {
    headlines = round.headlines.map(item => {
      text = escaped("{item.text} – Gulf News", 4, edit rng)
      Headline { ..item, outlet: escaped(item.outlet, 2, edit rng), text }
    })

    plain.play(round)
    disguised.play(Round { ..round, headlines })
    expect disguised.state.stories.all().to_list() == plain.state.stories.all().to_list()
    expect disguised.state.filings.all().to_list() == plain.state.filings.all().to_list()
  }
}

test "no story is lost, names a reprinter first, or is breaking once it's half an hour old" (
  seed: u64,
) {
  var desk = Desk {}
  for round in drawn_day(seed) {
    desk.play(round)
    for number in 1..desk.state.next_story_id {
      page = show_story(desk.state, number, 0, round.now)
      [_, id, status, _, began, ..] = page[0].words().list() else panic("there's no heading")
      filings = desk.state.filings.all().to_list().filter(((_, it)) => it.story == id.to_int())
      headline = desk.state.filed_headline(filings[0].0)
      expect page[4].ends_with(" {began} {headline.outlet} | {headline.text}")
      expect status != "breaking" or round.now - headline.timing.published < 30m

      first = page[4 + (filings.find_where(((_, it)) => not it.is_copy) else 0)]
      expect page[2] == "  first {first.words().list()[2..].join(" ")}"
    }
  }
}

type Flood = one_outlet | one_text | backlog

test "after any day, a flood from one outlet, of one text or of backlog raises no story" (
  seed: u64,
  flood: Flood,
) {
  var desk = Desk {}
  rounds = drawn_day(seed)
  for round in rounds { desk.play(round) }

  now = rounds[rounds.size - 1].now + 1h
  rises = desk.state.stories.all().map(row => row.value().last_rise)
  headlines = List.filled_by(30, i => {
    text = "{topics[i % topics.size]} flood {i}"
    match flood {
      :one_outlet => sent(now, if i % 2 == 0 { "WAM" } else { "وام" }, text)
      :one_text => sent(now, "M{i}", topics.join(" "))
      :backlog => sent(now - 21m, "M{i}", text, delay: 21m)
    }
  })

  desk.play(Round { now, headlines, is_restart: false })
  expect desk.state.stories.all().map(row => row.value().last_rise) == rises
}

test "the drawn days have stories that merge, and stories that begin with backlog" {
  var merges = 0, late_beginnings = 0
  for seed in 0..20 {
    var desk = Desk {}
    for round in drawn_day(u64(seed)) { desk.play(round) }

    for (id, story) in desk.state.stories.all().to_list() {
      merges += story.absorbed.size
      if show_story(desk.state, id, 0, noon)[4].contains(" late ") { late_beginnings += 1 }
    }
  }

  expect merges > 0 and late_beginnings > 0
}

// ## Days with long lulls

const lulls: List<Duration> = [5s, 10m, 30m, 1h, 2h - 1s, 2h, 3h]

// A round's headlines share one or two words. Yesterday's make "gold" an everyday word.
fn day_with_lulls(seed: u64) -> List<Round> {
  var rng = random.new(seed), now = noon
  var words: List<Text> = ["earthquake", "japan", "toll", "gold"]
  history = List.filled_by(24, i => sent(noon - 24h + 1h * i, "Y", "gold y{i}"))
  var rounds: List<Round> = [Round { now, headlines: history, is_restart: false }]
  for number in 0..10 {
    now += lulls[rng.below(lulls.size)]
    rng.shuffle(edit words)
    topic = words[..1 + rng.below(2)].join(" ")
    headlines = List.filled_by([1, 2, 4, 10][rng.below(4)], i => {
      delay = delays[rng.below(delays.size - 2)]
      sent(now - delay, "N{i}", "{topic} {number}x{i}", delay: delay)
    })

    rounds.push(Round { now, headlines, is_restart: rng.below(6) == 0 })
  }

  rounds
}

test "a headline from two hours or more after a story's last rise shares two words with it" (
  seed: u64,
) {
  var desk = Desk {}
  for round in day_with_lulls(seed) {
    desk.play(round)
    for (key, filing) in desk.state.filings.all().to_list() {
      story = desk.state.stories.get(filing.story) else panic("there's no story")
      headline = desk.state.filed_headline(key)
      story_words = story.phrases.keys().join(" ")
      shared = headline.text.words().filter(word => story_words.words().has(word))
      expect headline.timing.appeared() - story.last_rise < 2h or shared.size >= 2
    }
  }
}

// ## Days when events share their words

// A round's headlines have one topic, and some have a second. Yesterday's make "gold" an everyday
// word.
fn day_of_shared_words(seed: u64) -> List<Round> {
  var rng = random.new(seed), now = noon
  var subjects: List<Text> = ["japan earthquake", "tsunami warning", "toll", "gold", "gold price"]
  history = List.filled_by(6, i => sent(noon - 24h + 90m * i, "Y", "gold price y{i}"))
  var rounds: List<Round> = [Round { now, headlines: history, is_restart: false }]
  for number in 0..6 {
    now += lulls[rng.below(4)]
    rng.shuffle(edit subjects)
    (count, with_both) = ([3, 5, 8, 20][rng.below(4)], [0, 2, 3, 11][rng.below(4)])
    headlines = List.filled_by(count, i => {
      sent(
        now,
        "N{number}x{i}",
        "{subjects[0]} {number}x{i} {if i < with_both { subjects[1] } else { "" }}",
      )
    })

    rounds.push(Round { now, headlines, is_restart: false })
  }

  rounds
}

test "what a review leaves in no story wouldn't open one at a desk that had no others" (seed: u64) {
  for day in [drawn_day(seed), day_of_shared_words(seed)] {
    var desk = Desk {}
    for round in day {
      desk.play(round)

      // Copies are left out too, since they'd be voices without their originals.
      keys = desk.state.headlines.all().from(round.now - 24h).keys()
      timeline = timeline_of(desk.state.headlines.all().values())
      first = timeline.reports.size - keys.size
      var left = List<Report>()
      for i, key in keys {
        if not desk.state.filings.has(key) and not timeline.is_copy[first + i] {
          left.push(timeline.reports[first + i])
        }
      }

      no_stories = Stories { open: Map(), filed: List.filled(left.size, none), next_id: 1 }
      alone = gather_unsaved(Timeline(left), desk.cache.usual(), no_stories, round.now)
      expect alone.open.values().map(story => story.phrases.keys()) == []
    }
  }
}

// ## Days when a wire's originals come late

const wire_waits: List<Duration> = [5s, 1m, 20m, 40m, 3h, 7h, 23h]

// One story, which may run for days. Some rounds bring the originals of its earlier headlines.
fn day_with_late_wire(seed: u64) -> List<Round> {
  var rng = random.new(seed), rounds = List<Round>(), carried = List<Headline>(), now = noon
  for number in 0..14 {
    var headlines = List<Headline>()
    if number == 0 or rng.below(3) > 0 {
      now += [1m, 11m, 25m, 330m, 330m][rng.below(5)]
      for i in 0..3 + rng.below(7) {
        delay = 1m * rng.below(23)
        headlines.push(sent(now - delay, "N{i}", "marina tower {number}x{i}", delay: delay))
      }

      carried.extend(headlines)
    } else {
      now += wire_waits[rng.below(if number < 10 { 4 } else { wire_waits.size })]
      odds = 1 + rng.below(3)
      for item in carried {
        time = item.timing.published - 21m
        if rng.below(odds) == 0 {
          headlines.push(sent(time, "Wire", item.text, delay: now - time))
        }
      }
    }

    rounds.push(Round { now, headlines, is_restart: rng.below(6) == 0 })
  }

  rounds
}

// The timely headlines that aren't marked as copies.
fn voices_among(state: State, keys: [HeadlineKey]) -> List<Headline> {
  keys
    .filter(key => state.filings.get(key)?.is_copy == false)
    .map(key => state.filed_headline(key))
    .filter(item => -2m <= item.timing.received - item.timing.published <= 20m)
}

// The drawn outlets differ in their last character.
fn busiest_half_hour(voices: [Headline]) -> Size {
  counts = voices.map(last => {
    span = voices.filter(item => 0s <= last.timing.appeared() - item.timing.appeared() < 30m)
    Set.of(span.map(item => item.outlet.bytes[item.outlet.size - 1])).size
  })

  counts.max() else 0
}

test "a peak is the most timely voices in any half hour, but copies don't take it below three" (
  seed: u64,
) {
  for day in [drawn_day(seed), day_with_late_wire(seed)] {
    var desk = Desk {}
    for round in day {
      before = desk.state.stories.all().to_list()
      desk.play(round)
      for (id, story) in desk.state.stories.all().to_list() {
        earlier = before.filter(((number, _)) => leads_to(desk.state, number) == id)
        least = min(earlier.map(((_, was)) => was.peak_pace).max() else 0, 3)
        voices = voices_among(desk.state, keys_of(desk.state, id))
        expect story.peak_pace == max(busiest_half_hour(voices), least)
      }
    }
  }
}

// ## Days with editors

const split_phrases: List<Text> = [
  "marina", "beach road", "spill", "gulf", "إخلاء", "7", "tower beach",
]

// Most are about the latest stories, since the others are likely to be over.
fn drawn_edit(edit rng: random.Rng, state: State) -> Edit {
  [one, other] = List.filled_by(2, _ => max(state.next_story_id - 1 - rng.below(4), 1))
    else panic("there are two")
  match rng.below(8) {
    0 | 1 => :join(one, other)
    2 | 3 => :dismiss(one)
    4 => :restore(one)
    else => :split(one, split_phrases[rng.below(split_phrases.size)])
  }
}

// What editors have been promised, worked out from their replies alone.
type Promises {
  bars: List<(StoryId, Text)> = [],
  joins: List<(StoryId, StoryId)> = [],
  dismissed: Map<StoryId, (Size, Size)> = Map(),  // with its peak and its merges at that time
}

fn leads_to(state: State, number: StoryId) -> StoryId {
  state.find_story(number)?.0 else panic("a story was lost")
}

fn keys_of(state: State, number: StoryId) -> List<HeadlineKey> {
  state.filings.all_with_key(it => it.story, leads_to(state, number)).keys()
}

// The drawn headlines need no folding.
fn keys_with(state: State, number: StoryId, phrase: Str) -> List<HeadlineKey> {
  keys_of(state, number).filter(key => " {state.filed_headline(key).text} ".contains(" {phrase} "))
}

fn can_stand_alone(state: State, keys: [HeadlineKey]) -> Bool {
  voices = voices_among(state, keys)
  voices.any(last => {
    hour = voices.filter(item => 0s <= last.timing.appeared() - item.timing.appeared() < 1h)
    Set.of(hour.map(item => item.outlet.bytes[item.outlet.size - 1])).size >= 3
  })
}

fn expect_right_split(
  before: State,
  after: State,
  number: StoryId,
  phrase: Str,
  reply: Outcome?,
  refusal: Rejection?,
) {
  taken = keys_with(before, number, phrase)
  rest = keys_of(before, number).filter(key => not taken.has(key))
  if taken.is_empty() {
    expect refusal == :nothing
  } else if not can_stand_alone(before, rest) {
    expect refusal == :thin
  } else if can_stand_alone(before, taken) {
    expect reply == :story(before.next_story_id)
    expect keys_of(after, number) == rest and keys_of(after, before.next_story_id) == taken
  } else {
    expect reply == :removed(taken.size)
    expect keys_of(after, number) == rest and taken.all(key => not after.filings.has(key))
  }
}

fn Promises.record(edit self, request: Edit, before: State, after: State) {
  match request {
    :join(one, other) => {
      @joins.push((one, other))
      @bars.retain(((number, phrase)) => keys_with(after, number, phrase).is_empty())
    }
    :split(number, phrase) => {
      @bars.push((number, phrase))
      _ = @dismissed.swap_remove(leads_to(before, number))
    }
    :dismiss(number) => {
      (id, story) = before.find_story(number) else panic("there's no story")
      _ = @dismissed.get_or_insert(id, (story.peak_pace, story.absorbed.size))
    }
    :restore(number) => _ = @dismissed.swap_remove(leads_to(before, number))
  }
}

fn Promises.expect_kept(edit self, state: State) {
  @dismissed.retain((id, (peak, merges)) => {
    state.stories.get(id) is some(story) and story.absorbed.size == merges and story.pace < 2 * peak
  })

  for (id, story) in state.stories.all().to_list() {
    expect story.is_dismissed() == @dismissed.has(id)
    expect story.bars.size == @bars.count(((number, _)) => leads_to(state, number) == id)
  }

  for (number, phrase) in @bars { expect keys_with(state, number, phrase).is_empty() }

  for (one, other) in @joins { expect leads_to(state, one) == leads_to(state, other) }
}

// Returns how often each kind of reply was given.
fn play_with_editors(seed: u64) -> Map<Text, Int> {
  var desk = Desk {}
  var promises = Promises {}
  var rng = random.new(seed +% 1)
  var replies = Map<Text, Int>()
  for round in drawn_day(seed) {
    desk.play(round)
    promises.expect_kept(desk.state)
    for _ in 0..rng.below(4) {
      request = drawn_edit(edit rng, desk.state)
      before = copy desk.state
      var refusal: Rejection? = none
      planned = some(
        edits.plan(before, request, "desk", desk.folding, desk.cache.usual(), round.now)
      ) catch e {
        refusal = e
        none
      }

      if planned is some((update, _)) {
        save(edit desk.state, update, round.now)
        promises.record(request, before, desk.state)
      }

      if request is :split(number, phrase) and refusal is not some(:missing | :over) {
        expect_right_split(before, desk.state, number, phrase, planned?.1, refusal)
        replies.increment(
          refusal?.name else if planned?.1 is some(:story(_)) { "story" } else { "removed" }
        )
      }

      for (key, filing) in desk.state.filings.all().to_list() {
        expect before.filings.get(key)?.is_copy == filing.is_copy
      }

      promises.expect_kept(desk.state)
      desk.play(Round { now: round.now, headlines: [], is_restart: false })
      promises.expect_kept(desk.state)
    }
  }

  replies
}

test "a split takes just the right headlines, and no review undoes an edit, all day" (seed: u64) {
  set_time_limit(120s)
  _ = play_with_editors(seed)
}

test "the drawn splits get every kind of reply" {
  kinds = List.filled_by(10, seed => play_with_editors(u64(seed)).keys()).join([])
  expect Set.of(kinds).keys().sorted() == ["nothing", "removed", "story", "thin"]
}
