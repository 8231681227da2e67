import ./folding { Tables }
import ./headline { Headline }
import ./samples { add_and_review, copy_marks, marina_fire, noon, sample_folding, save, sent }

test "a review that finds nothing new changes nothing" {
  var state = State.new()
  add_and_review(edit state, marina_fire(), noon + 5m)
  expect state.stories.size() == 1 and state.filings.size() == 3
  expect not state.is_changed_by(review(state, Cache(), sample_folding(), noon + 6m).0)
}

test "a story that's over stays as it was, and its phrases can open a new one" {
  var state = State.new()
  add_and_review(edit state, marina_fire(), noon + 5m)
  first = state.stories.get(1)

  later = List.filled_by(3, i => sent(noon + 7h, "N{i}", "Marina tower {i}"))
  add_and_review(edit state, later, noon + 7h)
  expect state.stories.get(1) == first
  expect state.filings.all().values().map(filing => filing.story) == [1, 1, 1, 2, 2, 2]
}

test "a headline becomes a copy when backlog brings its original" {
  var state = State.new()
  add_and_review(edit state, marina_fire(), noon + 5m)
  original = sent(noon - 1h, "wire", "Fire breaks out in Marina tower", delay: 70m)
  add_and_review(edit state, [original], noon + 10m)
  expect state.filings.all().values().map(filing => filing.is_copy) == [false, true, false, false]
}

test "a copy is a story's earliest headline if its original is out of reach" {
  var state = State.new()
  smoke = "Smoke over Marina tower"
  earlier = [sent(noon - 4h, "wire", smoke), sent(noon - 5m, "A", smoke)]
  add_and_review(edit state, earlier + marina_fire(), noon + 5m)
  expect copy_marks(state) == [true, false, false, false]
}

test "one outlet's copies make no story, even once their originals are a day old" {
  var state = State.new()
  wire = List.filled_by(5, i => sent(noon - 24h + 10m, "wire", "Marina tower {i}"))
  reprints = List.filled_by(5, i => sent(noon, "N{i}", "Marina tower {i}"))
  add_and_review(edit state, wire + reprints, noon + 10m)
  expect state.stories.size() == 0

  add_and_review(edit state, [], noon + 11m)
  expect state.stories.size() == 0
}

type HoursBefore = Int where 1 <= it <= 26
type WireAges = List<HoursBefore> where it.size <= 12

test "a reprint is a voice just if its original is over a day before it, at every review" (
  ages: WireAges,
) {
  var headlines = List.filled_by(5, i => sent(noon, "M{i}", "Marina tower own{i}"))
  for i, hours in ages {
    headlines.push(sent(noon - 1h * hours, "wire", "Marina tower {i}"))
    headlines.push(sent(noon, "N{i}", "Marina tower {i}"))
  }

  var state = State.new()
  for since_noon in [1m, 2h, 5h, 23h] {
    add_and_review(edit state, headlines, noon + since_noon)
    marks = state.filings.all().from(noon).values().map(filing => filing.is_copy)
    expect marks == List.filled(5, false) + ages.map(hours => hours <= 24)
    expect state.stories.get(1)?.peak_pace == 5 + ages.count(hours => hours > 24)
  }
}

test "a story is followed back for a day at most" {
  var state = State.new()

  // None of these is at this time yesterday, so the phrase stays rare.
  earlier = List.filled_by(12, i => sent(noon - 170m * (i + 1), "A", "Marina tower {i}"))
  latest = List.filled_by(5, i => sent(noon, "N{i}", "Marina tower own{i}"))
  add_and_review(edit state, earlier + latest, noon)
  expect state.stories.get(1)?.began == noon - 22h - 40m
}

test "an update from an out-of-date State is dropped" {
  var state = State.new()
  for item in marina_fire() { _ = state.add_headline(item, sample_folding()) }

  (stale, _) = review(state, Cache(), sample_folding(), noon + 5m)
  add_and_review(edit state, [], noon + 6m)
  state.apply(stale)
  expect state.stories.get(1)?.noticed == noon + 6m
}

type Few = Int where 0 <= it < 5

table Delay | span: Duration {
  prompt    | 0s
  hours     | 2h
  yesterday | 24h
}

type Step = push(outlet: Few, topic: Few, delay: Delay) | pause | sleep
type Steps = List<Step> where it.size <= 40

test "the cache never changes what a review finds, and a story begins with its first headline" (
  steps: Steps,
) {
  folding = sample_folding()
  var state = State.new(), cache = Cache(), now = noon + 5m
  add_and_review(edit state, marina_fire(), now)
  for i, step in steps {
    match step {
      :push(outlet, topic, delay) => {
        text = "{["Marina tower", "Fire", "Gold"][topic % 3]} {i}"
        _ = state.add_headline(
          sent(now - delay.span, "N{outlet}", text, delay: delay.span),
          folding,
        )
      }
      :pause => now += 7m
      :sleep => now += 8h
    }

    (update, next_cache) = review(state, cache, folding, now)
    expect update == review(state, Cache(), folding, now).0
    cache = next_cache
    save(edit state, update, now)
    for (id, story) in state.stories.all().to_list() {
      expect state.filings.all_with_key(it => it.story, id).keys()[0].0 == story.began
    }
  }
}

test "two stories that turn out to be one are merged, and either number finds it" {
  var state = State.new()
  road = List.filled_by(3, i => sent(noon - 5m, "N{i}", "Beach road {i} sealed"))
  add_and_review(edit state, marina_fire() + road, noon + 5m)
  expect state.stories.size() == 2

  both = List.filled_by(3, i => sent(noon + 6m, "M{i}", "Marina tower {i} shuts beach road"))
  add_and_review(edit state, both[..2], noon + 6m)
  expect state.stories.size() == 2

  add_and_review(edit state, both[2..], noon + 7m)
  [(1, story)] = state.stories.all().to_list() else panic("they weren't merged")
  expect story.began == noon - 5m and story.pace == 9
  expect state.filings.count_by(it => it.story, 1) == 9
  expect state.find_story(2) == (1, story) and state.next_story_id == 3
}

// ## A restart with more outlets listed

// Reviews the headlines under tables that list no outlets, so that their credits pass for news.
fn saved_with_no_outlets_listed(headlines: [Headline], now: Moment) -> State {
  folding = Folding(Tables {}) catch e { panic("{e}") }
  var state = State.new()
  for item in headlines {
    _ = state.add_headline(item, folding) catch e { panic("{e.name}") }
  }

  save(edit state, review(state, Cache(), folding, now).0, now)
  state
}

test "a saved story that was only a credit is removed" {
  unrelated = List.filled_by(3, i => sent(noon, "N{i}", "a{i} b{i} c{i} - Associated Press"))
  var state = saved_with_no_outlets_listed(unrelated, noon)
  expect state.stories.size() == 1

  add_and_review(edit state, [], noon + each(1m, 23h))
  expect state.stories.size() == 0 and state.filings.size() == 0
  expect state.headlines.size() == 3 and state.next_story_id == 2
}

test "a saved story loses the phrases of its credits, and keeps the rest" {
  credited = List.filled_by(3, i => sent(noon, "N{i}", "{i} Marina tower - Gulf News"))
  var state = saved_with_no_outlets_listed(credited, noon)
  expect state.stories.get(1)?.phrases.has("tower gulf") == true

  add_and_review(edit state, [], noon + 1m)
  expect state.stories.get(1)?.phrases.keys().sorted() == ["marina", "marina tower", "tower"]
  expect state.filings.size() == 3
}

test "a saved headline that was a copy only by its credit becomes an original" {
  credit = "Asharq Al Awsat English"
  headlines = [
    sent(noon - 10h, "A", "Gold climbs - {credit}"),
    sent(noon - 1m, "A", "Marina tower ablaze - {credit}"),
  ]
  var state = saved_with_no_outlets_listed(headlines + marina_fire(), noon + 5m)
  expect copy_marks(state) == [true, false, false, false]

  add_and_review(edit state, [], noon + each(6m, 20h))
  expect copy_marks(state) == [false, false, false, false]
}

test "a restart keeps the copy marks and phrases that come from headlines over the horizon" {
  var state = State.new()
  raid = List.filled_by(3, i => sent(noon, "N{i}", "Al Jazeera {i} police raid"))
  add_and_review(edit state, raid, noon)

  later = List.filled_by(3, i => sent(noon + 2h, "N{i}", "Police raid {i} - Al Jazeera"))
  add_and_review(edit state, later + [sent(noon + 2h, "E", raid[0].text)], noon + 2h)
  phrases = state.stories.get(1)?.phrases else panic("there's no story")
  expect phrases.has("al jazeera")

  add_and_review(edit state, [], noon + 25h)
  expect state.stories.get(1)?.phrases == phrases
  expect copy_marks(state) == [false, false, false, false, false, false, true]
}

test "new spellings don't remove a saved story" {
  var state = State.new()
  add_and_review(edit state, List.filled_by(5, i => sent(noon, "N{i}", "Gold {i}")), noon)
  renamed = Folding(Tables { spellings: Map.of_pairs([("bullion", ["gold"])]) })
  save(edit state, review(state, Cache(), renamed, noon + 2h).0, noon + 2h)
  expect state.stories.get(1)?.phrases.keys() == ["gold"]
}

test "a saved story isn't removed when new tables move its phrases past the 32nd key word" {
  var state = State.new()
  long = List.filled_by(3, i => sent(noon, "N{i}", "{"the ".repeat(32)}Oil spill {i}"))
  add_and_review(edit state, long, noon)
  story = state.stories.get(1) else panic("there's no story")

  no_common_words = Folding(Tables {})
  save(edit state, review(state, Cache(), no_common_words, noon + 2h).0, noon + 2h)
  expect state.stories.get(1)?.phrases == story.phrases
}

table Topic | text: Str {
  tower     | "Marina tower ablaze"
  crews     | "Crews reach Marina tower"
  smoke     | "Marina tower smoke"
  gold      | "Gold climbs"
  tennis    | "Tennis star wins final"
}

table Credit | before: Str          | after: Str {
  absent     | ""                   | ""
  long_first | "Middle East Eye | " | ""
  long_last  | ""                   | " - South China Morning Post"
  colon      | "Khaleej Times: "    | ""
  brackets   | ""                   | " (Gulf News)"
}

type Items = List<(Topic, Credit)> where it.size <= 20

test "after a restart, the saved phrases and copy marks come from the news alone" (drawn: Items) {
  // Generated lists are mostly short, so this starts with enough to make a story.
  start: List<(Topic, Credit)> = [(:tower, :brackets), (:crews, :brackets), (:smoke, :brackets)]
  items = start + drawn
  var headlines = List<Headline>()
  for i, (topic, credit) in items {
    headlines.push(sent(noon + 1s * i, "N{i}", "{credit.before}{topic.text}{credit.after}"))
  }

  var state = saved_with_no_outlets_listed(headlines, noon + 1m)
  add_and_review(edit state, [], noon + each(2m, 7h))

  news = Topic.all.map(topic => topic.text.lower_ascii()).join("\n")
  for story in state.stories.all().values() {
    expect not story.phrases.is_empty() and story.phrases.all((phrase, _) => news.contains(phrase))
  }

  expect state.filings.size() >= 3
  for ((_, number), filing) in state.filings.all().to_list() {
    at = number - 1
    expect filing.is_copy == items[..at].any(((topic, _)) => topic == items[at].0)
  }
}

// ## A restart with stories from before escapes were read

// With a comma for its semicolon, an escape folds to the words that it used to.
fn saved_with_escapes_unread(texts: [Text]) -> State {
  folding = Folding(Tables {}) catch e { panic("{e}") }
  var state = State.new(), as_read = State.new()
  for i, text in texts {
    _ = state.add_headline(sent(noon, "N{i}", text), folding) catch e { panic("{e.name}") }
    _ = as_read.add_headline(sent(noon, "N{i}", text.replace(";", ",")), folding) catch e {
      panic("{e.name}")
    }
  }

  save(edit state, review(as_read, Cache(), folding, noon).0, noon)
  state
}

test "saved headlines that differ only by their escapes become copies" {
  texts = ["&#39;", "’", "&apos;"].map(mark => "Dubai{mark}s airport closed by fog")
  var state = saved_with_escapes_unread(texts[..])
  expect copy_marks(state) == [false, false, false]

  add_and_review(edit state, [], noon + 1m)
  expect copy_marks(state) == [false, true, true] and state.stories.get(1)?.pace == 1
}

test "a saved story isn't taken for a credit's because its phrases came from escapes" {
  var state = saved_with_escapes_unread(List.filled_by(3, i => "{i} Caf&#233;"))
  add_and_review(edit state, [sent(noon + 1m, "E", "Café shut")], noon + 1m)
  expect state.stories.get(1)?.phrases.keys().sorted() == ["233", "caf", "caf 233", "cafe"]
  expect state.filings.count_by(it => it.story, 1) == 4
}

test "a saved story loses the phrases of a credit that an escaped dash sets apart" {
  var state =
    saved_with_escapes_unread(List.filled_by(3, i => "Marina tower {i} &ndash; Gulf News"))
  expect state.stories.get(1)?.phrases.has("gulf news") == true

  add_and_review(edit state, [], noon + 1m)
  phrases = state.stories.get(1)?.phrases else panic("there's no story")
  expect phrases.has("marina tower")
    and not ["gulf", "news", "gulf news"].any(it => phrases.has(it))
}

// ## A restart with stories from when only one prefix came off

test "a saved story's phrases lose the prefixes that they still have, so its follow-ups join" {
  reports = List.filled_by(3, i => sent(noon, "N{i}", "العاب بالستي {i}"))
  var state = saved_with_no_outlets_listed(reports, noon)
  expect state.stories.get(1)?.phrases.has("العاب بالستي") == true

  add_and_review(edit state, [], noon + 1m)
  expect state.stories.get(1)?.phrases.keys().sorted() == ["ستي", "عاب", "عاب ستي"]

  add_and_review(edit state, [sent(noon + 90m, "E", "تأجيل الألعاب")], noon + 90m)
  expect state.filings.count_by(it => it.story, 1) == 4
}

// ## Limits that the owner accepts

test "a restart keeps a story that turns out to be one voice" {
  credits = ["Gulf News", "Khaleej Times", "Middle East Eye"]
  syndicated = List.filled_by(3, i => sent(noon, "N{i}", "{credits[i]}: Marina tower ablaze"))
  var state = saved_with_no_outlets_listed(syndicated, noon)
  add_and_review(edit state, [], noon + 1m)
  expect state.stories.size() == 1 and copy_marks(state) == [false, true, true]
}
