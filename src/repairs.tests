import server/scenarios { send_sigterm, start, wait }
import ./folding { Tables }
import ./headline { Headline }
import ./review { Cache, review }
import ./samples {
  add_and_review, copy_marks, fire_items, marina_fire, noon, sample_folding, save, sent,
}
import ./server { now, push_from, read_stories, send, with_server }

// ## A restart with more outlets listed

// Reviews the headlines under tables that list no outlets, so that their credits pass for news.
fn saved_with_no_outlets_listed(headlines: [Headline], now: Moment) -> State {
  folding = Folding(Tables {}) catch e { panic("{e}") }
  var state = State.new()
  for item in headlines {
    _ = state.add_headline(item, folding) catch e { panic("{e.name}") }
  }

  save(edit state, review(state, Cache(), folding, now).0, now)
  state
}

test "a saved story that was only a credit is removed" {
  unrelated = List.filled_by(3, i => sent(noon, "N{i}", "a{i} b{i} c{i} - Associated Press"))
  var state = saved_with_no_outlets_listed(unrelated, noon)
  expect state.stories.size() == 1

  add_and_review(edit state, [], noon + each(1m, 23h))
  expect state.stories.size() == 0 and state.filings.size() == 0
  expect state.headlines.size() == 3 and state.next_story_id == 2
}

test "a saved story loses the phrases of its credits, and keeps the rest" {
  credited = List.filled_by(3, i => sent(noon, "N{i}", "{i} Marina tower - Gulf News"))
  var state = saved_with_no_outlets_listed(credited, noon)
  expect state.stories.get(1)?.phrases.has("tower gulf") == true

  add_and_review(edit state, [], noon + 1m)
  expect state.stories.get(1)?.phrases.keys().sorted() == ["marina", "marina tower", "tower"]
  expect state.filings.size() == 3
}

test "a saved headline that was a copy only by its credit becomes an original" {
  credit = "Asharq Al Awsat English"
  headlines = [
    sent(noon - 10h, "A", "Gold climbs - {credit}"),
    sent(noon - 1m, "A", "Marina tower ablaze - {credit}"),
  ]
  var state = saved_with_no_outlets_listed(headlines + marina_fire(), noon + 5m)
  expect copy_marks(state) == [true, false, false, false]

  add_and_review(edit state, [], noon + each(6m, 20h))
  expect copy_marks(state) == [false, false, false, false]
}

test "a restart keeps the copy marks and phrases that come from headlines over the horizon" {
  var state = State.new()
  raid = List.filled_by(3, i => sent(noon, "N{i}", "Al Jazeera {i} police raid"))
  add_and_review(edit state, raid, noon)

  later = List.filled_by(3, i => sent(noon + 2h, "N{i}", "Police raid {i} - Al Jazeera"))
  add_and_review(edit state, later + [sent(noon + 2h, "E", raid[0].text)], noon + 2h)
  phrases = state.stories.get(1)?.phrases else panic("there's no story")
  expect phrases.has("al jazeera")

  add_and_review(edit state, [], noon + 25h)
  expect state.stories.get(1)?.phrases == phrases
  expect copy_marks(state) == [false, false, false, false, false, false, true]
}

test "new spellings don't remove a saved story" {
  var state = State.new()
  add_and_review(edit state, List.filled_by(5, i => sent(noon, "N{i}", "Gold {i}")), noon)
  renamed = Folding(Tables { spellings: Map.of_pairs([("bullion", ["gold"])]) })
  save(edit state, review(state, Cache(), renamed, noon + 2h).0, noon + 2h)
  expect state.stories.get(1)?.phrases.keys() == ["gold"]
}

test "a saved story isn't removed when new tables move its phrases past the 32nd key word" {
  var state = State.new()
  long = List.filled_by(3, i => sent(noon, "N{i}", "{"the ".repeat(32)}Oil spill {i}"))
  add_and_review(edit state, long, noon)
  story = state.stories.get(1) else panic("there's no story")

  no_common_words = Folding(Tables {})
  save(edit state, review(state, Cache(), no_common_words, noon + 2h).0, noon + 2h)
  expect state.stories.get(1)?.phrases == story.phrases
}

table Topic | text: Str {
  tower     | "Marina tower ablaze"
  crews     | "Crews reach Marina tower"
  smoke     | "Marina tower smoke"
  gold      | "Gold climbs"
  tennis    | "Tennis star wins final"
}

table Credit | before: Str          | after: Str {
  absent     | ""                   | ""
  long_first | "Middle East Eye | " | ""
  long_last  | ""                   | " - South China Morning Post"
  colon      | "Khaleej Times: "    | ""
  brackets   | ""                   | " (Gulf News)"
}

type Items = List<(Topic, Credit)> where it.size <= 20

test "after a restart, the saved phrases and copy marks come from the news alone" (drawn: Items) {
  // Generated lists are mostly short, so this starts with enough to make a story.
  start: List<(Topic, Credit)> = [(:tower, :brackets), (:crews, :brackets), (:smoke, :brackets)]
  items = start + drawn
  var headlines = List<Headline>()
  for i, (topic, credit) in items {
    headlines.push(sent(noon + 1s * i, "N{i}", "{credit.before}{topic.text}{credit.after}"))
  }

  var state = saved_with_no_outlets_listed(headlines, noon + 1m)
  add_and_review(edit state, [], noon + each(2m, 7h))

  news = Topic.all.map(topic => topic.text.lower_ascii()).join("\n")
  for story in state.stories.all().values() {
    expect not story.phrases.is_empty() and story.phrases.all((phrase, _) => news.contains(phrase))
  }

  expect state.filings.size() >= 3
  for ((_, number), filing) in state.filings.all().to_list() {
    at = number - 1
    expect filing.is_copy == items[..at].any(((topic, _)) => topic == items[at].0)
  }
}

test "corrections wait for a review that sees headlines, if the clock is days ahead at a restart" {
  unrelated = List.filled_by(3, i => sent(noon, "N{i}", "a{i} b{i} c{i} - Associated Press"))
  var state = saved_with_no_outlets_listed(unrelated, noon)
  (_, cache) = review(state, Cache(), sample_folding(), noon + 72h)
  save(edit state, review(state, cache, sample_folding(), noon + 1m).0, noon + 1m)
  expect state.stories.size() == 0
}

// This is a limit that the owner accepts.
test "a restart keeps a story that turns out to be one voice" {
  credits = ["Gulf News", "Khaleej Times", "Middle East Eye"]
  syndicated = List.filled_by(3, i => sent(noon, "N{i}", "{credits[i]}: Marina tower ablaze"))
  var state = saved_with_no_outlets_listed(syndicated, noon)
  add_and_review(edit state, [], noon + 1m)
  expect state.stories.size() == 1 and copy_marks(state) == [false, true, true]
}

test "a restart that lists a credit removes its story, and keeps the story about real news"
    with scenarios {
  with_server(() => {
    push_from(now() - 9m, List.filled_by(3, i => "N{i} | a{i} b{i} c{i} - Daily Copy"))
    push_from(now() - 6m, fire_items)
    expect read_stories().starts_with("OK 7\n")
    fire = send("editor", "STORY 2")
    expect fire.contains("phrases fire, tower, marina")

    send_sigterm()
    tables = samples.tables_json.replace(`"Gulf News": []`, `"Gulf News": [], "Daily Copy": []`)
    scenarios.write_file("tables.json", tables)
    start([])
    wait(6s)
    expect send("later", "STORY 1").starts_with("ERR missing")
    expect send("later", "STORY 2") == fire
  })
}

// ## A restart with stories from before escapes were read

// With a comma for its semicolon, an escape folds to the words that it used to.
fn saved_with_escapes_unread(texts: [Text]) -> State {
  folding = Folding(Tables {}) catch e { panic("{e}") }
  var state = State.new(), as_read = State.new()
  for i, text in texts {
    _ = state.add_headline(sent(noon, "N{i}", text), folding) catch e { panic("{e.name}") }
    _ = as_read.add_headline(sent(noon, "N{i}", text.replace(";", ",")), folding) catch e {
      panic("{e.name}")
    }
  }

  save(edit state, review(as_read, Cache(), folding, noon).0, noon)
  state
}

test "saved headlines that differ only by their escapes become copies" {
  texts = ["&#39;", "’", "&apos;"].map(mark => "Dubai{mark}s airport closed by fog")
  var state = saved_with_escapes_unread(texts[..])
  expect copy_marks(state) == [false, false, false]

  add_and_review(edit state, [], noon + 1m)
  expect copy_marks(state) == [false, true, true] and state.stories.get(1)?.pace == 1
}

test "a saved story isn't taken for a credit's because its phrases came from escapes" {
  var state = saved_with_escapes_unread(List.filled_by(3, i => "{i} Caf&#233;"))
  add_and_review(edit state, [sent(noon + 1m, "E", "Café shut")], noon + 1m)
  expect state.stories.get(1)?.phrases.keys().sorted() == ["233", "caf", "caf 233", "cafe"]
  expect state.filings.count_by(it => it.story, 1) == 4
}

test "a saved story loses the phrases of a credit that an escaped dash sets apart" {
  var state =
    saved_with_escapes_unread(List.filled_by(3, i => "Marina tower {i} &ndash; Gulf News"))
  expect state.stories.get(1)?.phrases.has("gulf news") == true

  add_and_review(edit state, [], noon + 1m)
  phrases = state.stories.get(1)?.phrases else panic("there's no story")
  expect phrases.has("marina tower")
    and not ["gulf", "news", "gulf news"].any(it => phrases.has(it))
}

// ## A restart with stories from when only one prefix came off

test "a saved story's phrases lose the prefixes that they still have, so its follow-ups join" {
  reports = List.filled_by(3, i => sent(noon, "N{i}", "العاب بالستي {i}"))
  var state = saved_with_no_outlets_listed(reports, noon)
  expect state.stories.get(1)?.phrases.has("العاب بالستي") == true

  add_and_review(edit state, [], noon + 1m)
  expect state.stories.get(1)?.phrases.keys().sorted() == ["ستي", "عاب", "عاب ستي"]

  add_and_review(edit state, [sent(noon + 90m, "E", "تأجيل الألعاب")], noon + 90m)
  expect state.filings.count_by(it => it.story, 1) == 4
}
