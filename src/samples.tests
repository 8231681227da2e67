// Sample data for the other tests.
import json
import random
import server/saved_state
import ./folding { Folding, Tables }
import ./headline { Headline, Timing }
import ./report { Report }
import ./review { Cache, review }
import ./state { State, Update }
import ./voices { Timeline }

pub const tables_json: [u8] = embed "../tables.json"

// Folds by the tables that come with the program.
pub fn sample_folding() -> Folding {
  tables = json.decode<Tables>(tables_json) catch e { panic("tables.json is malformed: {e}") }
  Folding(tables) catch e { panic("{e}") }
}

// Noon in Dubai on 2027-03-01.
pub const noon = Moment.from_seconds(1_803_888_000)

// That time of day in Dubai, on the same day.
pub fn at(hour: Int, minute: Int = 0) -> Moment { noon + 1h * (hour - 12) + 1m * minute }

// A headline that was published at `time`, and took `delay` to arrive.
pub fn sent(time: Moment, outlet: Str, text: Str, delay: Duration = 0s) -> Headline {
  Headline { outlet, text, timing: Timing { published: time, received: time + delay } }
}

// Gives the texts to outlets A, B, C and so on, as "OUTLET | HEADLINE" items.
pub fn lettered(texts: [Text]) -> List<Text> {
  List.filled_by(texts.size, i => "{"ABCDEFG"[i..i + 1]} | {texts[i]}")
}

// Writes about one character in `odds` as an escape, in decimal or hexadecimal.
pub fn escaped(text: Str, odds: Size, edit rng: random.Rng) -> Text {
  var written = ""
  for char in text.chars {
    code = Int(char)
    ways: List<Text> = ["&#{code};", "&#x{code.hex(1)};", "&#X{code.hex(4).upper_ascii()};"]
    written.add(if rng.below(odds) == 0 { ways[rng.below(ways.size)] } else { "{char}" })
  }

  written
}

pub fn timeline_of(headlines: [Headline]) -> Timeline {
  folding = sample_folding()
  in_order = headlines.sorted_by(item => item.timing.appeared())
  Timeline(in_order.map(item => Report(item, folding)))
}

// Outlets B, C and D report a fire, starting at noon.
pub fn marina_fire() -> List<Headline> {
  [
    sent(noon, "B", "Fire breaks out in Marina tower"),
    sent(noon + 2m, "C", "Marina tower evacuated as fire spreads"),
    sent(noon + 4m, "D", "Crews battle Marina tower fire"),
  ]
}

// Adds the headlines, and then reviews the State as a server that has just started would.
pub fn add_and_review(edit state: State, headlines: [Headline], now: Moment) {
  folding = sample_folding()
  for item in headlines {
    _ = state.add_headline(item, folding) catch e { panic("{e.name}") }
  }

  save(edit state, review(state, Cache(), folding, now).0, now)
}

// Applies a review's Update, which has to pass the checks that the store makes.
pub fn save(edit state: State, update: Update, now: Moment) {
  before = copy state
  state.apply(update)
  if broken_rule(before, state, now) is some(rule) { panic("the store refused it: {rule}") }
}

// `after` has to be an edited copy of `before`.
pub fn broken_rule(before: State, after: State, now: Moment) -> Text? {
  var tx = saved_state.fake_tx("", now)
  saved_state.run_rules(before, after, edit tx)
  tx.broken_rule.map(rule => "{rule.reason}")
}
