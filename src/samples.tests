// Sample data for the other tests.
import codec
import json
import random
import sha256
import server/saved_state
import ./folding { Folding, Tables }
import ./gathering { Stories, gather }
import ./headline { Headline, Timing }
import ./report { Report }
import ./review { Cache, review }
import ./routine { Routine }
import ./state { State, Update }
import ./usual { Usual }
import ./voices { Timeline }

pub const tables_json: [u8] = embed "../tables.json"

// Folds by the tables that come with the program.
pub fn sample_folding() -> Folding {
  tables = json.decode<Tables>(tables_json) catch e { panic("tables.json is malformed: {e}") }
  Folding(tables) catch e { panic("{e}") }
}

// Noon in Dubai on 2027-03-01.
pub const noon = Moment.from_seconds(1_803_888_000)

// That time of day in Dubai, on the same day.
pub fn at(hour: Int, minute: Int = 0) -> Moment { noon + 1h * (hour - 12) + 1m * minute }

// A headline that was published at `time`, and took `delay` to arrive.
pub fn sent(time: Moment, outlet: Str, text: Str, delay: Duration = 0s) -> Headline {
  Headline { outlet, text, timing: Timing { published: time, received: time + delay } }
}

// Outlets N1, N2 and so on each say the phrase, and then a word that no other headline has.
pub fn say(
  time: Moment,
  outlets: Size,
  phrase: Str,
  name: Str = "N",
  delay: Duration = 0s,
) -> List<Headline> {
  List.filled_by(outlets, i => {
    outlet = "{name}{i + 1}"
    own_word = "{outlet}x{codec.hex(sha256.sha256("{time} {phrase}")[..4])}"
    sent(time, outlet, "{phrase} {own_word}", delay: delay)
  })
}

// The same headlines as "OUTLET | HEADLINE" items, which get their time when they're pushed.
pub fn items_saying(outlets: Size, phrase: Str, name: Str = "N") -> List<Text> {
  say(noon, outlets, phrase, name).map(as_item)
}

pub fn as_item(headline: Headline) -> Text { "{headline.outlet} | {headline.text}" }

pub fn sent_item(time: Moment, item: Str) -> Headline {
  (outlet, text) = item.cut_text(" | ")
  sent(time, outlet, text else panic("an item has a bar"))
}

// Gives the texts to outlets A, B, C and so on, as "OUTLET | HEADLINE" items.
pub fn lettered(texts: [Text]) -> List<Text> {
  List.filled_by(texts.size, i => "{"ABCDEFG"[i..i + 1]} | {texts[i]}")
}

// The same items, as a wire service carried them.
pub fn from_wire(items: [Text]) -> List<Text> {
  items.map(item => "Wire | {sent_item(noon, item).text}")
}

// Writes about one character in `odds` as an escape, in decimal or hexadecimal.
pub fn escaped(text: Str, odds: Size, edit rng: random.Rng) -> Text {
  var written = ""
  for char in text.chars {
    code = Int(char)
    ways: List<Text> = ["&#{code};", "&#x{code.hex(1)};", "&#X{code.hex(4).upper_ascii()};"]
    written.add(if rng.below(odds) == 0 { ways[rng.below(ways.size)] } else { "{char}" })
  }

  written
}

pub fn timeline_of(headlines: [Headline]) -> Timeline {
  folding = sample_folding()
  in_order = headlines.sorted_by(item => item.timing.appeared())
  Timeline(in_order.map(item => Report(item, folding)))
}

// Outlets B, C and D report a fire, starting at noon.
pub fn marina_fire() -> List<Headline> {
  [
    sent(noon, "B", "Fire breaks out in Marina tower"),
    sent(noon + 2m, "C", "Marina tower evacuated as fire spreads"),
    sent(noon + 4m, "D", "Crews battle Marina tower fire"),
  ]
}

// The first of these has much for folding to change, and for a quote to keep.
pub const fire_items: List<Text> = [
  "صحيفة البيان |  عاجل | حَريـق في بُرج بالمارينا\u{200f} ",
  "Gulf News | Fire breaks out in Marina tower",
  "The National | Crews battle Marina tower fire",
]

// These share the pair "Japan earthquake".
pub const japan_seven: List<Text> = lettered([
  "Japan earthquake shakes Tokyo",
  "Japan earthquake triggers warning",
  "Japan earthquake halts trains",
  "Japan earthquake cuts power",
  "Japan earthquake injures five",
  "Japan earthquake closes port",
  "Japan earthquake damages homes",
])

// These share the two words but not the pair, so their story goes by single words.
pub const japan_reworded: List<Text> = lettered([
  "Earthquake hits Japan",
  "Japan earthquake triggers warning",
  "Strong earthquake shakes Japan",
])

// Gathers with nothing saved, so no phrase is routine. Only the story `with_older_barred` has a
// barred headline from before the timeline.
pub fn gather_unsaved(
  timeline: Timeline,
  usual: Usual,
  stories: Stories,
  now: Moment,
  with_older_barred: Int? = none,
) -> Stories {
  state = State.new()
  folding = Folding(Tables {}) catch e { panic("{e}") }
  var routine = Routine(state, folding)
  gather(timeline, usual, edit routine, stories, now, (id, _) => id == with_older_barred)
}

// Adds the headlines, and then reviews the State as a server that has just started would.
pub fn add_and_review(edit state: State, headlines: [Headline], now: Moment) {
  folding = sample_folding()
  for item in headlines {
    _ = state.add_headline(item, folding) catch e { panic("{e.name}") }
  }

  save(edit state, review(state, Cache(), folding, now).0, now)
}

// Applies a review's Update, which has to pass the checks that the store makes.
pub fn save(edit state: State, update: Update, now: Moment) {
  before = copy state
  state.apply(update)
  if broken_rule(before, state, now) is some(rule) { panic("the store refused it: {rule}") }
}

pub fn copy_marks(state: State) -> List<Bool> {
  state.filings.all().values().map(filing => filing.is_copy)
}

// `after` has to be an edited copy of `before`.
pub fn broken_rule(before: State, after: State, now: Moment) -> Text? {
  var tx = saved_state.fake_tx("", now)
  saved_state.run_rules(before, after, edit tx)
  tx.broken_rule.map(rule => "{rule.reason}")
}
