import ./headline { Headline }
import ./samples { noon, timeline_of, sent }

// The folded outlets that count at noon.
fn heard(headlines: [Headline]) -> List<Text> {
  timeline = timeline_of(headlines)
  timeline.fresh_voices(timeline.positions(), 1h, noon).map(at => timeline.reports[at].outlet)
}

test "an outlet is one voice, whatever it's called" {
  expect heard([
    sent(noon - 3m, "Al Jazeera", "Fire downtown"),
    sent(noon - 2m, "الجزيرة", "حريق كبير"),
    sent(noon - 1m, "AL JAZEERA ENGLISH", "Fire spreads"),
  ]) == ["aljazeera"]
}

test "several headlines from one wire are one voice, however many papers print them" {
  var headlines = List<Headline>()
  for text in ["Fire downtown", "Fire spreads", "Fire is out"] {
    headlines.push(sent(noon - 9m, "wire", text))
    for paper in ["a", "b", "c"] { headlines.push(sent(noon - 5m, paper, text)) }
  }

  expect heard(headlines) == ["wire"]
  expect heard(headlines + [sent(noon, "b", "Our reporter at the fire")]) == ["wire", "b"]
}

test "a new copy of an old headline is no voice" {
  expect heard([sent(noon - 5h, "wire", "Fire"), sent(noon, "paper", "Fire")]).is_empty()
}

test "only a recent headline that arrived on time is a fresh voice" {
  expect heard([
    sent(noon - 60m, "old", "One"),
    sent(noon - 59m, "recent", "Two"),
    sent(noon - 30m, "late", "Three", delay: 20m + 1ms),
    sent(noon - 30m, "slow", "Four", delay: 20m),
    sent(noon + 2m, "fast", "Five", delay: -2m),
    sent(noon + 3m, "early", "Six", delay: -3m),
    sent(noon + 1h, "before the clock was set back", "Seven"),
  ]) == ["recent", "slow", "fast"]
}

test "a headline carries a phrase once, however often it says it" {
  timeline = timeline_of([sent(noon, "a", "Rain, rain"), sent(noon, "b", "Rain")])
  expect timeline.carriers(timeline.positions())
    == Map.of_pairs([("rain", [0, 1]), ("rain rain", [0])])
}

// ## A plain model of copies

// Some of these words spell a name in the tables, which a joint may fall inside.
table Wording | text: Str                         | key_words: Str {
  fire        | "Dubai tower fire two hurt"       | "dubai tower fire two hurt"
  respelled   | "دبي towers fire and two hurt"    | "dubai tower fire two hurt"
  reordered   | "Tower fire Dubai two hurt"       | "tower fire dubai two hurt"
  shorter     | "Tower fire two hurt"             | "tower fire two hurt"
  named       | "United Arab Emirates tower fire" | "uae tower fire"
}

table Joint | written: Str {
  space     | " "
  colon     | ": "
  dash      | " - "
  bar       | " | "
  credit    | " — Gulf News — "
}

table Age | span: Duration {
  fresh   | 0s
  day_old | 24h
  older   | 24h + 1s
}

data Version { wording: Wording, joints: [Joint; 5], age: Age }

fn Version.text(self) -> Text {
  var text = ""
  for i, word in @wording.text.words().list() {
    if i > 0 { text.add(@joints[i - 1].written) }
    text.add(word)
  }

  text
}

type Versions = List<Version> where it.size <= 12

test "a copy has all the key words of a headline from the day before, or those of its main part" (
  drawn: Versions,
) {
  versions = drawn.sorted_by(version => -version.age.span.seconds())
  timeline =
    timeline_of(versions.map(version => sent(noon - version.age.span, "A", version.text())))
  for at, version in versions {
    expect timeline.is_copy[at] == List.filled_by(at, i => i).any(earlier => {
      versions[earlier].age.span - version.age.span <= 24h
        and (versions[earlier].wording.key_words == version.wording.key_words
          or timeline.reports[earlier].wording == timeline.reports[at].wording)
    })
  }
}

test "a headline is one voice, however it's split" (wording: Wording, joints: [[Joint; 5]; 3]) {
  expect heard(List.filled_by(3, i => {
    sent(noon, "n{i}", Version { wording, joints: joints[i], age: :fresh }.text())
  })) == ["n0"]
}
