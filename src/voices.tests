import ./headline { Headline }
import ./samples { noon, timeline_of, sent }

// The folded outlets that count at noon.
fn heard(headlines: [Headline]) -> List<Text> {
  timeline = timeline_of(headlines)
  timeline.fresh_voices(timeline.positions(), 1h, noon).map(at => timeline.reports[at].outlet)
}

test "an outlet is one voice, whatever it's called" {
  expect heard([
    sent(noon - 3m, "Al Jazeera", "Fire downtown"),
    sent(noon - 2m, "الجزيرة", "حريق كبير"),
    sent(noon - 1m, "AL JAZEERA ENGLISH", "Fire spreads"),
  ]) == ["aljazeera"]
}

test "several headlines from one wire are one voice, however many papers print them" {
  var headlines = List<Headline>()
  for text in ["Fire downtown", "Fire spreads", "Fire is out"] {
    headlines.push(sent(noon - 9m, "wire", text))
    for paper in ["a", "b", "c"] { headlines.push(sent(noon - 5m, paper, text)) }
  }

  expect heard(headlines) == ["wire"]
  expect heard(headlines + [sent(noon, "b", "Our reporter at the fire")]) == ["wire", "b"]
}

test "a new copy of an old headline is no voice" {
  expect heard([sent(noon - 5h, "wire", "Fire"), sent(noon, "paper", "Fire")]).is_empty()
}

test "only a recent headline that arrived on time is a fresh voice" {
  expect heard([
    sent(noon - 60m, "old", "One"),
    sent(noon - 59m, "recent", "Two"),
    sent(noon - 30m, "late", "Three", delay: 20m + 1ms),
    sent(noon - 30m, "slow", "Four", delay: 20m),
    sent(noon + 2m, "fast", "Five", delay: -2m),
    sent(noon + 3m, "early", "Six", delay: -3m),
    sent(noon + 1h, "before the clock was set back", "Seven"),
  ]) == ["recent", "slow", "fast"]
}

test "a headline carries a phrase once, however often it says it" {
  timeline = timeline_of([sent(noon, "a", "Rain, rain"), sent(noon, "b", "Rain")])
  expect timeline.carriers(timeline.positions())
    == Map.of_pairs([("rain", [0, 1]), ("rain rain", [0])])
}
