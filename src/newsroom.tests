// A simulated morning of headlines, with a few events hidden among them.
import random
import ./folding { Folding, Tables }
import ./review { Cache, review }
import ./samples { noon, save, sent }
import ./state { State }

const outlets = 60
const routine_per_minute = 4

// An event is reported about once a minute at first, and then less and less.
const event_starts: List<Moment> = [noon, noon + 20m, noon + 25m]

// Words as they come in real text: a few are common, and most are rare.
fn routine_words(edit rng: random.Rng, count: Size) -> Text {
  List.filled_by(count, _ => "w{(30.0 * 1000.0.pow(rng.float())).floor()}").join(" ")
}

// Each outlet picks its own mix of the event's phrases. All the events share the common word w40.
fn event_text(edit rng: random.Rng, event: Size) -> Text {
  var parts: List<Text> = [routine_words(edit rng, 2)]
  for (chance, phrase) in [
    (0.8, "place{event} name{event}"),
    (0.6, "w40"),
    (0.4, "w{3000 + event}"),
    (0.3, "w{500 + event} w{700 + event}"),
  ] {
    if rng.float() < chance { parts.push(phrase) }
  }

  rng.shuffle(edit parts)
  parts.join(" ")
}

test "each event becomes one story and then fades, and routine headlines make none" {
  set_time_limit(120s)
  folding = Folding(Tables {})
  var rng = random.new(1), state = State.new(), cache = Cache(), event_of = Map<Text, Size>()
  for days_ago in reverse 0..8 {
    for minute in -90..180 {
      now = noon - 24h * days_ago + 1m * minute
      var texts = List.filled_by(routine_per_minute, _ => routine_words(edit rng, 7))
      for event, start in event_starts {
        if now >= start and rng.float() < (-(now - start).float_seconds() / 1_800.0).exp() {
          text = event_text(edit rng, event)
          event_of[text] = event
          texts.push(text)
        }
      }

      for text in texts {
        _ = state.add_headline(sent(now, "N{rng.below(outlets)}", text), folding)
      }

      if days_ago == 0 and minute % 5 == 0 {
        (update, next_cache) = review(state, cache, folding, now)
        cache = next_cache
        save(edit state, update, now)
      }
    }
  }

  var found = List<Size>()
  for (id, story) in state.stories.all().to_list() {
    texts = state.filings
      .all_with_key(it => it.story, id)
      .keys()
      .map(key => state.headlines.get(key)?.text)
    event = event_of[texts[0] else panic("a filed headline is kept")]
    found.push(event)

    own = texts.count(text => text is some(it) and event_of.get(it) == event)
    expect own * 10 >= texts.size * 9
    expect own * 10 >= event_of.count((_, its_event) => its_event == event) * 8
    expect story.began - event_starts[event] <= 5m
    expect story.noticed - event_starts[event] <= 15m
    expect story.status(noon + 3h) is :fading
  }

  expect found.sorted() == [0, 1, 2]
}
