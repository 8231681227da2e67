import ./headline { Headline }
import ./samples { add_and_review, noon, sent }
import ./state { State }

// What a daily item has in common with the news.
table Overlap | words: Str {
  one_word    | "Airport"
  pair        | "Dubai airport"
  two_words   | "Airport in central Dubai"
  two_phrases | "Dubai airport adds flights"
}

type Days = Int where 1 <= it <= 4
type Steps = Int where 1 <= it <= 36  // of five minutes
type Outlets = Int where 3 <= it <= 15

// Eight items come every day, that far apart, and the last is that long before noon.
data Schedule { overlap: Overlap, days: Days, apart: Steps, last: Steps }

fn Schedule.items(self) -> List<Headline> {
  List.filled_by(8 * (@days + 1), n => {
    time = noon - 24h * (n / 8) - 5m * (@last + @apart * (n % 8))
    sent(time, "R{n % 8}", "{@overlap.words} item{n}")
  })
}

fn drone_report(time: Moment, i: Int) -> Headline {
  sent(time, "N{i}", "Dubai airport drone strike {i} flights")
}

test "a story has all its news, and no daily item from over half an hour before that" (
  schedule: Schedule,
  outlets: Outlets,
  scoop_lead: Steps?,
  are_items_backlog: Bool,
) {
  var news = List.filled_by(outlets, i => drone_report(noon, i))
  if scoop_lead is some(steps) { news.insert(0, drone_report(noon - 5m * steps, outlets)) }

  var state = State.new()
  earliest = news[0].timing.published - 30m
  items = schedule.items()
  late = items.filter(item => are_items_backlog and noon - item.timing.published < 20h)
  add_and_review(edit state, items.filter(item => not late.has(item)) + news, noon)
  for item in late {
    time = item.timing.published
    add_and_review(edit state, [sent(time, item.outlet, item.text, delay: noon - time)], noon)
  }

  add_and_review(edit state, [], noon + 5s)
  filed = state.filings.all().keys().map(key => state.filed_headline(key))
  expect state.stories.size() == 1 and news.all(item => filed.has(item))
  expect filed.filter(item => item.timing.published < earliest).map(item => item.text) == []
}
