import ./headline { Headline }
import ./samples { noon, sent, timeline_of }

fn bursting(headlines: [Headline], usual: Usual) -> List<Text> {
  find(timeline_of(headlines), usual, noon).map(burst => burst.phrase).sorted()
}

// Headlines from that many outlets, which have only the word "gold" in common.
fn about_gold(outlets: Size) -> List<Headline> {
  List.filled_by(outlets, i => sent(noon, "outlet {i}", "Gold {i}"))
}

test "a new phrase bursts at three voices" {
  expect bursting(about_gold(2), Usual([])).is_empty()
  expect bursting(about_gold(3), Usual([])) == ["gold"]
}

test "a routine phrase needs more than twice its usual voices, plus two" {
  usual = Usual([timeline_of(about_gold(6)), timeline_of(about_gold(4))])
  expect bursting(about_gold(12), usual).is_empty()
  expect bursting(about_gold(13), usual) == ["gold"]
}

test "a flood from one outlet, of one headline, or of backlog is no burst" {
  one_outlet = List.filled_by(500, i => sent(noon, "WAM", "Gold {i}"))
  one_headline = List.filled_by(500, i => sent(noon, "outlet {i}", "Gold"))
  backlog = List.filled_by(500, i => sent(noon - 21m, "outlet {i}", "Gold {i}", delay: 21m))
  for flood in [one_outlet, one_headline, backlog] { expect bursting(flood, Usual([])).is_empty() }
}

// ## A plain model

type Few = Int where 0 <= it < 6
type Word = gold | rain | oil

table Age    | minutes: Int {
  just_now   | 0
  recent     | 25
  almost_old | 59
  old        | 60
  older      | 300
}

data Item { outlet: Few, first: Word, second: Word, age: Age, is_late: Bool }

fn Item.text(self) -> Text { "{@first.name} {@second.name}" }

fn Item.headline(self) -> Headline {
  delay = if @is_late { 21m } else { 20m }
  sent(noon - 1m * @age.minutes, "outlet {@outlet}", @text(), delay: delay)
}

// The outlets that were the first to carry a headline with the phrase, on time and in the last
// hour.
fn model_voices(items: [Item], phrase: Str) -> Size {
  var outlets = Set<Few>()
  for i, item in items {
    var is_first = true
    for j, other in items {
      is_ahead = other.age.minutes > item.age.minutes or (other.age == item.age and j < i)
      if is_ahead and other.text() == item.text() { is_first = false }
    }

    if is_first and not item.is_late and item.age.minutes < 60 and item.text().contains(phrase) {
      outlets.add(item.outlet)
    }
  }

  outlets.size
}

// Generated lists are mostly short, so this adds enough timely headlines to be near a burst.
fn near_burst(items: [Item]) -> List<Item> {
  items + [
    Item { outlet: 0, first: :gold, second: :rain, age: :recent, is_late: false },
    Item { outlet: 1, first: :gold, second: :oil, age: :recent, is_late: false },
    Item { outlet: 2, first: :rain, second: :gold, age: :recent, is_late: false },
  ]
}

test "the bursts and their voices agree with a plain model" (generated: List<Item>) {
  items = near_burst(generated)
  found = find(timeline_of(items.map(item => item.headline())), Usual([]), noon)

  var expected = Map<Text, Int>()
  for phrase in items.flat_map(item => ["{item.first.name}", "{item.second.name}", item.text()]) {
    if model_voices(items, phrase) >= 3 { expected[phrase] = model_voices(items, phrase) }
  }

  expect Map.of(found, burst => (burst.phrase, burst.voices.size)) == expected
}

test "backlog never adds a burst" (generated: List<Item>, backlog: List<Item>) {
  headlines = near_burst(generated).map(item => item.headline())
  late = backlog.map(item => Item { ..item, is_late: true }.headline())
  without = bursting(headlines, Usual([]))
  expect bursting(headlines + late, Usual([])).all(phrase => without.has(phrase))
}
