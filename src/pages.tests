// What editors read at a new desk, which has the sample tables and no history.
import ./headline { Headline }
import ./listing { list_stories, show_story }
import ./samples { add_and_review, at, japan_reworded, noon, say, sent, sent_item }
import ./state { State }

type Desk { state: State, now: Moment }

// Reviews whenever headlines arrive, and every ten minutes.
fn desk_at(end: Moment, headlines: [Headline]) -> Desk {
  ticks = List.filled_by(60, i => end - 10m * i)
  times = Set.of(ticks + headlines.map(item => item.timing.received)).keys()
  var state = State.new()
  for now in times.filter(time => time <= end).sorted() {
    add_and_review(edit state, headlines.filter(item => item.timing.received == now), now)
  }

  Desk { state, now: end }
}

fn without_date(line: Str) -> Text { line.replace("2027-03-01T", "").replace(":00+04:00", "") }

fn Desk.stories(self) -> List<Text> { list_stories(@state, 0, @now).map(it => without_date(it)) }

fn Desk.story(self, number: Int) -> List<Text> {
  page = show_story(@state, number, 0, @now) catch e { panic(e.name) }
  page.map(it => without_date(it))
}

fn Desk.headings(self) -> List<Text> { @stories().filter(line => line.starts_with("story ")) }

// The outlet of each of the story's headlines, in order.
fn Desk.outlets(self, number: Int) -> Text {
  @story(number)[4..].map(line => copy line.words().list()[3]).join(" ")
}

// ## Quiet stories

fn japan_at_noon() -> List<Headline> { japan_reworded.map(item => sent_item(noon, item)) }

test "a new event that shares one word with a quiet story is a story of its own" {
  desk = desk_at(at(17), japan_at_noon() + say(at(17), 6, "Fujairah earthquake"))
  expect desk.headings() == [
    "story 2 breaking began 17:00 pace 6 peak 6 headlines 6",
    "story 1 fading began 12:00 pace 0 peak 3 headlines 3",
  ]
  expect desk.outlets(2) == "N1 N2 N3 N4 N5 N6" and desk.outlets(1) == "A B C"
}

test "a new event that shares one word with a live story joins it" {
  desk = desk_at(at(12, 15), japan_at_noon() + say(at(12, 15), 6, "Fujairah earthquake"))
  expect desk.headings() == ["story 1 breaking began 12:00 pace 9 peak 9 headlines 9"]
}

test "one word joins a story for two hours from its latest rise, and two words go on joining" {
  (time, outlets): (Moment, Text) =
    each((at(14, 20), "A B C D F"), (at(14, 20) - 1s, "A B C D E F"))
  desk = desk_at(
    at(17),
    japan_at_noon() + [
      sent(at(12, 20), "D", "Earthquake toll rises"),
      sent(time, "E", "Earthquake survivors rescued"),
      sent(at(17), "F", "Japan earthquake toll reaches nine"),
    ],
  )
  expect desk.headings().size == 1 and desk.outlets(1) == outlets
}

test "the two hours are up to when a headline appeared, and not when it arrived" {
  backlog = sent(at(13), "D", "Earthquake toll rises", delay: 4h)
  expect desk_at(at(17), japan_at_noon() + [backlog]).outlets(1) == "A B C D"
}

test "a story that rises again takes the one-word headlines from before, with and after the rise" {
  left_out = say(at(15), 1, "Earthquake", "L")
  expect desk_at(at(15), japan_at_noon() + left_out).outlets(1) == "A B C"

  // There are enough of these to open a story, and one review sees them and the rise.
  rise = say(at(16), 3, "Japan earthquake") + say(at(16), 5, "Earthquake", "M")
  desk = desk_at(at(16), japan_at_noon() + left_out + rise)
  expect desk.headings() == ["story 1 developing began 12:00 pace 8 peak 8 headlines 12"]

  later = say(at(18) - 1s, 1, "Earthquake", "P") + say(at(18), 1, "Earthquake", "Q")
  expect desk_at(at(18), japan_at_noon() + left_out + rise + later).outlets(1)
    == "A B C L1 N1 N2 N3 M1 M2 M3 M4 M5 P1"
}

// ## Steady coverage

test "a story that the same outlets keep updating isn't fading until they stop" {
  updates = List.filled_by(19, i => say(noon + 10m * i, 10, "Zenbank")).join([])
  (time, heading): (Moment, Text) = each(
    (at(12, 20), "breaking began 12:00 pace 10 peak 10 headlines 30"),
    (at(12, 30), "developing began 12:00 pace 10 peak 10 headlines 40"),
    (at(15), "developing began 12:00 pace 10 peak 10 headlines 190"),
    (at(15, 30), "fading began 12:00 pace 0 peak 10 headlines 190"),
  )
  expect desk_at(time, updates).headings() == ["story 1 {heading}"]
}

test "steady coverage isn't fading when most of its feeds are always late" {
  headlines = [noon, at(12, 30), at(13)].flat_map(time => {
    say(time, 3, "Marina tower") + say(time - 30m, 4, "Marina tower", "M", delay: 30m)
  })

  expect desk_at(at(13), headlines).headings()
    == ["story 1 developing began 11:30 pace 3 peak 3 headlines 21"]
}

test "a busier half hour makes a story fading only if its headlines were timely" {
  (delay, heading): (Duration, Text) = each(
    (0s, "fading began 12:00 pace 3 peak 8 headlines 11"),
    (40m, "developing began 12:00 pace 3 peak 3 headlines 11"),
  )
  headlines = say(noon, 8, "Marina tower", delay: delay) + say(at(12, 40), 3, "Marina tower", "M")
  expect desk_at(at(12, 40), headlines).headings() == ["story 1 {heading}"]
}

test "a peak counts a half hour's voices as soon as slow feeds have brought them" {
  headlines = say(at(11, 40), 2, "Marina tower", delay: 19m)
    + say(at(11, 55), 1, "Marina tower", "M", delay: 15m)
  expect desk_at(at(12, 10), headlines).headings()
    == ["story 1 fading began 11:40 pace 1 peak 3 headlines 3"]
}

// ## Who was first

// Expects both pages to quote this as story 1's first headline.
fn Desk.expect_first(self, quote: Str) {
  expect @stories()[3] == "  first {quote}" and @story(1)[2] == "  first {quote}"
}

fn reprinted_smoke(reprints: Size) -> List<Headline> {
  smoke = "Smoke over Marina tower"
  copies = List.filled_by(reprints, i => sent(at(11, 48), "Daily Copy{"!".repeat(i)}", smoke))
  copies + [
    sent(at(8), "WAM", smoke),
    sent(at(11, 51), "B", "Fire breaks out in Marina tower"),
    sent(at(11, 54), "C", "Marina tower evacuated as fire spreads"),
    sent(at(11, 57), "D", "Crews battle Marina tower fire"),
  ]
}

test "a reprinter isn't named as first, though the story begins with its headline" {
  desk = desk_at(at(11, 57), reprinted_smoke(1))
  desk.expect_first("11:51 B | Fire breaks out in Marina tower")
  expect desk.headings() == ["story 1 breaking began 11:48 pace 3 peak 3 headlines 4"]
  expect desk.story(1)[4] == "  copy timely 11:48 Daily Copy | Smoke over Marina tower"
}

test "the first original is found behind more than a page of copies" {
  desk_at(at(11, 57), reprinted_smoke(120))
    .expect_first("11:51 B | Fire breaks out in Marina tower")
}

test "if all of a story's headlines are copies, the earliest is named as first" {
  tanker: List<Headline> = [
    sent(at(11, 51), "A", "Tanker seized near Hormuz"),
    sent(at(11, 52), "B", "Iran holds tanker near Hormuz"),
    sent(at(11, 53), "C", "Crew safe on tanker near Hormuz"),
  ]
  backlog = tanker.map(item => sent(at(7), "WAM", item.text, delay: 5h))
  desk = desk_at(noon, tanker + backlog)
  desk.expect_first("11:51 A | Tanker seized near Hormuz")
  expect desk.outlets(1) == "A B C" and desk.story(1)[4..].all(it => it.starts_with("  copy "))
}

// The original of a reprint is too early to join. It arrives in time, or else once the story is
// open.
type Origin = own | reprint | reprint_found_later
type Origins = List<Origin> where it.size <= 12

test "the first is the earliest headline that isn't a copy, whichever are copies" (
  earlier: Origins,
  are_founders_copies: [Bool; 3],
) {
  founders = are_founders_copies.map(is_copy => {
    if is_copy { Origin.reprint_found_later } else { Origin.own }
  })

  origins = earlier + founders
  var headlines = List<Headline>()
  for i, origin in origins {
    text = "Marina tower {i}"
    headlines.push(sent(at(11, i), "N{i}", text))
    if origin is :reprint { headlines.push(sent(at(7), "WAM", text)) }
    if origin is :reprint_found_later { headlines.push(sent(at(7), "WAM", text, delay: 5h)) }
  }

  first = origins.find(:own) else 0
  desk = desk_at(noon, headlines)
  desk.expect_first("11:{first.zero_pad(2)} N{first} | Marina tower {first}")
  expect desk.story(1)[0].contains(" began 11:00 ")
  expect desk.story(1)[4..].map(it => it.starts_with("  original "))
    == origins.map(it => it is :own)
}

// ## One headline, split in several ways

test "one headline that's punctuated in three ways is one voice" {
  headlines = [
    sent(noon, "A", "Dubai: Tower fire, two hurt"),
    sent(at(12, 1), "B", "Dubai - Tower fire, two hurt"),
    sent(at(12, 2), "C", "Dubai: Tower fire - two hurt (Gulf News)"),
    sent(at(12, 3), "D", "Crews battle tower fire"),
    sent(at(12, 4), "E", "Tower fire spreads"),
  ]
  expect desk_at(at(12, 2), headlines).headings().is_empty()

  desk = desk_at(at(12, 4), headlines)
  expect desk.headings() == ["story 1 breaking began 12:00 pace 3 peak 3 headlines 5"]
  expect desk.story(1)[4..].map(line => line.cut_text(" timely").0.trim())
    == ["original", "copy", "copy", "original", "original"]
}

test "headlines that differ only in their 40th word aren't copies" {
  words = List.filled_by(39, i => "w{i + 1}").join(" ")
  desk = desk_at(noon, say(noon, 3, words))
  expect desk.headings() == ["story 1 breaking began 12:00 pace 3 peak 3 headlines 3"]
  expect desk.story(1)[4..].all(line => line.starts_with("  original "))
}
