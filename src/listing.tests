import server/scenarios
import ./samples { add_and_review, items_saying, japan_seven, marina_fire, noon, say, sent }
import ./server {
  arrive, arrive_in_turn, headings, line_of, move_clock_to, outlets, tomorrow_at, with_server,
}

fn story_lines(listing: [Text]) -> List<Text> {
  listing.filter(line => line.starts_with("story ")).map(line => line.cut_text(" began").0)
}

test "a story says when it began, who carried it first and how it's doing" {
  var state = State.new()
  expect list_stories(state, 0, noon) == ["history 0 days"]

  add_and_review(edit state, [sent(noon - 24h, "B", "Rain")] + marina_fire(), noon + 5m)
  expect list_stories(state, 0, noon + 5m).join("\n") == """
    history 1 day
    story 1 breaking began 2027-03-01T12:00:00+04:00 pace 3 peak 3 headlines 3
      phrases marina tower, fire
      first 2027-03-01T12:00:00+04:00 B | Fire breaks out in Marina tower
    """
}

test "even with no more reviews, a story fades, is over, and leaves the list" {
  var state = State.new()
  add_and_review(edit state, marina_fire(), noon + 5m)
  expect story_lines(list_stories(state, 0, noon + 33m)) == ["story 1 developing"]
  expect story_lines(list_stories(state, 0, noon + 1h)) == ["story 1 fading"]
  expect show_story(state, 1, 0, noon + 34m)[0]
    == "story 1 fading began 2027-03-01T12:00:00+04:00 pace 0 peak 3 headlines 3"
  expect story_lines(list_stories(state, 0, noon + 7h)) == ["story 1 over"]
  expect story_lines(list_stories(state, 0, noon + 25h)).is_empty()
}

test "breaking stories come first, and the busiest of those" {
  var state = State.new()
  add_and_review(edit state, say(noon, 9, "Oil spill"), noon)
  add_and_review(edit state, say(noon + 1h, 3, "Metro delay"), noon + 1h)
  add_and_review(edit state, say(noon + 1h, 4, "Bank merger"), noon + 1h)
  expect story_lines(list_stories(state, 0, noon + 1h))
    == ["story 3 breaking", "story 2 breaking", "story 1 fading"]
}

test "a long list of stories comes in pages" {
  var state = State.new()
  topics = List.filled_by(26, i => "left{i} right{i}")
  add_and_review(edit state, topics.flat_map(topic => say(noon, 3, topic)), noon)

  first_page = list_stories(state, 0, noon)
  expect story_lines(first_page).size == 25 and first_page.last() == "more STORIES 25"
  expect story_lines(list_stories(state, 25, noon)) == ["story 1 breaking"]
  expect not list_stories(state, 1, noon).any(line => line.starts_with("more"))
  expect story_lines(list_stories(state, 999, noon)).is_empty()
}

test "a story's headlines are quoted as they were sent, and marked as copies or backlog" {
  var state = State.new()
  others = [
    sent(noon - 20m, "الإمارات اليوم", " دُخـان فوق MARINA Tower | صور\u{200f} ", delay: 25m),
    sent(noon + 3m, "E", "FIRE BREAKS OUT IN MARINA TOWER"),
  ]
  add_and_review(edit state, marina_fire() + others, noon + 5m)
  expect show_story(state, 1, 0, noon + 5m).join("\n") == """
    story 1 breaking began 2027-03-01T11:40:00+04:00 pace 3 peak 3 headlines 5
      phrases marina tower, fire
      first 2027-03-01T11:40:00+04:00 الإمارات اليوم |  دُخـان فوق MARINA Tower | صور\u{200f}\u{20}
      noticed 2027-03-01T12:05:00+04:00
      original late 2027-03-01T11:40:00+04:00 الإمارات اليوم |  دُخـان فوق MARINA Tower | صور\u{200f}\u{20}
      original timely 2027-03-01T12:00:00+04:00 B | Fire breaks out in Marina tower
      original timely 2027-03-01T12:02:00+04:00 C | Marina tower evacuated as fire spreads
      copy timely 2027-03-01T12:03:00+04:00 E | FIRE BREAKS OUT IN MARINA TOWER
      original timely 2027-03-01T12:04:00+04:00 D | Crews battle Marina tower fire
    """
  expect show_story(state, 2, 0, noon + 5m) fails :missing
}

test "a long story comes in pages" {
  var state = State.new()
  headlines = say(noon, 101, "Oil spill")
  add_and_review(edit state, headlines, noon)
  expect show_story(state, 1, 0, noon)
    .join("\n")
    .ends_with("N100 | {headlines[99].text}\nmore STORY 1 100")
  expect show_story(state, 1, 100, noon)[4..]
    == ["  original timely 2027-03-01T12:00:00+04:00 N101 | {headlines[100].text}"]
  expect show_story(state, 1, 1 << 56, noon).size == 4
}

test "stories that are over show no pace, but are listed by the last that they had" {
  var state = State.new()
  add_and_review(edit state, say(noon, 9, "Oil spill"), noon)
  add_and_review(edit state, say(noon + 1h, 3, "Metro delay"), noon + 1h)
  expect list_stories(state, 0, noon + 7h).filter(line => line.starts_with("story ")) == [
    "story 2 over began 2027-03-01T13:00:00+04:00 pace 0 peak 3 headlines 3",
    "story 1 over began 2027-03-01T12:00:00+04:00 pace 0 peak 9 headlines 9",
  ]
}

// ## At the real server

test "a headline that's dated ahead is shown and ordered by when it arrived" with scenarios {
  with_server(() => {
    move_clock_to(12)
    arrive_in_turn(japan_seven[..3])
    move_clock_to(12, 1)
    arrive([japan_seven[3]], tomorrow_at(16, 1), "OK early")
    move_clock_to(12, 2)
    arrive([japan_seven[4]])
    expect headings() == ["story 1 breaking began 12:00 pace 4 peak 4 headlines 5"]
    expect outlets(1) == "A B C D E"
    expect line_of(1, "original early") == "12:01 D | Japan earthquake cuts power"
  })
}

test "a story shows just ten phrases" with scenarios {
  with_server(() => {
    move_clock_to(12)
    arrive_in_turn(items_saying(3, "w1 w2 w3 w4 w5 w6 w7 w8 w9 w10 w11 w12"))
    expect line_of(1, "phrases")
      == "w1 w2, w2 w3, w3 w4, w4 w5, w5 w6, w6 w7, w7 w8, w8 w9, w9 w10, w10 w11"
  })
}
