import ./samples { add_and_review, broken_rule, marina_fire, noon, sample_folding, sent }

test "an outlet that uses up its quota, under any spelling, doesn't shut out the others" {
  folding = sample_folding()
  var state = State.new()
  for i in 0..1_000 {
    expect state.add_headline(sent(noon, "WAM", "Item {i}"), folding)
  }

  expect state.add_headline(sent(noon + 59m, "وام", "More"), folding) fails :quota
  expect not state.add_headline(sent(noon, "WAM", "Item 0"), folding)
  expect state.add_headline(sent(noon + 1h, "WAM", "More"), folding)
  expect state.add_headline(sent(noon, "Gulf News", "More"), folding)
}

test "an outlet's quota goes by its name as it was sent, with any escapes unread" {
  folding = sample_folding()
  var state = State.new()
  for i in 0..1_000 {
    expect state.add_headline(sent(noon, "Gulf&nbsp;News", "Item {i}"), folding)
  }

  expect state.add_headline(sent(noon, "GULF&nbsp;NEWS", "More"), folding) fails :quota
  expect state.add_headline(sent(noon, "Gulf News", "More"), folding)
}

test "an hour holds 10,000 headlines" {
  folding = sample_folding()
  var state = State.new()
  for i in 0..10_000 {
    expect state.add_headline(sent(noon, "Outlet {i}", "Rain"), folding)
  }

  expect state.add_headline(sent(noon + 59m, "WAM", "Rain"), folding) fails :full
  expect state.add_headline(sent(noon + 1h, "WAM", "Rain"), folding)
}

test "a headline that's dated ahead doesn't become timely by being sent again when it's due" {
  folding = sample_folding()
  var state = State.new()
  early = sent(noon + 4h, "WAM", "Rain", delay: -4h)
  expect state.add_headline(early, folding)
  expect not state.add_headline(sent(noon + 4h, "WAM", "Rain"), folding)
  expect state.headlines.all().to_list() == [((noon, 1), early)]
}

// Returns whether the store's rules allow this edit, to a State with one headline from noon.
fn is_allowed(now: Moment, make_edit: fn(edit State)) -> Bool {
  var before = State.new()
  before.headlines.insert((noon, 1), sent(noon, "WAM", "Rain"))

  var after = copy before
  make_edit(edit after)
  broken_rule(before, after, now) is none
}

test "a saved headline can't be changed, or removed within 15 days" {
  expect not is_allowed(noon, state => state.headlines.put((noon, 1), sent(noon, "WAM", "rain")))
  expect not is_allowed(noon + 24h * 15, state => state.headlines.remove((noon, 1)))
  expect is_allowed(noon + 24h * 15 + 1s, state => state.headlines.remove((noon, 1)))
}

test "a headline can only be saved under the time that it appeared" {
  early = sent(noon + 4h, "WAM", "Sun", delay: -4h)
  expect is_allowed(noon, state => state.headlines.put((noon, 2), early))
  expect not is_allowed(noon, state => state.headlines.put((noon + 4h, 2), early))
}

test "backlog can't be saved as if it had arrived on time" {
  expect is_allowed(
    noon + 1h,
    state => state.headlines.put((noon, 2), sent(noon, "WAM", "Sun", delay: 1h)),
  )
  expect not is_allowed(
    noon + 1h,
    state => state.headlines.put((noon, 2), sent(noon, "WAM", "Sun")),
  )
}

test "a story expires with its first headline, and its number isn't used again" {
  var state = State.new()
  add_and_review(edit state, marina_fire(), noon + 5m)
  expect not state.has_expired_rows(noon + 24h * 15)

  state.remove_expired(noon + 24h * 15 + 1m)
  expect state.headlines.size() == 2 and state.stories.size() == 0 and state.filings.size() == 0
  expect state.next_story_id == 2

  state.remove_expired(noon + 24h * 15 + 1h)
  expect state.headlines.size() == 0 and state.quota_used.size() == 0
}

test "a story can't lose a headline, or be removed without its filings" {
  var before = State.new()
  add_and_review(edit before, marina_fire(), noon + 5m)
  later = noon + 24h * 16

  var after = copy before
  match each(0..3) {
    0 => after.filings.remove((noon + 2m, 2))
    1 => after.headlines.remove((noon + 2m, 2))
    else => after.stories.remove(1)
  }

  expect broken_rule(before, after, later) == "a story keeps its headlines"

  var expired = copy before
  expired.remove_expired(later)
  expect broken_rule(before, expired, later) is none
}
