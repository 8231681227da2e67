import ./samples { noon, sent, timeline_of }

// A day on which each of these outlets has a headline of its own with the phrase in it.
fn day_of(outlets: [Str], phrase: Str) -> Timeline {
  timeline_of(outlets.map(outlet => sent(noon, outlet, "{phrase} by {outlet}x")))
}

test "a rate is the average number of voices in a day's span" {
  usual = Usual([day_of(["b", "c", "d"], "Gold price"), day_of(["b", "c", "c"], "Gold rush")])
  expect usual.rate("gold") == Rate { voices: 5, days: 2 }
  expect usual.rate("gold price") == Rate { voices: 3, days: 2 }
  expect usual.rate("silver") == Rate { voices: 0, days: 2 }
}

test "copies don't add to the rate" {
  day = timeline_of([sent(noon, "b", "Gold price"), sent(noon, "c", "Gold price")])
  expect Usual([day]).rate("gold") == Rate { voices: 1, days: 1 }
}

test "nor do copies that are split into parts differently" {
  day = timeline_of([sent(noon, "b", "Dubai: Gold price"), sent(noon, "c", "Dubai - Gold price")])
  expect Usual([day]).rate("gold") == Rate { voices: 1, days: 1 }
}

test "days that are empty, or that only one feed's backlog covers, don't lower the rate" {
  usual = Usual([day_of(["b", "c", "d"], "Gold"), day_of(["e"], "Rain"), timeline_of([])])
  expect usual.rate("gold") == Rate { voices: 3, days: 1 }
  expect Usual([timeline_of([])]).days == 0
}

// Takes each day's number of outlets, and returns those of the days that count.
fn days_counted(outlet_counts: [Size]) -> List<Size> {
  usual = Usual(outlet_counts.map(count => {
    timeline_of(List.filled_by(count, i => sent(noon, "N{i}", "Size{count} {i}")))
  }))

  counted = outlet_counts.filter(count => usual.rate("size{count}").voices > 0)
  expect usual.days == counted.size
  counted
}

test days_counted {
  // The yardstick is the third fullest day, in any order, and days that tie each take a place.
  [6, 40, 5, 12, 20]    => [6, 40, 12, 20]
  [13, 6, 13, 7, 13]    => [13, 13, 7, 13]
  [30, 30, 6, 3, 2]     => [30, 30, 6, 3]

  // It ignores days with under three outlets.
  [30, 5, 2, 2, 2]      => [30, 5]
  [1, 2, 3, 0]          => [2, 3]
  [1, 2, 0]             => [1, 2]

  // These are limits that the owner accepts.
  [6, 6, 6, 13, 13, 13] => [13, 13, 13]
  [30, 30, 3, 3]        => [30, 30, 3, 3]

  // So is this, at an hour that only ever has one or two outlets.
  [2, 2, 2, 5]          => [5]
}

test "each span holds the last hour's time of day, with 20 minutes to spare" (seconds: u16) {
  now = noon + 1s * Int(seconds)
  expect spans(now).size == 14
  for i, span in spans(now) {
    same_time = now - 24h * (i + 1)
    expect span.from <= same_time - 80m and same_time + 20m <= span.before
    expect span.before - span.from == 2h
  }
}
