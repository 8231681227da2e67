// How many voices usually use each phrase at this time of day.
part proofs/usual

import ./voices { Timeline }

pub const days_compared = 14

// A day with fewer outlets than this has no say in how full a day should be.
const min_yardstick = 3

// The yardstick is the third fullest day, so that one or two nights of big news can't set it.
const yardstick_place = 3

// The spans move on in steps of this length, so that they needn't be counted again at each review.
const step = 10m

// A phrase is rare if it has at most one voice a week at this time of day. A headline that has it
// is then unlikely to have it by chance, so it can put that headline into a story by itself.
const days_per_rare_voice = 7

pub data Span { from: Moment, before: Moment }

// The same time of day as the last hour, on each earlier day. A span is two hours long, so that a
// daily item isn't news just because it's a little early or late today.
pub fn spans(now: Moment) -> List<Span> {
  claim result.size == 14

  // Subtracting from a Moment stops at the earliest one, which is long before 1970.
  claim if now >= Moment.epoch() {
    every i, span in result {
      same_time = now - 24h * (i + 1)
      span.before - span.from == 2h
        and span.from <= same_time - 80m
        and same_time + 20m <= span.before
    }
  }

  List.filled_by(days_compared, i => {
    same_time = now.round_down(step) - 24h * (i + 1)
    Span { from: same_time - 80m, before: same_time + 40m }
  })
}

// An average, kept as a fraction so that comparisons are exact.
pub data Rate { voices: Size, days: Int } where 1 <= days <= days_compared

pub fn Rate.is_rare(self) -> Bool { @voices * days_per_rare_voice <= @days }

pub type Usual { pub readonly days: Size = 0, voices: Map<Text, Size> = Map() }
  claim @days <= days_compared

// Takes the headlines of each span.
pub fn Usual.new(history: [Timeline]) -> Usual {
  require history.size <= days_compared

  // A rate is the average of the phrase's voices over the days that are compared.
  claim result.days == history.count(day => is_compared(day, history))
  claim every phrase: Text {
    result.total(phrase) == history.sum(day => voices_counted(day, history, phrase))
  }

  outlet_counts = history.map(count_outlets)
  yardstick = find_yardstick(outlet_counts)
  prove outlet_counts == outlets_by_day(history)
  prove every outlets: Int {
    is_yardstick(outlets, outlets_by_day(history)) == (yardstick > 0 and outlets == yardstick)
  } by {
    one_yardstick_at_most(outlets_by_day(history), outlets, yardstick)
  }

  var usual = Usual {}
  for i, day in history {
    invariant every phrase: Text {
      usual.total(phrase) == history[..i].sum(seen => voices_counted(seen, history, phrase))
    }

    prove is_compared(day, history)
      == not (day.reports.is_empty() or outlet_counts[i] * 2 < yardstick)

    // A day when most feeds were down, or that only one feed's backlog covers, would pass for a
    // quiet one. It would pull the averages down until routine phrases looked like news.
    if day.reports.is_empty() or outlet_counts[i] * 2 < yardstick { continue }
    usual.add_day(day)
  }

  usual
}

// Returns the outlets that each day is measured against, or 0 if no day has enough to measure by.
fn find_yardstick(outlet_counts: [Size]) -> Size {
  claim if result == 0 {
    every outlets in outlet_counts { outlets < 3 }
  } else {
    is_yardstick(result, outlet_counts)
  }

  ascending = outlet_counts.filter(outlets => outlets >= min_yardstick).sorted()

  prove days_with_at_least(3, ascending) == ascending.size
  spec at = max(ascending.size - 3, 0)
  prove if ascending.size > 0 { is_yardstick(ascending[at], outlet_counts) } by {
    place_in_order(ascending, at)
  }

  ascending.last_items(yardstick_place).first() else 0
}

fn count_outlets(day: Timeline) -> Size {
  claim result == outlet_count(day)

  var outlets = Set<Text>()
  for at, report in day.reports {
    invariant every outlet: Text {
      outlets.has(outlet) == any earlier in 0..at { day.reports[earlier].outlet == outlet }
    }

    outlets.add(report.outlet)
  }

  outlets.size
}

fn Usual.add_day(edit self, day: Timeline) {
  require @days < days_compared

  claim @days == old @days + 1
  claim every phrase: Text {
    @total(phrase) == (old self).total(phrase) + first_uses(day, phrase).size
  }

  @days += 1
  by_phrase = day.carriers(day.positions())
  prove every phrase: Text {
    every at in 0..day.reports.size {
      day.carries(at, phrase) == (by_phrase.get(phrase) is some(carriers) and carriers.has(at))
    }
  }

  prove every phrase: Text { by_phrase.has(phrase) or first_uses(day, phrase).size == 0 }
  for phrase, carriers in by_phrase {
    invariant @days == old @days + 1
    invariant every other: Text {
      @total(other)
        == (old self).total(other) + if _rest.has(other) { 0 } else { first_uses(day, other).size }
    }

    voices = day.voices(carriers)
    proof one_voice_for_each_first_use(day, phrase, voices)
    @voices.get_or_insert(phrase, 0) += voices.size
  }
}

// With no history, no phrase has ever been used.
pub fn Usual.rate(self, phrase: Str) -> Rate {
  claim result.voices == @total(phrase) and result.days == max(@days, 1)

  Rate { voices: @voices.get(phrase) else 0, days: max(@days, 1) }
}

// ## What the claims mean

spec fn is_outlets_first(day: Timeline, at: Int) -> Bool {
  0 <= at < day.reports.size
    and every earlier in 0..at { day.reports[earlier].outlet != day.reports[at].outlet }
}

// The outlets that had any headline in a day's span.
spec fn outlet_count(day: Timeline) -> Int {
  range_list(0, day.reports.size).count(at => is_outlets_first(day, at))
}

spec fn outlets_by_day(history: [Timeline]) -> [Int] { history.map(day => outlet_count(day)) }

spec fn days_with_at_least(least: Int, outlet_counts: [Int]) -> Int {
  outlet_counts.count(outlets => outlets >= least)
}

// Of the days with three or more outlets, the third fullest has this many, or the least full if
// there are only one or two. Days that tie each take a place.
spec fn is_yardstick(outlets: Int, outlet_counts: [Int]) -> Bool {
  place = min(days_with_at_least(3, outlet_counts), 3)
  outlets >= 3
    and days_with_at_least(outlets + 1, outlet_counts) < place
    and place <= days_with_at_least(outlets, outlet_counts)
}

// A day is compared if it has headlines, and at least half the outlets of the yardstick, if any.
spec fn is_compared(day: Timeline, history: [Timeline]) -> Bool {
  day.reports.size > 0 and every outlets: Int {
    if is_yardstick(outlets, outlets_by_day(history)) { outlets <= 2 * outlet_count(day) }
  }
}

spec fn is_original_use(day: Timeline, at: Int, phrase: Str) -> Bool {
  day.carries(at, phrase) and day.is_copy.get(at) == false
}

spec fn is_first_use(day: Timeline, at: Int, phrase: Str) -> Bool {
  is_original_use(day, at, phrase) and every earlier in 0..at {
    not is_original_use(day, earlier, phrase)
      or day.reports.get(earlier)?.outlet != day.reports.get(at)?.outlet
  }
}

// Each outlet's first headline that uses the phrase and isn't a copy.
spec fn first_uses(day: Timeline, phrase: Str) -> [Int] {
  range_list(0, day.reports.size).filter(at => is_first_use(day, at, phrase))
}

spec fn voices_counted(day: Timeline, history: [Timeline], phrase: Str) -> Int {
  if is_compared(day, history) { first_uses(day, phrase).size } else { 0 }
}

spec fn Usual.total(self, phrase: Str) -> Int { @voices.get(phrase) else 0 }

// ## The harm that must never happen

// Once three days are covered, one or two fuller days, however full, put no ordinary day out of the
// usual rates. `full` is the outlets on the fullest of the rest, and an ordinary day has at least
// half of that. Each adds a day to every rate, and all of its voices.
pub proof fn big_nights_put_no_ordinary_day_out(history: [Timeline], full: Size, phrase: Text) {
  require history.size <= days_compared
  require history.count(day => outlet_count(day) >= 3) >= 3
  require history.count(day => outlet_count(day) > full) <= 2

  claim if Usual(history) returns usual {
    usual.days >= history.count(day => 2 * outlet_count(day) >= full)
      and usual.total(phrase) >= history.sum(day => {
        if 2 * outlet_count(day) >= full { first_uses(day, phrase).size } else { 0 }
      })
  }

  counts = outlets_by_day(history)
  prove days_with_at_least(3, counts) >= 3 and days_with_at_least(full + 1, counts) <= 2 by {
    counted_by_day(history, 3)
    counted_by_day(history, full + 1)
  }

  prove full >= 3 by { fewer_days_have_more(counts, full + 1, 3) }
  prove every outlets: Int {
    if is_yardstick(outlets, counts) { outlets <= full }
  } by {
    fewer_days_have_more(counts, full + 1, outlets)
  }

  prove every day in history {
    if 2 * outlet_count(day) >= full { is_compared(day, history) }
  }

  prove every n in 0..=history.size {
    history[..n].count(day => is_compared(day, history))
      >= history[..n].count(day => 2 * outlet_count(day) >= full)
  }

  prove every n in 0..=history.size {
    history[..n].sum(day => voices_counted(day, history, phrase)) >= history[..n].sum(day => {
      if 2 * outlet_count(day) >= full { first_uses(day, phrase).size } else { 0 }
    })
  }
}

// A feed's backlog for days when the others were down changes no usual rate, however much of it
// there is. That takes one day with three outlets to compare those days with.
pub proof fn one_feeds_days_change_no_rate(before: [Timeline], after: [Timeline], phrase: Text) {
  require before.size == after.size and before.size <= days_compared
  require any day in before { outlet_count(day) >= 3 }
  require every i in 0..before.size {
    identical(before[i], after[i]) or (has_one_feed(before[i]) and has_one_feed(after[i]))
  }

  claim if Usual(before) returns was {
    if Usual(after) returns usual { usual.rate(phrase) == was.rate(phrase) }
  }

  prove every day in before {
    if has_one_feed(day) { outlet_count(day) <= 1 }
  } by {
    one_feed_is_one_outlet(day)
  }

  prove every outlets: Int {
    is_yardstick(outlets, outlets_by_day(before)) == is_yardstick(outlets, outlets_by_day(after))
  } by {
    thin_days_move_no_yardstick(outlets_by_day(before), outlets_by_day(after), outlets)
  }

  prove any outlets: Int { is_yardstick(outlets, outlets_by_day(before)) } by {
    has_yardstick(outlets_by_day(before), 3)
  }

  prove every i in 0..before.size {
    is_compared(before[i], before) == is_compared(after[i], after)
  }

  prove every i in 0..before.size {
    voices_counted(before[i], before, phrase) == voices_counted(after[i], after, phrase)
  }
}

spec fn has_one_feed(day: Timeline) -> Bool {
  every report in day.reports { report.outlet == day.reports[0].outlet }
}
