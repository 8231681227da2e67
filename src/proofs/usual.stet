// The lemmas that usual.stet's proofs use.
part of usual

proof fn one_voice_for_each_first_use(day: Timeline, phrase: Str, voices: [Size]) {
  require every at in voices { is_original_use(day, at, phrase) }
  require voices.all_distinct(at => day.reports[at].outlet)
  require every at in 0..day.reports.size {
    not is_original_use(day, at, phrase)
      or any voice in voices { day.reports[voice].outlet == day.reports[at].outlet }
  }

  claim voices.size == first_uses(day, phrase).size

  firsts = first_uses(day, phrase)
  prove every at in voices {
    any first in firsts { day.reports[first].outlet == day.reports[at].outlet }
  } by {
    has_first_use(day, phrase, at)
  }

  pigeonhole(voices, at => day.reports[at].outlet, firsts.map(at => day.reports[at].outlet))
  pigeonhole(firsts, at => day.reports[at].outlet, voices.map(at => day.reports[at].outlet))
}

proof fn has_first_use(day: Timeline, phrase: Str, at: Int) {
  require is_original_use(day, at, phrase)
  decreases at

  claim any first in first_uses(day, phrase) { day.reports[first].outlet == day.reports[at].outlet }

  if range_list(0, at).first_where(
    other => is_original_use(day, other, phrase)
      and day.reports[other].outlet == day.reports[at].outlet
  ) is some(earlier) {
    has_first_use(day, phrase, earlier)
  } else {
    // Without this, the next step takes a long search.
    prove range_list(0, day.reports.size)[at] == at
    prove first_uses(day, phrase).has(at)
  }
}

proof fn one_feed_is_one_outlet(day: Timeline) {
  require has_one_feed(day)

  claim outlet_count(day) <= 1

  prove every n in 0..=day.reports.size {
    range_list(0, n).count(at => is_outlets_first(day, at)) == min(n, 1)
  }
}

// ## The yardstick

proof fn fewer_days_have_more(counts: [Int], low: Int, high: Int) {
  claim if low <= high {
    days_with_at_least(high, counts) <= days_with_at_least(low, counts)
  }

  if counts.size > 0 { fewer_days_have_more(counts[..counts.size - 1], low, high) }
}

proof fn place_in_order(ascending: [Int], at: Int) {
  require 0 <= at < ascending.size
  require every j in 0..ascending.size {
    every i in 0..j { ascending[i] <= ascending[j] }
  }

  claim days_with_at_least(ascending[at] + 1, ascending) < ascending.size - at
  claim days_with_at_least(ascending[at], ascending) >= ascending.size - at
}

proof fn one_yardstick_at_most(counts: [Int], one: Int, other: Int) {
  claim if is_yardstick(one, counts) and is_yardstick(other, counts) { one == other }
}

proof fn has_yardstick(counts: [Int], least: Int) {
  require least >= 3
  require 0 < min(days_with_at_least(3, counts), 3) <= days_with_at_least(least, counts)
  decreases (counts.max() else 0) - least

  claim any outlets: Int { is_yardstick(outlets, counts) }

  if not is_yardstick(least, counts) { has_yardstick(counts, least + 1) }
}

proof fn thin_days_move_no_yardstick(before: [Int], after: [Int], outlets: Int) {
  require before.size == after.size
  require every i in 0..before.size { before[i] == after[i] or (before[i] < 3 and after[i] < 3) }

  claim is_yardstick(outlets, before) == is_yardstick(outlets, after)

  prove every least: Int {
    if least >= 3 {
      days_with_at_least(least, before) == days_with_at_least(least, after)
    }
  }
}

proof fn counted_by_day(history: [Timeline], least: Int) {
  claim days_with_at_least(least, outlets_by_day(history))
    == history.count(day => outlet_count(day) >= least)

  if history.size > 0 { counted_by_day(history[..history.size - 1], least) }
}
