// The lemmas that usual.stet's proofs use.
part of usual

proof fn one_voice_for_each_first_use(day: Timeline, phrase: Str, voices: [Size]) {
  require every at in voices { is_original_use(day, at, phrase) }
  require voices.all_distinct(at => day.reports[at].outlet)
  require every at in 0..day.reports.size {
    not is_original_use(day, at, phrase)
      or any voice in voices { day.reports[voice].outlet == day.reports[at].outlet }
  }

  claim voices.size == first_uses(day, phrase).size

  firsts = first_uses(day, phrase)
  prove every at in voices {
    any first in firsts { day.reports[first].outlet == day.reports[at].outlet }
  } by {
    has_first_use(day, phrase, at)
  }

  pigeonhole(voices, at => day.reports[at].outlet, firsts.map(at => day.reports[at].outlet))
  pigeonhole(firsts, at => day.reports[at].outlet, voices.map(at => day.reports[at].outlet))
}

proof fn has_first_use(day: Timeline, phrase: Str, at: Int) {
  require is_original_use(day, at, phrase)
  decreases at

  claim any first in first_uses(day, phrase) { day.reports[first].outlet == day.reports[at].outlet }

  if range_list(0, at).first_where(
    other => is_original_use(day, other, phrase)
      and day.reports[other].outlet == day.reports[at].outlet
  ) is some(earlier) {
    has_first_use(day, phrase, earlier)
  } else {
    prove every other in 0..at { range_list(0, at)[other] == other }
    prove first_uses(day, phrase).has(at)
  }
}

proof fn one_feed_is_one_outlet(day: Timeline) {
  require has_one_feed(day)

  claim outlet_count(day) <= 1

  prove every n in 0..=day.reports.size {
    range_list(0, n).count(at => is_outlets_first(day, at)) == min(n, 1)
  }
}
