// A story: which headlines belong to it, and how it's doing.
import ./bar { Bar, is_barred, is_clear_of }
import ./roles { Fit, Role, fit_of, used_by }
import ./report { Report, is_pair }

// A story's pace is its number of voices in this long.
pub const pace_span = 30m

// A story is breaking for this long after it began.
const breaking_span = 30m

// A story that goes this long without a rise is fading, unless it keeps up a steady pace.
const fading_after = 30m
const steady_pace = 3

// A story that goes this long without a rise is over, whatever its pace.
pub const over_after = 6h

// A story is quiet from this long after its last rise. One shared word is then more likely to be
// another event than a follow-up.
const quiet_after = 2h

pub type StoryId = Int where it >= 1

pub table EditKind | command: Str {
  join             | "JOIN"
  split            | "SPLIT"
  dismiss          | "DISMISS"
  restore          | "RESTORE"
}

pub data Edited { time: Moment, editor: Text, kind: EditKind }

pub data Story {
  phrases: Map<Text, Role>,
  noticed: Moment,
  began: Moment,      // when its earliest headline appeared
  last_rise: Moment,  // when the latest voice joined a burst of one of its phrases
  pace: Size = 0,
  peak_pace: Size = 0,
  absorbed: List<StoryId> = [],       // the stories that turned out to be this one
  edited: Edited? = none,             // the latest edit that made or changed it
  peak_when_dismissed: Size? = none,  // This is none unless it's dismissed now.
  is_joined: Bool = false,            // whether its phrases have been through a JOIN
  bars: List<Bar> = [],

  // When it began, but for the routine headlines that it has taken in. Those are measured from
  // here, or each would let in an earlier one. It's none in a story from an older build.
  news_began: Moment? = none,
}

pub fn Story.start_of_news(self) -> Moment { @news_began else @began }

pub fn Story.is_dismissed(self) -> Bool { @peak_when_dismissed is not none }

// Takes on all but the phrases of a story that turned out to be this one.
pub fn Story.absorb(edit self, id: StoryId, other: Story) {
  @news_began = min(@start_of_news(), other.start_of_news())
  @began = min(@began, other.began)
  @last_rise = max(@last_rise, other.last_rise)
  @peak_pace = max(@peak_pace, other.peak_pace)
  @absorbed += [id] + other.absorbed
  @peak_when_dismissed = none
  @is_joined = @is_joined or other.is_joined
  @bars += other.bars
  if other.edited is some(theirs) and theirs.time >= (@edited?.time else theirs.time) {
    @edited = theirs
  }
}

pub type Status = breaking | developing | fading | over

pub fn Story.status(self, now: Moment) -> Status {
  // A story that began half an hour ago or more is never shown as breaking.
  claim if now - @began >= 30m { result is not :breaking }

  // Until it's over, it's fading just when it has lost half its pace, or is thin and not rising.
  claim (result is :fading)
    == (now - @last_rise < 6h
      and (@pace * 2 < @peak_pace or (now - @last_rise >= 30m and @pace < 3)))

  if now - @last_rise >= over_after {
    :over
  } else if @pace * 2 < @peak_pace or (now - @last_rise >= fading_after and @pace < steady_pace) {
    :fading
  } else if now - @began < breaking_span {
    :breaking
  } else {
    :developing
  }
}

pub fn Story.is_quiet_at(self, time: Moment) -> Bool { time - @last_rise >= quiet_after }

// Returns the rank of the headline's Fit and how many of the story's phrases it uses, or none if it
// doesn't belong. If it belongs to several stories, the highest score wins.
pub fn Story.score(self, report: Report) -> (Int, Int)? {
  // Once a story hasn't risen for two hours, one shared word never puts a headline into it.
  claim if result is not none and report.appeared() - @last_rise >= 2h {
    @shares_two_words_with(report)
  }

  // A barred phrase keeps a headline out, however well it fits.
  claim if result is not none { is_clear_of(report, @bars) }

  // Otherwise one phrase is enough within those two hours, unless it's only a supporting one.
  claim if @began <= report.appeared()
      and report.appeared() - @last_rise < 2h
      and is_clear_of(report, @bars) {
    every phrase, role in @phrases {
      if role is not :supporting and report.has_phrase(phrase) { result is not none }
    }
  }

  used = used_by(report, @phrases)
  prove every phrase, _ in @phrases {
    if report.has_phrase(phrase) { used.has(phrase) }
  }

  if used is [only] and not is_pair(only) and @is_quiet_at(report.appeared()) { return none }

  fit = try fit_of(used, @phrases)
  if @began - report.appeared() > fit.reach or is_barred(report, @bars) { return none }
  (Int(fit), used.size)
}

pub fn Story.is_clearly_about(self, report: Report) -> Bool {
  @score(report) is some((fit, _)) and fit == Int(Fit.unmistakable)
}

// The headline has one of the story's pairs of words, or two of its phrases.
spec fn Story.shares_two_words_with(self, report: Report) -> Bool {
  any phrase, _ in @phrases {
    report.has_phrase(phrase)
      and (phrase.has(' ')
        or any other, _ in @phrases { other != phrase and report.has_phrase(other) })
  }
}
