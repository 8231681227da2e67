// The stored data, and the rules that every change to it has to follow.
import server/saved_state
import server/store
import ./folding { Folding }
import ./headline { Fingerprint, Headline }
import ./rejection { Rejection }
import ./story_rules {
  peaks_are_kept, rises_have_voices, stories_begin_rightly, stories_keep_headlines,
}
import ./story { Story, StoryId }

// This covers the days that the usual rates are taken from.
const retention = 24h * 15

// Other writers wait for a change, so it removes no more than this many headlines.
const expiry_batch = 2_000

// This leaves room for a feed that has the wrong time zone.
const max_time_ahead = 24h

// These bound the server's memory and work, and stop a runaway feed from crowding out the others.
const max_per_hour = 10_000
const max_per_outlet_per_hour = 1_000

// Headlines sort by when they appeared, and then by the order in which they arrived.
pub type HeadlineKey = (Moment, Int)

pub data HeadlineIndexes { fingerprint: store.Index<Fingerprint> }

pub HeadlineIndexes is store.Indexes<HeadlineKey, Headline> {
  fn add_keys(edit self, _key: HeadlineKey, headline: Headline) {
    @fingerprint.add_unique(headline.fingerprint())
  }
}

// Says which story a headline belongs to.
pub data Filing { story: StoryId, is_copy: Bool }

pub data FilingIndexes { story: store.Index<Int>, original_in: store.Index<Int> }

pub FilingIndexes is store.Indexes<HeadlineKey, Filing> {
  fn add_keys(edit self, _key: HeadlineKey, filing: Filing) {
    @story.add(filing.story)
    if not filing.is_copy { @original_in.add(filing.story) }
  }
}

pub data StoryIndexes { last_rise: store.Index<Moment>, number: store.Index<Int> }

pub StoryIndexes is store.Indexes<StoryId, Story> {
  fn add_keys(edit self, id: StoryId, story: Story) {
    @last_rise.add(story.last_rise)
    @number.add_unique(id)
    for absorbed in story.absorbed { @number.add_unique(absorbed) }
  }
}

pub type State {
  pub readonly headlines: store.Table<HeadlineKey, Headline, store.InMemory, HeadlineIndexes> =
    store.Table(),
  headlines_received: Int = 0,
  quota_used: store.Table<(Moment, Text), Int> = store.Table(),  // by hour and folded outlet

  pub readonly stories: store.Table<StoryId, Story, store.InMemory, StoryIndexes> = store.Table(),
  pub readonly filings: store.Table<HeadlineKey, Filing, store.InMemory, FilingIndexes> =
    store.Table(),
  pub readonly next_story_id: StoryId = 1,
  pub readonly history_days: Size = 0,  // how many days the usual rates were last taken from
  pub readonly revision: Int = 0,       // goes up whenever the stories change
}

pub State is store.Tables

pub const database = saved_state.Database<State>.new()

pub fn State.new() -> State { State {} }

pub State is saved_state.Stored {
  // This runs after every change, and nothing is saved if a rule is broken.
  fn rules(before: State, after: State, edit tx: saved_state.Tx) {
    headlines_are_fixed = after.headlines.all_changes(before.headlines, (key, old_row, new_row) => {
      old_row is none or (new_row is none and key.0 < tx.now - 24h * 15)
    })

    kept_headlines_fixed =
      tx.keeps_rule("a headline is never changed, or removed before its time", headlines_are_fixed)
    proved require kept_headlines_fixed

    headlines_are_in_order = after.headlines.all_changes(before.headlines, (key, _, new_row) => {
      headline = new_row else return true
      key.0 == min(headline.timing.published, headline.timing.received)
    })

    kept_headlines_in_order =
      tx.keeps_rule("a headline is kept under the time that it appeared", headlines_are_in_order)
    proved require kept_headlines_in_order

    // Otherwise backlog could pass for timely.
    arrivals_are_true = after.headlines.all_changes(before.headlines, (_, _, new_row) => {
      headline = new_row else return true
      headline.timing.received == tx.now
    })

    kept_arrivals_true =
      tx.keeps_rule("a headline records when it really arrived", arrivals_are_true)
    proved require kept_arrivals_true

    tx.guard_rule("a story keeps its headlines", stories_keep_headlines(before, after))
    tx.guard_rule("a story begins with its first headline", stories_begin_rightly(before, after))
    tx.guard_rule("a story opens or rises only with three voices", rises_have_voices(before, after))
    tx.guard_rule("only a split or a new copy lowers a peak", peaks_are_kept(before, after))
  }
}

// ## Headlines

// Returns false if the headline is here already. It then keeps the time at which it first arrived.
pub fn State.add_headline(edit self, headline: Headline, folding: Folding) -> Bool {
  // A new headline is saved just as it's given.
  claim if succeeds and result {
    @headlines.row((headline.timing.appeared(), @headlines_received)) == headline
  }

  timing = headline.timing
  if timing.published < timing.received - retention { fail Rejection.old }
  if timing.published > timing.received + max_time_ahead { fail Rejection.future }
  if @headlines.count_by(it => it.fingerprint, headline.fingerprint()) > 0 { return false }

  // Reading escapes has no say in how a PUSH is answered.
  @use_quota(timing.appeared().round_down(1h), folding.outlet_as_sent(headline.outlet))
  @headlines_received += 1
  @headlines.insert((timing.appeared(), @headlines_received), headline)
  true
}

fn State.use_quota(edit self, hour: Moment, outlet: Str) {
  used = @quota_used.get((hour, outlet)) else 0
  if used >= max_per_outlet_per_hour { fail Rejection.quota }
  if @headlines.all().from(hour).before(hour + 1h).count() >= max_per_hour { fail Rejection.full }
  @quota_used.put((hour, outlet), used + 1)
}

// ## Stories

// The number of a story that was merged into another leads to that one.
pub fn State.find_story(self, number: StoryId) -> (StoryId, Story)? {
  @stories.find(it => it.number, number)
}

pub fn State.stories_risen_after(self, time: Moment) -> List<(StoryId, Story)> {
  claim every (id, story) in result { @stories.row(id) is some(row) and identical(row, story) }

  @stories.all_by(it => it.last_rise).after(time).to_list()
}

pub fn State.filed_headline(self, key: HeadlineKey) -> Headline {
  @headlines.get(key) else panic("a filed headline is kept")
}

// What was saved before a credit was known to be one.
pub data Corrections { credit_phrases: List<(StoryId, Text)> = [] }

pub fn State.correct(edit self, corrections: Corrections) {
  claim @keeps_news_of(old self, corrections)
  claim @has_only_stories_of(old self)

  for (id, credit) in corrections.credit_phrases {
    _ = @stories.update(id, story => story.phrases.retain((phrase, _) => phrase != credit))
    if @stories.get(id)?.phrases.is_empty() == true { @remove_story(id) }
  }
}

// Each story is still here with each phrase that isn't listed as a credit.
spec fn State.keeps_news_of(self, before: State, corrections: Corrections) -> Bool {
  every id: StoryId {
    every phrase: Text {
      if before.has_news(id, phrase, corrections) {
        @stories.row(id) is some(story) and story.phrases.has(phrase)
      }
    }
  }
}

spec fn State.has_news(self, id: StoryId, phrase: Text, corrections: Corrections) -> Bool {
  @stories.row(id) is some(story)
    and story.phrases.has(phrase)
    and not corrections.credit_phrases.has((id, phrase))
}

// Each story was here before, and only its phrases may have changed.
pub spec fn State.has_only_stories_of(self, before: State) -> Bool {
  every id: StoryId {
    if @stories.row(id) is some(story) {
      before.stories.row(id) is some(was)
        and identical(story, Story { ..was, phrases: story.phrases })
    }
  }
}

// What a review or an edit found to be new or different, in the State that had this `revision`.
pub data Update {
  revision: Int,
  next_story_id: StoryId,
  history_days: Size,
  corrections: Corrections = Corrections {},  // These are made first.
  stories: Map<StoryId, Story> = Map(),
  filings: List<(HeadlineKey, Filing)> = [],
  fallen_peaks: List<(StoryId, Size)> = [],  // These are set last.
  unfiled: List<HeadlineKey> = [],           // what a split leaves in no story
}

// An Update that changes just these stories.
pub fn Update.new(state: State, stories: List<(StoryId, Story)> = []) -> Update {
  Update {
    revision: state.revision,
    next_story_id: state.next_story_id,
    history_days: state.history_days,
    stories: Map.of_pairs(stories),
  }
}

spec fn Update.merges(self, id: StoryId) -> Bool {
  any _, story in @stories { story.absorbed.has(id) }
}

pub fn State.is_changed_by(self, update: Update) -> Bool {
  update.history_days != @history_days
    or update.corrections != Corrections {}
    or not update.stories.is_empty()
    or not update.filings.is_empty()
    or not update.unfiled.is_empty()
}

pub fn State.apply(edit self, update: Update) {
  // A story that has a phrase which isn't a credit is only removed by being merged into another.
  claim every id: StoryId {
    every phrase: Text {
      if (old self).has_news(id, phrase, update.corrections) {
        @stories.row(id) is not none or update.merges(id)
      }
    }
  }

  // An earlier Update may have been saved after its change reported a failure. This one could then
  // give the same number to a different story, so it's left for the next review to redo.
  if update.revision != @revision { return }

  @correct(update.corrections)
  @revision += 1
  @history_days = update.history_days
  @next_story_id = update.next_story_id
  for id, story in update.stories {
    @stories.put(id, story)
    for absorbed in story.absorbed { @absorb(id, absorbed) }
  }

  for (key, filing) in update.filings { @filings.put(key, filing) }
  for key in update.unfiled { @filings.remove(key) }
  for (id, peak) in update.fallen_peaks { _ = @stories.update(id, story => story.peak_pace = peak) }
}

// This also moves the headlines that are too old for a review to see.
fn State.absorb(edit self, into: StoryId, from: StoryId) {
  @stories.remove(from)
  for (key, filing) in @filings.all_with_key(it => it.story, from).to_list() {
    @filings.put(key, Filing { ..filing, story: into })
  }
}

// ## Expiry

pub fn State.has_expired_rows(self, now: Moment) -> Bool {
  @headlines.all().before(now - retention).count() > 0
}

// Removes a batch of the oldest headlines. A story goes when its first headline does, so it never
// names the wrong outlet as the first.
pub fn State.remove_expired(edit self, now: Moment) {
  expired = @headlines.all().before(now - retention).limit(expiry_batch).keys()
  for key in expired {
    invariant every other: HeadlineKey {
      @headlines.row(other) == (old @headlines).row(other)
        or (@headlines.row(other) is none and other.0 < now - retention)
    }

    if @filings.get(key) is some(filing) { @remove_story(filing.story) }
    @headlines.remove(key)
  }

  _ = @quota_used.remove_range(:before((now - retention).round_down(1h)))
}

fn State.remove_story(edit self, id: StoryId) {
  for key in @filings.all_with_key(it => it.story, id).keys() { @filings.remove(key) }

  @stories.remove(id)
  @revision += 1
}
