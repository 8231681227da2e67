// The background task that keeps the stories up to date, and removes what has expired.
import cores
import tasks
import server/rules
import ./folding { Folding }
import ./review { Cache, review }
import ./state { database }

const pause_between_reviews = 5s
const stale_after = 1m

pub shared port Reviews = ReviewLog { record, latest }

// When the latest review whose findings were saved began. A full disk or a lack of memory can stop
// the reviews, and editors mustn't take that for a quiet day.
pub data ReviewLog { began: MonotonicTime? = none }

fn ReviewLog.record(edit self, began: MonotonicTime) { @began = began }

fn ReviewLog.latest(self) -> MonotonicTime? { @began }

pub fn are_stories_stale() -> Bool {
  began = Reviews.latest() else return true
  Clock.monotonic() - began > stale_after
}

// Runs until the server shuts down. Whatever a round fails to do, the next one finds to do again.
pub fn run(folding: Folding) {
  var cache = Cache()
  loop {
    remove_expired() catch e { Log.line("can't remove old headlines: {e}") }
    cache = tasks.isolated(() => review_and_save(cache, folding)) catch e {
      Log.line("can't bring the stories up to date: {e}")
      Cache()
    }

    if tasks.sleep(pause_between_reviews) is not :woke { return }
  }
}

fn review_and_save(cache: Cache, folding: Folding) -> Cache {
  began = Clock.monotonic()
  state = database.state()
  now = Clock.now()

  // Clients are served while this runs. With no deadline, it's none only at a shutdown.
  (update, next_cache) = cores.compute(() => review(state, cache, folding, now)) else return cache
  if state.is_changed_by(update) {
    database.change(rules.no_caller(), (latest, _) => latest.apply(update))
  }

  Reviews.record(began)
  next_cache
}

fn remove_expired() {
  while database.state().has_expired_rows(Clock.now()) {
    database.change(rules.no_caller(), (state, tx) => {
      tx.allow_when_full()
      state.remove_expired(tx.now)
    })
  }
}
