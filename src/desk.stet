// The background task that keeps the stories up to date, and removes what has expired.
import cores
import tasks
import server/rules
import ./folding { Folding }
import ./review { Cache, review }
import ./state { Update, database }

const pause_between_reviews = 5s

// Runs until the server shuts down.
pub fn run(folding: Folding) {
  var cache = Cache()
  loop {
    state = database.state()
    now = Clock.now()

    // Clients are served while this runs. With no deadline, it's none only at a shutdown.
    (update, next_cache) = cores.compute(() => review(state, cache, folding, now)) else return
    cache = next_cache
    if state.is_changed_by(update) { save(update) }
    remove_expired()
    if tasks.sleep(pause_between_reviews) is not :woke { return }
  }
}

// If this fails, the next review finds the same changes again.
fn save(update: Update) {
  database.change(rules.no_caller(), (state, _) => state.apply(update)) catch e {
    Log.line("can't save the stories: {e}")
  }
}

fn remove_expired() {
  while database.state().has_expired_rows(Clock.now()) {
    database.change(rules.no_caller(), (state, tx) => {
      tx.allow_when_full()
      state.remove_expired(tx.now)
    }) catch e {
      return Log.line("can't remove old headlines: {e}")
    }
  }
}
