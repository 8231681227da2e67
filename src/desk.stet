// The background task that keeps the stories up to date, makes editors' edits, and removes what has
// expired. It does one at a time, so a review and an edit never work from the same stories.
import cores
import error
import tasks
import server/mailbox
import server/rules
import server/saved_state
import ./edits { Edit, Outcome }
import ./folding { Folding }
import ./login { Editor }
import ./rejection { Rejection }
import ./review { Cache, review }
import ./state { database }
import ./usual { Usual }

const pause_between_reviews = 5s
const stale_after = 1m

pub shared port Reviews = ReviewLog { record, latest }

// When the latest review whose findings were saved began. A full disk or a lack of memory can stop
// the reviews, and editors mustn't take that for a quiet day.
pub data ReviewLog { began: MonotonicTime? = none }

fn ReviewLog.record(edit self, began: MonotonicTime) { @began = began }

fn ReviewLog.latest(self) -> MonotonicTime? { @began }

pub fn are_stories_stale() -> Bool {
  began = Reviews.latest() else return true
  Clock.monotonic() - began > stale_after
}

// Runs until the server shuts down. Whatever a round fails to do, the next one finds to do again.
pub fn run(folding: Folding) {
  var cache = Cache(), waiting: (mailbox.Ticket, Order)? = none
  loop {
    remove_expired() catch e { Log.line("can't remove old headlines: {e}") }
    reviewed: Cache? = tasks.isolated(() => review_and_save(cache, folding)) catch e {
      Log.line("can't bring the stories up to date: {e}")
      none
    }

    // An edit comes straight after a review, so that it goes by the latest copies and peaks.
    if waiting is some((ticket, order)) {
      reply = reviewed.map(fresh => answer(order, folding, fresh.usual()))
      Edits.reply(ticket, reply else :refused(:edit_down))
    }

    cache = reviewed else Cache()
    waiting = tasks.limit_waits(pause_between_reviews, () => mailbox.receive(Edits))
    if tasks.is_canceled() { return }
  }
}

fn review_and_save(cache: Cache, folding: Folding) -> Cache {
  began = Clock.monotonic()
  state = database.state()
  now = Clock.now()

  // Clients are served while this runs. With no deadline, it's none only at a shutdown.
  (update, next_cache) = cores.compute(() => review(state, cache, folding, now)) else return cache
  if state.is_changed_by(update) {
    database.change(rules.no_caller(), (latest, _) => latest.apply(update))
  }

  Reviews.record(began)
  next_cache
}

fn remove_expired() {
  while database.state().has_expired_rows(Clock.now()) {
    database.change(rules.no_caller(), (state, tx) => {
      tx.allow_when_full()
      state.remove_expired(tx.now)
    })
  }
}

// ## Edits

pub data Order { editor: Editor, request: Edit }
pub type Answer = made(Outcome) | refused(Rejection)

pub shared port Edits = mailbox.Mailbox<Order, Answer>

// Returns once the edit is on disk.
pub fn submit(editor: Editor, request: Edit) -> Outcome {
  match mailbox.call(Edits, Order { editor, request }) catch _ { fail Rejection.edit_down } {
    :made(outcome) => outcome
    :refused(reason) => fail reason
  }
}

fn answer(order: Order, folding: Folding, usual: Usual) -> Answer {
  Answer.made(tasks.isolated(() => edit_and_save(order, folding, usual))) catch e {
    match e {
      Rejection(reason) => return :refused(reason)
      error.Error(failure) => Log.line("can't save an edit: {failure}")
      tasks.StopReport(report) => Log.line("can't make an edit: {report}")
    }

    :refused(:edit_down)
  }
}

fn edit_and_save(order: Order, folding: Folding, usual: Usual) -> Outcome {
  // An edit is only acknowledged once the store has reported its change as saved.
  claim if succeeds { saved_state.Database.change returned _ }

  state = database.state()
  now = Clock.now()
  (update, outcome) = cores.compute(
    () => edits.plan(state, order.request, order.editor.name, folding, usual, now)
  ) else fail Rejection.edit_down

  // An earlier change may have been saved after it reported a failure. So even an edit that changes
  // nothing has to check that it saw the latest stories.
  database.change(rules.no_caller(), (latest, _) => {
    if latest.revision != update.revision { fail Rejection.edit_down }
    if latest.is_changed_by(update) { latest.apply(update) }
  })

  outcome
}
