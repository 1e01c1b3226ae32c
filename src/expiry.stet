// Ends the named subscriptions that nobody has come back for.
import shared_state
import tasks
import ./state { Shared }

// Ends each subscription once it has been away for `keep`. Nothing has to wake this, since one that
// goes away while it sleeps is due later than it is.
pub fn expire_subscriptions(keep: Duration) {
  var pause = keep
  while tasks.sleep(pause) is :woke {
    pause = tasks.isolated(() => expire_overdue(keep)) catch stop {
      Log.line("couldn't end the overdue subscriptions, and will try again: {stop}")
      1s
    }
  }
}

// Returns the time until another could be due.
fn expire_overdue(keep: Duration) -> Duration {
  now = Clock.monotonic()
  shared_state.change(Shared, (state, _) => state.expire(now - keep))
  shared_state.read(Shared, state => state.earliest_departure(now)) + keep - now
}
