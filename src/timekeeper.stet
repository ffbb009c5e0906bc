// Wakes the hall when something is due, since no guest need be typing at the time.
part of state

// Advances the hall at each of its deadlines, until it's canceled.
pub fn keep_time() {
  while not tasks.is_canceled() {
    deadline = next_deadline()
    timeout = if deadline is some(time) { time - Clock.monotonic() } else { forever }
    if not deadline_moved.wait_until(timeout, () => next_deadline() != deadline) {
      shared_state.change(Shared, (state, tx) => state.apply(edit tx, none, (_, _) => {}))
    }
  }
}

fn next_deadline() -> MonotonicTime? { shared_state.read(Shared, state => state.hall.deadline) }
