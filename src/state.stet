// What the connections share: the hall, and an outbox for each guest. Only a guest's own connection
// writes to its socket, so one that stops reading delays nobody else.
import random
import shared_state { SharedState, Table, Tx, Visitor }
import tasks
import ./command { Name, Request }
import ./dice { Dice }
import ./hall { Hall, Timing }
import ./mail { Letter, Outbox }

const mail_arrived = tasks.Notify.new()
const backlog_changed = tasks.Notify.new()
const deadline_moved = tasks.Notify.new()

pub shared port Shared = SharedState<State>
pub type State { hall: Hall, outboxes: Table<Text, Outbox> = Table() }

fn State.visit_tables(edit self, edit visitor: Visitor) { @outboxes.visit(edit visitor) }

pub fn new(timing: Timing) -> SharedState<State> {
  shared_state.new(State { hall: Hall(timing) }, State.visit_tables)
}

pub fn ask(name: Name, request: Request) {
  shared_state.change(Shared, (state, tx) => {
    state.apply(edit tx, name, (hall, now) => hall.handle(name, request, now))
  })
}

// Answers a line that isn't for the hall, in turn with the guest's other mail.
pub fn answer(name: Name, text: Str) {
  shared_state.change(Shared, (state, tx) => {
    state.deliver(edit tx, Letter { to: name, text, kind: :answer })
  })
}

// Changes the hall, does what that makes due and delivers the mail, all as one step. If `change`
// fails, nothing happens. Any news for the `actor` counts as their answer.
fn State.apply<E>(
  edit self,
  edit tx: Tx,
  actor: Name?,
  change: pure fn(edit Hall, MonotonicTime) fails E,
) fails E {
  now = Clock.monotonic()
  @catch_up(edit tx, now)  // A deadline may have passed before `keep_time` could wake.
  change(edit @hall, now)
  @catch_up(edit tx, now)
  var letters = @hall.take_mail()
  for edit letter in letters {
    if letter.to == actor and letter.kind is :news { letter.kind = :answer }
    @deliver(edit tx, letter)
  }
}

// Advances the hall at each of its deadlines, until it's canceled.
pub fn keep_time() {
  while not tasks.is_canceled() {
    deadline = next_deadline()
    timeout = if deadline is some(time) { time - Clock.monotonic() } else { forever }
    if not deadline_moved.wait_until(timeout, () => next_deadline() != deadline) {
      shared_state.change(Shared, (state, tx) => state.apply(edit tx, none, (_, _) => {}))
    }
  }
}

fn next_deadline() -> MonotonicTime? { shared_state.read(Shared, state => state.hall.deadline) }

fn State.catch_up(edit self, edit tx: Tx, now: MonotonicTime) {
  // Each of the dice gets a new, unpredictable seed of its own.
  claim before Random.below(limit) { limit == Int.max_value() }
  claim before Hall.advance(_, _, dice) {
    Random.below.calls.map(call => call.result) is [some(first), some(second)]
      and identical(dice, Dice { open: random.new(first), secret: random.new(second) })
  }

  deadline = @hall.deadline
  var dice = Dice { open: unpredictable_rng(), secret: unpredictable_rng() }
  @hall.advance(now, edit dice)
  if @hall.deadline != deadline { tx.wake_all(deadline_moved) }
}

fn unpredictable_rng() -> random.Rng { random.new(Random.below(Int.max_value())) }

fn State.deliver(edit self, edit tx: Tx, letter: Letter) {
  edit outbox = @outboxes.at_to_edit(letter.to)
  outbox.add(letter)
  tx.wake_all(mail_for(letter.to))
  if outbox.is_too_far_behind() { tx.wake_all(backlog_of(letter.to)) }
}

pub fn mail_for(name: Name) -> tasks.Notify { mail_arrived.derive_from_text(name) }

pub fn has_mail(name: Name) -> Bool {
  shared_state.read(Shared, state => state.outboxes.at(name).size() > 0)
}

// This is woken when `is_too_far_behind` changes.
pub fn backlog_of(name: Name) -> tasks.Notify { backlog_changed.derive_from_text(name) }

pub fn is_too_far_behind(name: Name) -> Bool {
  shared_state.read(Shared, state => state.outboxes.at(name).is_too_far_behind())
}

pub fn take_outbox(name: Name) -> Outbox {
  shared_state.change(Shared, (state, tx) => {
    outbox = state.outboxes.at_to_edit(name).take_all()
    if outbox.is_too_far_behind() { tx.wake_all(backlog_of(name)) }
    outbox
  })
}

// However a connection ends, even in a panic, its Guest is dropped, and that runs the cleanup.
pub unique type Guest { pub readonly name: Name } cleanup leave(name)

pub fn join(name: Name) -> Guest {
  shared_state.change(Shared, (state, tx) => {
    if not state.outboxes.has(name) { state.outboxes.put(name, Outbox()) }
    state.apply(edit tx, none, (hall, _) => hall.join(name))
  })

  Guest { name }
}

// This mustn't be stopped. So it adds no rows, which a change may not do when memory is short.
fn leave(name: Name) {
  shared_state.change(Shared, (state, tx) => {
    state.apply(edit tx, none, (hall, _) => hall.leave(name))
    state.outboxes.remove(name)
  })
}
