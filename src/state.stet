// What the connections share: the hall, and an outbox for each guest. Only a guest's own connection
// writes to its socket, so one that stops reading delays nobody else.
import random
import shared_state { SharedState, Table, Tx, Visitor }
import tasks
import ./command { Name, Request }
import ./dice { Dice }
import ./hall { Hall, Timing }
import ./mail { Letter, Outbox }

part guest, timekeeper

const mail_arrived = tasks.Notify.new()
const backlog_changed = tasks.Notify.new()
const deadline_moved = tasks.Notify.new()

pub shared port Shared = SharedState<State>
pub type State { hall: Hall, outboxes: Table<Text, Outbox> = Table() }

fn State.visit_tables(edit self, edit visitor: Visitor) { @outboxes.visit(edit visitor) }

pub fn new(timing: Timing) -> SharedState<State> {
  shared_state.new(State { hall: Hall(timing) }, State.visit_tables)
}

pub fn ask(name: Name, request: Request) {
  shared_state.change(Shared, (state, tx) => {
    state.apply(edit tx, name, (hall, now) => hall.handle(name, request, now))
  })
}

// Answers a line that isn't for the hall, in turn with the guest's other mail.
pub fn answer(name: Name, text: Str) {
  shared_state.change(Shared, (state, tx) => {
    state.deliver(edit tx, Letter { to: name, text, kind: :answer })
  })
}

// Changes the hall, does what that makes due and delivers the mail, all as one step. If `change`
// fails, nothing happens. Any news for the `actor` counts as their answer.
fn State.apply<E>(
  edit self,
  edit tx: Tx,
  actor: Name?,
  change: pure fn(edit Hall, MonotonicTime) fails E,
) fails E {
  now = Clock.monotonic()
  @catch_up(edit tx, now)  // A deadline may have passed before `keep_time` could wake.
  change(edit @hall, now)
  @catch_up(edit tx, now)
  var letters = @hall.take_mail()
  for edit letter in letters {
    if letter.to == actor and letter.kind is :news { letter.kind = :answer }
    @deliver(edit tx, letter)
  }
}

fn State.catch_up(edit self, edit tx: Tx, now: MonotonicTime) {
  // Each of the dice gets a new, unpredictable seed of its own.
  claim before Random.below(limit) { limit == Int.max_value() }
  claim before Hall.advance(_, _, dice) {
    Random.below.calls.map(call => call.result) is [some(first), some(second)]
      and identical(dice, Dice { open: random.new(first), secret: random.new(second) })
  }

  deadline = @hall.deadline
  var dice = Dice { open: unpredictable_rng(), secret: unpredictable_rng() }
  @hall.advance(now, edit dice)
  if @hall.deadline != deadline { tx.wake_all(deadline_moved) }
}

fn unpredictable_rng() -> random.Rng { random.new(Random.below(Int.max_value())) }

fn State.deliver(edit self, edit tx: Tx, letter: Letter) {
  edit outbox = @outboxes.at_to_edit(letter.to)
  outbox.add(letter)
  tx.wake_all(mail_signal(letter.to))
  if outbox.is_too_far_behind() { tx.wake_all(backlog_signal(letter.to)) }
}

pub fn take_outbox(name: Name) -> Outbox {
  shared_state.change(Shared, (state, tx) => {
    outbox = state.outboxes.at_to_edit(name).take_all()
    if outbox.is_too_far_behind() { tx.wake_all(backlog_signal(name)) }
    outbox
  })
}

pub fn has_mail(name: Name) -> Bool {
  shared_state.read(Shared, state => state.outboxes.at(name).size() > 0)
}

// This is woken when `has_mail` may have become true.
pub fn mail_signal(name: Name) -> tasks.Notify { mail_arrived.derive_from_text(name) }

pub fn is_too_far_behind(name: Name) -> Bool {
  shared_state.read(Shared, state => state.outboxes.at(name).is_too_far_behind())
}

// This is woken when `is_too_far_behind` changes.
pub fn backlog_signal(name: Name) -> tasks.Notify { backlog_changed.derive_from_text(name) }
