// What the connections share: the hall, and an outbox for each guest. Only a guest's own connection
// writes to its socket, so one that stops reading delays nobody else.
import random
import shared_state { SharedState, Table, Tx, Visitor }
import tasks
import ./command { Name, Request }
import ./dice { Dice }
import ./hall { Hall, Letter, Timing }

const max_outbox_size = 64 << 10  // A guest who falls further behind than this is disconnected.
const page_size = 2 << 10
const mail_arrived = tasks.Notify.new()
const backlog_changed = tasks.Notify.new()
const deadline_moved = tasks.Notify.new()

// What a guest has yet to be sent. If `is_last` is set, its connection ends after that.
//
// A change copies each outbox that it adds to, within the memory limit of whichever connection made
// it. So all but the last page are frozen, and the copy is small however far behind the guest is.
pub type Outbox {
  full_pages: List<Frozen<Text>> = [],
  last_page: Text = "",
  talk_size: Size = 0,
  answer_size: Size = 0,  // how much of the rest is in answer to the guest's own lines
  pub readonly is_last: Bool = false,
}
  claim @last_page.size < page_size

fn Outbox.size(self) -> Int { @full_pages.sum(page => page.value.size) + @last_page.size }

pub fn Outbox.text(self) -> Text { @full_pages.map(page => page.value).join("") + @last_page }

fn Outbox.is_too_full(self) -> Bool { @is_last or @size() - @talk_size > max_outbox_size }

// Talk mustn't get anyone disconnected, so it isn't counted, and a guest who is far behind misses
// it. Answers don't make an outbox the last, since the guest's commands can wait for them instead.
fn Outbox.add(edit self, letter: Letter, is_answer: Bool = false) {
  // Talk neither cuts a guest off nor brings that any closer.
  claim if letter.is_talk {
    @is_last == old @is_last
      and @answer_size == old @answer_size
      and @size() - @talk_size == (old self).size() - old @talk_size
  }

  // Nothing follows a guest's last mail.
  claim if old @is_last { identical(self, old self) }

  if @is_last { return }
  if letter.is_talk {
    if @size() + letter.text.size > max_outbox_size { return }
    @talk_size += letter.text.size + 1
  } else if is_answer {
    @answer_size += letter.text.size + 1
  } else {
    @is_last = @size() - @talk_size - @answer_size + letter.text.size > max_outbox_size
  }

  @last_page.add(if @is_last { "You fell too far behind.\n" } else { "{letter.text}\n" })
  if @last_page.size >= page_size { @full_pages.push(Frozen.of(replace(edit @last_page, ""))) }
}

fn Outbox.take_all(edit self) -> Outbox {
  claim identical(result, old self) and @size() == 0 and @is_last == old @is_last

  replace(edit self, Outbox { is_last: @is_last })
}

pub shared port Shared = SharedState<State>
pub type State { hall: Hall, outboxes: Table<Text, Outbox> = Table() }

fn State.visit_tables(edit self, edit visitor: Visitor) { @outboxes.visit(edit visitor) }

pub fn new(timing: Timing) -> SharedState<State> {
  shared_state.new(State { hall: Hall(timing) }, State.visit_tables)
}

pub fn ask(name: Name, request: Request) {
  shared_state.change(Shared, (state, tx) => {
    state.apply(edit tx, name, (hall, now) => hall.handle(name, request, now))
  })
}

// Answers a line that isn't for the hall, in turn with the guest's other mail.
pub fn answer(name: Name, text: Str) {
  shared_state.change(Shared, (state, tx) => {
    state.deliver(edit tx, Letter { to: name, text }, is_answer: true)
  })
}

// Changes the hall, does what that makes due and delivers the mail, all as one step. If `change`
// fails, nothing happens. What's sent to the `actor` counts as their answer.
fn State.apply<E>(
  edit self,
  edit tx: Tx,
  actor: Name?,
  change: pure fn(edit Hall, MonotonicTime) fails E,
) fails E {
  now = Clock.monotonic()
  @catch_up(edit tx, now)  // A deadline may have passed before `keep_time` could wake.
  change(edit @hall, now)
  @catch_up(edit tx, now)
  for letter in @hall.take_mail() { @deliver(edit tx, letter, is_answer: letter.to == actor) }
}

// Advances the hall at each of its deadlines, until it's canceled.
pub fn keep_time() {
  while not tasks.is_canceled() {
    deadline = next_deadline()
    timeout = if deadline is some(time) { time - Clock.monotonic() } else { forever }
    if not deadline_moved.wait_until(timeout, () => next_deadline() != deadline) {
      shared_state.change(Shared, (state, tx) => state.apply(edit tx, none, (_, _) => {}))
    }
  }
}

fn next_deadline() -> MonotonicTime? { shared_state.read(Shared, state => state.hall.deadline) }

fn State.catch_up(edit self, edit tx: Tx, now: MonotonicTime) {
  // Each of the dice gets a new, unpredictable seed of its own.
  claim before Random.below(limit) { limit == Int.max_value() }
  claim before Hall.advance(_, _, dice) {
    Random.below.calls.map(call => call.result) is [some(first), some(second)]
      and identical(dice, Dice { open: random.new(first), secret: random.new(second) })
  }

  deadline = @hall.deadline
  var dice = Dice { open: unpredictable_rng(), secret: unpredictable_rng() }
  @hall.advance(now, edit dice)
  if @hall.deadline != deadline { tx.wake_all(deadline_moved) }
}

fn unpredictable_rng() -> random.Rng { random.new(Random.below(Int.max_value())) }

fn State.deliver(edit self, edit tx: Tx, letter: Letter, is_answer: Bool) {
  edit outbox = @outboxes.at_to_edit(letter.to)
  outbox.add(letter, is_answer)
  tx.wake_all(mail_for(letter.to))
  if outbox.is_too_full() { tx.wake_all(backlog_of(letter.to)) }
}

pub fn mail_for(name: Name) -> tasks.Notify { mail_arrived.derive_from_text(name) }

pub fn has_mail(name: Name) -> Bool {
  shared_state.read(Shared, state => state.outboxes.at(name).size() > 0)
}

// This is woken when `is_too_far_behind` changes.
pub fn backlog_of(name: Name) -> tasks.Notify { backlog_changed.derive_from_text(name) }

pub fn is_too_far_behind(name: Name) -> Bool {
  shared_state.read(Shared, state => state.outboxes.at(name).is_too_full())
}

pub fn take_outbox(name: Name) -> Outbox {
  shared_state.change(Shared, (state, tx) => {
    outbox = state.outboxes.at_to_edit(name).take_all()
    if outbox.is_too_full() { tx.wake_all(backlog_of(name)) }
    outbox
  })
}

// However a connection ends, even in a panic, its Guest is dropped, and that runs the cleanup.
pub unique type Guest { pub readonly name: Name } cleanup leave(name)

pub fn join(name: Name) -> Guest {
  shared_state.change(Shared, (state, tx) => {
    if not state.outboxes.has(name) { state.outboxes.put(name, Outbox {}) }
    state.apply(edit tx, none, (hall, _) => hall.join(name))
  })

  Guest { name }
}

// This mustn't be stopped. So it adds no rows, which a change may not do when memory is short.
fn leave(name: Name) {
  shared_state.change(Shared, (state, tx) => {
    state.apply(edit tx, none, (hall, _) => hall.leave(name))
    state.outboxes.remove(name)
  })
}
