// What the connections share: the hall, and an outbox for each guest. Only a guest's own task
// writes to its socket, so one that stops reading delays nobody else.
import random
import shared_state { SharedState, Table, Tx, Visitor }
import tasks
import ./command { Name }
import ./dice { Dice }
import ./hall { Hall, Letter, Timing }

const max_outbox_size = 64 << 10  // A guest who falls further behind than this is disconnected.
const page_size = 2 << 10
const mail_arrived = tasks.Notify.new()
const deadline_moved = tasks.Notify.new()

// What a guest has yet to be sent. If `is_last` is set, its connection ends after that.
//
// A change copies each outbox that it adds to, within the memory limit of whichever connection made
// it. So all but the last page are frozen, and the copy is small however far behind the guest is.
pub type Outbox {
  full_pages: List<Frozen<Text>> = [],
  last_page: Text = "",
  talk_size: Size = 0,
  pub readonly is_last: Bool = false,
}
  claim @last_page.size < page_size

fn Outbox.size(self) -> Int { @full_pages.sum(page => page.value.size) + @last_page.size }

pub fn Outbox.text(self) -> Text { @full_pages.map(page => page.value).join("") + @last_page }

// Talk mustn't get anyone disconnected, so it isn't counted, and a guest who is far behind misses
// it.
fn Outbox.add(edit self, letter: Letter) {
  // Talk neither cuts a guest off nor brings that any closer.
  claim if letter.is_talk {
    @is_last == old @is_last and @size() - @talk_size == (old self).size() - old @talk_size
  }

  if @is_last { return }
  if letter.is_talk {
    if @size() + letter.text.size > max_outbox_size { return }
    @talk_size += letter.text.size + 1
  } else {
    @is_last = @size() - @talk_size + letter.text.size > max_outbox_size
  }

  @last_page.add(if @is_last { "You fell too far behind.\n" } else { "{letter.text}\n" })
  if @last_page.size >= page_size { @full_pages.push(Frozen.of(replace(edit @last_page, ""))) }
}

pub shared port Shared = SharedState<State>
pub type State { hall: Hall, outboxes: Table<Text, Outbox> = Table() }

fn State.visit_tables(edit self, edit visitor: Visitor) { @outboxes.visit(edit visitor) }

pub fn new(timing: Timing) -> SharedState<State> {
  shared_state.new(State { hall: Hall(timing) }, State.visit_tables)
}

// Changes the hall, does what that makes due and delivers the mail, all as one step. If `change`
// fails, nothing happens.
pub fn change_hall<E>(change: pure fn(edit Hall, MonotonicTime) fails E) fails E {
  shared_state.change(Shared, (state, tx) => state.apply(edit tx, change))
}

fn State.apply<E>(edit self, edit tx: Tx, change: pure fn(edit Hall, MonotonicTime) fails E)
    fails E {
  now = Clock.monotonic()
  @catch_up(edit tx, now)  // A deadline may have passed before `keep_time` could wake.
  change(edit @hall, now)
  @catch_up(edit tx, now)
}

// Advances the hall at each of its deadlines, until it's canceled.
pub fn keep_time() {
  while not tasks.is_canceled() {
    deadline = next_deadline()
    timeout = if deadline is some(time) { time - Clock.monotonic() } else { forever }
    if not deadline_moved.wait_until(timeout, () => next_deadline() != deadline) {
      change_hall((_, _) => {})
    }
  }
}

fn next_deadline() -> MonotonicTime? { shared_state.read(Shared, state => state.hall.deadline) }

fn State.catch_up(edit self, edit tx: Tx, now: MonotonicTime) {
  // Each of the dice gets a new, unpredictable seed of its own.
  claim before Random.below(limit) { limit == Int.max_value() }
  claim before Hall.advance(_, _, dice) {
    Random.below.calls.map(call => call.result) is [some(first), some(second)]
      and identical(dice, Dice { open: random.new(first), secret: random.new(second) })
  }

  deadline = @hall.deadline
  var dice = Dice { open: unpredictable_rng(), secret: unpredictable_rng() }
  @hall.advance(now, edit dice)
  if @hall.deadline != deadline { tx.wake_all(deadline_moved) }
  @deliver_mail(edit tx)
}

fn unpredictable_rng() -> random.Rng { random.new(Random.below(Int.max_value())) }

fn State.deliver_mail(edit self, edit tx: Tx) {
  for letter in @hall.take_mail() {
    @outboxes.at_to_edit(letter.to).add(letter)
    tx.wake_all(mail_for(letter.to))
  }
}

pub fn mail_for(name: Name) -> tasks.Notify { mail_arrived.derive_from_text(name) }

pub fn has_mail(name: Name) -> Bool {
  shared_state.read(Shared, state => state.outboxes.at(name).size() > 0)
}

pub fn take_outbox(name: Name) -> Outbox {
  if not has_mail(name) { return Outbox {} }
  shared_state.change(
    Shared,
    (state, _) => replace(edit state.outboxes.at_to_edit(name), Outbox {}),
  )
}

// However a connection ends, even in a panic, its Guest is dropped, and that runs the cleanup.
pub unique type Guest { pub readonly name: Name } cleanup leave(name)

pub fn join(name: Name) -> Guest {
  shared_state.change(Shared, (state, tx) => {
    if not state.outboxes.has(name) { state.outboxes.put(name, Outbox {}) }
    state.apply(edit tx, (hall, _) => hall.join(name))
  })

  Guest { name }
}

// This mustn't be stopped. So it adds no rows, which a change may not do when memory is short.
fn leave(name: Name) {
  shared_state.change(Shared, (state, tx) => {
    state.apply(edit tx, (hall, _) => hall.leave(name))
    state.outboxes.remove(name)
  })
}
