// One connection, from its welcome to its goodbye. Once the client has a name, three tasks serve
// it: one takes its commands, one sends its mail, and one watches for it to stay too far behind. So
// commands never wait for talk to be read. Whichever task ends first cancels the others.
import net
import tasks
import server/listener
import server/rate
import ./command { Name }
import ./hall { max_guests }
import ./screen
import ./sender { Sender }
import ./state { Guest }

const max_line_size = 256

// How long a guest may go without typing, or without reading. It's enough to watch a whole game.
const guest_timeout = 1h
const time_to_catch_up = 1m  // for a guest who is too far behind

// Other guests hear of each visit, so an address may only make so many. A whole hall can still come
// in from one at once, with room for as many names again that turn out to be taken.
const visits = rate.Rate { name: "visits", n: 1, per: 1s, burst: 2 * max_guests }

pub const options: listener.Options = listener.Options {
  shutdown_timeout: 4s,
  memory_per_connection: 256 << 10,  // A guest who has left may still have this much mail to read.
  limits: tasks.Limits { cpu: :per_slice(10s), memory: 16 << 20 },
}

// How a guest's session ends.
type Exit =
  | quit
  | fell_behind                // They've been told so, or didn't catch up in time.
  | stopped_reading            // They were cut off partway through some mail.
  | broken                     // The connection was reset.
  | ended(listener.EndReason)  // They closed their side or fell silent, or the server is closing.

pub fn handle_connection(edit connection: listener.Connection) {
  guest = ask_name(edit connection) else return
  connection.idle_timeout = guest_timeout
  connection.flush()  // Mail goes straight to the socket, and mustn't overtake the welcome.

  var sender = Sender(connection.socket, guest.name)
  match serve_guest(edit connection, edit sender) {
    :quit => {
      see_out(edit connection, guest, sender)
      send_line(edit connection, screen.goodbye)
    }
    :ended(reason) => {
      see_out(edit connection, guest, sender)
      fail reason  // The listener passes this to `send_goodbye`.
    }
    :fell_behind => {}
    :stopped_reading | :broken => fail listener.EndReason.aborted  // This resets the connection.
  }
}

// Sends the rest of a guest's mail. They leave the hall first, since they may be slow to read it.
fn see_out(edit connection: listener.Connection, take guest: Guest, take sender: Sender) {
  rest = sender.finish()
  _ = take guest
  if rest.is_empty() { return }
  connection.send(rest)
  connection.flush()
  connection.mark_idle()
}

// The listener calls this whenever a connection ends, unless handle_connection returned normally.
pub fn send_goodbye(socket: net.Conn, reason: listener.EndReason) {
  line: Str = match reason {
    :full => screen.hall_full
    :too_long => screen.line_too_long  // Only a client with no name is disconnected for this.
    :idle => screen.quiet_too_long
    :draining => screen.closing
    :stopped(_) | :closed | :aborted => return
  }

  _ = Net.write(socket, "{line}\n")
}

// This bypasses the outbox, so it's only for before a guest joins and after they leave.
fn send_line(edit connection: listener.Connection, line: Str) { connection.send("{line}\n") }

// Returns none if there's no room for another guest.
fn ask_name(edit connection: listener.Connection) -> Guest? {
  // Nobody comes in without using up one of their address's visits.
  claim before state.join(_) { last rate.spend(visits, _, 1) returned true }

  // Nobody uses up, or is refused for, the visits of another address.
  claim before rate.spend(_, key, _) {
    last listener.Connection.source(_) returned source and key == "{source}"
  }

  send_line(edit connection, screen.welcome)
  loop {
    connection.mark_idle()  // A shutdown doesn't wait for a connection that is between requests.
    name = command.parse_name(connection.read_line(max_line_size)) else {
      send_line(edit connection, screen.bad_name)
      continue
    }

    if not rate.spend(visits, "{connection.source()}", 1) {
      send_line(edit connection, screen.too_many_visits)
      continue
    }

    return state.join(name) catch refusal {
      match refusal {
        :name_taken => {
          send_line(edit connection, screen.name_taken)
          continue
        }
        :hall_full => {
          send_line(edit connection, screen.hall_full)
          none
        }
      }
    }
  }
}

// Taking a guest's commands fails with this when it's canceled: because the sender has returned,
// because the guest is overdue, or because a shutdown finds them waiting to catch up.
type Canceled {}

fn serve_guest(edit connection: listener.Connection, edit sender: Sender) -> Exit {
  name = sender.name
  tasks.cancel_when(
    () => converse(edit connection, edit sender),
    () => wait_until_overdue(name),
  ) catch failure {
    return match failure {
      Canceled(_) => if sender.is_waiting_on_guest() { :stopped_reading } else { :fell_behind }
      listener.EndReason(:aborted) => :broken
      listener.EndReason(reason) => :ended(reason)
    }
  }

  :quit
}

// Takes commands and sends mail until the guest quits. Both stop during a line that's too long.
fn converse(edit connection: listener.Connection, edit sender: Sender) {
  name = sender.name
  loop {
    stop = tasks.cancel_when_with(
      edit sender,
      () => take_commands(edit connection, name),
      running => running.run(guest_timeout),
    )
    match stop {
      :quit => return
      :long_line => refuse_long_line(edit connection, edit sender)
    }
  }
}

fn refuse_long_line(edit connection: listener.Connection, edit sender: Sender) {
  cancelable(() => connection.skip_line())
  sender.answer_after_pause(screen.line_too_long)
}

// Why `take_commands` has returned.
type Stop = quit | long_line

fn take_commands(edit connection: listener.Connection, name: Name) -> Stop {
  // No request is carried out for a guest who is too far behind, or has been told so.
  claim before state.ask(asker, _) { last wait_until_caught_up(asker) returned true }

  loop {
    input = next_line(edit connection, name) catch listener.EndReason.too_long { return :long_line }
    if not wait_until_caught_up(name, forever) { fail Canceled {} }
    line = input else continue  // They fell behind before a line came, and have now caught up.
    if line.trim().is_empty() { continue }
    typed = command.parse(line) catch mistake {
      state.answer(name, screen.advice(mistake))
      continue
    }

    match typed {
      :request(request) => state.ask(name, request)
      :help => state.answer(name, screen.help())
      :quit => return :quit
    }
  }
}

// Returns none if the guest falls too far behind first. Nothing more is read from them until they
// catch up, since a long line would stop the very mail that they have to catch up on.
fn next_line(edit connection: listener.Connection, name: Name) -> List<u8>? {
  connection.mark_idle()
  cancelable(
    () => connection.read_line_or(
      max_line_size,
      state.backlog_signal(name),
      () => state.is_too_far_behind(name),
    )
  )
}

// The listener fails any canceled read with `:draining`. This keeps that for a real shutdown.
fn cancelable<R>(reading: fn() -> R fails listener.EndReason) -> R {
  reading() catch :draining {
    if listener.is_draining() { fail listener.EndReason.draining }
    fail Canceled {}
  }
}

// Returns once the guest has been too far behind for too long, or this is canceled.
fn wait_until_overdue(name: Name) {
  while state.backlog_signal(name).wait_until(forever, () => state.is_too_far_behind(name)) {
    if not wait_until_caught_up(name, time_to_catch_up) { return }
  }
}

// Returns false if the time runs out or this is canceled.
fn wait_until_caught_up(name: Name, timeout: Duration) -> Bool {
  state.backlog_signal(name).wait_until(timeout, () => not state.is_too_far_behind(name))
}
