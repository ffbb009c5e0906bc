// Handles one connection: it asks for a name, and then passes commands in and mail out.
import net
import tasks
import server/listener
import server/rate
import ./command { Name, max_name_size }
import ./hall { max_guests }
import ./screen
import ./state { Guest }

const max_line_size = 256
const too_long = "! That line is too long."

// How long a guest may go without typing, or without reading. It's enough to watch a whole game.
const guest_timeout = 1h
const time_to_catch_up = 1m  // for a guest who is too far behind

// Other guests hear of each visit, so an address may only make so many. A whole hall can still come
// in from one at once, with room for as many names again that turn out to be taken.
const visits = rate.Rate { name: "visits", n: 1, per: 1s, burst: 2 * max_guests }

pub const options: listener.Options = listener.Options {
  shutdown_timeout: 4s,
  memory_per_connection: 256 << 10,  // A guest who has left may still have this much mail to read.
  limits: tasks.Limits { cpu: :per_slice(10s), memory: 16 << 20 },
}

pub fn handle_connection(edit connection: listener.Connection) {
  guest = ask_name(edit connection) else return
  connection.idle_timeout = guest_timeout
  connection.flush()  // Mail goes straight to the socket, and mustn't overtake the welcome.
  var unsent = List<u8>()
  has_quit = serve_guest(edit connection, guest.name, edit unsent) catch reason {
    if reason is not :aborted { see_out(edit connection, guest, unsent) }
    fail reason
  }

  if has_quit {
    see_out(edit connection, guest, unsent)
    connection.send("Goodbye.\n")
  } else if not unsent.is_empty() {
    fail listener.EndReason.aborted
  }
}

// Sends the rest of a guest's mail. They leave the hall first, since they may be slow to read it.
fn see_out(edit connection: listener.Connection, take guest: Guest, take unsent: List<u8>) {
  unsent.extend(state.take_outbox(guest.name).text())
  _ = take guest
  if unsent.is_empty() { return }
  connection.send(unsent)
  connection.flush()
  connection.mark_idle()
}

// Returns true if the guest quit, and false if they were cut off for not reading.
fn serve_guest(edit connection: listener.Connection, name: Name, edit unsent: List<u8>) -> Bool {
  tasks.cancel_when(
    () => converse(edit connection, name, edit unsent),
    () => wait_until_overdue(name),
  ) catch :draining {
    // Any read that's canceled fails in this way.
    if listener.is_draining() { fail listener.EndReason.draining }
    false
  }
}

// Mail is sent by a task of its own, so that commands don't wait for it to be read. `unsent` is
// what that task has taken from the outbox and not yet sent. Returns whether the guest quit.
fn converse(edit connection: listener.Connection, name: Name, edit unsent: List<u8>) -> Bool {
  socket = connection.socket
  loop {
    return tasks.cancel_when_with(
      edit unsent,
      () => take_commands(edit connection, name),
      bytes => send_mail(socket, name, edit bytes),
    ) catch :too_long {
      connection.skip_line()

      // For a guest who had kept up, this comes before the mail that arrived during the line.
      if unsent.is_empty() { unsent.extend("{too_long}\n") } else { state.answer(name, too_long) }
      continue
    }
  }
}

// Returns once the guest's last mail is sent, a write times out or this is canceled.
fn send_mail(socket: net.ConnId, name: Name, edit unsent: List<u8>) {
  var is_last = false
  loop {
    (outcome, sent) = net.write_counted(socket, unsent, guest_timeout)

    // If the client has gone, its mail is dropped, but the commands that it sent still count.
    unsent.remove_range(0, if outcome is :closed { unsent.size } else { sent })
    if is_last or not unsent.is_empty() { return }
    if not state.mail_signal(name).wait_until(forever, () => state.has_mail(name)) { return }

    outbox = state.take_outbox(name)
    unsent.extend(outbox.text())
    is_last = outbox.is_last
  }
}

// Returns true once the guest quits, or false if it's canceled while they're too far behind.
fn take_commands(edit connection: listener.Connection, name: Name) -> Bool {
  // No request is carried out for a guest who is too far behind, or has been told so.
  claim before state.ask(asker, _) { last wait_until_caught_up(asker) returned true }

  loop {
    line = next_line(edit connection, name) else []
    if not wait_until_caught_up(name, forever) { return false }
    if line.trim().is_empty() { continue }
    typed = command.parse(line) catch mistake {
      state.answer(name, "! {mistake.advice}")
      continue
    }

    match typed {
      :request(request) => state.ask(name, request)
      :help => state.answer(name, screen.help())
      :quit => return true
    }
  }
}

// Returns once the guest has been too far behind for too long, or this is canceled.
fn wait_until_overdue(name: Name) {
  while state.backlog_signal(name).wait_until(forever, () => state.is_too_far_behind(name)) {
    if not wait_until_caught_up(name, time_to_catch_up) { return }
  }
}

// Returns false if the time runs out or this is canceled.
fn wait_until_caught_up(name: Name, timeout: Duration) -> Bool {
  state.backlog_signal(name).wait_until(timeout, () => not state.is_too_far_behind(name))
}

// Returns none if there's no room for another guest.
fn ask_name(edit connection: listener.Connection) -> Guest? {
  // Nobody comes in without using up one of their address's visits.
  claim before state.join(_) { last rate.spend(visits, _, 1) returned true }

  // Nobody uses up, or is refused for, the visits of another address.
  claim before rate.spend(_, key, _) {
    last listener.Connection.source(_) returned source and key == "{source}"
  }

  connection.send("Welcome to Carousel Musical Chairs! What's your name?\n")
  loop {
    connection.mark_idle()  // A shutdown doesn't wait for a connection that is between requests.
    name = command.parse_name(connection.read_line(max_line_size)) else {
      connection.send("! A name is up to {max_name_size} letters and digits, a letter first.\n")
      continue
    }

    if not rate.spend(visits, "{connection.source()}", 1) {
      connection.send("! Too many have come in from your address. Try again in a moment.\n")
      continue
    }

    return state.join(name) catch refusal {
      match refusal {
        :name_taken => {
          connection.send("! That name is taken. Try another.\n")
          continue
        }
        :hall_full => {
          connection.send("! The fairground is full.\n")
          none
        }
      }
    }
  }
}

// Returns none if the guest falls too far behind first.
fn next_line(edit connection: listener.Connection, name: Name) -> List<u8>? {
  connection.mark_idle()
  connection.read_line_or(
    max_line_size,
    state.backlog_signal(name),
    () => state.is_too_far_behind(name),
  )
}

// The listener calls this whenever a connection ends, unless handle_connection returned normally.
pub fn send_goodbye(socket: net.Conn, reason: listener.EndReason) {
  match reason {
    :full => _ = Net.write(socket, "! The fairground is full.\n")
    :too_long => _ = Net.write(socket, "{too_long}\n")
    :idle => _ = Net.write(socket, "You've been quiet for too long. Goodbye.\n")
    :draining => _ = Net.write(socket, "The fairground is closing. Goodbye.\n")
    :stopped(_) | :closed | :aborted => {}
  }
}
