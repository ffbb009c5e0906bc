// Handles one connection: it asks for a name, and then passes commands in and mail out.
import net
import tasks
import server/listener
import server/rate
import ./command { Name, max_name_size }
import ./hall { max_guests }
import ./screen
import ./state { Guest }

const max_line_size = 256
const guest_idle_timeout = 1h  // This is long enough to watch a whole game in silence.

// Other guests hear of each visit, so an address may only make so many. A whole hall can still come
// in from one at once, with room for as many names again that turn out to be taken.
const visits = rate.Rate { name: "visits", n: 1, per: 1s, burst: 2 * max_guests }

pub const options: listener.Options = listener.Options {
  shutdown_timeout: 4s,
  limits: tasks.Limits { cpu: :per_slice(10s), memory: 16 << 20 },
}

pub fn handle_connection(edit connection: listener.Connection) {
  // Once a guest has been handed their last mail, they get no more, and nothing more is read.
  claim after state.take_outbox(_) returned outbox {
    if outbox.is_last { state.take_outbox never called and next_line never called }
  }

  guest = ask_name(edit connection) else return
  connection.idle_timeout = guest_idle_timeout
  loop {
    outbox = state.take_outbox(guest.name)
    connection.send(outbox.text())
    if outbox.is_last { return }

    line = next_line(edit connection, guest.name) else continue
    if line.trim().is_empty() { continue }
    typed = command.parse(line) catch mistake {
      connection.send("! {mistake.advice}\n")
      continue
    }

    match typed {
      :request(request) => state.change_hall((hall, now) => hall.handle(guest.name, request, now))
      :help => connection.send("{screen.help()}\n")
      :quit => return connection.send("Goodbye.\n")
    }
  }
}

// Returns none if there's no room for another guest.
fn ask_name(edit connection: listener.Connection) -> Guest? {
  // Nobody comes in without using up one of their address's visits.
  claim before state.join(_) { last rate.spend(visits, _, 1) returned true }

  // Nobody uses up, or is refused for, the visits of another address.
  claim before rate.spend(_, key, _) {
    last listener.Connection.source(_) returned source and key == "{source}"
  }

  connection.send("Welcome to Carousel Musical Chairs! What's your name?\n")
  loop {
    connection.mark_idle()  // A shutdown doesn't wait for a connection that is between requests.
    name = command.parse_name(connection.read_line(max_line_size)) else {
      connection.send("! A name is up to {max_name_size} letters and digits, a letter first.\n")
      continue
    }

    if not rate.spend(visits, "{connection.source()}", 1) {
      connection.send("! Too many have come in from your address. Try again in a moment.\n")
      continue
    }

    return state.join(name) catch refusal {
      match refusal {
        :name_taken => {
          connection.send("! That name is taken. Try another.\n")
          continue
        }
        :hall_full => {
          connection.send("! The fairground is full.\n")
          none
        }
      }
    }
  }
}

// Returns none if there's mail to send first, or if the line was too long.
fn next_line(edit connection: listener.Connection, name: Name) -> List<u8>? {
  connection.mark_idle()
  connection.read_line_or(
    max_line_size,
    state.mail_for(name),
    () => state.has_mail(name),
  ) catch :too_long {
    connection.skip_line()
    connection.send("! That line is too long.\n")
    none
  }
}

// The listener calls this whenever a connection ends, unless handle_connection returned normally.
pub fn send_goodbye(socket: net.Conn, reason: listener.EndReason) {
  match reason {
    :full => _ = Net.write(socket, "! The fairground is full.\n")
    :too_long => _ = Net.write(socket, "! That line is too long.\n")
    :idle => _ = Net.write(socket, "You've been quiet for too long. Goodbye.\n")
    :draining => _ = Net.write(socket, "The fairground is closing. Goodbye.\n")
    :stopped(_) | :closed | :aborted => {}
  }
}
