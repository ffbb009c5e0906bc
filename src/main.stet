// carousel --listen HOST:PORT [--gathering 30s] [--choosing 60s] [--pause 15s]
//
// Hosts Carousel Musical Chairs for players who connect with a line-by-line client.

import cli
import net
import tasks
import server/listener
import ./hall { Timing }
import ./session
import ./state { Shared }

// The hall only ever rolls the new dice that `catch_up` gives it.
claim never uses hall.Hall.advance except [state.State.catch_up]

// The hall has done all that's due by the time it deals with a request.
claim before hall.Hall.handle(_, _, _, now) {
  any hall.Hall.advance(_, time, _) returned _ { time == now }
}

// The only way into the hall is the one that counts visits.
claim never uses hall.Hall.join except [session.ask_name]

type Wait = Duration where it > 0s

data Options is cli.Cli {
  listen: net.Address,    // where players connect
  gathering: Wait = 30s,  // how long to wait for more players once there are enough
  choosing: Wait = 60s,   // how long players have to make their lists
  pause: Wait = 15s,      // how long the break between rounds lasts
}

// The exit code is 2 for a bad option, and 1 for any other failure.
fn main() {
  Options { listen: address, gathering, choosing, pause } = cli.read<Options>("carousel")
  with Shared = state.new(Timing { gathering, choosing, pause }) {
    has_listened = listener.serve(
      address.host,
      address.port,
      session.options,
      port => Console.line("listening on {address.line_with_port(port)}"),
      connection => session.handle_connection(edit connection),
      session.send_goodbye,
      background: state.keep_time,
    )
    if not has_listened { tasks.quit(1) }
  }
}
