// What the scenes share. A scene runs the real main on a simulated network and clock, and checks
// what its guests see.
import net
import server/scenarios { checkpoint, close, kill, start, wait, write_bytes }
import /src/main

pub const four: List<Text> = ["ann", "bob", "cy", "dee"]
pub const welcome = "Welcome to Carousel Musical Chairs! What's your name?\n"
pub const hint = "Type `fill` to have computers take the empty places.\n"

pub fn with_server(scenario: fn()) {
  scenarios.run(main.main, settings: ["--listen", "127.0.0.1:8090"], scenario)
}

// Swaps the server for a fresh one, which the four have yet to join.
pub fn restart() {
  for name in four { _ = receive(name) }  // Only a connection that has been opened can be closed.
  kill()
  for name in four { close(name) }
  start([])
}

// Sends text on the named connection, which stays open, and returns what arrives.
pub fn send(connection: Str, text: Str) -> Text {
  write_bytes(connection, text, 200ms).bytes().utf8_lossy()
}

pub fn receive(connection: Str) -> Text { send(connection, "") }

// Connects under a name, and reads the greeting.
pub fn join(name: Str) { expect send(name, "{name}\n").contains("Hello, {name}.") }

// Starts a game, and returns all that each player has been sent since joining.
pub fn start_game(names: [Text]) -> List<Text> {
  for name in names { join(name) }
  replies = names.map(name => send(name, "ready\n"))
  List.filled_by(names.size, i => replies[i] + receive(names[i]))
}

// Waits until this long after a checkpoint's time.
pub fn wait_until(since: Int, time: Duration) {
  wait(time - Duration.from_ms(checkpoint().at - since))
}

// Connects under a name, for a test that sets the pace of reading itself.
pub fn join_by_socket(name: Str) -> net.Conn {
  socket = net.connect("127.0.0.1", scenarios.port)
  socket.add("{name}\n")
  wait(100ms)
  socket
}

pub fn read_to_the_end(socket: net.Conn) -> Text {
  var heard = ""
  while socket.next() is some(bytes) { heard.add(bytes.utf8_lossy()) }
  heard
}
