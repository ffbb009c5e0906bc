// Has a full hall talk at once on the built server, and plays a game of ten and then one against
// nine computers. One guest floods the server and never reads. A second server then has a game
// go on among onlookers who don't read. The program's path is in PROGRAM, and a free port is in
// PORT.
import error
import exec
import net
import settings
import sockets { Sockets }
import tasks

type Client { socket: net.Conn, unread: Text = "", result: Text = "" }

fn Client.send(self, line: Str) { @socket.add("{line}\n".bytes) }

// Returns the next line that has one of these in it.
fn Client.await_line(edit self, markers: [Str]) -> Text {
  loop {
    (line, rest) = @unread.cut('\n')
    if rest is some(after) {
      found = Text(line)
      @unread = Text(after)
      if markers.any(marker => found.contains(marker)) { return found }
    } else {
      @unread.add((@socket.next() else panic("the server hung up")).utf8_lossy())
    }
  }
}

fn join(port: net.Port, name: Str) -> Client {
  var client = Client { socket: net.connect("127.0.0.1", port) }
  client.send(name)
  _ = client.await_line(["Hello, {name}."])
  client
}

// Everyone says as much as they may, and has to hear each of the others once.
fn talk_at_once(edit clients: List<Client>) {
  speech = "x".repeat(120)
  for client in clients { client.send("say {speech}") }
  expected = List.filled_by(clients.size, number => "guest{number} says: {speech}").sorted()
  for edit client in clients {
    heard = expected.map(_ => client.await_line(["says:"]))
    if heard.sorted() != expected { panic("a guest didn't hear what everyone said") }
  }
}

// Follows the server's own example in each round, and returns the line that names the winner.
fn play_to_the_end(edit client: Client) -> Text {
  loop {
    line = client.await_line(["as in: try", "wins the game", "win the game", "Nobody wins"])
    client.send(line.cut_text("as in: ").1 else return line)
  }
}

// Returns the result, which every guest has to see.
fn play_game(edit clients: List<Client>) -> Text {
  tasks.each(edit clients, (_, client) => { client.result = play_to_the_end(edit client) })
  results = clients.map(client => client.result)
  if Set.of(results).size != 1 { panic("the guests didn't all see one result") }
  results[0]
}

fn play_in_a_full_hall(port: net.Port) {
  var clients = List<Client>()
  for number in 0..99 { clients.push(join(port, "guest{number}")) }
  flooder = join(port, "flooder")
  flooder.send("{"x".repeat(10 << 20)}\n{"help\n".repeat(10_000)}")

  talk_at_once(edit clients)
  for client in clients[..10] { client.send("ready") }
  if not play_game(edit clients).starts_with("guest") { panic("no guest won") }

  clients[0].send("fill 10")
  _ = clients[0].await_line(["bot-ivy"])
  result = play_game(edit clients)
  if not ["guest0 wins", "bot-", "The computers win"].any(start => result.starts_with(start)) {
    panic("no player won against the computers")
  }
}

// Comes in from one of twenty addresses, talks, asks for computers and leaves.
fn visit(port: net.Port, number: Size) {
  :ok(socket) = Sockets.open(:ipv4) else panic("couldn't open a socket")
  :done = Sockets.bind(socket, net.any_host("127.0.1.{1 + number % 20}"), 0)
    else panic("couldn't take an address")
  :connected = Sockets.connect(socket, "127.0.0.1", port) else panic("couldn't connect")
  var client = Client { socket }
  client.send("visitor{number.zero_pad(5)}\nsay {"x".repeat(120)}\nfill\nquit")
  _ = client.await_line(["Goodbye."])
}

fn play_among_guests_who_are_behind(port: net.Port) {
  var players = List<Client>(), onlookers = List<Client>()
  for name in ["dee", "ann", "bob", "cy"] { players.push(join(port, name)) }
  for player in players { player.send("ready") }
  for edit player in players { _ = player.await_line(["Your clue"]) }
  for number in 0..94 { onlookers.push(join(port, "onlooker{number.zero_pad(4)}")) }
  for number in 0..3000 { visit(port, number) }
  for edit player in players[1..] {
    player.send("try bear camel")
    _ = player.await_line(["You'll walk at a steady pace and try for the bear, then the camel."])
  }

  players.truncate(1)
  onlookers.clear()
  _ = players[0].await_line(["dee wins the game!"])
  for _ in 0..50 {
    players[0].send("who")
    if players[0].await_line(["Here: "]) == "Here: dee." { return }
    _ = tasks.sleep(100ms)
  }

  panic("a guest whose connection has ended is still here")
}

fn with_server(flags: [Text], scene: fn(net.Port) fails error.Error) {
  program = Env.get("PROGRAM") else panic("PROGRAM isn't set")
  port = settings.port("PORT") else panic("PORT isn't set")
  options: List<Text> = ["--listen", "127.0.0.1:{port}"]
  command = exec.any_program(program, options + flags)
  :started(server) = exec.start(command, exec.Start { output: :pipe, error: :inherit })
    else panic("the server didn't start")
  if Exec.stream(server, :output)?.next() is none { panic("the server didn't start") }

  scene(port)
  if exec.stop(server, :term, 10s) is not :exited(0) { panic("the server didn't stop cleanly") }
}

fn main() {
  with_server(["--pause", "50ms", "--gathering", "2s"], play_in_a_full_hall)
  with_server(["--choosing", "5m"], play_among_guests_who_are_behind)
}
