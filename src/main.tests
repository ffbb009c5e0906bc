// These tests run the real main on a simulated network and clock.
import tasks
import server/scenarios { checkpoint, close, send_sigterm, wait, write_bytes }

const welcome = "Welcome to Carousel Musical Chairs! What's your name?\n"

fn with_server(scenario: fn()) {
  scenarios.run(main, settings: ["--listen", "127.0.0.1:8090"], scenario)
}

// Sends text on the named connection, which stays open, and returns what arrives.
fn send(connection: Str, text: Str) -> Text {
  write_bytes(connection, text, 200ms).bytes().utf8_lossy()
}

fn receive(connection: Str) -> Text { send(connection, "") }

// Connects under a name, and reads the greeting.
fn join(name: Str) { expect send(name, "{name}\n").contains("Hello, {name}.") }

test "guests see each other come and go" with scenarios {
  with_server(() => {
    expect receive("ann") == welcome
    join("ann")
    join("bob")
    expect send("ann", "who\n") == "bob arrives.\nHere: ann, bob.\n"

    reply = write_bytes("bob", "quit\r\n", 1s)
    expect reply.bytes() == "Goodbye.\n" and reply.is_closed()
    expect receive("ann") == "bob leaves.\n"
  })
}

test "a name has to be plain and free, and is freed when its connection drops" with scenarios {
  with_server(() => {
    join("ann")
    expect receive("other") == welcome
    expect send("other", "a b\n") == "! A name is up to 12 letters and digits, a letter first.\n"
    expect send("other", "ANN\n") == "! That name is taken. Try another.\n"
    close("ann")
    wait(1s)
    expect send("other", "ann\n").starts_with("Hello, ann.")
  })
}

test "only one of several clients gets a name that they ask for at once" with scenarios {
  with_server(() => {
    replies = simulate(only: [], () => tasks.map_index(3, i => send("client-{i}", "ann\n")))
    expect replies.count(reply => reply.contains("Hello, ann.")) == 1
    expect replies.count(reply => reply.contains("That name is taken")) == 2
  })
}

test "a slip of the keyboard doesn't disconnect a guest" with scenarios {
  with_server(() => {
    join("ann")
    expect send("ann", "\ndance\n").starts_with("! That isn't a command.")
    expect send("ann", "{"x".repeat(5000)}\nwho\n") == "! That line is too long.\nHere: ann.\n"
  })
}

test "the hall turns away the guest after the hundredth" with scenarios {
  with_server(() => {
    for number in 0..100 { join("guest{number}") }
    reply = write_bytes("late", "late\n", 1s)
    expect reply.bytes().ends_with("! The fairground is full.\n") and reply.is_closed()
  })
}

test "a shutdown says goodbye, and doesn't wait for an idle guest" with scenarios {
  with_server(() => {
    join("ann")
    since = checkpoint()
    send_sigterm()
    expect since.exit_codes() == [0]
    expect checkpoint().at - since.at < 1000
    expect receive("ann") == "The fairground is closing. Goodbye.\n"
  })
}
