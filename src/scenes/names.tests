// Giving a name, and being let into the hall.
import tasks
import server/scenarios { close, wait, write_bytes }
import ./stage { join, receive, send, welcome, with_server }

test "guests see each other come and go" with scenarios {
  with_server(() => {
    expect receive("ann") == welcome
    join("ann")
    join("bob")
    expect send("ann", "who\n") == "bob arrives.\nHere: ann, bob.\n"

    reply = write_bytes("bob", "quit\r\n", 1s)
    expect reply.bytes() == "Goodbye.\n" and reply.is_closed()
    expect receive("ann") == "bob leaves.\n"
  })
}

test "a name has to be plain and free, and is freed when its connection drops" with scenarios {
  with_server(() => {
    join("ann")
    expect receive("other") == welcome
    expect send("other", "a b\n") == "! A name is up to 12 letters and digits, a letter first.\n"
    expect send("other", "ANN\n") == "! That name is taken. Try another.\n"
    close("ann")
    wait(1s)
    expect send("other", "ann\n").starts_with("Hello, ann.")
  })
}

test "only one of several clients gets a name that they ask for at once" with scenarios {
  with_server(() => {
    replies = simulate(only: [], () => tasks.map_index(3, i => send("client-{i}", "ann\n")))
    expect replies.count(reply => reply.contains("Hello, ann.")) == 1
    expect replies.count(reply => reply.contains("That name is taken")) == 2
  })
}

test "the hall turns away the guest after the hundredth" with scenarios {
  with_server(() => {
    for number in 0..100 { join("guest{number}") }
    reply = write_bytes("late", "late\n", 1s)
    expect reply.bytes().ends_with("! The fairground is full.\n") and reply.is_closed()
  })
}

test "a client's first line is its name, even if that's a command" with scenarios {
  with_server(() => {
    greeting = "Hello, quit. Type `help` for the rules, or `ready` to play the next game.\n"
    expect send("client", "quit\n") == "{welcome}{greeting}Here: quit.\n"
    help = send("client", "help\n")
    expect help.starts_with("You walk beside a carousel") and send("client", "?\n") == help

    reply = write_bytes("client", "quit\n", 1s)
    expect reply.bytes() == "Goodbye.\n" and reply.is_closed()
  })
}
