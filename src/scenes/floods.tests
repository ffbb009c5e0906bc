// A stranger who keeps coming and going, and the limit on each address's visits.
import fake_net
import net
import tasks
import server/scenarios { checkpoint, close, wait, write_bytes }
import ./stage { four, join, send, start_game, welcome, with_server }

// Comes in, gets in line and leaves, many times over and as fast as the server allows.
fn come_and_go(times: Size) {
  for _ in 0..times {
    _ = write_bytes("pest", "pestpestpest\nready\nquit\n", 0s)
    close("pest")
  }
}

// Gives a name from this address, and returns the reply. Named connections all share one address.
fn give_name_from(address: Str, name: Str) -> Text {
  fake_net.at(address)
  socket = net.connect("127.0.0.1", scenarios.port)
  fake_net.at("")
  expect socket.next()?.utf8_lossy() == welcome
  socket.add("{name}\n")
  socket.next()?.utf8_lossy() else ""
}

test "someone who keeps coming and going can't bury a player's clue or put them out"
    with scenarios {
  with_server(() => {
    _ = start_game(four)
    come_and_go(2000)
    for name in four {
      expect send(name, "who\n")
        == "Here: ann (playing), bob (playing), cy (playing), dee (playing).\n"
    }
  })
}

test "someone who keeps coming and going can't cost a slow reader their place in line"
    with scenarios {
  with_server(() => {
    join("ann")
    _ = send("ann", "ready\n")
    come_and_go(2000)
    expect send("ann", "who\n").lines().last() == "Here: ann (ready)."
  })
}

test "a whole hall can come in at once from one address, even if each first tries a taken name"
    with scenarios {
  with_server(() => {
    join("ann")
    replies = tasks.map_index(99, number => send("guest{number}", "ann\nguest{number}\n"))
    expect replies.all(reply => reply.contains("Hello, guest"))
  })
}

test "an address that has used up its visits gets another in a second" with scenarios {
  with_server(() => {
    come_and_go(300)
    expect send("ann", "ann\n")
      == "{welcome}! Too many have come in from your address. Try again in a moment.\n"
    wait(1s)
    join("ann")
  })
}

test "an address that has used up its visits keeps nobody else out" with scenarios {
  with_server(() => {
    come_and_go(300)
    since = checkpoint()
    expect send("stranger", "stranger\n")
      == "{welcome}! Too many have come in from your address. Try again in a moment.\n"

    // An allowance that they shared with the stranger could have regained one visit, but not two.
    for name in ["ann", "bob"] {
      expect give_name_from("192.0.2.7", name).starts_with("Hello, {name}.")
    }

    expect checkpoint().at - since.at < 1000
  })
}
