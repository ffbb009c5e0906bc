// These tests run the real main on a simulated network and clock.
import tasks
import server/scenarios { checkpoint, close, kill, send_sigterm, start, wait, write_bytes }
import ./scenes/stage {
  four, hint, join, receive, send, start_game, wait_until, welcome, with_server,
}

test "guests see each other come and go" with scenarios {
  with_server(() => {
    expect receive("ann") == welcome
    join("ann")
    join("bob")
    expect send("ann", "who\n") == "bob arrives.\nHere: ann, bob.\n"

    reply = write_bytes("bob", "quit\r\n", 1s)
    expect reply.bytes() == "Goodbye.\n" and reply.is_closed()
    expect receive("ann") == "bob leaves.\n"
  })
}

test "a name has to be plain and free, and is freed when its connection drops" with scenarios {
  with_server(() => {
    join("ann")
    expect receive("other") == welcome
    expect send("other", "a b\n") == "! A name is up to 12 letters and digits, a letter first.\n"
    expect send("other", "ANN\n") == "! That name is taken. Try another.\n"
    close("ann")
    wait(1s)
    expect send("other", "ann\n").starts_with("Hello, ann.")
  })
}

test "only one of several clients gets a name that they ask for at once" with scenarios {
  with_server(() => {
    replies = simulate(only: [], () => tasks.map_index(3, i => send("client-{i}", "ann\n")))
    expect replies.count(reply => reply.contains("Hello, ann.")) == 1
    expect replies.count(reply => reply.contains("That name is taken")) == 2
  })
}

test "a slip of the keyboard doesn't disconnect a guest" with scenarios {
  with_server(() => {
    join("ann")
    expect send("ann", "\ndance\n").starts_with("! That isn't a command.")
    expect send("ann", "{"x".repeat(5000)}\nwho\n") == "! That line is too long.\nHere: ann.\n"
  })
}

test "a client partway through a line that's too long is told nothing until it ends the line"
    with scenarios {
  with_server(() => {
    for name in ["bob", "ann"] { join(name) }
    expect send("ann", "who\n{"x".repeat(300)}") == "Here: bob, ann.\n"
    _ = send("bob", "say hi\n")
    expect receive("ann") == ""
    expect send("ann", "\n") == "! That line is too long.\nbob says: hi\n"
  })
}

test "the hall turns away the guest after the hundredth" with scenarios {
  with_server(() => {
    for number in 0..100 { join("guest{number}") }
    reply = write_bytes("late", "late\n", 1s)
    expect reply.bytes().ends_with("! The fairground is full.\n") and reply.is_closed()
  })
}

test "a shutdown says goodbye, and doesn't wait for an idle guest" with scenarios {
  with_server(() => {
    join("ann")
    since = checkpoint()
    send_sigterm()
    expect since.exit_codes() == [0]
    expect checkpoint().at - since.at < 1000
    expect receive("ann") == "The fairground is closing. Goodbye.\n"
  })
}

test "the game starts as soon as four guests are all ready" with scenarios {
  with_server(() => {
    for screen in start_game(four) {
      expect screen.count("=== Round 1 ===") == 1 and screen.count("Your clue: ") == 1
    }

    expect send("ann", "ready\n") == "! You're still in this game.\n"
    expect send("ann", "try swan\n") == "! The swan isn't on the carousel.\n"
    expect send("ann", "try b c d\n") == "! You can list 2 animals at most.\n"
    expect send("ann", "try b c\n")
      == "You'll walk at a steady pace and try for the bear, then the camel.\nann has chosen.\n"
    expect send("ann", "try d fast\n") == "You'll walk at a fast pace and try for the dragon.\n"
    expect receive("bob") == "ann has chosen.\n"
  })
}

test "a guest who isn't ready delays the start by 30 seconds, and then watches" with scenarios {
  with_server(() => {
    join("eve")
    _ = start_game(four)
    wait(25s)
    expect receive("eve").ends_with("The game starts in 30 seconds. Type `ready` to be in it.\n")
    wait(5s)
    watched = receive("eve")
    expect watched.contains("=== Round 1 ===") and not watched.contains("clue")
    expect send("eve", "try bear\n") == "! You aren't in a round just now.\n"
  })
}

test "players who all grab one animal at once stop the music once, and one at most rides"
    with scenarios {
  with_server(() => {
    _ = start_game(four)
    replies = simulate(only: [], () => tasks.map(four, name => send(name, "try bear\n")))
    stories = replies.map(reply => reply.cut_text("*** The music stops").1 else "")
    expect stories.all(story => story == stories[0]) and stories[0].count("***") == 1
    expect stories[0].count("rides the bear") + stories[0].count("Nobody got a seat") == 1
  })
}

test "silent players hold up a round for a minute at most" with scenarios {
  with_server(() => {
    _ = start_game(four)
    wait(58s)
    expect receive("ann") == ""
    wait(2s)
    expect receive("ann").ends_with("Nobody wins this game. Type `ready` to play the next one.\n")
  })
}

test "a silent client is dropped after a minute, or after an hour if it has a name" with scenarios {
  with_server(() => {
    join("ann")
    expect receive("nameless") == welcome
    wait(55s)
    expect not write_bytes("nameless", "", 1s).is_closed()
    wait(5s)
    expect write_bytes("nameless", "", 1s).is_closed()

    wait(58m)
    expect receive("ann") == ""
    wait(2m)
    expect receive("ann") == "You've been quiet for too long. Goodbye.\n"
  })
}

test "a line that's too long closes a connection that has no name" with scenarios {
  with_server(() => {
    reply = write_bytes("other", "{"x".repeat(300)}\n", 1s)
    expect reply.bytes().ends_with("! That line is too long.\n") and reply.is_closed()
  })
}

test "the last player who is still connected wins" with scenarios {
  with_server(() => {
    _ = start_game(four)
    for name in four[1..] { close(name) }
    expect receive("ann").contains("ann wins the game!")
  })
}

test "a latecomer can read the rules and watch the game" with scenarios {
  with_server(() => {
    _ = start_game(four)
    expect send("eve", "eve\n").ends_with("A game is under way. Type `look` to see it.\n")
    expect send("eve", "help\n").contains("You can dash 7 steps")
    expect send("eve", "help\n").contains("\n  say good luck ")
    watched = send("eve", "look\n")
    expect watched.contains("=== Round 1 ===") and not watched.contains("clue")
  })
}

test "guests who all talk and quit at once are each told goodbye last" with scenarios {
  with_server(() => {
    for name in four { join(name) }
    replies = simulate(only: [], () => tasks.map(four, name => send(name, "say bye\nquit\n")))
    for place, reply in replies {
      expect reply.count("{four[place]} says: bye\n") == 1 and reply.ends_with("\nGoodbye.\n")
    }
  })
}

test "the first deal is different each time that the server starts" with scenarios {
  with_server(() => {
    var pictures = Set<Text>(), stops = Set<Text>()
    for _ in 0..12 {
      screen = start_game(four)[0]
      pictures.add(screen.lines().filter(line => line.ends_with("a beat")).join("\n"))
      wait(60s)
      stops.add(receive("ann").lines().first_where(line => line.starts_with("***")) else "")

      kill()
      for name in four { close(name) }
      start([])
    }

    expect pictures.size == 12 and stops.size >= 4
  })
}
