// These tests run the real main on a simulated network and clock.
import tasks
import server/scenarios { checkpoint, close, kill, send_sigterm, start, wait, write_bytes }
import ./referee
import ./scenes/stage {
  four, hint, join, receive, send, start_game, wait_until, welcome, with_server,
}

test "guests see each other come and go" with scenarios {
  with_server(() => {
    expect receive("ann") == welcome
    join("ann")
    join("bob")
    expect send("ann", "who\n") == "bob arrives.\nHere: ann, bob.\n"

    reply = write_bytes("bob", "quit\r\n", 1s)
    expect reply.bytes() == "Goodbye.\n" and reply.is_closed()
    expect receive("ann") == "bob leaves.\n"
  })
}

test "a name has to be plain and free, and is freed when its connection drops" with scenarios {
  with_server(() => {
    join("ann")
    expect receive("other") == welcome
    expect send("other", "a b\n") == "! A name is up to 12 letters and digits, a letter first.\n"
    expect send("other", "ANN\n") == "! That name is taken. Try another.\n"
    close("ann")
    wait(1s)
    expect send("other", "ann\n").starts_with("Hello, ann.")
  })
}

test "only one of several clients gets a name that they ask for at once" with scenarios {
  with_server(() => {
    replies = simulate(only: [], () => tasks.map_index(3, i => send("client-{i}", "ann\n")))
    expect replies.count(reply => reply.contains("Hello, ann.")) == 1
    expect replies.count(reply => reply.contains("That name is taken")) == 2
  })
}

test "a slip of the keyboard doesn't disconnect a guest" with scenarios {
  with_server(() => {
    join("ann")
    expect send("ann", "\ndance\n").starts_with("! That isn't a command.")
    expect send("ann", "{"x".repeat(5000)}\nwho\n") == "! That line is too long.\nHere: ann.\n"
  })
}

test "a client partway through a line that's too long is told nothing until it ends the line"
    with scenarios {
  with_server(() => {
    for name in ["bob", "ann"] { join(name) }
    expect send("ann", "who\n{"x".repeat(300)}") == "Here: bob, ann.\n"
    _ = send("bob", "say hi\n")
    expect receive("ann") == ""
    expect send("ann", "\n") == "! That line is too long.\nbob says: hi\n"
  })
}

test "the hall turns away the guest after the hundredth" with scenarios {
  with_server(() => {
    for number in 0..100 { join("guest{number}") }
    reply = write_bytes("late", "late\n", 1s)
    expect reply.bytes().ends_with("! The fairground is full.\n") and reply.is_closed()
  })
}

test "a shutdown says goodbye, and doesn't wait for an idle guest" with scenarios {
  with_server(() => {
    join("ann")
    since = checkpoint()
    send_sigterm()
    expect since.exit_codes() == [0]
    expect checkpoint().at - since.at < 1000
    expect receive("ann") == "The fairground is closing. Goodbye.\n"
  })
}

test "the game starts as soon as four guests are all ready" with scenarios {
  with_server(() => {
    for screen in start_game(four) {
      expect screen.count("=== Round 1 ===") == 1 and screen.count("Your clue: ") == 1
    }

    expect send("ann", "ready\n") == "! You're still in this game.\n"
    expect send("ann", "try swan\n") == "! The swan isn't on the carousel.\n"
    expect send("ann", "try b c d\n") == "! You can list 2 animals at most.\n"
    expect send("ann", "try b c\n")
      == "You'll walk at a steady pace and try for the bear, then the camel.\nann has chosen.\n"
    expect send("ann", "try d fast\n") == "You'll walk at a fast pace and try for the dragon.\n"
    expect receive("bob") == "ann has chosen.\n"
  })
}

test "a guest who isn't ready delays the start by 30 seconds, and then watches" with scenarios {
  with_server(() => {
    join("eve")
    _ = start_game(four)
    wait(25s)
    expect receive("eve").ends_with("The game starts in 30 seconds. Type `ready` to be in it.\n")
    wait(5s)
    watched = receive("eve")
    expect watched.contains("=== Round 1 ===") and not watched.contains("clue")
    expect send("eve", "try bear\n") == "! You aren't in a round just now.\n"
  })
}

test "players who all grab one animal at once stop the music once, and one at most rides"
    with scenarios {
  with_server(() => {
    _ = start_game(four)
    replies = simulate(only: [], () => tasks.map(four, name => send(name, "try bear\n")))
    stories = replies.map(reply => reply.cut_text("*** The music stops").1 else "")
    expect stories.all(story => story == stories[0]) and stories[0].count("***") == 1
    expect stories[0].count("rides the bear") + stories[0].count("Nobody got a seat") == 1
  })
}

test "silent players hold up a round for a minute at most" with scenarios {
  with_server(() => {
    _ = start_game(four)
    wait(58s)
    expect receive("ann") == ""
    wait(2s)
    expect receive("ann").ends_with("Nobody wins this game. Type `ready` to play the next one.\n")
  })
}

test "a silent client is dropped after a minute, or after an hour if it has a name" with scenarios {
  with_server(() => {
    join("ann")
    expect receive("nameless") == welcome
    wait(55s)
    expect not write_bytes("nameless", "", 1s).is_closed()
    wait(5s)
    expect write_bytes("nameless", "", 1s).is_closed()

    wait(58m)
    expect receive("ann") == ""
    wait(2m)
    expect receive("ann") == "You've been quiet for too long. Goodbye.\n"
  })
}

test "a line that's too long closes a connection that has no name" with scenarios {
  with_server(() => {
    reply = write_bytes("other", "{"x".repeat(300)}\n", 1s)
    expect reply.bytes().ends_with("! That line is too long.\n") and reply.is_closed()
  })
}

test "the last player who is still connected wins" with scenarios {
  with_server(() => {
    _ = start_game(four)
    for name in four[1..] { close(name) }
    expect receive("ann").contains("ann wins the game!")
  })
}

test "a latecomer can read the rules and watch the game" with scenarios {
  with_server(() => {
    _ = start_game(four)
    expect send("eve", "eve\n").ends_with("A game is under way. Type `look` to see it.\n")
    expect send("eve", "help\n").contains("You can dash 7 steps")
    expect send("eve", "help\n").contains("\n  say good luck ")
    watched = send("eve", "look\n")
    expect watched.contains("=== Round 1 ===") and not watched.contains("clue")
  })
}

test "someone who is alone can play three computers at once" with scenarios {
  with_server(() => {
    join("ann")
    expect send("ann", "ready\n") == "ann is ready for the next game (1 in line, 4 needed).\n{hint}"
    expect send("ann", "help\n").contains("\n  fill 6 ")
    for size in ["3", "11", "six", "5 6"] {
      expect send("ann", "fill {size}\n") == "! Name a size from 4 to 10, as in: fill 6\n"
    }

    screen = send("ann", "fill\n")
    expect screen.starts_with(
      "You ask for a game of 4, with computers in the empty places.\n\n=== Round 1 ==="
    )
    expect referee.animals_on(screen).size == 3 and not screen.contains("has chosen.")
    expect send("ann", "who\n")
      == "Here: ann (playing), bot-ada (playing), bot-ben (playing), bot-col (playing).\n"
    expect send("ann", "fill\n") == "! You're still in this game.\n"

    heard = send("ann", "try bear\n")
    expect heard.count("has chosen.") == 1
    expect heard.contains("\nann has chosen.\n\n*** The music stops")
  })
}

test "with no game on the way, `look` says how to get one" with scenarios {
  with_server(() => {
    join("ann")
    expect send("ann", "look\n")
      == "A game needs 4 players, and has 0 so far. "
        + "Type `ready` to get in line, or `fill` to play with computers.\n"
    _ = send("ann", "ready\n")
    expect send("ann", "look\n")
      == "A game needs 4 players, and has 1 so far. Type `fill` to play with computers.\n"
    join("bob")
    _ = send("ann", "fill\n")
    expect send("ann", "look\n") == "The game starts in 30 seconds.\n"
  })
}

test "no guest can take a computer's name, and computers need no room in the hall" with scenarios {
  with_server(() => {
    expect send("guest0", "bot-ada\n")
      == "{welcome}! A name is up to 12 letters and digits, a letter first.\n"
    for number in 0..100 { join("guest{number}") }
    _ = send("guest99", "fill 10\n")
    wait(30s)
    expect referee.animals_on(receive("guest99")).size == 9
    names = "ada ben col dot eli fay gus hal ivy".words().map(name => "bot-{name} (playing)")
    expect send("guest99", "who\n").ends_with("guest98, guest99 (playing), {names.join(", ")}.\n")
  })
}

test "guests who all type `fill` at once get one game, of the largest size" with scenarios {
  with_server(() => {
    names = four[..3]
    for name in names { join(name) }
    replies = simulate(only: [], () => tasks.map_index(3, i => send(names[i], "fill {5 + i}\n")))
    for reply in replies {
      expect reply.count("asks for computer players.") == 2 and reply.count("=== Round") == 1
      expect referee.players_on(reply).sorted()
        == ["ann", "bob", "bot-ada", "bot-ben", "bot-col", "bot-dot", "cy"]
    }
  })
}

test "everyone who is here is told what's said, and nobody who comes later" with scenarios {
  with_server(() => {
    for name in four[..2] { join(name) }
    _ = receive("ann")
    expect send("ann", "SAY   Wait for Cy,   Bob!  \n") == "ann says: Wait for Cy, Bob!\n"
    expect receive("bob") == "ann says: Wait for Cy, Bob!\n"
    expect send("cy", "cy\r\n").ends_with("next game.\nHere: ann, bob, cy.\n")
    expect send("cy", "say hi\r\n") == "cy says: hi\n"
    for name in four[..2] { expect receive(name) == "cy arrives.\ncy says: hi\n" }
  })
}

const not_plain = "! Say 1 to 120 plain characters, as in: say good luck\n"
const too_soon = "! Wait a moment before you say more.\n"

test "only 1 to 120 plain characters are heard, and a refusal starts no wait" with scenarios {
  with_server(() => {
    for name in four[..2] { join(name) }
    _ = receive("ann")
    longest = "x".repeat(120)
    refused = "say\nsay {longest}x\nsay café\nsay a\u{1b}[2J\nsay a\rbob says: b\n"
    expect send("ann", "{refused}say {longest}\n") == "{not_plain.repeat(5)}ann says: {longest}\n"
    expect send("ann", "sayhi\n") == "! That isn't a command. Type `help` to see them.\n"
    expect send("ann", "say {"x".repeat(300)}\n") == "! That line is too long.\n"
    expect receive("bob") == "ann says: {longest}\n"
  })
}

test "each guest has a wait of their own, which a refusal doesn't restart" with scenarios {
  with_server(() => {
    for name in four[..2] { join(name) }
    _ = receive("ann")
    since = checkpoint().at
    expect send("ann", "say one\n") == "ann says: one\n"
    wait_until(since, 1s)
    expect send("ann", "say two\nsay\n") == "{too_soon}{not_plain}"
    expect send("bob", "say three\n") == "ann says: one\nbob says: three\n"
    wait_until(since, 2s)
    expect send("ann", "say four\n") == "bob says: three\nann says: four\n"
    expect receive("bob") == "ann says: four\n"
  })
}

test "what players say is heard by all, and changes no list and no deadline" with scenarios {
  with_server(() => {
    _ = start_game(four)
    since = checkpoint().at
    join("eve")
    plan = send("ann", "try camel\n").lines()[0] + "\n"
    for name in four + ["eve"] { _ = receive(name) }

    wait(20s)
    clue = "Your clue: The music stops before beat 8."
    for (speaker, words) in [("ann", clue), ("bob", "try bear")] {
      _ = write_bytes(speaker, "say {words}\n", 0s)
      for name in four + ["eve"] { expect receive(name) == "{speaker} says: {words}\n" }
    }

    expect send("ann", "look\n").contains(plan)
    wait_until(since, 58s)
    expect receive("eve") == ""
    wait(2s)
    story = receive("eve")
    expect story.starts_with("\n*** The music stops") and story.contains("bob just keeps walking.")
    expect story.contains(" the camel (") and not story.contains("bear")
  })
}

test "someone who is watching can't bury a player's clue with talk, and is told so" with scenarios {
  with_server(() => {
    _ = start_game(four)
    for name in ["eve", "fay"] { join(name) }
    expect send("eve", "say Go bob!\n")
      == "fay arrives.\neve says: Go bob!\nThose still in the game can't hear you.\n"
    expect send("eve", "say again\n") == too_soon
    expect receive("fay") == "eve says: Go bob!\n"
    for name in four { expect receive(name) == "" }

    _ = write_bytes("ann", "say hi\n", 0s)
    for name in four + ["eve", "fay"] { expect receive(name) == "ann says: hi\n" }
  })
}

test "a command that's only said isn't carried out, and no computer answers" with scenarios {
  with_server(() => {
    join("ann")
    _ = send("ann", "fill\n")
    expect send("ann", "say quit\n") == "ann says: quit\n"
    wait(5s)
    expect send("ann", "who\n")
      == "Here: ann (playing), bot-ada (playing), bot-ben (playing), bot-col (playing).\n"
  })
}

test "a client with no name can't talk or listen" with scenarios {
  with_server(() => {
    join("ann")
    expect send("other", "say hello\n")
      == "{welcome}! A name is up to 12 letters and digits, a letter first.\n"
    expect send("ann", "say hi\n") == "ann says: hi\n"
    expect receive("other") == ""
  })
}

test "guests who all talk at once are each heard once, in one order" with scenarios {
  with_server(() => {
    for name in four { join(name) }
    for name in four { _ = receive(name) }
    replies =
      simulate(only: [], () => tasks.map(four, name => send(name, "say I'm {name}\nsay again\n")))
    heard = replies.map(reply => reply.replace(too_soon, ""))
    expect replies.all(reply => reply.count(too_soon) == 1) and heard.all(text => text == heard[0])
    expect heard[0].lines().sorted().join("\n")
      == four.map(name => "{name} says: I'm {name}").join("\n")
  })
}

test "guests who all talk and quit at once are each told goodbye last" with scenarios {
  with_server(() => {
    for name in four { join(name) }
    replies = simulate(only: [], () => tasks.map(four, name => send(name, "say bye\nquit\n")))
    for place, reply in replies {
      expect reply.count("{four[place]} says: bye\n") == 1 and reply.ends_with("\nGoodbye.\n")
    }
  })
}

test "the first deal is different each time that the server starts" with scenarios {
  with_server(() => {
    var pictures = Set<Text>(), stops = Set<Text>()
    for _ in 0..12 {
      screen = start_game(four)[0]
      pictures.add(screen.lines().filter(line => line.ends_with("a beat")).join("\n"))
      wait(60s)
      stops.add(receive("ann").lines().first_where(line => line.starts_with("***")) else "")

      kill()
      for name in four { close(name) }
      start([])
    }

    expect pictures.size == 12 and stops.size >= 4
  })
}
