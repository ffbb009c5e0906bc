// Asking for computers with `fill`, and playing against them.
import tasks
import server/scenarios { wait }
import /src/referee
import ./stage { four, hint, join, receive, send, welcome, with_server }

test "someone who is alone can play three computers at once" with scenarios {
  with_server(() => {
    join("ann")
    expect send("ann", "ready\n") == "ann is ready for the next game (1 in line, 4 needed).\n{hint}"
    expect send("ann", "help\n").contains("\n  fill 6 ")
    for size in ["3", "11", "six", "5 6"] {
      expect send("ann", "fill {size}\n") == "! Name a size from 4 to 10, as in: fill 6\n"
    }

    screen = send("ann", "fill\n")
    expect screen.starts_with(
      "You ask for a game of 4, with computers in the empty places.\n\n=== Round 1 ==="
    )
    expect referee.animals_on(screen).size == 3 and not screen.contains("has chosen.")
    expect send("ann", "who\n")
      == "Here: ann (playing), bot-ada (playing), bot-ben (playing), bot-col (playing).\n"
    expect send("ann", "fill\n") == "! You're still in this game.\n"

    heard = send("ann", "try bear\n")
    expect heard.count("has chosen.") == 1
    expect heard.contains("\nann has chosen.\n\n*** The music stops")
  })
}

test "with no game on the way, `look` says how to get one" with scenarios {
  with_server(() => {
    join("ann")
    expect send("ann", "look\n")
      == "A game needs 4 players, and has 0 so far. "
        + "Type `ready` to get in line, or `fill` to play with computers.\n"
    _ = send("ann", "ready\n")
    expect send("ann", "look\n")
      == "A game needs 4 players, and has 1 so far. Type `fill` to play with computers.\n"
    join("bob")
    _ = send("ann", "fill\n")
    expect send("ann", "look\n") == "The game starts in 30 seconds.\n"
  })
}

test "no guest can take a computer's name, and computers need no room in the hall" with scenarios {
  with_server(() => {
    expect send("guest0", "bot-ada\n")
      == "{welcome}! A name is up to 12 letters and digits, a letter first.\n"
    for number in 0..100 { join("guest{number}") }
    _ = send("guest99", "fill 10\n")
    wait(30s)
    expect referee.animals_on(receive("guest99")).size == 9
    names = "ada ben col dot eli fay gus hal ivy".words().map(name => "bot-{name} (playing)")
    expect send("guest99", "who\n").ends_with("guest98, guest99 (playing), {names.join(", ")}.\n")
  })
}

test "guests who all type `fill` at once get one game, of the largest size" with scenarios {
  with_server(() => {
    names = four[..3]
    for name in names { join(name) }
    replies = simulate(only: [], () => tasks.map_index(3, i => send(names[i], "fill {5 + i}\n")))
    for reply in replies {
      expect reply.count("asks for computer players.") == 2 and reply.count("=== Round") == 1
      expect referee.players_on(reply).sorted()
        == ["ann", "bob", "bot-ada", "bot-ben", "bot-col", "bot-dot", "cy"]
    }
  })
}
