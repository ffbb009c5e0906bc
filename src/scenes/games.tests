// Starting a game, and playing or watching its rounds.
import tasks
import server/scenarios { close, wait }
import ./stage { four, join, receive, send, start_game, with_server }

test "the game starts as soon as four guests are all ready" with scenarios {
  with_server(() => {
    for screen in start_game(four) {
      expect screen.count("=== Round 1 ===") == 1 and screen.count("Your clue: ") == 1
    }

    expect send("ann", "ready\n") == "! You're still in this game.\n"
    expect send("ann", "try swan\n") == "! The swan isn't on the carousel.\n"
    expect send("ann", "try b c d\n") == "! You can list 2 animals at most.\n"
    expect send("ann", "try b c\n")
      == "You'll walk at a steady pace and try for the bear, then the camel.\nann has chosen.\n"
    expect send("ann", "try d fast\n") == "You'll walk at a fast pace and try for the dragon.\n"
    expect receive("bob") == "ann has chosen.\n"
  })
}

test "a guest who isn't ready delays the start by 30 seconds, and then watches" with scenarios {
  with_server(() => {
    join("eve")
    _ = start_game(four)
    wait(25s)
    expect receive("eve").ends_with("The game starts in 30 seconds. Type `ready` to be in it.\n")
    wait(5s)
    watched = receive("eve")
    expect watched.contains("=== Round 1 ===") and not watched.contains("clue")
    expect send("eve", "try bear\n") == "! You aren't in a round just now.\n"
  })
}

test "a latecomer can read the rules and watch the game" with scenarios {
  with_server(() => {
    _ = start_game(four)
    expect send("eve", "eve\n").ends_with("A game is under way. Type `look` to see it.\n")
    expect send("eve", "help\n").contains("You can dash 7 steps")
    expect send("eve", "help\n").contains("\n  say good luck ")
    watched = send("eve", "look\n")
    expect watched.contains("=== Round 1 ===") and not watched.contains("clue")
  })
}

test "players who all grab one animal at once stop the music once, and one at most rides"
    with scenarios {
  with_server(() => {
    _ = start_game(four)
    replies = simulate(only: [], () => tasks.map(four, name => send(name, "try bear\n")))
    stories = replies.map(reply => reply.cut_text("*** The music stops").1 else "")
    expect stories.all(story => story == stories[0]) and stories[0].count("***") == 1
    expect stories[0].count("rides the bear") + stories[0].count("Nobody got a seat") == 1
  })
}

test "silent players hold up a round for a minute at most" with scenarios {
  with_server(() => {
    _ = start_game(four)
    wait(58s)
    expect receive("ann") == ""
    wait(2s)
    expect receive("ann").ends_with("Nobody wins this game. Type `ready` to play the next one.\n")
  })
}

test "the last player who is still connected wins" with scenarios {
  with_server(() => {
    _ = start_game(four)
    for name in four[1..] { close(name) }
    expect receive("ann").contains("ann wins the game!")
  })
}
