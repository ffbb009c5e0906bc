// Starting a game, and playing or watching its rounds.
import tasks
import server/scenarios { close, wait, write_bytes }
import /src/referee
import ./stage { four, join, receive, restart, send, start_game, with_server }

// Plays round 1 on one fresh server after another, until a deal seats all of these riders. Each
// tries for a different animal, and the rest of the four list nothing, or have left. Returns what
// each player heard, and leaves the game in its break.
fn seat_in_round_one(riders: [Text], leaver: Text? = none) -> Map<Text, Text> {
  for _ in 0..200 {
    restart()
    _ = start_game(four)
    if leaver is some(name) { close(name) }
    players = four.filter(name => name != leaver)
    for place, name in riders {
      _ = write_bytes(name, "try {["bear", "camel", "dragon"][place]}\n", 0s)
    }

    if riders.size < players.size { wait(60s) }
    heard = Map.of(players, name => (name, receive(name)))
    if riders.all(name => heard[name].contains("\n{name} rides the ")) { return heard }
  }

  panic("no deal seated them")
}

test "the game starts as soon as four guests are all ready" with scenarios {
  with_server(() => {
    for screen in start_game(four) {
      expect screen.count("=== Round 1 ===") == 1 and screen.count("Your clue: ") == 1
    }

    expect send("ann", "ready\n") == "! You're still in this game.\n"
    expect send("ann", "try swan\n") == "! The swan isn't on the carousel.\n"
    expect send("ann", "try b c d\n") == "! You can list 2 animals at most.\n"
    expect send("ann", "try b c\n")
      == "You'll walk at a steady pace and try for the bear, then the camel.\nann has chosen.\n"
    expect send("ann", "try d fast\n") == "You'll walk at a fast pace and try for the dragon.\n"
    expect receive("bob") == "ann has chosen.\n"
  })
}

test "a guest who isn't ready delays the start by 30 seconds, and then watches" with scenarios {
  with_server(() => {
    join("eve")
    _ = start_game(four)
    wait(25s)
    expect receive("eve").ends_with("The game starts in 30 seconds. Type `ready` to be in it.\n")
    wait(5s)
    watched = receive("eve")
    expect watched.contains("=== Round 1 ===") and not watched.contains("clue")
    expect send("eve", "try bear\n") == "! You aren't in a round just now.\n"
  })
}

test "a latecomer can read the rules and watch the game" with scenarios {
  with_server(() => {
    _ = start_game(four)
    expect send("eve", "eve\n").ends_with("A game is under way. Type `look` to see it.\n")
    expect send("eve", "help\n").contains("You can dash 7 steps")
    expect send("eve", "help\n").contains("\n  say good luck ")
    watched = send("eve", "look\n")
    expect watched.contains("=== Round 1 ===") and not watched.contains("clue")
  })
}

test "a mistake is refused to the player alone, and leaves their list as it was" with scenarios {
  with_server(() => {
    _ = start_game(four)
    _ = send("ann", "try bear\n")
    for name in four[1..] { _ = receive(name) }
    for (line, refusal) in [
      ("try", "! Name your animals, best first, as in: try lion swan\n"),
      ("try yak", "! There's no such animal.\n"),
      ("try b b", "! You listed the bear twice.\n"),
      ("try b slow fast", "! You can only walk at one pace.\n"),
      ("vote jig", "! Name one tune, as in: vote tango\n"),
    ] {
      expect send("ann", "{line}\n") == refusal
    }

    for name in four[1..] { expect receive(name) == "" }
    expect send("ann", "look\n").contains("\nYou'll walk at a steady pace and try for the bear.\n")
  })
}

test "players who all grab one animal at once stop the music once, and one at most rides"
    with scenarios {
  with_server(() => {
    _ = start_game(four)
    replies = simulate(only: [], () => tasks.map(four, name => send(name, "try bear\n")))
    stories = replies.map(reply => reply.cut_text("*** The music stops").1 else "")
    expect stories.all(story => story == stories[0]) and stories[0].count("***") == 1
    expect stories[0].count("rides the bear") + stories[0].count("Nobody got a seat") == 1
  })
}

test "silent players hold up a round for a minute at most" with scenarios {
  with_server(() => {
    _ = start_game(four)
    wait(58s)
    expect receive("ann") == ""
    wait(2s)
    expect receive("ann").ends_with("Nobody wins this game. Type `ready` to play the next one.\n")
  })
}

test "the last player who is still connected wins" with scenarios {
  with_server(() => {
    _ = start_game(four)
    for name in four[1..] { close(name) }
    expect receive("ann").contains("ann wins the game!")
  })
}

test "if a player leaves and the rest all get a seat, nobody is out and an animal goes"
    with scenarios {
  with_server(() => {
    for _, heard in seat_in_round_one(four[..3], leaver: "dee") {
      expect heard.ends_with("\nEveryone got a seat.\nThe next round starts in 15 seconds.\n")
      expect not heard.contains("Out:") and not heard.contains("vote")
    }

    wait(15s)
    for name in four[..3] {
      screen = receive(name)
      expect screen.count("The attendant takes away") == 1 and screen.contains("=== Round 2 ===")
      expect referee.players_on(screen).sorted() == four[..3]
      expect referee.animals_on(screen).size == 2
    }
  })
}

test "a player who is out gets a ballot, and can still vote once they're in line" with scenarios {
  ballot = """
    You're out, so you help choose the next tune, as in: vote tango
      lullaby  gentle    ring speeds: outer 1, middle 3, inner 4
      waltz    lilting   ring speeds: outer 3, middle 4, inner 5
      tango    contrary  ring speeds: outer -1, middle 4, inner -2
      galop    wild      ring speeds: outer 5, middle 7, inner 6
    """
  with_server(() => {
    expect seat_in_round_one(four[..2])["cy"].contains("\n{ballot}\nThe next round starts")
    expect send("cy", "who\n") == "Here: ann (playing), bob (playing), cy (out), dee (out).\n"
    _ = send("cy", "ready\n")
    expect send("cy", "who\n") == "Here: ann (playing), bob (playing), cy (ready), dee (out).\n"
    expect send("cy", "vote t\n") == "You vote for the tango.\n"

    wait(15s)
    expect receive("ann").contains(
      "\nThe next tune was chosen with 1 vote.\n\n=== Round 2 ===\nThe organ plays a contrary tango"
    )
  })
}

test "with only the bear left, a chart asks for the last animal" with scenarios {
  with_server(() => {
    for _ in 0..50 {
      _ = seat_in_round_one(four[..2])
      wait(15s)
      screen = receive("ann")
      if referee.animals_on(screen) != ["bear"] { continue }
      expect screen.contains("\nList the last animal and a pace, as in: try bear slow\nThe music")
      return
    }

    panic("the bear was never the one left")
  })
}
