// What guests may `say`, and who hears it.
import tasks
import server/scenarios { checkpoint, wait, write_bytes }
import ./stage { four, join, receive, send, start_game, wait_until, welcome, with_server }

const not_plain = "! Say 1 to 120 plain characters, as in: say good luck\n"
const too_soon = "! Wait a moment before you say more.\n"

test "everyone who is here is told what's said, and nobody who comes later" with scenarios {
  with_server(() => {
    for name in four[..2] { join(name) }
    _ = receive("ann")
    expect send("ann", "SAY   Wait for Cy,   Bob!  \n") == "ann says: Wait for Cy, Bob!\n"
    expect receive("bob") == "ann says: Wait for Cy, Bob!\n"
    expect send("cy", "cy\r\n").ends_with("next game.\nHere: ann, bob, cy.\n")
    expect send("cy", "say hi\r\n") == "cy says: hi\n"
    for name in four[..2] { expect receive(name) == "cy arrives.\ncy says: hi\n" }
  })
}

test "only 1 to 120 plain characters are heard, and a refusal starts no wait" with scenarios {
  with_server(() => {
    for name in four[..2] { join(name) }
    _ = receive("ann")
    longest = "x".repeat(120)
    refused = "say\nsay {longest}x\nsay café\nsay a\u{1b}[2J\nsay a\rbob says: b\n"
    expect send("ann", "{refused}say {longest}\n") == "{not_plain.repeat(5)}ann says: {longest}\n"
    expect send("ann", "sayhi\n") == "! That isn't a command. Type `help` to see them.\n"
    expect send("ann", "say {"x".repeat(300)}\n") == "! That line is too long.\n"
    expect receive("bob") == "ann says: {longest}\n"
  })
}

test "each guest has a wait of their own, which a refusal doesn't restart" with scenarios {
  with_server(() => {
    for name in four[..2] { join(name) }
    _ = receive("ann")
    since = checkpoint().at
    expect send("ann", "say one\n") == "ann says: one\n"
    wait_until(since, 1s)
    expect send("ann", "say two\nsay\n") == "{too_soon}{not_plain}"
    expect send("bob", "say three\n") == "ann says: one\nbob says: three\n"
    wait_until(since, 2s)
    expect send("ann", "say four\n") == "bob says: three\nann says: four\n"
    expect receive("bob") == "ann says: four\n"
  })
}

test "what players say is heard by all, and changes no list and no deadline" with scenarios {
  with_server(() => {
    _ = start_game(four)
    since = checkpoint().at
    join("eve")
    plan = send("ann", "try camel\n").lines()[0] + "\n"
    for name in four + ["eve"] { _ = receive(name) }

    wait(20s)
    clue = "Your clue: The music stops before beat 8."
    for (speaker, words) in [("ann", clue), ("bob", "try bear")] {
      _ = write_bytes(speaker, "say {words}\n", 0s)
      for name in four + ["eve"] { expect receive(name) == "{speaker} says: {words}\n" }
    }

    expect send("ann", "look\n").contains(plan)
    wait_until(since, 58s)
    expect receive("eve") == ""
    wait(2s)
    story = receive("eve")
    expect story.starts_with("\n*** The music stops") and story.contains("bob just keeps walking.")
    expect story.contains(" the camel (") and not story.contains("bear")
  })
}

test "someone who is watching can't bury a player's clue with talk, and is told so" with scenarios {
  with_server(() => {
    _ = start_game(four)
    for name in ["eve", "fay"] { join(name) }
    expect send("eve", "say Go bob!\n")
      == "fay arrives.\neve says: Go bob!\nThose still in the game can't hear you.\n"
    expect send("eve", "say again\n") == too_soon
    expect receive("fay") == "eve says: Go bob!\n"
    for name in four { expect receive(name) == "" }

    _ = write_bytes("ann", "say hi\n", 0s)
    for name in four + ["eve", "fay"] { expect receive(name) == "ann says: hi\n" }
  })
}

test "a command that's only said isn't carried out, and no computer answers" with scenarios {
  with_server(() => {
    join("ann")
    _ = send("ann", "fill\n")
    expect send("ann", "say quit\n") == "ann says: quit\n"
    wait(5s)
    expect send("ann", "who\n")
      == "Here: ann (playing), bot-ada (playing), bot-ben (playing), bot-col (playing).\n"
  })
}

test "a client with no name can't talk or listen" with scenarios {
  with_server(() => {
    join("ann")
    expect send("other", "say hello\n")
      == "{welcome}! A name is up to 12 letters and digits, a letter first.\n"
    expect send("ann", "say hi\n") == "ann says: hi\n"
    expect receive("other") == ""
  })
}

test "guests who all talk at once are each heard once, in one order" with scenarios {
  with_server(() => {
    for name in four { join(name) }
    for name in four { _ = receive(name) }
    replies =
      simulate(only: [], () => tasks.map(four, name => send(name, "say I'm {name}\nsay again\n")))
    heard = replies.map(reply => reply.replace(too_soon, ""))
    expect replies.all(reply => reply.count(too_soon) == 1) and heard.all(text => text == heard[0])
    expect heard[0].lines().sorted().join("\n")
      == four.map(name => "{name} says: I'm {name}").join("\n")
  })
}
