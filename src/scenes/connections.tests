// Reading a client's lines, and ending its connection.
import tasks
import server/scenarios { wait, write_bytes }
import ./stage { four, join, join_by_socket, read_to_the_end, receive, send, welcome, with_server }

test "a slip of the keyboard doesn't disconnect a guest" with scenarios {
  with_server(() => {
    join("ann")
    expect send("ann", "\ndance\n").starts_with("! That isn't a command.")
    expect send("ann", "{"x".repeat(5000)}\nwho\n") == "! That line is too long.\nHere: ann.\n"
  })
}

test "a line may be 256 bytes, not counting its ending" with scenarios {
  with_server(() => {
    join("ann")
    for ending in ["\n", "\r\n"] {
      expect send("ann", "who{" ".repeat(253)}{ending}") == "Here: ann.\n"
      expect send("ann", "who{" ".repeat(254)}{ending}") == "! That line is too long.\n"
      expect send("ann", "who{ending}") == "Here: ann.\n"
    }
  })
}

test "a client partway through a line that's too long is told nothing until it ends the line"
    with scenarios {
  with_server(() => {
    for name in ["bob", "ann"] { join(name) }
    expect send("ann", "who\n{"x".repeat(300)}") == "Here: bob, ann.\n"
    _ = send("bob", "say hi\n")
    expect receive("ann") == ""
    expect send("ann", "\n") == "! That line is too long.\nbob says: hi\n"
  })
}

test "a guest who is behind is refused a long line after the mail that arrived during it"
    with scenarios {
  with_server(() => {
    join("bob")
    ann = join_by_socket("ann")

    // These answers are more than the network holds.
    ann.add("{"help\n".repeat(70)}{"x".repeat(300)}")
    wait(1s)
    _ = send("bob", "say hi\n")
    ann.add("\nquit\n")
    expect read_to_the_end(ann)
      .ends_with("leave\nbob says: hi\n! That line is too long.\nGoodbye.\n")
  })
}

test "a long line that's never ended isn't refused, and any mail that waited for it is lost"
    with scenarios {
  has_mail = each(false, true)
  with_server(() => {
    join("bob")
    ann = join_by_socket("ann")
    _ = ann.next()
    ann.add("x".repeat(300))
    wait(1s)
    _ = send("bob", if has_mail { "say hi\n" } else { "" })
    Net.shutdown(ann)
    expect receive("bob") == "ann leaves.\n"
    if has_mail { expect Net.peek(ann) is :broken } else { expect read_to_the_end(ann) == "" }
  })
}

test "a line that's too long closes a connection that has no name" with scenarios {
  with_server(() => {
    reply = write_bytes("other", "{"x".repeat(300)}\n", 1s)
    expect reply.bytes().ends_with("! That line is too long.\n") and reply.is_closed()
  })
}

test "a silent client is dropped after a minute, or after an hour if it has a name" with scenarios {
  with_server(() => {
    join("ann")
    expect receive("nameless") == welcome
    wait(55s)
    expect not write_bytes("nameless", "", 1s).is_closed()
    wait(5s)
    expect write_bytes("nameless", "", 1s).is_closed()

    wait(58m)
    expect receive("ann") == ""
    wait(2m)
    expect receive("ann") == "You've been quiet for too long. Goodbye.\n"
  })
}

test "guests who all talk and quit at once are each told goodbye last" with scenarios {
  with_server(() => {
    for name in four { join(name) }
    replies = simulate(only: [], () => tasks.map(four, name => send(name, "say bye\nquit\n")))
    for place, reply in replies {
      expect reply.count("{four[place]} says: bye\n") == 1 and reply.ends_with("\nGoodbye.\n")
    }
  })
}
