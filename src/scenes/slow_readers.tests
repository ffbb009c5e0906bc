// Guests who read slowly or not at all. They hold up nobody, and talk costs them nothing.
import net
import tasks
import server/scenarios { checkpoint, start, wait, write_bytes }
import ./stage {
  four, hint, join, join_by_socket, read_to_the_end, receive, send, start_game, wait_until,
  with_server,
}

// Reads this many bytes every quarter second, until it's canceled.
fn read_slowly(socket: net.Conn, size: Size) {
  var heard = List<u8>()
  while tasks.sleep(250ms) is :woke {
    if size > 0 { _ = Net.read(socket, edit heard, size) }
  }
}

fn join_onlookers(count: Size) -> List<Text> {
  names: List<Text> = List.filled_by(count, number => "onlooker{number.zero_pad(4)}")
  for name in names { join(name) }
  names
}

// Each of these guests says as much as they may, and reads all that they're sent.
fn chatter(names: [Text], time: Duration) {
  since = checkpoint().at
  for turn in 1..=time.ms() / 2050 {
    _ = tasks.map(names, name => send(name, "say {"x".repeat(120)}\n"))
    wait_until(since, turn * 2050ms)
  }
}

// Games in which nobody lists anything then go by fast enough to fill an outbox in a minute.
fn start_with_quick_games() {
  start(["--listen", "127.0.0.1:8090", "--gathering", "10ms", "--choosing", "10ms"])
}

// The four play until ann has been sent this much. An onlooker is sent all but her charts.
fn play_quick_games(total_size: Size) {
  var news_size = 0
  while news_size < total_size {
    for name in four { _ = write_bytes(name, "ready\n", 0s) }
    for name in four[1..] { _ = receive(name) }
    news_size += receive("ann").replace(hint, "").size  // The hint isn't sent to the others.
  }
}

test "a player who stops reading holds up nobody, and is cut off" with scenarios {
  with_server(() => {
    _ = start_game(four)
    for name in four[1..] { _ = send(name, "try bear\n") }

    // This asks for far more than the network and the outbox hold, and never reads it.
    _ = write_bytes("ann", "look\n".repeat(400), 0s)
    wait(55s)
    expect send("bob", "who\n")
      .ends_with("Here: ann (playing), bob (playing), cy (playing), dee (playing).\n")
    wait(10s)
    heard = receive("bob")
    expect heard.contains("*** The music stops") and heard.contains("ann leaves.")
  })
}

test "a guest who falls too far behind is told so, and disconnected" with scenarios {
  with_server(() => {
    start_with_quick_games()
    for name in four + ["slow"] { join(name) }
    since = checkpoint()
    _ = write_bytes("slow", "help\n".repeat(200), 0s)
    play_quick_games(100_000)
    expect checkpoint().at - since.at < 55_000
    expect send("ann", "who\n") == "Here: ann, bob, cy, dee, slow.\n"
    reply = write_bytes("slow", "", 1s)
    expect reply.bytes().ends_with("\nYou fell too far behind.\n") and reply.is_closed()
    expect send("ann", "who\n") == "slow leaves.\nHere: ann, bob, cy, dee.\n"
  })
}

test "a guest who has stopped reading stays for an hour, or for a minute once 64 KB behind"
    with scenarios {
  set_time_limit(120s)
  (news_size, helps, is_too_much) = each(
    (0, 0, false),
    (60_000, 0, false),
    (0, 50, false),
    (100_000, 0, true),
    (0, 70, true),
    (60_000, 50, true),
  )
  unfinished_line = "x".repeat(each(0, 100, 300))
  with_server(() => {
    start_with_quick_games()
    slow = join_by_socket("slow")
    for name in four { join(name) }

    // Talk fills the network in a little over four minutes, and the outbox in as many again.
    since = checkpoint().at
    chatter(four, 9m)
    slow.add("who\n{"help\n".repeat(helps)}{unfinished_line}")
    play_quick_games(news_size)
    if is_too_much {
      wait(61s)
    } else {
      wait(30m)
      for name in four { _ = send(name, "who\n") }

      // Nothing is sent during a line that's too long, which leaves only the hour of silence.
      wait_until(since, if unfinished_line.size > 256 { 68m } else { 63m })
      expect send("ann", "who\n") == "Here: slow, ann, bob, cy, dee.\n"
      wait(2m)
    }

    expect send("ann", "who\n") == "slow leaves.\nHere: ann, bob, cy, dee.\n"
    expect Net.peek(slow) is :broken
  })
}

test "a client that sends all of its commands before it reads gets each answer, in order"
    with scenarios {
  has_quit = each(true, false)
  with_server(() => {
    join("ann")
    commands = "help\ndance\n{"x".repeat(300)}\nwho\n"
    answers = send("ann", commands)
    _ = send("ann", "quit\n")

    // The network holds the first lot of answers, the outbox the second, and neither the third.
    for times in [1, 70, 200] {
      ann = join_by_socket("ann")
      _ = ann.next()
      ann.add(commands.repeat(times))
      if has_quit { ann.add("quit\n") } else { Net.shutdown(ann) }
      wait(30s)
      expect read_to_the_end(ann)
        == answers.repeat(times) + if has_quit { "Goodbye.\n" } else { "" }
    }
  })
}

test "a guest who keeps asking for more than they've read stays, so long as they read on"
    with scenarios {
  with_server(() => {
    ann = join_by_socket("ann")
    join("bob")
    ann.add("help\n".repeat(1000))
    tasks.cancel_when(() => wait(5m), () => read_slowly(ann, 512))
    expect send("bob", "who\n") == "Here: ann, bob.\n"
    _ = take ann
    expect receive("bob") == "ann leaves.\n"
  })
}

test "a flood of talk can't cost a slow reader their place in line" with scenarios {
  with_server(() => {
    join("ann")
    _ = send("ann", "ready\n")
    talkers = join_onlookers(60)

    // This is more than the network and the outbox hold together, and ann reads none of it yet.
    chatter(talkers, 53s)
    expect send("ann", "who\n").contains("\nHere: ann (ready), ")
    _ = send(talkers[0], "say Welcome back!\n")
    expect receive("ann") == "{talkers[0]} says: Welcome back!\n"
  })
}

test "seven minutes of talk don't cost a slow or suspended reader their place" with scenarios {
  set_time_limit(120s)
  pace = each(125, 0)
  with_server(() => {
    ann = join_by_socket("ann")
    ann.add("ready\n")
    join("bob")
    talkers = join_onlookers(20) + ["bob"]
    tasks.cancel_when(() => chatter(talkers, 7m), () => read_slowly(ann, pace))
    expect send("bob", "who\n").starts_with("Here: ann (ready), bob, ")
    ann.add("who\nquit\n")
    expect read_to_the_end(ann).contains("\nHere: ann (ready), bob, ")
  })
}

test "talk doesn't let anyone get in line ahead of a slow reader" with scenarios {
  set_time_limit(120s)
  with_server(() => {
    ann = join_by_socket("ann")
    join("bob")
    onlookers = join_onlookers(90)
    tasks.cancel_when(
      () => {
        chatter(onlookers + ["bob"], 150s)
        ann.add("ready\n")
        wait(1s)
        expect receive("bob") == "ann is ready for the next game (1 in line, 4 needed).\n"
        wait(4s)
        expect send("bob", "ready\n").starts_with("bob is ready for the next game (2 in line")
      },
      () => read_slowly(ann, 512),
    )
  })
}

test "however much talk a guest has yet to read, what they do takes effect within a second"
    with scenarios {
  set_time_limit(120s)

  // With no line, ann closes her sending side.
  (line, effect) = each(
    (some("try bear"), "ann has chosen."),
    (some("vote galop"), "chosen with 1 vote."),
    (some("ready"), "ann is ready for the next game"),
    (some("fill"), "ann asks for computer players."),
    (some("quit"), "ann leaves."),
    (none, "ann leaves."),
  )
  talk_time = each(150s, 5m)
  with_server(() => {
    phase = talk_time + 10s
    start(["--listen", "127.0.0.1:8090", "--choosing", "{phase}", "--pause", "{phase}"])
    join("wes")
    ann = join_by_socket("ann")
    players = join_onlookers(9)
    ann.add("ready\n")
    for name in players { _ = send(name, "ready\n") }
    since = checkpoint().at

    // Each list is a whole ring, so at least three get a seat.
    for place, name in players {
      _ = send(name, "try {["b e h", "c f l", "d g s"][place % 3]}\n")
    }

    // Unless she's to give a list, she goes out for want of one, and the talk is in the break.
    phases = if line == "try bear" { 1 } else { 2 }
    wait((phases - 1) * phase)
    tasks.cancel_when(() => chatter(players + ["wes"], talk_time), () => read_slowly(ann, 25))
    ann.add("help\nlook\nwho\ndance\nsay hi\nsay hi\n{"x".repeat(300)}\n")
    wait_until(since, phases * phase - 1.2s)
    _ = receive("wes")
    if line is some(text) { ann.add("{text}\n") } else { Net.shutdown(ann) }
    wait(1s)
    expect receive("wes").contains(effect)
  })
}
