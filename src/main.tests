// Starting and stopping the server. What its guests see is tested in scenes/.
import server/scenarios { checkpoint, close, kill, send_sigterm, start, wait }
import ./scenes/stage { four, join, receive, start_game, with_server }

test "a shutdown says goodbye, and doesn't wait for an idle guest" with scenarios {
  with_server(() => {
    join("ann")
    since = checkpoint()
    send_sigterm()
    expect since.exit_codes() == [0]
    expect checkpoint().at - since.at < 1000
    expect receive("ann") == "The fairground is closing. Goodbye.\n"
  })
}

test "the first deal is different each time that the server starts" with scenarios {
  with_server(() => {
    var pictures = Set<Text>(), stops = Set<Text>()
    for _ in 0..12 {
      screen = start_game(four)[0]
      pictures.add(screen.lines().filter(line => line.ends_with("a beat")).join("\n"))
      wait(60s)
      stops.add(receive("ann").lines().first_where(line => line.starts_with("***")) else "")

      kill()
      for name in four { close(name) }
      start([])
    }

    expect pictures.size == 12 and stops.size >= 4
  })
}
