// Starting and stopping the server. What its guests see is tested in scenes/.
import server/scenarios { checkpoint, run_command, send_sigterm, wait }
import ./scenes/stage { four, join, receive, restart, start_game, with_server }

test "a missing or bad option is named, and the exit code is 2" with scenarios {
  (arguments, option) = each(
    ("", "--listen"),
    ("--listen 127.0.0.1:8090 --choosing 0s", "--choosing"),
    ("--listen 127.0.0.1:8090 --pause soon", "--pause"),
  )
  scenarios.run(main, autostart: false, () => {
    outcome = run_command(arguments)
    expect outcome.exit_code == 2 and outcome.stderr.contains(option)
  })
}

test "on a port that another server has, it exits with 1 and never says that it's listening"
    with scenarios {
  with_server(() => {
    outcome = run_command("--listen 127.0.0.1:8090")
    expect outcome.exit_code == 1
    expect not (outcome.stdout + outcome.stderr).contains("listening on")
    join("ann")
  })
}

test "a shutdown says goodbye, and doesn't wait for an idle guest" with scenarios {
  with_server(() => {
    join("ann")
    since = checkpoint()
    send_sigterm()
    expect since.exit_codes() == [0]
    expect checkpoint().at - since.at < 1000
    expect receive("ann") == "The fairground is closing. Goodbye.\n"
  })
}

test "the first deal is different each time that the server starts" with scenarios {
  with_server(() => {
    var pictures = Set<Text>(), stops = Set<Text>()
    for _ in 0..12 {
      screen = start_game(four)[0]
      pictures.add(screen.lines().filter(line => line.ends_with("a beat")).join("\n"))
      wait(60s)
      stops.add(receive("ann").lines().first_where(line => line.starts_with("***")) else "")
      restart()
    }

    expect pictures.size == 12 and stops.size >= 4
  })
}
