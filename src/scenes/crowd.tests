// A crowd plays whole games, and the referee judges them from what each guest sees.
import random
import server/scenarios { wait }
import /src/referee { Play, Ruling, is_computer }
import ./stage { join, receive, send, with_server }

const computers: List<Text> = [
  "bot-ada", "bot-ben", "bot-col", "bot-dot", "bot-eli", "bot-fay", "bot-gus", "bot-hal", "bot-ivy",
]

// Guests who act at random, and what each has been sent that hasn't been judged yet.
type Crowd {
  names: List<Text>,
  rng: random.Rng,
  is_stalling: Bool = false,  // whether they do their best to miss
  heard: Map<Text, Text> = Map(),
  ties: Int = 0,
  games_called_off: Int = 0,
  winners: List<List<Text>> = [],  // of each game
}

// Sends any command, and keeps the reply for `collect`.
fn Crowd.send_command(edit self, name: Str, line: Str) {
  reply = send(name, "{line}\n")
  @heard.get_or_insert(name, "").add(reply)
}

// Returns all that each guest has been sent since the last call.
fn Crowd.collect(edit self) -> Map<Text, Text> {
  Map.of(@names, name => (name, (@heard.swap_remove(name) else "") + receive(name)))
}

fn Crowd.play_game(edit self, people: [Text], empty_places: Size = 0) {
  players = people + computers[..empty_places]
  for name in people {
    is_filling = empty_places > 0 and name == people[0]
    @send_command(name, if is_filling { "fill {players.size}" } else { "ready" })
  }

  if people.size < 10 { wait(30s) }
  var screens = @collect(), still_in = copy players, seatless = 0
  loop {
    check_screens(screens, still_in)
    (ruling, endings) = @play_round(screens, still_in, seatless)
    still_in = ruling.still_in
    seatless = ruling.seatless
    if still_in.size <= 1 or still_in.all(name => is_computer(name)) {
      @winners.push(still_in)
      @games_called_off += Int(still_in.is_empty())
      outcome = if still_in is [winner] {
        "{winner} wins the game!"
      } else if still_in.is_empty() {
        "Nobody wins this game."
      } else {
        "The computers win the game!"
      }

      for _, ending in endings {
        expect ending.ends_with("\n{outcome} Type `ready` to play the next one.\n")
      }

      return
    }

    out = players.filter(name => not still_in.has(name))
    for name, ending in endings { expect ending.contains("You're out") == out.has(name) }
    votes = @vote(out)
    wait(15s)
    next_screens = @collect()
    for name, screen in next_screens { referee.check_changeover(screens[name], screen, votes) }
    screens = next_screens
  }
}

// Each person picks animals and a pace. Returns the referee's ruling, and what each guest heard
// after the music stopped.
fn Crowd.play_round(
  edit self,
  screens: Map<Text, Text>,
  players: [Text],
  seatless_before: Int,
) -> (Ruling, Map<Text, Text>) {
  people = players.filter(name => not is_computer(name))
  var plays = List<Play>()
  for name in people {
    (choices, pace) = @pick(screens[name])
    @send_command(name, "try {choices.join(" ")} {["slow", "steady", "fast"][pace - 1]}")
    plays.push(Play { name, screen: screens[name], choices, pace })
  }

  var endings = Map<Text, Text>()
  for guest, heard in @collect() {
    (before, ending) = heard.cut_text("\n*** ")
    endings[guest] = ending else panic("the music didn't stop")

    // Until then, a guest hears their own plan, and of the others only that they've chosen.
    expect before.count("You'll walk") == Int(players.has(guest))
    news = before.lines().filter(line => not line.starts_with("You'll walk"))
    expect news.join("\n") == people.map(name => "{name} has chosen.").join("\n")
  }

  story = endings[people[0]]
  for name in players.filter(name => is_computer(name)) {
    plays.push(referee.told_play(picture_in(screens[people[0]]), name, story))
  }

  for _, ending in endings { expect without_ballot(ending) == without_ballot(story) }
  ruling = referee.check_round(plays, story, seatless_before)
  @ties += ruling.ties
  (ruling, endings)
}

fn Crowd.pick(edit self, screen: Str) -> (List<Text>, Int) {
  if @is_stalling { return referee.worst_try(screen) }
  animals = referee.animals_on(screen)
  (@rng.sample(animals, if animals.size > 4 { 3 } else { 2 }), @rng.between(1, 3))
}

// Most guests try to vote, some of them twice. Returns the votes that should count.
fn Crowd.vote(edit self, out: [Text]) -> List<Text> {
  var votes = Map<Text, Text>()
  for name in @names {
    for _ in 0..@rng.below(3) {
      tune = ["lullaby", "waltz", "tango", "galop"][@rng.below(4)]
      expect send(name, "vote {tune}\n").starts_with("!") == not out.has(name)
      if out.has(name) { votes[name] = tune }
    }
  }

  votes.values()
}

// Everyone sees the same picture, and only those who are in see more, even if they look again.
fn check_screens(screens: Map<Text, Text>, still_in: [Text]) {
  picture = picture_in(screens.values()[0])
  expect referee.players_on(picture).sorted() == still_in.sorted()
  expect referee.animals_on(picture).size == still_in.size - 1
  for name, screen in screens {
    page = page_in(screen)
    expect page_in(send(name, "look\n")) == page
    if still_in.has(name) {
      expect picture_in(screen) == picture and screen.count("Your clue: ") == 1
      referee.check_chart(screen, name)
    } else {
      expect page == picture
    }
  }
}

fn page_in(screen: Str) -> Str {
  (screen.cut_text("=== Round").1 else panic("no round")).cut_text("The music stops when").0
}

fn picture_in(screen: Str) -> Str { page_in(screen).cut_text("Your clue: ").0 }

fn without_ballot(text: Str) -> List<Str> {
  text.lines()
    .filter(line => not line.starts_with("You're out") and not line.contains("ring speeds"))
}

test "a referee finds no fault in whole games of every size" with scenarios {
  set_time_limit(120s)
  with_server(() => {
    var crowd = Crowd { names: List.filled_by(11, number => "p{number}"), rng: random.new(1) }
    for name in crowd.names { join(name) }
    for _ in 0..2 {
      for count in 4..=10 { crowd.play_game(crowd.rng.sample(crowd.names, count)) }
    }

    expect crowd.ties > 0
  })
}

test "players who do their best to miss can't keep the carousel" with scenarios {
  set_time_limit(120s)
  with_server(() => {
    names: List<Text> = List.filled_by(11, number => "p{number}")
    var crowd = Crowd { names, rng: random.new(1), is_stalling: true }
    for name in crowd.names { join(name) }
    for count in 4..=10 { crowd.play_game(crowd.rng.sample(crowd.names, count)) }
    expect crowd.games_called_off > 0
  })
}

test "a referee finds no fault in games with computers" with scenarios {
  set_time_limit(120s)
  with_server(() => {
    var crowd = Crowd { names: List.filled_by(10, number => "p{number}"), rng: random.new(1) }
    for name in crowd.names { join(name) }
    for size in 4..=10 {
      for people in [1, size / 2, size - 1] {
        crowd.play_game(crowd.rng.sample(crowd.names, people), empty_places: size - people)
      }
    }

    expect crowd.winners.any(winners => winners.size > 1)
    expect crowd.winners.any(winners => winners is [winner] and is_computer(winner))
    expect crowd.winners.any(winners => winners is [winner] and not is_computer(winner))
  })
}
