// The words that the server sends. Other modules decide who is told what, and get the words here.
// The one exception is a clue's sentence, which stays in clue.stet beside the rule that it states.
import ./carousel { Animal, Beat, Pace, Ring, Tune, reach, track_size }
import ./command { Mistake, Name, Speech, max_name_size, max_speech_size }
import ./game { Changeover, GameSize, max_seatless_rounds, min_players }
import ./player { PlayerName }
import ./round { Cell, Ending, Hand, ListRefusal, Picture, Round }
import ./scramble { Attempt }

// Coming and going.

pub const welcome = "Welcome to Carousel Musical Chairs! What's your name?"
pub const bad_name = "! A name is up to {max_name_size} letters and digits, a letter first."
pub const name_taken = "! That name is taken. Try another."
pub const too_many_visits = "! Too many have come in from your address. Try again in a moment."
pub const hall_full = "! The fairground is full."
pub const game_under_way = "A game is under way. Type `look` to see it."
pub const goodbye = "Goodbye."
pub const quiet_too_long = "You've been quiet for too long. Goodbye."
pub const closing = "The fairground is closing. Goodbye."
pub const fell_behind = "You fell too far behind."

pub fn greeting(name: Name) -> Text {
  "Hello, {name}. Type `help` for the rules, or `ready` to play the next game."
}

pub fn arrival(name: Name) -> Text { "{name} arrives." }
pub fn departure(name: Name) -> Text { "{name} leaves." }

pub table Status | label: Str {
  watching       | ""
  ready          | " (ready)"
  playing        | " (playing)"
  out            | " (out)"
}

pub fn roll_entry(name: PlayerName, status: Status) -> Text { "{name}{status.label}" }
pub fn roll_call(entries: [Text]) -> Text { "Here: {entries.join(", ")}." }

// Typing commands.

pub fn help() -> Text {
  """
    You walk beside a carousel that has one animal too few. Only you see your clue
    about when the music will stop, your pace, and the animals that you'll try for.
    When it stops, the nearest claimant takes each animal, and the others fall back
    on their next choices. A tie goes to the lower number on the path.
    You can dash {reach} steps, either way round. The middle ring is one step farther in
    than the outer, and the inner ring is two.
    Whoever is left standing is out, and votes on the tunes. The last rider wins.
      ready          get in line for the next game
      fill 6         the same, with computers in the empty places of a game of
                     4 to 10 (`fill` alone means 4)
      try lion swan  list your animals, best first (`try l s` will do)
      try lion fast  the same, at a `slow`, `steady` or `fast` pace
      vote tango     help choose the next tune, once you're out
      say good luck  talk, in up to {max_speech_size} plain characters, once every two seconds
                     (those who are still in a game only hear each other)
      look           see the round again
      who            see who is here
      quit           leave
    """
}

pub const line_too_long = "! That line is too long."

pub table advice(mistake: Mistake) -> Text {
  :unknown_command => "! That isn't a command. Type `help` to see them."
  :bad_size        => "! Name a size from 4 to 10, as in: fill 6"
  :no_animals      => "! Name your animals, best first, as in: try lion swan"
  :unknown_animal  => "! There's no such animal."
  :two_paces       => "! You can only walk at one pace."
  :unknown_tune    => "! Name one tune, as in: vote tango"
  :bad_speech      => "! Say 1 to {max_speech_size} plain characters, as in: say good luck"
}

// Talk.

pub const too_soon_to_speak = "! Wait a moment before you say more."
pub const unheard = "Those still in the game can't hear you."

pub fn spoken_line(speaker: Name, speech: Speech) -> Text {
  // Whatever is said, it's one line of printable ASCII that begins with the speaker's name.
  claim result.starts_with("{speaker} says: ") and result.ends_with(speech)
  claim every byte in result.bytes { 32 <= byte <= 126 }

  "{speaker} says: {speech}"
}

// The line for the next game.

pub const still_playing = "! You're still in this game."
pub const already_in_line = "! You're already in line."
pub const fill_hint = "Type `fill` to have computers take the empty places."
pub const on_hold = "The game is on hold for want of players."

pub fn readiness(name: Name, line_size: Size) -> Text {
  "{name} is ready for the next game ({line_size} in line, {min_players} needed)."
}

pub fn your_fill(size: GameSize) -> Text {
  "You ask for a game of {size}, with computers in the empty places."
}

pub fn fill_news(name: Name) -> Text { "{name} asks for computer players." }

pub fn players_needed(line_size: Size, is_in_line: Bool) -> Text {
  ready = if is_in_line { "" } else { "`ready` to get in line, or " }
  "A game needs {min_players} players, and has {line_size} so far. "
    + "Type {ready}`fill` to play with computers."
}

pub fn game_countdown(time_left: Duration) -> Text { "The game starts in {seconds(time_left)}." }

pub fn last_call(time_left: Duration) -> Text {
  "{game_countdown(time_left)} Type `ready` to be in it."
}

// A round, while the music plays.

// All that one guest is shown of a round. Only a player who is in it has a chart.
pub fn round_page(number: Int, picture: Picture, own_chart: Text?, time_left: Duration) -> Text {
  var parts: List<Text> = ["\n=== Round {number} ===", board(picture)]
  if own_chart is some(text) { parts.push(text) }
  parts.push("The music stops when everyone has chosen, or in {seconds(time_left)}.")
  parts.join("\n")
}

// What everyone may see: the tune, and the carousel unrolled as it stands when the music starts.
pub fn board(picture: Picture) -> Text {
  tune = picture.carousel.tune
  beats = "{tune.first_beat} to {tune.last_beat()}"
  var lines: List<Text> = [
    "The organ plays a {tune.mood} {tune.name}, to stop on one of beats {beats}.",
  ]
  for ring in reverse Ring.all {
    var cells = List<Text>.filled(track_size, ".")
    for animal in picture.animals.filter(animal => animal.ring == ring) {
      cells[picture.carousel.mark_of(animal, 0)] = animal.name.first_bytes(1).upper_ascii()
    }

    lines.push(track(ring.name, cells, speed_label(tune.speed(ring))))
  }

  var path = List<Text>.filled(track_size, ""), legend = List<Text>()
  for place, spot in picture.spots {
    path[spot.start] = "{place + 1}"
    legend.push("{place + 1} {spot.name}")
  }

  lines.push(track("path", path, "-> {Pace.slow.speed} to {Pace.fast.speed} a beat"))
  for row in legend.chunks(4) { lines.push("          {row.join("   ")}") }
  lines.join("\n")
}

fn track(name: Str, cells: [Text], label: Str) -> Text {
  "  {name.pad_end(7)}|{cells.map(cell => cell.pad_end(2)).join("")}| {label}"
}

fn speed_label(speed: Int) -> Text { "{if speed < 0 { "<-" } else { "->" }} {speed.abs()} a beat" }

// What only this player sees: their clue, and how they'd stand on each beat that it leaves open.
// It's none for someone who isn't in the round.
pub fn chart(round: Round, name: Name) -> Text? {
  draw_chart(round.picture(), try round.place_of(name), try round.hand_of(name))
}

// This isn't given the round, so it can't show the stop or another player's hand.
fn draw_chart(picture: Picture, place: Size, hand: Hand) -> Text {
  beats = hand.clue.open_beats(picture.carousel.tune)
  var lines: List<Text> = [
    "Your clue: {hand.clue.sentence()}",
    "Your steps to each animal (- out of reach, * nearest if the rest walk steady):",
    chart_row("pace", pace => " {pace.name}".pad_end(beats.size * cell_width)),
    chart_row("beat", _ => chart_cells(beats, beat => "{beat} ")),
  ]
  for animal in picture.animals {
    lines.push(chart_row(animal.name, pace => {
      chart_cells(beats, beat => chart_cell(picture.cell(place, pace, animal, beat)))
    }))
  }

  lines.push(
    if hand.choices.is_empty() { prompt(picture) } else { your_plan(hand.choices, hand.pace) }
  )
  lines.join("\n")
}

const cell_width = 4

fn chart_row(label: Str, block: fn(Pace) -> Text) -> Text {
  "  {label.pad_end(9)}|{Pace.all.map(pace => block(pace)).join(" |")}".trim_end()
}

fn chart_cells(beats: [Beat], cell: fn(Beat) -> Text) -> Text {
  beats.map(beat => cell(beat).pad_start(cell_width)).join("")
}

table chart_cell(cell: Cell) -> Text {
  :too_far         => "- "
  :in_reach(steps) => "{steps} "
  :nearest(steps)  => "{steps}*"
}

fn prompt(picture: Picture) -> Text {
  limit = picture.max_choices
  example = picture.animals.first_items(limit).map(animal => animal.name).join(" ")
  wanted = if limit == 1 { "the last animal" } else { "up to {limit} animals, best first," }
  "List {wanted} and a pace, as in: try {example} slow"
}

pub fn your_plan(choices: [Animal], pace: Pace) -> Text {
  animals = choices.map(animal => animal.name).join(", then the ")
  "You'll walk at a {pace.name} pace and try for the {animals}."
}

pub table list_refusal(refusal: ListRefusal) -> Text {
  :not_walking      => "! You aren't in a round just now."
  :too_many(limit)  => "! You can list {limit.with_noun("animal", "animals")} at most."
  :not_here(animal) => "! The {animal.name} isn't on the carousel."
  :repeated(animal) => "! You listed the {animal.name} twice."
}

pub fn choice_news(name: Name) -> Text { "{name} has chosen." }

// The end of a round, and the break after it.

// All that everyone is told as the music stops.
pub fn round_result(ending: Ending, seatless_rounds: Size) -> Text {
  "\n{story(ending)}\n{verdict(ending, seatless_rounds)}"
}

// Tells the scramble one try at a time, and then who ended up where.
fn story(ending: Ending) -> Text {
  var lines: List<Text> = ["*** The music stops on beat {ending.beat}! ***"]
  for place, name in ending.names {
    pace = ending.paces[place]
    if pace is not :steady { lines.push("  {name} kept a {pace.name} pace.") }
  }

  for attempt in ending.scramble.attempts { lines.push("  {tell_attempt(ending, attempt)}") }
  for place, name in ending.names {
    if ending.claimants[place].choices.is_empty() { lines.push("  {name} just keeps walking.") }
  }

  for place, name in ending.names {
    if ending.scramble.seats[place] is some(animal) {
      lines.push("{name} rides the {animal.name}.")
    }
  }

  lines.join("\n")
}

fn tell_attempt(ending: Ending, attempt: Attempt) -> Text {
  name = ending.names[attempt.player]
  distance = ending.claimants[attempt.player].distance(attempt.animal)
  target = "the {attempt.animal.name} ({distance.with_noun("step", "steps")})"
  match attempt.luck {
    :too_far => "{name} can't reach {target}."
    :sits => "{name} grabs {target}."
    :displaces(rival) => {
      "{name} bumps {ending.names[rival]} off {target}{tie_note(ending, attempt, rival)}!"
    }
    :beaten_by(rival) => {
      "{name} loses {target} to {ending.names[rival]}{tie_note(ending, attempt, rival)}."
    }
  }
}

fn tie_note(ending: Ending, attempt: Attempt, rival: Size) -> Str {
  distance = ending.claimants[attempt.player].distance(attempt.animal)
  if ending.claimants[rival].distance(attempt.animal) == distance {
    " on the tie-break"
  } else {
    ""
  }
}

// `seatless_rounds` is how many there have been in a row, counting this round.
fn verdict(ending: Ending, seatless_rounds: Size) -> Text {
  if ending.is_seatless() { return seatless_verdict(seatless_rounds) }
  out = ending.standing()
  if out.is_empty() { "Everyone got a seat." } else { "Out: {out.join(", ")}." }
}

fn seatless_verdict(rounds: Size) -> Text {
  if rounds >= max_seatless_rounds {
    return "Nobody got a seat for {rounds} rounds running, so the game is called off."
  }

  var text = "Nobody got a seat, so nobody is out."
  if rounds == max_seatless_rounds - 1 {
    text.add("\nIf nobody gets a seat next round, the game is called off.")
  }

  text
}

pub fn changeover(news: Changeover) -> List<Text> {
  claim result.size == news.removed.size + Int(news.votes > 0)
  claim every at, animal in news.removed {
    result[at] == "The attendant takes away the {animal.name}."
  }

  var lines = news.removed.map(animal => "The attendant takes away the {animal.name}.")
  if news.votes > 0 {
    lines.push("The next tune was chosen with {news.votes.with_noun("vote", "votes")}.")
  }

  lines
}

pub fn ballot() -> Text {
  var lines: List<Text> = ["You're out, so you help choose the next tune, as in: vote tango"]
  for tune in Tune.all {
    speeds = Ring.all.map(ring => "{ring.name} {tune.speed(ring)}").join(", ")
    lines.push("  {tune.name.pad_end(9)}{tune.mood.pad_end(10)}ring speeds: {speeds}")
  }

  lines.join("\n")
}

pub const only_out_can_vote = "! Only players who are out can vote."

pub fn your_vote(tune: Tune) -> Text { "You vote for the {tune.name}." }

pub fn round_countdown(time_left: Duration) -> Text {
  "The next round starts in {seconds(time_left)}."
}

pub fn game_result(winners: [PlayerName]) -> Text {
  outcome: Text = match winners {
    [] => "Nobody wins this game."
    [name] => "{name} wins the game!"
    else => "The computers win the game!"
  }

  "{outcome} Type `ready` to play the next one."
}

fn seconds(time: Duration) -> Text { time.ms().ceil_div(1000).with_noun("second", "seconds") }
