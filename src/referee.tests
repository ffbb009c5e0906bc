// Judges a round by SPEC.md and the help text, from nothing but what the players typed and saw. It
// calls none of the server's code.

// `screen` is the round as one player was shown it. `pace` is in steps a beat.
pub data Play { name: Text, screen: Text, choices: List<Text>, pace: Int }

const animal_names: List<Text> = [
  "bear", "camel", "dragon", "elephant", "frog", "giraffe", "horse", "lion", "swan",
]

const rings: List<Text> = ["  outer  |", "  middle |", "  inner  |"]

// The animals in the picture of the carousel.
pub fn animals_on(screen: Str) -> List<Text> {
  animal_names.filter(
    animal => rings.any(ring => mark_in(after(screen, ring), letter(animal)) is not none)
  )
}

// The players under the picture, in the order of their numbers.
pub fn players_on(screen: Str) -> List<Text> {
  rows = after(screen, "1 to 3 a beat\n").lines().filter(row => row.starts_with("          "))
  var names = List<Text>()
  for pair in rows.join(" ").words().list().chunks(2) {
    expect number(pair[0]) == names.size + 1
    names.push(pair[1])
  }

  names
}

// Checks that a chart has the beats that its clue leaves open, and this player's steps on each.
pub fn check_chart(screen: Str, name: Str) {
  beats = open_beats(screen)
  expect chart_row(screen, "pace") == ["slow", "steady", "fast"]
  expect chart_row(screen, "beat").map(word => number(word)) == beats + beats + beats
  for animal in animals_on(screen) {
    expect chart_row(screen, animal)
      == [1, 2, 3].flat_map(pace => cells(screen, name, pace, animal))
  }
}

fn open_beats(screen: Str) -> List<Int> {
  (first, last) = beats_of_tune(screen)
  clue = after(screen, "Your clue: ").lines()[0]
  List.filled_by(last - first + 1, at => first + at).filter(beat => reads_as_true(clue, beat))
}

// What a player's chart should show for one pace and one animal, given the picture and their clue.
fn cells(screen: Str, name: Str, pace: Int, animal: Str) -> List<Text> {
  players = players_on(screen)
  open_beats(screen).map(beat => {
    own = rank(screen, name, pace, animal, beat)
    is_nearest = players.all(other => other == name or own < rank(screen, other, 2, animal, beat))
    if own.0 > 7 { "-" } else if is_nearest { "{own.0}*" } else { "{own.0}" }
  })
}

// What a computer has to play, given the picture and its clue.
pub fn computer_play(screen: Str, name: Str) -> Play {
  animals = animals_on(screen)
  var best = Play { name, screen, choices: [], pace: 0 }, best_total = -1
  for pace in [2, 1, 3] {
    scores = Map.of(animals, animal => {
      row = cells(screen, name, pace, animal)
      (animal, row.count(cell => cell != "-") + row.count(cell => cell.ends_with("*")))
    })

    var choices = List<Text>()
    for score in reverse 0..=8 {
      choices.append(animals.filter(animal => scores[animal] == score))
    }

    choices.truncate(if animals.size > 4 { 3 } else { 2 })
    total = choices.sum(animal => scores[animal])
    if total > best_total {
      (best, best_total) = (Play { name, screen, choices, pace }, total)
    }
  }

  best
}

// The animal and the pace that a player's chart shows out of reach on the most beats.
pub fn worst_try(screen: Str) -> (List<Text>, Int) {
  var tries = List<(Int, Text, Int)>()
  for animal in animals_on(screen) {
    cells = chart_row(screen, animal)
    for at, block in cells.chunks(cells.size / 3).list() {
      tries.push((block.count(cell => cell == "-"), animal, at + 1))
    }
  }

  (_, animal, pace) = tries.max() else panic("the chart is empty")
  ([animal], pace)
}

fn chart_row(screen: Str, label: Str) -> List<Text> {
  after(screen, "\n  {label} ").lines()[0].replace("|", " ").words().map(word => Text(word))
}

fn beats_of_tune(screen: Str) -> (Int, Int) {
  words = after(screen, "to stop on one of beats ").cut('.').0.words().list()
  (number(words[0]), number(words[2]))
}

// `ties` is how many times someone missed an animal only because of their number, and `seatless` is
// how many rounds in a row have now given nobody a seat.
pub data Ruling { still_in: List<Text>, ties: Int, seatless: Int }

// Checks the story of the scramble, and who it says is out.
pub fn check_round(plays: [Play], story: Str, seatless_before: Int) -> Ruling {
  stop = number(after(story, "The music stops on beat ").cut('!').0)
  var riders = Map<Text, Text>(), ties = 0
  for line in story.lines() {
    [name, "rides", "the", animal] = line.trim_suffix(".").words().list() else continue
    expect not riders.has(animal) and not riders.values().has(name)
    expect plays.any(play => play.name == name)
    riders[animal] = name
  }

  for play in plays {
    (first, last) = beats_of_tune(play.screen)
    expect first <= stop <= last
    expect is_computer(play.name) or open_beats(play.screen).has(stop)
    expect riders.all((animal, name) => name != play.name or play.choices.has(animal))
    check_tries(play, story, stop)

    for animal in play.choices {
      own = rank(play.screen, play.name, play.pace, animal, stop)
      if riders.get(animal) == play.name {
        expect own.0 <= 7
        break
      }

      if own.0 > 7 { continue }
      rider = plays.first_where(other => riders.get(animal) == other.name)
        else panic("the {animal} stayed empty, within {play.name}'s reach")
      rival = rank(rider.screen, rider.name, rider.pace, animal, stop)
      expect rival < own
      if rival.0 == own.0 { ties += 1 }
    }
  }

  players = players_on(plays[0].screen)
  seatless = if riders.is_empty() { seatless_before + 1 } else { 0 }
  check_seatless(story, seatless)
  if riders.is_empty() {
    expect not story.contains("Out:")
    return Ruling { still_in: if seatless == 4 { [] } else { players }, ties, seatless }
  }

  out = players.filter(name => not riders.values().has(name))
  expect after(story, "\nOut: ").lines()[0] == "{out.join(", ")}."
  Ruling { still_in: riders.values(), ties, seatless }
}

// Three seatless rounds in a row are replayed, the third with a warning, and the fourth isn't.
fn check_seatless(story: Str, seatless: Int) {
  replay = "\nNobody got a seat, so nobody is out.\n"
  warning = "If nobody gets a seat next round, the game is called off.\n"
  called_off = "\nNobody got a seat for 4 rounds running, so the game is called off.\n"
  expect story.contains(replay) == (1 <= seatless <= 3)
  expect story.contains("{replay}{warning}") == (seatless == 3)
  expect story.contains(called_off) == (seatless == 4)
  expect story.count("called off") == Int(seatless >= 3)
}

pub fn is_computer(name: Str) -> Bool { name.starts_with("bot-") }

// As much of a computer's play as the story tells. Nobody sees its clue, or choices it didn't need.
pub fn told_play(picture: Str, name: Str, story: Str) -> Play {
  choices = tries_of(name, story)
    .flat_map(line => animal_names.filter(animal => line.contains(" the {animal} (")))
  full_size = min(if animals_on(picture).size > 4 { 3 } else { 2 }, animals_on(picture).size)
  expect choices.size == full_size or story.contains("\n{name} rides the ")
  pace = 2 - story.count("{name} kept a slow pace") + story.count("{name} kept a fast pace")
  Play { name, screen: picture, choices, pace }
}

fn tries_of(name: Str, story: Str) -> List<Str> {
  story.lines().filter(line => line.starts_with("  {name} ") and line.contains("("))
}

// A player's tries are told in the order of their list, each with the right number of steps.
fn check_tries(play: Play, story: Str, stop: Int) {
  tries = tries_of(play.name, story)
  expect 1 <= tries.size <= play.choices.size
  for at, line in tries {
    steps = rank(play.screen, play.name, play.pace, play.choices[at], stop).0
    expect line.contains(" the {play.choices[at]} ({steps} step")
    expect line.contains("can't reach") == (steps > 7)
  }
}

// Checks what's announced before a round, given the round before it and each voter's last vote.
pub fn check_changeover(last_screen: Str, screen: Str, votes: [Text]) {
  var news = screen.cut_text("\n=== Round").0.lines().map(line => Text(line))
  tune = after(screen, "The organ plays a ").cut(',').0.words().list()[1]
  count = votes.count(vote => vote == tune)
  expect votes.all(other => votes.count(vote => vote == other) <= count)
  if count > 0 {
    expect news.pop()
      == "The next tune was chosen with {count} vote{if count > 1 { "s" } else { "" }}."
  }

  (before, now) = (animals_on(last_screen), animals_on(screen))
  expect now.all(animal => before.has(animal))
  gone = before.filter(animal => not now.has(animal))
  expect news.sorted() == gone.map(animal => "The attendant takes away the {animal}.")
}

// A player's steps to an animal and then their number, from the picture. The lowest has the right.
fn rank(screen: Str, name: Str, pace: Int, animal: Str, beat: Int) -> (Int, Int) {
  place =
    players_on(screen).find_where(player => player == name) else panic("{name} isn't in the legend")
  start = mark_in(after(screen, "  path   |"), "{place + 1}") else panic("not on the path")
  for depth, ring in rings {
    row = after(screen, ring).cut('\n').0
    mark = mark_in(row, letter(animal)) else continue
    label = after(row, "| ").words().list()
    speed = number(label[1]) * if label[0] == "<-" { -1 } else { 1 }
    ahead = (mark + speed * beat - start - pace * beat).floor_mod(24)
    return (min(ahead, 24 - ahead) + depth, place + 1)
  }

  panic("the {animal} isn't in the picture")
}

fn letter(animal: Str) -> Text { animal.first_bytes(1).upper_ascii() }

fn mark_in(row: Str, symbol: Str) -> Int? {
  for mark in 0..24 {
    if row[2 * mark..2 * mark + 2].trim() == symbol { return mark }
  }

  none
}

fn after(text: Str, marker: Str) -> Str {
  text.cut_text(marker).1 else panic("no {marker} in {text}")
}

fn number(text: Str) -> Int { text.to_int() else panic("{text} isn't a number") }

// Reads a clue as a player would.
pub fn reads_as_true(sentence: Str, stop: Int) -> Bool {
  words = sentence.trim_prefix("The music stops ").trim_suffix(".").words().list()
  numbers = words.filter_map(word => word.to_int())
  match words {
    ["on", "an", "odd", "beat"] => stop % 2 != 0
    ["on", "an", "even", "beat"] => stop % 2 == 0
    ["before", "beat", _] => stop < numbers[0]
    ["after", "beat", _] => stop > numbers[0]
    ["on", "one", "of", "beats", _, "to", _] => numbers[0] <= stop <= numbers[1]
    ["on", "none", "of", "beats", _, "to", _] => not (numbers[0] <= stop <= numbers[1])
    else => panic("can't read the clue: {sentence}")
  }
}
